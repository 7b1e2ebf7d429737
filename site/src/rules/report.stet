// How well a key does, for the visitors who use it.
import ./flow
import ./species { Species }
import ./survey { Branch, Status }
import ./traits { Season }

// `steps` is how many questions a visitor answers for a tree of this species, on average. It's
// named if every way that it could go ends with no other species.
pub data Outcome { species: Species, steps: F64, is_named: Bool }

// `ends` are the branches where a visitor runs out of questions. The commonest species come first.
pub data Report { ends: List<Branch>, outcomes: List<Outcome> }

pub fn of(branches: [Branch], all: [Species], season: Season) -> Report {
  ends = branches.filter(branch => branch.status != :asks and branch.is_reachable(season))
  outcomes =
    all.sorted_by(species => -species.abundance.weight).map(species => outcome(species, ends))
  Report { ends, outcomes }
}

fn outcome(species: Species, ends: [Branch]) -> Outcome {
  claim if result.is_named {
    every end in ends {
      if end.species.has(species) { end.species == [species] }
    }
  }

  var steps = 0.0, is_named = true
  for end in ends {
    if not end.species.any(other => other.id == species.id) { continue }
    steps += flow.traffic(species, end.trail) * F64(end.trail.size)
    if end.species.size > 1 { is_named = false }
  }

  Outcome { species, steps: steps / F64(species.abundance.weight), is_named }
}

pub fn Report.count(self, status: Status) -> Int { @ends.count(end => end.status == status) }

pub fn Report.named_count(self) -> Int { @outcomes.count(outcome => outcome.is_named) }

// The questions that a visitor answers on average, given how often each species is met.
pub fn Report.average_steps(self) -> F64 {
  var steps = 0.0, weight = 0.0
  for outcome in @outcomes {
    steps += outcome.steps * F64(outcome.species.abundance.weight)
    weight += F64(outcome.species.abundance.weight)
  }

  if @outcomes.is_empty() { 0.0 } else { steps / weight }
}

// The species that take the same number of steps, to the nearest whole one.
pub data Rung { steps: Int, outcomes: List<Outcome> }

pub fn Report.by_steps(self) -> List<Rung> {
  var rungs = Map<Int, List<Outcome>>()
  for outcome in @outcomes {
    rungs.get_or_insert(outcome.steps.round().to_int_clamped(0), []).push(outcome)
  }

  rungs.map((steps, outcomes) => Rung { steps, outcomes }).sorted_by(rung => rung.steps)
}
