// What a visitor can look at instead, when a question's trait isn't there to see.
import ./flow { Side }
import ./species { Species, is_dependable }
import ./survey { Branch }
import ./traits { Season, Trait }
import ./words

// Where a visitor goes from a question: along one of its leads, or along each in turn.
pub type Way = a | b | both

pub fn Way.of(side: Side) -> Way {
  if side == :a { :a } else { :b }
}

pub fn Way.includes(self, side: Side) -> Bool { self == :both or self == Way.of(side) }

// The states that send a visitor the same way.
pub data Group { way: Way, labels: List<Text> }

pub data Backup { trait: Trait, groups: List<Group> }

// Returns a phrase that a reader would find in two of its groups.
pub fn Backup.shared_phrase(self) -> Text? {
  for at, group in @groups {
    for later in @groups[at + 1..] {
      if words.shared_phrase(group.labels, later.labels) is some(phrase) { return phrase }
    }
  }

  none
}

// Returns the backup for a branch's question, whose leads are followed by the species `a` and `b`.
// It's none if no dependable trait would send anyone to a single lead.
pub fn choose(
  traits: [Trait],
  season: Season,
  branch: Branch,
  a: [Species],
  b: [Species],
) -> Backup? {
  here = branch.species
  (not_a, not_b) = (here.filter(it => not a.has(it)), here.filter(it => not b.has(it)))
  traffic = here.map(species => flow.traffic(species, branch.trail))
  var best: Backup? = none
  var best_shares = List.filled(here.size, 0.0)
  for trait in traits {
    if not is_dependable(trait, season, here) { continue }
    open = flow.open_states(trait, branch.trail)
    settled = open.filter(state => way_for(state, not_a, not_b) != :both)
    shares = here.map(species => count_shown(species, settled) / count_shown(species, open))
    if not sends_more(shares, best_shares, traffic) { continue }
    shown = open.filter(state => is_shown_by(here, state))
    best = Backup { trait, groups: groups(trait, shown, not_a, not_b) }
    best_shares = shares
  }

  best
}

// A dependable trait is recorded for all of the species, so they show only what's marked.
fn is_shown_by(some_species: [Species], state: Int) -> Bool {
  some_species.any(species => species.marks.has(state))
}

fn count_shown(species: Species, states: [Int]) -> F64 {
  F64(states.count(state => species.marks.has(state)))
}

// `not_a` and `not_b` are the species at the question that don't follow that lead.
fn way_for(state: Int, not_a: [Species], not_b: [Species]) -> Way {
  if not is_shown_by(not_a, state) { return :a }
  if is_shown_by(not_b, state) { :both } else { :b }
}

fn groups(trait: Trait, states: [Int], not_a: [Species], not_b: [Species]) -> List<Group> {
  Way.all
    .map(way => Group {
      way,
      labels: trait.labels(states.filter(state => way_for(state, not_a, not_b) == way)),
    })
    .filter(group => not group.labels.is_empty())
}

// Sums of floats that should be equal can differ by this fraction.
const rounding = 1e-12

// Compares two traits by the share of each species' trees that they send to a single lead. Only
// the differences are added up, so that a rare tree still counts beside a common one.
fn sends_more(shares: [F64], rival: [F64], traffic: [F64]) -> Bool {
  var gained = 0.0, lost = 0.0
  for at, weight in traffic {
    difference = weight * (shares[at] - rival[at])
    if difference > 0.0 { gained += difference } else { lost -= difference }
  }

  gained > lost * (1.0 + rounding)
}
