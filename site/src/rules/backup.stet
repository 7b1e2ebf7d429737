// What a visitor can look at instead, when a marked trait is missing. proofs/reading_backups.stet
// has the claims about following these, and backup_model.tests is their slow model.
import ./flow { Side }
import ./proofs/telling { can_depend_on, is_left }
import ./proofs/written
import ./species { Species, is_dependable }
import ./survey { Branch }
import ./traits { Season, Trait }
import ./words

// Where a visitor goes from a question: along one of its leads, or along each in turn.
pub type Way = a | b | both

pub fn Way.of(side: Side) -> Way {
  if side == :a { :a } else { :b }
}

pub fn Way.includes(self, side: Side) -> Bool { self == :both or self == Way.of(side) }

// The states that send a visitor the same way.
pub data Group { way: Way, labels: List<Text> }

pub data Backup { trait: Trait, groups: List<Group> }

// Returns a phrase that a reader would find in two of its groups.
pub fn Backup.shared_phrase(self) -> Text? {
  for at, group in @groups {
    for later in @groups[at + 1..] {
      if words.shared_phrase(group.labels, later.labels) is some(phrase) { return phrase }
    }
  }

  none
}

// Returns the backup for a branch's question, whose leads are followed by the species `a` and `b`.
// It's none if no dependable trait would send anyone to a single lead.
pub fn choose(
  traits: [Trait],
  season: Season,
  branch: Branch,
  a: [Species],
  b: [Species],
) -> Backup? {
  claim if result is some(it) {
    traits.has(it.trait) and can_depend_on(it.trait, season, branch.species)
  }

  claim if result is some(it) { is_well_grouped(it, branch, a, b) }

  here = branch.species
  (not_a, not_b) = (here.filter(it => not a.has(it)), here.filter(it => not b.has(it)))
  traffic = here.map(species => flow.traffic(species, branch.trail))
  var best: Backup? = none
  var best_shares = List.filled(here.size, 0.0)
  for trait in traits {
    invariant if best is some(it) { is_well_grouped(it, branch, a, b) }

    if not is_dependable(trait, season, here) { continue }
    open = flow.open_states(trait, branch.trail)
    settled = open.filter(state => way_for(state, not_a, not_b) != :both)
    shares = here.map(species => count_shown(species, settled) / count_shown(species, open))
    if not sends_more(shares, best_shares, traffic) { continue }
    shown = open.filter(state => is_shown_by(here, state))
    prove every state: Int {
      open.has(state) == written.is_open(trait, state, branch.trail)
    }

    prove every species in here {
      every state in open {
        is_left(state, species, trait, branch.trail) == species.recorded.has(state)
      }
    }

    prove every state: Int { shown.has(state) == could_be_met(state, trait, branch) }
    prove every state in shown {
      way_for(state, not_a, not_b) == way_of(state, trait, branch, a, b)
    }

    best = Backup { trait, groups: groups(trait, shown, not_a, not_b) }
    best_shares = shares
  }

  best
}

// It lists just the states that the species there could show, each under its way. The groups are
// in order, and none is empty.
pub spec fn is_well_grouped(it: Backup, branch: Branch, a: [Species], b: [Species]) -> Bool {
  (every state in it.trait.states {
    if could_be_met(state.id, it.trait, branch) {
      any group in it.groups {
        group.way == way_of(state.id, it.trait, branch, a, b) and group.labels.has(state.label)
      }
    }
  })
    and (every group in it.groups {
      group.labels.size > 0 and every label in group.labels {
        any state in it.trait.states {
          state.label == label
            and could_be_met(state.id, it.trait, branch)
            and group.way == way_of(state.id, it.trait, branch, a, b)
        }
      }
    })
    and every at in 1..it.groups.size { Int(it.groups[at - 1].way) < Int(it.groups[at].way) }
}

pub spec fn could_be_met(state: Int, trait: Trait, branch: Branch) -> Bool {
  any species in branch.species { is_left(state, species, trait, branch.trail) }
}

// A state goes to a lead if every species there that could show it follows that lead.
pub spec fn way_of(state: Int, trait: Trait, branch: Branch, a: [Species], b: [Species]) -> Way {
  if all_follow(a, state, trait, branch) { return :a }
  if all_follow(b, state, trait, branch) { :b } else { :both }
}

pub spec fn all_follow(followers: [Species], state: Int, trait: Trait, branch: Branch) -> Bool {
  every species in branch.species {
    if is_left(state, species, trait, branch.trail) { followers.has(species) }
  }
}

// A dependable trait is unknown for none of the species, so they show only what's recorded.
fn is_shown_by(some_species: [Species], state: Int) -> Bool {
  some_species.any(species => species.recorded.has(state))
}

fn count_shown(species: Species, states: [Int]) -> F64 {
  F64(states.count(state => species.recorded.has(state)))
}

// `not_a` and `not_b` are the species at the question that don't follow that lead.
fn way_for(state: Int, not_a: [Species], not_b: [Species]) -> Way {
  if not is_shown_by(not_a, state) { return :a }
  if is_shown_by(not_b, state) { :both } else { :b }
}

fn groups(trait: Trait, states: [Int], not_a: [Species], not_b: [Species]) -> List<Group> {
  claim every state in trait.states {
    if states.has(state.id) {
      any group in result {
        group.way == way_for(state.id, not_a, not_b) and group.labels.has(state.label)
      }
    }
  }

  claim every group in result {
    group.labels.size > 0 and every label in group.labels {
      any state in trait.states {
        state.label == label
          and states.has(state.id)
          and group.way == way_for(state.id, not_a, not_b)
      }
    }
  }

  claim every at in 1..result.size { Int(result[at - 1].way) < Int(result[at].way) }

  Way.all
    .map(way => Group {
      way,
      labels: trait.labels(states.filter(state => way_for(state, not_a, not_b) == way)),
    })
    .filter(group => not group.labels.is_empty())
}

// Sums of floats that should be equal can differ by this fraction.
const rounding = 1e-12

// Compares two traits by the share of each species' trees that they send to a single lead. Only
// the differences are added up, so that a rare tree still counts beside a common one.
fn sends_more(shares: [F64], rival: [F64], traffic: [F64]) -> Bool {
  var gained = 0.0, lost = 0.0
  for at, weight in traffic {
    difference = weight * (shares[at] - rival[at])
    if difference > 0.0 { gained += difference } else { lost -= difference }
  }

  gained > lost * (1.0 + rounding)
}
