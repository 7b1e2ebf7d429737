// How species flow through either-or questions. A *trail* is the answers that lead to a branch.
import json { Json }
import ./species { Species }
import ./traits { Trait }

pub type Side = a | b

pub Side is Json

// Answer a is the states in `first`, and answer b is all of the trait's others.
pub data Question is Json { trait_id: Int, first: List<Int> }

// `among` has the trait's states that earlier answers had left open, and `states` has those of them
// that this answer accepts.
pub data Answer { trait: Trait, among: List<Int>, states: List<Int> }

pub fn open_states(trait: Trait, trail: [Answer]) -> List<Int> {
  trait.state_ids().filter(state => trail.all(earlier => earlier.allows(trait, state)))
}

fn Answer.allows(self, trait: Trait, state: Int) -> Bool {
  @trait.id != trait.id or @states.has(state)
}

// Returns one of the two answers to a question about `trait` that's asked at the end of `trail`.
pub fn answer(trail: [Answer], trait: Trait, first: [Int], side: Side) -> Answer {
  among = open_states(trait, trail)
  Answer { trait, among, states: among.filter(state => first.has(state) == (side == :a)) }
}

pub fn Answer.could_match(self, species: Species) -> Bool {
  @states.any(state => species.could_show(@trait, state))
}

// Returns the species that could have given every answer on the trail.
pub fn remaining(all: [Species], trail: [Answer]) -> List<Species> {
  claim every species in all {
    result.has(species) == (every given in trail { could_give(species, given) })
  }

  claim every species in result { all.has(species) }

  all.filter(species => trail.all(given => given.could_match(species)))
}

// This is the brief's rule: a species follows an answer that accepts any state that it's known to
// show, and if none is known, it follows any answer that accepts a state at all.
pub spec fn could_give(species: Species, given: Answer) -> Bool {
  if every state in given.trait.states { not species.recorded.has(state.id) } {
    given.states.size > 0
  } else {
    any state in given.states { species.recorded.has(state) }
  }
}

// The share of a species' trees that give this answer, of those that are asked. The states that it
// could show are taken to be equally likely.
pub fn Answer.chance(self, species: Species) -> F64 {
  accepted = @states.count(state => species.could_show(@trait, state))
  if accepted == 0 { return 0.0 }
  F64(accepted) / F64(@among.count(state => species.could_show(@trait, state)))
}

// How often visitors take this trail with a tree of this species, in the units of its abundance.
pub fn traffic(species: Species, trail: [Answer]) -> F64 {
  var weight = F64(species.abundance.weight)
  for given in trail { weight *= given.chance(species) }

  weight
}
