// A real tree beside the trail, for claims about what happens to a visitor who's looking at it.
import ../flow { Answer }
import ../species { Species }
import ../traits { Trait }

// The id of the state that the tree shows, for each trait's id.
pub type Specimen = Map<Int, Int>

// The tree shows one of the states of each trait.
pub spec fn is_complete(tree: Specimen, traits: [Trait]) -> Bool {
  every trait in traits {
    tree.get(trait.id) is some(shown) and trait.state_ids().has(shown)
  }
}

// The tree agrees with whatever has been recorded of the species.
pub spec fn is_of(tree: Specimen, species: Species, traits: [Trait]) -> Bool {
  every trait in traits {
    if any state in trait.states { species.recorded.has(state.id) } {
      tree.get(trait.id) is some(shown) and species.recorded.has(shown)
    }
  }
}

// The state is one that's recorded for the species, or else nothing is known of the trait.
pub spec fn may_show(species: Species, trait: Trait, state: Int) -> Bool {
  species.recorded.has(state) or every it in trait.states { not species.recorded.has(it.id) }
}

// Every answer on the trail is true of the tree.
pub spec fn gives(tree: Specimen, trail: [Answer]) -> Bool {
  every given in trail {
    tree.get(given.trait.id) is some(shown) and given.states.has(shown)
  }
}

pub spec fn is_about(trail: [Answer], traits: [Trait]) -> Bool {
  every given in trail { traits.has(given.trait) }
}
