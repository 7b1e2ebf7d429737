// What it takes to tell a branch's species apart, for claims about suggestions and lookalikes.
import ../flow { Answer, Side }
import ../species { Species }
import ../traits { Season, Trait, max_states }
import ./specimen
import ./written

// A tree of this species could show the state, and still have given the answers on the trail.
pub spec fn is_left(state: Int, species: Species, trait: Trait, trail: [Answer]) -> Bool {
  written.is_open(trait, state, trail) and specimen.may_show(species, trait, state)
}

// Each species has some state left, of each trait. That's so on every branch of a valid guide.
pub spec fn are_possible(here: [Species], traits: [Trait], trail: [Answer]) -> Bool {
  every trait in traits { are_possible_for(trait, here, trail) }
}

pub spec fn are_possible_for(trait: Trait, here: [Species], trail: [Answer]) -> Bool {
  trait.states.size <= max_states
    and trait.states.all_distinct(state => state.id)
    and every species in here {
      any state in trait.states { is_left(state.id, species, trait, trail) }
    }
}

// One of the species could show a state that another couldn't.
pub spec fn could_help(trait: Trait, here: [Species], trail: [Answer]) -> Bool {
  any one in here {
    any other in here {
      any state in trait.states {
        is_left(state.id, one, trait, trail) and not is_left(state.id, other, trait, trail)
      }
    }
  }
}

// There are two species that have no state left in common.
pub spec fn tells_apart(trait: Trait, here: [Species], trail: [Answer]) -> Bool {
  any one in here {
    any other in here { never_match(one, other, trait, trail) }
  }
}

pub spec fn never_match(one: Species, other: Species, trait: Trait, trail: [Answer]) -> Bool {
  every state in trait.states {
    not (is_left(state.id, one, trait, trail) and is_left(state.id, other, trait, trail))
  }
}

pub spec fn can_tell_apart(
  here: [Species],
  traits: [Trait],
  season: Season,
  trail: [Answer],
) -> Bool {
  any trait in traits {
    trait.seasons.has(season) and tells_apart(trait, here, trail)
  }
}

// The trait is in season, unmarked, and recorded for every one of the species.
pub spec fn can_depend_on(trait: Trait, season: Season, here: [Species]) -> Bool {
  trait.seasons.has(season) and not trait.may_be_missing and every species in here {
    any state in trait.states { species.recorded.has(state.id) }
  }
}

// Whether some species follows this answer to a question, and whether some species doesn't.
pub spec fn is_taken(
  side: Side,
  first: [Int],
  trait: Trait,
  here: [Species],
  trail: [Answer],
) -> Bool {
  any species in here { follows(species, side, first, trait, trail) }
}

pub spec fn rules_out(
  side: Side,
  first: [Int],
  trait: Trait,
  here: [Species],
  trail: [Answer],
) -> Bool {
  any species in here { not follows(species, side, first, trait, trail) }
}

pub spec fn follows(
  species: Species,
  side: Side,
  first: [Int],
  trait: Trait,
  trail: [Answer],
) -> Bool {
  any state in trait.states {
    is_left(state.id, species, trait, trail) and first.has(state.id) == (side == :a)
  }
}
