// What a guide has to be like to be read back, for claims about the reader and the edits.
import unicode
import ../flow { Side }
import ../guide { Guide, max_id }
import ../outline { Outline, max_questions }
import ../species { Species }
import ../traits { Trait, max_states }

pub spec fn is_guide(guide: Guide) -> Bool {
  is_guide_but_for_records(guide) and records_real_states(guide.species, guide.traits)
}

pub spec fn is_guide_but_for_records(guide: Guide) -> Bool {
  is_name(guide.title)
    and has_clear_names(guide.species, guide.traits)
    and has_own_ids(guide.species, guide.traits)
    and every _, outline in guide.outlines { is_outline(outline, guide.traits) }
}

pub spec fn is_name(name: Str) -> Bool { unicode.trim(name).size > 0 }

pub spec fn has_clear_names(species: [Species], traits: [Trait]) -> Bool {
  (every it in species { is_name(it.name) })
    and species.all_distinct(it => unicode.name_key(it.name))
    and (every it in traits { is_name(it.name) and has_clear_states(it) })
    and traits.all_distinct(it => unicode.name_key(it.name))
}

pub spec fn has_clear_states(trait: Trait) -> Bool {
  2 <= trait.states.size <= max_states
    and (every state in trait.states { is_name(state.label) })
    and trait.states.all_distinct(state => unicode.name_key(state.label))
}

// No two species, traits or states share an id, and none is past the limit.
pub spec fn has_own_ids(species: [Species], traits: [Trait]) -> Bool {
  (every it in species { 0 < it.id <= max_id })
    and species.all_distinct(it => it.id)
    and (every trait in traits { is_numbered(trait) })
    and are_apart(traits)
    and every it in species {
      every trait in traits { not uses(trait, it.id) }
    }
}

pub spec fn is_numbered(trait: Trait) -> Bool {
  0 < trait.id <= max_id
    and (every state in trait.states { 0 < state.id <= max_id and state.id != trait.id })
    and trait.states.all_distinct(state => state.id)
}

pub spec fn are_apart(traits: [Trait]) -> Bool {
  every later in 0..traits.size {
    every earlier in 0..later { share_no_id(traits[earlier], traits[later]) }
  }
}

pub spec fn share_no_id(one: Trait, other: Trait) -> Bool {
  not uses(one, other.id) and every state in other.states { not uses(one, state.id) }
}

pub spec fn uses(trait: Trait, id: Int) -> Bool {
  trait.id == id or any state in trait.states { state.id == id }
}

pub spec fn records_real_states(species: [Species], traits: [Trait]) -> Bool {
  every it in species {
    every state in it.recorded { is_state(state, traits) }
  }
}

pub spec fn is_state(id: Int, traits: [Trait]) -> Bool {
  any trait in traits {
    any state in trait.states { state.id == id }
  }
}

pub spec fn is_outline(outline: Outline, traits: [Trait]) -> Bool {
  outline.questions.size <= max_questions
    and is_joined(outline)
    and every _, question in outline.questions {
      any trait in traits { trait.id == question.trait_id }
    }
}

// Each question is at the start, or under another.
pub spec fn is_joined(outline: Outline) -> Bool {
  every route, _ in outline.questions { is_branch(route, outline) }
}

pub spec fn is_branch(route: [Side], outline: Outline) -> Bool {
  route.size == 0 or outline.questions.has(route[..route.size - 1])
}
