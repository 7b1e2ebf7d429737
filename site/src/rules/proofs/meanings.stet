// What a state means to the species and the questions, for claims that saving a trait keeps that.
import unicode
import ../guide { Guide }
import ../traits { Trait }
import ./valid

// A label that a trait has both before and after has the same species, and belongs to the same
// answer of every question in every season.
pub spec fn labels_keep_their_meaning(before: Guide, after: Guide) -> Bool {
  every was in before.traits {
    every now in after.traits {
      was.id != now.id or every one in was.states {
        every other in now.states {
          if unicode.name_key(one.label) == unicode.name_key(other.label) {
            has_same_species(one.id, before, other.id, after)
              and has_same_sides(one.id, before, other.id, after)
          }
        }
      }
    }
  }
}

// The species and the questions refer to states by id, so it's enough that a label keeps its id.
pub proof fn keeps_meaning_by_ids(before: Guide, saved: Trait, replaced: Guide, after: Guide) {
  require valid.is_guide(before)
  require every was in before.traits { was.id != saved.id or keeps_ids(was, saved) }
  require identical(replaced, Guide { ..before, traits: after.traits })
  require every now in after.traits { now == saved or before.traits.has(now) }
  require keeps_known_states(replaced, after)
  claim labels_keep_their_meaning(before, after)

  prove every was in before.traits {
    every now in before.traits { was.id != now.id or was == now }
  }

  prove every now in after.traits {
    every state in now.states {
      has_same_species(state.id, before, state.id, after)
        and has_same_sides(state.id, before, state.id, after)
    }
  } by {
    prove valid.is_state(state.id, after.traits)
  }
}

pub spec fn keeps_known_states(before: Guide, after: Guide) -> Bool {
  every id: Int {
    if valid.is_state(id, after.traits) {
      has_same_species(id, before, id, after) and has_same_sides(id, before, id, after)
    }
  }
}

pub spec fn keeps_ids(was: Trait, now: Trait) -> Bool {
  every one in was.states {
    every other in now.states {
      if unicode.name_key(one.label) == unicode.name_key(other.label) { one.id == other.id }
    }
  }
}

spec fn has_same_species(one: Int, before: Guide, other: Int, after: Guide) -> Bool {
  before.species.size == after.species.size and every at, species in before.species {
    after.species[at].id == species.id
      and after.species[at].recorded.has(other) == species.recorded.has(one)
  }
}

pub spec fn has_same_sides(one: Int, before: Guide, other: Int, after: Guide) -> Bool {
  every season, outline in before.outlines {
    after.outlines.get(season) is some(later) and every route, question in outline.questions {
      later.questions.get(route) is some(kept) and kept.first.has(other) == question.first.has(one)
    }
  }
}
