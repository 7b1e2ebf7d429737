// Giving ids to species, traits and states as they're saved.
import unicode
import ./guide { Guide, max_id }
import ./names
import ./proofs/meanings
import ./proofs/valid
import ./traits { State, Trait }

// The id of a species, a trait or a state that hasn't been saved. It's given a real one then.
pub const unsaved = 0

// Returns the id after the highest. A file may have left no room there, and then it's the lowest
// that's free.
pub fn fresh(taken: [Int]) -> Int {
  claim 0 < result <= max_id and not taken.has(result)

  highest = taken.max() else unsaved
  if 0 <= highest < max_id { return highest + 1 }
  used = Set.of(taken)
  for id in 1..=max_id {
    if not used.has(id) { return id }
  }

  panic("no guide is large enough to use every id")
}

// Settles the ids of a trait from a form. Each row gets that of the saved state which it stands
// for, unless a row above has it. The other rows, and a new trait, get fresh ones.
pub fn settle(edit trait: Trait, guide: Guide) {
  claim trait.name == old trait.name and trait.states.size == old trait.states.size
  claim every at, state in trait.states { state.label == (old trait.states)[at].label }
  claim trait.id == old trait.id
    or every other in guide.traits { other.id != old trait.id and other.id != trait.id }
  claim if valid.has_own_ids(guide.species, guide.traits) { has_room_for(trait, guide) }
  claim if valid.is_guide(guide) and valid.has_clear_states(old trait) {
    every was in guide.traits { was.id != trait.id or meanings.keeps_ids(was, trait) }
  }

  var taken = guide.ids()
  saved = guide.find_trait(trait.id)?.states else []
  if guide.find_trait(trait.id) is none {
    trait.id = fresh(taken)
    taken.push(trait.id)
  }

  prove if valid.is_guide(guide) { are_different(saved) }
  prove every was in saved { taken.has(was.id) }
  var states = List<State>()
  for at, row in trait.states {
    invariant states.size == at and states.all_distinct(state => state.id)
    invariant taken.has(trait.id) and every id in guide.ids() { taken.has(id) }
    invariant every done, state in states {
      state.label == trait.states[done].label and taken.has(state.id)
    }

    invariant if valid.has_own_ids(guide.species, guide.traits) {
      every state in states { is_spare(state.id, trait.id, guide) }
    }

    invariant if valid.is_guide(guide) and valid.has_clear_states(trait) {
      every state in states {
        every was in saved { goes_by_label(state.id, state.label, was, trait.states) }
      }
    }

    id = match meant_by(row, trait.states, saved) {
      some(kept) if not states.any(above => above.id == kept) => kept
      else => fresh(taken)
    }

    prove if valid.is_guide(guide) and valid.has_clear_states(trait) {
      every was in saved { goes_by_label(id, row.label, was, trait.states) }
    }

    taken.push(id)
    states.push(State { ..row, id })
  }

  trait.states = states
}

// Returns the id of the saved state that one of a form's rows stands for. That's the one with its
// label, wherever that was. Otherwise it renames the one that it opened with, whose id it still
// has, unless that state's label is now on another row.
fn meant_by(row: State, rows: [State], saved: [State]) -> Int? {
  proved require rows.has(row)
  claim if result is some(id) {
    any was in saved { was.id == id }
  }

  claim if are_different(saved) {
    every was in saved { goes_by_label(result, row.label, was, rows) }
  }

  if saved.first_where(state => names.are_same(state.label, row.label)) is some(same) {
    return same.id
  }

  renamed = try saved.first_where(state => state.id == row.id)
  if rows.any(other => names.are_same(renamed.label, other.label)) { none } else { renamed.id }
}

spec fn are_different(states: [State]) -> Bool {
  states.all_distinct(state => state.id)
    and states.all_distinct(state => unicode.name_key(state.label))
}

// If the form still has the saved state's label, then just the row with that label has its id.
spec fn goes_by_label(id: Int?, label: Str, was: State, rows: [State]) -> Bool {
  name = unicode.name_key(was.label)
  if any row in rows { unicode.name_key(row.label) == name } {
    (id == was.id) == (unicode.name_key(label) == name)
  }
}

// The trait's ids are all different, and nothing has any of them but the trait that it replaces.
spec fn has_room_for(trait: Trait, guide: Guide) -> Bool {
  valid.is_numbered(trait)
    and not is_anothers(trait.id, trait.id, guide)
    and every state in trait.states { not is_anothers(state.id, trait.id, guide) }
}

spec fn is_spare(id: Int, trait_id: Int, guide: Guide) -> Bool {
  0 < id <= max_id and id != trait_id and not is_anothers(id, trait_id, guide)
}

spec fn is_anothers(id: Int, trait_id: Int, guide: Guide) -> Bool {
  (any species in guide.species { species.id == id })
    or any other in guide.traits { other.id != trait_id and valid.uses(other, id) }
}
