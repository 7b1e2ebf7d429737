// Adding, changing and removing species and traits, so that the outlines stay in step with them.
import unicode
import ./arrange
import ./guide { Guide, max_id }
import ./names
import ./proofs/meanings
import ./proofs/valid
import ./species { Species }
import ./traits { Season, State, Trait, max_states }

// The id of a species, a trait or a state that hasn't been saved. It's given a real one then.
pub const unsaved = 0

pub type Problem =
  | no_name
  | name_taken
  | too_few_states
  | too_many_states
  | repeated_state
  | too_many_questions(Season)
  | changed_elsewhere

// Replaces the species that has this one's id, or adds it if there's none. Here and below, `opened`
// is the record as it was when its form was opened.
pub fn put_species(edit guide: Guide, take species: Species, opened: Species? = none) {
  claim if valid.is_guide(old guide) { valid.is_guide(guide) }
  claim if fails { identical(guide, old guide) }
  claim if valid.is_guide(old guide) { loses_only(opened, old guide.species, guide.species) }

  check_unchanged(guide.species, it => it.id == species.id, opened)
  species.name =
    checked_name(species.name, guide.species.filter(it => it.id != species.id).map(it => it.name))
  (species.latin, species.note) = (unicode.trim(species.latin), unicode.trim(species.note))
  if guide.species.find_where(other => other.id == species.id) is some(at) {
    guide.species[at] = species
  } else {
    guide.species.push(Species { ..species, id: fresh_id(guide.ids()) })
  }

  forget_missing_states(edit guide)
}

pub fn remove_species(edit guide: Guide, opened: Species) {
  claim if valid.is_guide(old guide) { valid.is_guide(guide) }
  claim if fails { identical(guide, old guide) }
  claim loses_only(some(opened), old guide.species, guide.species)

  check_unchanged(guide.species, it => it.id == opened.id, opened)
  guide.species.retain(species => species.id != opened.id)
}

// Fails if the record that a form is for has changed since it was opened, as another tab may do.
fn check_unchanged<T: Equal>(records: [T], is_the_one: fn(T) -> Bool, opened: read T?) {
  if records.any(it => is_the_one(it) and it != opened) { fail Problem.changed_elsewhere }
}

// Nothing is replaced or removed but the record that she saw, just as she saw it.
spec fn loses_only<T: Equal>(opened: T?, before: [T], after: [T]) -> Bool {
  every it in before { after.has(it) or it == opened }
}

pub fn set_recorded(edit guide: Guide, species_id: Int, state: Int, is_recorded: Bool) {
  claim if valid.is_guide(old guide) { valid.is_guide(guide) }

  if not guide.state_ids().has(state) { return }
  at = guide.species.find_where(species => species.id == species_id) else return
  guide.species[at].set_recorded(state, is_recorded)
}

pub fn toggle_season(edit guide: Guide, trait_id: Int, season: Season) {
  claim if valid.is_guide(old guide) { valid.is_guide(guide) }

  at = guide.traits.find_where(trait => trait.id == trait_id) else return
  guide.traits[at].toggle_season(season)
}

// A blank title is ignored.
pub fn set_title(edit guide: Guide, typed: Str) {
  claim if valid.is_guide(old guide) { valid.is_guide(guide) }

  title = unicode.trim(typed)
  if not names.is_blank(title) { guide.title = title }
}

// Replaces the trait that has this one's id, or adds it if there's none. Blank states are dropped.
pub fn put_trait(edit guide: Guide, take trait: Trait, opened: Trait? = none) {
  claim if valid.is_guide(old guide) { valid.is_guide(guide) }
  claim if fails { identical(guide, old guide) }
  claim if valid.is_guide(old guide) { loses_only(opened, old guide.traits, guide.traits) }
  claim if succeeds and valid.is_guide(old guide) {
    meanings.labels_keep_their_meaning(old guide, guide)
  }

  check_unchanged(guide.traits, it => it.id == trait.id, opened)
  trait.name =
    checked_name(trait.name, guide.traits.filter(it => it.id != trait.id).map(it => it.name))
  trait.hint = unicode.trim(trait.hint)
  for edit state in trait.states { state.label = unicode.trim(state.label) }

  trait.states.retain(state => not names.is_blank(state.label))
  if trait.states.size < 2 { fail Problem.too_few_states }
  if trait.states.size > max_states { fail Problem.too_many_states }
  if not names.are_distinct(trait.states.map(state => state.label)) { fail Problem.repeated_state }

  identify(edit trait, guide)
  spec saved = trait
  if guide.traits.find_where(other => other.id == trait.id) is some(at) {
    guide.traits[at] = trait
  } else {
    guide.traits.push(trait)
  }

  prove if valid.is_guide(old guide) { valid.has_clear_names(guide.species, guide.traits) }
  prove if valid.is_guide(old guide) { valid.has_own_ids(guide.species, guide.traits) }
  spec replaced = guide
  forget_missing_states(edit guide)
  proof if valid.is_guide(old guide) {
    meanings.keeps_meaning_by_ids(old guide, saved, replaced, guide)
  }
}

// Works out which of a form's states the trait already has, and gives ids to the others.
fn identify(edit trait: Trait, guide: Guide) {
  proved require valid.has_clear_states(trait)
  claim trait.name == old trait.name and valid.has_clear_states(trait)
  claim trait.id == old trait.id or every other in guide.traits { other.id != old trait.id }
  claim trait.id == old trait.id or every other in guide.traits { other.id != trait.id }
  claim if valid.is_guide(guide) { has_room_for(trait, guide) }
  claim every was in guide.traits {
    if valid.is_guide(guide) and was.id == trait.id { meanings.keeps_ids(was, trait) }
  }

  earlier = guide.find_trait(trait.id) else return give_ids(edit trait, guide)
  trait.states = matched_by_label(trait.states, earlier)
  spec matched = trait
  give_ids(edit trait, guide)
  prove if valid.is_guide(guide) {
    every at, row in matched.states {
      if any state in earlier.states { names.are_same(state.label, row.label) } {
        is_first_to_have(at, matched.states, earlier)
      }
    }
  }

  prove if valid.is_guide(guide) { meanings.keeps_ids(earlier, trait) }
  prove every was in guide.traits {
    if valid.is_guide(guide) and was.id == trait.id { was == earlier }
  }
}

// Each row of a form has the id of the state that it opened with. But a label that the trait had is
// that same state, on whichever row it now is, so a row whose state has moved away is a new one.
fn matched_by_label(rows: [State], earlier: Trait) -> List<State> {
  claim result.size == rows.size and every at, row in rows { result[at].label == row.label }
  claim if valid.has_clear_states(earlier) and valid.is_numbered(earlier) {
    every state in earlier.states {
      if any row in rows { names.are_same(state.label, row.label) } {
        every row in result {
          (row.id == state.id) == names.are_same(state.label, row.label)
        }
      }
    }
  }

  rows.map(row => {
    if earlier.states.first_where(state => names.are_same(state.label, row.label)) is some(same) {
      return State { ..row, id: same.id }
    }

    has_moved = earlier.states.any(state => {
      state.id == row.id and rows.any(other => names.are_same(state.label, other.label))
    })

    State { ..row, id: if has_moved { unsaved } else { row.id } }
  })
}

// Removes a trait, and takes the questions about it out of every outline. It's refused if an
// outline has no room for the questions that were under them.
pub fn remove_trait(edit guide: Guide, opened: Trait) {
  claim if valid.is_guide(old guide) { valid.is_guide(guide) }
  claim if fails { identical(guide, old guide) }
  claim loses_only(some(opened), old guide.traits, guide.traits)

  check_unchanged(guide.traits, it => it.id == opened.id, opened)
  var changed = copy guide
  drop_trait(edit changed, opened.id)
  guide = changed
}

fn drop_trait(edit guide: Guide, id: Int) {
  claim if valid.is_guide(old guide) { valid.is_guide(guide) }

  // Once it's in no season, taking out one question about it takes out those under that too.
  if edit guide.traits.first_where(trait => trait.id == id) is some(trait) { trait.seasons = [] }
  for at, season in Season.all {
    invariant if valid.is_guide(old guide) { valid.is_guide(guide) }
    invariant every done in Season.all[..at] { never_asks(guide, done, id) }

    take_out_all(edit guide, season, id)
  }

  prove every season: Season { never_asks(guide, season, id) }
  guide.traits.retain(trait => trait.id != id)
  prove if valid.is_guide(old guide) {
    every _, outline in guide.outlines { valid.is_outline(outline, guide.traits) }
  }

  forget_missing_states(edit guide)
}

fn take_out_all(edit guide: Guide, season: Season, trait_id: Int) {
  claim if valid.is_guide(old guide) { valid.is_guide(guide) }
  claim if succeeds { never_asks(guide, season, trait_id) }
  claim every other: Season {
    other == season or identical(guide.outlines.get(other), (old guide.outlines).get(other))
  }

  while guide.outline(season).first_about(trait_id) is some(route) {
    guide.outlines[season] = arrange.take_out(guide, season, route) catch refusal {
      if refusal != :too_many_questions { panic("a question that was just found is on a branch") }
      fail Problem.too_many_questions(season)
    }
  }
}

spec fn never_asks(guide: Guide, season: Season, trait_id: Int) -> Bool {
  if guide.outlines.get(season) is some(outline) {
    every _, question in outline.questions { question.trait_id != trait_id }
  } else {
    true
  }
}

fn checked_name(typed: Str, taken: [Text]) -> Text {
  claim if succeeds {
    valid.is_name(result)
      and every other in taken { unicode.name_key(other) != unicode.name_key(result) }
  }

  name = unicode.trim(typed)
  if names.is_blank(name) { fail Problem.no_name }
  if taken.any(other => names.are_same(other, name)) { fail Problem.name_taken }
  name
}

// Returns the id after the highest. A file may have left no room there, and then it's the lowest
// that's free.
fn fresh_id(taken: [Int]) -> Int {
  claim 0 < result <= max_id and not taken.has(result)

  highest = taken.max() else unsaved
  if 0 <= highest < max_id { return highest + 1 }
  used = Set.of(taken)
  for id in 1..=max_id {
    if not used.has(id) { return id }
  }

  panic("no guide is large enough to use every id")
}

// Gives fresh ids to the trait and to each of its states, where the guide doesn't have them yet.
fn give_ids(edit trait: Trait, guide: Guide) {
  claim trait.name == old trait.name and trait.states.size == old trait.states.size
  claim every at, state in trait.states { state.label == (old trait.states)[at].label }
  claim trait.id == old trait.id or every other in guide.traits { other.id != old trait.id }
  claim trait.id == old trait.id or every other in guide.traits { other.id != trait.id }
  claim if valid.has_own_ids(guide.species, guide.traits) { has_room_for(trait, guide) }
  claim if guide.find_trait(old trait.id) is some(was) {
    every at, state in old trait.states {
      if is_first_to_have(at, old trait.states, was) { trait.states[at].id == state.id }
    }
  }

  var taken = guide.ids()
  var kept = guide.find_trait(trait.id)?.state_ids() else []
  if guide.find_trait(trait.id) is none {
    trait.id = fresh_id(taken)
    taken.push(trait.id)
  }

  for at in 0..trait.states.size {
    invariant taken.has(trait.id) and every id in kept { taken.has(id) }

    invariant every state in trait.states[..at] { taken.has(state.id) and not kept.has(state.id) }
    invariant trait.states[..at].all_distinct(state => state.id)
    invariant if valid.has_own_ids(guide.species, guide.traits) {
      (every id in kept { is_spare(id, trait.id, guide) })
        and every state in trait.states[..at] { is_spare(state.id, trait.id, guide) }
    }

    invariant if guide.find_trait(old trait.id) is some(was) {
      (every state in was.states {
        kept.has(state.id) or any done in 0..at { (old trait.states)[done].id == state.id }
      })
        and every done in 0..at {
          if is_first_to_have(done, old trait.states, was) {
            trait.states[done].id == (old trait.states)[done].id
          }
        }
    }

    id = trait.states[at].id
    if kept.has(id) {
      kept.retain(other => other != id)
    } else {
      trait.states[at].id = fresh_id(taken)
      taken.push(trait.states[at].id)
    }
  }
}

// The row has the id of one of the saved trait's states, and no row above it does.
spec fn is_first_to_have(at: Int, rows: [State], saved: Trait) -> Bool {
  0 <= at < rows.size
    and (any state in saved.states { state.id == rows[at].id })
    and every above in 0..at { rows[above].id != rows[at].id }
}

// The trait's ids are all different, and nothing has any of them but the trait that it replaces.
spec fn has_room_for(trait: Trait, guide: Guide) -> Bool {
  valid.is_numbered(trait)
    and not is_anothers(trait.id, trait.id, guide)
    and every state in trait.states { not is_anothers(state.id, trait.id, guide) }
}

spec fn is_spare(id: Int, trait_id: Int, guide: Guide) -> Bool {
  0 < id <= max_id and id != trait_id and not is_anothers(id, trait_id, guide)
}

spec fn is_anothers(id: Int, trait_id: Int, guide: Guide) -> Bool {
  (any species in guide.species { species.id == id })
    or any other in guide.traits { other.id != trait_id and valid.uses(other, id) }
}

// An id may be given out again, so nothing can be left that refers to a state which has gone.
fn forget_missing_states(edit guide: Guide) {
  claim if valid.is_guide_but_for_records(old guide) { valid.is_guide(guide) }
  claim identical(guide.traits, old guide.traits)
  claim every it in old guide.species {
    if every state in it.recorded { valid.is_state(state, guide.traits) } { guide.species.has(it) }
  }

  claim meanings.keeps_known_states(old guide, guide)

  states = guide.state_ids()
  for edit species in guide.species { species.recorded.retain(state => states.has(state)) }

  prove valid.records_real_states(guide.species, guide.traits)
  for season in Season.all {
    invariant if valid.is_guide_but_for_records(old guide) { valid.is_guide(guide) }
    invariant every id in states { meanings.has_same_sides(id, old guide, id, guide) }

    if edit guide.outlines.get(season) is some(outline) { outline.keep_states(states) }
  }
}
