// Adding, changing and removing species and traits, so that the outlines stay in step with them.
import unicode
import ./arrange
import ./guide { Guide }
import ./ids
import ./names
import ./proofs/meanings
import ./proofs/valid
import ./species { Species }
import ./traits { Season, Trait, max_states }

pub type Problem =
  | no_name
  | name_taken
  | too_few_states
  | too_many_states
  | repeated_state
  | too_many_questions(Season)
  | changed_elsewhere

// Replaces the species that has this one's id, or adds it if there's none. Here and below, `opened`
// is the record as it was when its form was opened.
pub fn put_species(edit guide: Guide, take species: Species, opened: Species? = none) {
  claim if valid.is_guide(old guide) { valid.is_guide(guide) }
  claim if fails { identical(guide, old guide) }
  claim if valid.is_guide(old guide) { loses_only(opened, old guide.species, guide.species) }

  check_unchanged(guide.species, it => it.id == species.id, opened)
  species.name =
    checked_name(species.name, guide.species.filter(it => it.id != species.id).map(it => it.name))
  (species.latin, species.note) = (unicode.trim(species.latin), unicode.trim(species.note))
  if guide.species.find_where(other => other.id == species.id) is some(at) {
    guide.species[at] = species
  } else {
    guide.species.push(Species { ..species, id: ids.fresh(guide.ids()) })
  }

  forget_removed_states(edit guide)
}

pub fn remove_species(edit guide: Guide, opened: Species) {
  claim if valid.is_guide(old guide) { valid.is_guide(guide) }
  claim if fails { identical(guide, old guide) }
  claim loses_only(some(opened), old guide.species, guide.species)

  check_unchanged(guide.species, it => it.id == opened.id, opened)
  guide.species.retain(species => species.id != opened.id)
}

// Fails if the record that a form is for has changed since it was opened, as another tab may do.
fn check_unchanged<T: Equal>(records: [T], is_the_one: fn(T) -> Bool, opened: read T?) {
  if records.any(it => is_the_one(it) and it != opened) { fail Problem.changed_elsewhere }
}

// Nothing is replaced or removed but the record that she saw, just as she saw it.
spec fn loses_only<T: Equal>(opened: T?, before: [T], after: [T]) -> Bool {
  every it in before { after.has(it) or it == opened }
}

pub fn set_recorded(edit guide: Guide, species_id: Int, state: Int, is_recorded: Bool) {
  claim if valid.is_guide(old guide) { valid.is_guide(guide) }

  if not guide.state_ids().has(state) { return }
  at = guide.species.find_where(species => species.id == species_id) else return
  guide.species[at].set_recorded(state, is_recorded)
}

pub fn toggle_season(edit guide: Guide, trait_id: Int, season: Season) {
  claim if valid.is_guide(old guide) { valid.is_guide(guide) }

  at = guide.traits.find_where(trait => trait.id == trait_id) else return
  guide.traits[at].toggle_season(season)
}

// A blank title is ignored.
pub fn set_title(edit guide: Guide, typed: Str) {
  claim if valid.is_guide(old guide) { valid.is_guide(guide) }

  title = unicode.trim(typed)
  if not names.is_blank(title) { guide.title = title }
}

// Replaces the trait that has this one's id, or adds it if there's none. Blank states are dropped.
pub fn put_trait(edit guide: Guide, take trait: Trait, opened: Trait? = none) {
  claim if valid.is_guide(old guide) { valid.is_guide(guide) }
  claim if fails { identical(guide, old guide) }
  claim if valid.is_guide(old guide) { loses_only(opened, old guide.traits, guide.traits) }
  claim if succeeds and valid.is_guide(old guide) {
    meanings.labels_keep_their_meaning(old guide, guide)
  }

  check_unchanged(guide.traits, it => it.id == trait.id, opened)
  trait.name =
    checked_name(trait.name, guide.traits.filter(it => it.id != trait.id).map(it => it.name))
  trait.hint = unicode.trim(trait.hint)
  for edit state in trait.states { state.label = unicode.trim(state.label) }

  trait.states.retain(state => not names.is_blank(state.label))
  if trait.states.size < 2 { fail Problem.too_few_states }
  if trait.states.size > max_states { fail Problem.too_many_states }
  if not names.are_distinct(trait.states.map(state => state.label)) { fail Problem.repeated_state }

  ids.settle(edit trait, guide)
  spec saved = trait
  if guide.traits.find_where(other => other.id == trait.id) is some(at) {
    guide.traits[at] = trait
  } else {
    guide.traits.push(trait)
  }

  prove if valid.is_guide(old guide) { valid.has_clear_names(guide.species, guide.traits) }
  prove if valid.is_guide(old guide) { valid.has_own_ids(guide.species, guide.traits) }
  spec replaced = guide
  forget_removed_states(edit guide)
  proof if valid.is_guide(old guide) {
    meanings.keeps_meaning_by_ids(old guide, saved, replaced, guide)
  }
}

// Removes a trait, and takes the questions about it out of every outline. It's refused if an
// outline has no room for the questions that were under them.
pub fn remove_trait(edit guide: Guide, opened: Trait) {
  claim if valid.is_guide(old guide) { valid.is_guide(guide) }
  claim if fails { identical(guide, old guide) }
  claim loses_only(some(opened), old guide.traits, guide.traits)

  check_unchanged(guide.traits, it => it.id == opened.id, opened)
  var changed = copy guide
  drop_trait(edit changed, opened.id)
  guide = changed
}

fn drop_trait(edit guide: Guide, id: Int) {
  claim if valid.is_guide(old guide) { valid.is_guide(guide) }

  // Once it's in no season, taking out one question about it takes out those under that too.
  if edit guide.traits.first_where(trait => trait.id == id) is some(trait) { trait.seasons = [] }
  for at, season in Season.all {
    invariant if valid.is_guide(old guide) { valid.is_guide(guide) }
    invariant every done in Season.all[..at] { never_asks(guide, done, id) }

    take_out_all(edit guide, season, id)
  }

  prove every season: Season { never_asks(guide, season, id) }
  guide.traits.retain(trait => trait.id != id)
  prove if valid.is_guide(old guide) {
    every _, outline in guide.outlines { valid.is_outline(outline, guide.traits) }
  }

  forget_removed_states(edit guide)
}

fn take_out_all(edit guide: Guide, season: Season, trait_id: Int) {
  claim if valid.is_guide(old guide) { valid.is_guide(guide) }
  claim if succeeds { never_asks(guide, season, trait_id) }
  claim every other: Season {
    other == season or identical(guide.outlines.get(other), (old guide.outlines).get(other))
  }

  while guide.outline(season).first_about(trait_id) is some(route) {
    guide.outlines[season] = arrange.take_out(guide, season, route) catch refusal {
      if refusal != :too_many_questions { panic("a question that was just found is on a branch") }
      fail Problem.too_many_questions(season)
    }
  }
}

spec fn never_asks(guide: Guide, season: Season, trait_id: Int) -> Bool {
  if guide.outlines.get(season) is some(outline) {
    every _, question in outline.questions { question.trait_id != trait_id }
  } else {
    true
  }
}

fn checked_name(typed: Str, taken: [Text]) -> Text {
  claim if succeeds {
    valid.is_name(result)
      and every other in taken { unicode.name_key(other) != unicode.name_key(result) }
  }

  name = unicode.trim(typed)
  if names.is_blank(name) { fail Problem.no_name }
  if taken.any(other => names.are_same(other, name)) { fail Problem.name_taken }
  name
}

// An id may be given out again, so nothing can be left that refers to a state which has gone.
fn forget_removed_states(edit guide: Guide) {
  claim if valid.is_guide_but_for_records(old guide) { valid.is_guide(guide) }
  claim identical(guide.traits, old guide.traits)
  claim every it in old guide.species {
    if every state in it.recorded { valid.is_state(state, guide.traits) } { guide.species.has(it) }
  }

  claim meanings.keeps_known_states(old guide, guide)

  states = guide.state_ids()
  for edit species in guide.species { species.recorded.retain(state => states.has(state)) }

  prove valid.records_real_states(guide.species, guide.traits)
  for season in Season.all {
    invariant if valid.is_guide_but_for_records(old guide) { valid.is_guide(guide) }
    invariant every id in states { meanings.has_same_sides(id, old guide, id, guide) }

    if edit guide.outlines.get(season) is some(outline) { outline.keep_states(states) }
  }
}
