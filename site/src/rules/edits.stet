// Adding, changing and removing species and traits, so that the outlines stay in step with them.
import unicode
import ./arrange
import ./guide { Guide, max_id }
import ./names
import ./species { Species }
import ./traits { Season, Trait, max_states }

// The id of a species, a trait or a state that hasn't been saved. It's given a real one then.
pub const unsaved = 0

pub type Problem = no_name | name_taken | too_few_states | too_many_states | repeated_state

// Replaces the species that has this one's id, or adds it if there's none.
pub fn put_species(edit guide: Guide, take species: Species) {
  claim if fails { identical(guide, old guide) }

  species.name =
    checked_name(species.name, guide.species.filter(it => it.id != species.id).map(it => it.name))
  (species.latin, species.note) = (unicode.trim(species.latin), unicode.trim(species.note))
  if guide.species.find_where(other => other.id == species.id) is some(at) {
    guide.species[at] = species
  } else {
    guide.species.push(Species { ..species, id: fresh_id(guide.ids()) })
  }

  forget_missing_states(edit guide)
}

pub fn remove_species(edit guide: Guide, id: Int) {
  guide.species.retain(species => species.id != id)
}

// Replaces the trait that has this one's id, or adds it if there's none. Blank states are dropped.
pub fn put_trait(edit guide: Guide, take trait: Trait) {
  claim if fails { identical(guide, old guide) }

  trait.name =
    checked_name(trait.name, guide.traits.filter(it => it.id != trait.id).map(it => it.name))
  trait.hint = unicode.trim(trait.hint)
  for edit state in trait.states { state.label = unicode.trim(state.label) }

  trait.states.retain(state => not names.is_blank(state.label))
  if trait.states.size < 2 { fail Problem.too_few_states }
  if trait.states.size > max_states { fail Problem.too_many_states }
  if not names.are_distinct(trait.states.map(state => state.label)) { fail Problem.repeated_state }

  give_ids(edit trait, guide)
  if guide.traits.find_where(other => other.id == trait.id) is some(at) {
    guide.traits[at] = trait
  } else {
    guide.traits.push(trait)
  }

  forget_missing_states(edit guide)
}

// Removes a trait, and takes the questions about it out of every outline.
pub fn remove_trait(edit guide: Guide, id: Int) {
  // Once it's in no season, taking out one question about it takes out those under that too.
  if edit guide.traits.first_where(trait => trait.id == id) is some(trait) { trait.seasons = [] }
  for season in Season.all {
    while guide.outline(season).first_about(id) is some(route) {
      guide.outlines[season] = arrange.take_out(guide, season, route) catch _ {
        // There's no room for the questions under it, so they go too.
        var cleared = guide.outline(season)
        cleared.clear_from(route)
        cleared
      }
    }
  }

  guide.traits.retain(trait => trait.id != id)
  forget_missing_states(edit guide)
}

fn checked_name(typed: Str, taken: [Text]) -> Text {
  name = unicode.trim(typed)
  if names.is_blank(name) { fail Problem.no_name }
  if taken.any(other => unicode.name_key(other) == unicode.name_key(name)) {
    fail Problem.name_taken
  }

  name
}

// Returns the id after the highest. A file may have left no room there, and then it's the lowest
// that's free.
fn fresh_id(taken: [Int]) -> Int {
  highest = taken.max() else unsaved
  if 0 <= highest < max_id { return highest + 1 }
  used = Set.of(taken)
  for id in 1..=max_id {
    if not used.has(id) { return id }
  }

  panic("no guide is large enough to use every id")
}

// Gives fresh ids to the trait and to each of its states, where the guide doesn't have them yet.
fn give_ids(edit trait: Trait, guide: Guide) {
  var taken = guide.ids()
  known_states = guide.find_trait(trait.id)?.state_ids() else []
  if guide.find_trait(trait.id) is none {
    trait.id = fresh_id(taken)
    taken.push(trait.id)
  }

  for edit state in trait.states {
    if known_states.has(state.id) { continue }
    state.id = fresh_id(taken)
    taken.push(state.id)
  }
}

// An id may be given out again, so nothing can be left that refers to a state which has gone.
fn forget_missing_states(edit guide: Guide) {
  states = guide.state_ids()
  for edit species in guide.species { species.marks.retain(state => states.has(state)) }

  for _, edit outline in guide.outlines {
    for _, edit question in outline.questions { question.first.retain(state => states.has(state)) }
  }
}
