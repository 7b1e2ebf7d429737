// All that the naturalist has written: the traits, the species, and an outline for each season.
import json { Json }
import ./names
import ./outline { Outline, max_questions }
import ./proofs/valid
import ./species { Species }
import ./traits { Season, Trait, max_states }

pub data Guide is Json {
  title: Text,
  traits: List<Trait>,
  species: List<Species>,
  outlines: Map<Season, Outline> = Map(),
}

pub fn Guide.outline(self, season: Season) -> Outline {
  claim if @outlines.get(season) is some(kept) {
    identical(result, kept)
  } else {
    result.questions.size == 0
  }

  @outlines.get(season) else Outline {}
}

pub fn Guide.find_trait(self, id: Int) -> read Trait? {
  @traits.first_where(trait => trait.id == id)
}

pub fn Guide.find_species(self, id: Int) -> read Species? {
  @species.first_where(species => species.id == id)
}

// Returns the season whose outline differs from the one in `other`, if there's just one.
pub fn Guide.season_changed_from(self, other: Guide) -> Season? {
  [only] = Season.all.filter(season => @outline(season) != other.outline(season)) else return none
  only
}

// The ids of all its species, traits and states.
pub fn Guide.ids(self) -> List<Int> {
  claim every id: Int {
    result.has(id)
      == ((any it in @species { it.id == id }) or any trait in @traits { valid.uses(trait, id) })
  }

  claim (result.all_distinct(id => id) and every id in result { 0 < id <= max_id })
    == valid.has_own_ids(@species, @traits)

  var ids = @species.map(species => species.id)
  for at, trait in @traits {
    invariant every id: Int {
      ids.has(id)
        == ((any it in @species { it.id == id })
          or any done in @traits[..at] { valid.uses(done, id) })
    }

    invariant (ids.all_distinct(id => id) and every id in ids { 0 < id <= max_id })
      == valid.has_own_ids(@species, @traits[..at])

    ids.push(trait.id)
    ids.extend(trait.state_ids())
  }

  ids
}

pub fn Guide.state_ids(self) -> Set<Int> {
  claim every id: Int { result.has(id) == valid.is_state(id, @traits) }

  var ids = Set<Int>()
  for trait in @traits {
    for state in trait.states { ids.add(state.id) }
  }

  ids
}

// Reads a guide that was saved as JSON. Returns none if it's damaged, or doesn't hold together.
pub fn read(text: Str) -> Guide? {
  claim if result is some(guide) { valid.is_guide(guide) }
  claim if json.try_decode<Guide>(text) is some(guide) and valid.is_guide(guide) {
    identical(result, some(guide))
  }

  guide = try json.try_decode<Guide>(text)
  if guide.holds_together() { guide } else { none }
}

// Ids are from 1 to this, which any reader of JSON holds exactly.
pub const max_id = 1 << 40

pub fn Guide.holds_together(self) -> Bool {
  claim result == valid.is_guide(self)

  ids = @ids()
  states = @state_ids()
  Set.of(ids).size == ids.size
    and ids.all(id => 0 < id <= max_id)
    and not names.is_blank(@title)
    and names.are_clear(@species.map(species => species.name))
    and names.are_clear(@traits.map(trait => trait.name))
    and @traits.all(trait => 2 <= trait.states.size <= max_states)
    and @traits.all(trait => names.are_clear(trait.states.map(state => state.label)))
    and @species.all(species => species.recorded.all(state => states.has(state)))
    and @outlines.all((_, outline) => @can_ask(outline))
}

fn Guide.can_ask(self, outline: Outline) -> Bool {
  claim result == valid.is_outline(outline, @traits)

  outline.questions.size <= max_questions and outline.questions.all((route, question) => {
    has_parent = route.is_empty() or outline.questions.has(route[..route.size - 1])
    has_parent and @find_trait(question.trait_id) is not none
  })
}

// What's saved is read back as it was.
pub proof fn reads_back(guide: Guide) {
  require valid.is_guide(guide)
  claim read(json.encode(guide)) == guide
}
