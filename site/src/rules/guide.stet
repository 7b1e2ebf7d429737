// All that the naturalist has written: the traits, the species, and an outline for each season.
import json { Json }
import ./names
import ./outline { Outline, max_questions }
import ./species { Species }
import ./traits { Season, Trait, max_states }

pub data Guide is Json {
  title: Text,
  traits: List<Trait>,
  species: List<Species>,
  outlines: Map<Season, Outline> = Map(),
}

pub fn Guide.outline(self, season: Season) -> Outline { @outlines.get(season) else Outline {} }

pub fn Guide.find_trait(self, id: Int) -> read Trait? {
  @traits.first_where(trait => trait.id == id)
}

pub fn Guide.find_species(self, id: Int) -> read Species? {
  @species.first_where(species => species.id == id)
}

// Returns the season whose outline differs from the one in `other`, if there's just one.
pub fn Guide.season_changed_from(self, other: Guide) -> Season? {
  [only] = Season.all.filter(season => @outline(season) != other.outline(season)) else return none
  only
}

// The ids of all its species, traits and states.
pub fn Guide.ids(self) -> List<Int> {
  @species.map(species => species.id) + @traits.flat_map(trait => [trait.id] + trait.state_ids())
}

// Reads a guide that was saved as JSON. Returns none if it's damaged, or doesn't hold together.
pub fn read(text: Str) -> Guide? {
  guide = try json.try_decode<Guide>(text)
  if guide.holds_together() { guide } else { none }
}

// Ids are from 1 to this, which any reader of JSON holds exactly.
pub const max_id = 1 << 40

fn Guide.holds_together(self) -> Bool {
  ids = @ids()
  states = Set.of(@traits.flat_map(trait => trait.state_ids()))
  Set.of(ids).size == ids.size
    and ids.all(id => 0 < id <= max_id)
    and not names.is_blank(@title)
    and names.are_clear(@species.map(species => species.name))
    and names.are_clear(@traits.map(trait => trait.name))
    and @traits.all(trait => 2 <= trait.states.size <= max_states)
    and @traits.all(trait => names.are_clear(trait.states.map(state => state.label)))
    and @species.all(species => species.marks.all(state => states.has(state)))
    and @outlines.all((_, outline) => @can_ask(outline))
}

fn Guide.can_ask(self, outline: Outline) -> Bool {
  outline.questions.size <= max_questions and outline.questions.all((route, question) => {
    has_parent = route.is_empty() or outline.questions.has(route[..route.size - 1])
    has_parent and @find_trait(question.trait_id) is not none
  })
}
