// All that the naturalist has written: the traits, the species, and an outline for each season.
import json { Json }
import ./outline { Outline }
import ./species { Species }
import ./traits { Season, Trait }

pub data Guide is Json {
  title: Text,
  traits: List<Trait>,
  species: List<Species>,
  outlines: Map<Season, Outline> = Map(),
}

pub fn Guide.outline(self, season: Season) -> Outline { @outlines.get(season) else Outline {} }

pub fn Guide.find_trait(self, id: Int) -> read Trait? {
  @traits.first_where(trait => trait.id == id)
}

pub fn Guide.find_species(self, id: Int) -> read Species? {
  @species.first_where(species => species.id == id)
}

// Returns the season whose outline differs from the one in `other`, if there's just one.
pub fn Guide.season_changed_from(self, other: Guide) -> Season? {
  [only] = Season.all.filter(season => @outline(season) != other.outline(season)) else return none
  only
}
