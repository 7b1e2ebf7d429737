// What could be done about lookalikes.
import ./species { Species }
import ./suggest
import ./survey { Branch }
import ./traits { Season, Trait }

// Returns the traits that would tell some of a branch's species apart, in another season.
pub fn later_traits(traits: [Trait], season: Season, branch: Branch) -> List<Trait> {
  traits.filter(trait => {
    not trait.is_visible(season) and trait.seasons.any(other => {
      suggest.suggestions([copy trait], other, branch.species, branch.trail)
        .any(it => it.is_decisive)
    })
  })
}

// A species, and the traits that aren't recorded for it.
pub data Gap { species: Species, traits: List<Trait> }

// Returns what's unknown of each species here, among the traits in season that are known of
// another.
pub fn gaps(traits: [Trait], season: Season, here: [Species]) -> List<Gap> {
  worth_knowing =
    traits.filter(trait => trait.is_visible(season) and here.any(it => not it.is_unknown(trait)))
  here
    .map(species => Gap {
      species,
      traits: worth_knowing.filter(trait => species.is_unknown(trait)),
    })
    .filter(gap => not gap.traits.is_empty())
}
