// The states that species lose when a trait is saved, so that she can be told.
import ./guide { Guide }

// A state that has been removed, and how many species had it.
pub data Erasure { label: Text, species_count: Int }

// Returns the states that some species had before a change, and that the guide no longer has.
pub fn between(before: Guide, after: Guide) -> List<Erasure> {
  left = after.state_ids()
  before.traits
    .flat_map(trait => trait.states.filter(state => not left.has(state.id)))
    .map(state => Erasure {
      label: state.label,
      species_count: before.species.count(species => species.recorded.has(state.id)),
    })
    .filter(it => it.species_count > 0)
}
