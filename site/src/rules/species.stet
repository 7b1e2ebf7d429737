// The trees of the park, and what's been recorded of each.
import fields
import json { Json }
import ./proofs/telling
import ./traits { Season, Trait }

// A visitor is taken to meet a tree of each grade three times as often as one of the grade below.
pub table Abundance | title: Str   | weight: Int {
  abundant          | "Abundant"   | 27
  common            | "Common"     | 9
  occasional        | "Occasional" | 3
  rare              | "Rare"       | 1
}

pub Abundance is Json

// The drawing that stands for a species. It plays no part in the key.
pub type Sketch =
  | oval
  | toothed
  | heart
  | maple
  | oak
  | pointed_oak
  | mitten
  | tulip
  | leaflets
  | pine
  | fir
  | cedar

pub Sketch is Json

// `recorded` has the ids of the states that it's known to show. A trait with several of its states
// recorded is variable, and one with none is unknown.
pub data Species {
  key id: Int,
  name: Text,
  latin: Text = "",
  abundance: Abundance = :common,
  sketch: Sketch = :oval,
  note: Text = "",
  recorded: List<Int> = [],
}

// Saved guides have always had this name for it. It has nothing to do with a marked trait.
pub Species is Json { recorded as "marks" }

pub Species is fields.Fields

pub fn Species.is_unknown(self, trait: Trait) -> Bool {
  not trait.states.any(state => @recorded.has(state.id))
}

pub fn Species.could_show(self, trait: Trait, state: Int) -> Bool {
  @recorded.has(state) or @is_unknown(trait)
}

// Whether a visitor can count on finding the trait, whichever of these species their tree is.
pub fn is_dependable(trait: Trait, season: Season, here: [Species]) -> Bool {
  claim result == telling.can_depend_on(trait, season, here)

  trait.is_visible(season)
    and not trait.may_be_missing
    and not here.any(species => species.is_unknown(trait))
}

pub fn Species.set_recorded(edit self, state: Int, is_recorded: Bool) {
  @recorded.retain(other => other != state)
  if is_recorded { @recorded.push(state) }
}
