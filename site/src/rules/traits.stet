// What a visitor can look for on a tree, and when.
import fields
import json { Json }

pub table Season | title: Str {
  spring         | "Spring"
  summer         | "Summer"
  autumn         | "Autumn"
  winter         | "Winter"
}

pub Season is Json

// Every way of dividing a trait's states in two is tried for a suggestion, so they have a limit.
pub const max_states = 8

// One of the forms that a trait takes, such as "shaggy" for bark. No two states share an id, even
// in different traits.
pub data State is Json { key id: Int, label: Text }

// A trait is *marked* if it `may_be_missing`: it can be in season and still not be there, like
// fruit on a young tree.
pub data Trait is Json {
  key id: Int,
  name: Text,
  states: List<State>,
  seasons: List<Season>,
  hint: Text = "",
  may_be_missing: Bool = false,
}

pub Trait is fields.Fields

pub fn Trait.is_visible(self, season: Season) -> Bool { @seasons.has(season) }

pub fn Trait.toggle_season(edit self, toggled: Season) {
  @seasons = Season.all.filter(season => @is_visible(season) != (season == toggled))
}

pub fn Trait.state_ids(self) -> List<Int> {
  claim result.size == @states.size and every at, state in @states { result[at] == state.id }

  @states.map(state => state.id)
}

// Returns the labels of those of its states that are among `ids`, in the trait's own order.
pub fn Trait.labels(self, ids: [Int]) -> List<Text> {
  claim every state in @states {
    if ids.has(state.id) { result.has(state.label) }
  }

  claim every label in result {
    any state in @states { state.label == label and ids.has(state.id) }
  }

  @states.filter(state => ids.has(state.id)).map(state => state.label)
}
