// One season's printed key, as a handout that serves other seasons too.
import ./couplets { Couplet }
import ./survey { Branch }
import ./traits { Season, Trait }
import ./words

// Returns the first of the key's questions that can't be answered in the season.
pub fn obstacle(key: [Couplet], season: Season) -> read Couplet? {
  key.first_where(couplet => not couplet.trait.is_visible(season))
}

pub fn can_tick(key: [Couplet], season: Season) -> Bool {
  not key.is_empty() and obstacle(key, season) is none
}

// Returns the seasons that the heading names, in the year's order.
pub fn seasons(key: [Couplet], chosen: Season, ticks: [Season]) -> List<Season> {
  Season.all.filter(season => season == chosen or (ticks.has(season) and can_tick(key, season)))
}

pub fn heading(served: [Season]) -> Text {
  if Season.all.all(season => served.has(season)) { return "A key for all year" }
  "A key for {words.listed(served.map(season => Text(season.name)), "and")}"
}

// Returns the chosen season's key, with backups that a visitor can use in all the `served` seasons.
pub fn numbered(
  branches: [Branch],
  traits: [Trait],
  chosen: Season,
  served: [Season],
) -> List<Couplet> {
  lasting = traits.filter(trait => served.all(season => trait.is_visible(season)))
  couplets.numbered(branches, lasting, chosen)
}
