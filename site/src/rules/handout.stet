// One season's printed key, as a handout that serves other seasons too.
import ./couplets { Couplet }
import ./guide { Guide }
import ./proofs/reading_backups
import ./proofs/specimen { Specimen }
import ./proofs/valid
import ./species { Species }
import ./survey { Branch }
import ./traits { Season, Trait }
import ./words

// Returns the first of the key's questions that can't be answered in the season.
pub fn obstacle(key: [Couplet], season: Season) -> read Couplet? {
  claim (result is none) == can_answer(key, season)
  claim if result is some(found) {
    any at, couplet in key {
      identical(couplet, found)
        and not couplet.trait.seasons.has(season)
        and can_answer(key[..at], season)
    }
  }

  key.first_where(couplet => not couplet.trait.is_visible(season))
}

pub spec fn can_answer(key: [Couplet], season: Season) -> Bool {
  every couplet in key { couplet.trait.seasons.has(season) }
}

pub fn can_tick(key: [Couplet], season: Season) -> Bool {
  claim result == (key.size > 0 and can_answer(key, season))

  not key.is_empty() and obstacle(key, season) is none
}

// Returns the seasons that the heading names, in the year's order.
pub fn seasons(key: [Couplet], chosen: Season, ticks: [Season]) -> List<Season> {
  claim every season: Season {
    result.has(season)
      == (season == chosen or (ticks.has(season) and key.size > 0 and can_answer(key, season)))
  }

  claim every at in 1..result.size { Int(result[at - 1]) < Int(result[at]) }
  claim if ticks.size == 0 { result == [chosen] }

  Season.all.filter(season => season == chosen or (ticks.has(season) and can_tick(key, season)))
}

pub fn heading(served: [Season]) -> Text {
  if Season.all.all(season => served.has(season)) { return "A key for all year" }
  "A key for {words.listed(served.map(season => Text(season.name)), "and")}"
}

// Returns the key that goes on paper. It's the chosen season's, with backups that a visitor can use
// in all the `served` seasons.
pub fn printed_key(
  branches: [Branch],
  traits: [Trait],
  chosen: Season,
  served: [Season],
) -> List<Couplet> {
  couplets.of(branches, lasting(traits, served), chosen)
}

fn lasting(traits: [Trait], served: [Season]) -> List<Trait> {
  traits.filter(trait => served.all(season => trait.is_visible(season)))
}

// The handout has the chosen season's questions and leads. In no season of its heading does it ask
// a visitor about something that can't be seen, in a question or in a backup.
pub proof fn suits_its_seasons(
  branches: [Branch],
  traits: [Trait],
  chosen: Season,
  ticks: [Season],
) {
  claim if couplets.of(branches, traits, chosen) returns own
      and seasons(own, chosen, ticks) returns served
      and printed_key(branches, traits, chosen, served) returns key {
    couplets.is_key_to(key, branches, chosen) and every season in served {
      can_answer(key, season) and every couplet in key {
        if couplet.backup is some(instead) { instead.trait.seasons.has(season) }
      }
    }
  }
}

// Whichever seasons the backups are chosen for, a missing trait never loses a tree.
pub proof fn ticks_lose_no_tree(
  guide: Guide,
  chosen: Season,
  served: [Season],
  species: Species,
  tree: Specimen,
  missing: [Int],
) {
  require valid.is_guide(guide) and guide.species.has(species)
  require specimen.is_complete(tree, guide.traits) and specimen.is_of(tree, species, guide.traits)
  claim if survey.branches(guide, chosen) returns found
      and printed_key(found, guide.traits, chosen, served) returns key {
    key.size == 0 or reading_backups.gets_name(key, 1, species, tree, missing)
  }

  if lasting(guide.traits, served) returns for_backups {
    reading_backups.keeps_every_tree(guide, chosen, for_backups, species, tree, missing)
  }
}
