// The warnings about questions whose trait isn't recorded for a species there.
import test_tabs { BrowserTab, css }
import ./rules/flow { Side }
import ./rules/guide { Guide }
import ./rules/outline { Route, id_of }
import ./rules/parks { Plan }
import ./rules/sample
import ./rules/traits { Season }
import ./rules/words
import ./steps { open_guide, open_page, printed, rebuild, select, show, toggle_marked }

with test_tabs

fn on_print(tab: BrowserTab) -> List<Text> { printed(tab, ".unrecorded") }

// The warning in a branch's panel, and then the species that it names.
fn in_panel(tab: BrowserTab, branch_id: Str) -> List<Text> {
  show(tab, "Write the key")
  tab.click(css("[data-branch={branch_id}] .lead"))
  tab.texts(css(".panel .unrecorded p"))
}

fn is_off_the_paper(tab: BrowserTab) -> Bool {
  tab.set_printing(true)
  paper = tab.screen()
  tab.set_printing(false)
  paper.contains("1a") and not paper.contains("isn't recorded")
}

fn warning(number: Int, trait: Str, count: Int) -> Text {
  "Question {number}, {trait}, isn't recorded for {count} species there. If it doesn't apply, a visitor can't answer."
}

test "the sample has no warning as it opens, finished or rebuilt" {
  tab = open_page()
  expect on_print(tab).is_empty() and in_panel(tab, "start").is_empty()
  tab.click("Finish with suggestions")
  expect on_print(tab).is_empty()
  rebuild(tab)
  expect on_print(tab).is_empty()
}

test "asking about needles first is warned of, but not on paper, until Needles is marked" {
  said = "Question 1, Needles, isn't recorded for 14 species there. If it doesn't apply, a visitor can't answer."
  tab = open_page()
  select(tab, "1a")
  tab.click("Move")
  tab.click(css(".lead", text: "Any tree in the park"))
  expect in_panel(tab, "start") == [
    said,
    "Sugar maple, Red maple, Red oak, Black oak, White oak, American beech, Paper birch, Black birch, Shagbark hickory, White ash, Black cherry, Sassafras, Flowering dogwood and Tulip tree",
  ]
  expect is_off_the_paper(tab)
  expect in_panel(tab, "start-a").is_empty() and on_print(tab) == [said]
  expect tab.is_enabled("Print the summer key") and is_off_the_paper(tab)
  toggle_marked(tab, "Needles")
  expect on_print(tab).is_empty() and in_panel(tab, "start").is_empty()
}

test "Print warns of the lowest number and lists the others, and each panel has its own" {
  var guide = sample.park
  cleared = guide.traits[2].state_ids() + guide.traits[3].state_ids()
  guide.species[2].recorded.retain(state => not cleared.has(state))
  tab = open_guide(guide)
  expect on_print(tab) == ["{warning(3, "Twigs", 1)} Check 4 and 6 too."]
  expect in_panel(tab, "start-b") == [warning(3, "Twigs", 1), "Red oak"]
  expect in_panel(tab, "start-b-a") == [warning(4, "Leaves", 1), "Red oak"]
  expect in_panel(tab, "start-b-b") == [warning(6, "Leaves", 1), "Red oak"]
  toggle_marked(tab, "Twigs")
  expect on_print(tab) == ["{warning(4, "Leaves", 1)} Check 6 too."]
}

// A printed question, and the species there that it's blank for if it should be warned of.
data Expected { route: Route, trait: Text, blank: List<Text> }

// The model: the printed questions from a branch down, straight from the outline and the records.
fn expected(guide: Guide, season: Season, route: Route, ruled_out: List<Int>) -> List<Expected> {
  question = guide.outlines.get(season)?.questions.get(route) else return []
  trait = guide.traits.filter(it => it.id == question.trait_id)[0]
  if not trait.seasons.has(season) { return [] }
  states = trait.states.map(state => state.id)
  blank = guide.species.filter(species => {
    is_there =
      guide.traits.all(it => parks.possible(species, it).any(state => not ruled_out.has(state)))
    is_there and not trait.may_be_missing and not species.recorded.any(state => states.has(state))
  })

  var found = List<Expected>()
  found.push(Expected { route, trait: trait.name, blank: blank.map(species => species.name) })
  for side in Side.all {
    others = states.filter(state => question.first.has(state) != (side == :a))
    found.append(expected(guide, season, route + [side], ruled_out + others))
  }

  found
}

test "in any guide and season, just the printed questions with an unmarked blank are warned of" {
  set_time_limit(120s)
  (seed, marked): (u64, parks.TraitBits) = each((2, 0), (2, 0b00101), (3, 0b00010), (5, 0))
  plan = Plan { seed, traits: 5, species: 9, questions: 8, has_high_ids: false, marked }
  guide = parks.park(plan)
  tab = open_guide(guide)
  var kinds = Set<Bool>()
  for season in Season.all {
    tab.click(season.title)
    var warned = List<(Text, Text)>()
    for at, question in expected(guide, season, [], []) {
      shown = in_panel(tab, id_of(question.route))
      kinds.add(question.blank.is_empty())
      if question.blank.is_empty() {
        expect shown.is_empty()
        continue
      }

      said = warning(at + 1, question.trait, question.blank.size)
      expect shown == [said, words.listed(question.blank, "and")]
      warned.push((said, "{at + 1}"))
    }

    expect on_print(tab) == match warned {
      [] => List<Text>()
      [only] => [only.0]
      [first, ..] => ["{first.0} Check {words.listed(warned[1..].map(it => it.1), "and")} too."]
    }
  }

  expect kinds.size == 2
}
