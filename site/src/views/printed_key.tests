import random
import test_tabs { css }
import ../rules/fixtures
import ../rules/grove
import ../rules/guide { Guide }
import ../rules/parks { Plan, Tree }
import ../rules/sample
import ../rules/traits { Season, Trait }
import ../steps {
  open_file, open_guide, open_page, printed, rebuild, select, show, toggle_marked, toggle_season,
}

with test_tabs

test "the summer key is printed with the outline's numbers" {
  tab = open_page()
  expect printed(tab, ".choice") == [
    "1a Foliage evergreen go to 2",
    "1b Foliage broad and deciduous go to 3",
    "2a Needles in fives White pine",
    "2b Needles in pairs, single or scale-like Red pine, Eastern hemlock or Red cedar",
    "3a Twigs opposite go to 4",
    "3b Twigs alternate go to 6",
    "4a Leaves lobed go to 5",
    "4b Leaves unlobed or made of leaflets White ash or Flowering dogwood",
    "5a Leaf edges untoothed Sugar maple",
    "5b Leaf edges toothed Red maple",
    "6a Leaves lobed go to 7",
    "6b Leaves unlobed or made of leaflets American beech, Paper birch, Black birch, Shagbark hickory, Black cherry or Sassafras",
    "7a Leaf edges bristle-tipped Red oak or Black oak",
    "7b Leaf edges untoothed White oak, Sassafras or Tulip tree",
  ]
  expect tab.is_visible("5 answers still end with more than one species.")
  expect tab.texts(css(".index b"))[..2] == ["American beech", "Black birch"]
    and tab.count(css(".index li")) == 18
  tab.click("Winter")
  expect tab.is_visible("There are no questions for winter yet.") and tab.count(css(".choice")) == 0
}

test "the key leaves out a question that's out of season, and says when a tree isn't in it" {
  tab = open_page()
  select(tab, "6a")
  tab.click("Change answers")
  tab.click("toothed: answer a")
  tab.click("bristle-tipped: answer b")
  tab.click("Save")
  toggle_season(tab, "Needles", :summer)
  choices = printed(tab, ".choice")
  expect choices[0] == "1a Foliage evergreen White pine, Red pine, Eastern hemlock or Red cedar"
  expect choices[1] == "1b Foliage broad and deciduous go to 2"
  expect choices[10] == "6a Leaf edges toothed not in this key"
}

test "printing from any screen gives the key alone" {
  tab = open_page()
  expect not tab.is_visible("A key for summer") and tab.is_visible("Finish with suggestions")
  tab.set_printing(true)
  expect tab.is_visible("A key for summer") and not tab.is_visible("Finish with suggestions")
}

test "a tip is printed where a visitor first meets its trait, and not again on the same way" {
  tab = open_page()
  tab.click("Ask about Needles at 2b")
  expect printed(tab, ".couplet:has(.tip) .choice:first-child .label")
    == ["1a", "2a", "4a", "5a", "7a"]
}

test "a visitor with only the text on the paper finds what the slow model does, in every season" {
  // With this seed, every season's key is at least four questions deep.
  guide = parks.park(Plan { seed: 2, traits: 5, species: 9, questions: 14, has_high_ids: true })
  tab = open_guide(guide)
  show(tab, "Print")
  for season in Season.all {
    tab.click(season.title)
    lines = tab.texts(css(".choice"))
    expect lines.size >= 6
    for tree in parks.trees(guide, 7) {
      ending = last_line(lines, 1, tree, guide.traits)
      named = guide.species.filter(species => ending.contains(species.name))
      expect named == parks.walk(guide, season, tree).species
    }
  }
}

// Follows lines such as "3a Trait 1 form 0 or form 2 go to 4", and returns the one that ends.
fn last_line(lines: [Text], number: Int, tree: Tree, traits: [Trait]) -> Text {
  fitting = lines.filter(line => traits.any(trait => {
    (line.starts_with("{number}a {trait.name} ") or line.starts_with("{number}b {trait.name} "))
      and trait.states.any(state => tree.shown.has(state.id) and line.contains(state.label))
  }))

  expect fitting.size == 1
  next = fitting[0].cut_text(" go to ").1 else return fitting[0]
  last_line(lines, next.to_int() else panic("expected a number"), tree, traits)
}

test "two leads that read alike are flagged in the outline and before printing, but not on paper" {
  var guide = sample.park
  for at, label in ["red or brown", "red", "brown"] { guide.traits[3].states[at].label = label }

  warning = "Both answers say “red”, so a visitor may not know which to take."
  tab = open_guide(guide)
  expect not tab.is_visible(warning)
  select(tab, "3a")
  expect tab.texts(css(".asked .answer")) == ["a red or brown", "b red or brown"]
  expect tab.is_visible(warning)
  expect printed(tab, ".alike") == ["4 Leaves? {warning}", "6 Leaves? {warning}"]
  tab.set_printing(true)
  expect not tab.is_visible(css(".alike", text: "4 Leaves? {warning}"))
}

// Ways to write a phrase, and to join two, that a reader can't tell from each other.
const spellings: List<Text> = ["form #", "Form #", "form  #", "form\u{a0}#", "fo\u{ad}rm #\u{200b}"]
const joins: List<Text> = [" or ", ", ", ", or ", " OR "]

test "a couplet is flagged just when a reader would find one phrase in both of its leads" {
  set_time_limit(120s)
  seed: u64 = each(1, 2, 3)
  var rng = random.new(seed)
  var guide = parks.park(Plan { seed, traits: 5, species: 9, questions: 14, has_high_ids: false })

  // Each state gets a phrase of its own, and some get another's too. -1 is an empty lead's phrase.
  var phrases = Map<Text, List<Int>>()
  for edit trait in guide.traits {
    for at, edit state in trait.states {
      numbers = if rng.chance(0.3) { [at, rng.below(trait.states.size)][..] } else { [at][..] }
      state.label = numbers
        .map(number => spellings[rng.below(spellings.size)].replace("#", "{number}"))
        .join(joins[rng.below(joins.size)])
      phrases[state.label] = numbers
    }

    trait.states[0].label = "None of these"
  }

  phrases["None of these"] = [-1]
  tab = open_guide(guide)
  show(tab, "Print")
  var kinds = Set<Bool>()
  for season in Season.all {
    tab.click(season.title)
    flagged = tab.texts(css(".alike b")).map(number => number.to_int())
    for couplet in parks.key_of(guide, season) {
      [a, b] = couplet.leads.map(lead => lead.labels.flat_map(label => phrases[label]))
        else panic("a couplet has two leads")
      is_alike =
        a.any(it => b.has(it)) or (a.is_empty() and b.has(-1)) or (b.is_empty() and a.has(-1))
      expect flagged.has(couplet.number) == is_alike
      kinds.add(is_alike)
    }
  }

  expect kinds.size == 2
}

test "a key that's empty because its first question is out of season says so" {
  tab = open_page()
  toggle_season(tab, "Foliage", :summer)
  for screen in ["Print", "Try it"] {
    show(tab, screen)
    expect tab.has_text(css("main"), "The first question can't be answered in summer")
  }
}

test "the page says that a season has no questions just when none is written" {
  set_time_limit(120s)
  screen = each("Write the key", "Try it", "Print")
  var guide = parks.park(Plan { seed: 2, traits: 5, species: 9, questions: 3, has_high_ids: false })

  // Spring is as it was drawn, summer has no outline, autumn an empty one, and winter no traits.
  _ = guide.outlines.swap_remove(:summer)
  guide.outlines[:autumn].questions.clear()
  for edit trait in guide.traits { trait.seasons.retain(season => season != :winter) }

  tab = open_guide(guide)
  show(tab, screen)
  for season in Season.all {
    tab.click(season.title)
    expect tab.has_text(css("main"), "no questions") == guide.outline(season).questions.is_empty()
  }
}

test "a web address in a note stays in its own column on paper" {
  var guide = sample.park
  guide.species[0].note = "See parks.example.org/hollowbrook/trees/acer_saccharum_sugaring.html"
  tab = open_guide(guide)
  tab.resize(740, 1000)
  tab.set_printing(true)
  expect not tab.overflows_horizontally(css(".index li", showing: "Sugar maple"))
}

test "nothing that she types leaves its place on paper, however long its words are" {
  long = "Mammutbaum".repeat(9)
  var guide = Guide { ..sample.park, title: long }
  for edit it in guide.species { (it.name, it.latin, it.note) = (it.name + long, long, long) }

  for edit it in guide.traits {
    (it.name, it.hint) = (it.name + long, long)
    it.may_be_missing = it.name.starts_with("Leaves")
    for edit state in it.states { state.label += long }
  }

  tab = open_guide(guide)
  tab.resize(740, 1000)
  tab.set_printing(true)
  expect not tab.overflows_horizontally(css(".handout header")) and tab.count(css(".backup")) == 2
  for (part, count) in [(".couplet", 7), (".index li", 18)] {
    for at in 1..=count {
      expect not tab.overflows_horizontally(css("{part}:nth-child({at})"))
    }
  }
}

test "the sample's rebuilt summer key opens with Bark, and leaves Fruit until it's needed" {
  tab = open_page()
  rebuild(tab)
  expect tab.texts(css("dd"))[..2] == ["16 of 18", "4.2"]
  expect printed(tab, ".choice")[0].starts_with("1a Bark") and tab.count(css(".couplet")) == 18
  expect tab.texts(css(".choice"))
      .filter(line => line.contains("a Fruit"))
      .map(line => Text(line.cut(' ').0))
    == ["8a", "10a", "18a"]
  expect tab.texts(css(".couplet:has(.backup) .choice:first-child .label")) == ["8a", "10a", "18a"]
  expect tab.texts(css(".backup"))[2] == "Nothing to see? Leaves unlobed: 18b; lobed: try both."
}

test "an older file of the sample prints as it did, and is still rebuilt from Fruit" {
  tab = open_page()
  as_it_did = printed(tab, ".handout")
  open_file(tab, fixtures.older_sample)
  expect tab.texts(css(".handout")) == as_it_did
  rebuild(tab)
  expect printed(tab, ".choice")[0].starts_with("1a Fruit") and tab.count(css(".couplet")) == 17
  expect tab.count(css(".backup")) == 0
}

test "a backup line is in its branch's panel, and with its question on paper, which explains it" {
  line = "Nothing to see? Bark smooth or scaly: 1b; furrowed: try both."
  tab = open_guide(grove.of())
  expect tab.texts(css(".panel .backup")) == [line]
  select(tab, "1b")
  expect tab.count(css(".panel .backup")) == 0
  expect printed(tab, ".couplet:nth-child(1) > *")
    == ["1a Fruit acorn Oak", "1b Fruit winged go to 2", line]
  expect tab.count(css(".backup")) == 1 and tab.count(css(".alike")) == 0
  expect tab.has_text(css(".handout header"), "Drop a path where nothing fits")
  toggle_marked(tab, "Fruit")
  show(tab, "Print")
  expect tab.count(css(".backup")) == 0 and not tab.has_text(css(".handout"), "Try both")
}

test "a marked question that isn't printed has no backup line" {
  var guide = grove.of()
  guide.traits[0].seasons = [:autumn]
  guide.traits[2].may_be_missing = true
  tab = open_guide(guide)
  expect tab.count(css(".asked")) == 1 and tab.count(css(".backup")) == 0
}

test "any two groups of a backup line that read alike get the same warning as leads" {
  set_time_limit(120s)
  (one, other) = each((0, 1), (0, 2), (1, 2))

  // The maple shares scaly bark with the oak, so each state of Bark has a group of its own.
  var guide = grove.of(elm: [grove.winged, grove.smooth, grove.alternate])
  guide.species[0].recorded.push(grove.scaly)
  guide.traits[1].states[one].label = "gray or red"
  guide.traits[1].states[other].label = "Red"
  warning = "Both answers say “red”, so a visitor may not know which to take."
  tab = open_guide(guide)
  expect tab.texts(css(".panel .alert")) == [warning]
  expect printed(tab, ".alike") == ["1 Nothing to see? Bark? {warning}"]
}
