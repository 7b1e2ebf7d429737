import json
import test_tabs { BrowserTab, css }
import ../rules/fixtures { outline_of }
import ../rules/grove { acorn, alternate, bark, fruit, opposite, scaly, smooth, twigs, winged }
import ../rules/guide { Guide }
import ../rules/parks { Plan }
import ../rules/species { Species }
import ../rules/traits { Season }
import ../steps { open_guide, open_page, select, show }

with test_tabs

test "a visitor is led to a name, and can go back a step" {
  tab = open_page()
  show(tab, "Try it")
  tab.click("broad and deciduous")
  expect tab.count(css(".fallen")) == 4
  for answer in ["opposite", "lobed", "toothed"] { tab.click(answer) }

  expect tab.is_visible("After 4 steps, at 5b") and tab.texts(css(".found b")) == ["Red maple"]
  tab.click("Back")
  tab.click("untoothed")
  expect tab.is_visible("You've found it") and tab.texts(css(".found b")) == ["Sugar maple"]
}

test "lookalikes are offered together, and a new season starts the walk again" {
  tab = open_page()
  show(tab, "Try it")
  for answer in ["broad and deciduous", "alternate", "lobed", "bristle-tipped"] {
    tab.click(answer)
  }

  expect tab.is_visible("It's one of these")
    and tab.texts(css(".found b")) == ["Red oak", "Black oak"]
  tab.click("Winter")
  expect tab.is_visible("There are no questions for winter yet")
  tab.click("Summer")
  expect tab.is_visible("Question 1") and tab.count(css(".fallen")) == 0
}

test "a walk starts again if the key changes under it" {
  tab = open_page()
  select(tab, "3a")
  tab.click("Take out")
  show(tab, "Try it")
  for answer in ["broad and deciduous", "opposite", "toothed"] { tab.click(answer) }

  tab.click("Undo")
  expect not tab.is_visible("It's one of these") and not tab.is_visible("You've found it")
  expect tab.is_visible("Question 1") and tab.count(css(".fallen")) == 0
}

test "however the questions change during a walk, the visitor's own tree is never ruled out" {
  set_time_limit(120s)
  guide = parks.park(Plan { seed: 2, traits: 5, species: 9, questions: 14, has_high_ids: false })
  at = each(0, 4, 8)
  tree = parks.trees(guide, 1).filter(it => it.species == guide.species[at])[0]
  tab = open_guide(guide)
  for lender in Season.all {
    tab.store(:local, "guide", json.encode(guide))
    for screen in ["Print", "Try it"] { show(tab, screen) }

    for side in parks.walk(guide, :summer, tree).route {
      tab.click(css(".way:nth-child({Int(side) + 1})"))
    }

    expect tab.texts(css(".found b")).has(tree.species.name)
    changed = parks.with_outline(guide, :summer, guide.outline(lender))
    tab.store(:local, "guide", json.encode(changed))
    expect tab.count(css(".canopy > :nth-child({at + 1}):not(.fallen)")) == 1
  }
}

fn try_it(guide: Guide, presses: [Str]) -> BrowserTab {
  tab = open_guide(guide)
  show(tab, "Try it")
  for label in presses { tab.click(label) }

  tab
}

fn offers(tab: BrowserTab) -> List<Text> { tab.texts(css(".step button")) }

test "with nothing to see, a visitor is asked the backup, and may end with two names" {
  tab = try_it(grove.of(), [])
  expect offers(tab) == ["acorn", "winged", "Nothing to see"]
  tab.click("Nothing to see")
  expect tab.is_visible("Bark?") and offers(tab) == ["smooth or scaly 1b", "furrowed try both"]
  tab.click("furrowed")
  expect offers(tab) == ["opposite", "alternate", "None of these"]
  tab.click("alternate")
  expect tab.is_visible("It's one of these") and tab.texts(css(".found b")) == ["Oak", "Elm"]
  expect tab.is_visible("After 3 steps, at 1a and 2b") and tab.count(css(".fallen")) == 1

  for _ in 0..2 { tab.click("Back") }

  tab.click("smooth or scaly")
  expect offers(tab) == ["opposite", "alternate"]
  tab.click("opposite")
  expect tab.is_visible("You've found it") and tab.texts(css(".found b")) == ["Maple"]
}

test "a path where nothing fits is dropped, and going back brings it back" {
  var guide = grove.of(maple: [winged, smooth, opposite], elm: [winged, scaly, alternate])
  guide.species.push(Species {
    id: 4,
    name: "Pin oak",
    abundance: :rare,
    recorded: [acorn, alternate],
  })

  guide.outlines[:summer] = outline_of([("", fruit, acorn), ("b", bark, smooth)])
  tab = try_it(guide, ["Nothing to see", "alternate"])
  expect tab.is_visible("Question 2") and offers(tab) == ["smooth", "scaly", "None of these"]
  tab.click("None of these")
  expect tab.texts(css(".found b")) == ["Oak", "Pin oak"]
  tab.click("Back")
  tab.click("scaly")
  expect tab.texts(css(".found b")) == ["Oak", "Pin oak", "Elm"]
}

test "with no backup, a is walked and then b, and dropping both names no tree" {
  var guide = grove.of(elm: [winged])
  guide.outlines[:summer] =
    outline_of([("", fruit, acorn), ("a", bark, smooth), ("b", twigs, opposite)])
  tab = try_it(guide, ["Nothing to see"])
  for number in [2, 3] {
    expect tab.is_visible("Question {number}")
    tab.click("None of these")
  }

  expect tab.is_visible("This tree isn't in the key") and tab.is_visible("After 3 steps")
  expect tab.count(css(".found li")) == 0 and tab.count(css(".fallen")) == 3
  tab.click("Another tree")
  expect offers(tab) == ["acorn", "winged", "Nothing to see"]
}

test "once both are tried, a later backup offers None of these too" {
  var guide = grove.of()
  guide.traits[2].may_be_missing = true
  tab = try_it(guide, ["Nothing to see", "furrowed"])
  expect offers(tab) == ["opposite", "alternate", "Nothing to see", "None of these"]
  tab.click("Nothing to see")
  expect offers(tab) == ["smooth or scaly 2a", "furrowed 2b", "None of these"]
}

test "a walk starts again if only a backup changes under it" {
  tab = try_it(grove.of(), ["Nothing to see"])
  tab.store(:local, "guide", json.encode(Guide { ..grove.of(), traits: [fruit, twigs, bark] }))
  expect tab.is_visible("Fruit?") and not tab.is_visible("Back")
}
