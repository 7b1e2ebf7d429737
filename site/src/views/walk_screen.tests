import json
import test_tabs { css, role }
import ../rules/parks { Plan }
import ../rules/traits { Season }
import ../steps { open_guide, open_page, select }

with test_tabs

test "a visitor is led to a name, and can go back a step" {
  tab = open_page()
  tab.click(role(:tab, "Try it"))
  tab.click("broad and deciduous")
  expect tab.count(css(".fallen")) == 4
  for answer in ["opposite", "lobed", "toothed"] { tab.click(answer) }

  expect tab.is_visible("After 4 steps, at 5b") and tab.texts(css(".found b")) == ["Red maple"]
  tab.click("Back")
  tab.click("untoothed")
  expect tab.is_visible("You've found it") and tab.texts(css(".found b")) == ["Sugar maple"]
}

test "lookalikes are offered together, and a new season starts the walk again" {
  tab = open_page()
  tab.click(role(:tab, "Try it"))
  for answer in ["broad and deciduous", "alternate", "lobed", "bristle-tipped"] {
    tab.click(answer)
  }

  expect tab.is_visible("It's one of these")
    and tab.texts(css(".found b")) == ["Red oak", "Black oak"]
  tab.click("Winter")
  expect tab.is_visible("There are no questions for winter yet")
  tab.click("Summer")
  expect tab.is_visible("Question 1") and tab.count(css(".fallen")) == 0
}

test "a walk starts again if the key changes under it" {
  tab = open_page()
  select(tab, "3a")
  tab.click("Take out")
  tab.click(role(:tab, "Try it"))
  for answer in ["broad and deciduous", "opposite", "toothed"] { tab.click(answer) }

  tab.click("Undo")
  expect not tab.is_visible("It's one of these") and not tab.is_visible("You've found it")
  expect tab.is_visible("Question 1") and tab.count(css(".fallen")) == 0
}

test "however the questions change during a walk, the visitor's own tree is never ruled out" {
  set_time_limit(120s)
  guide = parks.park(Plan { seed: 2, traits: 5, species: 9, questions: 14, has_high_ids: false })
  at = each(0, 4, 8)
  tree = parks.trees(guide, 1).filter(it => it.species == guide.species[at])[0]
  tab = open_guide(guide)
  for lender in Season.all {
    tab.store(:local, "guide", json.encode(guide))
    for screen in ["Print", "Try it"] { tab.click(role(:tab, screen)) }

    for side in parks.walk(guide, :summer, tree).route {
      tab.click(css(".way:nth-child({Int(side) + 1})"))
    }

    expect tab.texts(css(".found b")).has(tree.species.name)
    changed = parks.with_outline(guide, :summer, guide.outline(lender))
    tab.store(:local, "guide", json.encode(changed))
    expect tab.count(css(".canopy > :nth-child({at + 1}):not(.fallen)")) == 1
  }
}
