import test_tabs { css }
import ../steps { open_page, rows, select }

with test_tabs

test "a question that's written by hand can reveal a dead end, and be taken out again" {
  tab = open_page()
  select(tab, "4b")
  tab.click("Write your own question")
  tab.type("Trait", "Bark")
  for state in ["smooth", "shaggy", "furrowed", "scaly"] { tab.click("{state}: answer b") }

  expect tab.is_visible("Give each answer at least one state.") and tab.is_disabled("Ask it")
  tab.click("papery: answer a")
  expect tab.texts(css(".preview .answer")) == ["a papery Dead end", "b furrowed or scaly"]
  tab.click("Ask it")
  expect rows(tab)[10] == "6a Bark papery > Dead end" and tab.is_visible("1 dead end")
  tab.click("Take out")
  expect rows(tab).size == 15 and not tab.is_visible("1 dead end")
}

test "a question that's left half written changes nothing" {
  tab = open_page()
  before = rows(tab)
  tab.click("Ask another first")
  tab.type("Trait", "Bark")
  tab.press("escape")
  expect rows(tab) == before and tab.is_disabled("Undo") and not tab.is_visible("Ask it")
}

test "changing a question's answers sends the species down other branches" {
  tab = open_page()
  select(tab, "3a")
  tab.click("Change answers")
  tab.click("unlobed: answer a")
  tab.click("Save")
  expect rows(tab)[6..10] == [
    "4a Leaves lobed or unlobed > 5 Leaf edges?",
    "5a Leaf edges untoothed > Try Leaves?",
    "5b Leaf edges toothed > Red maple",
    "4b Leaves made of leaflets > White ash",
  ]
}

test "a question that's out of season is flagged, and names nothing" {
  tab = open_page()
  select(tab, "7a")
  tab.click("Write your own question")
  tab.type("Trait", "End buds (out of season)")
  tab.click("Ask it")
  expect rows(tab)[12] == "7a Leaf edges bristle-tipped > End buds? Not in summer"
  expect tab.is_visible("1 question out of season") and tab.texts(css("dd"))[0] == "3 of 18"
}

test "a trait that earlier answers have settled can't be asked about" {
  tab = open_page()
  select(tab, "2b")
  tab.click("Write your own question")
  tab.type("Trait", "Foliage")
  expect tab.is_visible("Earlier answers have settled this trait.") and tab.is_disabled("Ask it")
}

test "clearing a branch removes all that's under it" {
  tab = open_page()
  select(tab, "1b")
  tab.click("Clear from here")
  expect tab.texts(css(".question")) == ["1 Foliage?", "2 Needles?"]
}

test "a question's form starts over if another tab changes its answers" {
  set_time_limit(120s)
  (one, two) = (open_page(), open_page())
  for tab in [one, two] {
    select(tab, "3a")
    tab.click("Change answers")
  }

  two.click("unlobed: answer a")
  two.click("Save")
  one.click("Save")
  expect rows(two)[6] == "4a Leaves lobed or unlobed > 5 Leaf edges?"
}
