import test_tabs { css }
import ../rules/grove
import ../steps {
  messages, open_guide, open_page, rebuild, rows, show, toggle_marked, toggle_season,
}

with test_tabs

test "the figures are those of the sample's summer key" {
  tab = open_page()

  // By weight, 40 trees take 2 steps, 4 + 27.5 take 3, and 54 + 40.5 take 4. That's 552.5 / 166.
  expect tab.texts(css("dd")) == ["3 of 18", "3.3", "3 of 18 Which aren't?"]
  expect tab.texts(css(".ladder small")) == ["2 steps", "3 steps", "4 steps"]
  expect [1, 2, 3].map(at => tab.count(css(".ladder li:nth-child({at}) .marker"))) == [4, 7, 7]
  expect tab.count(css(".marker:not(.unnamed)")) == 3
  expect tab.texts(css(".to-do")) == ["4 unfinished branches", "1 set of lookalikes"]
}

test "tracing a variable species picks out both of its ways" {
  tab = open_page()
  tab.click("Trace Sassafras")
  expect tab.texts(css(".branch:not(.faded) .lead-number"))[1..] == ["1b", "3b", "6a", "7b", "6b"]
  expect tab.is_visible("Sassafras is rare, averages 3.5 steps, and isn't always named yet.")
  tab.click("Trace Sassafras")
  expect tab.count(css(".faded")) == 0
}

test "the count of unfinished branches goes to each in turn" {
  tab = open_page()
  for lead in ["2b", "4b", "7b", "6b", "2b"] {
    tab.click("4 unfinished branches")
    expect tab.is_visible("Branch {lead}")
  }
}

test "finishing names all but the lookalikes, and keeps the questions that were there" {
  tab = open_page()
  tab.click("Finish with suggestions")
  expect tab.texts(css("dd"))[0] == "16 of 18"
    and tab.texts(css(".to-do")) == ["1 set of lookalikes"]
  expect rows(tab)[2] == "2a Needles in fives > White pine"
  expect tab.is_disabled("Finish with suggestions")
}

test "a winter key asks nothing about leaves or fruit, whether it's borrowed or suggested" {
  tab = open_page()
  tab.click("Winter")
  tab.click("Start from summer's")
  expect messages(tab) == ["Copied those of summer's questions that help in winter."]
  expect tab.texts(css(".question")) == ["1 Foliage?", "2 Needles?", "3 Twigs?"]
  tab.click("Finish with suggestions")
  tab.click("More for this outline")
  tab.click("Replace with summer's questions")
  expect tab.texts(css(".question")) == ["1 Foliage?", "2 Needles?", "3 Twigs?"]
  rebuild(tab)
  in_winter = ["Foliage", "Needles", "Twigs", "Bark", "Scratched twig", "End buds"]
  expect tab.texts(css(".question")).size > 15
  expect tab.texts(css(".lead b"))[1..].all(name => in_winter.has(name))
}

test "the rebuilt sample names 11 of 18 without the marked traits, and lists the others" {
  tab = open_page()
  rebuild(tab)
  expect tab.texts(css("dd")) == ["16 of 18", "4.2", "11 of 18 Which aren't?"]
  tab.click("Which aren't?")
  expect tab.has_text(css(".left-over"), "With no Fruit or Scratched twig to see")
  expect tab.texts(css(".left-over li")) == [
    "Red oak", "Black oak", "American beech", "Black birch", "Black cherry", "Sassafras",
    "Tulip tree",
  ]
}

test "the third score is there only while a trait in season is marked" {
  tab = open_guide(grove.of())
  expect tab.texts(css("dd")) == ["3 of 3", "1.3", "1 of 3 Which aren't?"]
  toggle_marked(tab, "Fruit")
  show(tab, "Write the key")
  expect tab.texts(css("dd")) == ["3 of 3", "1.3"]
  tab.click("Undo")
  expect tab.count(css("dd")) == 3
  toggle_season(tab, "Fruit", :summer)
  show(tab, "Write the key")
  expect tab.count(css("dd")) == 2
}
