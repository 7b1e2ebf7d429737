import test_tabs { css }
import ../rules/fixtures { trait_of }
import ../rules/grove
import ../rules/guide { Guide }
import ../rules/species { Species }
import ../steps { open_guide, open_page, printed, rows, select, show, toggle_marked, toggle_season }

with test_tabs

test "a variable species is on both branches, and the panel says why" {
  tab = open_page()
  select(tab, "7b")
  expect tab.texts(css(".present li")) == ["White oak", "Sassafras Leaves: variable", "Tulip tree"]
  expect tab.is_visible("Unfinished. 3 species remain.")
  select(tab, "6b")
  expect tab.texts(css(".present li")).has("Sassafras Leaves: variable")
}

test "a suggestion is asked, undone and redone" {
  tab = open_page()
  select(tab, "2b")
  expect tab.texts(css(".suggestion:first-of-type .answer"))
    == ["a single", "b in pairs or scale-like"]
  tab.click("Ask about Needles")
  asked = rows(tab)
  expect asked[3..6] == [
    "2b Needles in pairs, single or scale-like > 3 Needles?",
    "3a Needles single > Eastern hemlock",
    "3b Needles in pairs or scale-like > Try Needles?",
  ]
  tab.click("Undo")
  expect rows(tab).size == 15 and tab.is_disabled("Undo")
  tab.press("control+shift+z")
  expect rows(tab) == asked
}

test "a suggestion in the outline is asked once, even by a double click" {
  tab = open_page()
  tab.double_click("Ask about Needles at 2b")
  expect rows(tab).size == 17
  tab.reload()
  expect rows(tab).size == 17
}

test "lookalikes come with the seasons that would part them" {
  tab = open_page()
  select(tab, "7a")
  expect tab.texts(css(".present li")) == ["Red oak", "Black oak"]
  expect tab.texts(css(".advice li"))
    == ["End buds would help in autumn or winter.", "A new trait might tell them apart now."]
  expect tab.count(css(".suggestion")) == 0
}

test "a question that only sometimes helps is offered for lookalikes, but not used to finish" {
  tab = open_guide(Guide {
    title: "Two trees",
    traits: [trait_of(10, "Leaves", ["lobed", "plain"])],
    species: [
      Species { id: 1, name: "Oak", recorded: [11] },
      Species { id: 2, name: "Sassafras", recorded: [11, 12] },
    ],
  })

  expect tab.texts(css(".verdict"))
    == ["Lookalikes. Nothing that's visible in summer always tells these apart."]
  expect tab.texts(css(".suggestion :is(h4, .badge)")) == ["Leaves?", "Only sometimes helps"]
  expect tab.is_disabled("Finish with suggestions")
  tab.click("Ask about Leaves")
  expect printed(tab, ".choice")
    == ["1a Leaves plain Sassafras", "1b Leaves lobed Oak or Sassafras"]
  expect tab.is_visible("1 answer still ends with more than one species.")
}

test "the panel says where the printed key stops, and that visitors can't get any further" {
  tab = open_page()
  toggle_season(tab, "Leaves", :summer)
  show(tab, "Write the key")
  select(tab, "3a")
  expect tab.texts(css(".panel :is(.verdict, .note)"))
    == ["This question can't be answered in summer, so the printed key stops here."]
  tab.click(css("[data-branch=start-b-a-a] .lead"))
  expect tab.texts(css(".panel :is(.verdict, .note)")) == [
    "2 species reach this question.",
    "Visitors can't get here, since a question above is out of season.",
  ]
  show(tab, "Print")
  expect tab.count(css(".couplet")) == 3
  expect tab.texts(css(".choice"))[4]
    == "3a Twigs opposite Sugar maple, Red maple, White ash or Flowering dogwood"
}

test "undoing a change to another season turns to that season" {
  tab = open_page()
  tab.click("Ask about Needles at 2b")
  tab.click("Winter")
  tab.click("Undo")
  expect tab.attribute("Summer", "aria-pressed") == "true" and rows(tab).size == 15
}

test "two tabs build on each other's work, and neither can undo the other's" {
  (one, two) = (open_page(), open_page())
  one.click("Ask about Needles at 2b")
  expect rows(two).size == 17 and one.is_enabled("Undo")
  two.click("Ask about Needles at 3b")
  expect rows(one).size == 19 and one.is_disabled("Undo")
}

test "an answer with many species draws some leaves, and counts the rest" {
  tab = open_page()
  tab.click("Winter")
  tab.click("Ask about Foliage")
  expect tab.count(css(".asked .leaf")) == 4 + 7
  tab.click("Change answers")
  tab.click("evergreen: answer b")
  tab.click("broad and deciduous: answer a")
  tab.click("Save")
  expect tab.attribute(css(".asked .answer:first-of-type .leaves"), "aria-label") == "14 species"
  tab.click("Spring")
  expect tab.texts(css(".suggestion:first-of-type .leaves small")) == ["+2", "+3"]
}

test "dependable traits are suggested first, until the other is unmarked" {
  tab = open_guide(grove.of())
  tab.click("Clear from here")
  expect tab.texts(css(".suggestion h4")) == ["Bark?", "Twigs?", "Fruit?"]
  toggle_marked(tab, "Fruit")
  show(tab, "Write the key")
  expect tab.texts(css(".suggestion h4")) == ["Fruit?", "Bark?", "Twigs?"]
  tab.click("Undo")
  expect tab.texts(css(".suggestion h4")) == ["Bark?", "Twigs?", "Fruit?"]
}
