import test_tabs { css, role }
import ../steps { open_page, select }

with test_tabs

test "the summer key is printed with the outline's numbers" {
  tab = open_page()
  tab.click(role(:tab, "Print"))
  expect tab.texts(css(".choice")) == [
    "1a Foliage evergreen go to 2",
    "1b Foliage broad and deciduous go to 3",
    "2a Needles in fives White pine",
    "2b Needles in pairs, single or scale-like Red pine, Eastern hemlock or Red cedar",
    "3a Twigs opposite go to 4",
    "3b Twigs alternate go to 6",
    "4a Leaves lobed go to 5",
    "4b Leaves unlobed or made of leaflets White ash or Flowering dogwood",
    "5a Leaf edges untoothed Sugar maple",
    "5b Leaf edges toothed Red maple",
    "6a Leaves lobed go to 7",
    "6b Leaves unlobed or made of leaflets American beech, Paper birch, Black birch, Shagbark hickory, Black cherry or Sassafras",
    "7a Leaf edges bristle-tipped Red oak or Black oak",
    "7b Leaf edges untoothed White oak, Sassafras or Tulip tree",
  ]
  expect tab.is_visible("5 answers still end with more than one species.")
  expect tab.texts(css(".index b"))[..2] == ["American beech", "Black birch"]
    and tab.count(css(".index li")) == 18
  tab.click("Winter")
  expect tab.is_visible("There are no questions for winter yet.") and tab.count(css(".choice")) == 0
}

test "the key leaves out a question that's out of season, and says when a tree isn't in it" {
  tab = open_page()
  select(tab, "6a")
  tab.click("Change answers")
  tab.click("toothed: answer a")
  tab.click("bristle-tipped: answer b")
  tab.click("Save")
  tab.click(role(:tab, "Traits"))
  tab.click("Needles in summer")
  tab.click(role(:tab, "Print"))
  choices = tab.texts(css(".choice"))
  expect choices[0] == "1a Foliage evergreen White pine, Red pine, Eastern hemlock or Red cedar"
  expect choices[1] == "1b Foliage broad and deciduous go to 2"
  expect choices[10] == "6a Leaf edges toothed not in this key"
}

test "printing from any screen gives the key alone" {
  tab = open_page()
  expect not tab.is_visible("A key for summer") and tab.is_visible("Finish with suggestions")
  tab.set_printing(true)
  expect tab.is_visible("A key for summer") and not tab.is_visible("Finish with suggestions")
}

test "a tip is printed where a visitor first meets its trait, and not again on the same way" {
  tab = open_page()
  tab.click("Ask about Needles at 2b")
  tab.click(role(:tab, "Print"))
  expect tab.texts(css(".couplet:has(.tip) .choice:first-child .label"))
    == ["1a", "2a", "4a", "5a", "7a"]
}
