import test_tabs { css, role, wait }
import ../steps { open_page, rows, select }

with test_tabs

test "the table shows what's recorded of each species" {
  tab = open_page()
  tab.click(role(:tab, "Species"))
  tab.type("Find a species", "albidum")
  wait(1s)
  expect tab.texts(css("tbody td, tbody th"))[..7] == [
    "Sassafras Sassafras albidum",
    "Rare",
    "broad and deciduous",
    "unknown",
    "alternate",
    "lobed or unlobed",
    "untoothed",
  ]
}

test "making a trait variable sends the species down a second branch" {
  tab = open_page()
  tab.click(role(:tab, "Species"))
  tab.click("Leaf edges of Red maple: toothed")
  tab.click(css("[role=menuitemcheckbox]", text: "untoothed"))
  tab.press("escape")
  tab.click("Write the key")
  expect rows(tab)[7..9]
    == ["5a Leaf edges untoothed > Try Bark?", "5b Leaf edges toothed > Red maple"]
}

test "a new species follows every answer that's unknown for it" {
  tab = open_page()
  tab.click(role(:tab, "Species"))
  tab.click("Add species")
  tab.type("Name", "Norway spruce")
  tab.click(css("dialog .toggle", text: "evergreen"))
  tab.click("Save")
  tab.click("Write the key")
  expect rows(tab)[2] == "2a Needles in fives > 2 lookalikes"
    and tab.texts(css("dd"))[0] == "2 of 19"
  select(tab, "2a")
  expect tab.texts(css(".present li")) == ["White pine", "Norway spruce Needles: unknown"]
  expect tab.texts(css(".advice li"))
    == ["For Norway spruce, try recording Needles, Bark, Fruit and Scratched twig."]
}

test "a species isn't saved without a name of its own, or after Cancel" {
  tab = open_page()
  tab.click(role(:tab, "Species"))
  tab.click("Add species")
  tab.click("Save")
  expect tab.is_visible("Give it a name.")
  tab.type("Name", "red OAK")
  tab.click("Save")
  expect tab.is_visible("That name is already in use.")
  tab.click("Cancel")
  tab.click("Edit Red oak")
  tab.type("Name", "Scarlet oak")
  tab.click("Cancel")
  expect tab.is_disabled("Undo")
}

test "removing a species leaves a dead end, until it's undone" {
  tab = open_page()
  tab.click(role(:tab, "Species"))
  tab.click("Edit White pine")
  tab.click("Remove species")
  tab.click("Write the key")
  expect rows(tab)[2] == "2a Needles in fives > Dead end"
  tab.click("Undo")
  expect rows(tab)[2] == "2a Needles in fives > White pine"
}
