import test_tabs { BrowserTab, css, role, wait }
import ../steps { messages, open_page, open_species, printed, rows, select, show }

with test_tabs

test "the table shows what's recorded of each species" {
  tab = open_page()
  show(tab, "Species")
  tab.type("Find a species", "albidum")
  wait(1s)
  expect tab.texts(css("tbody td, tbody th"))[..7] == [
    "Sassafras Sassafras albidum",
    "Rare",
    "broad and deciduous",
    "unknown",
    "alternate",
    "lobed or unlobed",
    "untoothed",
  ]
}

test "making a trait variable sends the species down a second branch" {
  tab = open_page()
  show(tab, "Species")
  tab.click("Leaf edges of Red maple: toothed")
  tab.click(css("[role=menuitemcheckbox]", text: "untoothed"))
  tab.press("escape")
  show(tab, "Write the key")
  expect rows(tab)[7..9]
    == ["5a Leaf edges untoothed > Try Bark?", "5b Leaf edges toothed > Red maple"]
}

test "a new species follows every answer that's unknown for it" {
  tab = open_page()
  show(tab, "Species")
  tab.click("Add species")
  tab.type("Name", "Norway spruce")
  tab.click(css("dialog .toggle", text: "evergreen"))
  tab.click("Save")
  show(tab, "Write the key")
  expect rows(tab)[2] == "2a Needles in fives > 2 lookalikes"
    and tab.texts(css("dd"))[0] == "2 of 19"
  select(tab, "2a")
  expect tab.texts(css(".present li")) == ["White pine", "Norway spruce Needles: unknown"]
  expect tab.texts(css(".advice li"))
    == ["For Norway spruce, try recording Needles, Bark, Fruit and Scratched twig."]
}

test "a species' details are trimmed and saved, and its states keep their field's name in a file" {
  tab = open_page()
  expect tab.texts(css("dd"))[1] == "3.3"
  open_species(tab, "Red oak")
  tab.type("Scientific name", " Quercus borealis ")
  tab.type("How common", "Rare")
  tab.type("Note for visitors", "By the pond.")
  tab.click("Save")
  tab.reload()
  expect tab.texts(css("dd"))[1] == "3.2"
  expect printed(tab, ".index li").has("Red oak Quercus borealis Rare. By the pond.")
  tab.click("Guide")
  tab.click("Save to a file")
  expect tab.downloads()[0]
    .text()
    .contains(
      `"name":"Red oak","latin":"Quercus borealis","abundance":"rare","sketch":"pointed_oak","note":"By the pond.","marks":[102,302,401,503,604,701,803,901,1001,1004,1104]`
    )
}

test "a species isn't saved without a name of its own, or after Cancel" {
  tab = open_page()
  show(tab, "Species")
  tab.click("Add species")
  tab.click("Save")
  expect tab.is_visible("Give it a name.")
  tab.type("Name", "red OAK")
  tab.click("Save")
  expect tab.is_visible("That name is already in use.")
  tab.click("Cancel")
  tab.click("Edit Red oak")
  tab.type("Name", "Scarlet oak")
  tab.click("Cancel")
  expect tab.is_disabled("Undo")
}

test "removing a species leaves a dead end, until it's undone" {
  tab = open_page()
  open_species(tab, "White pine")
  tab.click("Remove species")
  expect messages(tab) == ["Removed White pine. Undo brings it back."]
  show(tab, "Write the key")
  expect rows(tab)[2] == "2a Needles in fives > Dead end"
  select(tab, "2a")
  expect tab.texts(css(".verdict")) == ["Dead end. No species could give these answers."]
  tab.click("Undo")
  expect rows(tab)[2] == "2a Needles in fives > White pine"
}

test "a form that was left open doesn't overwrite what another tab recorded" {
  set_time_limit(120s)
  (one, two) = (open_page(), open_page())
  for tab in [one, two] { show(tab, "Species") }

  one.click("Edit Red maple")
  one.type("Note for visitors", "By the pond.")
  two.click("Leaf edges of Red maple: toothed")
  two.click(css("[role=menuitemcheckbox]", text: "untoothed"))
  two.press("escape")
  one.click("Save")
  expect two.is_visible("Leaf edges of Red maple: untoothed or toothed")
  expect one.has_text(role(:alert), "Another tab has changed this")
  expect one.value("Note for visitors") == "By the pond."
}

fn add_species(tab: BrowserTab, name: Str) {
  tab.click("Add species")
  tab.type("Name", name)
  tab.click("Save")
}

test "a form that was left open doesn't replace or remove a new species that has the same id" {
  set_time_limit(120s)
  (one, two) = (open_page(), open_page())
  for tab in [one, two] { show(tab, "Species") }

  add_species(two, "Yew")
  for tab in [one, two] { tab.click("Edit Yew") }

  two.click("Remove species")
  add_species(two, "Elm")
  for button in ["Save", "Remove species"] {
    one.click(button)
    expect two.is_visible("Edit Elm")
  }
}
