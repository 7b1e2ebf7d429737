import test_tabs { BrowserTab, css, role }
import ../rules/fixtures
import ../rules/parks
import ../steps {
  open_file, open_guide, open_page, open_trait, rows, select, show, toggle_missing, toggle_season,
}

with test_tabs

test "the table shows each trait's states, its seasons, and how many species it's known for" {
  tab = open_page()
  show(tab, "Traits")
  cells = tab.texts(css("tbody tr:nth-child(4) > *"))
  expect cells[..2] == ["Leaves", "lobed · unlobed · made of leaflets"] and cells[3] == "14 of 18"
  expect tab.texts(css("tbody tr:nth-child(4) [aria-pressed=true]"))
    == ["Spring", "Summer", "Autumn"]
}

test "a trait that goes out of season is no longer suggested, and its questions are flagged" {
  tab = open_page()
  expect rows(tab)[3].ends_with("Try Needles?")
  toggle_season(tab, "Needles", :summer)
  show(tab, "Write the key")
  expect rows(tab)[1] == "1a Foliage evergreen > Needles? Not in summer"
  expect rows(tab)[3] == "b Needles in pairs, single or scale-like > Try Bark?"
}

test "a new trait parts the lookalikes" {
  tab = open_page()
  show(tab, "Traits")
  tab.click("Add trait")
  tab.type("Name", "Acorn cap")
  tab.type("State 1", "flat")
  tab.click("Save")
  expect tab.is_visible("A trait needs at least two states.")
  tab.click("Add a state")
  tab.type("State 3", "deep")
  tab.click("Save")
  show(tab, "Species")
  for (name, state) in [("Red oak", "flat"), ("Black oak", "deep")] {
    tab.click("Acorn cap of {name}: unknown")
    tab.click(css("[role=menuitemcheckbox]", text: state))
    tab.press("escape")
  }

  show(tab, "Write the key")
  tab.click("Ask about Acorn cap at 7a")
  expect rows(tab)[13..15] == ["8a Acorn cap flat > Red oak", "8b Acorn cap deep > Black oak"]
}

test "a state is renamed in the key, and removing another leaves the right ones" {
  tab = open_page()
  open_trait(tab, "Needles")
  tab.type("State 1", "five to a bundle")
  tab.click("Remove state 2")
  expect tab.value("State 2") == "single"
  tab.click("Save")
  show(tab, "Write the key")
  select(tab, "2a")
  expect rows(tab)[2] == "2a Needles five to a bundle > Try Bark?"
  expect tab.texts(css(".present li")) == ["White pine", "Red pine Needles: unknown"]
}

test "removing a trait takes its questions out, and keeps those under them" {
  tab = open_page()
  open_trait(tab, "Leaves")
  tab.click("Remove trait")
  show(tab, "Write the key")
  expect tab.texts(css(".question"))
    == ["1 Foliage?", "2 Needles?", "3 Twigs?", "4 Leaf edges?", "5 Leaf edges?"]
}

test "a trait isn't removed if the key would be too large without it" {
  set_time_limit(120s)
  tab = open_guide(parks.two_families(24, 24))
  expect tab.texts(css("dd"))[0] == "48 of 48"
  open_trait(tab, "Foliage")
  tab.click("Remove trait")
  said = tab.texts(css("dialog [role=alert]"))
  tab.reload()
  expect tab.texts(css("dd"))[0] == "48 of 48"
  expect said == [
    "Without this trait, the summer key would need more than 500 questions. Clear some of them first.",
  ]
}

test "a form that was left open doesn't drop a state that another tab added" {
  set_time_limit(120s)
  (one, two) = (open_page(), open_page())
  for tab in [one, two] { open_trait(tab, "Twigs") }

  two.click("Add a state")
  two.type("State 3", "whorled")
  two.click("Save")
  for button in ["Save", "Remove trait"] {
    one.click(button)
    expect two.is_visible("opposite · alternate · whorled")
    expect one.has_text(role(:alert), "Another tab has changed this")
  }
}

// The traits that the table says may be missing.
fn marked(tab: BrowserTab) -> List<Text> {
  show(tab, "Traits")
  tab.texts(css("tbody tr:has(.badge) .name"))
}

test "a mark is saved and undone like any change, and survives a reload and a file" {
  set_time_limit(120s)
  in_sample: List<Text> = ["Fruit", "Scratched twig", "Flowers"]
  tab = open_page()
  expect marked(tab) == in_sample
  toggle_missing(tab, "Fruit")
  expect marked(tab) == in_sample[1..]
  tab.click("Undo")
  expect marked(tab) == in_sample
  toggle_missing(tab, "Bark")
  tab.reload()
  expect marked(tab) == ["Bark"] + in_sample
  tab.click("Guide")
  tab.click("Save to a file")
  tab.click("Start an empty guide")
  tab.click("Replace")
  open_file(tab, tab.downloads()[0].body)
  expect marked(tab) == ["Bark"] + in_sample
}

test "the traits of an older file, and new ones, start unmarked" {
  tab = open_page()
  open_file(tab, fixtures.older_sample)
  expect marked(tab).is_empty() and tab.count(css("tbody tr")) == 11
  tab.click("Add trait")
  expect not tab.is_checked(role(:checkbox, "May be missing"))
}
