import json
import test_tabs { BrowserTab, css, role }
import ../rules/fixtures
import ../rules/parks
import ../rules/sample
import ../steps {
  messages, open_file, open_guide, open_page, open_trait, printed, rebuild, rows, select, show,
  toggle_marked,
}

with test_tabs

// Takes one of Bark's five states off the form, types a label on a new last row, and saves.
fn type_back(tab: BrowserTab, row: Int, label: Str) {
  open_trait(tab, "Bark")
  tab.click("Remove state {row}")
  tab.click("Add a state")
  tab.type("State 5", label)
  tab.click("Save")
}

fn retype_twigs(tab: BrowserTab, first: Str, second: Str) {
  open_trait(tab, "Twigs")
  tab.type("State 1", first)
  tab.type("State 2", second)
  tab.click("Save")
}

fn always_named(tab: BrowserTab) -> Text {
  show(tab, "Write the key")
  tab.texts(css("dd"))[0]
}

// What Species shows for each tree under one trait.
fn records(tab: BrowserTab, trait: Str) -> List<Text> {
  show(tab, "Species")
  tab.texts(css("[aria-label^='{trait} of ']"))
}

test "a trait needs a name of its own and two to eight different states, and Cancel saves nothing" {
  tab = open_page()
  open_trait(tab, "Twigs")
  expect tab.is_disabled("Remove state 1") and tab.is_disabled("Remove state 2")
  tab.type("State 2", " OPPOSITE ")
  tab.click("Save")
  expect tab.texts(css("dialog [role=alert]")) == ["Two of the states are the same."]
  tab.type("State 2", "alternate")
  tab.type("Name", " bark ")
  tab.click("Save")
  expect tab.texts(css("dialog [role=alert]")) == ["That name is already in use."]
  for _ in 0..6 { tab.click("Add a state") }

  expect tab.is_disabled("Add a state")
  tab.click("Cancel")
  expect tab.is_disabled("Undo")
}

test "removing a trait that has no questions under its own gives just one message" {
  tab = open_page()
  open_trait(tab, "Needles")
  tab.click("Remove trait")
  expect messages(tab) == ["Removed Needles, and any questions about it. Undo brings them back."]
}

test "a state that's removed and typed back is the same state" {
  tab = open_page()
  rebuild(tab)
  handout = printed(tab, ".handout")
  type_back(tab, 5, "scaly")
  expect messages(tab).is_empty()
  expect printed(tab, ".choice")[0].starts_with("1a Bark smooth, papery or scaly go to")
  expect printed(tab, ".handout") == handout and always_named(tab) == "16 of 18"
}

test "a state that's typed back takes its new place and spelling, and keeps its species" {
  tab = open_page()
  rebuild(tab)
  type_back(tab, 1, " Smooth ")
  expect messages(tab).is_empty()
  expect records(tab, "Bark").count(record => record.contains("Smooth")) == 3
  expect printed(tab, ".choice")[0].starts_with("1a Bark papery, scaly or Smooth go to")
  expect always_named(tab) == "16 of 18"
}

test "states that are retyped in another order keep their species and their leads" {
  tab = open_page()
  retype_twigs(tab, "alternate", "opposite")
  expect tab.is_visible("alternate · opposite") and messages(tab).is_empty()
  expect printed(tab, ".choice")[4..6]
    == ["3a Twigs opposite go to 4", "3b Twigs alternate go to 6"]
  show(tab, "Species")
  expect tab.is_visible("Twigs of Red maple: opposite")
}

test "a state that's removed or blanked is reported, a renamed one isn't, and one Undo restores both" {
  is_blanked = each(false, true)
  tab = open_page()
  (handout, before) = (printed(tab, ".handout"), records(tab, "Bark"))
  open_trait(tab, "Bark")
  tab.type("State 2", "peeling")
  if is_blanked { tab.type("State 5", "") } else { tab.click("Remove state 5") }
  tab.click("Save")
  expect messages(tab) == ["Removed “scaly” from 7 species. Undo brings it back."]
  show(tab, "Species")
  for record in ["Paper birch: peeling", "Red maple: smooth", "White oak: unknown"] {
    expect tab.is_visible("Bark of {record}")
  }

  tab.click("Undo")
  expect records(tab, "Bark") == before and printed(tab, ".handout") == handout
  expect tab.is_disabled("Undo")
}

test "a new label is a new state if the one that was on its row has moved" {
  tab = open_page()
  retype_twigs(tab, "alternate", "whorled")
  expect tab.is_visible("alternate · whorled")
  expect messages(tab) == ["Removed “opposite” from 4 species. Undo brings it back."]
  expect not records(tab, "Twigs").has("whorled") and tab.is_visible("Twigs of Red oak: alternate")
}

test "each state that species lose has its own message, which stays off the paper" {
  tab = open_page()
  open_trait(tab, "End buds")
  for _ in 0..4 { tab.click("Remove state 1") }

  tab.click("Save")
  expect messages(tab).sorted() == [
    "Removed “blunt” from 5 species. Undo brings it back.",
    "Removed “gray and woolly” from 1 species. Undo brings it back.",
    "Removed “long and thin” from 1 species. Undo brings it back.",
    "Removed “pointed” from 5 species. Undo brings it back.",
  ]
  tab.set_printing(true)
  expect messages(tab).is_empty()
}

test "a message counts the species as another tab left them, even if this one missed that" {
  var guide = sample.park
  guide.species.retain(species => species.name != "White oak")
  tab = open_page()
  open_trait(tab, "Bark")
  tab.click("Remove state 5")
  tab.store(:local, "guide", json.encode(guide), is_heard: false)
  tab.click("Save")
  expect messages(tab) == ["Removed “scaly” from 6 species. Undo brings it back."]
}

test "two names are exchanged by way of a spare one" {
  tab = open_page()
  retype_twigs(tab, "spare", "alternate")
  retype_twigs(tab, "spare", "opposite")
  retype_twigs(tab, "alternate", "opposite")
  expect messages(tab).is_empty()
  show(tab, "Species")
  expect tab.is_visible("Twigs of Red maple: alternate")
}

test "a new trait parts the lookalikes" {
  tab = open_page()
  show(tab, "Traits")
  tab.click("Add trait")
  tab.type("Name", "Acorn cap")
  tab.type("State 1", "flat")
  tab.click("Save")
  expect tab.is_visible("A trait needs at least two states.")
  tab.click("Add a state")
  tab.type("State 3", "deep")
  tab.click("Save")
  show(tab, "Species")
  for (name, state) in [("Red oak", "flat"), ("Black oak", "deep")] {
    tab.click("Acorn cap of {name}: unknown")
    tab.click(css("[role=menuitemcheckbox]", text: state))
    tab.press("escape")
  }

  show(tab, "Write the key")
  tab.click("Ask about Acorn cap at 7a")
  expect rows(tab)[13..15] == ["8a Acorn cap flat > Red oak", "8b Acorn cap deep > Black oak"]
}

test "a state is renamed in the key, and removing another leaves the right ones" {
  tab = open_page()
  open_trait(tab, "Needles")
  tab.type("State 1", "five to a bundle")
  tab.click("Remove state 2")
  expect tab.value("State 2") == "single"
  tab.click("Save")
  show(tab, "Write the key")
  select(tab, "2a")
  expect rows(tab)[2] == "2a Needles five to a bundle > Try Bark?"
  expect tab.texts(css(".present li")) == ["White pine", "Red pine Needles: unknown"]
}

test "removing a trait takes its questions out, and keeps those under them" {
  tab = open_page()
  open_trait(tab, "Leaves")
  tab.click("Remove trait")
  show(tab, "Write the key")
  expect tab.texts(css(".question"))
    == ["1 Foliage?", "2 Needles?", "3 Twigs?", "4 Leaf edges?", "5 Leaf edges?"]
}

test "a trait isn't removed if the key would be too large without it" {
  set_time_limit(120s)
  tab = open_guide(parks.two_families(24, 24))
  expect tab.texts(css("dd"))[0] == "48 of 48"
  open_trait(tab, "Foliage")
  tab.click("Remove trait")
  said = tab.texts(css("dialog [role=alert]"))
  tab.reload()
  expect tab.texts(css("dd"))[0] == "48 of 48"
  expect said == [
    "Without this trait, the summer key would need more than 500 questions. Clear some of them first.",
  ]
}

test "a form that was left open doesn't drop a state that another tab added" {
  set_time_limit(120s)
  (one, two) = (open_page(), open_page())
  for tab in [one, two] { open_trait(tab, "Twigs") }

  two.click("Add a state")
  two.type("State 3", "whorled")
  two.click("Save")
  for button in ["Save", "Remove trait"] {
    one.click(button)
    expect two.is_visible("opposite · alternate · whorled")
    expect one.has_text(role(:alert), "Another tab has changed this")
  }
}

// The traits that the table says may be missing.
fn marked(tab: BrowserTab) -> List<Text> {
  show(tab, "Traits")
  tab.texts(css("tbody tr:has(.badge) .name"))
}

test "a mark is saved and undone like any change, and survives a reload and a file" {
  set_time_limit(120s)
  in_sample: List<Text> = ["Fruit", "Scratched twig", "Flowers"]
  tab = open_page()
  expect marked(tab) == in_sample
  toggle_marked(tab, "Fruit")
  expect marked(tab) == in_sample[1..]
  tab.click("Undo")
  expect marked(tab) == in_sample
  toggle_marked(tab, "Bark")
  tab.reload()
  expect marked(tab) == ["Bark"] + in_sample
  tab.click("Guide")
  tab.click("Save to a file")
  tab.click("Start an empty guide")
  tab.click("Replace")
  open_file(tab, tab.downloads()[0].body)
  expect marked(tab) == ["Bark"] + in_sample
}

test "the traits of an older file, and new ones, start unmarked" {
  tab = open_page()
  open_file(tab, fixtures.older_sample)
  expect marked(tab).is_empty() and tab.count(css("tbody tr")) == 11
  tab.click("Add trait")
  expect not tab.is_checked(role(:checkbox, "May be missing"))
}
