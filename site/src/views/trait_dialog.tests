import test_tabs { BrowserTab, css, role }
import ../steps { open_page, rebuild }

with test_tabs

fn open_form(tab: BrowserTab, trait: Str) {
  tab.click(role(:tab, "Traits"))
  tab.click("Edit {trait}")
}

// Takes one of Bark's five states off the form, types a label on a new last row, and saves.
fn type_back(tab: BrowserTab, row: Int, label: Str) {
  open_form(tab, "Bark")
  tab.click("Remove state {row}")
  tab.click("Add a state")
  tab.type("State 5", label)
  tab.click("Save")
}

fn retype_twigs(tab: BrowserTab, first: Str, second: Str) {
  open_form(tab, "Twigs")
  tab.type("State 1", first)
  tab.type("State 2", second)
  tab.click("Save")
}

fn printed(tab: BrowserTab, part: Str) -> List<Text> {
  tab.click(role(:tab, "Print"))
  tab.texts(css(part))
}

fn always_named(tab: BrowserTab) -> Text {
  tab.click(role(:tab, "Write the key"))
  tab.texts(css("dd"))[0]
}

// What Species shows for each tree under one trait.
fn records(tab: BrowserTab, trait: Str) -> List<Text> {
  tab.click(role(:tab, "Species"))
  tab.texts(css("[aria-label^='{trait} of ']"))
}

fn messages(tab: BrowserTab) -> List<Text> {
  tab.screen().lines().filter(line => line.contains("Removed")).map(line => Text(line))
}

test "a state that's removed and typed back is the same state" {
  tab = open_page()
  rebuild(tab)
  handout = printed(tab, ".handout")
  type_back(tab, 5, "scaly")
  expect messages(tab).is_empty()
  expect printed(tab, ".choice")[0].starts_with("1a Bark smooth, papery or scaly go to")
  expect printed(tab, ".handout") == handout and always_named(tab) == "16 of 18"
}

test "a state that's typed back takes its new place and spelling, and keeps its species" {
  tab = open_page()
  rebuild(tab)
  type_back(tab, 1, " Smooth ")
  expect messages(tab).is_empty()
  expect records(tab, "Bark").count(record => record.contains("Smooth")) == 3
  expect printed(tab, ".choice")[0].starts_with("1a Bark papery, scaly or Smooth go to")
  expect always_named(tab) == "16 of 18"
}

test "states that are retyped in another order keep their species and their leads" {
  tab = open_page()
  retype_twigs(tab, "alternate", "opposite")
  expect tab.is_visible("alternate · opposite") and messages(tab).is_empty()
  expect printed(tab, ".choice")[4..6]
    == ["3a Twigs opposite go to 4", "3b Twigs alternate go to 6"]
  tab.click(role(:tab, "Species"))
  expect tab.is_visible("Twigs of Red maple: opposite")
}
