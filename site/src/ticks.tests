// The ticks under "Also for", which let one handout serve several seasons.
import json
import test_tabs { BrowserTab, css, role }
import ./rules/grove
import ./rules/sample
import ./rules/traits { Season }
import ./steps { open_file, open_guide, open_page, rebuild, rows, select, show, toggle_season }

with test_tabs

// Ticks these seasons, or unticks them, and stays on Print.
fn toggle(tab: BrowserTab, seasons: [Str]) {
  show(tab, "Print")
  for season in seasons { tab.click("Also for {season.lower_ascii()}") }
}

fn heading(tab: BrowserTab) -> Text { tab.texts(css(".handout .season")).join("|") }
fn ticked(tab: BrowserTab) -> List<Text> { tab.texts(css(".tick label:has(:checked)")) }
fn tickable(tab: BrowserTab) -> List<Text> { tab.texts(css(".tick label:has(:enabled)")) }
fn reasons(tab: BrowserTab) -> List<Text> { tab.texts(css(".tick small")).filter(it => it != "") }

test "the heading names the ticked seasons in the year's order, over the same leads" {
  tab = open_page()
  show(tab, "Print")
  (paper, leads) = (tab.texts(css(".handout")), tab.texts(css(".choice")))
  expect heading(tab) == "A key for summer" and tickable(tab) == ["Spring", "Autumn"]
  expect reasons(tab) == ["Question 4, Leaves, can't be answered in winter."]
  toggle(tab, ["Autumn", "Spring"])
  expect heading(tab) == "A key for spring, summer and autumn"
  expect tab.texts(css(".choice")) == leads and leads.size == 14
  expect tab.is_disabled("Undo") and tab.stored_keys(:local).is_empty()
  toggle(tab, ["Autumn"])
  expect heading(tab) == "A key for spring and summer" and ticked(tab) == ["Spring"]
  toggle(tab, ["Spring"])
  expect tab.texts(css(".handout")) == paper
}

test "the rebuilt summer key serves autumn, whose own outline stays empty" {
  tab = open_page()
  rebuild(tab)
  toggle(tab, ["Autumn"])
  expect reasons(tab) == [
    "Question 8, Fruit, can't be answered in spring.",
    "Question 5, Leaves, can't be answered in winter.",
  ]
  expect heading(tab) == "A key for summer and autumn" and tab.count(css(".couplet")) == 18
  show(tab, "Write the key")
  tab.click("Autumn")
  expect tab.texts(css(".lead")) == ["Any tree in the park"]
}

test "a key of Foliage and Needles serves all year" {
  tab = open_page()
  select(tab, "1b")
  tab.click("Clear from here")
  toggle(tab, ["Spring", "Autumn", "Winter"])
  expect heading(tab) == "A key for all year" and reasons(tab).is_empty()
}

test "a question that isn't printed neither stops a tick nor is printed for one" {
  tab = open_page()
  select(tab, "4b")
  tab.click("Write your own question")
  tab.type("Trait", "Flowers (out of season)")
  tab.click("Ask it")
  toggle(tab, ["Spring"])
  expect tickable(tab) == ["Spring", "Autumn"] and heading(tab) == "A key for spring and summer"
  expect tab.count(css(".couplet")) == 7
  expect tab.texts(css(".choice"))[7]
    == "4b Leaves unlobed or made of leaflets White ash or Flowering dogwood"
}

test "printing from any screen uses the ticks, and leaves them off the paper" {
  tab = open_page()
  toggle(tab, ["Autumn"])
  expect tab.is_visible("Also for")
  show(tab, each("Species", "Print"))
  tab.set_printing(true)
  expect tab.is_visible("A key for summer and autumn")
  expect not tab.is_visible("Also for") and not tab.screen().contains("can't be answered")
}

test "a backup that a ticked season can't see gives way on paper, in the panel and in Try it" {
  var guide = grove.of(elm: [grove.winged, grove.scaly, grove.alternate])
  guide.traits[1].seasons = [:summer, :autumn]
  by_bark = "Nothing to see? Bark furrowed: 1a; smooth or scaly: 1b."
  by_twigs = "Nothing to see? Twigs opposite: 1b; alternate: try both."
  tab = open_guide(guide)
  (outline, scores) = (rows(tab), tab.texts(css("dd")))
  toggle(tab, ["Autumn"])
  expect tab.texts(css(".backup")) == [by_bark]
  toggle(tab, ["Winter"])
  expect tab.texts(css(".backup")) == [by_twigs]
  show(tab, "Try it")
  tab.click("Nothing to see")
  expect tab.is_visible("Twigs?")
  show(tab, "Write the key")
  expect tab.texts(css(".panel .backup")) == [by_twigs]

  // By Twigs, the third score would be 1 of 3.
  expect rows(tab) == outline and tab.texts(css("dd")) == scores and scores[2].starts_with("3 of 3")
  toggle(tab, ["Winter"])
  expect tab.texts(css(".backup")) == [by_bark]
}

test "a reason fits on a phone, however long its trait's name is" {
  var guide = sample.park
  guide.traits[3].name = "Mammutbaum".repeat(9)
  tab = open_guide(guide)
  tab.resize(360, 740)
  show(tab, "Print")
  expect reasons(tab)[0].contains("Mammutbaum") and not tab.overflows_horizontally(css("html"))
}

// Puts a trait in a season or takes it out, and goes back to Print.
fn toggle_trait(tab: BrowserTab, trait: Str, season: Season) {
  toggle_season(tab, trait, season)
  show(tab, "Print")
}

test "a change clears just the tick that it rules out, and Undo doesn't bring it back" {
  tab = open_page()
  toggle(tab, ["Spring", "Autumn"])
  toggle_trait(tab, "Leaf edges", :spring)
  expect heading(tab) == "A key for summer and autumn" and ticked(tab) == ["Autumn"]
  expect reasons(tab)[0] == "Question 5, Leaf edges, can't be answered in spring."
  tab.click("Undo")
  expect tickable(tab) == ["Spring", "Autumn"] and ticked(tab) == ["Autumn"]

  // Redo is a change too.
  toggle(tab, ["Spring"])
  for step in ["Redo", "Undo"] { tab.click(step) }

  expect heading(tab) == "A key for summer and autumn"
}

test "emptying the key clears its ticks" {
  tab = open_page()
  toggle(tab, ["Autumn"])
  toggle_trait(tab, "Foliage", :summer)
  expect heading(tab) == "A key for summer" and tab.count(role(:checkbox)) == 0
  tab.click("Undo")
  expect tab.count(role(:checkbox)) == 3 and ticked(tab).is_empty()
}

test "choosing another season clears the ticks, and so does reloading" {
  tab = open_page()
  toggle(tab, ["Autumn"])
  tab.click("Summer")
  expect ticked(tab) == ["Autumn"]
  tab.click("Winter")
  expect heading(tab) == "A key for winter" and not tab.is_visible("Also for")
  tab.click("Summer")
  expect heading(tab) == "A key for summer" and ticked(tab).is_empty()
  toggle(tab, ["Autumn"])
  tab.reload()
  show(tab, "Print")
  expect heading(tab) == "A key for summer" and ticked(tab).is_empty()
}

test "ticks don't pass to another season's key that they'd suit, however it comes to be chosen" {
  set_time_limit(120s)
  tab = open_page()
  for step in ["Spring", "More for this outline", "Replace with summer's questions", "Summer"] {
    tab.click(step)
  }

  toggle(tab, ["Autumn"])
  (is_here, button) = each((true, "Spring"), (true, "Undo"), (false, "Spring"))
  acting = if is_here { tab } else { open_page() }
  acting.click(button)
  expect heading(tab) == "A key for spring"
  acting.click("Summer")
  expect heading(tab) == "A key for summer"
}

test "opening or starting a guide clears the ticks, even if it's just the same" {
  set_time_limit(120s)
  tab = open_page()
  toggle(tab, ["Autumn"])
  for step in ["Guide", "Start an empty guide", "Cancel", "Done"] { tab.click(step) }

  expect ticked(tab) == ["Autumn"]
  match each("file", "sample", "empty") {
    "file" => open_file(tab, json.encode(sample.park))
    "sample" => for step in ["Guide", "Load the sample park", "Replace"] { tab.click(step) }
    else => for step in ["Guide", "Start an empty guide", "Replace", "Undo"] { tab.click(step) }
  }

  expect tickable(tab) == ["Spring", "Autumn"] and ticked(tab).is_empty()
}

test "each browser tab has its own ticks, and loses one that another tab's change rules out" {
  (tab, other) = (open_page(), open_page())
  toggle(tab, ["Spring", "Autumn"])
  other.click("Summer")
  toggle_trait(other, "Leaf edges", :spring)
  expect heading(tab) == "A key for summer and autumn" and heading(other) == "A key for summer"
  other.click("Undo")
  expect tickable(tab) == ["Spring", "Autumn"] and ticked(tab) == ["Autumn"]
}

test "a tick is cleared by a change that this tab had missed, even if its own next one mends that" {
  var guide = sample.park
  guide.traits[4].toggle_season(:spring)
  tab = open_page()
  toggle(tab, ["Spring", "Autumn"])
  tab.store(:local, "guide", json.encode(guide), is_heard: false)
  toggle_trait(tab, "Leaf edges", :spring)
  expect tickable(tab) == ["Spring", "Autumn"] and ticked(tab) == ["Autumn"]
}
