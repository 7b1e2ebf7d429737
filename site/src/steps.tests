// Steps and readings that the page tests share.
import json
import test_tabs { BrowserTab, css, open_blank_tab, open_tab, role }
import ./rules/guide { Guide }
import ./rules/traits { Season }

// Opens the page in a window that's tall enough for the outline to draw all of its rows.
pub fn open_page() -> BrowserTab {
  tab = open_tab("/")
  tab.resize(1400, 2200)
  tab
}

// Opens the page with this guide saved in the browser.
pub fn open_guide(saved: Guide) -> BrowserTab {
  tab = open_page()
  tab.store(:local, "guide", json.encode(saved))
  tab.reload()
  tab
}

// The same, on a touch screen of this size.
pub fn open_on_touch_screen(saved: Guide, width: Int, height: Int) -> BrowserTab {
  tab = open_blank_tab()
  tab.add_touch_screen()
  tab.resize(width, height)
  tab.store(:local, "guide", json.encode(saved))
  tab.visit("/")
  tab
}

// Goes to one of the page's screens, such as "Print".
pub fn show(tab: BrowserTab, screen: Str) { tab.click(role(:tab, screen)) }

pub fn open_trait(tab: BrowserTab, name: Str) {
  show(tab, "Traits")
  tab.click("Edit {name}")
}

pub fn open_species(tab: BrowserTab, name: Str) {
  show(tab, "Species")
  tab.click("Edit {name}")
}

// Puts a trait in a season or takes it out, and stays on Traits.
pub fn toggle_season(tab: BrowserTab, trait: Str, season: Season) {
  show(tab, "Traits")
  tab.click("{trait} in {season.name}")
}

// Picks a file under Guide, and stops before the page asks whether to replace its own.
pub fn choose_file(tab: BrowserTab, body: [u8]) {
  tab.add_file("park.json", "application/json", body)
  tab.click("Guide")
  tab.type(css("input[type=file]"), "park.json")
}

// Opens a file in place of the guide that's shown.
pub fn open_file(tab: BrowserTab, body: [u8]) {
  choose_file(tab, body)
  tab.click("Replace")
}

// Ticks a trait's "May be missing", or unticks it, and stays on Traits.
pub fn toggle_marked(tab: BrowserTab, trait: Str) {
  open_trait(tab, trait)
  tab.click(role(:checkbox, "May be missing"))
  tab.click("Save")
}

pub fn rebuild(tab: BrowserTab) {
  show(tab, "Write the key")
  tab.click("More for this outline")
  tab.click("Rebuild from suggestions")
}

// A branch in the outline, by its number and letter, such as "3b".
pub fn lead(name: Str) -> Text { css(".lead-number", text: name) }

pub fn select(tab: BrowserTab, name: Str) { tab.click(lead(name)) }

// Each row of the outline, as its answer and then what comes next.
pub fn rows(tab: BrowserTab) -> List<Text> {
  (leads, nexts) = (tab.texts(css(".lead")), tab.texts(css(".next")))
  List.filled_by(leads.size, at => "{leads[at]} > {nexts[at]}")
}

// The guide that the page has saved in the browser.
pub fn saved_guide(tab: BrowserTab) -> Guide {
  guide.read(tab.stored(:local, "guide") else "") else panic("the guide was saved")
}

// Goes to Print, and reads the parts that match a selector.
pub fn printed(tab: BrowserTab, part: Str) -> List<Text> {
  show(tab, "Print")
  tab.texts(css(part))
}

// What each toast says, without its button.
pub fn messages(tab: BrowserTab) -> List<Text> {
  tab.texts(css("[data-kind]")).map(toast => toast.replace(" ×", ""))
}
