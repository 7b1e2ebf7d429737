import test_tabs { css }
import ../steps { open_page, rows, show, toggle_season }

with test_tabs

test "the table shows each trait's states, its seasons, and how many species it's known for" {
  tab = open_page()
  show(tab, "Traits")
  cells = tab.texts(css("tbody tr:nth-child(4) > *"))
  expect cells[..2] == ["Leaves", "lobed · unlobed · made of leaflets"] and cells[3] == "14 of 18"
  expect tab.texts(css("tbody tr:nth-child(4) [aria-pressed=true]"))
    == ["Spring", "Summer", "Autumn"]
}

test "a trait that goes out of season is no longer suggested, and its questions are flagged" {
  tab = open_page()
  expect rows(tab)[3].ends_with("Try Needles?")
  toggle_season(tab, "Needles", :summer)
  show(tab, "Write the key")
  expect rows(tab)[1] == "1a Foliage evergreen > Needles? Not in summer"
  expect rows(tab)[3] == "b Needles in pairs, single or scale-like > Try Bark?"
}
