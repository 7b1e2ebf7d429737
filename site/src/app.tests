import test_tabs { css, open_tab, role }
import ./steps { open_page, printed, rows, show }

with test_tabs

test "the outline shows each answer, how many species follow it, and what comes next" {
  tab = open_tab("/")
  expect tab.texts(css(".lead"))[..4] == [
    "Any tree in the park",
    "1a Foliage evergreen",
    "2a Needles in fives",
    "2b Needles in pairs, single or scale-like",
  ]
  expect tab.texts(css(".next"))[..4] == ["1 Foliage?", "2 Needles?", "White pine", "Try Needles?"]
  expect tab.count(css("[aria-level='1'] .leaf")) == 18
}

test "README.md's example goes from the sample to a printed key" {
  tab = open_page()
  expect tab.texts(css("dd"))[..2] == ["3 of 18", "3.3"]
    and rows(tab)[3].ends_with("> Try Needles?")
  tab.click("Ask about Needles at 2b")
  expect rows(tab)[4] == "3a Needles single > Eastern hemlock"
  tab.click("Finish with suggestions")
  expect tab.texts(css("dd"))[..2] == ["16 of 18", "4.0"]
  tab.click("1 set of lookalikes")
  expect tab.texts(css(".present li")) == ["Red oak", "Black oak"]
  show(tab, "Try it")
  for answer in ["evergreen", "in fives"] { tab.click(answer) }

  expect tab.is_visible("You've found it") and tab.texts(css(".found b")) == ["White pine"]
  expect printed(tab, ".choice")[..4] == [
    "1a Foliage evergreen go to 2",
    "1b Foliage broad and deciduous go to 5",
    "2a Needles in fives White pine",
    "2b Needles in pairs, single or scale-like go to 3",
  ]
  expect tab.count(css(".couplet")) == 18 and tab.is_enabled("Print the summer key")
}

test "each season has its own outline, and the choice of season is remembered" {
  tab = open_tab("/")
  tab.click("Winter")
  tab.reload()
  expect tab.texts(css(".lead")) == ["Any tree in the park"]
}

test "no screen is too wide for a phone" {
  tab = open_tab("/")
  tab.resize(360, 740)
  tab.click("Finish with suggestions")
  for screen in Screen.all {
    show(tab, screen.title)
    expect not tab.overflows_horizontally(css("html"))
  }
}

test "each tab has room for its focus ring beside its letters, and they all fit on a phone" {
  tab = open_tab("/")
  tab.resize(360, 740)
  titles = tab.bounding_boxes(css("[role=tab] span"))
  expect titles.size == 5 and not tab.overflows_horizontally(css(".screens"))
  for at, whole in tab.bounding_boxes(role(:tab)) {
    expect titles[at].x - whole.x >= 6.0
    expect whole.x + whole.width - (titles[at].x + titles[at].width) >= 6.0
  }
}

test "clicking and typing at random breaks nothing" {
  set_time_limit(120s)
  open_tab("/").run_random_steps(80)
}
