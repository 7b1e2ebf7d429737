import test_tabs { becomes_true, css, wait }
import ./pointing { hold, is_lifted, long_rest, question }
import ./rules/edits
import ./rules/parks
import ./steps { lead, open_on_touch_screen, open_page, rows, select, show }

with test_tabs

test "a question that's dragged to an open branch takes along those under it" {
  tab = open_page()
  hold(tab, :mouse, "7 Leaf edges?", "6b")
  expect tab.is_visible("Move it here")
  tab.pointer_up()
  expect rows(tab)[11..] == [
    "6a Leaves lobed > Try Leaf edges?",
    "6b Leaves unlobed or made of leaflets > 7 Leaf edges?",
    "7a Leaf edges bristle-tipped > Dead end",
    "7b Leaf edges untoothed or toothed > Try Bark?",
  ]
  expect tab.is_visible("Branch 6b")
}

test "a question that's dragged onto another swaps with it" {
  tab = open_page()
  hold(tab, :mouse, "5 Leaf edges?", "6a")
  expect tab.is_visible("Swap it with this question")
  tab.pointer_up()
  expect rows(tab)[7..9] == [
    "5a Leaf edges bristle-tipped > Dead end",
    "5b Leaf edges untoothed or toothed > Try Leaf edges?",
  ]
  expect rows(tab)[13] == "7b Leaf edges bristle-tipped > 2 lookalikes"
}

test "a question that's dragged up is asked first, and the trees that were named still are" {
  tab = open_page()
  hold(tab, :mouse, "6 Leaves?", "1b")
  expect tab.is_visible("Ask it first here")
  tab.pointer_up()
  expect tab.texts(css(".question"))[2..]
    == ["3 Leaves?", "4 Twigs?", "5 Leaf edges?", "6 Leaf edges?", "7 Twigs?"]
  expect tab.texts(css("dd"))[0] == "3 of 18"
}

test "a question that's out of season and dragged to the start is flagged, and nothing is printed" {
  tab = open_page()
  tab.click("Winter")
  tab.click("Write your own question")
  tab.type("Trait", "Foliage")
  tab.click("Ask it")
  select(tab, "1b")
  tab.click("Write your own question")
  tab.type("Trait", "Leaves (out of season)")
  tab.click("Ask it")
  expect tab.texts(css(".question")) == ["1 Foliage?", "Leaves? Not in winter"]
  tab.drag(question("Leaves? Not in winter"), css(".lead", text: "Any tree in the park"))
  expect rows(tab)[0] == "Any tree in the park > Leaves? Not in winter"
  show(tab, "Print")
  expect tab.count(css(".choice")) == 0
}

test "a drag changes nothing if it ends under itself, off the outline, or with Escape" {
  tab = open_page()
  hold(tab, :mouse, "3 Twigs?", "5a")
  tab.pointer_up()
  expect tab.is_visible("A question can't go under itself.")
  hold(tab, :mouse, "3 Twigs?", "2b")
  tab.point_at(css("h1"), 5.0, 5.0)
  tab.pointer_up()
  hold(tab, :mouse, "3 Twigs?", "2b")
  tab.press("escape")
  tab.pointer_up()
  expect tab.is_disabled("Undo") and not tab.is_visible("Cancel the move")
}

test "a question is moved with the keys" {
  tab = open_page()
  select(tab, "6a")
  tab.click("Move")
  expect tab.is_visible("Cancel the move")
  tab.press("end")
  tab.press("enter")
  expect rows(tab)[12] == "6b Leaves unlobed or made of leaflets > 7 Leaf edges?"
}

test "Move asks for a branch and counts the species left, until another screen calls it off" {
  tab = open_page()
  select(tab, "1a")
  tab.click("Move")
  expect tab.texts(css(".moving [role=status]"))
    == ["Choose a branch for Needles? Above it, it's asked first. Elsewhere, it swaps."]
  expect tab.texts(css(".left"))
    == ["3 species left", "2 species left", "3 species left", "6 species left"]
  for screen in ["Species", "Write the key"] { show(tab, screen) }

  expect not tab.is_visible("Cancel the move") and tab.is_disabled("Undo")
}

test "a move is called off by Escape, by another season, and by Undo" {
  tab = open_page()
  tab.click("Ask about Needles at 2b")
  tab.click("Move")
  tab.press("escape")
  expect not tab.is_visible("Cancel the move")
  for (away, back) in [("Winter", "Summer"), ("Undo", "Redo")] {
    tab.click("Move")
    expect tab.is_visible("Cancel the move")
    tab.click(away)
    tab.click(back)
    expect not tab.is_visible("Cancel the move")
  }
}

test "a finger moves a question, unless its touch is interrupted" {
  tab = open_page()
  for is_interrupted in [true, false] {
    hold(tab, :finger, "7 Leaf edges?", "6b")
    expect tab.is_visible("Move it here")
    if is_interrupted { tab.cancel_touch() } else { tab.finger_up() }
    expect tab.is_disabled("Undo") == is_interrupted and not tab.is_visible("Cancel the move")
  }
}

test "the outline scrolls while a question is held near its edge" {
  tab = open_page()
  tab.resize(1280, 700)
  top = tab.bounding_box(lead("1b")).y
  hold(tab, :mouse, "2 Needles?", "2b")
  tab.point_at(css(".outline"), 200.0, tab.bounding_box(css(".outline")).height - 4.0)
  wait(200ms)
  expect tab.bounding_box(lead("1b")).y < top
}

test "a finger keeps hold of a question whose row has scrolled far out of sight" {
  set_time_limit(120s)

  // Without Foliage, the key is so long that only the rows near the screen are drawn.
  var guide = parks.two_families(6, 32)
  edits.remove_trait(edit guide, copy guide.traits[0])
  tab = open_on_touch_screen(guide, 1280, 800)
  own_row = css("[data-branch=start-a]")
  tab.finger_down(css("[data-branch=start-a] .question"), 10.0, 10.0)
  wait(long_rest)
  height = tab.bounding_box(css(".outline")).height
  tab.finger_move(css(".outline"), 300.0, height - 4.0)
  expect becomes_true(20s, () => tab.count(own_row) == 0)
  tab.finger_move(css(".outline"), 300.0, height / 2.0)
  expect is_lifted(tab)
  tab.finger_move(css(".outline"), 300.0, height / 3.0)
  expect tab.count(css(".ghost-question small")) == 1
}
