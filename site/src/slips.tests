// Presses and drags that aren't meant to move a question.
import random { Rng }
import test_tabs { BoundingBox, BrowserTab, css, wait }
import ./pointing { Pointer, Spot, is_lifted, let_go, long_rest, middle_of, press, question, slide }
import ./rules/parks { Plan }
import ./rules/sample
import ./steps { open_guide, open_on_touch_screen, show }

with test_tabs

const sample_questions: List<Text> = [
  "1 Foliage?",
  "2 Needles?",
  "3 Twigs?",
  "4 Leaves?",
  "5 Leaf edges?",
  "6 Leaves?",
  "7 Leaf edges?",
]

fn row_boxes(tab: BrowserTab) -> List<BoundingBox> { tab.bounding_boxes(css("[data-branch]")) }

test "a finger that lifts a question and slides 5 px shifts no row, and changes nothing" {
  set_time_limit(120s)
  (width, height) = each((1024, 768), (1080, 810), (744, 1133))
  tab = open_on_touch_screen(sample.park, width, height)
  for text in sample_questions {
    spot = middle_of(tab, question(text))
    press(tab, :finger, spot)
    before = row_boxes(tab)
    wait(long_rest)
    slide(tab, :finger, spot.moved(5.0, 0.0))
    expect is_lifted(tab) and row_boxes(tab) == before
    tab.finger_up()
    expect tab.is_disabled("Undo")
  }
}

test "a mouse that slips 6 px on a question with a long name changes nothing" {
  var guide = sample.park
  guide.traits[1].name = "Needle bundles"
  tab = open_guide(guide)
  tab.resize(1024, 768)
  asked = tab.texts(css(".question"))
  spot = middle_of(tab, question("2 Needle bundles?"))
  press(tab, :mouse, spot)
  slide(tab, :mouse, spot.moved(6.0, 0.0))
  expect is_lifted(tab)
  tab.pointer_up()
  expect asked.size == 7 and tab.texts(css(".question")) == asked and tab.is_disabled("Undo")
}

// Opens the sample or a generated guide, with names of any length, in a window of about this width.
fn open_any(edit rng: Rng, width: Int) -> BrowserTab {
  plan = Plan { seed: u64(width), traits: 5, species: 9, questions: 12, has_high_ids: false }
  var guide = if rng.chance(0.5) { sample.park } else { parks.park(plan) }
  for edit trait in guide.traits { trait.name += " and so on".repeat(rng.below(4)) }

  open_on_touch_screen(guide, width + rng.below(60), 560 + rng.below(500))
}

// Scrolls the outline by any amount, and returns a spot on the highest question that's in sight,
// one on the lowest, and one on any.
fn spots_on_questions(tab: BrowserTab, edit rng: Rng) -> List<Spot> {
  tab.scroll_by(css(".outline"), 0.0, F64(rng.below(400) - 100))
  tab.hover(css(".how-to"))
  frame = tab.bounding_box(css(".outline"))
  in_sight = tab.bounding_boxes(css(".question"))
    .map(box => Spot {
      target: css(".outline"),
      x: box.x - frame.x + 14.0 + rng.float() * 20.0,
      y: box.y - frame.y + 2.0 + rng.float() * (box.height - 4.0),
    })
    .filter(spot => max(-frame.y, 0.0) + 2.0 < spot.y < frame.height - 2.0)
    .filter(spot => spot.x < frame.width - 20.0)
  if in_sight.is_empty() { return [] }
  [in_sight[0], in_sight[in_sight.size - 1], in_sight[rng.below(in_sight.size)]]
}

// Slides to a spot and stays there, so that the outline has time to scroll.
fn linger(tab: BrowserTab, pointer: Pointer, spot: Spot) {
  slide(tab, pointer, spot)
  wait(200ms)
}

const widths: List<Int> = [330, 390, 520, 700, 850, 980, 1100, 1400]

test "lifting a question shifts no row, and a slip in any direction changes nothing" {
  set_time_limit(120s)
  width = each(widths)
  var rng = random.new(u64(width))
  tab = open_any(edit rng, width)
  var lift_count = 0
  for pointer in Pointer.all {
    for spot in spots_on_questions(tab, edit rng) {
      before = row_boxes(tab)
      press(tab, pointer, spot)
      wait(long_rest)
      (x, y) = [(7.0, 0.0), (-7.0, 0.0), (0.0, 7.0), (0.0, -7.0)][rng.below(4)]
      linger(tab, pointer, spot.moved(x, y))
      expect is_lifted(tab) and row_boxes(tab) == before
      let_go(tab, pointer)
      expect tab.is_disabled("Undo") and not is_lifted(tab)
      expect row_boxes(tab) == before and tab.is_visible("The start")
      lift_count += 1
    }
  }

  expect lift_count > 0
}

test "a drag that comes back to where it began changes nothing, even if the outline has scrolled" {
  set_time_limit(120s)
  width = each(widths)
  var rng = random.new(u64(width) + 1)
  tab = open_any(edit rng, width)
  for pointer in Pointer.all {
    spot = spots_on_questions(tab, edit rng).last() else panic("a question is in sight")
    frame = tab.bounding_box(css(".outline"))
    press(tab, pointer, spot)
    wait(long_rest)
    linger(tab, pointer, Spot { ..spot, y: frame.height / 2.0 })
    linger(tab, pointer, Spot { ..spot, y: frame.height - 3.0 })
    linger(tab, pointer, spot.moved(2.0, -2.0))
    expect is_lifted(tab)
    let_go(tab, pointer)
    expect tab.is_disabled("Undo")
  }
}

test "lifting a question shifts no row while Move is holding another" {
  set_time_limit(120s)
  var guide = sample.park
  guide.traits[1].name = "Needles" + " and so on".repeat(9)
  tab = open_on_touch_screen(guide, each(390, 1024), 900)
  steps.select(tab, "1a")
  tab.click("Move")
  tab.point_at(question("3 Twigs?"), 20.0, 10.0)
  before = row_boxes(tab)
  tab.pointer_down()
  tab.point_at(question("3 Twigs?"), 40.0, 10.0)
  expect is_lifted(tab) and row_boxes(tab) == before
  tab.pointer_up()
  expect tab.is_disabled("Undo")
}

test "on a phone, a swipe from a question scrolls, and a finger that rests on one moves it" {
  tab = open_on_touch_screen(sample.park, 390, 844)
  spot = middle_of(tab, question("3 Twigs?"))
  press(tab, :finger, spot)
  top = row_boxes(tab)[0].y
  slide(tab, :finger, spot.moved(0.0, -120.0))
  tab.finger_up()
  expect tab.is_disabled("Undo") and row_boxes(tab)[0].y < top - 60.0

  tab.scroll_by(css(".outline"), 0.0, -200.0)
  press(tab, :finger, Spot { ..spot, target: question("2 Needles?") })
  wait(long_rest)
  tab.finger_move(css(".lead", text: "Any tree in the park"), 80.0, 10.0)
  tab.finger_up()
  expect tab.texts(css(".question"))[0] == "1 Needles?"
  expect tab.has_text(css(".how-to"), "With a finger, rest on it briefly first.")
  show(tab, "Print")
  expect tab.count(css(".couplet")) == 13
}

test "a swipe from any question, in any direction, lifts nothing and changes nothing" {
  set_time_limit(120s)
  width = each(widths)
  var rng = random.new(u64(width) + 2)
  tab = open_any(edit rng, width)
  for (x, y) in [(0.0, -1.0), (0.0, 1.0), (1.0, 0.0), (0.7, -0.7)] {
    spot = spots_on_questions(tab, edit rng).last() else panic("a question is in sight")
    length = 20.0 + rng.float() * 150.0
    press(tab, :finger, spot)
    wait(50ms)
    linger(tab, :finger, spot.moved(x * length, y * length))

    // It's too late to lift the question by resting now.
    wait(400ms)
    expect not is_lifted(tab)
    tab.finger_up()
    expect tab.is_disabled("Undo")
  }
}
