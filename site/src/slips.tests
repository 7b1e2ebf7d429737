// Presses and drags that aren't meant to move a question.
import test_tabs { BoundingBox, BrowserTab, css, wait }
import ./rules/sample
import ./steps { open_guide, open_on_touch_screen }

with test_tabs

const sample_questions: List<Text> = [
  "1 Foliage?",
  "2 Needles?",
  "3 Twigs?",
  "4 Leaves?",
  "5 Leaf edges?",
  "6 Leaves?",
  "7 Leaf edges?",
]

fn question(text: Str) -> Text { css(".question", text: text) }

fn middle(tab: BrowserTab, target: Str) -> (F64, F64) {
  box = tab.bounding_box(target)
  (box.width / 2.0, box.height / 2.0)
}

fn row_boxes(tab: BrowserTab) -> List<BoundingBox> { tab.bounding_boxes(css("[data-branch]")) }

fn is_lifted(tab: BrowserTab) -> Bool { tab.count(css(".ghost-question")) == 1 }

test "a finger that lifts a question and slides 5 px shifts no row, and changes nothing" {
  set_time_limit(120s)
  (width, height) = each((1024, 768), (1080, 810), (744, 1133))
  tab = open_on_touch_screen(sample.park, width, height)
  for text in sample_questions {
    (x, y) = middle(tab, question(text))
    tab.finger_down(question(text), x, y)
    before = row_boxes(tab)
    wait(600ms)
    tab.finger_move(question(text), x + 5.0, y)
    expect is_lifted(tab) and row_boxes(tab) == before
    tab.finger_up()
    expect tab.is_disabled("Undo")
  }
}

test "a mouse that slips 6 px on a question with a long name changes nothing" {
  var guide = sample.park
  guide.traits[1].name = "Needle bundles"
  tab = open_guide(guide)
  tab.resize(1024, 768)
  asked = tab.texts(css(".question"))
  target = question("2 Needle bundles?")
  (x, y) = middle(tab, target)
  tab.point_at(target, x, y)
  tab.pointer_down()
  tab.point_at(target, x + 6.0, y)
  expect is_lifted(tab)
  tab.pointer_up()
  expect asked.size == 7 and tab.texts(css(".question")) == asked and tab.is_disabled("Undo")
}
