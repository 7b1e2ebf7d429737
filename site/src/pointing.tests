// A mouse and a finger, for the tests that drag questions.
import test_tabs { BrowserTab, css, wait }
import ./steps { lead }

pub type Pointer = mouse | finger

// A place that's this many pixels from the top left corner of a target.
pub data Spot { target: Text, x: F64, y: F64 }

pub fn Spot.moved(self, right: F64, down: F64) -> Spot {
  Spot { target: @target, x: @x + right, y: @y + down }
}

pub fn question(text: Str) -> Text { css(".question", text: text) }

pub fn middle_of(tab: BrowserTab, target: Str) -> Spot {
  box = tab.bounding_box(target)
  Spot { target, x: box.width / 2.0, y: box.height / 2.0 }
}

// A finger that rests for this long lifts the question that it's on.
pub const long_rest = 600ms

pub fn press(tab: BrowserTab, pointer: Pointer, spot: Spot) {
  if pointer == :finger { return tab.finger_down(spot.target, spot.x, spot.y) }
  slide(tab, :mouse, spot)
  tab.pointer_down()
}

pub fn slide(tab: BrowserTab, pointer: Pointer, spot: Spot) {
  match pointer {
    :mouse => tab.point_at(spot.target, spot.x, spot.y)
    :finger => tab.finger_move(spot.target, spot.x, spot.y)
  }
}

pub fn let_go(tab: BrowserTab, pointer: Pointer) {
  if pointer == :finger { tab.finger_up() } else { tab.pointer_up() }
}

// Picks up a question, and holds it over a branch such as "3b".
pub fn hold(tab: BrowserTab, pointer: Pointer, text: Str, over: Str) {
  grip = Spot { target: question(text), x: 10.0, y: 10.0 }
  press(tab, pointer, grip)
  if pointer == :finger { wait(long_rest) }
  slide(tab, pointer, grip.moved(20.0, 2.0))
  slide(tab, pointer, Spot { target: lead(over), x: 5.0, y: 5.0 })
}

pub fn is_lifted(tab: BrowserTab) -> Bool { tab.count(css(".ghost-question")) == 1 }
