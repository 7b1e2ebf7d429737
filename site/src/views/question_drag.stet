// Dragging a question to another row of the outline, with a mouse or a finger.
import browser
import extra/sortable/dragging { Point }
import ../moving
import ../rules/outline { Route }
import ../workbench

// A pointer that's within this many pixels of where it was pressed has only slipped.
const slip = 12.0

// Follows a press on a question until it's let go. It's Stet's `dragging` that decides when to lift
// it: a mouse by moving, and a finger by resting for a quarter of a second within about 10 px.
pub helper question_drag() {
  var frame: HTMLElement? = none
  var pressed_at = Point { x: 0.0, y: 0.0 }
  var aimed_at: Route? = none

  // The outline doesn't scroll before this, or it would carry off a row that's lifted near its
  // edge.
  var has_left_row = false

  // Whether the latest touch has lifted a question, even if it has put that down since.
  pub var has_lifted = false

  live drag = dragging.drag<Route>(
    on.lift: lift(value),
    on.follow: aim(),
    on.drop: drop(),
    on.cancel: moving.cancel(),
  )

  pub live is_lifted = @drag.is_lifted
  pub live pointer = @drag.pointer

  // The branch that a lifted question would be put down on.
  pub live target: Route? = if @is_lifted { @aimed_at } else { none }

  pub fn set_frame(element: HTMLElement) { @frame = element }

  pub fn start_touch() { @has_lifted = false }

  pub fn grab(route: Route, press: EventHandle) {
    if @drag.begin(route, press) { @pressed_at = @drag.pointer }
  }

  fn lift(route: Route) {
    moving.lift(route)
    @aimed_at = none
    (@has_lifted, @has_left_row) = (true, false)

    // This sends the release to the frame. Otherwise it would click the row that was pressed, and
    // select it.
    if @frame is some(element) { @drag.capture_in(element) }
  }

  // Where the drag began counts as the question's own row, whatever has scrolled under it since.
  fn aim() {
    is_at_start = distance(@drag.pointer, @pressed_at) <= slip
    @aimed_at = if is_at_start { moving.held } else { route_under(@drag.pointer) }
    if @aimed_at != moving.held { @has_left_row = true }
  }

  fn drop() {
    aim()
    if @aimed_at is some(route) { moving.put_down(route) } else { moving.cancel() }
  }

  task scroll_near_edges {
    run while @is_lifted and @has_left_row

    var last_frame = await Window.next_frame()
    loop {
      now = await Window.next_frame()
      if document.query_selector(".outline")?.as<HTMLElement>() is some(list) {
        @drag.scroll_near_edges(list, now - last_frame)
      }

      last_frame = now
      aim()
    }
  }
}

// Goes around the list of rows, which has the class "outline". Each row has its id in data-branch.
pub view DragFrame(drag: question_drag, children: view()) {
  <div
    class="frame"
    on.mount={drag.set_frame(element)}
    on.touchstart={drag.start_touch()}
    // A finger scrolls until it has lifted a question. After that, the browser mustn't scroll too.
    on.touchmove={if drag.is_lifted { event.prevent_default() }}
    // A touch that has lifted a question isn't a tap too, which would select its row and scroll
    // to it.
    on.touchend={if drag.has_lifted { event.prevent_default() }}
  >
    children()
  </div>
  if drag.is_lifted and moving.held is not none { <Ghost at={drag.pointer} target={drag.target}/> }
}

// Follows the pointer, and says what a drop would do.
view Ghost(at: Point, target: Route?) {
  <div class="ghost-question" style.left="{at.x}px" style.top="{at.y}px">
    <b>"{moving.held_name}?"</b>
    if target is some(route)
        and route != moving.held
        and moving.landing_at(route) is some(landing) {
      <small>
        match landing {
          :refused => "It can't go under itself"
          :fills => "Move it here"
          :swaps => "Swap it with this question"
          :goes_first => "Ask it first here"
        }
      </small>
    }
  </div>
}

fn distance(one: Point, other: Point) -> F64 { (one.x - other.x).hypot(one.y - other.y) }

fn route_under(point: Point) -> Route? {
  row = try document.element_from_point(point.x, point.y)?.closest("[data-branch]")
  workbench.by_id.get(try row.get_attribute("data-branch"))?.route
}
