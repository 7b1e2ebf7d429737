// The outline as a tree of branches, among which questions can be dragged.
import browser
import extra/sortable/dragging { Point }
import extra/tree_view
import extra/viewers/trees
import ../moving
import ../notebook
import ../rules/couplets
import ../rules/outline { Route, id_of }
import ../rules/survey { Branch }
import ../workbench
import ./branch_line { BranchLine }

// A pointer that's within this many pixels of where it was pressed has only slipped.
const slip = 12.0

pub view OutlineView() {
  var frame: HTMLElement? = none
  var pressed_at = Point { x: 0.0, y: 0.0 }
  var target: Route? = none

  // The outline doesn't scroll before this, or it would carry off a row that's lifted near its
  // edge.
  var has_left_row = false

  // A touch that has lifted a question isn't a tap too, which would select its row and scroll to
  // it.
  var has_lifted = false
  live items = trees.from_records(notebook.branches, item_for, parent_of)
  live tree = tree_view.tree(
    @items,
    selected: id_of(workbench.selected.route),
    selects_branches: true,
    on.select: choose(value),
  )
  live drag = dragging.drag<Route>(
    on.lift: lift(value),
    on.follow: aim(),
    on.drop: drop(),
    on.cancel: moving.cancel(),
  )

  fn grab(route: Route, press: EventHandle) {
    if @drag.begin(route, press) { @pressed_at = @drag.pointer }
  }

  fn lift(route: Route) {
    moving.lift(route)
    @target = none
    (@has_lifted, @has_left_row) = (true, false)
    if @frame is some(element) { @drag.capture_in(element) }
  }

  // Where the drag began counts as the question's own row, whatever has scrolled under it since.
  fn aim() {
    is_at_start = distance(@drag.pointer, @pressed_at) <= slip
    @target = if is_at_start { moving.held } else { route_under(@drag.pointer) }
    if @target != moving.held { @has_left_row = true }
  }

  fn drop() {
    aim()
    if @target is some(route) { moving.put_down(route) } else { moving.cancel() }
  }

  task scroll_while_dragging {
    run while @drag.is_lifted and @has_left_row

    var last_frame = await Window.next_frame()
    loop {
      now = await Window.next_frame()
      if document.query_selector(".outline")?.as<HTMLElement>() is some(list) {
        @drag.scroll_near_edges(list, now - last_frame)
      }

      last_frame = now
      aim()
    }
  }

  <div
    class="frame"
    on.mount={@frame = element}
    on.touchstart={@has_lifted = false}
    on.touchmove={if @drag.is_lifted { event.prevent_default() }}
    on.touchend={if @has_lifted { event.prevent_default() }}
  >
    <tree_view.Rows tree={@tree} label="Outline" class="outline">
      view row(it) {
        branch = workbench.by_id.get(it.id) else return
        <tree_view.TreeRow
          tree={@tree}
          row={it}
          class="branch"
          class.faded={is_faded(branch)}
          class.target={@drag.is_lifted and @target == branch.route and not is_refused(branch)}
          data-branch={it.id}
        >
          <BranchLine branch={branch} on.grab={grab(branch.route, value)}/>
        </tree_view.TreeRow>
      }
    </tree_view.Rows>
  </div>
  if @drag.is_lifted and moving.held is not none { <Ghost at={@drag.pointer} target={@target}/> }
}

// Follows the pointer, and says what a drop would do.
view Ghost(at: Point, target: Route?) {
  <div class="ghost-question" style.left="{at.x}px" style.top="{at.y}px">
    <b>"{moving.held_name}?"</b>
    if target is some(route)
        and route != moving.held
        and moving.landing_at(route) is some(landing) {
      <small>
        match landing {
          :refused => "It can't go under itself"
          :fills => "Move it here"
          :swaps => "Swap it with this question"
          :goes_first => "Ask it first here"
        }
      </small>
    }
  </div>
}

// A click on a row selects it, or puts down the question that's held.
fn choose(id: Str) {
  route = copy (workbench.by_id.get(id)?.route else return)
  if moving.held is none { workbench.select(route) } else { moving.put_down(route) }
}

fn distance(one: Point, other: Point) -> F64 { (one.x - other.x).hypot(one.y - other.y) }

fn route_under(point: Point) -> Route? {
  row = try document.element_from_point(point.x, point.y)?.closest("[data-branch]")
  workbench.by_id.get(try row.get_attribute("data-branch"))?.route
}

fn is_refused(branch: Branch) -> Bool { moving.landing_at(branch.route) == :refused }

// A branch fades if it can't take the question that's held. At other times, it fades if visitors
// can't reach it, or if the species that's being traced doesn't.
fn is_faded(branch: Branch) -> Bool {
  if moving.held is not none { return is_refused(branch) }
  if not branch.is_reachable(notebook.season) { return true }
  workbench.traced is some(outcome) and not branch.species.has(outcome.species)
}

fn item_for(branch: Branch) -> trees.Item {
  trees.Item { id: id_of(branch.route), label: couplets.wording(branch), starts_open: true }
}

fn parent_of(branch: Branch) -> Text? {
  if branch.route.is_empty() { none } else { id_of(branch.route[..branch.route.size - 1]) }
}
