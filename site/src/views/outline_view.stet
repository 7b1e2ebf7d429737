// The outline as a tree of branches, among which questions can be dragged.
import extra/tree_view
import extra/viewers/trees
import ../moving
import ../notebook
import ../rules/couplets
import ../rules/outline { id_of }
import ../rules/survey { Branch }
import ../workbench
import ./branch_line { BranchLine }
import ./question_drag { DragFrame, question_drag }

pub view OutlineView() {
  live items = trees.from_records(notebook.branches, item_for, parent_of)
  live tree = tree_view.tree(
    @items,
    selected: id_of(workbench.selected.route),
    selects_branches: true,
    on.select: choose(value),
  )
  live drag = question_drag()

  <DragFrame drag={@drag}>
    <tree_view.Rows tree={@tree} label="Outline" class="outline">
      view row(it) {
        branch = workbench.by_id.get(it.id) else return
        <tree_view.TreeRow
          tree={@tree}
          row={it}
          class="branch"
          class.faded={is_faded(branch)}
          class.target={@drag.target == branch.route and not is_refused(branch)}
          data-branch={it.id}
        >
          <BranchLine branch={branch} on.grab={@drag.grab(branch.route, value)}/>
        </tree_view.TreeRow>
      }
    </tree_view.Rows>
  </DragFrame>
}

// A click on a row selects it, or puts down the question that's held.
fn choose(id: Str) {
  route = copy (workbench.by_id.get(id)?.route else return)
  if moving.held is none { workbench.select(route) } else { moving.put_down(route) }
}

fn is_refused(branch: Branch) -> Bool { moving.landing_at(branch.route) == :refused }

// A branch fades if it can't take the question that's held. At other times, it fades if visitors
// can't reach it, or if the species that's being traced doesn't.
fn is_faded(branch: Branch) -> Bool {
  if moving.held is not none { return is_refused(branch) }
  if not branch.is_reachable(notebook.season) { return true }
  workbench.traced is some(outcome) and not branch.species.has(outcome.species)
}

fn item_for(branch: Branch) -> trees.Item {
  trees.Item { id: id_of(branch.route), label: couplets.wording(branch), starts_open: true }
}

fn parent_of(branch: Branch) -> Text? {
  if branch.route.is_empty() { none } else { id_of(branch.route[..branch.route.size - 1]) }
}
