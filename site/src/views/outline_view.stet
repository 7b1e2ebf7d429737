// The outline. Each row is a branch: the answer that leads to it, its species, and what comes next.
import icons { Icon }
import extra/tree_view
import extra/viewers/trees
import ../notebook
import ../rules/couplets
import ../rules/outline { id_of }
import ../rules/survey { Branch }
import ../workbench
import ./leaf { Leaves }

pub view OutlineView() {
  live items = trees.from_records(notebook.branches, item_for, parent_of)
  live tree = tree_view.tree(
    @items,
    selected: id_of(workbench.selected.route),
    selects_branches: true,
    on.select: workbench.select_id(value),
  )

  <tree_view.Rows tree={@tree} label="Outline" class="outline">
    view row(it) {
      branch = workbench.by_id.get(it.id) else return
      <tree_view.TreeRow tree={@tree} row={it} class="branch" class.faded={is_faded(branch)}>
        <span class="branch-line">
          <Lead branch={branch}/>
          <Leaves species={branch.species} most={18}/>
          <Next branch={branch}/>
        </span>
      </tree_view.TreeRow>
    }
  </tree_view.Rows>
}

// A branch fades if visitors can't reach it, or if the species that's being traced doesn't.
fn is_faded(branch: Branch) -> Bool {
  if not branch.is_reachable(notebook.season) { return true }
  workbench.traced is some(outcome) and not branch.species.has(outcome.species)
}

fn item_for(branch: Branch) -> trees.Item {
  trees.Item { id: id_of(branch.route), label: couplets.wording(branch), starts_open: true }
}

fn parent_of(branch: Branch) -> Text? {
  if branch.route.is_empty() { none } else { id_of(branch.route[..branch.route.size - 1]) }
}

view Lead(branch: Branch) {
  <span class="lead">
    if branch.trail.last() is some(given) {
      <span class="lead-number">"{workbench.lead_name(branch.route)} "</span>
      <span><b>{given.trait.name}</b> " {couplets.wording(branch)}"</span>
    } else {
      <span class="lead-number"><Icon name={icons.footprints}/></span>
      <b>"Any tree in the park"</b>
    }
  </span>
}

view Next(branch: Branch) {
  <span class="next" data-status={branch.status}>
    if branch.asked is some(trait) {
      <span class="question">
        if workbench.numbers.get(branch.route) is some(number) { <b>"{number} "</b> }
        "{trait.name}?"
        if branch.status == :out_of_season { " Not in {notebook.season.name}" }
      </span>
    } else {
      match branch.status {
        :finished => { <Icon name={icons.check}/> {branch.species[0].name} }
        :lookalikes => {
          <Icon name={icons.equal_approximately}/> "{branch.species.size} lookalikes"
        }
        :dead_end => { <Icon name={icons.ban}/> "Dead end" }
        else => <Offer branch={branch}/>
      }
    }
  </span>
}

// The best suggestion for an unfinished branch. The keyboard reaches it in the branch's panel.
view Offer(branch: Branch) {
  best = branch.suggestions.first() else return

  <button
    class="plain offer"
    tabindex="-1"
    aria-label="Ask about {best.trait.name} at {workbench.lead_name(branch.route)}"
    on.click={
      event.stop_propagation()
      workbench.ask(branch.route, best.question)
    }
  >
    <Icon name={icons.plus}/>"Try {best.trait.name}?"
  </button>
}
