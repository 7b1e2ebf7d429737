// The outline. Each row is a branch: the answer that leads to it, its species, and what comes next.
import icons { Icon }
import extra/tree_view
import extra/viewers/trees
import ../notebook
import ../rules/couplets
import ../rules/outline { id_of }
import ../rules/survey { Branch }
import ./leaf { Leaf }

// A row draws this many leaves at most, and then counts the rest.
const most_leaves = 18

live by_id = Map.of(notebook.branches, branch => (id_of(branch.route), branch))
live numbers = Map.of(notebook.numbered, couplet => (couplet.route, couplet.number))

pub view OutlineView() {
  live items = trees.from_records(notebook.branches, item_for, parent_of)
  live tree = tree_view.tree(@items, selects_branches: true)

  <tree_view.Rows tree={@tree} label="Outline" class="outline sheet-of-paper">
    view row(it) {
      branch = @by_id.get(it.id) else return
      <tree_view.TreeRow
        tree={@tree}
        row={it}
        class="branch"
        class.cut-off={not branch.is_reachable(notebook.season)}
      >
        <span class="branch-line">
          <Lead branch={branch}/>
          <Flow branch={branch}/>
          <Next branch={branch}/>
        </span>
      </tree_view.TreeRow>
    }
  </tree_view.Rows>
}

fn item_for(branch: Branch) -> trees.Item {
  trees.Item { id: id_of(branch.route), label: couplets.wording(branch), starts_open: true }
}

fn parent_of(branch: Branch) -> Text? {
  if branch.route.is_empty() { none } else { id_of(branch.route[..branch.route.size - 1]) }
}

view Lead(branch: Branch) {
  <span class="lead">
    if branch.trail.last() is some(given) and branch.route.last() is some(side) {
      number = @numbers.get(branch.route[..branch.route.size - 1])
      <span class="lead-number">
        if number is some(printed) { "{printed}" } "{side.name} "
      </span>
      <span><b>{given.trait.name}</b> " {couplets.wording(branch)}"</span>
    } else {
      <span class="lead-number"><Icon name={icons.footprints}/></span>
      <b>"Any tree in the park"</b>
    }
  </span>
}

view Flow(branch: Branch) {
  <span class="leaves" role="img" aria-label="{branch.species.size} species">
    for species in branch.species[..min(branch.species.size, most_leaves)] {
      <Leaf species={species}/>
    }
    if branch.species.size > most_leaves { <small>"+{branch.species.size - most_leaves}"</small> }
  </span>
}

view Next(branch: Branch) {
  <span class="next" data-status={branch.status}>
    if branch.asked is some(trait) {
      <span class="question">
        if @numbers.get(branch.route) is some(number) { <b>"{number} "</b> }
        "{trait.name}?"
        if branch.status == :out_of_season { " Not in {notebook.season.name}" }
      </span>
    } else {
      match branch.status {
        :finished => { <Icon name={icons.check}/> {branch.species[0].name} }
        :lookalikes => {
          <Icon name={icons.equal_approximately}/> "{branch.species.size} lookalikes"
        }
        :dead_end => { <Icon name={icons.ban}/> "Dead end" }
        else => "{branch.species.size} left"
      }
    }
  </span>
}
