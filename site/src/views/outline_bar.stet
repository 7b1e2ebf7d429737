// Above the outline: what's left to do, and the changes to the outline as a whole.
import icons { Icon }
import widgets/menus
import ../moving
import ../notebook
import ../rules/survey { Status }
import ../rules/traits { Season }
import ../workbench

pub view OutlineBar() {
  <div class="bars">
    <Progress/>
    if moving.held is not none { <MovePrompt/> }
  </div>
}

view MovePrompt() {
  <header class="bar moving">
    <span role="status">
      "Choose a branch for "
      <b>"{moving.held_name}?"</b>
      " Above it, it's asked first. Elsewhere, it swaps."
    </span>
    <span class="actions">
      <button class="small" on.click={moving.cancel()}>"Cancel the move"</button>
    </span>
  </header>
}

view Progress() {
  <header class="bar" class.covered={moving.held is not none}>
    <ToDo status={:unfinished} one="unfinished branch" many="unfinished branches"/>
    <ToDo status={:lookalikes} one="set of lookalikes" many="sets of lookalikes"/>
    <ToDo status={:dead_end} one="dead end" many="dead ends"/>
    <ToDo status={:out_of_season} one="question out of season" many="questions out of season"/>
    if notebook.results.ends.all(end => end.status == :finished) {
      <span class="to-do" data-status="finished">"Every branch is finished"</span>
    }
    <span class="actions">
      <button
        class="small"
        disabled={notebook.results.count(:unfinished) == 0}
        on.click={workbench.finish()}
      >
        <Icon name={icons.sprout}/>"Finish with suggestions"
      </button>
      <WholeOutlineMenu/>
    </span>
  </header>
}

// Counts the branches that have a status. Each press goes to the next of them.
view ToDo(status: Status, one: Str, many: Str) {
  count = notebook.results.count(status)

  if count == 0 { return }
  <button
    class="ghost small to-do"
    data-status={status}
    data-tip="Go to the next"
    on.click={workbench.select_next(status)}
  >
    {count.with_noun(one, many)}
  </button>
}

view WholeOutlineMenu() {
  <menus.Menu class="ghost small icon" aria-label="More for this outline">
    view label() { <Icon name={icons.ellipsis}/> }
    <menus.MenuItem on.click={workbench.rebuild()}>"Rebuild from suggestions"</menus.MenuItem>
    for lender in Season.all {
      if lender == notebook.season { continue }
      <menus.MenuItem
        disabled={notebook.guide.outline(lender).questions.is_empty()}
        on.click={workbench.borrow(lender)}
      >
        "Replace with {lender.name}'s questions"
      </menus.MenuItem>
    }
  </menus.Menu>
}
