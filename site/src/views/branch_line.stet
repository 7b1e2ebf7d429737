// What a row of the outline says: the answer that leads to a branch, its species, and what's next.
import icons { Icon }
import ../moving
import ../notebook
import ../rules/couplets
import ../rules/survey { Branch }
import ../workbench
import ./leaf { Leaves }

// `on.grab` is a press on the branch's question, which may become a drag.
pub view BranchLine(branch: Branch, on.grab: EventHandle) {
  <span class="branch-line">
    <Lead branch={branch}/>
    <Leaves species={branch.species} most={18}/>
    <Next branch={branch} on.grab={on.grab(value)}/>
  </span>
}

view Lead(branch: Branch) {
  <span class="lead">
    if branch.trail.last() is some(given) {
      <span class="lead-number">"{workbench.lead_name(branch.route)} "</span>
      <span><b>{given.trait.name}</b> " {couplets.wording(branch)}"</span>
    } else {
      <span class="lead-number"><Icon name={icons.footprints}/></span>
      <b>"Any tree in the park"</b>
    }
  </span>
}

view Next(branch: Branch, on.grab: EventHandle) {
  <span class="next" data-status={branch.status}>
    if branch.asked is some(trait) {
      <span
        class="question"
        class.held={moving.held == branch.route}
        on.pointerdown={on.grab(event.handle)}
      >
        <Icon name={icons.grip_vertical}/>
        if workbench.numbers.get(branch.route) is some(number) { <b>"{number} "</b> }
        "{trait.name}?"
        if branch.status == :out_of_season { " Not in {notebook.season.name}" }
      </span>
    } else {
      match branch.status {
        :finished => { <Icon name={icons.check}/> {branch.species[0].name} }
        :lookalikes => {
          <Icon name={icons.equal_approximately}/> "{branch.species.size} lookalikes"
        }
        :dead_end => { <Icon name={icons.ban}/> "Dead end" }
        else => <Offer branch={branch}/>
      }
    }
  </span>
}

// The best suggestion for an unfinished branch. The keyboard reaches it in the branch's panel.
view Offer(branch: Branch) {
  best = branch.suggestions.first() else return

  <button
    class="plain offer"
    class.covered={moving.held is not none}
    tabindex="-1"
    aria-label="Ask about {best.trait.name} at {workbench.lead_name(branch.route)}"
    on.click={
      event.stop_propagation()
      workbench.ask(branch.route, best.question)
    }
  >
    <Icon name={icons.plus}/>"Try {best.trait.name}?"
  </button>
  if moving.held is not none {
    <span class="left">"{branch.species.size} species left"</span>
  }
}
