// The key as a visitor meets it, one question at a time. The leaves that are ruled out fall.
import icons { Icon }
import ../notebook
import ../rules/couplets { Couplet }
import ../rules/flow { Side }
import ../rules/outline { Route, is_within }
import ../rules/survey { Branch }
import ../workbench
import ./leaf { Leaf, Leaves }

pub view WalkScreen() {
  var walked: Route = []
  live here = notebook.branches.last_where(branch => is_within(@walked, branch.route))
    else panic("every walk begins at the start")

  <section class="walk sheet-of-paper" tabindex="-1">
    <div class="canopy" role="img" aria-label="{@here.species.size} species left">
      for species in notebook.guide.species {
        <span class.fallen={not @here.species.has(species)}><Leaf species={species}/></span>
      }
    </div>
    <div class="step" aria-live="polite">
      if notebook.numbered.first_where(couplet => couplet.route == @here.route) is some(couplet) {
        <Fork couplet={couplet} on.choose={@walked = @here.route + [value]}/>
      } else {
        <Arrival branch={@here}/>
      }
    </div>
    if not @here.route.is_empty() {
      <footer>
        <button class="ghost" on.click={@walked = @here.route[..@here.route.size - 1]}>
          <Icon name={icons.arrow_left}/>"Back"
        </button>
        <button class="ghost" on.click={@walked = []}>
          <Icon name={icons.rotate_ccw}/>"Another tree"
        </button>
      </footer>
    }
  </section>
}

view Fork(couplet: Couplet, on.choose: Side) {
  <p class="eyebrow">"Question {couplet.number}"</p>
  <h2>"{couplet.trait.name}?"</h2>
  <p class="hint">{couplet.trait.hint}</p>
  <div class="ways">
    for lead in couplet.leads key lead.side {
      <button class="plain way" aria-label={lead.wording()} on.click={on.choose(lead.side)}>
        {lead.wording()}
        <Leaves species={lead.species} most={12}/>
      </button>
    }
  </div>
}

view Arrival(branch: Branch) {
  if notebook.starts_out_of_season {
    <h2>"The first question can't be answered in {notebook.season.name}"</h2>
    <p class="hint">"Take it out, or ask another first, and then come back."</p>
    return
  }

  if branch.route.is_empty() {
    <h2>"There are no questions for {notebook.season.name} yet"</h2>
    <p class="hint">"Write some, and then come back to try them as a visitor would."</p>
    return
  }

  <p class="eyebrow">
    "After {branch.route.size.with_noun("step", "steps")}, at {workbench.lead_name(branch.route)}"
  </p>
  <h2>
    match branch.species.size {
      0 => "This tree isn't in the key"
      1 => "You've found it"
      else => "It's one of these"
    }
  </h2>
  <ul class="found">
    for species in branch.species {
      <li>
        <Leaf species={species}/>
        <b>{species.name}</b>
        <i>{species.latin}</i>
        <small>{species.note}</small>
      </li>
    }
  </ul>
}
