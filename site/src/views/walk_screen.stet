// The key as a visitor meets it, one question at a time. The leaves that are ruled out fall.
import icons { Icon }
import ../notebook
import ../printing
import ../rules/backup { Backup, Way }
import ../rules/couplets { Couplet }
import ../rules/walk { Step, Walk }
import ../rules/words
import ../workbench
import ./leaf { Leaf, Leaves }

pub view WalkScreen() {
  var steps: List<Step> = []
  live here = walk.after(@steps, printing.key, notebook.guide.species)
  live left = @here.species()

  <section class="walk sheet-of-paper" tabindex="-1">
    <div class="canopy" role="img" aria-label="{@left.size} species left">
      for species in notebook.guide.species {
        <span class.fallen={not @left.has(species)}><Leaf species={species}/></span>
      }
    </div>
    <div class="step" aria-live="polite">
      if @here.number() is some(number) {
        <Question couplet={printing.key[number - 1]} here={@here} on.step={@steps.push(value)}/>
      } else {
        <Arrival here={@here} step_count={@steps.size}/>
      }
    </div>
    if not @steps.is_empty() {
      <footer>
        <button class="ghost" on.click={_ = @steps.pop()}>
          <Icon name={icons.arrow_left}/>"Back"
        </button>
        <button class="ghost" on.click={@steps = []}>
          <Icon name={icons.rotate_ccw}/>"Another tree"
        </button>
      </footer>
    }
  </section>
}

view Question(couplet: Couplet, here: Walk, on.step: Step) {
  if here.is_at_backup and couplet.backup is some(instead) {
    <BackupFork couplet={couplet} instead={instead} on.choose={on.step(:go(value))}/>
  } else {
    <Fork couplet={couplet} on.choose={on.step(:go(value))}/>
  }

  <div class="ways-out">
    if couplet.trait.may_be_missing and not here.is_at_backup {
      <button on.click={on.step(:nothing_to_see)}>"Nothing to see"</button>
    }
    if here.has_tried_both {
      <button on.click={on.step(:none_of_these)}>"None of these"</button>
    }
  </div>
  if here.has_tried_both {
    <p class="hint">"You're trying both leads, so this path may not be your tree's."</p>
  }
}

view Fork(couplet: Couplet, on.choose: Way) {
  <p class="eyebrow">"Question {couplet.number}"</p>
  <h2>"{couplet.trait.name}?"</h2>
  <p class="hint">{couplet.trait.hint}</p>
  <div class="ways">
    for lead in couplet.leads key lead.side {
      <button class="plain way" aria-label={lead.wording()} on.click={on.choose(Way.of(lead.side))}>
        {lead.wording()}
        <Leaves species={lead.species} most={12}/>
      </button>
    }
  </div>
}

view BackupFork(couplet: Couplet, instead: Backup, on.choose: Way) {
  <p class="eyebrow">"Question {couplet.number}, with nothing to see"</p>
  <h2>"{instead.trait.name}?"</h2>
  <p class="hint">{instead.trait.hint}</p>
  <div class="ways">
    for group in instead.groups key group.way {
      wording = words.choices(group.labels)
      <button class="plain way" aria-label={wording} on.click={on.choose(group.way)}>
        "{wording} "
        <small>{couplet.directions(group.way)}</small>
      </button>
    }
  </div>
}

view Arrival(here: Walk, step_count: Int) {
  if notebook.starts_out_of_season {
    <h2>"The first question can't be answered in {notebook.season.name}"</h2>
    <p class="hint">"Take it out, or ask another first, and then come back."</p>
    return
  }

  if printing.key.is_empty() {
    <h2>"There are no questions for {notebook.season.name} yet"</h2>
    <p class="hint">"Write some, and then come back to try them as a visitor would."</p>
    return
  }

  found = here.species()
  ends = words.listed(here.paths.map(path => workbench.lead_name(path.route)), "and")

  <p class="eyebrow">
    "After {step_count.with_noun("step", "steps")}"
    if not here.paths.is_empty() { ", at {ends}" }
  </p>
  <h2>
    match found.size {
      0 => "This tree isn't in the key"
      1 => "You've found it"
      else => "It's one of these"
    }
  </h2>
  <ul class="found">
    for species in found {
      <li>
        <Leaf species={species}/>
        <b>{species.name}</b>
        <i>{species.latin}</i>
        <small>{species.note}</small>
      </li>
    }
  </ul>
}
