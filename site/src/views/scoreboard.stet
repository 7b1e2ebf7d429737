// How the season's key is doing, with each species placed by the steps that it takes.
import widgets/menus
import ../notebook
import ../rules/report { Outcome }
import ../rules/words
import ../workbench
import ./leaf { Leaf }

pub view Scoreboard() {
  results = notebook.results

  <section class="scoreboard sheet-of-paper" aria-label="How the key is doing">
    <dl>
      <div>
        <dt>"species always named"</dt>
        <dd>"{results.named_count()}" <small>" of {results.outcomes.size}"</small></dd>
      </div>
      <div>
        <dt>
          if results.count(:unfinished) > 0 { "average steps so far" } else { "average steps" }
        </dt>
        <dd>{results.average_steps().to_fixed(1)}</dd>
      </div>
      if not notebook.marked.is_empty() { <WithoutMarked/> }
    </dl>
    <figure>
      <ol class="ladder" class.crowded={results.outcomes.size > 50}>
        for rung in results.by_steps() key rung.steps {
          <li style.flex-grow="{rung.outcomes.size}">
            <div>
              for outcome in rung.outcomes key outcome.species.id { <Marker outcome={outcome}/> }
            </div>
            <small>{rung.steps.with_noun("step", "steps")}</small>
          </li>
        }
      </ol>
      <figcaption>{caption()}</figcaption>
    </figure>
  </section>
}

view WithoutMarked() {
  unnamed = notebook.unnamed_without_marked
  total = notebook.guide.species.size

  <div>
    <dt>"named without the marked traits"</dt>
    <dd>
      "{total - unnamed.size}" <small>" of {total} "</small>
      if not unnamed.is_empty() {
        <menus.Popover class="link small" popup_label="Species that aren't named">
          view label() { "Which aren't?" }
          <div class="left-over">
            <p>
              "With no {words.listed(notebook.marked.map(trait => trait.name), "or")} to see, these can end with other names too:"
            </p>
            <ul>
              for species in unnamed { <li><Leaf species={species}/>{species.name}</li> }
            </ul>
          </div>
        </menus.Popover>
      }
    </dd>
  </div>
}

view Marker(outcome: Outcome) {
  <button
    class="plain marker"
    class.unnamed={not outcome.is_named}
    aria-label="Trace {outcome.species.name}"
    aria-pressed={workbench.traced?.species.id == outcome.species.id}
    data-tip={outcome.species.name}
    on.click={workbench.toggle_trace(outcome.species.id)}
  >
    <Leaf species={outcome.species}/>
  </button>
}

fn caption() -> Text {
  outcome = workbench.traced
    else return "Big leaves are common trees, and pale ones aren't named yet. Pick one to trace it."
  named = if outcome.is_named { "is always named" } else { "isn't always named yet" }
  "{outcome.species.name} is {outcome.species.abundance.name}, averages {outcome.steps.to_fixed(1)} steps, and {named}."
}
