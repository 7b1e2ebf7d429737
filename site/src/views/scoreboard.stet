// How the season's key is doing, with each species placed by the steps that it takes.
import ../notebook
import ../rules/report { Outcome }
import ../workbench
import ./leaf { Leaf }

pub view Scoreboard() {
  results = notebook.results

  <section class="scoreboard sheet-of-paper" aria-label="How the key is doing">
    <dl>
      <div>
        <dt>"species always named"</dt>
        <dd>"{results.named_count()}" <small>" of {results.outcomes.size}"</small></dd>
      </div>
      <div>
        <dt>
          if results.count(:unfinished) > 0 { "average steps so far" } else { "average steps" }
        </dt>
        <dd>{results.average_steps().to_fixed(1)}</dd>
      </div>
    </dl>
    <figure>
      <ol class="ladder" class.crowded={results.outcomes.size > 50}>
        for rung in results.by_steps() key rung.steps {
          <li style.flex-grow="{rung.outcomes.size}">
            <div>
              for outcome in rung.outcomes key outcome.species.id { <Marker outcome={outcome}/> }
            </div>
            <small>{rung.steps.with_noun("step", "steps")}</small>
          </li>
        }
      </ol>
      <figcaption>{caption()}</figcaption>
    </figure>
  </section>
}

view Marker(outcome: Outcome) {
  <button
    class="plain marker"
    class.unnamed={not outcome.is_named}
    aria-label="Trace {outcome.species.name}"
    aria-pressed={workbench.traced?.species.id == outcome.species.id}
    data-tip={outcome.species.name}
    on.click={workbench.toggle_trace(outcome.species.id)}
  >
    <Leaf species={outcome.species}/>
  </button>
}

fn caption() -> Text {
  outcome = workbench.traced
    else return "Big leaves are common trees, and pale ones aren't named yet. Pick one to trace it."
  named = if outcome.is_named { "is always named" } else { "isn't always named yet" }
  "{outcome.species.name} is {outcome.species.abundance.name}, averages {outcome.steps.to_fixed(1)} steps, and {named}."
}
