// Writes a question by hand, and shows where the species would go before it's asked.
import widgets/dialog
import ../notebook
import ../rules/flow { Question, Side }
import ../rules/survey { Branch }
import ../rules/traits { Trait }
import ../workbench
import ./suggestions { Division }

// With `rewording`, it changes that question's answers, and its trait stays the same.
pub view QuestionDialog(branch: Branch, rewording: Question?, on.close) {
  var trait_id: Int = rewording?.trait_id else first_choice(branch)
  live trait = notebook.guide.find_trait(@trait_id)

  fn save(question: Question) {
    if rewording is none {
      workbench.ask(branch.route, question)
    } else {
      workbench.reword(branch.route, question)
    }

    on.close()
  }

  <dialog.Dialog aria-label="Question" on.close={on.close()}>
    <h2>"A question at {workbench.lead_name(branch.route)}"</h2>
    <label>
      "Trait"
      <select value={@trait_id} on.change={@trait_id = value} disabled={rewording is not none}>
        for choice in notebook.guide.traits {
          <option value="{choice.id}">
            if choice.is_visible(notebook.season) {
              {choice.name}
            } else {
              "{choice.name} (out of season)"
            }
          </option>
        }
      </select>
    </label>
    if @trait is some(trait) {
      <Answers
        key={trait.id}
        branch={branch}
        trait={trait}
        initial={copy rewording?.first}
        on.save={save(value)}
        on.close={on.close()}
      />
    }
  </dialog.Dialog>
}

fn first_choice(branch: Branch) -> Int {
  traits = notebook.guide.traits
  branch.suggestions.first()?.trait.id
    else traits.first_where(trait => trait.is_visible(notebook.season))?.id
    else traits[0].id
}

view Answers(branch: Branch, trait: Trait, initial: List<Int>?, on.save: Question, on.close) {
  var first: List<Int> = initial else first_states(branch, trait)
  live open = flow.open_states(trait, branch.trail)
  live is_either_or = 0 < @open.count(state => @first.has(state)) < @open.size

  fn put(state: Int, side: Side) {
    @first.retain(other => other != state)
    if side == :a { @first.push(state) }
  }

  <form on.submit={if @is_either_or { on.save(Question { trait_id: trait.id, first: @first }) }}>
    <fieldset class="states">
      <legend>"Which answer does each state belong to?"</legend>
      for state in trait.states {
        if not @open.has(state.id) { continue }
        <div class="state">
          {state.label}
          <div class="segmented">
            for side in Side.all {
              <button
                type="button"
                aria-label="{state.label}: answer {side.name}"
                aria-pressed={@first.has(state.id) == (side == :a)}
                on.click={put(state.id, side)}
              >
                {side.name}
              </button>
            }
          </div>
        </div>
      }
    </fieldset>
    if @is_either_or {
      <div class="preview"><Division branch={branch} trait={trait} first={@first}/></div>
    } else if @open.size < 2 {
      <p class="alert warning" role="alert">"Earlier answers have settled this trait."</p>
    } else {
      <p class="alert warning" role="alert">"Give each answer at least one state."</p>
    }
    if not trait.is_visible(notebook.season) {
      <p class="alert warning">
        "Visitors can't see this in {notebook.season.name}, so the printed key will stop short of it."
      </p>
    }
    <footer>
      <button type="button" on.click={on.close()}>"Cancel"</button>
      <button class="primary" disabled={not @is_either_or}>
        if initial is none { "Ask it" } else { "Save" }
      </button>
    </footer>
  </form>
}

// A new question starts as the suggestion for its trait, or else with one state as answer a.
fn first_states(branch: Branch, trait: Trait) -> List<Int> {
  if branch.suggestions.first_where(it => it.trait.id == trait.id) is some(it) {
    return it.question.first
  }

  var open = flow.open_states(trait, branch.trail)
  open.truncate(1)
  open
}
