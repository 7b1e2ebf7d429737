// The form for one trait. Nothing changes until it's saved.
import icons { Icon }
import widgets/dialog
import ../editing
import ../rules/ids { unsaved }
import ../rules/traits { Season, State, Trait, max_states }
import ./masthead { SeasonIcon }

const blank_state = State { id: unsaved, label: "" }

pub const blank = Trait {
  id: unsaved,
  name: "",
  states: [blank_state, blank_state],
  seasons: Season.all,
}

pub view TraitDialog(trait: Trait, on.close) {
  var draft = trait
  var problem: Text? = none
  live is_new = trait.id == unsaved

  fn save() {
    @problem = editing.save_trait(@draft, trait)
    if @problem is none { on.close() }
  }

  fn remove() {
    @problem = editing.remove_trait(trait)
    if @problem is none { on.close() }
  }

  <dialog.AlertDialog aria-label="Trait" on.close={on.close()}>
    <h2>
      if @is_new { "A new trait" } else { {trait.name} }
    </h2>
    <form on.submit={save()}>
      <label>"Name" <input autofocus placeholder="Bark" value={edit @draft.name}/></label>
      <StateFields states={edit @draft.states}/>
      <fieldset>
        <legend>"Can be seen in"</legend>
        <SeasonToggles trait={@draft} on.toggle={@draft.toggle_season(value)}/>
      </fieldset>
      <label>
        <input type="checkbox" checked={edit @draft.may_be_missing}/>"May be missing"
      </label>
      <label>"Tip for visitors" <input value={edit @draft.hint}/></label>
      if @problem is some(message) { <p class="alert danger" role="alert">{message}</p> }
      <footer class="form-buttons">
        if not @is_new {
          <button type="button" class="ghost danger" on.click={remove()}>"Remove trait"</button>
        }
        <button type="button" on.click={on.close()}>"Cancel"</button>
        <button class="primary">"Save"</button>
      </footer>
    </form>
  </dialog.AlertDialog>
}

view StateFields(edit states: List<State>) {
  fn add() {
    @states.push(blank_state)
    Window.focus("state-{@states.size - 1}")
  }

  <fieldset class="states">
    <legend>"States"</legend>
    for at, _ in @states key at {
      <div>
        <input id="state-{at}" aria-label="State {at + 1}" value={edit @states[at].label}/>
        <button
          type="button"
          class="ghost icon"
          aria-label="Remove state {at + 1}"
          disabled={@states.size <= 2}
          on.click={_ = @states.remove(at)}
        >
          <Icon name={icons.x}/>
        </button>
      </div>
    }
    <button type="button" class="small" disabled={@states.size >= max_states} on.click={add()}>
      <Icon name={icons.plus}/>"Add a state"
    </button>
  </fieldset>
}

pub view SeasonToggles(trait: Trait, on.toggle: Season) {
  <span class="seasons">
    for season in Season.all {
      <button
        type="button"
        class="toggle"
        aria-label="{trait.name} in {season.name}"
        aria-pressed={trait.is_visible(season)}
        on.click={on.toggle(season)}
      >
        <SeasonIcon season={season}/>{season.title}
      </button>
    }
  </span>
}
