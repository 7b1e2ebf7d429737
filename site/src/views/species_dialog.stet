// The form for one species. Nothing changes until it's saved.
import widgets/dialog
import ../editing
import ../notebook
import ../rules/ids { unsaved }
import ../rules/species { Abundance, Sketch, Species }
import ../rules/traits { Trait }
import ./leaf { Drawing }

pub view SpeciesDialog(species: Species, on.close) {
  var draft = species
  var problem: Text? = none
  live is_new = species.id == unsaved

  fn save() {
    @problem = editing.save_species(@draft, species)
    if @problem is none { on.close() } else { Window.focus("species-name") }
  }

  fn remove() {
    @problem = editing.remove_species(species)
    if @problem is none { on.close() } else { Window.focus("species-name") }
  }

  <dialog.AlertDialog class="species-dialog" aria-label="Species" on.close={on.close()}>
    <h2>
      if @is_new { "A new species" } else { {species.name} }
    </h2>
    <form on.submit={save()}>
      if @problem is some(message) { <p class="alert danger" role="alert">{message}</p> }
      <div class="pair">
        <label>"Name" <input id="species-name" autofocus value={edit @draft.name}/></label>
        <label>"Scientific name" <input value={edit @draft.latin}/></label>
        <label>
          "How common"
          <select value={edit @draft.abundance}>
            for grade in Abundance.all { <option value={grade.name}>{grade.title}</option> }
          </select>
        </label>
        <label>"Note for visitors" <input value={edit @draft.note}/></label>
      </div>
      <SketchPicker sketch={edit @draft.sketch}/>
      if not notebook.guide.traits.is_empty() {
        <fieldset class="recorded">
          <legend>
            "Traits " <small>"Pick several states if it varies, or none if you don't know."</small>
          </legend>
          for trait in notebook.guide.traits { <StatePicker trait={trait} species={edit @draft}/> }
        </fieldset>
      }
      <footer class="form-buttons">
        if not @is_new {
          <button type="button" class="ghost danger" on.click={remove()}>"Remove species"</button>
        }
        <button type="button" on.click={on.close()}>"Cancel"</button>
        <button class="primary">"Save"</button>
      </footer>
    </form>
  </dialog.AlertDialog>
}

view SketchPicker(edit sketch: Sketch) {
  <div class="sketches" role="group" aria-label="Drawing">
    for choice in Sketch.all {
      <button
        type="button"
        class="plain"
        aria-label="{choice.name.replace("_", " ")} drawing"
        aria-pressed={choice == @sketch}
        on.click={@sketch = choice}
      >
        <Drawing sketch={choice}/>
      </button>
    }
  </div>
}

view StatePicker(trait: Trait, edit species: Species) {
  <div class="trait" role="group" aria-label={trait.name}>
    <b>{trait.name}</b>
    <div>
      for state in trait.states {
        <button
          type="button"
          class="toggle"
          aria-pressed={@species.recorded.has(state.id)}
          on.click={@species.set_recorded(state.id, not @species.recorded.has(state.id))}
        >
          {state.label}
        </button>
      }
    </div>
  </div>
}
