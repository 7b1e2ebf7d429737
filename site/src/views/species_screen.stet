// A table of the species, with a column for each trait.
import icons { Icon }
import extra/data_table { Column }
import widgets/menus
import ../editing
import ../notebook
import ../rules/ids { unsaved }
import ../rules/species { Species }
import ../rules/traits { Trait }
import ../rules/words
import ./leaf { Leaf }
import ./species_dialog { SpeciesDialog }

pub view SpeciesScreen() {
  var opened: Species? = none
  live columns: List<Column> = [
    data_table.column("name", "Species", also_shows: ["latin"]),
    data_table.column("abundance", "How common"),
  ]
    + notebook.guide.traits.map(
      trait => data_table.column(field_of(trait), trait.name, has_data: false)
    )
  live table = data_table.table(notebook.guide.species, species => "{species.id}", @columns)

  <section class="page-of-notes sheet-of-paper">
    <header>
      <p>
        "Pick a cell to record a trait. A species with "
        <mark>"several states"</mark>
        " or "
        <i>"unknown"</i>
        " follows every answer that it could match."
      </p>
      <data_table.Search table={@table} label="Find a species"/>
      <button class="primary" on.click={@opened = Species { id: unsaved, name: "" }}>
        <Icon name={icons.plus}/>"Add species"
      </button>
    </header>
    <data_table.Table
      table={@table}
      label="Species"
      class="pin-first matrix"
      empty="No species yet. Add the park's commonest tree first."
    >
      view cell(species, field) {
        match field {
          "name" => <button
            class="plain name"
            aria-label="Edit {species.name}"
            on.click={@opened = species}
          >
            <Leaf species={species}/>
            <span><b>{species.name}</b> <i>" {species.latin}"</i></span>
          </button>
          "abundance" => "{species.abundance.title}"
          else => if notebook.guide.traits.first_where(trait => field_of(trait) == field)
              is some(trait) {
            <StatesMenu species={species} trait={trait}/>
          }
        }
      }
    </data_table.Table>
    <data_table.Footer table={@table}/>
  </section>
  if @opened is some(species) {
    <SpeciesDialog key={species.id} species={species} on.close={@opened = none}/>
  }
}

fn field_of(trait: Trait) -> Text { "trait-{trait.id}" }

view StatesMenu(species: Species, trait: Trait) {
  live labels = trait.labels(species.recorded)

  <menus.Menu
    class="plain states"
    aria-label="{trait.name} of {species.name}: {described(@labels)}"
  >
    view label() {
      match @labels.size {
        0 => <i>"unknown"</i>
        1 => "{@labels[0]}"
        else => <mark>{described(@labels)}</mark>
      }
    }
    for state in trait.states {
      <menus.CheckboxItem
        checked={species.recorded.has(state.id)}
        on.click={editing.set_recorded(species.id, state.id, not species.recorded.has(state.id))}
      >
        {state.label}
      </menus.CheckboxItem>
    }
  </menus.Menu>
}

fn described(labels: [Text]) -> Text {
  if labels.is_empty() { "unknown" } else { words.listed(labels, "or") }
}
