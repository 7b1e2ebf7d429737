// A table of the traits, with the seasons in which each can be seen.
import icons { Icon }
import extra/data_table { Column }
import ../editing
import ../notebook
import ../rules/traits { Season, Trait }
import ./trait_dialog { SeasonToggles, TraitDialog }

const columns: List<Column> = [
  data_table.column("name", "Trait"),
  data_table.column("labels", "States", cell_class: "wrap", has_data: false),
  data_table.column("visible", "Can be seen in", has_data: false),
  data_table.column("known", "Known for", has_data: false),
]

pub view TraitsScreen() {
  var opened: Trait? = none
  live table = data_table.table(notebook.guide.traits, trait => "{trait.id}", columns)

  <section class="page-of-notes sheet-of-paper">
    <header>
      <p>
        "A trait is something to look for, and its states are what a visitor might find. It's only suggested in its seasons."
      </p>
      <button class="primary" on.click={@opened = trait_dialog.blank}>
        <Icon name={icons.plus}/>"Add trait"
      </button>
    </header>
    <data_table.Table
      table={@table}
      label="Traits"
      empty="No traits yet. Try Bark, with the states smooth and rough."
    >
      view cell(trait, field) {
        match field {
          "name" => <button
            class="plain name"
            aria-label="Edit {trait.name}"
            on.click={@opened = trait}
          >
            {trait.name} <Icon name={icons.pencil}/>
          </button>
          "labels" => {
            "{trait.labels(trait.state_ids()).join(" · ")}"
            if trait.may_be_missing { " " <span class="badge warning">"May be missing"</span> }
          }
          "visible" => <SeasonToggles
            trait={trait}
            on.toggle={editing.toggle_season(trait.id, value)}
          />
          else => "{notebook.guide.species.count(species => not species.is_unknown(trait))} of {notebook.guide.species.size}"
        }
      }
    </data_table.Table>
    if @table.page_count > 1 { <data_table.Footer table={@table}/> }
  </section>
  if @opened is some(trait) {
    <TraitDialog key={trait.id} trait={trait} on.close={@opened = none}/>
  }
}
