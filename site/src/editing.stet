// Saving changes to the species and the traits.
import widgets/toasts
import ./notebook
import ./rules/edits { Problem }
import ./rules/erasures { Erasure }
import ./rules/outline { max_questions }
import ./rules/species { Species }
import ./rules/traits { Season, Trait, max_states }
import ./workbench

// Returns what's wrong with the species, or none if it was saved.
pub fn save_species(species: Species, opened: Species) -> Text? {
  notebook.change(
    guide => edits.put_species(edit guide, species, opened: copy opened)
  ) catch problem {
    return explain(problem)
  }

  none
}

pub fn set_recorded(species_id: Int, state: Int, is_recorded: Bool) {
  notebook.change(guide => edits.set_recorded(edit guide, species_id, state, is_recorded))
}

// Returns why the species has to stay, or none if it was removed.
pub fn remove_species(species: Species) -> Text? {
  notebook.change(guide => edits.remove_species(edit guide, species)) catch problem {
    return explain(problem)
  }

  toasts.show("Removed {species.name}. Undo brings it back.")
  none
}

// Returns what's wrong with the trait, or none if it was saved.
pub fn save_trait(trait: Trait, opened: Trait) -> Text? {
  var erased = List<Erasure>()
  notebook.change(guide => {
    before = copy guide
    edits.put_trait(edit guide, trait, opened: copy opened)
    erased = erasures.between(before, guide)
  }) catch problem {
    return explain(problem)
  }

  for it in erased {
    toasts.show(
      "Removed “{it.label}” from {it.species_count} species. Undo brings it back.",
      kind: :warning,
      duration: 15s,
    )
  }

  none
}

pub fn toggle_season(trait_id: Int, season: Season) {
  notebook.change(guide => edits.toggle_season(edit guide, trait_id, season))
}

// Returns why the trait has to stay, or none if it was removed.
pub fn remove_trait(trait: Trait) -> Text? {
  before = copy notebook.guide
  notebook.change(guide => edits.remove_trait(edit guide, trait)) catch problem {
    return explain(problem)
  }

  toasts.show("Removed {trait.name}, and any questions about it. Undo brings them back.")
  for season in Season.all {
    after = notebook.guide.outline(season)
    workbench.tell_left_out(season, before.outline(season).left_out_of(after, []))
  }

  none
}

fn explain(problem: Problem) -> Text {
  match problem {
    :no_name => "Give it a name."
    :name_taken => "That name is already in use."
    :too_few_states => "A trait needs at least two states."
    :too_many_states => "A trait can have up to {max_states} states."
    :repeated_state => "Two of the states are the same."
    :too_many_questions(season) => "Without this trait, the {season.name} key would need more than {max_questions} questions. Clear some of them first."
    :changed_elsewhere =>
      "Another tab has changed this since you opened it. Cancel, and open it again."
  }
}
