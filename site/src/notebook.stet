// The guide and the chosen season, what follows from those, and the changes that can be undone.
import extra/undo
import ./printing
import ./rules/blanks
import ./rules/couplets
import ./rules/guide { Guide }
import ./rules/report
import ./rules/survey
import ./rules/traits { Season }
import ./rules/unmarked
import ./saving

var history = undo.History<Guide>.new(max_steps: 200)

// Undo would erase another tab's work, so it's forgotten when that tab saves.
live saved = saving.slots(on.outside_edit: @history.clear(), on.change: printing.drop_stale_ticks())

pub live guide: Guide = @saved.guide
pub live is_unreadable = @saved.is_unreadable
pub live season: Season = @saved.season
pub live branches = survey.branches(@guide, @season)
pub live starts_out_of_season = @branches[0].status == :out_of_season
pub live results = report.of(@branches, @guide.species, @season)
pub live blank_warnings = blanks.warnings(@branches, @season)
pub live marked = @guide.traits.filter(trait => trait.may_be_missing and trait.is_visible(@season))
pub live unnamed_without_marked = unmarked.unnamed(@scored_key, @guide.species)

// The third score is for the chosen season alone. What goes on paper is `printing.key`, whose
// backups may differ.
pub live scored_key = couplets.of(@branches, @guide.traits, @season)

pub fn unread_text() -> Text? { @saved.unread_text() }

pub fn choose_season(chosen: Season) { @saved.set_season(chosen) }

// Changes the guide and saves it, as one step for Undo. If `make_change` fails, nothing changes.
pub fn change<E>(make_change: fn(edit Guide) fails E) fails E {
  var changed = newest()
  make_change(edit changed)
  if changed == @guide { return }
  @history.record(@guide)
  save(changed)
}

// A tab that the browser had frozen may have missed another's saves.
fn newest() -> Guide {
  @saved.read_again()
  @guide
}

// The edits are proved to keep this, but a handler can make any change. It's better to lose that
// one change than to save a guide that the next visit can't read.
fn save(changed: Guide) {
  require changed.holds_together()

  @saved.set_guide(changed)
}

pub live can_undo = @history.can_undo()
pub live can_redo = @history.can_redo()

pub fn undo_step() {
  var restored = newest()
  if @history.undo(edit restored) { restore(restored) }
}

pub fn redo_step() {
  var restored = newest()
  if @history.redo(edit restored) { restore(restored) }
}

// If the step changed another season's outline, this turns to that season, so that it's seen.
fn restore(restored: Guide) {
  if restored.season_changed_from(@guide) is some(changed) { choose_season(changed) }
  save(restored)
}
