// The guide as it's saved in this browser, the chosen and ticked seasons, and what follows from
// those.
import storage
import extra/undo
import ./rules/blanks
import ./rules/couplets
import ./rules/guide { Guide }
import ./rules/handout
import ./rules/report
import ./rules/sample
import ./rules/survey
import ./rules/traits { Season }
import ./rules/unmarked

var history = undo.History<Guide>.new(max_steps: 200)

// The other seasons that the key of `ticked_in` is also for. They aren't saved or undone.
var ticks: List<Season> = []
var ticked_in: Season? = none

// Undo would erase another tab's work, so it's forgotten when that tab saves.
live saved = storage.slot("guide", sample.park, from_text: guide.read, on.outside_change: {
  @history.clear()
  drop_stale_ticks()
})

live saved_season = storage.slot("season", Season.summer, on.outside_change: drop_stale_ticks())

pub live guide: Guide = @saved.value
pub live is_unreadable = @saved.is_unreadable
pub live season: Season = @saved_season.value
pub live branches = survey.branches(@guide, @season)
pub live starts_out_of_season = @branches[0].status == :out_of_season
pub live results = report.of(@branches, @guide.species, @season)
pub live blank_warnings = blanks.warnings(@branches, @season)
pub live marked = @guide.traits.filter(trait => trait.may_be_missing and trait.is_visible(@season))
pub live unnamed_without_marked = unmarked.unnamed(@own_key, @guide.species)

// The scores are for the chosen season's own key. The one that's printed and tried is `numbered`,
// whose backups may differ, since they have to do for the ticked seasons too.
live own_key = couplets.numbered(@branches, @guide.traits, @season)
pub live served = handout.seasons(@own_key, @season, @ticks)

pub live numbered = if @ticks.is_empty() {
  @own_key
} else {
  handout.numbered(@branches, @guide.traits, @season, @served)
}

// Returns the latest saved text that couldn't be read. The slot sets that aside when it next saves.
pub fn unread_text() -> Text? {
  Storage.get(:local, if @is_unreadable { "guide" } else { "guide.unread" })
}

pub fn choose_season(chosen: Season) {
  @saved_season.set(chosen)
  drop_stale_ticks()
}

pub fn set_tick(other: Season, is_ticked: Bool) {
  @ticks.retain(ticked => ticked != other)
  if is_ticked { @ticks.push(other) }
  @ticked_in = @season
}

// This follows each change of the guide or the season, so that going back doesn't restore a tick.
fn drop_stale_ticks() {
  @ticks = @ticks.filter(ticked => @ticked_in == @season and handout.can_tick(@own_key, ticked))
}

// Puts another guide in this one's place, as one step for Undo.
pub fn open(next: Guide) {
  @ticks = []
  change(it => it = next)
}

// Changes the guide and saves it, as one step for Undo. If `make_change` fails, nothing changes.
pub fn change<E>(make_change: fn(edit Guide) fails E) fails E {
  var changed = newest()
  make_change(edit changed)
  if changed == @guide { return }
  @history.record(@guide)
  save(changed)
}

// A tab that the browser had frozen may have missed another's saves.
fn newest() -> Guide {
  @saved.read_again()
  @guide
}

// The edits are proved to keep this, but a handler can make any change. It's better to lose that
// one change than to save a guide that the next visit can't read.
fn save(changed: Guide) {
  require changed.holds_together()

  @saved.set(changed)
  drop_stale_ticks()
}

pub live can_undo = @history.can_undo()
pub live can_redo = @history.can_redo()

pub fn undo_step() {
  var restored = newest()
  if @history.undo(edit restored) { restore(restored) }
}

pub fn redo_step() {
  var restored = newest()
  if @history.redo(edit restored) { restore(restored) }
}

// If the step changed another season's outline, this turns to that season, so that it's seen.
fn restore(restored: Guide) {
  if restored.season_changed_from(@guide) is some(changed) { choose_season(changed) }
  save(restored)
}
