// The key that goes on paper, and the ticks under "Also for" that make it serve other seasons too.
import ./notebook
import ./rules/handout
import ./rules/traits { Season }

// The ticks belong to the season that was chosen when they were made. They aren't saved or undone.
var ticks: List<Season> = []
var ticked_in: Season? = none

// The seasons that the heading names.
pub live seasons = handout.seasons(notebook.scored_key, notebook.season, @ticks)

// The outline's numbers, the panel and Try it go by this too. With no ticks it's just the same as
// the scored key, and using that saves choosing every backup a second time, which can be slow.
pub live key = if @ticks.is_empty() {
  notebook.scored_key
} else {
  handout.printed_key(notebook.branches, notebook.guide.traits, notebook.season, @seasons)
}

pub fn set_tick(other: Season, is_ticked: Bool) {
  @ticks.retain(ticked => ticked != other)
  if is_ticked { @ticks.push(other) }
  @ticked_in = notebook.season
}

pub fn clear_ticks() { @ticks = [] }

// This follows each change of the guide or the season, so that going back doesn't restore a tick.
// A task wouldn't do, since it may see only the last of several changes.
pub fn drop_stale_ticks() {
  @ticks = @ticks.filter(
    ticked => @ticked_in == notebook.season and handout.can_tick(notebook.scored_key, ticked)
  )
}
