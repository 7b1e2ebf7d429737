// The top of the page: the guide's title, the season, and the buttons for the whole guide.
import icons { Icon }
import ../notebook
import ../rules/traits { Season }
import ./guide_dialog { GuideDialog }

pub view Masthead() {
  var is_open = false

  <header class="masthead">
    <hgroup><p>"Trailside identification key"</p><h1>{notebook.guide.title}</h1></hgroup>
    <div class="segmented seasons" role="group" aria-label="Season">
      for season in Season.all {
        <button aria-pressed={season == notebook.season} on.click={notebook.choose_season(season)}>
          <SeasonIcon season={season}/>{season.title}
        </button>
      }
    </div>
    <div class="tools">
      <HistoryButtons/>
      <button class="ghost" on.click={@is_open = true}>
        <Icon name={icons.book_open}/>"Guide"
      </button>
    </div>
  </header>
  if @is_open { <GuideDialog on.close={@is_open = false}/> }
}

pub view SeasonIcon(season: Season) {
  match season {
    :spring => <Icon name={icons.flower_2}/>
    :summer => <Icon name={icons.sun}/>
    :autumn => <Icon name={icons.leaf}/>
    :winter => <Icon name={icons.snowflake}/>
  }
}

view HistoryButtons() {
  <button
    class="ghost icon"
    aria-label="Undo"
    data-tip="Undo"
    disabled={not notebook.can_undo}
    on.click={notebook.undo_step()}
  >
    <Icon name={icons.undo_2}/>
  </button>
  <button
    class="ghost icon"
    aria-label="Redo"
    data-tip="Redo"
    disabled={not notebook.can_redo}
    on.click={notebook.redo_step()}
  >
    <Icon name={icons.redo_2}/>
  </button>
}
