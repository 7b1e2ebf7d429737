// The top of the page: the guide's title, the season, and Undo.
import icons { Icon }
import ../notebook
import ../rules/traits { Season }

pub view Masthead() {
  <header class="masthead">
    <h1>{notebook.guide.title}</h1>
    <div class="segmented seasons" role="group" aria-label="Season">
      for season in Season.all {
        <button aria-pressed={season == notebook.season} on.click={notebook.choose_season(season)}>
          <SeasonIcon season={season}/>{season.title}
        </button>
      }
    </div>
    <div class="tools"><HistoryButtons/></div>
  </header>
}

pub view SeasonIcon(season: Season) {
  match season {
    :spring => <Icon name={icons.flower_2}/>
    :summer => <Icon name={icons.sun}/>
    :autumn => <Icon name={icons.leaf}/>
    :winter => <Icon name={icons.snowflake}/>
  }
}

view HistoryButtons() {
  <button
    class="ghost icon"
    aria-label="Undo"
    data-tip="Undo"
    disabled={not notebook.can_undo}
    on.click={notebook.undo_step()}
  >
    <Icon name={icons.undo_2}/>
  </button>
  <button
    class="ghost icon"
    aria-label="Redo"
    data-tip="Redo"
    disabled={not notebook.can_redo}
    on.click={notebook.redo_step()}
  >
    <Icon name={icons.redo_2}/>
  </button>
}
