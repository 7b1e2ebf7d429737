// A workbench for writing a key to a park's trees.
import ./notebook
import ./rules/traits { Season }
import ./views/outline_view { OutlineView }

view Page() {
  <div class="app season-{notebook.season.name}">
    <header class="masthead">
      <h1>{notebook.guide.title}</h1>
      <div class="segmented seasons" role="group" aria-label="Season">
        for season in Season.all {
          <button
            aria-pressed={season == notebook.season}
            on.click={notebook.choose_season(season)}
          >
            {season.title}
          </button>
        }
      </div>
    </header>
    <main><OutlineView/></main>
  </div>
}
