// The numbered key for the chosen season, as it goes on paper.
import icons { Icon }
import unicode
import ../notebook
import ../printing
import ../rules/blanks
import ../rules/couplets { Couplet, Lead }
import ../rules/handout
import ../rules/outline
import ../rules/traits { Season }
import ./leaf { Leaf }
import ./suggestions { alike_warning }

pub view PrintScreen() {
  loose_ends = notebook.results.ends.count(end => end.species.size > 1)

  <div class="print-bar">
    <p>
      if notebook.starts_out_of_season {
        "The first question can't be answered in {notebook.season.name}, so the key is empty."
      } else if printing.key.is_empty() {
        "There are no questions for {notebook.season.name} yet."
      } else if loose_ends > 0 {
        "{loose_ends.with_noun("answer still ends", "answers still end")} with more than one species."
      } else {
        "No answer ends with more than one species."
      }
    </p>
    <button class="primary" on.click={Window.print()}>
      <Icon name={icons.printer}/>"Print the {notebook.season.name} key"
    </button>
  </div>
  if not printing.key.is_empty() { <AlsoFor/> }
  if blanks.summary(notebook.blank_warnings) is some(text) {
    <p class="unrecorded alert warning">{text}</p>
  }
  for couplet in printing.key {
    if couplet.shared_phrase() is some(phrase) {
      <Alike number={couplet.number} asking="{couplet.trait.name}?" phrase={phrase}/>
    }
    if couplet.backup is some(instead) and instead.shared_phrase() is some(phrase) {
      <Alike
        number={couplet.number}
        asking="Nothing to see? {instead.trait.name}?"
        phrase={phrase}
      />
    }
  }
  <PrintedKey/>
}

view AlsoFor() {
  <fieldset class="also-for">
    <legend>"Also for"</legend>
    for season in Season.all {
      if season != notebook.season { <Tick season={season}/> }
    }
  </fieldset>
}

view Tick(season: Season) {
  obstacle = handout.obstacle(printing.key, season)

  <div class="tick">
    <label>
      <input
        type="checkbox"
        aria-label="Also for {season.name}"
        aria-describedby="why-not-{season.name}"
        checked={printing.seasons.has(season)}
        disabled={obstacle is not none}
        on.change={printing.set_tick(season, checked)}
      />
      {season.title}
    </label>
    <small id="why-not-{season.name}">
      if obstacle is some(couplet) {
        "Question {couplet.number}, {couplet.trait.name}, can't be answered in {season.name}."
      }
    </small>
  </div>
}

view Alike(number: Int, asking: Str, phrase: Str) {
  <p class="alike alert warning">
    <span><b>"{number}"</b> " {asking} {alike_warning(phrase)}"</span>
  </p>
}

pub view PrintedKey() {
  <article class="handout">
    <header>
      <p class="season">{handout.heading(printing.seasons)}</p>
      <h2>{notebook.guide.title}</h2>
      if not printing.key.is_empty() {
        <p>
          "Start at 1, and choose the line that fits your tree. Follow the numbers until you reach a name."
        </p>
      }
      if printing.key.any(couplet => couplet.trait.may_be_missing) {
        <p>
          "“Try both” means follow each of the two leads, a and b. Drop a path where nothing fits, and keep every name that you reach."
        </p>
      }
    </header>
    <div class="couplets">
      for couplet in printing.key { <CoupletText couplet={couplet}/> }
    </div>
    <h3>"The trees"</h3>
    <ul class="index">
      for species in notebook.guide.species.sorted_by(it => unicode.lower(it.name)) {
        <li>
          <Leaf species={species}/>
          <p>
            <b>{species.name}</b> " "
            <i>{species.latin}</i> <small>" {species.abundance.title}. {species.note}"</small>
          </p>
        </li>
      }
    </ul>
  </article>
}

view CoupletText(couplet: Couplet) {
  // A trait's tip is printed wherever a visitor first meets it.
  live is_met_first = not printing.key.any(other => {
    other.number < couplet.number
      and other.trait.id == couplet.trait.id
      and outline.is_within(couplet.route, other.route)
  })

  <section class="couplet">
    for lead in couplet.leads key lead.side {
      <p class="choice">
        <b class="label">"{couplet.number}{lead.side.name} "</b>
        <span class="wording">"{couplet.trait.name} {lead.wording()} "</span>
        <Destination lead={lead}/>
      </p>
    }
    if @is_met_first and couplet.trait.hint != "" {
      <small class="tip">{couplet.trait.hint}</small>
    }
    if couplet.backup_line() is some(line) { <p class="backup">{line}</p> }
  </section>
}

view Destination(lead: Lead) {
  <span class="destination">
    if lead.goes_to is some(number) {
      "go to " <b>"{number}"</b>
    } else if lead.species.is_empty() {
      <i>"not in this key"</i>
    } else {
      <b>{lead.names()}</b>
      if lead.species.size == 1 { <Leaf species={lead.species[0]}/> }
    }
  </span>
}
