// All about the selected branch: who's on it, how it stands, and what to ask there.
import icons { Icon }
import ../notebook
import ../rules/advice
import ../rules/couplets
import ../rules/outline
import ../rules/species { Species }
import ../rules/survey { Branch }
import ../rules/words
import ../workbench
import ./leaf { Leaf }
import ./question_tools { QuestionTools }
import ./suggestions { Suggestions }

pub view BranchPanel(branch: Branch) {
  <aside class="panel sheet-of-paper" aria-label="Selected branch">
    <hgroup>
      if branch.trail.last() is some(given) {
        <p>"Branch {workbench.lead_name(branch.route)}"</p>
        <h2>"{given.trait.name} {couplets.wording(branch)}"</h2>
      } else {
        <p>"The start"</p>
        <h2>"Any tree in the park"</h2>
      }
    </hgroup>
    <p class="verdict" data-status={branch.status}>{verdict(branch)}</p>
    if not branch.is_reachable(notebook.season) {
      <p class="note">"Visitors can't get here, since a question above is out of season."</p>
    }
    <ul class="present" class.long={branch.species.size > 8}>
      for species in branch.species { <Present species={species} branch={branch}/> }
    </ul>
    if branch.status == :lookalikes { <Advice branch={branch}/> }
    <Suggestions branch={branch}/>
    <QuestionTools branch={branch} key="{notebook.season.name} {outline.id_of(branch.route)}"/>
  </aside>
}

fn verdict(branch: Branch) -> Text {
  count = branch.species.size
  season = notebook.season.name
  match branch.status {
    :asks => "{count.with_noun("species reaches", "species reach")} this question."
    :out_of_season => "This question can't be answered in {season}, so the printed key stops here."
    :finished => "Finished. Only one species remains."
    :unfinished => "Unfinished. {count} species remain."
    :lookalikes => "Lookalikes. Nothing that's visible in {season} always tells these apart."
    :dead_end => "Dead end. No species could give these answers."
  }
}

// A species on the branch. If it could also have gone another way, this says why.
view Present(species: Species, branch: Branch) {
  <li>
    <Leaf species={species}/>
    {species.name}
    if branch.trail.first_where(given => given.chance(species) < 1.0) is some(given) {
      reason = if species.is_unknown(given.trait) { "unknown" } else { "variable" }
      <small>" {given.trait.name}: {reason}"</small>
    }
  </li>
}

view Advice(branch: Branch) {
  live later = advice.later_traits(notebook.guide.traits, notebook.season, branch)
  live gaps = advice.gaps(notebook.guide.traits, notebook.season, branch.species)

  <ul class="advice">
    for trait in @later {
      seasons = words.listed(trait.seasons.map(season => Text(season.name)), "or")
      <li>
        <Icon name={icons.calendar}/><span><b>{trait.name}</b> " would help in {seasons}."</span>
      </li>
    }
    for gap in @gaps key gap.species.id {
      unknown = words.listed(gap.traits.map(trait => trait.name), "and")
      <li>
        <Icon name={icons.pencil}/>
        <span>"For " <b>{gap.species.name}</b> ", try recording {unknown}."</span>
      </li>
    }
    if @gaps.is_empty() {
      <li><Icon name={icons.lightbulb}/>"A new trait might tell them apart now."</li>
    }
  </ul>
}
