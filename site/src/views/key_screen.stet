// Where the key is written.
import ../notebook
import ../rules/traits { Season }
import ../screens
import ../workbench
import ./branch_panel { BranchPanel }
import ./leaf { Drawing }
import ./outline_bar { OutlineBar }
import ./outline_view { OutlineView }
import ./scoreboard { Scoreboard }

pub view KeyScreen() {
  if notebook.guide.traits.is_empty() or notebook.guide.species.is_empty() {
    <FirstSteps/>
  } else {
    <Bench/>
  }
}

view FirstSteps() {
  <section class="first-steps sheet-of-paper">
    <Drawing sketch={:maple}/>
    <h2>"A key starts with traits and trees"</h2>
    <p>
      "List what visitors can look for, and then the species that they'll find. Questions will be suggested here."
    </p>
    if notebook.guide.traits.is_empty() {
      <button class="primary" on.click={screens.show(:traits)}>"Go to the traits"</button>
    } else {
      <button class="primary" on.click={screens.show(:species)}>"Go to the species"</button>
    }
  </section>
}

view Bench() {
  <div class="bench">
    <Scoreboard/>
    <section class="board sheet-of-paper">
      <OutlineBar/>
      <OutlineView/>
      if workbench.outline.questions.is_empty() { <BareSeason/> }
      <p class="how-to">
        "Pick a row to see its species. Drag a question to move it. With a finger, rest on it briefly first. The dashed ones are suggestions."
      </p>
    </section>
    <BranchPanel branch={workbench.selected}/>
  </div>
}

view BareSeason() {
  <div class="bare">
    <p>"Each season has its own key, and {notebook.season.name}'s has no questions yet."</p>
    for lender in Season.all {
      if notebook.guide.outline(lender).questions.is_empty() { continue }
      <button on.click={workbench.borrow(lender)}>"Start from {lender.name}'s"</button>
    }
  </div>
}
