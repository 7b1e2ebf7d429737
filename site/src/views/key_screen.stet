// Where the key is written.
import ../workbench
import ./branch_panel { BranchPanel }
import ./outline_bar { OutlineBar }
import ./outline_view { OutlineView }
import ./scoreboard { Scoreboard }

pub view KeyScreen() {
  <div class="bench">
    <Scoreboard/>
    <section class="board sheet-of-paper">
      <OutlineBar/>
      <OutlineView/>
    </section>
    <BranchPanel branch={workbench.selected}/>
  </div>
}
