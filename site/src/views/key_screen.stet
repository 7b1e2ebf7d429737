// Where the key is written.
import ../workbench
import ./branch_panel { BranchPanel }
import ./outline_view { OutlineView }

pub view KeyScreen() {
  <div class="bench">
    <OutlineView/>
    <BranchPanel branch={workbench.selected}/>
  </div>
}
