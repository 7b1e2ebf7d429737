// A question that has been picked up, by a drag or by its Move button, and not yet put down.
import ./notebook
import ./rules/arrange { Landing }
import ./rules/flow { Side }
import ./rules/outline { Outline, Route }
import ./rules/traits { Season }
import ./workbench

data Lifted { route: Route, season: Season, outline: Outline }

var lifted: Lifted? = none

// A route means another question once the outline has changed, as by Undo, so the move is then off.
pub live held: Route? = match @lifted {
  some(it) if it.season == notebook.season and it.outline == workbench.outline => it.route
  else => none
}

// This keeps a move that's off from coming back with Redo.
task forget_when_off {
  run while @lifted is not none and @held is none

  @lifted = none
}

pub live held_name: Text = workbench.by_id.get(outline.id_of(@held else []))?.asked?.name else ""

pub fn lift(route: [Side]) {
  @lifted = Lifted { route, season: notebook.season, outline: workbench.outline }
}

pub fn cancel() { @lifted = none }

// What would happen if the question were put down here, or none if nothing is held.
pub fn landing_at(route: [Side]) -> Landing? {
  arrange.landing(workbench.outline, try @held, route)
}

pub fn put_down(route: [Side]) {
  from = copy (@held else return)
  cancel()
  if from != route { workbench.move(from, route) }
}
