// The branch that's being worked on, and the changes that can be made to the season's outline.
import widgets/toasts
import ./notebook
import ./printing
import ./rules/arrange { Refusal }
import ./rules/flow { Question, Side }
import ./rules/outline { Outline, Route, id_of, is_within, max_questions }
import ./rules/survey { Branch, Status }
import ./rules/traits { Season }
import ./rules/words

var chosen: Route = []
var traced_id: Int? = none

pub live by_id = Map.of(notebook.branches, branch => (id_of(branch.route), branch))
pub live numbers = Map.of(printing.key, couplet => (couplet.route, couplet.number))

// If the chosen branch has gone, this is the nearest one above it.
pub live selected: Branch = notebook.branches.last_where(branch => is_within(@chosen, branch.route))
  else panic("every route is within the start")

pub live outline = notebook.guide.outline(notebook.season)

pub fn select(route: [Side]) { @chosen = route }

pub fn select_id(id: Str) {
  if @by_id.get(id) is some(branch) { select(branch.route) }
}

// Selects the first branch with this status below the selected one, or else the first of all.
pub fn select_next(status: Status) {
  wanted = notebook.results.ends.filter(end => end.status == status).map(end => id_of(end.route))
  here = id_of(@selected.route)
  select_id(wanted.first_where(id => id > here) else wanted.first() else return)
}

// The species whose ways through the outline are picked out.
pub live traced = notebook.results.outcomes.first_where(outcome => outcome.species.id == @traced_id)

pub fn toggle_trace(id: Int) {
  @traced_id = if @traced_id == id { none } else { id }
}

// Names a branch as the printed key does, such as "3b". One that isn't printed has just its letter.
pub fn lead_name(route: [Side]) -> Text {
  side = route.last() else return "the start"
  number = @numbers.get(route[..route.size - 1]) else return side.name
  "{number}{side.name}"
}

pub fn ask(route: [Side], question: Question) {
  before = copy @outline
  if not rearrange(() => arrange.ask(notebook.guide, notebook.season, route, question)) { return }
  select(route)
  tell_left_out(notebook.season, before.left_out_of(@outline, route))
}

// Changes which states go with each answer, and leaves the questions under it where they are.
pub fn reword(route: [Side], question: Question) {
  rearrange(() => arrange.reword(notebook.guide, notebook.season, route, question))
}

pub fn move(from: [Side], to: [Side]) {
  before = copy @outline
  if not rearrange(() => arrange.move(notebook.guide, notebook.season, from, to)) { return }
  select(to)
  if is_within(from, to) {
    tell_left_out(notebook.season, before.left_out_of(@outline, to))
  }
}

pub fn take_out(route: [Side]) {
  before = copy @outline
  if not rearrange(() => arrange.take_out(notebook.guide, notebook.season, route)) { return }
  tell_left_out(notebook.season, before.left_out_of(@outline, route).filter((at, _) => at != route))
}

// Says which questions a change has dropped, apart from those about a trait that has gone.
pub fn tell_left_out(season: Season, dropped: Map<Route, Question>) {
  names = notebook.guide.traits
    .filter(trait => dropped.any((_, question) => question.trait_id == trait.id))
    .map(trait => trait.name)
  if names.is_empty() { return }
  about = words.listed(names, "and")
  toasts.show(
    "Left out of the {season.name} key: questions about {about}, which don't help there. Undo brings them back.",
    kind: :warning,
    duration: 15s,
  )
}

pub fn clear_from(route: [Side]) {
  rearrange(() => {
    var cleared = copy @outline
    cleared.clear_from(route)
    cleared
  })
}

pub fn finish() {
  rearrange(() => arrange.finish(notebook.guide, notebook.season))
}

pub fn rebuild() {
  rearrange(() => arrange.rebuild(notebook.guide, notebook.season))
}

pub fn borrow(lender: Season) {
  if rearrange(() => arrange.borrow(notebook.guide, notebook.season, lender)) {
    toasts.show("Copied those of {lender.name}'s questions that help in {notebook.season.name}.")
  }
}

// Saves the outline that `make` returns, or says why it was refused and returns false.
fn rearrange(make: fn() -> Outline fails Refusal) -> ignorable Bool {
  notebook.change(guide => guide.outlines[notebook.season] = make()) catch refusal {
    toasts.show(explain(refusal), kind: :warning)
    return false
  }

  true
}

fn explain(refusal: Refusal) -> Text {
  match refusal {
    :no_such_branch => "That branch is no longer in the outline."
    :inside_itself => "A question can't go under itself."
    :too_many_questions =>
      "That would make more than {max_questions} questions, so nothing was changed."
  }
}
