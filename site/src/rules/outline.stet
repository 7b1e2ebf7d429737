// The questions of one season's key, as the naturalist has nested them.
import json { Json }
import ./flow { Question, Side }

// The answers that lead from the start to a branch.
pub type Route = List<Side>

// Rearranging can multiply questions, so there's a limit, which is well above what a park needs.
pub const max_questions = 500

// A branch that has a question has two more under it, one for each answer.
pub data Outline is Json { questions: Map<Route, Question> = Map() }

// Whether `route` is `top` itself, or a branch somewhere under it.
pub fn is_within(route: [Side], top: [Side]) -> Bool {
  route.size >= top.size and route[..top.size] == top
}

// Returns a text that stands for a route, such as "start-a-b". These sort in the outline's order.
pub fn id_of(route: [Side]) -> Text {
  var id = "start"
  for side in route { id.add("-{side.name}") }

  id
}

pub fn Outline.size_from(self, top: [Side]) -> Int {
  @questions.count((route, _) => is_within(route, top))
}

// Removes the question at `top`, and all of those under it.
pub fn Outline.clear_from(edit self, top: [Side]) {
  claim every route, question in old @questions {
    if is_within(route, top) {
      not @questions.has(route)
    } else {
      @questions.get(route) == question
    }
  }

  @questions.retain((route, _) => not is_within(route, top))
}

// Exchanges two branches, each with all that's under it. Neither may be inside the other.
pub fn Outline.swap(edit self, one: [Side], other: [Side]) {
  require not is_within(one, other) and not is_within(other, one)

  @questions =
    Map.of_pairs(@questions.map((route, question) => (swapped(route, one, other), question)))
}

fn swapped(route: [Side], one: [Side], other: [Side]) -> Route {
  if is_within(route, one) { return other + route[one.size..] }
  if is_within(route, other) { return one + route[other.size..] }
  route
}

// Returns the route of the highest question about a trait.
pub fn Outline.first_about(self, trait_id: Int) -> Route? {
  @questions
    .filter((_, question) => question.trait_id == trait_id)
    .keys()
    .min_by(route => route.size)
}
