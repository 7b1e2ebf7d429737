// The questions of one season's key, as the naturalist has nested them.
import json { Json }
import ./flow { Question, Side }
import ./proofs/valid

// The answers that lead from the start to a branch.
pub type Route = List<Side>

// Rearranging can multiply questions, so there's a limit. A change that would pass it is refused.
pub const max_questions = 500

// A branch that has a question has two more under it, one for each answer.
pub data Outline is Json { questions: Map<Route, Question> = Map() }

// Whether `route` is `top` itself, or a branch somewhere under it.
pub fn is_within(route: [Side], top: [Side]) -> Bool {
  claim result == starts_with(route, top)

  route.size >= top.size and route[..top.size] == top
}

pub spec fn starts_with(route: [Side], top: [Side]) -> Bool {
  top.size <= route.size and every at, side in top { route[at] == side }
}

// Returns a text that stands for a route, such as "start-a-b". These sort in the outline's order.
pub fn id_of(route: [Side]) -> Text {
  var id = "start"
  for side in route { id.add("-{side.name}") }

  id
}

pub fn Outline.size_from(self, top: [Side]) -> Int {
  @questions.count((route, _) => is_within(route, top))
}

// Returns its questions from `top` down that `after` doesn't ask anywhere from there down.
pub fn Outline.left_out_of(self, after: Outline, top: [Side]) -> Map<Route, Question> {
  kept = after.questions.filter((route, _) => is_within(route, top)).values()
  @questions.filter((route, question) => is_within(route, top) and not kept.has(question))
}

// Removes the question at `top`, and all of those under it.
pub fn Outline.clear_from(edit self, top: [Side]) {
  claim every route, question in old @questions {
    if is_within(route, top) {
      not @questions.has(route)
    } else {
      @questions.get(route) == question
    }
  }

  claim every route, question in @questions { (old @questions).get(route) == question }
  claim @questions.size <= old @questions.size
  claim if valid.is_joined(old self) { valid.is_joined(self) }

  @questions.retain((route, _) => not is_within(route, top))
}

// Exchanges two branches, each with all that's under it. Neither may be inside the other.
pub fn Outline.swap(edit self, one: [Side], other: [Side]) {
  require not is_within(one, other) and not is_within(other, one)
  claim @questions.size <= old @questions.size
  claim every route, question in old @questions {
    @questions.get(place_after_swap(route, one, other)) == question
  }

  claim every route, question in @questions {
    (old @questions).get(place_after_swap(route, one, other)) == question
  }

  // No question is left hanging under a branch that has none.
  claim if valid.is_joined(old self)
      and valid.is_branch(one, old self)
      and valid.is_branch(other, old self) {
    valid.is_joined(self)
  }

  spec before = self
  @questions =
    Map.of_pairs(@questions.map((route, question) => (swapped(route, one, other), question)))
  prove every route, _ in before.questions { @questions.has(place_after_swap(route, one, other)) }
  prove every route, _ in @questions {
    if valid.is_joined(before) and valid.is_branch(one, before) and valid.is_branch(other, before) {
      valid.is_branch(route, self)
    }
  } by {
    prove before.questions.has(place_after_swap(route, one, other))
    if route.size > 0 { swaps_with_its_parent(route, one, other) }
  }
}

// A branch stays under its parent, unless it's one of the two that change places.
proof fn swaps_with_its_parent(route: [Side], one: [Side], other: [Side]) {
  require not starts_with(one, other) and not starts_with(other, one) and route.size > 0

  spec parent = route[..route.size - 1]
  spec moved = place_after_swap(route, one, other)
  claim if route == one or route == other {
    place_after_swap(parent, one, other) == parent
  } else {
    moved.size > 0 and place_after_swap(moved[..moved.size - 1], one, other) == parent
  }
}

// Where a question goes when two branches are exchanged.
pub spec fn place_after_swap(route: [Side], one: [Side], other: [Side]) -> [Side] {
  if starts_with(route, one) { return other + route[one.size..] }
  if starts_with(route, other) { return one + route[other.size..] }
  route
}

fn swapped(route: [Side], one: [Side], other: [Side]) -> Route {
  claim result == place_after_swap(route, one, other)

  if is_within(route, one) { return other + route[one.size..] }
  if is_within(route, other) { return one + route[other.size..] }
  route
}

// Takes every other state out of the questions.
pub fn Outline.keep_states(edit self, states: Set<Int>) {
  claim @questions.size == old @questions.size
  claim every route: Route {
    @questions.get(route)?.trait_id == (old @questions).get(route)?.trait_id
  }

  claim every route, question in old @questions {
    @questions.get(route) is some(kept)
      and every state in states { kept.first.has(state) == question.first.has(state) }
  }

  for _, edit question in @questions { question.first.retain(state => states.has(state)) }
}

// Returns the route of the highest question about a trait.
pub fn Outline.first_about(self, trait_id: Int) -> Route? {
  claim (result is none) == every _, question in @questions { question.trait_id != trait_id }

  @questions
    .filter((_, question) => question.trait_id == trait_id)
    .keys()
    .min_by(route => route.size)
}
