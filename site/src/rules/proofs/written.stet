// What the naturalist's questions mean, for claims that the key keeps to them. None of this is
// shared with the code that it checks.
import ../flow { Answer, Question, Side }
import ../guide { Guide }
import ../traits { Season, Trait }
import ./specimen { Specimen }

pub spec fn question_at(guide: Guide, season: Season, route: [Side]) -> Question? {
  outline = try guide.outlines.get(season)
  outline.questions.get(route)
}

// The trait that she asks about at a branch.
pub spec fn trait_at(guide: Guide, season: Season, route: [Side]) -> Trait? {
  question = try question_at(guide, season, route)
  guide.traits.first_where(trait => trait.id == question.trait_id)
}

// The answer that she gave to a state, in the question at a branch.
pub spec fn side_for(guide: Guide, season: Season, route: [Side], state: Int) -> Side {
  if question_at(guide, season, route) is some(question) and question.first.has(state) {
    :a
  } else {
    :b
  }
}

// The trail has an answer for each step of the route, to the question that she wrote there.
pub spec fn is_trail_to(guide: Guide, season: Season, route: [Side], trail: [Answer]) -> Bool {
  trail.size == route.size and every depth, given in trail {
    is_answer(guide, season, route[..depth], route[depth], trail[..depth], given)
  }
}

// An answer accepts the states that she put on its side, unless an earlier one ruled them out.
pub spec fn is_answer(
  guide: Guide,
  season: Season,
  route: [Side],
  side: Side,
  earlier: [Answer],
  given: Answer,
) -> Bool {
  trait_at(guide, season, route) == given.trait and every state: Int {
    given.states.has(state)
      == (is_open(given.trait, state, earlier) and side_for(guide, season, route, state) == side)
  }
}

// It's one of the trait's states, and no answer on the trail has ruled it out.
pub spec fn is_open(trait: Trait, state: Int, trail: [Answer]) -> Bool {
  (any it in trait.states { it.id == state })
    and every given in trail { given.trait.id != trait.id or given.states.has(state) }
}

// A visitor with this tree, answering her questions, would go along this route.
pub spec fn takes(tree: Specimen, guide: Guide, season: Season, route: [Side]) -> Bool {
  every depth, side in route {
    trait_at(guide, season, route[..depth]) is some(trait)
      and tree.get(trait.id) is some(shown)
      and side_for(guide, season, route[..depth], shown) == side
  }
}

// Reading down the outline, a branch is before those under it, and answer a is before answer b.
pub spec fn comes_before(one: [Side], other: [Side]) -> Bool {
  any at in 0..=one.size {
    at < other.size
      and one[..at] == other[..at]
      and (at == one.size or (one[at] == :a and other[at] == :b))
  }
}

// A tree gives the answers on a branch's trail just when her questions send it along its route.
pub proof fn trail_matches_route(
  guide: Guide,
  season: Season,
  route: [Side],
  trail: [Answer],
  tree: Specimen,
) {
  require is_trail_to(guide, season, route, trail), specimen.is_complete(tree, guide.traits)
  claim specimen.gives(tree, trail) == takes(tree, guide, season, route)

  if route.is_empty() { return }
  last = route.size - 1
  (above, earlier, given) = (route[..last], trail[..last], trail[last])

  trail_matches_route(guide, season, above, earlier, tree)
}

// Two trails to one branch accept the same states.
pub proof fn trails_agree(
  guide: Guide,
  season: Season,
  route: [Side],
  one: [Answer],
  other: [Answer],
) {
  require is_trail_to(guide, season, route, one) and is_trail_to(guide, season, route, other)
  claim every at, given in one {
    given.trait == other[at].trait
      and every state: Int { given.states.has(state) == other[at].states.has(state) }
  }

  if route.is_empty() { return }
  last = route.size - 1
  trails_agree(guide, season, route[..last], one[..last], other[..last])
}
