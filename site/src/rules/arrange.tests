import ./fixtures { bark, foliage, leaves, lobed, needles, outline_of, route, smooth, wood }
import ./parks { Plan }
import ./survey

const about_bark = Question { trait_id: bark.id, first: [smooth] }

test "a question is asked at an open branch" {
  guide = wood([("", foliage, needles)])
  expect ask(guide, :summer, route("b"), about_bark)
    == outline_of([("", foliage, needles), ("b", bark, smooth)])
  expect ask(guide, :summer, route("bb"), about_bark) fails Refusal.no_such_branch
}

test "a question that's asked first keeps the old ones only where they help" {
  guide = wood([("", foliage, needles), ("b", leaves, lobed)])
  expect ask(guide, :summer, [], about_bark)
    == outline_of([("", bark, smooth), ("b", foliage, needles), ("bb", leaves, lobed)])
}

test "a question that's moved up is asked first, and not again" {
  guide = wood([("", foliage, needles), ("b", bark, smooth)])
  expect move(guide, :summer, route("b"), [])
    == outline_of([("", bark, smooth), ("b", foliage, needles)])
}

test "a question that's moved across takes those under it, and changes places" {
  guide = wood([
    ("", foliage, needles),
    ("a", foliage, needles),
    ("b", bark, smooth),
    ("bb", leaves, lobed),
  ])
  expect move(guide, :summer, route("b"), route("a")) == outline_of([
    ("", foliage, needles),
    ("b", foliage, needles),
    ("a", bark, smooth),
    ("ab", leaves, lobed),
  ])
  expect move(guide, :summer, route("b"), route("aa")) == outline_of([
    ("", foliage, needles),
    ("a", foliage, needles),
    ("aa", bark, smooth),
    ("aab", leaves, lobed),
  ])
}

test "a question can't be moved under itself, or to a branch that isn't there" {
  guide = wood([("", foliage, needles), ("b", bark, smooth)])
  expect move(guide, :summer, route("b"), route("ba")) fails Refusal.inside_itself
  expect move(guide, :summer, route("b"), route("b")) fails Refusal.inside_itself
  expect move(guide, :summer, route("b"), route("aa")) fails Refusal.no_such_branch
  expect move(guide, :summer, route("a"), route("ba")) fails Refusal.no_such_branch
}

test "taking a question out keeps those under it" {
  guide = wood([("", foliage, needles), ("b", bark, smooth), ("bb", leaves, lobed)])
  expect take_out(guide, :summer, route("b"))
    == outline_of([("", foliage, needles), ("b", leaves, lobed)])
}

test "taking a question out keeps those under both of its answers" {
  guide = wood([("", leaves, lobed), ("a", foliage, needles), ("b", bark, smooth)])
  expect take_out(guide, :summer, []) == outline_of([("", foliage, needles), ("b", bark, smooth)])
}

test "an outline that's borrowed for winter loses its questions about leaves" {
  guide = wood([("", foliage, needles), ("b", leaves, lobed), ("bb", bark, smooth)])
  expect borrow(guide, :winter, :summer)
    == outline_of([("", foliage, needles), ("b", bark, smooth)])
}

test "finishing asks the best question until only names and lookalikes are left" {
  expect finish(wood([]), :winter) == outline_of([("", foliage, needles), ("b", bark, smooth)])
}

test "an outline can't grow past its limit" {
  var guide = wood([])
  for depth in 0..max_questions {
    guide.outlines[:summer].questions[List.filled(depth, Side.b)] = about_bark
  }

  expect ask(guide, :summer, route("a"), about_bark) fails Refusal.too_many_questions
}

// Returns the species that are left where a visitor ends up, with a tree that shows these states.
fn left_for(guide: Guide, shown: [Int]) -> List<Species> {
  ends = survey.branches(guide, :summer).filter(branch => {
    branch.asked is none and branch.trail.all(given => given.states.any(state => shown.has(state)))
  })

  expect ends.size == 1
  ends[0].species
}

fn with_outline(guide: Guide, outline: Outline) -> Guide {
  Guide { ..guide, outlines: Map.of_pairs([(Season.summer, outline)]) }
}

test "moving a question up never makes the key less exact for any tree" (
  recorded: List<fixtures.Recorded>,
  growth: List<fixtures.Growth>,
  pick: u8,
  height: u8,
) {
  guide = fixtures.grown(recorded, growth)
  routes = guide.outline(:summer).questions.keys().filter(it => it.size > 0)
  if routes.is_empty() { return }
  from = routes[Int(pick) % routes.size]
  moved = with_outline(guide, move(guide, :summer, from, from[..Int(height) % from.size]))
  for shown in fixtures.every_tree() {
    if not guide.species.any(species => fixtures.could_be(shown, species)) { continue }
    before = left_for(guide, shown)
    expect left_for(moved, shown).all(species => before.has(species))
  }
}

test "moving a question across loses none, and moving it back restores the outline" (
  plan: Plan,
  season: Season,
  pick: u8,
) {
  guide = parks.park(plan)
  found = survey.branches(guide, season)
  to = found[Int(pick) % found.size].route
  for from, question in guide.outline(season).questions {
    if is_within(from, to) or is_within(to, from) { continue }
    moved = parks.with_outline(guide, season, move(guide, season, from, to))
    expect moved.outline(season).questions.get(to) == question
    expect survey.branches(moved, season).size == found.size
    expect move(moved, season, to, from) == guide.outline(season)
  }
}

test "finishing leaves no unfinished branch that a visitor can reach" (plan: Plan, season: Season) {
  guide = parks.park(plan)
  finished = parks.with_outline(guide, season, finish(guide, season))
  expect not survey.branches(finished, season)
    .any(branch => branch.status == :unfinished and branch.is_reachable(season))
}
