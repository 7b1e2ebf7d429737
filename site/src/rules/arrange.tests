import ./fixtures {
  bark, divided, foliage, leaves, lobed, needles, outline_of, plain, rough, route, smooth, wood,
}
import ./parks { Plan }
import ./survey

const about_bark = Question { trait_id: bark.id, first: [smooth] }

test "a question is asked at an open branch" {
  guide = wood([("", foliage, needles)])
  expect ask(guide, :summer, route("b"), about_bark)
    == outline_of([("", foliage, needles), ("b", bark, smooth)])
  expect ask(guide, :summer, route("bb"), about_bark) fails Refusal.no_such_branch
}

test "a question that's asked first keeps the old ones only where they help" {
  guide = wood([("", foliage, needles), ("b", leaves, lobed)])
  expect ask(guide, :summer, [], about_bark)
    == outline_of([("", bark, smooth), ("b", foliage, needles), ("bb", leaves, lobed)])
}

test "a question that's moved up is asked first, and not again" {
  guide = wood([("", foliage, needles), ("b", bark, smooth)])
  expect move(guide, :summer, route("b"), [])
    == outline_of([("", bark, smooth), ("b", foliage, needles)])
}

test "a question that's moved across takes those under it, and changes places" {
  guide = wood([
    ("", foliage, needles),
    ("a", foliage, needles),
    ("b", bark, smooth),
    ("bb", leaves, lobed),
  ])
  expect move(guide, :summer, route("b"), route("a")) == outline_of([
    ("", foliage, needles),
    ("b", foliage, needles),
    ("a", bark, smooth),
    ("ab", leaves, lobed),
  ])
  expect move(guide, :summer, route("b"), route("aa")) == outline_of([
    ("", foliage, needles),
    ("a", foliage, needles),
    ("aa", bark, smooth),
    ("aab", leaves, lobed),
  ])
}

test "a question can't be moved under itself, or to a branch that isn't there" {
  guide = wood([("", foliage, needles), ("b", bark, smooth)])
  expect move(guide, :summer, route("b"), route("ba")) fails Refusal.inside_itself
  expect move(guide, :summer, route("b"), route("b")) fails Refusal.inside_itself
  expect move(guide, :summer, route("b"), route("aa")) fails Refusal.no_such_branch
  expect move(guide, :summer, route("a"), route("ba")) fails Refusal.no_such_branch
}

test "taking a question out keeps those under it" {
  guide = wood([("", foliage, needles), ("b", bark, smooth), ("bb", leaves, lobed)])
  expect take_out(guide, :summer, route("b"))
    == outline_of([("", foliage, needles), ("b", leaves, lobed)])
}

test "taking a question out keeps those under both of its answers" {
  guide = wood([("", leaves, lobed), ("a", foliage, needles), ("b", bark, smooth)])
  expect take_out(guide, :summer, []) == outline_of([("", foliage, needles), ("b", bark, smooth)])
}

test "an outline that's borrowed for winter loses its questions about leaves" {
  guide = wood([("", foliage, needles), ("b", leaves, lobed), ("bb", bark, smooth)])
  expect borrow(guide, :winter, :summer)
    == outline_of([("", foliage, needles), ("b", bark, smooth)])
}

test "finishing asks the best question until only names and lookalikes are left" {
  expect finish(wood([]), :winter) == outline_of([("", foliage, needles), ("b", bark, smooth)])
}

test "an outline can't grow past its limit" {
  var guide = wood([])
  for depth in 0..max_questions {
    guide.outlines[:summer].questions[List.filled(depth, Side.b)] = about_bark
  }

  expect ask(guide, :summer, route("a"), about_bark) fails Refusal.too_many_questions
}

test "a question that rules nothing out is kept if a later one about its trait relies on it" {
  // Both trees can have divided leaves. It's only once those are set aside that the rest tell.
  guide = Guide {
    ..wood([("", leaves, divided), ("a", bark, smooth), ("b", leaves, lobed)]),
    species: [
      Species { id: 101, name: "Maple", recorded: [lobed, divided, rough] },
      Species { id: 102, name: "Ash", recorded: [plain, divided, rough] },
    ],
  }

  expect move(guide, :summer, route("a"), [])
    == outline_of([("", bark, smooth), ("b", leaves, divided), ("bb", leaves, lobed)])

  // Once that later question has been moved above it, it divides the species by itself.
  expect move(guide, :summer, route("b"), [])
    == outline_of([("", leaves, lobed), ("b", leaves, divided)])

  // With no later question about leaves, it goes.
  alone =
    parks.with_outline(guide, :summer, outline_of([("", leaves, divided), ("a", bark, smooth)]))
  expect move(alone, :summer, route("a"), []) == outline_of([("", bark, smooth)])
}

test "a question that's out of season and moved to the start empties the printed key" {
  guide = wood([("", foliage, needles), ("b", leaves, lobed)])
  moved = parks.with_outline(guide, :winter, move(guide, :winter, route("b"), []))
  expect parks.key_of(guide, :winter).size == 1
  expect parks.key_of(moved, :winter).is_empty()
}

test "moving a question up leaves no tree more candidates, unless it's out of season" (plan: Plan) {
  set_time_limit(120s)
  guide = parks.park(plan)
  trees = parks.trees(guide, plan.seed)
  for season in Season.all {
    arrivals = trees.map(tree => parks.walk(guide, season, tree))
    for from, question in guide.outline(season).questions {
      is_in_season = guide.traits.any(it => it.id == question.trait_id and it.seasons.has(season))
      for depth in 0..from.size {
        to = from[..depth]
        moved = parks.with_outline(guide, season, move(guide, season, from, to))
        for at, before in arrivals {
          after = parks.walk(moved, season, trees[at])
          if not is_within(before.route, to) {
            expect after == before
          } else if is_in_season {
            expect after.species.all(species => before.species.has(species))
          } else {
            expect after.route == to
          }
        }
      }
    }
  }
}

test "moving a question across loses none, and moving it back restores the outline" (
  plan: Plan,
  season: Season,
  pick: u8,
) {
  guide = parks.park(plan)
  found = survey.branches(guide, season)
  to = found[Int(pick) % found.size].route
  for from, question in guide.outline(season).questions {
    if is_within(from, to) or is_within(to, from) { continue }
    moved = parks.with_outline(guide, season, move(guide, season, from, to))
    expect moved.outline(season).questions.get(to) == question
    expect survey.branches(moved, season).size == found.size
    expect move(moved, season, to, from) == guide.outline(season)
  }
}

test "finishing leaves no unfinished branch that a visitor can reach" (plan: Plan, season: Season) {
  guide = parks.park(plan)
  finished = parks.with_outline(guide, season, finish(guide, season))
  expect not survey.branches(finished, season)
    .any(branch => branch.status == :unfinished and branch.is_reachable(season))
}
