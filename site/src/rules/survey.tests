import ./fixtures { bark, foliage, leaves, lobed, names, needles, smooth, wood }

fn described(guide: Guide, season: Season) -> List<Text> {
  branches(guide, season).map(branch => {
    "{outline.id_of(branch.route)} {branch.status.name}: {names(branch.species).join(" ")}"
  })
}

test "an empty outline is one unfinished branch with every species" {
  expect described(wood([]), :summer) == ["start unfinished: Pine Oak Beech Sassafras"]
}

test "a guide with no species is a dead end" {
  expect described(Guide { ..wood([]), species: [] }, :summer) == ["start dead_end: "]
}

test "species flow down to finished branches, lookalikes and dead ends" {
  guide = wood([("", foliage, needles), ("a", bark, smooth), ("b", bark, smooth)])
  expect described(guide, :summer) == [
    "start asks: Pine Oak Beech Sassafras",
    "start-a asks: Pine",
    "start-a-a dead_end: ",
    "start-a-b finished: Pine",
    "start-b asks: Oak Beech Sassafras",
    "start-b-a finished: Beech",
    "start-b-b lookalikes: Oak Sassafras",
  ]
}

test "a variable species keeps a branch from being finished" {
  guide = wood([("", foliage, needles), ("b", leaves, lobed)])
  expect described(guide, :summer)[3..]
    == ["start-b-a lookalikes: Oak Sassafras", "start-b-b unfinished: Beech Sassafras"]
}

test "a question that can't be answered in the season cuts off what's under it" {
  found = branches(wood([("", foliage, needles), ("b", leaves, lobed)]), :winter)
  expect found[2].status == :out_of_season
  expect found.map(branch => branch.is_reachable(:winter)) == [true, true, true, false, false]
}
