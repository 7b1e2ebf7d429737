import ./fixtures { bark, beech, foliage, leaves, needles, oak, pine, wood }
import ./guide { Guide }

test "a trait that's out of season is named if it would tell lookalikes apart" {
  guide = Guide { ..wood([]), species: [oak, Species { ..beech, recorded: [fixtures.plain] }] }
  expect later_traits(guide.traits, :winter, survey.branches(guide, :winter)[0]) == [leaves]
  expect later_traits(guide.traits, :summer, survey.branches(guide, :summer)[0]).is_empty()
}

test "a gap is a trait in season that's known of one species here, and not of another" {
  traits = [foliage, leaves, bark]
  expect gaps(traits, :summer, [pine, oak]) == [Gap { species: pine, traits: [leaves] }]
  expect gaps(traits, :winter, [pine, oak]).is_empty()
  expect gaps(traits, :summer, [pine, pine]).is_empty()
}
