import ./fixtures { bark, foliage, leaves, lobed, needles, smooth, wood }
import ./guide { Guide }
import ./parks { Plan }

fn report_on(guide: Guide, season: Season) -> Report {
  of(survey.branches(guide, season), guide.species, season)
}

fn described(report: Report) -> List<Text> {
  report.outcomes.map(it => "{it.species.name} {it.steps.to_fixed(1)} {it.is_named}")
}

test "steps are averaged over a variable species' ways, and weighted by abundance" {
  report =
    report_on(wood([("", foliage, needles), ("b", leaves, lobed), ("bb", bark, smooth)]), :summer)

  // The sassafras has a finished branch of its own, but also shares one with the oak.
  expect described(report)
    == ["Oak 2.0 false", "Pine 1.0 true", "Beech 3.0 true", "Sassafras 2.5 false"]
  expect report.average_steps() == (27.0 * 2.0 + 9.0 * 1.0 + 3.0 * 3.0 + 2.5) / 40.0
  expect report.named_count() == 2
    and report.count(:finished) == 3
    and report.count(:lookalikes) == 1
}

test "nothing under a question that's out of season is counted" {
  report =
    report_on(wood([("", foliage, needles), ("b", leaves, lobed), ("bb", bark, smooth)]), :winter)
  expect report.ends.map(end => end.status) == [:finished, :out_of_season]
  expect report.named_count() == 1 and report.average_steps() == 1.0
}

test "a guide with no species takes no steps" {
  expect report_on(Guide { ..wood([]), species: [] }, :summer).average_steps() == 0.0
}

test "a species that's alone where the key stops short is counted as named" {
  report = report_on(wood([("", foliage, needles), ("a", leaves, lobed)]), :winter)
  expect described(report)[1] == "Pine 1.0 true"
}

test "a species is always named just when the printed key never lists it with another" (
  plan: Plan,
  season: Season,
) {
  guide = parks.park(plan)
  key = parks.key_of(guide, season)
  leads = key.flat_map(couplet => couplet.leads.filter(lead => lead.goes_to is none))
  lists = if key.is_empty() { [guide.species][..] } else { leads.map(lead => lead.species)[..] }
  for it in report_on(guide, season).outcomes {
    expect it.is_named == lists.all(listed => listed.size == 1 or not listed.has(it.species))
  }
}
