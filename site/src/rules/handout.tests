import ./backup_model
import ./grove
import ./guide { Guide }
import ./parks { Plan, key_of }
import ./sample

test "the heading names one, two or three seasons, or the whole year" {
  expect heading([:winter]) == "A key for winter"
  expect heading([:summer, :autumn]) == "A key for summer and autumn"
  expect heading([:spring, :summer, :autumn]) == "A key for spring, summer and autumn"
  expect heading(Season.all) == "A key for all year"
}

test "the sample's summer key serves spring and autumn, but its leaves rule out winter" {
  key = key_of(sample.park, :summer)
  expect Season.all.map(season => obstacle(key, season)?.number) == [none, none, none, some(4)]
  expect seasons(key, :summer, []) == [:summer]
  expect seasons(key, :summer, [:winter, :autumn, :spring]) == [:spring, :summer, :autumn]
}

test "an empty key serves no other season" {
  expect seasons(key_of(sample.park, :winter), :winter, Season.all) == [:winter]
}

fn first_backup(guide: Guide, served: [Season]) -> Text? {
  printed_key(survey.branches(guide, :summer), guide.traits, :summer, served)[0].backup_line()
}

test "a backup that can't be seen in one of the seasons gives way to the next best, or to none" {
  var guide = grove.of()
  guide.traits[1].seasons = [:summer, :autumn]
  guide.traits[2].seasons = [:spring, :summer]
  expect first_backup(guide, [:summer, :autumn])
    == "Nothing to see? Bark smooth or scaly: 1b; furrowed: try both."
  expect first_backup(guide, [:spring, :summer])
    == "Nothing to see? Twigs opposite: 1b; alternate: try both."
  expect first_backup(guide, [:spring, :summer, :autumn]) == "Nothing to see? Try both."
}

test "ticks change only the backups, which are the slow model's without the traits that don't last" (
  plan: Plan,
  ticks: List<Season>,
) {
  guide = parks.park(plan)
  for chosen in Season.all {
    own = key_of(guide, chosen)
    served = seasons(own, chosen, ticks)
    key = printed_key(survey.branches(guide, chosen), guide.traits, chosen, served)
    expect key.map(it => Couplet { ..it, backup: none })
      == own.map(it => Couplet { ..it, backup: none })
    if served == [chosen] { expect key == own }

    var bare = copy guide
    for edit trait in bare.traits {
      if served.any(season => not trait.seasons.has(season)) { trait.seasons = [] }
    }

    for couplet in key {
      expect couplet.backup_line()
        == backup_model.line_at(bare, chosen, couplet.route, couplet.number)
    }
  }
}
