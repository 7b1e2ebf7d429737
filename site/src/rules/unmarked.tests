import ./arrange
import ./backup_model
import ./fixtures { names, outline_of }
import ./grove { acorn, alternate, bark, fruit, furrowed, opposite, scaly, smooth, twigs, winged }
import ./guide { Guide }
import ./parks { Plan }
import ./traits { Season }

fn unnamed_in(guide: Guide) -> List<Text> {
  names(unnamed(parks.key_of(guide, :summer), guide.species))
}

test "a species doesn't count if trying both leads could give another name too" {
  expect unnamed_in(grove.of()) == ["Oak", "Elm"]
  expect unnamed_in(grove.of(elm: [winged, scaly, alternate])).is_empty()
  var guide = grove.of(elm: [winged, alternate])
  guide.traits[2].toggle_season(:summer)
  expect unnamed_in(guide) == ["Oak", "Maple", "Elm"]
}

test "a tree can't show one state to a backup, and another to a later question" {
  var guide = grove.of(maple: [smooth, alternate], elm: [winged, scaly, alternate])
  guide.species[0].recorded = [acorn, smooth, scaly, opposite]
  guide.species.push(Species { id: 4, name: "Pin oak", recorded: [acorn, furrowed] })
  guide.outlines[:summer] = outline_of([
    ("", fruit, acorn),
    ("a", bark, furrowed),
    ("ab", twigs, opposite),
    ("b", bark, smooth),
    ("bb", twigs, opposite),
  ])

  // Only a scaly oak tries 1b, and only a smooth one could go on from there to the maple.
  expect parks.key_of(guide, :summer)[0].backup_line()
    == "Nothing to see? Bark smooth or furrowed: 1a; scaly: try both."
  expect unnamed_in(guide) == ["Elm"]
}

test "a key with no questions names only a park's one species" {
  guide = parks.with_outline(grove.of(), :summer, outline_of([]))
  expect unnamed_in(guide).size == 3
  expect unnamed_in(Guide { ..guide, species: guide.species[..1] }).is_empty()
}

test "a species counts just when the slow model names each of its trees alone" (
  plan: Plan,
  season: Season,
  is_rebuilt: Bool,
) {
  var guide = parks.park(plan)
  if is_rebuilt { guide.outlines[season] = arrange.rebuild(guide, season) }
  expect unnamed(parks.key_of(guide, season), guide.species)
    == guide.species.filter(it => not backup_model.is_named_without_marked(guide, season, it))
}
