import ./backup_model
import ./fixtures { outline_of }
import ./grove { acorn, alternate, bark, fruit, furrowed, opposite, scaly, smooth, twigs, winged }
import ./guide { Guide }
import ./parks { Plan }
import ./traits { State }

// The backup line of each question in the summer key, or "" where there's none.
fn lines(guide: Guide) -> List<Text> {
  parks.key_of(guide, :summer).map(couplet => couplet.backup_line() else "")
}

test "only a question about a marked trait has a line, and a tie goes to the earlier trait" {
  expect lines(grove.of()) == ["Nothing to see? Bark smooth or scaly: 1b; furrowed: try both.", ""]
  expect lines(Guide { ..grove.of(), traits: [fruit, twigs, bark] })[0]
    == "Nothing to see? Twigs opposite: 1b; alternate: try both."
}

test "the line uses the trait that sends the most visitors to a single lead" {
  elm = [winged, scaly, alternate]
  expect lines(grove.of(elm: elm))[0] == "Nothing to see? Bark furrowed: 1a; smooth or scaly: 1b."
  expect lines(grove.of(maple: [winged, smooth, furrowed, opposite], elm: elm))[0]
    == "Nothing to see? Twigs opposite: 1b; alternate: try both."
}

test "a trait isn't used if it's unknown for a species there, out of season or marked" {
  guide = grove.of(elm: [winged, alternate])
  expect lines(guide)[0] == "Nothing to see? Twigs opposite: 1b; alternate: try both."
  unusable = each(Trait { ..twigs, seasons: [:winter] }, Trait { ..twigs, may_be_missing: true })
  expect lines(Guide { ..guide, traits: [fruit, bark, unusable] })[0] == "Nothing to see? Try both."
}

test "a species that follows both leads lets its states go to a" {
  guide = grove.of(elm: [furrowed, alternate])
  expect parks.key_of(guide, :summer)[0].leads[0].names() == "Oak or Elm"
  expect lines(guide)[0] == "Nothing to see? Bark furrowed: 1a; smooth or scaly: 1b."
}

test "a state that an earlier answer ruled out isn't listed, and nobody is sent from a dead end" {
  questions =
    outline_of([("", bark, smooth), ("b", fruit, acorn), ("a", fruit, acorn), ("aa", fruit, acorn)])
  expect lines(parks.with_outline(grove.of(), :summer, questions)) == [
    "",
    "Nothing to see? Bark smooth: 2b.",
    "Nothing to see? Try both.",
    "Nothing to see? Bark scaly: 4b; furrowed: try both.",
  ]
}

test "a variable species weighs only as much as its trees that get to the question" {
  buds = Trait {
    ..twigs,
    id: 40,
    name: "Buds",
    states: [State { id: 41, label: "red" }, State { id: 42, label: "gray" }],
  }

  var guide = grove.of(maple: [winged, smooth, opposite, alternate, 41], elm: [
    winged,
    furrowed,
    alternate,
    42,
  ])
  guide.traits.push(buds)
  guide.species[0].recorded.push(41)
  guide.species[2].abundance = :common
  guide.outlines[:summer] = outline_of([("", twigs, opposite), ("b", fruit, acorn)])

  // Bark settles the maples and Buds the elms. They're as common, but half the maples took 1a.
  expect lines(guide)[1] == "Nothing to see? Buds gray: 2b; red: try both."
}

test "a tie that rounding would break still goes to the earlier trait" {
  // As floats, 0.1 + 0.2 is more than 0.3.
  expect not sends_more([0.1, 0.2, 0.0], [0.0, 0.0, 0.3], [1.0, 1.0, 1.0])
  expect not sends_more([0.0, 0.0, 0.3], [0.1, 0.2, 0.0], [1.0, 1.0, 1.0])
}

test "a tree that hardly ever gets to a question still decides between two traits" {
  expect sends_more([1.0, 1.0], [1.0, 0.5], [27.0, 1e-20])
}

test "every line is the one that the slow model gives" (plan: Plan, season: Season) {
  guide = parks.park(plan)
  for couplet in parks.key_of(guide, season) {
    expect couplet.backup_line()
      == backup_model.line_at(guide, season, couplet.route, couplet.number)
  }
}
