import ./fixtures { bark, beech, broad, foliage, leaves, needles, oak, smooth, wood }
import ./parks { Plan }
import ./sample
import ./traits { State }

test "a guide reads back as it was saved" { expect read(json.encode(sample.park)) == sample.park }

test "a guide that doesn't hold together isn't read" {
  sound = wood([("", foliage, needles)])
  expect read(json.encode(sound)) == sound
  for damaged in [
    Guide { ..sound, species: [oak, oak] },
    Guide { ..sound, species: [oak, Species { ..beech, id: oak.id }] },
    Guide { ..sound, species: [Species { ..oak, id: needles }] },
    Guide { ..sound, species: [Species { ..oak, id: 0 }] },
    Guide { ..sound, species: [Species { ..oak, id: Int.max_value() }] },
    Guide { ..sound, species: [Species { ..oak, recorded: [999] }] },
    Guide { ..sound, species: [], traits: [bark] },
    Guide { ..sound, species: [], traits: [Trait { ..foliage, states: [] }] },
    Guide {
      ..sound,
      species: [],
      traits: [
        Trait { ..foliage, states: List.filled_by(9, at => State { id: 50 + at, label: "{at}" }) },
      ],
    },
    wood([("b", bark, smooth)]),
  ] {
    expect read(json.encode(damaged)) is none
  }

  expect read("") is none and read("[1, 2]") is none
}

test "a guide of any shape reads back as it was saved" (plan: Plan) {
  expect read(json.encode(parks.park(plan))) == parks.park(plan)
}

// Copies of the wood in which two species, two traits or two states have these names.
fn renamed(one: Str, other: Str) -> List<Guide> {
  sound = wood([("", foliage, needles)])
  states: List<State> = [State { id: needles, label: one }, State { id: broad, label: other }]
  [
    Guide { ..sound, species: [Species { ..oak, name: one }, Species { ..beech, name: other }] },
    Guide {
      ..sound,
      traits: [Trait { ..foliage, name: one }, leaves, Trait { ..bark, name: other }],
    },
    Guide { ..sound, traits: [Trait { ..foliage, states }, leaves, bark] },
  ]
}

test "a guide isn't read if a form would refuse one of its names or labels" {
  for (one, other) in [
    ("", "red"),
    ("red", " \u{a0}"),
    ("red", "red"),
    ("Red", " red "),
    ("caf\u{e9}", "cafe\u{301}"),
  ] {
    for guide in renamed(one, other) { expect read(json.encode(guide)) is none }
  }

  expect read(json.encode(Guide { ..wood([]), title: " " })) is none
}

test "names that a form would accept are read, even if another trait has the same label" {
  for guide in renamed("smooth", "Oak") { expect read(json.encode(guide)) == guide }
}
