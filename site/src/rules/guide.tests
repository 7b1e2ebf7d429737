import ./fixtures { bark, foliage, needles, oak, smooth, wood }
import ./sample
import ./traits { State }

test "a guide reads back as it was saved" { expect read(json.encode(sample.park)) == sample.park }

test "a guide that doesn't hold together isn't read" {
  sound = wood([("", foliage, needles)])
  expect read(json.encode(sound)) == sound
  for damaged in [
    Guide { ..sound, species: [oak, oak] },
    Guide { ..sound, species: [Species { ..oak, id: Int.max_value() }] },
    Guide { ..sound, species: [Species { ..oak, marks: [999] }] },
    Guide { ..sound, species: [], traits: [bark] },
    Guide { ..sound, species: [], traits: [Trait { ..foliage, states: [] }] },
    Guide {
      ..sound,
      species: [],
      traits: [
        Trait { ..foliage, states: List.filled_by(9, at => State { id: 50 + at, label: "{at}" }) },
      ],
    },
    wood([("b", bark, smooth)]),
  ] {
    expect read(json.encode(damaged)) is none
  }

  expect read("") is none and read("[1, 2]") is none
}
