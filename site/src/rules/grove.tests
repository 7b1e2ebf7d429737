// Three trees whose summer key opens with Fruit, which may be missing.
import ./fixtures { outline_of, trait_of }
import ./guide { Guide }
import ./species { Species }
import ./traits { Season, Trait }

pub const acorn = 11
pub const winged = 12
pub const smooth = 21
pub const furrowed = 22
pub const scaly = 23
pub const opposite = 31
pub const alternate = 32

pub const fruit = Trait { ..trait_of(10, "Fruit", ["acorn", "winged"]), may_be_missing: true }
pub const bark = trait_of(20, "Bark", ["smooth", "furrowed", "scaly"])
pub const twigs = trait_of(30, "Twigs", ["opposite", "alternate"])

// The grove, with other states for the maple or the elm if they're given.
pub fn of(
  maple: [Int] = [winged, smooth, scaly, opposite],
  elm: [Int] = [winged, furrowed, alternate],
) -> Guide {
  Guide {
    title: "The grove",
    traits: [fruit, bark, twigs],
    species: [
      Species { id: 1, name: "Oak", abundance: :abundant, recorded: [acorn, furrowed, alternate] },
      Species { id: 2, name: "Maple", abundance: :common, recorded: maple },
      Species { id: 3, name: "Elm", abundance: :rare, recorded: elm },
    ],
    outlines: Map.of_pairs([
      (Season.summer, outline_of([("", fruit, acorn), ("b", twigs, opposite)])),
    ]),
  }
}
