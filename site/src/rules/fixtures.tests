// A tiny wood for the tests of the rules, small enough to work out by hand.
import ./flow { Question, Side }
import ./guide { Guide }
import ./outline { Outline, Route }
import ./species { Species }
import ./traits { Season, State, Trait }

pub const needles = 11
pub const broad = 12
pub const lobed = 21
pub const plain = 22
pub const divided = 23
pub const smooth = 31
pub const rough = 32

pub const foliage = Trait {
  id: 1,
  name: "Foliage",
  states: [State { id: needles, label: "needles" }, State { id: broad, label: "broad" }],
  seasons: [:spring, :summer, :autumn, :winter],
}

pub const leaves = Trait {
  id: 2,
  name: "Leaves",
  states: [
    State { id: lobed, label: "lobed" },
    State { id: plain, label: "plain" },
    State { id: divided, label: "divided" },
  ],
  seasons: [:summer],
}

pub const bark = Trait {
  id: 3,
  name: "Bark",
  states: [State { id: smooth, label: "smooth" }, State { id: rough, label: "rough" }],
  seasons: [:spring, :summer, :autumn, :winter],
}

// The pine's leaves are unknown, and the sassafras's are variable.
pub const pine = Species { id: 101, name: "Pine", abundance: :common, recorded: [needles, rough] }

pub const oak = Species {
  id: 102,
  name: "Oak",
  abundance: :abundant,
  recorded: [broad, lobed, rough],
}

pub const beech = Species {
  id: 103,
  name: "Beech",
  abundance: :occasional,
  recorded: [broad, plain, smooth],
}

pub const sassafras = Species {
  id: 104,
  name: "Sassafras",
  abundance: :rare,
  recorded: [broad, lobed, plain, rough],
}

pub const trees: List<Species> = [pine, oak, beech, sassafras]

pub fn names(species: [Species]) -> List<Text> { species.map(one => one.name) }

// A trait that can be seen all year. Its states have the ids that follow its own.
pub fn trait_of(id: Int, name: Str, labels: [Str]) -> Trait {
  states = List.filled_by(labels.size, at => State { id: id + at + 1, label: labels[at] })
  Trait { id, name, states, seasons: Season.all }
}

// Reads a route such as "ab".
pub fn route(letters: Str) -> Route {
  letters.bytes.map(letter => if letter == 'a' { Side.a } else { Side.b })
}

// Builds an outline from each question's route, its trait, and the one state of its first answer.
pub fn outline_of(questions: [(Str, Trait, Int)]) -> Outline {
  Outline {
    questions: Map.of(
      questions,
      ((at, trait, state)) => (route(at), Question { trait_id: trait.id, first: [state] }),
    ),
  }
}

// The sample's file, as it was saved before traits could be marked.
pub const older_sample: [u8] = embed "older_sample.json"

// The wood, with the same outline in every season.
pub fn wood(questions: [(Str, Trait, Int)]) -> Guide {
  outlines = Map.of(Season.all, season => (season, outline_of(questions)))
  Guide { title: "The wood", traits: [foliage, leaves, bark], species: trees, outlines }
}
