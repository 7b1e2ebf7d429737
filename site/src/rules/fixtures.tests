// A tiny wood for the tests of the rules, small enough to work out by hand.
import ./flow { Question, Side }
import ./guide { Guide }
import ./outline { Outline, Route }
import ./species { Abundance, Species }
import ./traits { Season, State, Trait }

pub const needles = 11
pub const broad = 12
pub const lobed = 21
pub const plain = 22
pub const divided = 23
pub const smooth = 31
pub const rough = 32

pub const foliage = Trait {
  id: 1,
  name: "Foliage",
  states: [State { id: needles, label: "needles" }, State { id: broad, label: "broad" }],
  seasons: [:spring, :summer, :autumn, :winter],
}

pub const leaves = Trait {
  id: 2,
  name: "Leaves",
  states: [
    State { id: lobed, label: "lobed" },
    State { id: plain, label: "plain" },
    State { id: divided, label: "divided" },
  ],
  seasons: [:summer],
}

pub const bark = Trait {
  id: 3,
  name: "Bark",
  states: [State { id: smooth, label: "smooth" }, State { id: rough, label: "rough" }],
  seasons: [:spring, :summer, :autumn, :winter],
}

// The pine's leaves are unknown, and the sassafras's are variable.
pub const pine = Species { id: 101, name: "Pine", abundance: :common, marks: [needles, rough] }
pub const oak = Species { id: 102, name: "Oak", abundance: :abundant, marks: [broad, lobed, rough] }

pub const beech = Species {
  id: 103,
  name: "Beech",
  abundance: :occasional,
  marks: [broad, plain, smooth],
}

pub const sassafras = Species {
  id: 104,
  name: "Sassafras",
  abundance: :rare,
  marks: [broad, lobed, plain, rough],
}

pub const trees: List<Species> = [pine, oak, beech, sassafras]

pub fn names(species: [Species]) -> List<Text> { species.map(one => one.name) }

const state_ids: List<Int> = [needles, broad, lobed, plain, divided, smooth, rough]

// What a generated test says of one species. `marks` has a bit for each state above.
pub data Recorded { marks: u8, abundance: Abundance }

pub fn states_in(bits: u8) -> List<Int> {
  List
    .filled_by(state_ids.size, at => at)
    .filter(at => (bits >> at) & 1 == 1)
    .map(at => state_ids[at])
}

pub fn species_from(recorded: [Recorded]) -> List<Species> {
  List.filled_by(recorded.size, at => Species {
    id: 100 + at,
    name: "Tree {at}",
    abundance: recorded[at].abundance,
    marks: states_in(recorded[at].marks),
  })
}

// Reads a route such as "ab".
pub fn route(letters: Str) -> Route {
  letters.bytes.map(letter => if letter == 'a' { Side.a } else { Side.b })
}

// Builds an outline from each question's route, its trait, and the one state of its first answer.
pub fn outline_of(questions: [(Str, Trait, Int)]) -> Outline {
  Outline {
    questions: Map.of(
      questions,
      ((at, trait, state)) => (route(at), Question { trait_id: trait.id, first: [state] }),
    ),
  }
}

// The wood, with the same outline in every season.
pub fn wood(questions: [(Str, Trait, Int)]) -> Guide {
  outlines = Map.of(Season.all, season => (season, outline_of(questions)))
  Guide { title: "The wood", traits: [foliage, leaves, bark], species: trees, outlines }
}

// A generated question, and which of the open branches it goes on.
pub data Growth { branch: u8, trait: u8, first: u8 }

// The wood's traits, with generated species, and one generated outline for every season.
pub fn grown(recorded: [Recorded], growth: [Growth]) -> Guide {
  var guide = Guide { ..wood([]), species: species_from(recorded) }
  var outline = Outline {}
  var open: List<Route> = [[]]
  for step in growth[..min(growth.size, 12)] {
    at = open.remove(Int(step.branch) % open.size)
    trait_id = guide.traits[Int(step.trait) % 3].id
    outline.questions[at] = Question { trait_id, first: states_in(step.first) }
    open.extend([at + [Side.a], at + [Side.b]])
  }

  guide.outlines = Map.of(Season.all, season => (season, outline))
  guide
}

// Every tree that could stand in the wood, as the state that it shows of each trait.
pub fn every_tree() -> List<List<Int>> {
  var found = List<List<Int>>()
  for one in foliage.states {
    for two in leaves.states {
      for three in bark.states { found.push([one.id, two.id, three.id]) }
    }
  }

  found
}

// Whether a tree that shows these states agrees with all that's recorded of a species.
pub fn could_be(shown: [Int], species: Species) -> Bool {
  [foliage, leaves, bark].all(trait => {
    known = trait.state_ids().filter(state => species.marks.has(state))
    known.is_empty() or known.any(state => shown.has(state))
  })
}
