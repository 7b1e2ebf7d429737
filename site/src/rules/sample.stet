// The park that the page opens with: eighteen trees of a wood in New England, and a summer key
// that's partly written.
import ./flow { Question, Side }
import ./guide { Guide }
import ./outline { Outline }
import ./species { Abundance, Sketch, Species }
import ./traits { Season, State, Trait }

pub const park = Guide {
  title: "Trees of Hollow Brook Park",
  traits: park_traits,
  species: park_species,
  outlines: Map.of_pairs([(Season.summer, summer_outline)]),
}

const all_year: List<Season> = [:spring, :summer, :autumn, :winter]
const in_leaf: List<Season> = [:spring, :summer, :autumn]

const park_traits: List<Trait> = [
  trait_of(
    1,
    "Foliage",
    all_year,
    ["evergreen", "broad and deciduous"],
    "If the tree is bare, it's deciduous.",
  ),
  trait_of(
    2,
    "Needles",
    all_year,
    ["in fives", "in pairs", "single", "scale-like"],
    "Count the needles that grow from one point.",
  ),
  trait_of(
    3,
    "Twigs",
    all_year,
    ["opposite", "alternate"],
    "Opposite ones face each other in pairs.",
  ),
  trait_of(
    4,
    "Leaves",
    in_leaf,
    ["lobed", "unlobed", "made of leaflets"],
    "A whole leaf has a bud at the foot of its stalk.",
  ),
  trait_of(5, "Leaf edges", in_leaf, ["untoothed", "toothed", "bristle-tipped"], ""),
  trait_of(
    6,
    "Bark",
    all_year,
    ["smooth", "papery", "shaggy", "furrowed", "scaly"],
    "Look at the trunk of a grown tree.",
  ),
  trait_of(
    7,
    "Fruit",
    [:summer, :autumn],
    ["an acorn", "a husked nut", "winged", "fleshy", "cone-like"],
    "Look on the ground too.",
    may_be_missing: true,
  ),
  trait_of(
    8,
    "Scratched twig",
    all_year,
    ["fragrant", "bitter-smelling", "scentless"],
    "Use a twig that has just fallen.",
    may_be_missing: true,
  ),
  trait_of(
    9,
    "End buds",
    [:autumn, :winter],
    ["pointed", "blunt", "long and thin", "gray and woolly", "onion-shaped", "like a duck's bill"],
    "",
  ),
  trait_of(10, "Autumn color", [:autumn], ["red", "orange", "yellow", "brown", "green"], ""),
  trait_of(
    11,
    "Flowers",
    [:spring],
    ["large and showy", "small and red", "small and pale", "in catkins"],
    "",
    may_be_missing: true,
  ),
]

// Each tree's states are given by their labels.
const park_species: List<Species> = [
  tree(
    1,
    "Sugar maple",
    "Acer saccharum",
    :abundant,
    :maple,
    "Tapped for syrup in March.",
    "broad and deciduous, opposite, lobed, untoothed, furrowed, shaggy, winged, scentless, pointed, orange, yellow, red, small and pale",
  ),
  tree(
    2,
    "Red maple",
    "Acer rubrum",
    :abundant,
    :maple,
    "Something on it is red in every season.",
    "broad and deciduous, opposite, lobed, toothed, smooth, scaly, winged, scentless, blunt, red, yellow, small and red",
  ),
  tree(
    3,
    "Red oak",
    "Quercus rubra",
    :abundant,
    :pointed_oak,
    "Its acorn wears a flat beret.",
    "broad and deciduous, alternate, lobed, bristle-tipped, furrowed, an acorn, scentless, pointed, red, brown, in catkins",
  ),
  tree(
    4,
    "Black oak",
    "Quercus velutina",
    :occasional,
    :pointed_oak,
    "Found on dry ridges.",
    "broad and deciduous, alternate, lobed, bristle-tipped, furrowed, an acorn, scentless, gray and woolly, yellow, brown, in catkins",
  ),
  tree(
    5,
    "White oak",
    "Quercus alba",
    :common,
    :oak,
    "Spreads wide when it grows in the open.",
    "broad and deciduous, alternate, lobed, untoothed, scaly, an acorn, scentless, blunt, red, brown, in catkins",
  ),
  tree(
    6,
    "American beech",
    "Fagus grandifolia",
    :common,
    :toothed,
    "Young trees keep their dead leaves all winter.",
    "broad and deciduous, alternate, unlobed, toothed, smooth, a husked nut, scentless, long and thin, yellow, brown, small and pale",
  ),
  tree(
    7,
    "Paper birch",
    "Betula papyrifera",
    :occasional,
    :heart,
    "Please don't peel its bark.",
    "broad and deciduous, alternate, unlobed, toothed, papery, cone-like, scentless, pointed, yellow, in catkins",
  ),
  tree(
    8,
    "Black birch",
    "Betula lenta",
    :common,
    :toothed,
    "Its twigs smell of wintergreen.",
    "broad and deciduous, alternate, unlobed, toothed, smooth, scaly, cone-like, fragrant, pointed, yellow, in catkins",
  ),
  tree(
    9,
    "Shagbark hickory",
    "Carya ovata",
    :occasional,
    :leaflets,
    "Bats roost under its loose bark.",
    "broad and deciduous, alternate, made of leaflets, toothed, shaggy, a husked nut, scentless, blunt, yellow, in catkins",
  ),
  tree(
    10,
    "White ash",
    "Fraxinus americana",
    :occasional,
    :leaflets,
    "The ridges of its bark make diamonds.",
    "broad and deciduous, opposite, made of leaflets, untoothed, toothed, furrowed, winged, scentless, blunt, yellow, red, small and pale",
  ),
  tree(
    11,
    "Black cherry",
    "Prunus serotina",
    :occasional,
    :oval,
    "Its bark looks like burnt cornflakes.",
    "broad and deciduous, alternate, unlobed, toothed, scaly, fleshy, bitter-smelling, pointed, yellow, orange, small and pale",
  ),
  tree(
    12,
    "Sassafras",
    "Sassafras albidum",
    :rare,
    :mitten,
    "One branch can have leaves of three shapes.",
    "broad and deciduous, alternate, lobed, unlobed, untoothed, furrowed, fleshy, fragrant, blunt, red, orange, yellow, small and pale",
  ),
  tree(
    13,
    "Flowering dogwood",
    "Cornus florida",
    :rare,
    :oval,
    "A small tree at the edge of the wood.",
    "broad and deciduous, opposite, unlobed, untoothed, scaly, fleshy, scentless, onion-shaped, red, large and showy",
  ),
  tree(
    14,
    "Tulip tree",
    "Liriodendron tulipifera",
    :rare,
    :tulip,
    "The tallest tree in the park.",
    "broad and deciduous, alternate, lobed, untoothed, furrowed, winged, like a duck's bill, yellow, large and showy",
  ),
  tree(
    15,
    "White pine",
    "Pinus strobus",
    :abundant,
    :pine,
    "Five needles, for the five letters of “white”.",
    "evergreen, in fives, furrowed, cone-like, fragrant, green",
  ),
  tree(
    16,
    "Red pine",
    "Pinus resinosa",
    :occasional,
    :pine,
    "Planted in rows by the reservoir.",
    "evergreen, in pairs, scaly, cone-like, fragrant, green",
  ),
  tree(
    17,
    "Eastern hemlock",
    "Tsuga canadensis",
    :common,
    :fir,
    "Each needle has two white stripes beneath.",
    "evergreen, single, furrowed, scaly, cone-like, fragrant, green",
  ),
  tree(
    18,
    "Red cedar",
    "Juniperus virginiana",
    :rare,
    :cedar,
    "A juniper, left from when this was pasture.",
    "evergreen, scale-like, shaggy, fleshy, fragrant, green",
  ),
]

const summer_outline = Outline {
  questions: Map.of_pairs([
    question_at("", "evergreen"),
    question_at("a", "in fives"),
    question_at("b", "opposite"),
    question_at("ba", "lobed"),
    question_at("baa", "untoothed"),
    question_at("bb", "lobed"),
    question_at("bba", "bristle-tipped"),
  ]),
}

fn trait_of(
  number: Int,
  name: Str,
  seasons: [Season],
  labels: [Str],
  hint: Str,
  may_be_missing: Bool = false,
) -> Trait {
  id = number * 100
  states = List.filled_by(labels.size, at => State { id: id + at + 1, label: labels[at] })
  Trait { id, name, states, seasons, hint, may_be_missing }
}

fn tree(
  id: Int,
  name: Str,
  latin: Str,
  abundance: Abundance,
  sketch: Sketch,
  note: Str,
  labels: Str,
) -> Species {
  recorded = labels.split(',').list().map(label => find(label.trim()).1)
  Species { id, name, latin, abundance, sketch, note, recorded }
}

fn question_at(letters: Str, label: Str) -> (List<Side>, Question) {
  (trait_id, state) = find(label)
  route = letters.bytes.map(letter => if letter == 'a' { Side.a } else { Side.b })
  (route, Question { trait_id, first: [state] })
}

// Returns the ids of the trait and the state that have this label.
fn find(label: Str) -> (Int, Int) {
  for trait in park_traits {
    if trait.states.first_where(state => state.label == label) is some(state) {
      return (trait.id, state.id)
    }
  }

  panic("no state is called {label}")
}
