// Generated guides of any shape, and a slow model of what a visitor finds with one.
import random { Rng }
import ./arrange
import ./couplets { Couplet }
import ./fixtures { trait_of }
import ./flow { Question, Side }
import ./guide { Guide }
import ./outline { Outline, Route }
import ./species { Abundance, Species }
import ./survey
import ./traits { Season, State, Trait, max_states }

pub type TraitCount = Int where 1 <= it <= 5
pub type SpeciesCount = Int where 0 <= it <= 9
pub type QuestionCount = Int where 0 <= it <= 14
pub type TraitBits = Int where 0 <= it < 32

// A guide's sizes, which shrink when a test fails, and a seed for the rest of it. High ids are
// among the last hundred that a file may have. `marked` has a bit for each trait that may be
// missing.
pub data Plan {
  seed: u64,
  traits: TraitCount,
  species: SpeciesCount,
  questions: QuestionCount,
  has_high_ids: Bool,
  marked: TraitBits = 0,
}

// Each trait has its own states and seasons, and each season has its own outline.
pub fn park(plan: Plan) -> Guide {
  var rng = random.new(plan.seed)
  var ids = List.filled_by(100, at => if plan.has_high_ids { (1 << 40) - at } else { at + 1 })
  rng.shuffle(edit ids)
  traits = List.filled_by(plan.traits, at => Trait {
    ..draw_trait(edit rng, at, ids[at * 10..]),
    may_be_missing: (plan.marked >> at) & 1 == 1,
  })

  species = List.filled_by(plan.species, at => Species {
    id: ids[50 + at],
    name: "Tree {at}",
    abundance: Abundance.all[rng.below(Abundance.all.size)],
    recorded: traits.flat_map(trait => draw_record(edit rng, trait)),
  })

  var outlines = Map<Season, Outline>()
  for season in Season.all {
    outlines[season] = draw_outline(edit rng, traits, plan.questions)
  }

  Guide { title: "A park", traits, species, outlines }
}

fn draw_trait(edit rng: Rng, number: Int, ids: [Int]) -> Trait {
  count = 2 + rng.below(if rng.chance(0.5) { 3 } else { max_states - 1 })
  Trait {
    id: ids[0],
    name: "Trait {number}",
    states: List.filled_by(count, at => State { id: ids[1 + at], label: "form {at}" }),
    seasons: Season.all.filter(_ => rng.chance(0.75)),
  }
}

// A trait is as likely to be variable as to have one state, and is sometimes unknown.
fn draw_record(edit rng: Rng, trait: Trait) -> List<Int> {
  match rng.below(7) {
    0 => []
    1..=3 => rng.sample(trait.state_ids(), 1)
    else => draw_states(edit rng, trait)
  }
}

pub fn draw_states(edit rng: Rng, trait: Trait) -> List<Int> {
  trait.state_ids().filter(_ => rng.chance(0.5))
}

fn draw_outline(edit rng: Rng, traits: [Trait], size: Int) -> Outline {
  var outline = Outline {}
  var open: List<Route> = [[]]
  for _ in 0..size {
    at = open.remove(rng.below(open.size))
    trait = traits[rng.below(traits.size)]
    outline.questions[at] = Question { trait_id: trait.id, first: draw_states(edit rng, trait) }
    open.extend([at + [Side.a], at + [Side.b]])
  }

  outline
}

pub type FamilySize = Int where 1 <= it <= 32

// A park of conifers and broadleaves, with a finished summer key that starts with Foliage. Each
// family is told apart by five traits that don't apply to the other, so a key that didn't start
// that way would need far more questions.
pub fn two_families(conifers: FamilySize, broadleaves: FamilySize) -> Guide {
  forms = ["form 0", "form 1"]
  var guide = Guide {
    title: "A mixed wood",
    traits: [trait_of(100, "Foliage", forms)],
    species: [],
  }

  foliage = guide.traits[0].state_ids()
  for family, (name, size) in [("Conifer", conifers), ("Broadleaf", broadleaves)] {
    own = List.filled_by(
      5,
      at => trait_of(200 + family * 100 + at * 10, "{name} trait {at}", forms),
    )
    guide.traits.extend(own)
    for number in 0..size {
      recorded = List.filled_by(5, at => own[at].states[(number >> at) & 1].id) + [foliage[family]]
      guide.species.push(Species { id: guide.species.size + 1, name: "{name} {number}", recorded })
    }
  }

  with_outline(guide, :summer, arrange.rebuild(guide, :summer))
}

// The same trees with no Foliage to part the families, and no question yet.
pub fn mingled_families(conifers: FamilySize, broadleaves: FamilySize) -> Guide {
  var guide = two_families(conifers, broadleaves)
  foliage = guide.traits.remove(0).state_ids()
  for edit species in guide.species { species.recorded.retain(state => not foliage.has(state)) }

  guide.outlines.clear()
  guide
}

pub fn with_outline(guide: Guide, season: Season, outline: Outline) -> Guide {
  var changed = guide
  changed.outlines[season] = outline
  changed
}

pub fn key_of(guide: Guide, season: Season) -> List<Couplet> {
  couplets.of(survey.branches(guide, season), guide.traits, season)
}

// The states that a species' trees may show. The model uses none of the rules' own functions.
pub fn possible(species: Species, trait: Trait) -> List<Int> {
  all = trait.states.map(state => state.id)
  known = all.filter(state => species.recorded.has(state))
  if known.is_empty() { all } else { known }
}

pub fn is_dependable(trait: Trait, season: Season, here: [Species]) -> Bool {
  is_recorded = here.all(species => trait.states.any(state => species.recorded.has(state.id)))
  is_recorded and trait.seasons.has(season) and not trait.may_be_missing
}

// A real tree, with the one state that it shows of each trait.
pub data Tree { species: Species, shown: List<Int> }

// Returns a dozen trees of each species.
pub fn trees(guide: Guide, seed: u64) -> List<Tree> {
  var rng = random.stream(seed, 1)
  guide.species.flat_map(species => List.filled_by(12, _ => Tree {
    species,
    shown: guide.traits.flat_map(trait => rng.sample(possible(species, trait), 1)),
  }))
}

// Where a tree's answers lead, and the species that have some tree which would get there too.
pub data Arrival { route: Route, species: List<Species> }

// The model: answers the outline's questions, for as long as they're in season. Answers about
// the trait `ignoring` are followed, but rule no species out.
pub fn walk(guide: Guide, season: Season, tree: Tree, ignoring: Int? = none) -> Arrival {
  var route: Route = []
  var ruled_out = List<Int>()
  while guide.outlines.get(season)?.questions.get(route) is some(question) {
    trait = guide.traits.filter(it => it.id == question.trait_id)[0]
    if not trait.seasons.has(season) { break }
    is_first = trait.states.any(state => tree.shown.has(state.id) and question.first.has(state.id))
    for state in trait.states {
      if question.first.has(state.id) != is_first and trait.id != ignoring {
        ruled_out.push(state.id)
      }
    }

    route.push(if is_first { :a } else { :b })
  }

  species = guide.species.filter(species => {
    guide.traits.all(trait => possible(species, trait).any(state => not ruled_out.has(state)))
  })

  Arrival { route, species }
}
