// Finds the questions that are worth asking next at a branch.
import ./flow { Answer, Question, Side }
import ./species { Species }
import ./traits { Season, Trait }

// A question, with the species that would follow each of its answers. It's *decisive* if both
// answers rule out some species. Otherwise it only helps with trees that give one of the answers.
pub data Suggestion {
  trait: Trait,
  question: Question,
  a: List<Species>,
  b: List<Species>,
  is_decisive: Bool,
  unknown_count: Int,
  information: F64,
}

// Returns the best question about each trait that's of any use, with the best of those first.
pub fn suggestions(
  traits: [Trait],
  season: Season,
  here: [Species],
  trail: [Answer],
) -> List<Suggestion> {
  // Nothing that's suggested relies on a trait that's out of season.
  claim every it in result {
    traits.has(it.trait) and it.question.trait_id == it.trait.id and it.trait.seasons.has(season)
  }

  // Each one rules out some species, and neither of its answers is a dead end.
  claim every it in result {
    it.a.size > 0 and it.b.size > 0 and min(it.a.size, it.b.size) < here.size
  }

  claim every it in result {
    it.is_decisive == (it.a.size < here.size and it.b.size < here.size)
  }

  claim every it in result {
    it.a == followers(here, trail, it.trait, it.question.first, :a)
      and it.b == followers(here, trail, it.trait, it.question.first, :b)
  }

  if here.size < 2 { return [] }
  var found = List<Suggestion>()
  for trait in traits {
    if not trait.is_visible(season) { continue }
    (first, information) = best_split(trait, here, trail) else continue
    a = followers(here, trail, trait, first, :a)
    b = followers(here, trail, trait, first, :b)
    if a.is_empty() or b.is_empty() or min(a.size, b.size) >= here.size { continue }
    question = Question { trait_id: trait.id, first }
    is_decisive = max(a.size, b.size) < here.size
    unknown_count = here.count(species => species.is_unknown(trait))
    found.push(Suggestion { trait, question, a, b, is_decisive, unknown_count, information })
  }

  // A trait that's unknown for a species may not apply to it at all, as needles don't to a birch.
  // So those that are known for more of the species come first.
  found.sort_by(it => (not it.is_decisive, it.unknown_count, -in_millionths(it.information)))
  found
}

// Returns those of the species at a branch that would follow one answer to a new question there.
pub fn followers(
  here: [Species],
  trail: [Answer],
  trait: Trait,
  first: [Int],
  side: Side,
) -> List<Species> {
  flow.remaining(here, [flow.answer(trail, trait, first, side)])
}

// A set of a trait's open states, with a bit for each.
type Mask = Int

// A species as the search sees it: the states that it could show, and how often it's met here.
data Candidate { states: Mask, traffic: F64 }

data Split { first: Mask, size_b: Int, information: F64 }

// Tries every way of dividing a trait's open states in two. Returns the states of the best one's
// first answer, and how much that question tells a visitor.
fn best_split(trait: Trait, here: [Species], trail: [Answer]) -> (List<Int>, F64)? {
  open = flow.open_states(trait, trail)
  candidates = here.map(species => Candidate {
    states: mask_of(open, state => species.could_show(trait, state)),
    traffic: flow.traffic(species, trail),
  })

  // Of each split and its mirror image, this keeps the one whose first answer has fewer species,
  // since keys put the shorter branch first.
  splits = List
    .filled_by(1 << open.size, first => first)
    .filter(first => 0 < reach(candidates, first) <= reach(candidates, ~first))
    .map(first => weigh(candidates, first))
  best = try splits.min_by(split => (split.size_b == here.size, -in_millionths(split.information)))
  (states_in(best.first, open), best.information)
}

fn mask_of(states: [Int], is_in: fn(Int) -> Bool) -> Mask {
  var mask = 0
  for at, state in states {
    if is_in(state) { mask |= 1 << at }
  }

  mask
}

fn states_in(mask: Mask, states: [Int]) -> List<Int> {
  var found = List<Int>()
  for at, state in states {
    if mask & (1 << at) != 0 { found.push(state) }
  }

  found
}

// A question's information is the doubt about its answer, less the doubt that would be left even if
// the species were known. It's greatest for one that halves the traffic cleanly, which is what puts
// common trees near the top of the key.
fn weigh(candidates: [Candidate], first: Mask) -> Split {
  var total = 0.0, toward_a = 0.0, noise = 0.0
  for candidate in candidates {
    chance = F64(size_of(candidate.states & first)) / F64(size_of(candidate.states))
    total += candidate.traffic
    toward_a += candidate.traffic * chance
    noise += candidate.traffic * doubt(chance)
  }

  Split {
    first,
    size_b: reach(candidates, ~first),
    information: doubt(toward_a / total) - noise / total,
  }
}

// How many of the species could show one of these states.
fn reach(candidates: [Candidate], states: Mask) -> Int {
  candidates.count(candidate => candidate.states & states != 0)
}

fn size_of(mask: Mask) -> Int { Int(u32(mask).count_ones()) }

// The entropy, in bits, of an answer that has this chance of going one way.
fn doubt(chance: F64) -> F64 {
  if chance <= 0.0 or chance >= 1.0 { return 0.0 }
  -(chance * chance.log2() + (1.0 - chance) * (1.0 - chance).log2())
}

// Scores are rounded before they're compared, so that a tie goes to the earlier trait.
fn in_millionths(bits: F64) -> Int { (bits * 1_000_000.0).round().to_int_clamped(0, 1_000_000) }
