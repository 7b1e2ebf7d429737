// Finds the questions that are worth asking next at a branch.
import ./flow { Answer, Question, Side }
import ./proofs/specimen
import ./proofs/telling {
  are_possible, are_possible_for, can_depend_on, can_tell_apart, could_help, follows, is_left,
  is_taken, never_match, rules_out, tells_apart,
}
import ./proofs/written
import ./species { Species, is_dependable }
import ./traits { Season, Trait }

part proofs/masks

// A question, with the species that would follow each of its answers. It's *decisive* if both
// answers rule out some species. Otherwise it only helps with trees that give one of the answers.
pub data Suggestion {
  trait: Trait,
  question: Question,
  a: List<Species>,
  b: List<Species>,
  is_decisive: Bool,
  is_dependable: Bool,
  unknown_count: Int,
  information: F64,
}

// Returns the best question about each trait that's of any use, with the best of those first.
pub fn suggestions(
  traits: [Trait],
  season: Season,
  here: [Species],
  trail: [Answer],
) -> List<Suggestion> {
  // Nothing that's suggested relies on a trait that's out of season.
  claim every it in result {
    traits.has(it.trait) and it.question.trait_id == it.trait.id and it.trait.seasons.has(season)
  }

  // Each one rules out some species, and neither of its answers is a dead end.
  claim every it in result {
    it.a.size > 0 and it.b.size > 0 and min(it.a.size, it.b.size) < here.size
  }

  claim every it in result {
    it.is_decisive == (it.a.size < here.size and it.b.size < here.size)
  }

  claim every it in result {
    it.a == followers(here, trail, it.trait, it.question.first, :a)
      and it.b == followers(here, trail, it.trait, it.question.first, :b)
  }

  // A question is offered about each trait in season that could ever rule a species out.
  claim if are_possible(here, traits, trail) {
    every trait in traits {
      if trait.seasons.has(season) and could_help(trait, here, trail) {
        any it in result { it.trait == trait }
      }
    }
  }

  // The first is decisive just when some trait in season always tells two of the species apart.
  claim if are_possible(here, traits, trail) {
    (result.size > 0 and result[0].is_decisive) == can_tell_apart(here, traits, season, trail)
  }

  // Decisive questions come first. Among those, and among the rest, dependable traits lead.
  claim every it in result { it.is_dependable == can_depend_on(it.trait, season, here) }
  claim every later in 0..result.size {
    every earlier in 0..later { not outranks(result[later], result[earlier]) }
  }

  if here.size < 2 { return [] }
  var found = List<Suggestion>()
  for at, trait in traits {
    invariant if are_possible(here, traits, trail) {
      every done in traits[..at] {
        if done.seasons.has(season) and could_help(done, here, trail) {
          any it in found { it.trait == done }
        }
      }
    }

    invariant if are_possible(here, traits, trail) {
      (any it in found { it.is_decisive }) == can_tell_apart(here, traits[..at], season, trail)
    }

    if not trait.is_visible(season) { continue }
    if suggestion(trait, season, here, trail) is some(it) { found.push(it) }
  }

  // A trait that's unknown for a species may not apply to it at all, as needles don't to a birch.
  // So after the dependable ones, those that are known for more of the species come first.
  found.sort_by(
    it => (
      not it.is_decisive,
      not it.is_dependable,
      it.unknown_count,
      -in_millionths(it.information),
    )
  )
  found
}

spec fn outranks(one: Suggestion, other: Suggestion) -> Bool {
  if one.is_decisive != other.is_decisive { return one.is_decisive }
  one.is_dependable and not other.is_dependable
}

// Returns the best question about one trait, if any is of use.
fn suggestion(trait: Trait, season: Season, here: [Species], trail: [Answer]) -> Suggestion? {
  claim if are_possible_for(trait, here, trail) and could_help(trait, here, trail) {
    result is not none
  }

  claim if are_possible_for(trait, here, trail) {
    (result is some(it) and it.is_decisive) == tells_apart(trait, here, trail)
  }

  (first, information) = try best_split(trait, here, trail)
  a = followers(here, trail, trait, first, :a)
  b = followers(here, trail, trait, first, :b)
  if a.is_empty() or b.is_empty() or min(a.size, b.size) >= here.size { return none }
  question = Question { trait_id: trait.id, first }
  is_decisive = max(a.size, b.size) < here.size
  unknown_count = here.count(species => species.is_unknown(trait))
  Suggestion {
    trait,
    question,
    a,
    b,
    is_decisive,
    is_dependable: is_dependable(trait, season, here),
    unknown_count,
    information,
  }
}

// Returns those of the species at a branch that would follow one answer to a new question there.
pub fn followers(
  here: [Species],
  trail: [Answer],
  trait: Trait,
  first: [Int],
  side: Side,
) -> List<Species> {
  claim every species: Species {
    result.has(species) == (here.has(species) and follows(species, side, first, trait, trail))
  }

  claim (result.size < here.size) == rules_out(side, first, trait, here, trail)

  given = flow.answer(trail, trait, first, side)
  prove every species in here {
    given.could_match(species) == follows(species, side, first, trait, trail)
  }

  flow.remaining(here, [given])
}

// A set of a trait's open states, with a bit for each.
type Mask = u8

spec fn has_bit(mask: Mask, at: Int) -> Bool { 0 <= at < 8 and (mask >> at) & 1 == 1 }

// A species as the search sees it: the states that it could show, and how often it's met here.
data Candidate { states: Mask, traffic: F64 }

data Split { first: Mask, size_b: Int, information: F64 }

// Tries every way of dividing a trait's open states in two. Returns the states of the best one's
// first answer, and how much that question tells a visitor.
fn best_split(trait: Trait, here: [Species], trail: [Answer]) -> (List<Int>, F64)? {
  claim if are_possible_for(trait, here, trail) {
    if result is some((first, _)) {
      is_taken(:a, first, trait, here, trail)
        and is_taken(:b, first, trait, here, trail)
        and rules_out(:a, first, trait, here, trail)
        and (rules_out(:b, first, trait, here, trail) or not tells_apart(trait, here, trail))
    } else {
      not could_help(trait, here, trail)
    }
  }

  open = flow.open_states(trait, trail)
  candidates = here.map(species => Candidate {
    states: mask_of(open, species, trait),
    traffic: flow.traffic(species, trail),
  })

  proof masks_can_tell(candidates, open, trait, here, trail)
  best = try best_mask(candidates, open.size)
  first = states_in(best.first, open)
  proof mask_divides_alike(best.first, first, candidates, open, trait, here, trail)
  (first, best.information)
}

// Returns the best split of `width` states that rules a species out, and a decisive one if it can.
fn best_mask(candidates: [Candidate], width: Int) -> Split? {
  require 0 <= width <= 8
  claim if result is some(best) { is_of_use(candidates, best.first) }
  claim if every it in candidates { Int(it.states) < 1 << width } {
    every mask: Mask {
      if is_of_use(candidates, mask) {
        result is some(best) and (misses(candidates, ~best.first) or not misses(candidates, ~mask))
      }
    }
  }

  // Of each split and its mirror image, this keeps the one whose first answer has fewer species,
  // since keys put the shorter branch first.
  var splits = List<Split>()
  for number in 0..1 << width {
    invariant every split in splits {
      is_tried(candidates, split.first) and split.size_b == reach(candidates, ~split.first)
    }

    invariant every mask: Mask {
      if Int(mask) < number and is_tried(candidates, mask) {
        any split in splits { split.first == mask }
      }
    }

    first = u8(number)
    size_a = reach(candidates, first)
    if 0 < size_a < candidates.size and size_a <= reach(candidates, ~first) {
      splits.push(weigh(candidates, first))
    }
  }

  prove every mask: Mask { is_tried_or_mirrored(candidates, width, mask) } by {
    mirrors_are_tried(candidates, width, mask)
  }

  prove every mask: Mask {
    (reach(candidates, mask) == candidates.size) == not misses(candidates, mask)
  }

  best =
    try splits.min_by(split => (split.size_b == candidates.size, -in_millionths(split.information)))

  prove every split in splits {
    misses(candidates, ~best.first) or not misses(candidates, ~split.first)
  }

  best
}

spec fn is_of_use(candidates: [Candidate], first: Mask) -> Bool {
  meets(candidates, first) and meets(candidates, ~first) and misses(candidates, first)
}

spec fn meets(candidates: [Candidate], mask: Mask) -> Bool {
  any it in candidates { it.states & mask != 0 }
}

spec fn misses(candidates: [Candidate], mask: Mask) -> Bool {
  any it in candidates { it.states & mask == 0 }
}

// Those of the states that the species could show.
fn mask_of(states: [Int], species: Species, trait: Trait) -> Mask {
  require states.size <= 8
  claim every at in 0..8 {
    has_bit(result, at) == (at < states.size and specimen.may_show(species, trait, states[at]))
  }

  var mask: Mask = 0
  for at, state in states {
    if species.could_show(trait, state) { mask |= 1 << at }
  }

  mask
}

fn states_in(mask: Mask, states: [Int]) -> List<Int> {
  require states.size <= 8
  claim every state: Int {
    result.has(state) == any at in 0..states.size { states[at] == state and has_bit(mask, at) }
  }

  var found = List<Int>()
  for at, state in states {
    if (mask >> at) & 1 == 1 { found.push(state) }
  }

  found
}

// A question's information is the doubt about its answer, less the doubt that would be left even if
// the species were known. It's greatest for one that halves the traffic cleanly, which is what puts
// common trees near the top of the key.
fn weigh(candidates: [Candidate], first: Mask) -> Split {
  claim result.first == first and result.size_b == reach(candidates, ~first)

  var total = 0.0, toward_a = 0.0, noise = 0.0
  for candidate in candidates {
    chance = F64(size_of(candidate.states & first)) / F64(size_of(candidate.states))
    total += candidate.traffic
    toward_a += candidate.traffic * chance
    noise += candidate.traffic * doubt(chance)
  }

  Split {
    first,
    size_b: reach(candidates, ~first),
    information: doubt(toward_a / total) - noise / total,
  }
}

// How many of the species could show one of these states.
fn reach(candidates: [Candidate], states: Mask) -> Int {
  candidates.count(candidate => candidate.states & states != 0)
}

fn size_of(mask: Mask) -> Int { Int(mask.count_ones()) }

// The entropy, in bits, of an answer that has this chance of going one way.
fn doubt(chance: F64) -> F64 {
  if chance <= 0.0 or chance >= 1.0 { return 0.0 }
  -(chance * chance.log2() + (1.0 - chance) * (1.0 - chance).log2())
}

// Scores are rounded before they're compared, so that a tie goes to the earlier trait.
fn in_millionths(bits: F64) -> Int { (bits * 1_000_000.0).round().to_int_clamped(0, 1_000_000) }
