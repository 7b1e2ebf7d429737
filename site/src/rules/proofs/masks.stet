// Why the search over masks misses no question that's of use.
part of suggest

// The masks have a bit for each open state, which is set if it's left for that species.
spec fn stand_for(
  candidates: [Candidate],
  open: [Int],
  trait: Trait,
  here: [Species],
  trail: [Answer],
) -> Bool {
  open.size <= 8
    and open.all_distinct(state => state)
    and (every state: Int { open.has(state) == written.is_open(trait, state, trail) })
    and candidates.size == here.size
    and every which, it in candidates { stands_for(it.states, here[which], open, trait) }
}

spec fn stands_for(mask: Mask, species: Species, open: [Int], trait: Trait) -> Bool {
  every at in 0..8 {
    has_bit(mask, at) == (at < open.size and specimen.may_show(species, trait, open[at]))
  }
}

proof fn overlap(one: Mask, other: Mask) {
  claim (one & other != 0) == any at in 0..8 { has_bit(one, at) and has_bit(other, at) }
}

// If the trait could help, then some mask is of use, and if it tells two apart, one is decisive.
proof fn masks_can_tell(
  candidates: [Candidate],
  open: [Int],
  trait: Trait,
  here: [Species],
  trail: [Answer],
) {
  require if are_possible_for(trait, here, trail) {
    stand_for(candidates, open, trait, here, trail)
  }

  claim if are_possible_for(trait, here, trail) {
    (every it in candidates { Int(it.states) < 1 << open.size })
      and (not could_help(trait, here, trail) or any mask: Mask { is_of_use(candidates, mask) })
      and (not tells_apart(trait, here, trail)
        or any mask: Mask { is_of_use(candidates, mask) and misses(candidates, ~mask) })
  }

  if not are_possible_for(trait, here, trail) { return }
  prove every it in candidates { Int(it.states) < 1 << open.size }

  prove every which, it in candidates { it.states != 0 } by {
    prove any at in 0..open.size { specimen.may_show(here[which], trait, open[at]) }
  }

  prove every one in 0..here.size {
    every other in 0..here.size {
      if any state in trait.states {
        is_left(state.id, here[one], trait, trail)
          and not is_left(state.id, here[other], trait, trail)
      } {
        is_of_use(candidates, ~candidates[other].states)
      }
    }
  }

  prove every one in 0..here.size {
    every other in 0..here.size {
      if never_match(here[one], here[other], trait, trail) {
        is_of_use(candidates, candidates[one].states)
          and misses(candidates, ~candidates[one].states)
      }
    }
  } by {
    overlap(candidates[other].states, candidates[one].states)
    prove candidates[other].states & candidates[one].states == 0
  }
}

// A question with a mask's states divides the species as the mask does.
proof fn mask_divides_alike(
  mask: Mask,
  first: [Int],
  candidates: [Candidate],
  open: [Int],
  trait: Trait,
  here: [Species],
  trail: [Answer],
) {
  require if are_possible_for(trait, here, trail) {
    stand_for(candidates, open, trait, here, trail)
  }

  require every state: Int {
    first.has(state) == any at in 0..open.size { open[at] == state and has_bit(mask, at) }
  }

  claim if are_possible_for(trait, here, trail) {
    is_taken(:a, first, trait, here, trail) == meets(candidates, mask)
      and is_taken(:b, first, trait, here, trail) == meets(candidates, ~mask)
      and rules_out(:a, first, trait, here, trail) == misses(candidates, mask)
      and rules_out(:b, first, trait, here, trail) == misses(candidates, ~mask)
  }

  if not are_possible_for(trait, here, trail) { return }
  prove every at, state in open { first.has(state) == has_bit(mask, at) }
  prove every which, it in candidates {
    follows(here[which], :a, first, trait, trail) == (it.states & mask != 0)
      and follows(here[which], :b, first, trait, trail) == (it.states & ~mask != 0)
  }
}

spec fn is_tried(candidates: [Candidate], first: Mask) -> Bool {
  0 < reach(candidates, first) < candidates.size
    and reach(candidates, first) <= reach(candidates, ~first)
}

// If a mask is of use, then the search tries one that's decisive whenever it is.
spec fn is_tried_or_mirrored(candidates: [Candidate], width: Int, mask: Mask) -> Bool {
  if (every it in candidates { Int(it.states) < 1 << width }) and is_of_use(candidates, mask) {
    any tried: Mask {
      Int(tried) < 1 << width
        and is_tried(candidates, tried)
        and (misses(candidates, ~tried) or not misses(candidates, ~mask))
    }
  } else {
    true
  }
}

proof fn mirrors_are_tried(candidates: [Candidate], width: Int, mask: Mask) {
  require 0 <= width <= 8
  claim is_tried_or_mirrored(candidates, width, mask)

  if not (every it in candidates { Int(it.states) < 1 << width })
      or not is_of_use(candidates, mask) {
    return
  }

  all = u8((1 << width) - 1)
  (same, mirror) = (mask & all, ~mask & all)
  prove every it in candidates {
    it.states & same == it.states & mask
      and it.states & ~same == it.states & ~mask
      and it.states & mirror == it.states & ~mask
      and it.states & ~mirror == it.states & mask
  }

  prove reach(candidates, same) == reach(candidates, mask)
    and reach(candidates, ~same) == reach(candidates, ~mask)
  prove reach(candidates, mirror) == reach(candidates, ~mask)
    and reach(candidates, ~mirror) == reach(candidates, mask)
}
