// Pours the species down an outline, and says what becomes of each branch.
import ./flow { Answer, Side }
import ./guide { Guide }
import ./outline { Outline, Route, is_within }
import ./proofs/specimen { Specimen }
import ./proofs/telling
import ./proofs/valid
import ./proofs/written
import ./species { Species }
import ./suggest { Suggestion }
import ./traits { Season, Trait }

pub type Status =
  | asks           // It has a question that a visitor can answer.
  | out_of_season  // Its question is about a trait that can't be seen now.
  | finished
  | unfinished
  | lookalikes  // It has several species, and nothing in season always tells any two apart.
  | dead_end    // No species gets this far.

// `asked` is the trait that its question is about. Only a branch with no question has
// `suggestions`.
pub type Branch {
  pub readonly route: Route,
  pub readonly trail: List<Answer>,
  pub readonly species: List<Species>,
  pub readonly asked: Trait?,
  pub readonly suggestions: List<Suggestion>,
  pub readonly status: Status,
}
  // A branch is called finished only when one species remains.
  claim (@status == :finished) == (@asked is none and @species.size == 1)
  claim (@status == :dead_end) == (@asked is none and @species.size == 0)
  claim if @status == :unfinished { @suggestions.size > 0 and @suggestions[0].is_decisive }

// Returns every branch of a season's key, each followed by those under it.
pub fn branches(guide: Guide, season: Season) -> List<Branch> {
  claim every branch in result { is_sound(branch, guide, season) }
  claim is_whole(result, [])
  claim if valid.is_guide(guide) {
    every branch in result { is_well_judged(branch, guide, season) }
  }

  // However its variable and unknown traits turn out, a real tree leads to the end of a branch.
  claim every tree: Specimen {
    if specimen.is_complete(tree, guide.traits) { reaches_an_end(tree, result) }
  }

  branches_from(guide, season, guide.outline(season), [], [])
}

fn branches_from(
  guide: Guide,
  season: Season,
  outline: Outline,
  route: Route,
  trail: List<Answer>,
) -> List<Branch> {
  proved require specimen.is_about(trail, guide.traits)
  proved require written.is_trail_to(guide, season, route, trail)
  proved require identical(outline, guide.outline(season))
  claim every branch in result { is_sound(branch, guide, season) }
  claim is_whole(result, route)
  claim if valid.is_guide(guide) {
    every branch in result { is_well_judged(branch, guide, season) }
  }

  claim every tree: Specimen {
    if specimen.is_complete(tree, guide.traits) and specimen.gives(tree, trail) {
      reaches_an_end(tree, result)
    }
  }

  species = flow.remaining(guide.species, trail)
  if outline.questions.get(route) is some(question)
      and guide.find_trait(question.trait_id) is some(trait) {
    status: Status = if trait.is_visible(season) { :asks } else { :out_of_season }
    fork = Branch { route, trail, species, asked: trait, suggestions: [], status }
    a = flow.answer(trail, trait, question.first, :a)
    b = flow.answer(trail, trait, question.first, :b)
    under_a = branches_from(guide, season, outline, copy route + [:a], copy trail + [a])
    under_b = branches_from(guide, season, outline, copy route + [:b], copy trail + [b])
    return [fork] + under_a + under_b
  }

  proof has_states_left(guide, season, route, trail, species)
  suggestions = suggest.suggestions(guide.traits, season, species, trail)
  [Branch { route, trail, species, asked: none, suggestions, status: ending(species, suggestions) }]
}

fn ending(species: [Species], suggestions: [Suggestion]) -> Status {
  match species.size {
    0 => :dead_end
    1 => :finished
    _ if suggestions.first()?.is_decisive else false => :unfinished
    else => :lookalikes
  }
}

// Whether a visitor can answer every question on the way here.
pub fn Branch.is_reachable(self, season: Season) -> Bool {
  @trail.all(given => given.trait.is_visible(season))
}

// A branch has the question that she wrote there, the answers that lead to it, and just the species
// that could give those. It asks or suggests nothing that's out of season without saying so.
pub spec fn is_sound(branch: Branch, guide: Guide, season: Season) -> Bool {
  branch.asked == written.trait_at(guide, season, branch.route)
    and written.is_trail_to(guide, season, branch.route, branch.trail)
    and branch.species == flow.remaining(guide.species, branch.trail)
    and specimen.is_about(branch.trail, guide.traits)
    and (every it in branch.suggestions { it.trait.seasons.has(season) })
    and (branch.status == :asks) == (branch.asked is some(trait) and trait.seasons.has(season))
}

// Species are lookalikes just when no trait in season always tells any two of them apart. Where a
// branch has no question, one is suggested about each trait in season that could help.
pub spec fn is_well_judged(branch: Branch, guide: Guide, season: Season) -> Bool {
  is_open = branch.asked is none and branch.species.size > 1
  can_go_on = telling.can_tell_apart(branch.species, guide.traits, season, branch.trail)
  (branch.status == :lookalikes) == (is_open and not can_go_on)
    and (branch.status == :unfinished) == (is_open and can_go_on)
    and every trait in guide.traits {
      if is_open
          and trait.seasons.has(season)
          and telling.could_help(trait, branch.species, branch.trail) {
        any it in branch.suggestions { it.trait == trait }
      }
    }
}

// Answers add up, so a species that could give the last one about a trait could give them all.
pub proof fn has_states_left(
  guide: Guide,
  season: Season,
  route: [Side],
  trail: [Answer],
  here: [Species],
) {
  require written.is_trail_to(guide, season, route, trail)
    and specimen.is_about(trail, guide.traits)
  require every species in here {
    every given in trail { flow.could_give(species, given) }
  }

  claim if valid.is_guide(guide) { telling.are_possible(here, guide.traits, trail) }

  if not valid.is_guide(guide) { return }
  prove every trait in guide.traits { telling.are_possible_for(trait, here, trail) } by {
    if trail.find_last_where(given => given.trait.id == trait.id) is some(last) {
      prove trail[last].trait == trait
      prove every state in trail[last].states { written.is_open(trait, state, trail) }
    } else {
      prove every state in trait.states { written.is_open(trait, state.id, trail) }
      prove written.is_open(trait, trait.states[0].id, trail)
    }
  }
}

// These are all the branches from `top` down, in the outline's order.
pub spec fn is_whole(found: [Branch], top: [Side]) -> Bool {
  found.size > 0
    and found[0].route == top
    and (every branch in found { is_within(branch.route, top) })
    and (every branch in found {
      branch.asked is none
        or (has_route(found, branch.route + [:a]) and has_route(found, branch.route + [:b]))
    })
    and every later in 0..found.size {
      every earlier in 0..later {
        written.comes_before(found[earlier].route, found[later].route)
      }
    }
}

pub spec fn has_route(found: [Branch], route: [Side]) -> Bool {
  any branch in found { branch.route == route }
}

spec fn reaches_an_end(tree: Specimen, found: [Branch]) -> Bool {
  any branch in found { branch.asked is none and specimen.gives(tree, branch.trail) }
}

// The harm that a key must never do is to give a visitor the wrong name.
pub proof fn never_misnames(
  guide: Guide,
  season: Season,
  branch: Branch,
  species: Species,
  tree: Specimen,
) {
  require is_sound(branch, guide, season) and guide.species.has(species)
  require specimen.is_of(tree, species, guide.traits) and specimen.gives(tree, branch.trail)
  claim branch.species.has(species)
  claim if branch.status == :finished { branch.species == [species] }
}
