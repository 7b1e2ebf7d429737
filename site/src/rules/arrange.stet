// The ways to nest and move questions. Each returns the season's new outline, or is refused.
import ./flow { Answer, Question, Side }
import ./guide { Guide }
import ./outline { Outline, Route, is_within, max_questions, place_after_swap }
import ./proofs/valid
import ./species { Species }
import ./suggest
import ./traits { Season, Trait }

pub type Refusal = no_such_branch | inside_itself | too_many_questions

// Asks a question at a branch. Whatever was asked there before moves down under both answers, as
// far as it still helps.
pub fn ask(guide: Guide, season: Season, route: [Side], question: Question) -> Outline {
  claim if succeeds and valid.is_guide(guide) { valid.is_outline(result, guide.traits) }

  var layout = Layout.at(guide, season, route)
  layout.ask(route, trail_to(guide, layout.before, route), question, [route], [route])
  layout.after
}

// Changes which states go with each of a question's answers, and leaves the rest as it is.
pub fn reword(guide: Guide, season: Season, route: [Side], question: Question) -> Outline {
  claim if succeeds and valid.is_guide(guide) { valid.is_outline(result, guide.traits) }

  var outline = guide.outline(season)
  if outline.questions.get(route)?.trait_id != question.trait_id { fail Refusal.no_such_branch }
  outline.questions[route] = question
  outline
}

// Removes one question, and closes the gap with those under it that still help.
pub fn take_out(guide: Guide, season: Season, route: [Side]) -> Outline {
  claim if succeeds and valid.is_guide(guide) { valid.is_outline(result, guide.traits) }

  var layout = Layout.at(guide, season, route)
  layout.refit(route, trail_to(guide, layout.before, route), [route + [:a], route + [:b]])
  layout.after
}

// Returns another season's outline, with just the questions that still help in this one.
pub fn borrow(guide: Guide, season: Season, lender: Season) -> Outline {
  claim if succeeds and valid.is_guide(guide) { valid.is_outline(result, guide.traits) }

  var layout = Layout { guide, season, before: guide.outline(lender), after: Outline {} }
  layout.refit([], [], [[]])
  layout.after
}

// What happens when a question is moved to a branch.
pub type Landing = refused | fills | swaps | goes_first

pub fn landing(outline: Outline, from: [Side], to: [Side]) -> Landing {
  if is_within(to, from) { return :refused }
  if is_within(from, to) { return :goes_first }
  if outline.questions.has(to) { :swaps } else { :fills }
}

// Moved to a branch above it, a question is asked first there. Anywhere else, it takes along those
// under it, and changes places with whatever was there.
pub fn move(guide: Guide, season: Season, from: [Side], to: [Side]) -> Outline {
  claim if succeeds and valid.is_guide(guide) { valid.is_outline(result, guide.traits) }

  // Moving a question across loses none.
  claim if succeeds and not is_within(from, to) {
    every route, question in guide.outline(season).questions {
      result.questions.get(place_after_swap(route, from, to)) == question
    }
  }

  var outline = guide.outline(season)
  question = outline.questions.get(from) else fail Refusal.no_such_branch
  _ = trail_to(guide, outline, to)
  match landing(outline, from, to) {
    :refused => fail Refusal.inside_itself
    :goes_first => return ask(guide, season, to, question)
    :fills | :swaps => outline.swap(from, to)
  }

  outline
}

// Takes the best suggestion at every unfinished branch, until none is left.
pub fn finish(guide: Guide, season: Season) -> Outline {
  claim if succeeds and valid.is_guide(guide) { valid.is_outline(result, guide.traits) }
  claim if succeeds {
    only_adds_in_season(guide.outline(season), result, guide, season)
  }

  var outline = guide.outline(season)
  finish_from(edit outline, guide, season, [], [])
  outline
}

// Returns an outline that's made of suggestions alone.
pub fn rebuild(guide: Guide, season: Season) -> Outline {
  claim if succeeds and valid.is_guide(guide) { valid.is_outline(result, guide.traits) }
  claim if succeeds { only_adds_in_season(Outline {}, result, guide, season) }

  var outline = Outline {}
  finish_from(edit outline, guide, season, [], [])
  outline
}

fn finish_from(
  edit outline: Outline,
  guide: Guide,
  season: Season,
  route: [Side],
  trail: [Answer],
) {
  claim only_adds_in_season(old outline, outline, guide, season)
  claim if has_room_at(route, old outline, guide) { valid.is_outline(outline, guide.traits) }

  if not outline.questions.has(route) {
    here = flow.remaining(guide.species, trail)
    found = suggest.suggestions(guide.traits, season, here, trail)
    best = found.first() else return
    if not best.is_decisive { return }
    put(edit outline, route, best.question)
  }

  question = copy outline.questions[route]
  trait = guide.find_trait(question.trait_id) else return
  if not trait.is_visible(season) { return }
  for side in Side.all {
    invariant only_adds_in_season(old outline, outline, guide, season)
    invariant outline.questions.has(route)
    invariant if has_room_at(route, old outline, guide) { valid.is_outline(outline, guide.traits) }

    given = flow.answer(trail, trait, question.first, side)
    finish_from(edit outline, guide, season, route + [side], trail + [given])
  }
}

// Every question that was there is kept, and each new one is about a trait that's in season.
pub spec fn only_adds_in_season(
  before: Outline,
  after: Outline,
  guide: Guide,
  season: Season,
) -> Bool {
  (every route, question in before.questions { after.questions.get(route) == question })
    and (every route, question in after.questions {
      before.questions.has(route)
        or (any trait in guide.traits {
          trait.id == question.trait_id and trait.seasons.has(season)
        })
    })
}

// The outline is valid, and a question at this route would be part of it.
spec fn has_room_at(route: [Side], outline: Outline, guide: Guide) -> Bool {
  valid.is_outline(outline, guide.traits) and valid.is_branch(route, outline)
}

fn put(edit outline: Outline, route: [Side], question: Question) {
  if outline.questions.size >= max_questions { fail Refusal.too_many_questions }
  outline.questions[route] = question
}

fn trail_to(guide: Guide, outline: Outline, route: [Side]) -> List<Answer> {
  claim if succeeds { valid.is_branch(route, outline) }

  var trail = List<Answer>()
  for depth, side in route {
    question = outline.questions.get(route[..depth]) else fail Refusal.no_such_branch
    trait = guide.find_trait(question.trait_id) else fail Refusal.no_such_branch
    trail.push(flow.answer(trail, trait, question.first, side))
  }

  trail
}

// Lays out part of a new outline, using the questions of an old one.
type Layout { guide: read Guide, season: Season, before: Outline, after: Outline }

fn Layout.at(guide: Guide, season: Season, route: [Side]) -> Layout {
  var after = guide.outline(season)
  after.clear_from(route)
  Layout { guide, season, before: guide.outline(season), after }
}

// The new outline has only gained questions, and is still valid.
spec fn grows_at(route: [Side], earlier: Layout, later: Layout) -> Bool {
  identical(later.guide, earlier.guide)
    and (every kept, _ in earlier.after.questions { later.after.questions.has(kept) })
    and if has_room_at(route, earlier.after, earlier.guide) {
      valid.is_outline(later.after, later.guide.traits)
    }
}

// Puts a question at `route`, and refits old branches under each of its answers.
fn Layout.ask(
  edit self,
  route: [Side],
  trail: [Answer],
  question: Question,
  for_a: [Route],
  for_b: [Route],
) fails Refusal {
  claim grows_at(route, old self, self)

  trait = @guide.find_trait(question.trait_id) else fail Refusal.no_such_branch
  put(edit @after, route, question)
  @refit(route + [:a], trail + [flow.answer(trail, trait, question.first, :a)], for_a)
  @refit(route + [:b], trail + [flow.answer(trail, trait, question.first, :b)], for_b)
}

// Fills the branch at `route` with the questions of the old branches in `waiting`, one branch after
// another. It leaves out any question that's out of season, or that no longer helps to divide the
// species.
fn Layout.refit(edit self, route: [Side], trail: [Answer], waiting: [Route]) fails Refusal {
  claim grows_at(route, old self, self)

  here = flow.remaining(@guide.species, trail)
  if here.size <= 1 { return }
  [next, ..] = waiting else return
  rest = waiting[1..]
  question = copy (@before.questions.get(next) else return @refit(route, trail, rest))
  (under_a, under_b) = ([next + [Side.a]], [next + [Side.b]])
  match @usefulness(next, here, trail) {
    :divides => @ask(route, trail, question, under_a + rest, under_b + rest)
    :always_a => @refit(route, trail, under_a + rest)
    :always_b => @refit(route, trail, under_b + rest)
    :tells_nothing => @refit(route, trail, under_a[..] + under_b + rest)
  }
}

type Usefulness = divides | always_a | always_b | tells_nothing

// What the old question at `from` would do for the species that are here.
fn Layout.usefulness(self, from: [Side], here: [Species], trail: [Answer]) -> Usefulness {
  question = @before.questions[from]
  trait = @guide.find_trait(question.trait_id) else return :tells_nothing
  if suggest.followers(here, trail, trait, question.first, :b).is_empty() { return :always_a }
  if suggest.followers(here, trail, trait, question.first, :a).is_empty() { return :always_b }
  if trait.is_visible(@season) and @rules_out(trait, from, here, trail) {
    :divides
  } else {
    :tells_nothing
  }
}

// Whether the old questions about a trait, from one branch down, rule out any of these species.
// Answers add up, so two questions may do that together when neither would alone.
fn Layout.rules_out(self, trait: Trait, from: [Side], here: [Species], trail: [Answer]) -> Bool {
  question = @before.questions.get(from) else return false
  Side.all.any(side => {
    under = from + [side]
    if question.trait_id != trait.id { return @rules_out(trait, under, here, trail) }
    given = flow.answer(trail, trait, question.first, side)
    left = here.count(species => given.could_match(species))
    left > 0 and (left < here.size or @rules_out(trait, under, here, trail + [given]))
  })
}
