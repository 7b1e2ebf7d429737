import json
import random { Rng }
import ./erasures { Erasure }
import ./fixtures { bark, foliage, leaves, lobed, needles, oak, outline_of, plain, smooth, wood }
import ./flow { Question }
import ./guide as reader
import ./ids { unsaved }
import ./parks { FamilySize, Plan }
import ./survey
import ./traits { State }

fn states(labels: [Str]) -> List<State> { labels.map(label => State { id: unsaved, label }) }

test "a new species gets its own id, and needs a name that's its own" {
  var guide = wood([])
  put_species(edit guide, Species { id: unsaved, name: " Elm " })
  expect guide.species[4] == Species { id: 105, name: "Elm" }
  expect put_species(edit guide, Species { id: unsaved, name: "ELM" }) fails Problem.name_taken
  expect put_species(edit guide, Species { id: unsaved, name: " " }) fails Problem.no_name
  put_species(edit guide, Species { ..oak, abundance: :rare }, opened: oak)
  expect guide.species.size == 5 and guide.species[1].abundance == :rare
}

test "a trait needs two different states" {
  var guide = wood([])
  thorns = Trait { id: unsaved, name: "Thorns", states: [], seasons: [] }
  expect put_trait(edit guide, Trait {
    ..thorns,
    states: states(["yes", " "]),
  }) fails Problem.too_few_states

  expect put_trait(edit guide, Trait {
    ..thorns,
    states: states(["yes", "Yes"]),
  }) fails Problem.repeated_state

  put_trait(edit guide, Trait { ..thorns, states: states(["yes", "", "no"]) })
  expect guide.traits[3].id == 105 and guide.traits[3].state_ids() == [106, 107]
}

test "a species whose only state is removed becomes unknown" {
  var guide = wood([("", leaves, lobed)])
  put_trait(edit guide, Trait { ..leaves, states: leaves.states[1..] }, opened: leaves)
  expect guide.species[1].is_unknown(guide.traits[1])
  expect guide.species[3].recorded.has(plain) and not guide.species[3].recorded.has(lobed)
  expect survey.branches(guide, :summer)[1].status == :dead_end
}

test "removing a trait keeps the questions that were under it, in every season" {
  var guide = wood([("", foliage, needles), ("b", leaves, lobed), ("bb", bark, smooth)])
  remove_trait(edit guide, leaves)
  for season in Season.all {
    expect guide.outline(season) == outline_of([("", foliage, needles), ("b", bark, smooth)])
  }
}

test "removing a trait is refused only past the limit, and then changes nothing" {
  // There are 14 questions about conifers, and 31 about broadleaves at each of their 15 ends.
  var guide = parks.two_families(15, 32)
  remove_trait(edit guide, copy guide.traits[0])
  expect guide.outline(:summer).questions.size == 14 + 15 * 31

  guide = parks.two_families(16, 32)
  expect remove_trait(edit guide, copy guide.traits[0]) fails Problem.too_many_questions(:summer)
  expect guide == parks.two_families(16, 32)
}

// Removing a trait may be refused. Either way, the key still rules out each species that its
// questions about other traits did.
fn expect_removal_keeps_the_rest(before: Guide, trait: Trait, seed: u64) {
  var after = copy before
  remove_trait(edit after, trait) catch _ {}
  for tree in parks.trees(before, seed) {
    for season in Season.all {
      allowed = parks.walk(before, season, tree, ignoring: trait.id).species.map(it => it.id)
      expect parks.walk(after, season, tree).species.all(it => allowed.has(it.id))
    }
  }
}

test "removing any trait keeps what the other questions told apart" (plan: Plan, which: u8) {
  guide = parks.park(plan)
  expect_removal_keeps_the_rest(guide, picked(guide.traits, which), plan.seed)
}

test "removing a trait keeps what the other questions told apart, on both sides of the limit" (
  conifers: FamilySize,
  broadleaves: FamilySize,
) {
  set_time_limit(120s)
  guide = parks.two_families(conifers, broadleaves)
  expect_removal_keeps_the_rest(guide, guide.traits[0], 0)
}

test "a guide that has the highest id still gives new species, traits and states their own" {
  var guide = Guide { ..wood([]), species: [Species { ..oak, id: 1_099_511_627_775 }] }
  thorns = Trait { id: unsaved, name: "Thorns", states: states(["yes", "no"]), seasons: [] }
  put_trait(edit guide, thorns)
  put_species(edit guide, Species { id: unsaved, name: "Elm" })
  expect guide.traits[3].id == 1_099_511_627_776 and guide.traits[3].state_ids() == [4, 5]
  expect guide.species[1].id == 6
  expect reader.read(json.encode(guide)) == guide
}

test "a state that's in a draft twice keeps its id only once" {
  var guide = wood([])
  put_trait(
    edit guide,
    Trait { ..bark, states: bark.states + [State { id: smooth, label: "shaggy" }] },
    opened: bark,
  )

  expect guide.traits[2].state_ids() == [31, 32, 105]
}

// A generated trait's labels are "form 0" and so on, so a `number` is often one that it has.
type Typing = label(number: Digit, is_loud: Bool) | nothing
type Digit = Int where 0 <= it <= 9

// What she can do to the states on a trait's form. Each u8 picks a row.
type FormStep = type_over(u8, Typing) | remove_row(u8) | add_row(Typing) | exchange(u8, u8)

fn fill_in(trait: Trait, steps: [FormStep]) -> Trait {
  var rows = trait.states
  for step in steps {
    match step {
      :type_over(row, typing) => rows[Int(row) % rows.size].label = typed(typing)
      :remove_row(row) => if rows.size > 2 { _ = rows.remove(Int(row) % rows.size) }
      :add_row(typing) => if rows.size < max_states { rows.extend(states([typed(typing)])) }
      :exchange(one, other) => {
        (i, j) = (Int(one) % rows.size, Int(other) % rows.size)
        (rows[i].label, rows[j].label) = (copy rows[j].label, copy rows[i].label)
      }
    }
  }

  Trait { ..trait, states: rows }
}

fn typed(typing: Typing) -> Text {
  :label(number, is_loud) = typing else return " "
  if is_loud { " FORM {number} " } else { "form {number}" }
}

// The model: which of the opened trait's states a row of its form stands for, if any.
fn meant_by(row: State, form: Trait, opened: Trait) -> State? {
  labels = form.states.map(it => it.label.trim().lower_ascii())
  for state in opened.states {
    if state.label == row.label.trim().lower_ascii() { return state }
  }

  opened.states.first_where(state => state.id == row.id and not labels.has(state.label))
}

// Whether each species has the state, and then whether it's in each question's answer a.
fn uses_of(state: Int, guide: Guide) -> List<Bool> {
  questions = Season.all.flat_map(season => guide.outline(season).questions.values())
  guide.species.map(it => it.recorded.has(state)) + questions.map(it => it.first.has(state))
}

test "however a form's states are retyped, each has the species and the sides that it should" (
  plan: Plan,
  steps: List<FormStep>,
) {
  before = parks.park(plan)
  opened = before.traits[0]
  form = fill_in(opened, steps)
  rows = form.states.filter(row => not row.label.is_blank())
  labels = Set.of(rows.map(row => row.label.trim().lower_ascii()))
  var after = copy before
  if rows.size < 2 or labels.size < rows.size {
    problem: Problem = if rows.size < 2 { :too_few_states } else { :repeated_state }
    expect put_trait(edit after, form, opened: copy opened) fails problem
    return
  }

  put_trait(edit after, form, opened: copy opened)
  saved = after.traits[0].states
  expect saved.map(state => state.label) == rows.map(row => Text(row.label.trim()))
  for at, row in rows {
    was = meant_by(row, form, opened)?.id else unsaved
    expect uses_of(saved[at].id, after) == uses_of(was, before)
  }

  var lost = List<Erasure>()
  for state in opened.states {
    species_count = before.species.count(species => species.recorded.has(state.id))
    if species_count > 0 and rows.all(row => meant_by(row, form, opened) != state) {
      lost.push(Erasure { label: state.label, species_count })
    }
  }

  expect erasures.between(before, after) == lost
}

// Each u8 picks a species, a trait or a branch.
type Edit =
  | add_species
  | rename_species(u8, name: u8)
  | drop_species(u8)
  | record(species: u8, trait: u8)
  | add_trait
  | toggle(trait: u8)
  | retitle(is_blank: Bool)
  | restate(u8, added: Bool)
  | drop_trait(u8)
  | ask(at: u8, trait: u8)
  | reword(at: u8)
  | move(from: u8, to: u8)
  | take_out(at: u8)
  | clear(at: u8)
  | borrow(lender: Season)
  | finish
  | rebuild

test "whatever is edited in a file that was opened, it can be saved and read back" (
  plan: Plan,
  steps: List<(Season, Edit)>,
) {
  set_time_limit(120s)
  opened = reader.read(json.encode(parks.park(plan))) else panic("a generated guide is sound")
  var guide = copy opened
  var rng = random.new(plan.seed)
  for at, (season, step) in steps {
    // The drafts are from before the other edits, as a second tab's might be.
    take_step(edit guide, opened, season, step, "New {at}", edit rng) catch _ {}
    expect reader.read(json.encode(guide)) == guide
  }
}

fn take_step(
  edit guide: Guide,
  stale: Guide,
  season: Season,
  step: Edit,
  name: Str,
  edit rng: Rng,
) {
  routes = survey.branches(guide, season).map(branch => branch.route)
  recorded = stale.traits.flat_map(trait => parks.draw_states(edit rng, trait))
  var outline = guide.outline(season)
  match step {
    :add_species => return put_species(edit guide, Species { id: unsaved, name, recorded })
    :rename_species(which, number) => {
      draft = Species { ..picked(stale.species, which), name: " tree {number % 12}", recorded }
      return put_species(edit guide, draft, opened: copy guide.find_species(draft.id))
    }
    :drop_species(which) => return remove_species(edit guide, picked(guide.species, which))
    :record(which, trait) => {
      state = picked(stale.traits, trait).states[0].id
      return set_recorded(edit guide, picked(stale.species, which).id, state, recorded.has(state))
    }
    :toggle(which) => return toggle_season(edit guide, picked(stale.traits, which).id, season)
    :retitle(is_blank) => return set_title(edit guide, if is_blank { " " } else { name })
    :add_trait => {
      draft = Trait { id: unsaved, name, states: states(["yes", "no"]), seasons: [season] }
      return put_trait(edit guide, draft)
    }
    :restate(which, added) => {
      var draft = picked(stale.traits, which)
      draft.states.retain(state => recorded.has(state.id))
      if added { draft.states.extend(states(["new", " ", "form 1"])) }
      return put_trait(edit guide, draft, opened: copy guide.find_trait(draft.id))
    }
    :drop_trait(which) => return remove_trait(edit guide, picked(guide.traits, which))
    :ask(at, which) => {
      question = Question { trait_id: picked(stale.traits, which).id, first: recorded }
      outline = arrange.ask(guide, season, picked(routes, at), question)
    }
    :reword(at) => {
      question = outline.questions.get(picked(routes, at)) else return
      outline =
        arrange.reword(guide, season, picked(routes, at), Question { ..question, first: recorded })
    }
    :move(from, to) =>
      outline = arrange.move(guide, season, picked(routes, from), picked(routes, to))
    :take_out(at) => outline = arrange.take_out(guide, season, picked(routes, at))
    :clear(at) => outline.clear_from(picked(routes, at))
    :borrow(lender) => outline = arrange.borrow(guide, season, lender)
    :finish => outline = arrange.finish(guide, season)
    :rebuild => outline = arrange.rebuild(guide, season)
  }

  guide.outlines[season] = outline
}

type NothingToPick {}

fn picked<T: Copy>(items: [T], which: u8) -> T {
  if items.is_empty() { fail NothingToPick {} }
  items[Int(which) % items.size]
}
