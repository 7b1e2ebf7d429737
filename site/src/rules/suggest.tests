import ./fixtures {
  bark, beech, foliage, leaves, lobed, names, needles, oak, pine, sassafras, smooth, trees,
}
import ./parks { Plan }
import ./report
import ./survey
import ./traits { State }

const all_traits: List<Trait> = [foliage, leaves, bark]

fn suggested(season: Season, here: [Species]) -> List<Text> {
  suggestions(all_traits, season, here, []).map(it => it.trait.name)
}

test "the question that divides the traffic most evenly comes first" {
  found = suggestions(all_traits, :summer, trees, [])
  expect found.map(it => it.trait.name) == ["Foliage", "Bark", "Leaves"]
  expect found[0].question.first == [needles]
  expect names(found[0].a) == ["Pine"] and names(found[0].b) == ["Oak", "Beech", "Sassafras"]

  // Pines are 9 of every 40 trees, and the entropy of 9/40 is 0.7692 bits.
  expect found[0].information.is_near(0.7692, 0.0001)
}

test "a commoner tree is split off sooner" {
  here = [Species { ..pine, abundance: :rare }, oak, Species { ..beech, abundance: :abundant }]
  expect suggestions(all_traits, :winter, here, [])[0].question
    == Question { trait_id: bark.id, first: [smooth] }
}

test "a trait that's unknown for some species waits, though it would tell more" {
  found = suggestions(all_traits, :summer, trees, [])
  expect found[2].trait == leaves and found[2].information > found[1].information
}

test "a trait that's out of season isn't suggested" {
  expect suggested(:summer, [oak, beech]) == ["Leaves", "Bark"]
  expect suggested(:winter, [oak, beech]) == ["Bark"]
}

test "a question that only sometimes helps isn't decisive" {
  [only] = suggestions(all_traits, :summer, [oak, sassafras], []) else panic("expected one")
  expect not only.is_decisive

  // One tree in 56 gives answer a, which is 0.1292 bits, but a sassafras's answer is a coin's toss.
  expect only.information.is_near(0.1292 - 1.0 / 28.0, 0.0001)
  expect names(only.a) == ["Sassafras"] and names(only.b) == ["Oak", "Sassafras"]
}

test "a question that's been answered isn't suggested again" {
  trail = [flow.answer([], leaves, [lobed], :a)]
  expect suggestions(all_traits, :summer, [oak, sassafras], trail).is_empty()
}

test "there's nothing to ask about one species, or none" {
  expect suggested(:summer, [sassafras]).is_empty() and suggested(:summer, []).is_empty()
}

test "two species that differ only in the last of eight states are still told apart" {
  color = Trait {
    id: 5,
    name: "Color",
    states: List.filled_by(8, at => State { id: 51 + at, label: "shade {at}" }),
    seasons: [:summer],
  }

  here = [Species { ..oak, recorded: color.state_ids()[..7] }, Species { ..beech, recorded: [58] }]
  [only] = suggestions([color], :summer, here, []) else panic("expected one")
  expect only.is_decisive and only.a.size == 1 and only.b.size == 1
}

test "something decisive is found whenever a visible trait tells any two species apart" (
  plan: Plan,
  season: Season,
) {
  guide = parks.park(plan)
  for end in survey.branches(guide, season).filter(branch => branch.asked is none) {
    can_tell_apart = guide.traits.filter(trait => trait.seasons.has(season)).any(trait => {
      left = end.species.map(species => states_left(species, trait, end.trail))
      left.any(one => left.any(other => not one.any(state => other.has(state))))
    })

    expect (end.suggestions.first()?.is_decisive else false) == can_tell_apart
    expect (end.status == :lookalikes) == (end.species.size > 1 and not can_tell_apart)
  }
}

// The states that a tree of this species may show, if it gave the answers on the trail.
fn states_left(species: Species, trait: Trait, trail: [Answer]) -> List<Int> {
  parks.possible(species, trait)
    .filter(state => trail.all(given => given.trait != trait or given.states.has(state)))
}

test "a dependable trait leads one that may be missing, but not if it only sometimes helps" {
  marked = Trait { ..foliage, may_be_missing: true }
  names_of = suggestions([marked, leaves, bark], :summer, trees, []).map(it => it.trait.name)
  expect names_of == ["Bark", "Foliage", "Leaves"]

  either_bark = Species { ..oak, recorded: oak.recorded + [smooth] }
  expect suggestions([bark, marked], :summer, [pine, either_bark], []).map(it => it.trait.name)
    == ["Foliage", "Bark"]
}

test "marking traits moves dependable suggestions ahead, and changes nothing else" (
  plan: Plan,
  season: Season,
) {
  (marked, plain) = (parks.park(plan), parks.park(Plan { ..plan, marked: 0 }))
  (after, before) = (survey.branches(marked, season), survey.branches(plain, season))
  expect after.map(it => (it.route, it.species, it.status))
    == before.map(it => (it.route, it.species, it.status))
  for at, branch in before {
    dependable = marked.traits
      .filter(trait => parks.is_dependable(trait, season, branch.species))
      .map(trait => trait.id)
    expected =
      branch.suggestions.sorted_by(it => (not it.is_decisive, not dependable.has(it.trait.id)))
    expect after[at].suggestions.map(it => it.question) == expected.map(it => it.question)
  }

  (now, then) = (report.of(after, marked.species, season), report.of(before, plain.species, season))
  expect now.outcomes == then.outcomes
}
