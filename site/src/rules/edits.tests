import json
import ./guide as reader
import ./fixtures { bark, foliage, leaves, lobed, needles, oak, outline_of, plain, smooth, wood }
import ./survey
import ./traits { State }

fn states(labels: [Str]) -> List<State> { labels.map(label => State { id: unsaved, label }) }

test "a new species gets its own id, and needs a name that's its own" {
  var guide = wood([])
  put_species(edit guide, Species { id: unsaved, name: " Elm " })
  expect guide.species[4] == Species { id: 105, name: "Elm" }
  expect put_species(edit guide, Species { id: unsaved, name: "ELM" }) fails Problem.name_taken
  expect put_species(edit guide, Species { id: unsaved, name: " " }) fails Problem.no_name
  put_species(edit guide, Species { ..oak, abundance: :rare })
  expect guide.species.size == 5 and guide.species[1].abundance == :rare
}

test "a trait needs two different states" {
  var guide = wood([])
  thorns = Trait { id: unsaved, name: "Thorns", states: [], seasons: [] }
  expect put_trait(edit guide, Trait {
    ..thorns,
    states: states(["yes", " "]),
  }) fails Problem.too_few_states

  expect put_trait(edit guide, Trait {
    ..thorns,
    states: states(["yes", "Yes"]),
  }) fails Problem.repeated_state

  put_trait(edit guide, Trait { ..thorns, states: states(["yes", "", "no"]) })
  expect guide.traits[3].id == 105 and guide.traits[3].state_ids() == [106, 107]
}

test "a species whose only state is removed becomes unknown" {
  var guide = wood([("", leaves, lobed)])
  put_trait(edit guide, Trait { ..leaves, states: leaves.states[1..] })
  expect guide.species[1].is_unknown(guide.traits[1])
  expect guide.species[3].marks.has(plain) and not guide.species[3].marks.has(lobed)
  expect survey.branches(guide, :summer)[1].status == :dead_end
}

test "removing a trait keeps the questions that were under it, in every season" {
  var guide = wood([("", foliage, needles), ("b", leaves, lobed), ("bb", bark, smooth)])
  remove_trait(edit guide, leaves.id)
  for season in Season.all {
    expect guide.outline(season) == outline_of([("", foliage, needles), ("b", bark, smooth)])
  }
}

type Edit =
  | add_species(marks: u8)
  | drop_species(u8)
  | restate(trait: u8, kept: u8, added: Bool)
  | drop_trait(u8)

test "whatever is edited, the guide can be saved and read back" (
  recorded: List<fixtures.Recorded>,
  growth: List<fixtures.Growth>,
  steps: List<Edit>,
) {
  var guide = fixtures.grown(recorded, growth)
  for at, step in steps {
    match step {
      :add_species(marks) => put_species(edit guide, Species {
        id: unsaved,
        name: "New {at}",
        marks: fixtures.states_in(marks),
      })
      :drop_species(which) => remove_species(edit guide, 100 + Int(which) % 4)
      :restate(which, kept, added) => {
        // This is a draft from before the other edits, as a second tab might have.
        var draft = copy [foliage, leaves, bark][which % 3]
        draft.states.retain(state => fixtures.states_in(kept).has(state.id))
        if added { draft.states.extend(states(["new", "newer"])) }
        put_trait(edit guide, draft) catch _ { continue }
      }
      :drop_trait(which) => remove_trait(edit guide, 1 + Int(which) % 3)
    }

    expect reader.read(json.encode(guide)) == guide
  }
}
