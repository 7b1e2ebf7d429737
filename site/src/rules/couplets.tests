import ./fixtures { bark, foliage, leaves, lobed, names, needles, smooth, wood }
import ./guide { Guide }
import ./parks { Arrival, Plan, Tree }

fn printed(guide: Guide, season: Season) -> List<Text> {
  parks.key_of(guide, season).flat_map(couplet => couplet.leads.map(lead => {
    target = if lead.goes_to is some(number) { "{number}" } else { names(lead.species).join("/") }
    "{couplet.number}{lead.side.name} {couplet.trait.name} {lead.wording()}: {target}"
  }))
}

const three_questions = wood([("", foliage, needles), ("b", leaves, lobed), ("bb", bark, smooth)])

test "couplets are numbered down the outline, and list only the states that can turn up" {
  expect printed(three_questions, :summer) == [
    "1a Foliage needles: Pine",
    "1b Foliage broad: 2",
    "2a Leaves lobed: Oak/Sassafras",
    "2b Leaves plain: 3",
    "3a Bark smooth: Beech",
    "3b Bark rough: Sassafras",
  ]
}

test "the key stops short of a question that's out of season" {
  expect printed(three_questions, :winter)
    == ["1a Foliage needles: Pine", "1b Foliage broad: Oak/Beech/Sassafras"]
}

test "the printed key takes a visitor where the outline does, by its words and numbers alone" (
  plan: Plan,
) {
  guide = parks.park(plan)
  for season in Season.all {
    key = parks.key_of(guide, season)
    for tree in parks.trees(guide, plan.seed) {
      expected = parks.walk(guide, season, tree)
      expect expected.species.has(tree.species)
      expect key.is_empty() == expected.route.is_empty()
      if not key.is_empty() { expect read_through(key, 1, tree) == expected }
    }
  }
}

// Follows the key by its words alone.
fn read_through(key: [Couplet], number: Int, tree: Tree) -> Arrival {
  couplet = key[number - 1]
  seen = couplet.trait.states.filter(state => tree.shown.has(state.id))[0].label
  fitting = couplet.leads.filter(lead => lead.wording().contains(seen))
  expect fitting.size == 1
  lead = fitting[0]
  next = lead.goes_to
    else return Arrival { route: couplet.route + [lead.side], species: lead.species }
  expect next > number
  read_through(key, next, tree)
}
