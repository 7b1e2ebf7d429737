import ./fixtures { bark, foliage, leaves, lobed, names, needles, smooth, wood }
import ./guide { Guide }

fn printed(guide: Guide, season: Season) -> List<Text> {
  numbered(survey.branches(guide, season), season).flat_map(couplet => couplet.leads.map(lead => {
    target = if lead.goes_to is some(number) { "{number}" } else { names(lead.species).join("/") }
    "{couplet.number}{lead.side.name} {couplet.trait.name} {lead.wording}: {target}"
  }))
}

const three_questions = wood([("", foliage, needles), ("b", leaves, lobed), ("bb", bark, smooth)])

test "couplets are numbered down the outline, and list only the states that can turn up" {
  expect printed(three_questions, :summer) == [
    "1a Foliage needles: Pine",
    "1b Foliage broad: 2",
    "2a Leaves lobed: Oak/Sassafras",
    "2b Leaves plain: 3",
    "3a Bark smooth: Beech",
    "3b Bark rough: Sassafras",
  ]
}

test "the key stops short of a question that's out of season" {
  expect printed(three_questions, :winter)
    == ["1a Foliage needles: Pine", "1b Foliage broad: Oak/Beech/Sassafras"]
}

test "a visitor who reads the key always has one lead to follow, and ends with the right species" (
  recorded: List<fixtures.Recorded>,
  growth: List<fixtures.Growth>,
  season: Season,
) {
  guide = fixtures.grown(recorded, growth)
  couplets = numbered(survey.branches(guide, season), season)
  if couplets.is_empty() { return }
  for shown in fixtures.every_tree() {
    for species in guide.species.filter(species => fixtures.could_be(shown, species)) {
      expect read_through(couplets, 1, shown).has(species)
    }
  }
}

// Follows the key by its words alone, with a tree that shows these states.
fn read_through(couplets: [Couplet], number: Int, shown: [Int]) -> List<Species> {
  couplet = couplets[number - 1]
  seen = couplet.trait.labels(shown)[0]
  fitting = couplet.leads.filter(lead => lead.wording.contains(seen))
  expect fitting.size == 1
  next = fitting[0].goes_to else return fitting[0].species
  expect next > number
  read_through(couplets, next, shown)
}
