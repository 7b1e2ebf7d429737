// A slow model of the backups, and of where they take a visitor. It works from the outline and the
// records, counts in whole numbers, and uses none of the rules' own functions.
import ./flow { Side }
import ./guide { Guide }
import ./parks { Tree, possible }
import ./species { Species }
import ./traits { Season, State, Trait }

// The trait that's asked about at a branch, if a visitor could be asked it.
pub fn trait_at(guide: Guide, season: Season, route: [Side]) -> Trait? {
  question = try guide.outlines.get(season)?.questions.get(route)
  guide.traits.first_where(it => it.id == question.trait_id and it.seasons.has(season))
}

fn side_of(guide: Guide, season: Season, route: [Side], state: Int) -> Side {
  if guide.outlines[season].questions[route].first.has(state) { :a } else { :b }
}

// The states that a tree of the species could show, if it gave the answers along the route.
fn left(guide: Guide, season: Season, route: [Side], species: Species, trait: Trait) -> List<Int> {
  var states = possible(species, trait)
  for depth, side in route {
    if trait_at(guide, season, route[..depth]) == trait {
      states.retain(state => side_of(guide, season, route[..depth], state) == side)
    }
  }

  states
}

fn species_at(guide: Guide, season: Season, route: [Side]) -> List<Species> {
  guide.species.filter(species => {
    guide.traits.all(trait => not left(guide, season, route, species, trait).is_empty())
  })
}

// A trait, and the leads that each of its listed states sends a visitor along.
data Signpost { trait: Trait, sides: List<(State, List<Side>)> }

// Any count of states divides this.
const whole = 840

fn signpost(guide: Guide, season: Season, route: [Side]) -> Signpost? {
  here = species_at(guide, season, route)
  var best: Signpost? = none
  var most = i128(0)
  for trait in guide.traits.filter(it => parks.is_dependable(it, season, here)) {
    var sides = List<(State, List<Side>)>()
    var sent = i128(0)
    for state in trait.states {
      showing = here.filter(it => left(guide, season, route, it, trait).has(state.id))
      if showing.is_empty() { continue }
      followed = Side.all.filter(
        side => showing.all(it => species_at(guide, season, route + [side]).has(it))
      )
      sides.push((state, if followed.is_empty() { Side.all.list() } else { followed[..1].list() }))
      if followed.is_empty() { continue }
      for species in showing {
        var trees = i128(species.abundance.weight)
        for other in guide.traits {
          count = if other == trait { 1 } else { left(guide, season, route, species, other).size }
          trees *= count * whole / possible(species, other).size
        }

        sent += trees
      }
    }

    if sent > most { (best, most) = (some(Signpost { trait, sides }), sent) }
  }

  best
}

// The backup line of the question at a branch, which has this number on paper.
pub fn line_at(guide: Guide, season: Season, route: [Side], number: Int) -> Text? {
  if not (try trait_at(guide, season, route)).may_be_missing { return none }
  post = signpost(guide, season, route) else return "Nothing to see? Try both."
  ways: List<(List<Side>, Text)> = [
    ([:a], "{number}a"),
    ([:b], "{number}b"),
    ([:a, :b], "try both"),
  ]
  var groups = List<Text>()
  for (sides, directions) in ways {
    var labels = post.sides.filter(it => it.1 == sides).map(it => it.0.label)
    last = labels.pop() else continue
    listed = if labels.is_empty() { last } else { "{labels.join(", ")} or {last}" }
    groups.push("{listed}: {directions}")
  }

  "Nothing to see? {post.trait.name} {groups.join("; ")}."
}

// The species that a visitor ends with from a branch, in the order reached, if they can't see the
// traits whose ids are in `missing`.
pub fn names_from(
  guide: Guide,
  season: Season,
  route: [Side],
  tree: Tree,
  missing: [Int],
) -> List<Species> {
  trait = trait_at(guide, season, route) else return species_at(guide, season, route)
  var sides = List<Side>()
  if not missing.has(trait.id) {
    // A lead fits if it lists the state, and it lists those that its species could show.
    for side in Side.all {
      under = route + [side]
      if species_at(guide, season, under)
          .any(it => left(guide, season, under, it, trait).any(state => tree.shown.has(state))) {
        sides.push(side)
      }
    }
  } else if signpost(guide, season, route) is some(post) {
    sides = post.sides.filter(it => tree.shown.has(it.0.id)).flat_map(it => it.1)
  } else {
    sides = [:a, :b]
  }

  var names = List<Species>()
  for species in sides.flat_map(side => names_from(guide, season, route + [side], tree, missing)) {
    if not names.has(species) { names.push(species) }
  }

  names
}

// Whether every tree that agrees with the species' record ends with its name alone, for a visitor
// who can see no marked trait. This tries each of those trees.
pub fn is_named_without_marked(guide: Guide, season: Season, species: Species) -> Bool {
  missing = guide.traits.filter(it => it.may_be_missing).map(it => it.id)
  var looks: List<List<Int>> = [[]]
  for trait in guide.traits.filter(it => it.seasons.has(season) and not it.may_be_missing) {
    looks = looks.flat_map(shown => possible(species, trait).map(state => shown + [state]))
  }

  looks.all(shown => names_from(guide, season, [], Tree { species, shown }, missing) == [species])
}
