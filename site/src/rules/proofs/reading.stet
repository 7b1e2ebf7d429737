// A visitor who has only the printed key, for claims about where it takes them.
import ../couplets { Couplet, Lead }
import ../flow { Side }
import ../guide { Guide }
import ../species { Species }
import ../survey { Branch }
import ../traits { Season, Trait }
import ./specimen { Specimen }
import ./valid
import ./written

// One of the labels is that of the state that the tree shows.
pub spec fn shows_one_of(tree: Specimen, trait: Trait, labels: [Text]) -> Bool {
  any state in trait.states { tree.get(trait.id) == state.id and labels.has(state.label) }
}

pub spec fn fits(tree: Specimen, couplet: Couplet, lead: Lead) -> Bool {
  shows_one_of(tree, couplet.trait, lead.labels)
}

// Follows the key from a number, and returns the lead that has no "go to". It's none if the visitor
// is stuck: both leads fit or neither does, or the key sends them backward or to no couplet.
pub spec fn last_lead(key: [Couplet], number: Int, tree: Specimen) -> Lead? {
  decreases max(key.size + 1 - number, 0)

  if number < 1 or number > key.size { return none }
  couplet = key[number - 1]
  if couplet.number != number or couplet.leads.size != 2 { return none }
  (a, b) = (couplet.leads[0], couplet.leads[1])
  if fits(tree, couplet, a) == fits(tree, couplet, b) { return none }
  lead = if fits(tree, couplet, a) { a } else { b }
  next = lead.goes_to else return lead
  if next <= number { none } else { last_lead(key, next, tree) }
}

// The lead has the species of a branch that the tree reaches, where she asks nothing more in
// season.
pub spec fn is_an_end(lead: Lead, tree: Specimen, found: [Branch]) -> Bool {
  any end in found {
    specimen.gives(tree, end.trail) and end.status != :asks and lead.species == end.species
  }
}

// The printed key never loses or misnames a tree, and doesn't stop before the outline does,
// whichever traits its backups are chosen from.
pub proof fn finds_every_tree(
  guide: Guide,
  season: Season,
  for_backups: [Trait],
  species: Species,
  tree: Specimen,
) {
  require valid.is_guide(guide) and guide.species.has(species)
  require specimen.is_complete(tree, guide.traits) and specimen.is_of(tree, species, guide.traits)
  claim if survey.branches(guide, season) returns found
      and couplets.of(found, for_backups, season) returns key {
    if written.trait_at(guide, season, []) is some(first) and first.seasons.has(season) {
      last_lead(key, 1, tree) is some(lead)
        and lead.species.has(species)
        and is_an_end(lead, tree, found)
    } else {
      key.size == 0
    }
  }

  if survey.branches(guide, season) returns found
      and couplets.of(found, for_backups, season) returns key {
    asking = found.filter(branch => couplets.is_answerable(branch, season))
    prove survey.is_sound(found[0], guide, season) and found[0].trail.size == 0
    if couplets.is_answerable(found[0], season) {
      prove identical(asking[0], found[0])
      finds_from(guide, season, found, asking, key, 1, species, tree)
    } else {
      prove every branch in found { not couplets.is_answerable(branch, season) } by {
        if branch.route.size > 0 {
          prove written.trait_at(guide, season, branch.route[..0]) == branch.trail[0].trait
        }
      }
    }
  }
}

// The same, from any couplet that the tree's answers lead to.
proof fn finds_from(
  guide: Guide,
  season: Season,
  found: [Branch],
  asking: [Branch],
  key: [Couplet],
  number: Int,
  species: Species,
  tree: Specimen,
) {
  require is_fair(tree, species, guide)
  require survey.is_whole(found, [])
    and every branch in found { survey.is_sound(branch, guide, season) }
  require identical(asking, found.filter(branch => couplets.is_answerable(branch, season)))
  require key.size == asking.size and every at, couplet in key {
    couplet.number == at + 1 and couplets.is_couplet(couplet, asking[at], found, asking)
  }

  require 1 <= number <= key.size and specimen.gives(tree, asking[number - 1].trail)
  claim last_lead(key, number, tree) is some(lead)
    and lead.species.has(species)
    and is_an_end(lead, tree, found)
  decreases key.size - number

  (couplet, branch) = (key[number - 1], asking[number - 1])
  prove survey.is_sound(branch, guide, season) and couplets.is_answerable(branch, season)
  prove couplets.is_couplet(couplet, branch, found, asking)
  shown = tree.get(couplet.trait.id) else return
  side = written.side_for(guide, season, branch.route, shown)
  lead = couplet.leads[if side == :a { 0 } else { 1 }]
  other = couplet.leads[if side == :a { 1 } else { 0 }]
  other_side: Side = if side == :a { :b } else { :a }
  prove couplets.is_lead(lead, branch.route, side, found, asking)
  under =
    found.first_where(it => couplets.is_made_from(lead, it, branch.route + [side])) else return
  beside = found.first_where(it => couplets.is_made_from(other, it, branch.route + [other_side]))
    else return
  fits_its_own_side(guide, season, couplet, branch, lead, side, under, species, tree)
  fits_its_own_side(guide, season, couplet, branch, other, other_side, beside, species, tree)

  // Just one lead fits, so the visitor isn't stuck here.
  prove fits(tree, couplet, lead) and not fits(tree, couplet, other)
  if lead.goes_to is some(next) {
    goes_forward(season, found, asking, number - 1, next - 1, side, under)
    finds_from(guide, season, found, asking, key, next, species, tree)
  } else {
    // The key would have a couplet for any question here that was in season.
    prove not couplets.is_answerable(under, season)
  }
}

// No two branches have the same route, and each comes after its parent.
pub proof fn goes_forward(
  season: Season,
  found: [Branch],
  asking: [Branch],
  from: Int,
  to: Int,
  side: Side,
  under: Branch,
) {
  require survey.is_whole(found, []) and any it in found { identical(it, under) }
  require identical(asking, found.filter(branch => couplets.is_answerable(branch, season)))
  require 0 <= from < asking.size and 0 <= to < asking.size
  require asking[to].route == under.route and under.route == asking[from].route + [side]
  claim to > from and identical(asking[to], under)

  prove every later in 0..asking.size {
    every earlier in 0..later {
      written.comes_before(asking[earlier].route, asking[later].route)
    }
  }
}

// The tree is of one of the guide's species, and a reader can tell the guide's traits and states
// apart.
pub spec fn is_fair(tree: Specimen, species: Species, guide: Guide) -> Bool {
  guide.traits.all_distinct(trait => trait.id)
    and (every trait in guide.traits { trait.states.all_distinct(state => state.label) })
    and guide.species.has(species)
    and specimen.is_complete(tree, guide.traits)
    and specimen.is_of(tree, species, guide.traits)
}

// A lead fits a tree just when she put the tree's state on that side, and then it has its species.
proof fn fits_its_own_side(
  guide: Guide,
  season: Season,
  couplet: Couplet,
  branch: Branch,
  lead: Lead,
  side: Side,
  under: Branch,
  species: Species,
  tree: Specimen,
) {
  require is_fair(tree, species, guide)
  require survey.is_sound(branch, guide, season) and survey.is_sound(under, guide, season)
  require couplets.is_answerable(branch, season) and couplet.trait == branch.asked
  require couplets.is_made_from(lead, under, branch.route + [side])
  require specimen.gives(tree, branch.trail)
  claim fits(tree, couplet, lead)
    == (tree.get(couplet.trait.id) is some(shown)
      and written.side_for(guide, season, branch.route, shown) == side)
  claim if fits(tree, couplet, lead) {
    specimen.gives(tree, under.trail) and lead.species.has(species)
  }

  claim every given in under.trail { given.trait.seasons.has(season) }

  last = branch.route.size
  given = under.trail[last]
  prove written.is_answer(guide, season, branch.route, side, under.trail[..last], given)
  shown = tree.get(couplet.trait.id) else return
  if written.side_for(guide, season, branch.route, shown) == side {
    written.trail_matches_route(guide, season, branch.route, branch.trail, tree)
    prove written.takes(tree, guide, season, under.route)
    survey.never_misnames(guide, season, under, species, tree)
  }
}
