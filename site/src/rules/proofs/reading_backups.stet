// A visitor who has the printed key but can't see some marked traits, for claims about the names
// that they end with.
import ../backup { Way }
import ../couplets { Couplet, Lead }
import ../flow { Side }
import ../guide { Guide }
import ../species { Species }
import ../survey { Branch }
import ../traits { Season, Trait }
import ./reading { fits, goes_forward, is_fair, shows_one_of }
import ./specimen { Specimen }
import ./telling
import ./valid
import ./written

// `missing` has the ids of the traits that this tree lacks. Only a marked one can be missing.
pub spec fn is_missing(trait: Trait, missing: [Int]) -> Bool {
  trait.may_be_missing and missing.has(trait.id)
}

// The couplet sends the visitor this way, and no other. If the trait is missing, they read its
// backup line, and have to be able to see what that asks about.
pub spec fn sends(couplet: Couplet, way: Way, tree: Specimen, missing: [Int]) -> Bool {
  if not is_missing(couplet.trait, missing) {
    return way != :both
      and every lead in couplet.leads { fits(tree, couplet, lead) == is_along(lead.side, way) }
  }

  instead = couplet.backup else return way == :both
  not is_missing(instead.trait, missing)
    and (any group in instead.groups { shows_one_of(tree, instead.trait, group.labels) })
    and every group in instead.groups {
      if shows_one_of(tree, instead.trait, group.labels) { group.way == way }
    }
}

pub spec fn is_along(side: Side, way: Way) -> Bool {
  way == :both or (way == :a and side == :a) or (way == :b and side == :b)
}

// From this number, the visitor follows leads forward to one that ends with the species.
pub spec fn gets_name(
  key: [Couplet],
  number: Int,
  species: Species,
  tree: Specimen,
  missing: [Int],
) -> Bool {
  decreases max(key.size + 1 - number, 0)

  if number < 1 or number > key.size or key[number - 1].leads.size != 2 { return false }
  couplet = key[number - 1]
  (a, b) = (couplet.leads[0], couplet.leads[1])
  tries_both = sends(couplet, :both, tree, missing)
  along_a = if a.goes_to is some(next) {
    next > number and gets_name(key, next, species, tree, missing)
  } else {
    a.species.has(species)
  }

  along_b = if b.goes_to is some(next) {
    next > number and gets_name(key, next, species, tree, missing)
  } else {
    b.species.has(species)
  }

  a.side == :a
    and b.side == :b
    and (((tries_both or sends(couplet, :a, tree, missing)) and along_a)
      or ((tries_both or sends(couplet, :b, tree, missing)) and along_b))
}

// If a tree agrees with its species' record, that species is among the names that the visitor ends
// with, whichever marked traits they can't see, and whichever the backups are chosen from.
pub proof fn keeps_every_tree(
  guide: Guide,
  season: Season,
  for_backups: [Trait],
  species: Species,
  tree: Specimen,
  missing: [Int],
) {
  require valid.is_guide(guide) and guide.species.has(species)
  require specimen.is_complete(tree, guide.traits) and specimen.is_of(tree, species, guide.traits)
  require every trait in for_backups { guide.traits.has(trait) }
  claim if survey.branches(guide, season) returns found
      and couplets.of(found, for_backups, season) returns key {
    key.size == 0 or gets_name(key, 1, species, tree, missing)
  }

  reading.finds_every_tree(guide, season, for_backups, species, tree)
  if survey.branches(guide, season) returns found
      and couplets.of(found, for_backups, season) returns key
      and key.size > 0 {
    asking = found.filter(branch => couplets.is_answerable(branch, season))
    prove survey.is_sound(found[0], guide, season) and found[0].trail.size == 0
    prove couplets.is_answerable(found[0], season)
    prove identical(asking[0], found[0])
    prove every branch in found {
      telling.are_possible(branch.species, guide.traits, branch.trail)
    } by {
      survey.has_states_left(guide, season, branch.route, branch.trail, branch.species)
    }

    keeps_from(guide, season, found, asking, key, 1, species, tree, missing)
  }
}

// The branch has the tree's species, and each answer about a trait that can be seen is true of it.
// A backup may have sent it along a lead that its missing trait wouldn't have.
spec fn is_on_track(branch: Branch, species: Species, tree: Specimen, missing: [Int]) -> Bool {
  branch.species.has(species) and every given in branch.trail {
    is_missing(given.trait, missing)
      or (tree.get(given.trait.id) is some(shown) and given.states.has(shown))
  }
}

// The same, from any couplet where the tree is on track.
proof fn keeps_from(
  guide: Guide,
  season: Season,
  found: [Branch],
  asking: [Branch],
  key: [Couplet],
  number: Int,
  species: Species,
  tree: Specimen,
  missing: [Int],
) {
  require is_fair(tree, species, guide)
  require survey.is_whole(found, [])
    and every branch in found { survey.is_sound(branch, guide, season) }
  require every branch in found {
    telling.are_possible(branch.species, guide.traits, branch.trail)
  }

  require identical(asking, found.filter(branch => couplets.is_answerable(branch, season)))
  require key.size == asking.size and every at, couplet in key {
    couplets.is_couplet(couplet, asking[at], found, asking)
      and couplets.has_sound_backup(couplet, asking[at], guide.traits, season)
  }

  require 1 <= number <= key.size and is_on_track(asking[number - 1], species, tree, missing)
  claim gets_name(key, number, species, tree, missing)
  decreases key.size - number

  (couplet, branch) = (key[number - 1], asking[number - 1])
  prove survey.is_sound(branch, guide, season)
  prove couplets.is_couplet(couplet, branch, found, asking)
  under_a = found.first_where(
    it => couplets.is_made_from(couplet.leads[0], it, branch.route + [:a])
  ) else return
  under_b = found.first_where(
    it => couplets.is_made_from(couplet.leads[1], it, branch.route + [:b])
  ) else return
  stays_on_track(guide, season, couplet, branch, under_a, under_b, species, tree, missing)
  is_a = goes_on(couplet, :a, under_a, species, tree, missing)
  (lead, under) = if is_a { (couplet.leads[0], under_a) } else { (couplet.leads[1], under_b) }
  if lead.goes_to is some(next) {
    goes_forward(season, found, asking, number - 1, next - 1, lead.side, under)
    keeps_from(guide, season, found, asking, key, next, species, tree, missing)
  }
}

// The visitor is sent along a lead, and is still on track at the branch under it.
spec fn goes_on(
  couplet: Couplet,
  way: Way,
  under: Branch,
  species: Species,
  tree: Specimen,
  missing: [Int],
) -> Bool {
  (sends(couplet, way, tree, missing) or sends(couplet, :both, tree, missing))
    and is_on_track(under, species, tree, missing)
}

proof fn stays_on_track(
  guide: Guide,
  season: Season,
  couplet: Couplet,
  branch: Branch,
  under_a: Branch,
  under_b: Branch,
  species: Species,
  tree: Specimen,
  missing: [Int],
) {
  require is_fair(tree, species, guide) and is_on_track(branch, species, tree, missing)
  require survey.is_sound(branch, guide, season) and couplet.trait == branch.asked
  require survey.is_sound(under_a, guide, season) and survey.is_sound(under_b, guide, season)
  require couplet.leads.size == 2 and couplet.leads[0].side == :a and couplet.leads[1].side == :b
  require couplets.is_made_from(couplet.leads[0], under_a, branch.route + [:a])
  require couplets.is_made_from(couplet.leads[1], under_b, branch.route + [:b])
  require couplets.has_sound_backup(couplet, branch, guide.traits, season)
  require telling.are_possible(branch.species, guide.traits, branch.trail)
  claim goes_on(couplet, :a, under_a, species, tree, missing)
    or goes_on(couplet, :b, under_b, species, tree, missing)

  trait = couplet.trait
  steps_down(guide, season, couplet, branch, couplet.leads[0], under_a, species, tree, missing)
  steps_down(guide, season, couplet, branch, couplet.leads[1], under_b, species, tree, missing)
  if not is_missing(trait, missing) { return }

  // The species has a state left, so it follows one of the leads.
  prove telling.are_possible_for(trait, branch.species, branch.trail)
  prove under_a.species.has(species) or under_b.species.has(species)
  instead = couplet.backup else return
  shows_what_is_left(guide, branch, instead.trait, species, tree, missing)
  shown = tree.get(instead.trait.id) else return
  way = backup.way_of(
    shown,
    instead.trait,
    branch,
    couplet.leads[0].species,
    couplet.leads[1].species,
  )
  prove backup.could_be_met(shown, instead.trait, branch)
  prove sends(couplet, way, tree, missing)
}

// What the tree shows of a trait that can be seen hasn't been ruled out.
proof fn shows_what_is_left(
  guide: Guide,
  branch: Branch,
  trait: Trait,
  species: Species,
  tree: Specimen,
  missing: [Int],
) {
  require is_fair(tree, species, guide) and is_on_track(branch, species, tree, missing)
  require specimen.is_about(branch.trail, guide.traits)
    and guide.traits.has(trait)
    and not is_missing(trait, missing)
  claim tree.get(trait.id) is some(shown) and telling.is_left(shown, species, trait, branch.trail)
}

// What becomes of the tree along one lead.
proof fn steps_down(
  guide: Guide,
  season: Season,
  couplet: Couplet,
  branch: Branch,
  lead: Lead,
  under: Branch,
  species: Species,
  tree: Specimen,
  missing: [Int],
) {
  require is_fair(tree, species, guide) and is_on_track(branch, species, tree, missing)
  require survey.is_sound(branch, guide, season) and survey.is_sound(under, guide, season)
  require couplet.trait == branch.asked
    and couplets.is_made_from(lead, under, branch.route + [lead.side])
  claim every state in couplet.trait.states {
    if telling.is_left(state.id, species, couplet.trait, branch.trail)
        and written.side_for(guide, season, branch.route, state.id) == lead.side {
      under.species.has(species) and lead.labels.has(state.label)
    }
  }

  claim if is_missing(couplet.trait, missing) and under.species.has(species) {
    is_on_track(under, species, tree, missing)
  }

  claim if not is_missing(couplet.trait, missing) {
    tree.get(couplet.trait.id) is some(shown)
      and fits(tree, couplet, lead)
        == (written.side_for(guide, season, branch.route, shown) == lead.side)
      and if fits(tree, couplet, lead) { is_on_track(under, species, tree, missing) }
  }

  last = branch.route.size
  (earlier, given) = (under.trail[..last], under.trail[last])
  prove written.is_answer(guide, season, branch.route, lead.side, earlier, given)
  written.trails_agree(guide, season, branch.route, earlier, branch.trail)

  prove every it in branch.trail { flow.could_give(species, it) }
  prove every it in earlier { flow.could_give(species, it) }

  if not is_missing(couplet.trait, missing) {
    shows_what_is_left(guide, branch, couplet.trait, species, tree, missing)
  }
}
