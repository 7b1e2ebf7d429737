import ./backup_model
import ./fixtures { names }
import ./grove
import ./parks { Plan, TraitBits, Tree }
import ./traits { Season, Trait }

test "a species that's reached along both leads is listed once" {
  var guide = grove.of(elm: [grove.furrowed, grove.alternate])
  guide.traits.truncate(1)
  guide.outlines[:summer].clear_from([:b])
  walk = after([:nothing_to_see], parks.key_of(guide, :summer), guide.species)
  expect walk.number() is none and names(walk.species()) == ["Oak", "Elm", "Maple"]
}

fn fits(tree: Tree, trait: Trait, labels: [Text]) -> Bool {
  trait.states.any(state => tree.shown.has(state.id) and labels.has(state.label))
}

// What a visitor presses, going by the words alone.
fn press(walk: Walk, couplet: Couplet, tree: Tree, missing: [Int]) -> Step {
  if missing.has(couplet.trait.id) and not walk.is_at_backup { return :nothing_to_see }
  fitting = if walk.is_at_backup and couplet.backup is some(instead) {
    instead.groups.filter(it => fits(tree, instead.trait, it.labels)).map(it => it.way)
  } else {
    couplet.leads.filter(it => fits(tree, couplet.trait, it.labels)).map(it => Way.of(it.side))
  }

  // Nothing fits only on a path that they took by trying both.
  expect fitting.size == 1 or (fitting.is_empty() and walk.has_tried_both)
  :go(fitting.first() else return :none_of_these)
}

test "a visitor ends with the slow model's names, and their own, whichever marked traits they can't see" (
  plan: Plan,
  season: Season,
  missing_bits: TraitBits,
) {
  guide = parks.park(plan)
  key = parks.key_of(guide, season)
  missing = parks.park(Plan { ..plan, marked: plan.marked & missing_bits }).traits
    .filter(it => it.may_be_missing)
    .map(it => it.id)
  for tree in parks.trees(guide, plan.seed) {
    var walk = start(key, guide.species)
    while walk.number() is some(number) {
      walk.take_step(key, press(walk, key[number - 1], tree, missing))
      expect walk.species().has(tree.species)
    }

    expect walk.species() == backup_model.names_from(guide, season, [], tree, missing)
  }
}
