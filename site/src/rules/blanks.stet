// Warnings about printed questions that a visitor may not be able to answer. A blank record could
// mean that the trait is unknown or that it doesn't apply, so both are warned of.
import ./couplets
import ./outline { Route }
import ./species { Species }
import ./survey { Branch }
import ./traits { Season, Trait }
import ./words

// `unrecorded` has the species that reach the question, and have no record of its trait.
pub data Warning { number: Int, route: Route, trait: Trait, unrecorded: List<Species> }

pub fn Warning.text(self) -> Text {
  "Question {@number}, {@trait.name}, isn't recorded for {@unrecorded.size} species there. If it doesn't apply, a visitor can't answer."
}

// Gives the first warning in full, and the numbers of any others.
pub fn summary(all: [Warning]) -> Text? {
  first = try all.first()
  if all.size == 1 { return first.text() }
  "{first.text()} Check {words.listed(all[1..].map(it => "{it.number}"), "and")} too."
}

// Returns the warnings for a season's printed key, from the lowest number up.
pub fn warnings(branches: [Branch], season: Season) -> List<Warning> {
  spec asking = branches.filter(branch => couplets.is_answerable(branch, season))
  claim warns_of(result, asking)
  claim every at in 1..result.size { result[at - 1].number < result[at].number }

  var found = List<Warning>()
  printed = couplets.printed_branches(branches, season)
  for at, branch in printed {
    invariant warns_of(found, asking[..at])

    trait = branch.asked else panic("a printed branch has a question")
    unrecorded = branch.species.filter(species => species.is_unknown(trait))
    proof filter_same(
      branch.species,
      species => species.is_unknown(trait),
      species => is_blank(species, trait),
    )
    if not trait.may_be_missing and not unrecorded.is_empty() {
      found.push(Warning { number: at + 1, route: branch.route, trait, unrecorded })
    }
  }

  found
}

// Each of these questions that needs a warning has one, by its number, and there's no other.
spec fn warns_of(given: [Warning], asking: [Branch]) -> Bool {
  (every at, branch in asking {
    if needs_warning(branch) {
      any it in given { it.number == at + 1 }
    }
  })
    and every it in given {
      1 <= it.number <= asking.size
        and needs_warning(asking[it.number - 1])
        and is_about(it, asking[it.number - 1])
    }
}

spec fn needs_warning(branch: Branch) -> Bool {
  branch.asked is some(trait)
    and not trait.may_be_missing
    and any species in branch.species { is_blank(species, trait) }
}

spec fn is_about(warning: Warning, branch: Branch) -> Bool {
  warning.route == branch.route
    and warning.trait == branch.asked
    and warning.unrecorded == branch.species.filter(species => is_blank(species, warning.trait))
}

spec fn is_blank(species: Species, trait: Trait) -> Bool {
  every state in trait.states { not species.recorded.has(state.id) }
}

// Whichever traits its backups are chosen from, the printed key gives each warning's question the
// warning's number.
pub proof fn matches_the_paper(branches: [Branch], for_backups: [Trait], season: Season) {
  claim if couplets.of(branches, for_backups, season) returns key
      and warnings(branches, season) returns given {
    every it in given {
      1 <= it.number <= key.size
        and key[it.number - 1].route == it.route
        and key[it.number - 1].trait == it.trait
    }
  }
}
