// An outline as a numbered key. A *couplet* is a question, and a *lead* is one of its answers.
import ./backup { Backup, Way }
import ./flow { Side }
import ./outline { Route }
import ./proofs/telling
import ./species { Species }
import ./survey { Branch }
import ./traits { Season, Trait }
import ./words

// A lead is for a tree that shows a state with one of its `labels`. It sends the visitor to the
// couplet `goes_to`, or else ends with its species.
pub data Lead { side: Side, labels: List<Text>, goes_to: Int?, species: List<Species> }

pub fn Lead.wording(self) -> Text {
  claim if @labels.size > 0 { words.says(result, @labels, "or") }

  words.choices(@labels)
}

pub fn Lead.names(self) -> Text {
  claim words.says(result, @species.map(species => species.name), "or")

  words.listed(@species.map(species => species.name), "or")
}

// Only a question whose trait may be missing can have a `backup`. If it has none, a visitor with
// nothing to see tries both leads.
pub data Couplet { key number: Int, route: Route, trait: Trait, leads: List<Lead>, backup: Backup? }

// What's printed for a visitor who can't find the trait, if it's one that may be missing.
pub fn Couplet.backup_line(self) -> Text? {
  if not @trait.may_be_missing { return none }
  instead = @backup else return "Nothing to see? Try both."
  groups = instead.groups.map(group => "{words.choices(group.labels)}: {@directions(group.way)}")
  "Nothing to see? {instead.trait.name} {groups.join("; ")}."
}

pub fn Couplet.directions(self, way: Way) -> Text {
  if way == :both { "try both" } else { "{@number}{way.name}" }
}

pub fn Couplet.shared_phrase(self) -> Text? {
  words.shared_phrase(@leads[0].labels, @leads[1].labels)
}

// Numbers the questions that a visitor can reach and answer, from the top of the outline down. A
// question that's out of season is left out, so the lead before it lists all of its species.
// The backups are chosen from `for_backups`, which has no effect on the questions or the leads.
pub fn of(branches: [Branch], for_backups: [Trait], season: Season) -> List<Couplet> {
  claim every at, couplet in result {
    couplet.number == at + 1 and couplet.trait.seasons.has(season)
  }

  claim is_key_to(result, branches, season)

  // A backup never relies on a trait that's out of season, marked, or unknown for a species there.
  spec answerable = branches.filter(branch => is_answerable(branch, season))
  claim every at, couplet in result {
    has_sound_backup(couplet, answerable[at], for_backups, season)
  }

  var couplets = List<Couplet>()
  asking = printed_branches(branches, season)
  numbers = Map.of_pairs(List.filled_by(asking.size, at => (asking[at].route, at + 1)))
  by_route = Map.of(branches, branch => (branch.route, branch))
  prove every route, number in numbers {
    1 <= number <= asking.size and asking[number - 1].route == route
  }

  prove every branch in asking { numbers.has(branch.route) }
  prove every route, under in by_route {
    any branch in branches { branch.route == route and identical(branch, under) }
  }

  for at, branch in asking {
    // Each question that's been passed has its couplet.
    invariant couplets.size == at
    invariant every done, couplet in couplets {
      is_couplet(couplet, asking[done], branches, asking)
    }

    invariant every done, couplet in couplets {
      has_sound_backup(couplet, asking[done], for_backups, season)
    }

    trait = branch.asked else panic("a printed branch has a question")
    a = lead_to(by_route[copy branch.route + [:a]], :a, numbers)
    b = lead_to(by_route[copy branch.route + [:b]], :b, numbers)
    prove is_lead(a, branch.route, :a, branches, asking)
    prove is_lead(b, branch.route, :b, branches, asking)
    instead = if trait.may_be_missing {
      backup.choose(for_backups, season, branch, a.species, b.species)
    } else {
      none
    }

    couplets.push(Couplet {
      number: at + 1,
      route: branch.route,
      trait,
      leads: [a, b],
      backup: instead,
    })
  }

  couplets
}

fn lead_to(under: Branch, side: Side, numbers: Map<Route, Int>) -> Lead {
  Lead { side, labels: labels(under), goes_to: numbers.get(under.route), species: under.species }
}

// The key has a couplet for each question that a visitor can get to and answer, in the same order.
pub spec fn is_key_to(key: [Couplet], branches: [Branch], season: Season) -> Bool {
  asking = branches.filter(branch => is_answerable(branch, season))
  key.size == asking.size
    and every at, couplet in key { is_couplet(couplet, asking[at], branches, asking) }
}

pub spec fn is_couplet(
  couplet: Couplet,
  branch: Branch,
  branches: [Branch],
  asking: [Branch],
) -> Bool {
  couplet.route == branch.route
    and couplet.trait == branch.asked
    and couplet.leads.size == 2
    and is_lead(couplet.leads[0], branch.route, :a, branches, asking)
    and is_lead(couplet.leads[1], branch.route, :b, branches, asking)
}

pub spec fn has_sound_backup(
  couplet: Couplet,
  branch: Branch,
  for_backups: [Trait],
  season: Season,
) -> Bool {
  if couplet.backup is some(it) {
    couplet.trait.may_be_missing
      and for_backups.has(it.trait)
      and telling.can_depend_on(it.trait, season, branch.species)
      and couplet.leads.size == 2
      and backup.is_well_grouped(it, branch, couplet.leads[0].species, couplet.leads[1].species)
  } else {
    true
  }
}

pub spec fn is_answerable(branch: Branch, season: Season) -> Bool {
  branch.asked is some(trait)
    and trait.seasons.has(season)
    and every given in branch.trail { given.trait.seasons.has(season) }
}

// A lead has the labels and the species of the branch under its answer. It goes to that branch's
// couplet, if there is one.
pub spec fn is_lead(
  lead: Lead,
  from: [Side],
  side: Side,
  branches: [Branch],
  asking: [Branch],
) -> Bool {
  to = from + [side]
  lead.side == side
    and (any under in branches { is_made_from(lead, under, to) })
    and if lead.goes_to is some(number) {
      1 <= number <= asking.size and asking[number - 1].route == to
    } else {
      every branch in asking { branch.route != to }
    }
}

pub spec fn is_made_from(lead: Lead, under: Branch, route: [Side]) -> Bool {
  under.route == route
    and lead.species == under.species
    and if under.trail.last() is some(given) { words.are_labels(lead.labels, given, under.species) }
}

// Returns the branches whose questions are printed, in the order of their numbers.
pub fn printed_branches(branches: [Branch], season: Season) -> List<Branch> {
  claim identical(result, branches.filter(branch => is_answerable(branch, season)))

  proof filter_same(
    branches,
    branch => is_printed(branch, season),
    branch => is_answerable(branch, season),
  )
  branches.filter(branch => is_printed(branch, season))
}

fn is_printed(branch: Branch, season: Season) -> Bool {
  branch.asked is some(trait) and trait.is_visible(season) and branch.is_reachable(season)
}

// Says what a visitor sees who gives the last answer on the way to a branch.
pub fn wording(branch: Branch) -> Text {
  if branch.trail.is_empty() { "" } else { words.choices(labels(branch)) }
}

fn labels(branch: Branch) -> List<Text> {
  words.labels(branch.trail.last() else return [], branch.species)
}
