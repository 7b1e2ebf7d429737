// A visitor's progress through the numbered key, which forks wherever they try both leads.
import ./backup { Way }
import ./couplets { Couplet }
import ./outline { Route }
import ./proofs/reading_backups
import ./proofs/specimen { Specimen }
import ./species { Species }

// `go` is an answer, either to a question or to its backup.
pub type Step = go(Way) | nothing_to_see | none_of_these

// As far as the visitor has got along one route. It has ended if it goes to no couplet.
pub data Path { route: Route, goes_to: Int?, species: List<Species> }

// `paths` are those that haven't been dropped, in the order that they're walked.
pub data Walk { paths: List<Path>, is_at_backup: Bool = false, has_tried_both: Bool = false }

pub fn start(key: [Couplet], all: [Species]) -> Walk {
  claim every visitor: Visitor {
    if all.has(visitor.species)
        and (key.size == 0
          or reading_backups.gets_name(key, 1, visitor.species, visitor.tree, visitor.missing)) {
      will_name(result, key, visitor)
    }
  }

  Walk { paths: [Path { route: [], goes_to: if key.is_empty() { none } else { 1 }, species: all }] }
}

// The number of the couplet that the visitor is at, or none once every path has ended.
pub fn Walk.number(self) -> Int? {
  @paths.first_where(path => path.goes_to is not none)?.goes_to
}

// The species that are still possible, each once. When the walk is over, they're its result.
pub fn Walk.species(self) -> List<Species> {
  claim every it: Species {
    result.has(it) == any path in @paths { path.species.has(it) }
  }

  claim result.all_distinct(it => it)

  var found = List<Species>()
  for path in @paths {
    for species in path.species {
      if not found.has(species) { found.push(species) }
    }
  }

  found
}

// Takes a step at the current couplet. Once the walk is over, there's none to take.
pub fn Walk.take_step(edit self, key: [Couplet], step: Step) {
  // No truthful step loses the visitor's own species.
  claim every visitor: Visitor {
    if will_name(old self, key, visitor)
        and (old self).number() is some(number)
        and is_truthful(step, key[number - 1], visitor) {
      will_name(self, key, visitor)
    }
  }

  at = @paths.find_where(path => path.goes_to is not none) else return
  couplet = key[(@paths[at].goes_to else return) - 1]
  @is_at_backup = step == :nothing_to_see and couplet.backup is not none
  match step {
    :go(way) => @follow(at, couplet, way)
    :nothing_to_see => if couplet.backup is none { @follow(at, couplet, :both) }
    :none_of_these => _ = @paths.remove(at)
  }
}

// Replaces the path at `at` with one for each of the leads that are taken.
fn Walk.follow(edit self, at: Int, couplet: Couplet, way: Way) {
  onward = couplet.leads.filter(lead => way.includes(lead.side)).map(lead => Path {
    route: couplet.route + [lead.side],
    goes_to: lead.goes_to,
    species: lead.species,
  })

  @paths = @paths[..at] + onward + @paths[at + 1..]
  if way == :both { @has_tried_both = true }
}

pub fn after(steps: [Step], key: [Couplet], all: [Species]) -> Walk {
  var walk = start(key, all)
  for step in steps { walk.take_step(key, step) }

  walk
}

// Someone with a tree of this species, which lacks the traits whose ids are in `missing`.
pub spec data Visitor { species: Species, tree: Specimen, missing: List<Int> }

// Some path has ended with their species, or will if they go on as the paper says.
pub spec fn will_name(walk: Walk, key: [Couplet], visitor: Visitor) -> Bool {
  any path in walk.paths {
    if path.goes_to is some(number) {
      reading_backups.gets_name(key, number, visitor.species, visitor.tree, visitor.missing)
    } else {
      path.species.has(visitor.species)
    }
  }
}

// They choose a way if the paper sends them that way, and "None of these" only if it sends them
// nowhere. They can always say that there's nothing to see.
pub spec fn is_truthful(step: Step, couplet: Couplet, visitor: Visitor) -> Bool {
  match step {
    :go(way) => reading_backups.sends(couplet, way, visitor.tree, visitor.missing)
    :nothing_to_see => true
    :none_of_these => every way: Way {
      not reading_backups.sends(couplet, way, visitor.tree, visitor.missing)
    }
  }
}
