// How well the numbered key does for a visitor who can see none of the marked traits.
import ./couplets { Couplet, Lead }
import ./species { Species }
import ./traits { Trait }

// Returns the species that have some tree which wouldn't end with its own name alone. A tree always
// ends with its own, so that's one which could get to another.
pub fn unnamed(key: [Couplet], all: [Species]) -> List<Species> {
  all.filter(species => if key.is_empty() {
    all.size > 1
  } else {
    meets_another(key, 1, species, [])
  })
}

// Whether a tree of the species could get from this couplet to another's name. A tree shows the
// same state each time that it's asked, so `ruled_out` has those that wouldn't have led here.
fn meets_another(key: [Couplet], number: Int, species: Species, ruled_out: [Int]) -> Bool {
  couplet = key[number - 1]
  couplet.leads.any(lead => {
    if lead.species.all(other => other.id == species.id) { return false }
    var strays = List<Int>()
    if sign_for(couplet, lead) is some(sign) {
      left = sign.trait.states.filter(
        it => species.could_show(sign.trait, it.id) and not ruled_out.has(it.id)
      )
      strays = left.filter(it => not sign.labels.has(it.label)).map(it => it.id)
      if strays.size == left.size { return false }
    }

    next = lead.goes_to else return true
    meets_another(key, next, species, ruled_out + strays)
  })
}

// A visitor takes a lead if their tree shows a state with one of these labels.
data Sign { trait: read Trait, labels: List<Text> }

// It's none if they take the lead whatever they see.
fn sign_for(couplet: Couplet, lead: Lead) -> Sign? {
  if not couplet.trait.may_be_missing { return Sign { trait: couplet.trait, labels: lead.labels } }
  if couplet.backup is not some(instead) { return none }
  Sign {
    trait: instead.trait,
    labels: instead.groups.filter(it => it.way.includes(lead.side)).flat_map(it => it.labels),
  }
}
