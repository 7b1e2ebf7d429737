// The numbered key that's printed. A *couplet* is a question, and a *lead* is one of its answers.
import ./flow { Side }
import ./outline { Route }
import ./species { Species }
import ./survey { Branch }
import ./traits { Season, Trait }
import ./words

// A lead sends the visitor to the couplet `goes_to`, or else ends with its species.
pub data Lead { side: Side, wording: Text, goes_to: Int?, species: List<Species> }

pub data Couplet { key number: Int, route: Route, trait: Trait, leads: List<Lead> }

// Numbers the questions that a visitor can reach and answer, from the top of the outline down. A
// question that's out of season is left out, so the lead before it lists all of its species.
pub fn numbered(branches: [Branch], season: Season) -> List<Couplet> {
  claim every at, couplet in result {
    couplet.number == at + 1 and couplet.trait.seasons.has(season)
  }

  var couplets = List<Couplet>()
  asking = branches.filter(branch => is_printed(branch, season))
  numbers = Map.of_pairs(List.filled_by(asking.size, at => (asking[at].route, at + 1)))
  by_route = Map.of(branches, branch => (branch.route, branch))
  for at, branch in asking {
    trait = branch.asked else panic("a printed branch has a question")
    leads = Side.all.map(side => {
      under = by_route[copy branch.route + [side]]
      Lead {
        side,
        wording: wording(under),
        goes_to: numbers.get(under.route),
        species: under.species,
      }
    })

    couplets.push(Couplet { number: at + 1, route: branch.route, trait, leads })
  }

  couplets
}

fn is_printed(branch: Branch, season: Season) -> Bool {
  branch.asked is some(trait) and trait.is_visible(season) and branch.is_reachable(season)
}

// Says what a visitor sees who gives the last answer on the way to a branch.
pub fn wording(branch: Branch) -> Text {
  given = branch.trail.last() else return ""
  words.states(given, branch.species)
}
