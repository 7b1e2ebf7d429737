// Lists, as they're said in a sentence.
import unicode
import ./flow { Answer }
import ./proofs/specimen
import ./species { Species }

// Returns "a", "a or b" or "a, b or c", with `last` in the place of "or".
pub fn listed(items: [Text], last: Str) -> Text {
  claim says(result, items, last)

  if items.size <= 1 { return items.join("") }
  "{items[..items.size - 1].join(", ")} {last} {items[items.size - 1]}"
}

// The text has each of the items in turn, with commas between all but the last two.
pub spec fn says(text: Str, items: [Text], last: Str) -> Bool {
  if items.size == 0 { return text == "" }
  if items.size == 1 { return text == items[0] }
  text == items[..items.size - 1].join(", ") + " " + last + " " + items[items.size - 1]
}

pub fn choices(offered: [Text]) -> Text {
  claim if offered.size == 0 { result == "none of these" } else { says(result, offered, "or") }

  if offered.is_empty() { "none of these" } else { listed(offered, "or") }
}

// Returns the labels of an answer's states. To keep it short, that's only those which one of its
// `followers` could show, unless it has none.
pub fn labels(given: Answer, followers: [Species]) -> List<Text> {
  claim are_labels(result, given, followers)

  shown = given.states.filter(state => {
    followers.is_empty() or followers.any(species => species.could_show(given.trait, state))
  })

  prove every state: Int { shown.has(state) == is_offered(state, given, followers) }
  given.trait.labels(shown)
}

pub spec fn are_labels(offered: [Text], given: Answer, followers: [Species]) -> Bool {
  (every state in given.trait.states {
    if is_offered(state.id, given, followers) { offered.has(state.label) }
  })
    and every label in offered {
      any state in given.trait.states {
        state.label == label and is_offered(state.id, given, followers)
      }
    }
}

pub spec fn is_offered(state: Int, given: Answer, followers: [Species]) -> Bool {
  given.states.has(state)
    and (followers.size == 0
      or any species in followers { specimen.may_show(species, given.trait, state) })
}

// Returns a phrase that a reader would find in both of a question's answers, given their labels. A
// label such as "red or brown" reads as two. Two empty answers share none, as nobody gets to them.
pub fn shared_phrase(one: [Text], other: [Text]) -> Text? {
  if one.is_empty() and other.is_empty() { return none }
  others = phrases(choices(other))
  phrases(choices(one)).first_where(phrase => others.has(phrase))
}

// Leaves out what a reader doesn't notice: case, spacing and invisible characters.
fn phrases(wording: Str) -> List<Text> {
  var seen = ""
  for letter in wording.chars {
    if not unicode.is_default_ignorable(letter) { seen.push_char(letter) }
  }

  plain = unicode.name_key(unicode.words(seen).join(" ")).replace(" or ", ",")
  plain.split(',').list().map(part => Text(part.trim())).filter(part => part != "")
}

expect listed([], "or") == "" and listed(["a"], "or") == "a"
expect listed(["a", "b"], "or") == "a or b" and listed(["a", "b", "c"], "and") == "a, b and c"
