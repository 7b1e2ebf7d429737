// Lists, as they're said in a sentence.
import ./flow { Answer }
import ./species { Species }

// Returns "a", "a or b" or "a, b or c", with `last` in the place of "or".
pub fn listed(items: [Text], last: Str) -> Text {
  if items.size <= 1 { return items.join("") }
  "{items[..items.size - 1].join(", ")} {last} {items[items.size - 1]}"
}

// Lists the states of an answer. To keep it short, that's only those which one of its `followers`
// could show, unless it has none.
pub fn states(given: Answer, followers: [Species]) -> Text {
  if given.states.is_empty() { return "none of these" }
  shown = given.states.filter(state => {
    followers.is_empty() or followers.any(species => species.could_show(given.trait, state))
  })

  listed(given.trait.labels(shown), "or")
}

expect listed([], "or") == "" and listed(["a"], "or") == "a"
expect listed(["a", "b"], "or") == "a or b" and listed(["a", "b", "c"], "and") == "a, b and c"
