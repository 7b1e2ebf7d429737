// What the forms ask of a name or a label. A saved guide is held to the same.
import unicode

pub fn is_blank(name: Str) -> Bool { unicode.trim(name).is_empty() }

// Whether they're the same, apart from their case and the space around them.
pub fn are_same(one: Str, other: Str) -> Bool { unicode.name_key(one) == unicode.name_key(other) }

// Whether no two are the same in that way.
pub fn are_distinct(names: [Text]) -> Bool {
  Set.of(names.map(name => unicode.name_key(name))).size == names.size
}

// Whether a reader could tell which is meant by each of these.
pub fn are_clear(names: [Text]) -> Bool {
  not names.any(name => is_blank(name)) and are_distinct(names)
}
