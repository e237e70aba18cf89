// The names that people give things. Each has one spelling, so they can be compared with `==`.

const name_characters = ascii_set("abcdefghijklmnopqrstuvwxyz0123456789-")

// Names a species, a bone, a zone, a stage, an age, a dig or a selection.
pub type Name = Text
  where 1 <= it.size <= 64 and it.bytes.all(byte => name_characters.has(byte)),
    "must be 1 to 64 lower-case letters, digits and hyphens"

pub fn are_distinct(names: [Name]) -> Bool { Set.of(names).size == names.size }
