// The names that people give things.

const name_characters = ascii_set("abcdefghijklmnopqrstuvwxyz0123456789-")

// Names a species, a bone, a zone, a stage, an age, a dig, a selection or a report. It has only one
// spelling.
pub type Name = Text
  where 1 <= it.size <= 64 and it.bytes.all(byte => name_characters.has(byte)),
    "must be 1 to 64 lower-case letters, digits and hyphens"

pub fn are_distinct(names: [Name]) -> Bool {
  claim result == names.all_distinct(name => name)

  Set.of(names).size == names.size
}

const label_characters = ascii_set_where(c => c is 'a'..='z' | 'A'..='Z' | '0'..='9' | '-' | '.')

// The catalog number that's written on a fragment. Compare labels by `label_key`.
pub type Label = Text
  where 1 <= it.size <= 64 and it.bytes.all(byte => label_characters.has(byte)) and it[0] != '.',
    "must be 1 to 64 letters, digits, hyphens and dots, and can't start with a dot"

pub fn label_key(label: Label) -> Text { label.upper_ascii() }
