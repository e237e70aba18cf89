// What a report means, in terms of the stored fragments. None of this runs, and it shares no
// function with the code that it judges.
part of counts

// Returns the fragment that has this label, if it's one that should be counted.
spec fn counted(state: State, scope: Scope, label: Text) -> Fragment? {
  fragment = try state.fragments.row((scope.dig, label))
  if not grid.lies_in_any(scope.selection.areas, fragment.square, fragment.depth_cm) { return none }
  if scope.only is none or scope.only == fragment.species { fragment } else { none }
}

// Returns whether each fragment that should be counted is there once, under its species, and
// nothing else is.
spec fn is_gathered(by_species: Map<Text, Found>, state: State, scope: Scope) -> Bool {
  (every label: Text { has_if_counted(by_species, label, state, scope) }) and every species: Text {
    if by_species.get(species) is some(found) { has_only_counted(found, species, state, scope) }
  }
}

spec fn has_if_counted(
  by_species: Map<Text, Found>,
  label: Text,
  state: State,
  scope: Scope,
) -> Bool {
  fragment = counted(state, scope, label) else return true
  by_species.get(fragment.species) is some(found) and found.labels.has(label)
}

spec fn has_only_counted(found: Found, species: Text, state: State, scope: Scope) -> Bool {
  state.templates.row(species) == found.template
    and found.pieces.size == found.labels.size > 0
    and found.labels.all_distinct(label => label)
    and every at, label in found.labels {
      counted(state, scope, label) is some(fragment)
        and fragment.species == species
        and pieces.is_faithful(found.template, fragment.seen, found.pieces[at])
    }
}

// Returns whether the report has one entry for each species that was found, and adds them up.
spec fn sums_up(whole: Report, by_species: Map<Text, Found>) -> Bool {
  whole.species.all_distinct(entry => entry.species)
    and (every species, _ in by_species {
      any entry in whole.species { entry.species == species }
    })
    and (every entry in whole.species {
      by_species.get(entry.species) is some(found) and is_count_of(entry, found)
    })
    and whole.animals == whole.species.sum(entry => entry.animals)
    and whole.fragment_count == whole.species.sum(entry => entry.fragment_count)
}

// `minimum` has its own claims, in counting.stet.
spec fn is_count_of(entry: SpeciesReport, found: Found) -> Bool {
  counting.minimum(found.template, found.pieces) returns _
    and entry.animals == counting.minimum(found.template, found.pieces).animals
    and entry.fragment_count == found.labels.size
}
