// What a count means, in terms of the stored fragments. None of this runs. The only code that
// it calls is `lower_bound.minimum`, which has claims of its own.
part of counts

// Returns the fragment that has this label, if it's one that should be counted.
pub spec fn counted(state: State, scope: Scope, label: Text) -> Fragment? {
  fragment = try state.fragments.row((scope.dig, label))
  if is_in_scope(fragment, scope) { fragment } else { none }
}

spec fn is_in_scope(fragment: Fragment, scope: Scope) -> Bool {
  grid.lies_in_any(scope.areas, fragment.square, fragment.depth_cm)
    and (scope.only is none or scope.only == fragment.species)
}

// Returns whether each fragment that should be counted is there once, under its species, and
// nothing else is.
spec fn is_gathered(by_species: Map<Text, Found>, state: State, scope: Scope) -> Bool {
  (every label: Text { has_if_counted(by_species, label, state, scope) }) and every species: Text {
    if by_species.get(species) is some(found) { has_only_counted(found, species, state, scope) }
  }
}

spec fn has_if_counted(
  by_species: Map<Text, Found>,
  label: Text,
  state: State,
  scope: Scope,
) -> Bool {
  fragment = counted(state, scope, label) else return true
  by_species.get(fragment.species) is some(found) and found.labels.has(label)
}

spec fn has_only_counted(found: Found, species: Text, state: State, scope: Scope) -> Bool {
  template = state.templates.row(species) else return false
  found.pieces.size == found.labels.size > 0
    and found.labels.all_distinct(label => label)
    and every at, label in found.labels {
      counted(state, scope, label) is some(fragment)
        and fragment.species == species
        and pieces.is_faithful(template, fragment.seen, found.pieces[at])
    }
}

// Returns whether the count has one entry for each species that was found, and adds them up.
spec fn sums_up(whole: Count, by_species: Map<Text, Found>, state: State) -> Bool {
  whole.species.all_distinct(entry => entry.species)
    and (every species, _ in by_species {
      any entry in whole.species { entry.species == species }
    })
    and (every entry in whole.species {
      by_species.get(entry.species) is some(found)
        and state.templates.row(entry.species) is some(template)
        and is_count_of(entry, found, template)
    })
    and whole.animals == whole.species.sum(entry => entry.animals)
    and whole.fragment_count == whole.species.sum(entry => entry.fragment_count)
}

spec fn is_count_of(entry: SpeciesCount, found: Found, template: Template) -> Bool {
  opaque

  is_countable(found, template)
    and lower_bound.minimum(template, found.pieces) returns _
    and entry.animals == lower_bound.minimum(template, found.pieces).animals
    and entry.fragment_count == found.labels.size
}

// Returns whether a reader who has only the template and the listed fragments could confirm the
// count. It goes by names, as they would, and not by positions.
spec fn is_established(entry: SpeciesCount, state: State, scope: Scope) -> Bool {
  opaque

  template = state.templates.row(entry.species) else return false
  entry.animals == entry.evidence.sum(group => group.animals)
    and (every group in entry.evidence {
      needs_its_animals(group, template)
        and lists_truly(group, entry.species, template, state, scope)
    })
    and every i in 1..entry.evidence.size {
      is_younger(template, entry.evidence[i - 1].oldest, entry.evidence[i].youngest)
    }
}

// Returns whether one animal fewer wouldn't have room for the fragments.
spec fn needs_its_animals(group: Evidence, template: Template) -> Bool {
  part = group.repeated else return group.animals == 1 and group.fragments.size == 1
  group.animals >= 1
    and (group.animals - 1) * part.per_body < group.fragments.size
    and any bone in template.bones {
      bone.name == part.bone
        and part.per_body == match part.side {
          some(:left) => bone.left
          some(:right) => bone.right
          some(:midline) => bone.midline
          none => bone.left + bone.right + bone.midline
        }
    }
}

// Returns whether the labels are those of different fragments in the selection, and all that the
// group says is true of each.
spec fn lists_truly(
  group: Evidence,
  species: Text,
  template: Template,
  state: State,
  scope: Scope,
) -> Bool {
  group.fragments.all_distinct(label => label) and every label in group.fragments {
    counted(state, scope, label) is some(fragment)
      and fragment.species == species
      and has_repeated(fragment.seen, group.repeated)
      and died_within(template, fragment.seen, group.youngest, group.oldest)
  }
}

spec fn has_repeated(seen: Description, shared: Repeated?) -> Bool {
  part = shared else return true
  seen.bone == part.bone
    and seen.zones.has(part.zone)
    and (part.side is none or part.side == seen.side)
}

// Returns whether the fragment's animal can only have died at one of these ages.
spec fn died_within(template: Template, seen: Description, youngest: Name, oldest: Name) -> Bool {
  opaque

  name = seen.stage else return template.ages.first() == youngest and template.ages.last() == oldest
  any bone in template.bones {
    bone.name == seen.bone and any stage in bone.stages {
      stage.name == name
        and (youngest == stage.youngest or is_younger(template, youngest, stage.youngest))
        and (stage.oldest == oldest or is_younger(template, stage.oldest, oldest))
    }
  }
}

spec fn is_younger(template: Template, age: Name, other: Name) -> Bool {
  template.ages.find(age) is some(at)
    and template.ages.find(other) is some(other_at)
    and at < other_at
}

proof fn ages_keep_their_order(template: Template, ages: Span) {
  require ages.oldest < template.ages.size

  claim every seen: Description, piece: Piece {
    if pieces.is_faithful(template, seen, piece)
        and ages.youngest <= piece.ages.youngest
        and piece.ages.oldest <= ages.oldest {
      died_within(template, seen, template.ages[ages.youngest], template.ages[ages.oldest])
    }
  }
}

spec fn size_of(by_species: Map<Text, Found>) -> Int {
  by_species.entry_list().sum(entry => entry.value.labels.size)
}

spec fn is_countable(found: Found, template: Template) -> Bool {
  found.labels.size == found.pieces.size
    and every piece in found.pieces { pieces.is_from(template, piece) }
}
