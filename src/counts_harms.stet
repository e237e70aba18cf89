// The proofs that the total which a user reads never overstates, and never falls as fragments are
// added. They carry those in lower_bound_harms.stet from one species' pieces to the stored
// fragments.
part of counts

// The animals of one species, by the ages at which they died, and the fragments that they left. A
// label and its origin have the same position.
data Herd { species: Text, ages: List<Int>, labels: List<Text>, origins: List<lower_bound.Origin> }

// Returns whether this herd could have left all of its species' fragments in the selection.
spec fn accounts_for(herd: Herd, state: State, scope: Scope) -> Bool {
  template = state.templates.row(herd.species) else return false
  herd.labels.size == herd.origins.size
    and lower_bound.could_leave(template, herd.ages, herd.origins)
    and every label: Text {
      if counted(state, scope, label) is some(fragment) and fragment.species == herd.species {
        any at, it in herd.labels {
          it == label and pieces.is_faithful(template, fragment.seen, herd.origins[at].piece)
        }
      }
    }
}

// Any animals that could have left a selection's fragments are at least as many as its total.
pub proof fn total_never_overstates(state: State, scope: Scope, herds: [Herd]) {
  require every label: Text {
    if counted(state, scope, label) is some(fragment) {
      any herd in herds {
        herd.species == fragment.species and accounts_for(herd, state, scope)
      }
    }
  }

  claim if count_stored(state, scope) returns whole {
    whole.animals <= herds.sum(herd => herd.ages.size)
  }

  if count_stored(state, scope) returns whole {
    by_species = gather(state, scope)
    prove every entry in whole.species {
      any herd in herds {
        herd.species == entry.species and entry.animals <= herd.ages.size
      }
    } by {
      found = by_species[entry.species]
      prove counted(state, scope, found.labels[0]) is some(first) and first.species == entry.species
      prove every it in herds {
        if it.species == entry.species and accounts_for(it, state, scope) {
          entry.animals <= it.ages.size
        }
      } by {
        entry_fits_herd(entry, found, it, state, scope)
      }
    }

    sum_of_fewer(
      whole.species.map(entry => Share { species: entry.species, animals: entry.animals }),
      herds.map(herd => Share { species: herd.species, animals: herd.ages.size }),
    )
  }
}

proof fn entry_fits_herd(
  entry: SpeciesCount,
  found: Found,
  herd: Herd,
  state: State,
  scope: Scope,
) {
  require state.templates.row(herd.species) is some(own) and is_count_of(entry, found, own)
  require has_only_counted(found, herd.species, state, scope)
  require accounts_for(herd, state, scope)

  claim entry.animals <= herd.ages.size

  template = state.templates.row(herd.species) else return
  readings_agree(template)
  lower_bound.labels_carry_over(
    found.pieces,
    found.labels,
    herd.origins.map(origin => origin.piece),
    herd.labels,
  )
  lower_bound.never_overstates(template, found.pieces, herd.ages, herd.origins)
}

// A description can be read in only one way.
proof fn readings_agree(template: Template) {
  claim every seen: Description, piece: Piece, other: Piece {
    if pieces.is_faithful(template, seen, piece) and pieces.is_faithful(template, seen, other) {
      piece == other
    }
  }
}

// A find never lowers the total of any selection, in any dig.
pub proof fn a_find_never_lowers_a_total(
  state: State,
  later: State,
  key: (Text, Text),
  scope: Scope,
) {
  require later.has_gained(state, key)

  claim if count_stored(state, scope) returns lesser {
    if count_stored(later, scope) returns greater { lesser.animals <= greater.animals }
  }

  total_never_falls(state, scope, later, scope)
}

// Returns whether the second count has the templates of the first, and each of its fragments.
spec fn is_included(state: State, scope: Scope, later: State, wider: Scope) -> Bool {
  identical(state.templates, later.templates) and every label: Text {
    counted(state, scope, label) is none
      or identical(counted(state, scope, label), counted(later, wider, label))
  }
}

// So a combined selection never counts fewer than one of its parts. And two selections that have
// the same fragments have the same total, however their areas overlap.
pub proof fn total_never_falls(state: State, scope: Scope, later: State, wider: Scope) {
  require is_included(state, scope, later, wider)

  claim if count_stored(state, scope) returns lesser {
    if count_stored(later, wider) returns greater { lesser.animals <= greater.animals }
  }

  if count_stored(state, scope) returns lesser {
    if count_stored(later, wider) returns greater {
      (fewer, more) = (gather(state, scope), gather(later, wider))
      prove every entry in lesser.species {
        any it in greater.species { it.species == entry.species and entry.animals <= it.animals }
      } by {
        found = fewer[entry.species]
        prove counted(state, scope, found.labels[0]) is some(first)
          and first.species == entry.species
        prove has_if_counted(more, found.labels[0], later, wider)
        prove more.has(entry.species)
        if greater.species.first_where(it => it.species == entry.species) is some(other)
            and state.templates.row(entry.species) is some(template) {
          pieces_carry_over(found, more[entry.species], entry.species, state, scope, later, wider)
          lower_bound.more_never_lowers(template, found.pieces, more[entry.species].pieces)
          prove entry.animals <= other.animals
        }
      }

      sum_of_fewer(
        lesser.species.map(entry => Share { species: entry.species, animals: entry.animals }),
        greater.species.map(entry => Share { species: entry.species, animals: entry.animals }),
      )
    }
  }
}

proof fn pieces_carry_over(
  fewer: Found,
  more: Found,
  species: Text,
  state: State,
  scope: Scope,
  later: State,
  wider: Scope,
) {
  require is_included(state, scope, later, wider)
  require has_only_counted(fewer, species, state, scope),
    has_only_counted(more, species, later, wider)
  require every label in fewer.labels { more.labels.has(label) }

  claim lower_bound.shows_as_much(more.pieces, fewer.pieces)

  if state.templates.row(species) is some(template) { readings_agree(template) }
  lower_bound.labels_carry_over(fewer.pieces, fewer.labels, more.pieces, more.labels)
}

spec data Share { species: Text, animals: Int }

proof fn sum_of_fewer(fewer: [Share], more: [Share]) {
  require fewer.all_distinct(share => share.species), every it in more { it.animals >= 0 }
  require every share in fewer {
    any it in more { it.species == share.species and share.animals <= it.animals }
  }

  claim fewer.sum(it => it.animals) <= more.sum(it => it.animals)

  if fewer.last() is some(last)
      and more.find_where(it => it.species == last.species and last.animals <= it.animals)
        is some(at) {
    sum_of_fewer(fewer[..fewer.size - 1], more.without(at))
  }
}
