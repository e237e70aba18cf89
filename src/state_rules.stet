// What's true of all of the stored rows together, for the claims in state.stet. None of this runs.
part of state

// Returns whether `uses` is just what a recount of the fragments would give.
spec fn State.has_true_tally(self) -> Bool {
  every key: (Text, Term) {
    @uses.row(key) == unless_zero(@fragments.sum(fragment => Int(is_use(fragment, key))))
  }
}

pub proof fn new_state_is_valid() { claim State {}.has_true_tally() }

spec fn is_use(fragment: Fragment, key: (Text, Term)) -> Bool {
  fragment.species == key.0 and pieces.mentions(fragment.seen, key.1)
}

spec fn unless_zero(count: Int) -> Int? {
  if count == 0 { none } else { count }
}

spec fn stepped(row: Int?, step: Int) -> Int? { unless_zero((row else 0) + step) }

// Returns whether the fragment's species has a template, with all that the fragment names.
pub spec fn State.accepts(self, fragment: Fragment) -> Bool {
  @templates.row(fragment.species) is some(template)
    and pieces.has_all_named(template, fragment.seen)
}

spec fn State.offers_all_in_use(self, species: Str, template: Template) -> Bool {
  every term: Term {
    @uses.row((species, term)) is none or pieces.offers(template, term)
  }
}
