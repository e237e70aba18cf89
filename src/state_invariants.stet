// What's true of all of the stored rows together, for this module's claims. None of this runs.
part of state

// A new server starts out valid, and `State.rules` proves that every change keeps it so.
pub spec fn State.is_valid(self) -> Bool {
  @accepts_all_stored() and @has_true_tally() and @has_no_later_revision()
}

pub proof fn new_state_is_valid() { claim State {}.is_valid() }

pub spec fn State.accepts_all_stored(self) -> Bool {
  every key: (Text, Text) {
    if @fragments.row(key) is some(fragment) { @accepts(fragment) }
  }
}

// Returns whether `uses` is just what a recount of the fragments would give.
spec fn State.has_true_tally(self) -> Bool {
  every key: (Text, Term) {
    @uses.row(key) == unless_zero(@fragments.sum(fragment => Int(is_use(fragment, key))))
  }
}

spec fn is_use(fragment: Fragment, key: (Text, Term)) -> Bool {
  fragment.species == key.0 and pieces.mentions(fragment.seen, key.1)
}

spec fn unless_zero(count: Int) -> Int? {
  if count == 0 { none } else { count }
}

spec fn stepped(row: Int?, step: Int) -> Int? { unless_zero((row else 0) + step) }

// Returns whether the fragment's species has a template, with all that the fragment names.
pub spec fn State.accepts(self, fragment: Fragment) -> Bool {
  @templates.row(fragment.species) is some(template)
    and pieces.has_all_named(template, fragment.seen)
}

spec fn State.offers_all_in_use(self, species: Str, template: Template) -> Bool {
  every term: Term {
    @uses.row((species, term)) is none or pieces.offers(template, term)
  }
}

spec fn State.suits_fragments(self, species: Str, template: Template) -> Bool {
  every key: (Text, Text) {
    if @fragments.row(key) is some(fragment) and fragment.species == species {
      pieces.has_all_named(template, fragment.seen)
    }
  }
}

// Checking a template against the tally is as good as checking it against each fragment.
proof fn tally_decides_fit(state: State, species: Str, template: Template) {
  require state.has_true_tally()

  claim state.offers_all_in_use(species, template) == state.suits_fragments(species, template)

  if state.offers_all_in_use(species, template) {
    prove every key: (Text, Text) {
      if state.fragments.row(key) is some(fragment) and fragment.species == species {
        pieces.has_all_named(template, fragment.seen)
      }
    } by {
      if state.fragments.row(key) is some(stored) {
        prove every term: Term {
          if pieces.mentions(stored.seen, term) { pieces.offers(template, term) }
        } by {
          tallied_just_if_used(state, (species, term))
        }

        pieces.terms_decide_fit(template, stored.seen)
      }
    }
  }
}

proof fn tallied_just_if_used(state: State, use: (Text, Term)) {
  require state.has_true_tally()

  claim (state.uses.row(use) is not none) == any key: (Text, Text) {
    state.fragments.row(key) is some(fragment) and is_use(fragment, use)
  }

  rows = state.fragments.contents().entry_list()
  prove state.fragments.sum(fragment => Int(is_use(fragment, use)))
    == rows.sum(row => Int(is_use(row.value, use)))
  if rows.first_where(row => is_use(row.value, use)) is some(found) {
    prove identical(state.fragments.contents().get(found.key), some(found.value))
    prove identical(state.fragments.row(found.key), some(found.value))
  }
}

// Returns whether this is `earlier` with one more fragment, under a label that was free.
pub spec fn State.has_gained(self, earlier: State, key: (Text, Text)) -> Bool {
  identical(@templates, earlier.templates)
    and identical(@selections, earlier.selections)
    and earlier.fragments.row(key) is none
    and @fragments.differs_only_at(earlier.fragments, key)
}

spec fn State.has_no_later_revision(self) -> Bool {
  (every key: (Text, Text, Int) { key.2 <= @revision or @history.row(key) is none })
    and every key: (Text, Int) { key.1 <= @revision or @past_templates.row(key) is none }
}

// Returns whether the label had this record just after that revision. It's the one that its next
// change replaced, or the present one if it hasn't changed since.
spec fn State.had_fragment(self, dig: Text, label: Text, revision: Int, record: Fragment?) -> Bool {
  (@fragments.row((dig, label)) == record and every later: Int {
    later <= revision or @history.row((dig, label, later)) is none
  })
    or any next: Int {
      next > revision
        and @history.row((dig, label, next)) is some(change)
        and change.replaced == record
        and every between: Int {
          not (revision < between < next) or @history.row((dig, label, between)) is none
        }
    }
}

// The same, for a species' template.
spec fn State.had_template(self, species: Text, revision: Int, template: Template) -> Bool {
  (@templates.row(species) == template and every later: Int {
    later <= revision or @past_templates.row((species, later)) is none
  })
    or any next: Int {
      next > revision and @past_templates.row((species, next)) == template and every between: Int {
        not (revision < between < next) or @past_templates.row((species, between)) is none
      }
    }
}

// Returns whether this state says all that `earlier` did about each revision that it had reached.
spec fn State.keeps_past_of(self, earlier: State) -> Bool {
  (every dig: Text, label: Text, revision: Int, record: Fragment? {
    if revision <= earlier.revision and earlier.had_fragment(dig, label, revision, record) {
      @had_fragment(dig, label, revision, record)
    }
  })
    and every species: Text, revision: Int, template: Template {
      if revision <= earlier.revision and earlier.had_template(species, revision, template) {
        @had_template(species, revision, template)
      }
    }
}

// A report names the revision that it counted, which has just the records and templates that it
// saw.
pub proof fn latest_revision_is_present(state: State, dig: Text, label: Text, species: Text) {
  require state.is_valid()

  claim every record: Fragment? {
    state.had_fragment(dig, label, state.revision, record)
      == (record == state.fragments.row((dig, label)))
  }

  claim every template: Template {
    state.had_template(species, state.revision, template)
      == (state.templates.row(species) == template)
  }
}

// So no change can give a revision another record or template, as well as the one that it keeps.
pub proof fn revision_has_one_past(
  state: State,
  dig: Text,
  label: Text,
  species: Text,
  revision: Int,
) {
  claim every record: Fragment?, other: Fragment? {
    if state.had_fragment(dig, label, revision, record)
        and state.had_fragment(dig, label, revision, other) {
      record == other
    }
  }

  claim every template: Template, other: Template {
    if state.had_template(species, revision, template)
        and state.had_template(species, revision, other) {
      template == other
    }
  }
}
