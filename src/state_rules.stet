// The rules that every change has to pass, whichever route made it. If one is broken, nothing is
// saved. Some repeat a route's own check on purpose.
part of state

pub State is saved_state.Stored {
  keeps_members = true

  fn rules(before: State, after: State, edit tx: Tx) {
    // A new table won't compile until it's listed here, so that it isn't left without rules.
    State {
      templates: _,
      digs: _,
      fragments: _,
      uses: _,
      selections: _,
      revision: _,
      history: _,
      past_templates: _,
      reports: _,
      report_counts: _,
    } = after

    // These run on each change, and it's also proved that no route can break them.
    only_curators_change_templates(before, after, edit tx)
    templates_keep_names_in_use(before, after, edit tx)
    replaced_templates_are_kept(before, after, edit tx)
    digs_are_only_added_by_curators(before, after, edit tx)
    only_authors_or_curators_change_fragments(before, after, edit tx)
    fragments_keep_author_and_time(before, after, edit tx)
    fragments_fit_dig_and_template(before, after, edit tx)
    changes_are_in_history(before, after, edit tx)
    history_only_grows(before, after, edit tx)
    restores_put_back_past_records(before, after, edit tx)
    only_authors_or_curators_change_selections(before, after, edit tx)
    reports_are_only_added_by_curators(before, after, edit tx)

    // These run on each change, and aren't proved.
    no_report_is_of_the_future(before, after, edit tx)
    fragments_are_limited(after, edit tx)
    selections_are_limited(before, after, edit tx)
    reports_are_limited(before, after, edit tx)

    // These are only proved, and never run, since a change hasn't time to read every row.
    if not tx.skips_proof {
      proved require if before.is_valid() { after.is_valid() }
      proved require if before.is_valid() { after.keeps_past_of(before) }
    }
  }
}

fn is_curator(tx: Tx) -> Bool { tx.role >= Role.curator.rank }

// ## Templates and digs

fn only_curators_change_templates(before: State, after: State, edit tx: Tx) {
  holds = after.templates.all_changes(before.templates, (_, _, _) => is_curator(tx))

  is_kept = tx.keeps_rule("only a curator changes a template", holds)
  proved require is_kept
}

fn templates_keep_names_in_use(before: State, after: State, edit tx: Tx) {
  holds = after.templates.all_changes(before.templates, (species, _, new) => {
    new is some(template) and after.all_fit(species, template)
  })

  is_kept = tx.keeps_rule("a template keeps what its fragments name", holds)
  proved require is_kept
}

fn replaced_templates_are_kept(before: State, after: State, edit tx: Tx) {
  State { templates, past_templates, revision, .. } = after
  has_each = templates.all_changes(before.templates, (species, replaced, _) => {
    replaced is none
      or (past_templates.has((species, revision))
        and not before.past_templates.has((species, revision)))
  })

  holds = has_each
    and past_templates.all_changes(before.past_templates, ((species, number), old_row, new) => {
      old_row is none
        and number == revision > before.revision
        and new == before.templates.get(species)
    })

  is_kept = tx.keeps_rule("a template that's replaced is kept, as it was", holds)
  proved require is_kept
}

fn digs_are_only_added_by_curators(before: State, after: State, edit tx: Tx) {
  holds = after.digs.all_changes(before.digs, (_, old_dig, _) => is_curator(tx) and old_dig is none)

  is_kept = tx.keeps_rule("only a curator opens a dig, and it's never removed", holds)
  proved require is_kept
}

// ## Fragments

fn only_authors_or_curators_change_fragments(before: State, after: State, edit tx: Tx) {
  holds = after.fragments.all_old_rows(
    before.fragments,
    it => access.may_change(tx, it.recorded_by),
  )
    and after.fragments.all_new_values(
      before.fragments,
      it => it.recorded_by,
      id => access.may_change(tx, id),
    )

  is_kept = tx.keeps_rule("only its author or a curator changes a fragment", holds)
  proved require is_kept
}

// Without this, one find could take the place of another that has the same label.
fn fragments_keep_author_and_time(before: State, after: State, edit tx: Tx) {
  holds = after.fragments.all_changes(before.fragments, (_, mistaken, corrected) => {
    (some(was), some(now)) = (mistaken, corrected) else return true
    now.recorded_by == was.recorded_by and now.recorded_at == was.recorded_at
  })

  is_kept = tx.keeps_rule("a fragment keeps its author and time until it's removed", holds)
  proved require is_kept
}

fn fragments_fit_dig_and_template(before: State, after: State, edit tx: Tx) {
  holds = after.fragments.all_changes(before.fragments, ((dig, _), _, new) => {
    fragment = new else return true
    after.digs.has(dig) and after.has_template_for(fragment)
  })

  is_kept = tx.keeps_rule("a fragment is in a dig, and fits its template", holds)
  proved require is_kept
}

// ## History
// With the first two, a change has one entry, and the history leads back to every earlier record.

fn changes_are_in_history(before: State, after: State, edit tx: Tx) {
  State { fragments, history, revision, .. } = after
  holds = fragments.all_changes(before.fragments, ((dig, label), _, _) => {
    history.has((dig, label, revision)) and not before.history.has((dig, label, revision))
  })

  is_kept = tx.keeps_rule("a change to a fragment is in its history", holds)
  proved require is_kept
}

fn history_only_grows(before: State, after: State, edit tx: Tx) {
  holds = after.revision >= before.revision
    and after.history.all_changes(before.history, ((dig, label, number), old_change, new) => {
      (none, some(change)) = (old_change, new) else return false
      number == after.revision > before.revision
        and change.by == tx.user_id
        and change.at == tx.now
        and change.replaced == before.fragments.get((dig, label))
        and (change.replaced is not none or after.fragments.has((dig, label)))
    })

  is_kept = tx.keeps_rule("history only grows, by what this change did", holds)
  proved require is_kept
}

fn restores_put_back_past_records(before: State, after: State, edit tx: Tx) {
  holds = after.history.all_changes(before.history, ((dig, label, _), _, new) => {
    earlier = new?.restored_from else return true
    earlier <= before.revision
      and past.fragment_at(before, (dig, label), earlier) is some(record)
      and after.fragments.get((dig, label)) == record
  })

  is_kept = tx.keeps_rule("a restore puts back a record that its label had", holds)
  proved require is_kept
}

// ## Selections and reports

fn only_authors_or_curators_change_selections(before: State, after: State, edit tx: Tx) {
  holds = after.selections.all_old_rows(before.selections, it => access.may_change(tx, it.saved_by))
    and after.selections.all_new_values(
      before.selections,
      it => it.saved_by,
      id => access.may_change(tx, id),
    )

  is_kept = tx.keeps_rule("only its author or a curator changes a selection", holds)
  proved require is_kept
}

fn reports_are_only_added_by_curators(before: State, after: State, edit tx: Tx) {
  are_new = after.reports.all_changes(before.reports, (key, old_report, _) => {
    is_curator(tx) and old_report is none and after.report_counts.has(key)
  })

  holds = are_new and after.report_counts.all_changes(before.report_counts, (key, old_count, _) => {
    old_count is none and after.reports.has(key) and not before.reports.has(key)
  })

  is_kept = tx.keeps_rule("only a curator keeps a report, and it never changes", holds)
  proved require is_kept
}

// What a later revision holds could still change.
fn no_report_is_of_the_future(before: State, after: State, edit tx: Tx) {
  holds =
    after.reports.all_new_values(before.reports, it => it.revision, it => it <= after.revision)

  tx.guard_rule("a report is of a revision that has been reached", holds)
}

// ## Limits
// No route tests these itself. The caller gets the rule's message, as a 409.

const max_selections_per_dig = 10_000
const max_reports_per_dig = 1_000

// Far more than most digs yield. A count of this many can still time out, as README.md says.
const max_fragments = 500_000

fn fragments_are_limited(after: State, edit tx: Tx) {
  tx.guard_rule(
    "the number of fragments is limited",
    after.fragments.size() <= max_fragments,
    message: "The server can't hold any more fragments.",
  )
}

fn selections_are_limited(before: State, after: State, edit tx: Tx) {
  holds = after.selections.all_changes(before.selections, ((dig, _), _, _) => {
    after.selections.count_under(dig) <= max_selections_per_dig
  })

  tx.guard_rule(
    "the number of selections is limited",
    holds,
    message: "The dig can't hold any more selections.",
  )
}

fn reports_are_limited(before: State, after: State, edit tx: Tx) {
  holds = after.reports.all_changes(before.reports, ((dig, _), _, _) => {
    after.reports.count_under(dig) <= max_reports_per_dig
  })

  tx.guard_rule(
    "the number of reports is limited",
    holds,
    message: "The dig can't hold any more reports.",
  )
}
