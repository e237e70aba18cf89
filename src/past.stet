// Reads fragments and templates as they were. The store has the present ones, and what each change
// replaced. So whatever was there at some revision is what the next change replaced, or is still
// there. "At" a revision always means just after it.
import server/store
import ./paging { Wanted }
import ./skeleton { Template }
import ./state { Change, Fragment, State }

// ## One label
// A key is a dig and a label.

pub fn fragment_at(state: State, key: (Text, Text), revision: Int) -> Fragment? {
  later = state.history.all().under(key).after((key.0, key.1, revision))
  for next in later.limit(1) { return next.value().replaced }

  state.fragments.get(key)
}

// The store has no change for a record from before history was kept. If the label had one, this
// stands in as the change that recorded it, at revision 0.
fn opening_change(state: State, key: (Text, Text)) -> Change? {
  original = try fragment_at(state, key, 0)
  Change { by: original.recorded_by, at: original.recorded_at, replaced: none }
}

pub type Action = recorded | corrected | removed | restored

fn action_of(change: Change, left: Fragment?) -> Action {
  if change.restored_from is not none { return :restored }
  if change.replaced is none { return :recorded }
  if left is none { :removed } else { :corrected }
}

// One change to a label, and the record that it left. A label's versions are numbered from 1.
pub data Version {
  number: Int,
  revision: Int,
  action: Action,
  by: Text,
  at: Moment,
  record: Fragment?,
}

// Returns up to `limit` of a label's versions, oldest first. They start after the revision `after`,
// or else at the beginning.
pub fn versions(state: State, key: (Text, Text), after: Int?, limit: Size) -> List<Version> {
  var changes = List<(Int, Change)>(), skipped = 0
  if after is some(revision) {
    skipped = version_count_at(state, key, revision)
  } else if opening_change(state, key) is some(opening) {
    changes.push((0, opening))
  }

  for row in state.history.all().under(key).after((key.0, key.1, after else 0)).limit(limit) {
    changes.push((row.key().2, row.value()))
  }

  var found = List<Version>()
  for i, (revision, change) in changes.first_items(limit) {
    record = fragment_at(state, key, revision)
    (number, action) = (skipped + i + 1, action_of(change, record))
    found.push(Version { number, revision, action, by: change.by, at: change.at, record })
  }

  found
}

pub fn version_count(state: State, key: (Text, Text)) -> Int {
  version_count_at(state, key, state.revision)
}

fn version_count_at(state: State, key: (Text, Text), revision: Int) -> Int {
  Int(opening_change(state, key) is not none)
    + state.history.all().under(key).through((key.0, key.1, revision)).count()
}

// Returns the revision that made this version. It's a binary search, since a history has no limit
// and a change hasn't time to walk a long one.
pub fn revision_of(state: State, key: (Text, Text), version: Int) -> Int? {
  if not (1 <= version <= version_count(state, key)) { return none }

  state.revision.partition_point(revision => version_count_at(state, key, revision) < version)
}

// ## A whole dig
// These go in order of label. `to_item` returns a label's item, or none to leave it out.

// Returns up to `limit` items for the records that the dig had at that revision, starting after the
// label `after`.
pub fn fragments_at<Item: Owned>(
  state: State,
  dig: Str,
  revision: Int,
  after: Str,
  limit: Size,
  to_item: fn(Str, Fragment) -> Item?,
) -> List<Item> {
  var items = List<Item>(), label: Text = after
  while items.size < limit {
    label = label_after(state, dig, label) else break
    fragment = fragment_at(state, (dig, label), revision) else continue
    items.push(to_item(label, fragment) else continue)
  }

  items
}

// Returns the next label in either of the tables that `fragment_at` reads.
fn label_after(state: State, dig: Str, label: Str) -> Text? {
  present = state.fragments.all().under(dig).after((dig, label)).limit(1).map(row => row.key().1)
  changed = state.history.all().under(dig).after((dig, label)).limit(1).map(row => row.key().1)
  (present + changed).min()
}

// Returns a page of the labels that have had a change since that revision. `to_item` is given each
// one's records then and now, which may be the same.
pub fn labels_changed_since<Item: Owned>(
  state: State,
  dig: Str,
  revision: Int,
  wanted: Wanted,
  to_item: fn(Str, Fragment?, Fragment?) -> Item?,
) -> store.Page<Item> {
  rows = state.history.all().under(dig)
  rows.page<Item>(wanted.from, wanted.limit, ((_, label, changed_at), change) => {
    // A label is listed at its first change since, which replaced the record that it had then.
    if changed_at <= revision { return none }
    since = state.history.all().after((dig, label, revision))
    if since.before((dig, label, changed_at)).count() > 0 { return none }

    to_item(label, change.replaced, state.fragments.get((dig, label)))
  })
}

// ## Templates

// The species has to have had a template at that revision.
pub fn template_at(state: State, species: Str, revision: Int) -> Template {
  later = state.past_templates.all().under(species).after((species, revision))
  for next in later.limit(1) { return next.value() }

  state.templates.get(species) else panic("a template is never removed")
}

// Returns 0 if the species still has its first template.
pub fn revision_of_last_edit(state: State, species: Str) -> Int {
  for last in state.past_templates.all().under(species).reversed().limit(1) { return last.key().1 }

  0
}

// Returns the species whose templates now differ from those at that revision, in order. For one
// that had no template then, it compares the first.
pub fn species_edited_since(state: State, revision: Int) -> List<Text> {
  state.templates.all().keys().filter(species => {
    revision_of_last_edit(state, species) > revision
      and state.templates.get(species) != template_at(state, species, revision)
  })
}
