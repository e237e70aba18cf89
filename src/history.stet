// The routes that list what has been done to one label, and put back one of its versions.
import error
import json { Json }
import server/http { Request, Response }
import server/saved_state { Tx }
import server/verbs { Verbs }
import ./access { Volunteer }
import ./digs
import ./fragments { FragmentView }
import ./names { Label, label_key, Name }
import ./paging { Page, Wanted }
import ./past { Action }
import ./state { database, Fragment, State }

pub fn add_routes(edit router: http.Router<Text>) {
  router.read("GET /digs/:dig/fragments/:label/history", list)
  router.write("POST /digs/:dig/fragments/:label/restore", restore)
}

// `fragment` is the record just afterward.
data Entry {
  version: Int,
  action: Action,
  by: Text,
  by_name: Text = "",
  at: Moment,
  fragment: FragmentView?,
}

Entry is Json { writes_null = true }

fn list(_: Volunteer, request: Request, dig: Name, label: Label, wanted: Wanted) -> Page<Entry> {
  var page = database.read(request, state => entries(state, (dig, label_key(label)), wanted))

  // An account's name never changes.
  accounts = database.members()
  for edit entry in page.items {
    entry.by_name = accounts.get(entry.by)?.name else panic("an account is never deleted")
  }

  page
}

// Returns a page of the history of this dig and label, without the accounts' names.
fn entries(state: State, key: (Text, Text), wanted: Wanted) -> Page<Entry> {
  check_has_history(state, key)
  (dig, label) = key
  cursors = paging.Cursors { list: "{dig}_{label}" }
  versions = past.versions(state, key, cursors.position(wanted)?.to_int(), wanted.limit + 1)
  page = cursors.page(versions, wanted, version => "{version.revision}")
  Page { items: page.items.map(version => entry_of(label, version)), next: page.next }
}

fn entry_of(label: Str, version: past.Version) -> Entry {
  past.Version { number, action, by, at, record, .. } = version
  Entry { version: number, action, by, at, fragment: record.map(it => fragments.view(label, it)) }
}

data Chosen is Json { version: Int }

fn restore(
  volunteer: Volunteer,
  request: Request,
  dig: Name,
  label: Label,
  chosen: Chosen,
) -> Response {
  database.write(request, volunteer.caller, (state, tx) => {
    key = label_key(label)
    restored = put_back(edit state, tx, (dig, key), chosen.version)
    http.json_of(200, fragments.view(key, restored))
  })
}

fn put_back(edit state: State, tx: Tx, key: (Text, Text), version: Int) -> Fragment {
  claim succeeds == may_restore(old state, tx, key, version)
  claim if fails { identical(state, old state) }
  claim if succeeds {
    shown_by(old state, key, version) == result
      and state.fragments.row(key) == result
      and state.fragments.differs_only_at(old state.fragments, key)
  }

  // There's just one new entry, even if the record is the same as before.
  claim if succeeds {
    state.revision == old state.revision + 1
      and state.history.differs_only_at(old state.history, (key.0, key.1, state.revision))
      and state.history.row((key.0, key.1, state.revision))?.restored_from is not none
  }

  digs.check_exists(state, key.0)
  check_has_history(state, key)
  revision = past.revision_of(state, key, version)
    else fail error.new(422, "the label's history lacks that version", code: "unknown_version")
  fragment = past.fragment_at(state, key, revision)
    else fail error.new(422, "that version is a removal", code: "nothing_to_restore")
  access.check_may_change(tx, fragment.recorded_by)

  // Since that version, someone else may have used the label, or the template may have been edited.
  present = state.fragments.get(key)
  if present is some(record) { access.check_may_change(tx, record.recorded_by) }

  fragments.check_fits(state, fragment)
  if present is some(record) and not is_same_find(record, fragment) {
    fail error.conflict("another find has that label now", code: "label_taken")
  }

  state.set_fragment(key, fragment, tx.user_id, tx.now, restored_from: revision)
  fragment
}

fn is_same_find(record: Fragment, other: Fragment) -> Bool {
  record.recorded_by == other.recorded_by and record.recorded_at == other.recorded_at
}

spec fn shown_by(state: State, key: (Text, Text), version: Int) -> Fragment? {
  past.fragment_at(state, key, try past.revision_of(state, key, version))
}

spec fn may_restore(state: State, tx: Tx, key: (Text, Text), version: Int) -> Bool {
  state.digs.has(key.0)
    and shown_by(state, key, version) is some(shown)
    and state.accepts(shown)
    and access.may_change(tx, shown.recorded_by)
    and if state.fragments.row(key) is some(present) {
      present.recorded_by == shown.recorded_by and present.recorded_at == shown.recorded_at
    }
}

fn check_has_history(state: State, key: (Text, Text)) {
  if past.version_count(state, key) == 0 { fail error.not_found("that label has never been used") }
}
