// The routes for the fragments that volunteers record.
import error
import format { Flat }
import json { Json }
import server/http { Created, Reply, Request, Response }
import server/verbs { Verbs }
import ./access { Volunteer }
import ./digs
import ./grid { Depth, Square }
import ./names { Label, label_key, Name }
import ./paging { Page, Wanted }
import ./pieces { Description, Misfit }
import ./state { database, Fragment, State }
import ./templates

pub fn add_routes(edit router: http.Router<Text>) {
  router.write("POST /digs/:dig/fragments", record)
  router.read("GET /digs/:dig/fragments", list)
  router.read("GET /digs/:dig/fragments/:label", show)
  router.write("PUT /digs/:dig/fragments/:label", correct)
  router.write("DELETE /digs/:dig/fragments/:label", remove)
}

// What a volunteer sends.
data Find is Json { species: Name, square: Square, depth_cm: Depth, seen: Flat<Description> }
data NewFind is Json { label: Label, find: Flat<Find> }

fn Find.to_fragment(self, recorded_by: Str, recorded_at: Moment) -> Fragment {
  Find { species, square, depth_cm, seen } = self
  Fragment { species, square, depth_cm, seen: seen.value, recorded_by, recorded_at }
}

pub data FragmentView is Json {
  label: Text,
  species: Text,
  square: Square,
  depth_cm: Int,
  seen: Flat<Description>,
  recorded_by: Text,
  recorded_at: Moment,
}

pub fn view(label: Str, fragment: Fragment) -> FragmentView {
  Fragment { species, square, depth_cm, seen, recorded_by, recorded_at } = fragment
  FragmentView { label, species, square, depth_cm, seen: Flat(seen), recorded_by, recorded_at }
}

fn record(volunteer: Volunteer, request: Request, dig: Name, new: NewFind) -> Response {
  database.write(request, volunteer.caller, (state, tx) => {
    access.check_role(tx, :volunteer)
    label = label_key(new.label)
    fragment = new.find.value.to_fragment(tx.user_id, tx.now)
    add(edit state, dig, label, fragment)
    Created(view(label, fragment)).respond()
  })
}

fn add(edit state: State, dig: Name, label: Text, fragment: Fragment) {
  claim succeeds
    == (old state.digs.has(dig)
      and old state.accepts(fragment)
      and not old state.fragments.has((dig, label)))
  claim if succeeds {
    state.has_gained(old state, (dig, label)) and state.fragments.row((dig, label)) == fragment
  }

  digs.check_exists(state, dig)
  check_fits(state, fragment)

  // A fragment that was recorded twice would be taken for two animals.
  if state.fragments.has((dig, label)) {
    fail error.conflict("a fragment in this dig has that label", code: "label_taken")
  }

  state.set_fragment((dig, label), fragment, fragment.recorded_by, fragment.recorded_at)
}

fn correct(
  volunteer: Volunteer,
  request: Request,
  dig: Name,
  label: Label,
  find: Find,
) -> Response {
  database.write(request, volunteer.caller, (state, tx) => {
    digs.check_exists(state, dig)
    key = label_key(label)
    mistaken = error.found(state.fragments.get((dig, key)))
    access.check_may_change(tx, mistaken.recorded_by)

    corrected = find.to_fragment(mistaken.recorded_by, mistaken.recorded_at)
    check_fits(state, corrected)
    state.set_fragment((dig, key), corrected, tx.user_id, tx.now)
    http.json_of(200, view(key, corrected))
  })
}

fn remove(volunteer: Volunteer, request: Request, dig: Name, label: Label) -> Response {
  database.write(request, volunteer.caller, (state, tx) => {
    key = label_key(label)
    access.check_may_change(tx, error.found(state.fragments.get((dig, key))).recorded_by)
    state.set_fragment((dig, key), none, tx.user_id, tx.now)
    http.empty(204)
  })
}

// Fails with 422 unless the species has a template, with everything that the fragment names.
pub fn check_fits(state: State, fragment: Fragment) {
  // A template may take megabytes, and `get` would copy it.
  piece = state.templates.read(fragment.species, template => {
    pieces.identify(template, fragment.seen) catch misfit { fail refusal(misfit) }
  })

  if piece is none { fail templates.unknown_species() }
}

fn refusal(misfit: Misfit) -> error.Error {
  match misfit {
    :bone => error.new(422, "the species' template lacks that bone", code: "unknown_bone")
    :side => error.new(422, "a body has no such bone on that side", code: "unknown_side")
    :zone => error.new(422, "the bone lacks one of those zones", code: "unknown_zone")
    :stage => error.new(422, "the bone lacks that stage", code: "unknown_stage")
  }
}

fn list(_: Volunteer, request: Request, dig: Name, wanted: Wanted) -> Page<FragmentView> {
  database.read(request, state => {
    digs.check_exists(state, dig)
    rows = state.fragments.all().under(dig)
    paging.reply(
      rows.page(wanted.from, wanted.limit, ((_, label), fragment) => view(label, fragment))
    )
  })
}

fn show(_: Volunteer, dig: Name, label: Label) -> FragmentView {
  key = label_key(label)
  view(key, error.found(database.state().fragments.get((dig, key))))
}
