// The routes for skeleton templates.
import error
import server/http { Request, Response, Version }
import server/verbs { Verbs }
import ./access { Curator, Volunteer }
import ./names { Name }
import ./paging { Page, Wanted }
import ./past
import ./skeleton { Template }
import ./state { database, State }

pub fn add_routes(edit router: http.Router<Text>) {
  router.read("GET /templates", list)
  router.read("GET /templates/:species", show)

  // The largest template takes about 2.5 MB.
  router.with(http.Options { max_body: 4 << 20, cpu: 1s }, group => {
    // allow(mass-assignment): a curator writes every field of a template
    group.write("PUT /templates/:species", define)
  })
}

// The refusal of a find, a count or a report whose species has no template.
pub fn unknown_species() -> error.Error {
  error.new(422, "that species has no template", code: "unknown_species")
}

fn list(_: Volunteer, request: Request, wanted: Wanted) -> Page<Text> {
  database.read(request, state => {
    paging.reply(
      state.templates.all().page<Text>(wanted.from, wanted.limit, (species, _) => species)
    )
  })
}

// The tag names a revision and not the contents, so it's stale even if the template is put back as
// it was. It names the species too, since every first template is of revision 0.
fn version_of(state: State, species: Str) -> Version {
  Version { tag: "{species}.{past.revision_of_last_edit(state, species)}" }
}

fn show(_: Volunteer, species: Name) -> Response {
  state = database.state()
  template = error.found(state.templates.get(species))
  http.json_of(200, template).header("etag", version_of(state, species).etag())
}

// Fails with 412 if the request has an If-Match that the species' template doesn't meet.
fn check_if_match(request: Request, state: State, species: Str) {
  if request.header_bytes("if-match") is none { return }

  present: Version? = if state.templates.has(species) { version_of(state, species) } else { none }
  if request.check_preconditions(present) is not :full {
    fail error.new(
      412,
      "If-Match doesn't match the template, so read it again",
      code: "precondition_failed",
    )
  }
}

fn define(caller: Curator, request: Request, species: Name, template: Template) -> Response {
  database.write(request, caller, (state, tx) => {
    access.check_role(tx, :curator)
    check_if_match(request, state, species)
    if not state.all_fit(species, template) {
      fail error.conflict("A fragment has a bone, side, zone or stage that this template lacks.")
    }

    status: u16 = if state.templates.has(species) { 200 } else { 201 }
    state.set_template(species, template)
    http.json_of(status, template).header("etag", version_of(state, species).etag())
  })
}
