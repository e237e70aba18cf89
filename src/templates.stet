// The routes for skeleton templates.
import error
import server/http { Request, Response }
import server/verbs { Verbs }
import ./access { Curator, Volunteer }
import ./names { Name }
import ./paging { Page, Wanted }
import ./skeleton { Template }
import ./state { database }

pub fn add_routes(edit router: http.Router<Text>) {
  router.read("GET /templates", list)
  router.read("GET /templates/:species", show)

  // The largest template takes about 2.5 MB.
  router.with(http.Options { max_body: 4 << 20, cpu: 1s }, group => {
    // allow(mass-assignment): a curator writes every field of a template
    group.write("PUT /templates/:species", define)
  })
}

fn list(_: Volunteer, request: Request, wanted: Wanted) -> Page<Text> {
  database.read(request, state => {
    paging.reply(
      state.templates.all().page<Text>(wanted.from, wanted.limit, (species, _) => species)
    )
  })
}

fn show(_: Volunteer, species: Name) -> Template {
  error.found(database.state().templates.get(species))
}

fn define(caller: Curator, request: Request, species: Name, template: Template) -> Response {
  database.write(request, caller, (state, tx) => {
    access.check_role(tx, :curator)
    if not state.all_fit(species, template) {
      fail error.conflict("A fragment has a bone, side, zone or stage that this template lacks.")
    }

    status: u16 = if state.templates.has(species) { 200 } else { 201 }
    state.set_template(species, template)
    http.json_of(status, template)
  })
}
