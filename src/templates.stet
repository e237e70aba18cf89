// The routes for skeleton templates.
import server/http { Request, Response }
import server/verbs { Verbs }
import ./access { Curator }
import ./names { Name }
import ./skeleton { Template }
import ./state { database }

pub fn add_routes(edit router: http.Router<Text>) {
  // The largest template takes about 2.5 MB.
  router.with(http.Options { max_body: 4 << 20, cpu: 1s }, group => {
    // allow(mass-assignment): a curator writes every field of a template
    group.write("PUT /templates/:species", define)
  })
}

fn define(caller: Curator, request: Request, species: Name, template: Template) -> Response {
  database.write(request, caller, (state, _) => {
    status: u16 = if state.templates.has(species) { 200 } else { 201 }
    state.templates.put(species, template)
    http.json_of(status, template)
  })
}
