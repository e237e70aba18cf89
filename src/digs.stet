// The routes for digs. Each dig has its own grid, fragments and selections.
import error
import json { Json }
import server/http { Created, Reply, Request, Response }
import server/verbs { Verbs }
import ./access { Curator, Volunteer }
import ./names { Name }
import ./paging { Page, Wanted }
import ./state { database, Dig, State }

pub fn add_routes(edit router: http.Router<Text>) {
  router.read("GET /digs", list)
  router.write("POST /digs", open)
}

// Fails with 404 if there's no such dig.
pub fn check_exists(state: State, dig: Str) {
  if not state.digs.has(dig) { fail error.not_found("there's no such dig") }
}

data DigView is Json { name: Text, opened_at: Moment }

fn list(_: Volunteer, request: Request, wanted: Wanted) -> Page<DigView> {
  database.read(request, state => {
    paging.reply(state.digs.all().page(wanted.from, wanted.limit, (name, dig) => {
      DigView { name, opened_at: dig.opened_at }
    }))
  })
}

data NewDig is Json { name: Name }

fn open(caller: Curator, request: Request, new: NewDig) -> Response {
  database.write(request, caller, (state, tx) => {
    access.check_role(tx, :curator)
    if state.digs.has(new.name) {
      fail error.conflict("a dig has that name", code: "name_taken")
    }

    state.digs.insert(new.name, Dig { opened_at: tx.now })
    Created(DigView { name: new.name, opened_at: tx.now }).respond()
  })
}
