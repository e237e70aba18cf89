// Signing up, logging in, and giving people their roles.
import error
import json { Json }
import server/account
import server/http { Anyone, NoLimit, Request, Response, SignedIn }
import server/members
import server/verbs { Verbs }
import ./access { Curator, Role }
import ./paging { Page, Wanted }
import ./state { database }

pub fn add_routes(edit router: http.Router<Text>) {
  router.write("POST /logout", log_out)
  router.read("GET /members", list)
  router.write("PUT /members/:id/role", set_role)

  // These hash a password, so they get a longer time limit.
  router.with(members.slow, group => {
    group.write("POST /join", join)
    group.write("POST /login", log_in)
    group.write("PUT /me/password", change_password)
  })
}

// server/members limits the rate of these two itself.
fn join(_: Anyone<NoLimit>, request: Request) -> Response {
  members.sign_up_by_name(request, database)
}

fn log_in(_: Anyone<NoLimit>, request: Request) -> Response {
  members.log_in_by_name(request, database)
}

fn log_out(caller: SignedIn<Text>, request: Request) -> Response {
  members.log_out(request, caller, database)
}

data Passwords is Json { password: account.Password, new_password: account.Password }

fn change_password(caller: SignedIn<Text>, request: Request, sent: Passwords) -> Response {
  members.new_password(request, caller, sent.password, sent.new_password, database, (_, member) => {
    member.to_response()
  })
}

data MemberView is Json { id: Text, name: Text, role: Role }

fn view(member: members.Member) -> MemberView {
  MemberView { id: member.id, name: member.name, role: Role.of_rank(member.role) }
}

fn list(_: Curator, wanted: Wanted) -> Page<MemberView> {
  page = database.members().list(wanted.from, wanted.limit)
  Page { items: page.items.map(view), next: page.next }
}

data NewRole is Json { role: Role }

// The library lets a caller give any role up to their own, to someone whom they outrank.
fn set_role(caller: Curator, request: Request, id: Str, new: NewRole) -> Response {
  database.write(request, caller, (_, tx) => {
    members.set_role(edit tx, id, new.role.rank, members.as_staff(caller), database)
    http.json_of(200, view(error.found(tx.members.get(id))))
  })
}
