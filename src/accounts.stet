// Signing up, logging in, and giving people their roles.
import error
import json { Json }
import settings
import server/account
import server/http { Anyone, NoLimit, Request, Response, SignedIn }
import server/members
import server/verbs { Verbs }
import ./access { Curator, Role }
import ./paging { Page, Wanted }
import ./state { database }

pub fn add_routes(edit router: http.Router<Text>) {
  router.write("POST /logout", log_out)
  router.read("GET /members", list)
  router.write("PUT /members/:id/role", set_role)

  // These hash a password, so they get a longer time limit.
  router.with(members.slow, group => {
    group.write("POST /join", join)
    group.write("POST /login", log_in)
    group.write("PUT /me/password", change_password)
  })
}

// server/members limits the rate of these two itself.
fn join(_: Anyone<NoLimit>, request: Request) -> Response {
  members.sign_up_by_name(request, database)
}

fn log_in(_: Anyone<NoLimit>, request: Request) -> Response {
  members.log_in_by_name(request, database)
}

fn log_out(caller: SignedIn<Text>, request: Request) -> Response {
  members.log_out(request, caller, database)
}

data Passwords is Json { password: account.Password, new_password: account.Password }

fn change_password(caller: SignedIn<Text>, request: Request, sent: Passwords) -> Response {
  members.new_password(request, caller, sent.password, sent.new_password, database, (_, member) => {
    member.to_response()
  })
}

data MemberView is Json { id: Text, name: Text, role: Role }

fn view(member: members.Member) -> MemberView {
  MemberView { id: member.id, name: member.name, role: Role.of_rank(member.role) }
}

fn list(_: Curator, wanted: Wanted) -> Page<MemberView> {
  page = database.members().list(wanted.from, wanted.limit)
  Page { items: page.items.map(view), next: page.next }
}

data NewRole is Json { role: Role }

// The account that ADMIN_NAME named as the server started, if any. It needn't be an admin's.
pub type Named { id: Text? }

// Adds the admin from ADMIN_NAME and ADMIN_PASSWORD, unless that name has been used. The result has
// an id, so that someone who takes the name later gains nothing by it.
pub fn set_up_admin() -> Named {
  members.add_admin_from_env("ADMIN_NAME", "ADMIN_PASSWORD", database, role: Role.admin.rank)
  name = settings.text("ADMIN_NAME") else return Named { id: none }
  Named { id: database.members().by_name(name)?.id }
}

// The library lets a caller give any role up to their own, to someone whom they outrank. The named
// admin may also give any role to another admin.
fn set_role(caller: Curator, request: Request, id: Str, new: NewRole) -> Response {
  named = settings.Given<Named>.get()
  database.write(request, caller, (_, tx) => {
    is_named_admin = named.id == tx.user_id and tx.role == Role.admin.rank
    permission = if is_named_admin and id != tx.user_id {
      members.allowed_by_app()
    } else {
      members.as_staff(caller)
    }

    members.set_role(edit tx, id, new.role.rank, permission, database)
    http.json_of(200, view(error.found(tx.members.get(id))))
  })
}
