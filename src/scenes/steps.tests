// The steps that several files of scenes use. A scene is a test that runs the real server on a
// simulated network, disk and clock.
import json { Json }
import server/scenarios { Reply, TestClient, anonymous, as_user, kill, start }
import ../access { Role }
import ../main { with_server }
import ../names { Name }
import ../samples { wolf_json }
import ../skeleton { Side }

// ## Setting up

// Runs a scene on a server that has the wolf's template, the dig "pit" and the volunteer Ann.
pub fn with_pit(scene: fn(TestClient)) {
  with_server(() => {
    boss = log_in("boss")
    expect boss.put("/templates/wolf", wolf_json).status() == 201
    expect boss.post("/digs", `{"name":"pit"}`).status() == 201
    scene(member("ann", :volunteer))
  })
}

pub fn kill_and_restart() {
  kill()
  start([])
}

pub fn sign_up(name: Str) -> TestClient {
  as_user(name).with_login(anonymous().post("/join", "name={name}&password={name}+password", :form))
}

pub fn log_in(name: Str) -> TestClient {
  as_user(name)
    .with_login(anonymous().post("/login", "name={name}&password={name}+password", :form))
}

// Tries to give a role to the member who has this name. `found_by` looks up their id.
pub fn set_role(by: TestClient, name: Str, role: Role, found_by: Str = "boss") -> Reply {
  set_role_by_id(by, member_ids(log_in(found_by))[name], role)
}

pub fn set_role_by_id(by: TestClient, id: Str, role: Role) -> Reply {
  by.put("/members/{id}/role", json.object().put("role", role.name).finish())
}

// Returns each member's id, by their name.
pub fn member_ids(curator: TestClient) -> Map<Text, Text> {
  listed = curator.get("/members")
  var ids = Map<Text, Text>()
  for at, name in column(listed, "name") { ids[name] = listed.text_at("items.{at}.id") }

  ids
}

pub fn member(name: Str, role: Role) -> TestClient {
  client = sign_up(name)
  expect set_role(log_in("boss"), name, role).status() == 200
  client
}

// ## Finds

// What a find is. A field that's none isn't sent.
pub data Specimen {
  species: Text,
  bone: Name,
  side: Side? = none,
  zones: List<Name>? = none,
  stage: Name? = none,
}

pub const femur = Specimen { species: "wolf", bone: "femur", side: :left, zones: ["head"] }
pub const fused_femur = Specimen { ..femur, stage: "fused" }
pub const rib = Specimen { species: "wolf", bone: "rib" }

// The fields are in the order in which a record shows them.
data FindBody is Json {
  label: Text?,
  species: Text,
  square: Text,
  depth_cm: Int,
  bone: Name,
  side: Side?,
  zones: List<Name>?,
  stage: Name?,
}

pub fn find_json(
  label: Str?,
  square: Str = "A1",
  depth_cm: Int = 10,
  what: Specimen = femur,
) -> Text {
  Specimen { species, bone, side, zones, stage } = what
  json.encode(FindBody { label, species, square, depth_cm, bone, side, zones, stage })
}

pub fn correction(square: Str = "A1", depth_cm: Int = 10, what: Specimen = femur) -> Text {
  find_json(none, square, depth_cm, what)
}

// ## Requests
// These are all for the dig "pit".

pub fn record(by: TestClient, body: Str) -> Reply { by.post("/digs/pit/fragments", body) }

pub fn history_of(client: TestClient, label: Str) -> Reply {
  client.get("/digs/pit/fragments/{label}/history")
}

pub fn restore(by: TestClient, label: Str, version: Int) -> Reply {
  by.post("/digs/pit/fragments/{label}/restore", json.object().put("version", version).finish())
}

pub const everywhere = `{"name":"all","areas":[{"from":"A0","to":"ZZZ99999"}]}`

pub fn select(by: TestClient, body: Str) -> Reply { by.post("/digs/pit/selections", body) }

pub fn count(client: TestClient, selection: Str) -> Reply {
  client.get("/digs/pit/selections/{selection}/count")
}

pub data ReportBody is Json { name: Text, selection: Text, species: Text? }

pub fn keep(by: TestClient, name: Str, selection: Str = "all", species: Str? = none) -> Reply {
  by.post("/digs/pit/reports", json.encode(ReportBody { name, selection, species }))
}

// ## Lists and replies

// Returns the path of every list, in a dig that has this label, this report and the selection
// "all".
pub fn lists(dig: Str, label: Str, report: Str) -> List<Text> {
  [
    "/members",
    "/templates",
    "/digs",
    "/digs/{dig}/fragments",
    "/digs/{dig}/fragments/{label}/history",
    "/digs/{dig}/selections",
    "/digs/{dig}/selections/all/fragments",
    "/digs/{dig}/reports",
    "/digs/{dig}/reports/{report}/fragments",
    "/digs/{dig}/reports/{report}/changes",
  ]
}

// Returns one field of each item on a page.
pub fn column(page: Reply, field: Str) -> List<Text> {
  List.filled_by(page.int_at("items.size"), i => page.text_at("items.{i}.{field}"))
}

pub fn refusal(reply: Reply) -> (Int, Text) { (reply.status(), reply.text_at("error")) }
