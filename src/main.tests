// Starts the real server on a simulated network, disk and clock, and tests all of its routes
// together. The tests of each subject are in scenes/.
import json
import server/access_test { Customer }
import server/request_search
import server/scenarios
import ./samples { wolf_json }
import ./scenes/steps {
  correction, everywhere, find_json, fused_femur, lists, member, sign_up, Specimen,
}

pub fn with_server(scene: fn()) {
  scenarios.run(main, settings: ["ADMIN_NAME=boss", "ADMIN_PASSWORD=boss password"], scene)
}

// Makes a dig with a curator, a volunteer, a newcomer and some records. The next two tests find
// each route by themselves.
fn set_up_dig(name: Str) -> Customer {
  curator = member("{name}-curator", :curator)
  volunteer = member("{name}-volunteer", :volunteer)
  newcomer = sign_up("{name}-newcomer")
  species = name.lower_ascii()
  what = Specimen { ..fused_femur, species }
  dig = "/digs/{species}"
  expect curator.put("/templates/{species}", wolf_json).status() == 201
  expect curator.post("/digs", json.object().put("name", species).finish()).status() == 201
  expect volunteer.post("{dig}/fragments", find_json(name, what: what)).status() == 201
  atlas = Specimen { species, bone: "atlas", side: :midline }
  expect volunteer.post("{dig}/fragments", find_json("{name}-2", what: atlas)).status() == 201
  for corrected in [atlas, what] {
    expect volunteer.put("{dig}/fragments/{name}", correction("A2", 5, corrected)).status() == 200
  }

  expect volunteer.post("{dig}/selections", everywhere).status() == 201
  wider = `{"name":"wider","combines":["all"],`
    + `"areas":[{"from":"A1","to":"B2","min_depth_cm":0,"max_depth_cm":9}]}`
  expect volunteer.post("{dig}/selections", wider).status() == 201
  expect volunteer.get("{dig}/selections/all/count").status() == 200
  kept = json.object().put("name", "season").put("selection", "all").put("species", species)
  expect curator.post("{dig}/reports", kept.finish()).status() == 201
  expect volunteer.put("{dig}/fragments/{name}", correction(what: what)).status() == 200
  expect volunteer.post("{dig}/fragments/{name}/restore", `{"version":1}`).status() == 200
  expect volunteer.get("{dig}/reports/season/templates/{species}").status() == 200

  // These tests can't see inside a `Wanted`, so they need a request to copy.
  for path in lists(species, name, "season") {
    expect curator.get("{path}?from=&limit=1").status() == 200
  }

  Customer {
    people: [curator, volunteer, newcomer],
    refused: [
      (newcomer, "/* except /join /login /logout /me/password /healthz"),
      (volunteer, "PUT /templates/*"),
      (volunteer, "POST /digs"),
      (volunteer, "POST /digs/:dig/reports"),
      (volunteer, "/members/*"),
    ],
  }
}

// Everyone works together here, so this checks the roles and not that digs are kept apart.
test "each route refuses guests, and the roles that may not use it" with scenarios {
  set_time_limit(5m)
  access_test.run(with_server, set_up_dig, [:shared("/*")])
}

test "no sequence of requests breaks a rule" (seed: request_search.Seed) with scenarios {
  set_time_limit(5m)
  request_search.run(with_server, seed, set_up_dig)
}
