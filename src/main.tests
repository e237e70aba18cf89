// These tests run the real server on a simulated network, disk and clock.
import server/scenarios { TestClient, anonymous, as_user }
import ./samples { wolf_json }

fn with_server(scene: fn()) {
  scenarios.run(main, settings: ["ADMIN_NAME=boss", "ADMIN_PASSWORD=boss password"], scene)
}

fn sign_up(name: Str) -> TestClient {
  as_user(name).with_login(anonymous().post("/join", "name={name}&password={name}+password", :form))
}

fn log_in(name: Str) -> TestClient {
  as_user(name)
    .with_login(anonymous().post("/login", "name={name}&password={name}+password", :form))
}

test "a curator defines a template, and a newcomer can't" with scenarios {
  with_server(() => {
    boss = log_in("boss")
    expect anonymous().put("/templates/wolf", wolf_json).status() == 401
    expect sign_up("ann").put("/templates/wolf", wolf_json).status() == 403
    expect boss.put("/templates/wolf", wolf_json).status() == 201
    expect boss.put("/templates/wolf", wolf_json).status() == 200
    expect boss.put("/templates/Wolf", wolf_json).status() == 404
  })
}

test "a template that makes no sense is refused, with the reason" with scenarios {
  with_server(() => {
    boss = log_in("boss")
    for (good, bad, reason) in [
      (`"midline":1`, `"midline":0`, "needs a left, right or midline count"),
      (`"midline":1`, `"midline":-1`, "bones[3].midline"),
      (`["arch","wing"]`, `[]`, "needs 1 to 32 zones"),
      (`"wing"`, `"arch"`, "two zones with the same name"),
      (`"wing"`, `"Wing"`, "lower-case"),
      (`"atlas"`, `"rib"`, "two bones with the same name"),
      (`"tiny"`, `"fused"`, "two stages with the same name"),
      (`["pup",`, `["pup","pup",`, "two ages with the same name"),
      (`"oldest":"yearling"`, `"oldest":"ancient"`, "among its ages"),
      (`"oldest":"adult"`, `"oldest":"pup"`, "in that order"),
    ] {
      reply = boss.put("/templates/wolf", wolf_json.replace(good, bad))
      expect reply.status() == 400 and reply.contains(reason)
    }
  })
}
