// These tests run the real server on a simulated network, disk and clock.
import server/scenarios { Reply, TestClient, anonymous, as_user }
import ./samples { wolf_json }

fn with_server(scene: fn()) {
  scenarios.run(main, settings: ["ADMIN_NAME=boss", "ADMIN_PASSWORD=boss password"], scene)
}

fn sign_up(name: Str) -> TestClient {
  as_user(name).with_login(anonymous().post("/join", "name={name}&password={name}+password", :form))
}

fn log_in(name: Str) -> TestClient {
  as_user(name)
    .with_login(anonymous().post("/login", "name={name}&password={name}+password", :form))
}

// Tries to give a role to the member who has this name.
fn set_role(by: TestClient, name: Str, role: Role) -> Reply {
  listed = log_in("boss").get("/members")
  for at in 0..listed.int_at("items.size") {
    if listed.text_at("items.{at}.name") == name {
      return by.put(
        "/members/{listed.text_at("items.{at}.id")}/role",
        "\{\"role\":\"{role.name}\"}",
      )
    }
  }

  panic("there's no such member")
}

fn member(name: Str, role: Role) -> TestClient {
  client = sign_up(name)
  expect set_role(log_in("boss"), name, role).status() == 200
  client
}

test "a newcomer sees nothing until a curator makes them a volunteer" with scenarios {
  with_server(() => {
    (cy, ann) = (member("cy", :curator), sign_up("ann"))
    expect cy.put("/templates/wolf", wolf_json).status() == 201
    expect ann.get("/templates").status() == 403
    expect set_role(ann, "ann", :volunteer).status() == 403

    expect set_role(cy, "ann", :volunteer).text_at("role") == "volunteer"
    expect ann.get("/templates").json_at("items") == `["wolf"]`
    expect ann.get("/templates/wolf").int_at("bones.2.left") == 13
    expect ann.get("/templates/fox").status() == 404
    expect ann.put("/templates/wolf", wolf_json).status() == 403
    expect ann.get("/members").status() == 403

    expect set_role(cy, "ann", :pending).status() == 200
    expect ann.get("/templates/wolf").status() == 403
  })
}

test "only an admin demotes a curator or makes an admin" with scenarios {
  with_server(() => {
    (cy, _, _) = (member("cy", :curator), member("di", :curator), sign_up("ann"))
    expect set_role(cy, "di", :volunteer).status() == 403
    expect set_role(cy, "ann", :admin).status() == 403
    expect set_role(log_in("boss"), "di", :volunteer).status() == 200
    expect cy.put("/members/nobody/role", `{"role":"volunteer"}`).status() == 404
  })
}

test "a new password replaces the old one" with scenarios {
  with_server(() => {
    ann = sign_up("ann")
    change = `{"password":"ann password","new_password":"something else"}`
    expect ann.put("/me/password", change).status() == 200
    expect anonymous().post("/login", "name=ann&password=ann+password", :form).status() == 401
    expect anonymous().post("/login", "name=ann&password=something+else", :form).status() == 200
  })
}

test "a curator defines a template, and a newcomer can't" with scenarios {
  with_server(() => {
    boss = log_in("boss")
    expect anonymous().put("/templates/wolf", wolf_json).status() == 401
    expect sign_up("ann").put("/templates/wolf", wolf_json).status() == 403
    expect boss.put("/templates/wolf", wolf_json).status() == 201
    expect boss.put("/templates/wolf", wolf_json).status() == 200
    expect boss.put("/templates/Wolf", wolf_json).status() == 404
  })
}

test "a template that makes no sense is refused, with the reason" with scenarios {
  with_server(() => {
    boss = log_in("boss")
    for (good, bad, reason) in [
      (`"midline":1`, `"midline":0`, "needs a left, right or midline count"),
      (`"midline":1`, `"midline":-1`, "bones[3].midline"),
      (`["arch","wing"]`, `[]`, "needs 1 to 32 zones"),
      (`"wing"`, `"arch"`, "two zones with the same name"),
      (`"wing"`, `"Wing"`, "lower-case"),
      (`"atlas"`, `"rib"`, "two bones with the same name"),
      (`"tiny"`, `"fused"`, "two stages with the same name"),
      (`["pup",`, `["pup","pup",`, "two ages with the same name"),
      (`"oldest":"yearling"`, `"oldest":"ancient"`, "among its ages"),
      (`"oldest":"adult"`, `"oldest":"pup"`, "in that order"),
    ] {
      reply = boss.put("/templates/wolf", wolf_json.replace(good, bad))
      expect reply.status() == 400 and reply.contains(reason)
    }
  })
}

test "a curator opens a dig once" with scenarios {
  with_server(() => {
    (cy, ann) = (member("cy", :curator), member("ann", :volunteer))
    expect ann.post("/digs", `{"name":"pit"}`).status() == 403
    expect cy.post("/digs", `{"name":"pit"}`).status() == 201
    expect cy.post("/digs", `{"name":"pit"}`).text_at("error") == "name_taken"
    expect ann.get("/digs").text_at("items.0.name") == "pit"
  })
}
