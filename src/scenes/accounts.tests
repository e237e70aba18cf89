// Signing in, and giving roles.
import random
import tasks
import server/scenarios { anonymous, start, TestClient }
import ../access { Role }
import ../main { with_server }
import ../notebook
import ../samples { wolf_json }
import ./steps {
  column, find_json, kill_and_restart, log_in, member, member_ids, record, set_role, set_role_by_id,
  sign_up, with_pit,
}

fn restart_naming(admin: Str) {
  start(["ADMIN_NAME={admin}", "ADMIN_PASSWORD={admin} password"])
}

test "a newcomer sees nothing until a curator makes them a volunteer" with scenarios {
  with_server(() => {
    (cy, ann) = (member("cy", :curator), sign_up("ann"))
    expect cy.put("/templates/wolf", wolf_json).status() == 201
    expect ann.get("/templates").status() == 403
    expect set_role(ann, "ann", :volunteer).status() == 403

    expect set_role(cy, "ann", :volunteer).text_at("role") == "volunteer"
    expect ann.get("/templates").json_at("items") == `["wolf"]`
    expect ann.get("/templates/wolf").int_at("bones.2.left") == 13
    expect ann.get("/templates/fox").status() == 404
    expect ann.put("/templates/wolf", wolf_json).status() == 403
    expect ann.get("/members").status() == 403

    expect set_role(cy, "ann", :pending).status() == 200
    expect ann.get("/templates/wolf").status() == 403
  })
}

test "only an admin demotes a curator or makes an admin" with scenarios {
  with_server(() => {
    (cy, _, _) = (member("cy", :curator), member("di", :curator), sign_up("ann"))
    expect set_role(cy, "di", :volunteer).status() == 403
    expect set_role(cy, "ann", :admin).status() == 403
    expect set_role(log_in("boss"), "di", :volunteer).status() == 200
    expect cy.put("/members/nobody/role", `{"role":"volunteer"}`).status() == 404
  })
}

test "an admin can make another admin, who can demote no admin" with scenarios {
  with_server(() => {
    (al, _) = (member("al", :admin), member("bea", :admin))
    for name in ["boss", "bea", "al"] { expect set_role(al, name, :pending).status() == 403 }
    expect log_in("boss").put("/members/nobody/role", `{"role":"volunteer"}`).status() == 404
  })
}

test "the admin who is named at this start can shut out another" with scenarios {
  with_pit(ann => {
    (boss, cy) = (log_in("boss"), member("cy", :admin))
    expect record(boss, find_json("HC-1")).status() == 201
    for by in [cy, boss] { expect set_role(by, "boss", :pending).status() == 403 }
    expect set_role(boss, "cy", :curator).status() == 200

    restart_naming("rescue")
    expect set_role(boss, "rescue", :pending).status() == 403
    expect set_role(log_in("rescue"), "boss", :pending).status() == 200
    expect boss.get("/digs").status() == 403
    expect ann.get("/digs/pit/fragments/HC-1").status() == 200

    // Naming an account doesn't make it an admin, or reset its password.
    start(["ADMIN_NAME=boss", "ADMIN_PASSWORD=another password"])
    expect anonymous().post("/login", "name=boss&password=another+password", :form).status() == 401
    expect log_in("boss").get("/digs").status() == 403
    expect set_role(log_in("boss"), "rescue", :pending, found_by: "rescue").status() == 403
  })
}

test "someone who takes the name in ADMIN_NAME after the start isn't the named admin"
    with scenarios {
  with_server(() => {
    // The password is too short, so no account is made.
    start(["ADMIN_NAME=rescue", "ADMIN_PASSWORD=short"])
    expect set_role(member("rescue", :admin), "boss", :pending).status() == 403
  })
}

test "when admins demote each other at once, only the named one succeeds" with scenarios {
  with_server(() => {
    (admins, names) = ([log_in("boss"), member("al", :admin)], ["boss", "al"])
    statuses = simulate(only: [], () => {
      tasks.map_index(2, i => set_role(admins[i], names[1 - i], :pending).status())
    })

    expect statuses == [200, 403]
    expect column(admins[0].get("/members"), "role").sorted() == ["admin", "pending"]
  })
}

test "roles are given as in a notebook, whomever each start names" (seed: u64) with scenarios {
  set_time_limit(5m)
  with_server(() => {
    var rng = random.new(seed), named = "boss", roles = Map<Text, Role>()
    var clients = Map<Text, TestClient>()
    roles["boss"] = :admin
    clients["boss"] = log_in("boss")
    for (name, role) in [("al", Role.admin), ("bea", Role.admin), ("cy", Role.curator)] {
      roles[name] = role
      clients[name] = member(name, role)
    }

    (names, ids) = (roles.keys(), member_ids(clients["boss"]))
    for _ in 0..40 {
      if rng.below(8) == 0 {
        // It may name nobody, and an account's name is the same in either case.
        named = names.get(rng.below(names.size + 1)) else ""
        restart_naming(if rng.below(2) == 0 { named.upper_ascii() } else { named })
      }

      (by, to) = (names[rng.below(names.size)], names[rng.below(names.size)])
      role = if rng.below(2) == 0 { Role.admin } else { Role.all[rng.below(Role.all.size)] }
      reply = set_role_by_id(clients[by], ids[to], role)
      is_allowed = notebook.may_give(roles, named, by, to, role)
      expect reply.status() == if is_allowed { 200 } else { 403 }
      if is_allowed { roles[to] = role }

      // There's always an admin, since only another one can demote them.
      admin = names.first_where(name => roles[name] == :admin) else panic("no admin is left")
      members_now = clients[admin].get("/members")
      expect column(members_now, "role")
        == column(members_now, "name").map(it => copy roles[it].name)
    }
  })
}

test "a new password replaces the old one" with scenarios {
  with_server(() => {
    ann = sign_up("ann")
    change = `{"password":"ann password","new_password":"something else"}`
    expect ann.put("/me/password", change).status() == 200
    expect anonymous().post("/login", "name=ann&password=ann+password", :form).status() == 401
    expect anonymous().post("/login", "name=ann&password=something+else", :form).status() == 200
  })
}

test "logging out ends only that token, even after a restart" with scenarios {
  with_server(() => {
    (first, second) = (log_in("boss"), log_in("boss"))
    expect second.post("/logout", "").status() == 204
    expect second.get("/digs").status() == 401 and first.get("/digs").status() == 200
    kill_and_restart()
    expect second.get("/digs").status() == 401 and first.get("/digs").status() == 200
  })
}
