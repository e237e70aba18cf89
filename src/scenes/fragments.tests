// Opening a dig, and recording, correcting and removing its fragments.
import json
import tasks
import server/scenarios { Reply, TestClient }
import ../main { with_server }
import ./den { fox_femur, with_den }
import ./steps {
  correction, femur, find_json, fused_femur, history_of, log_in, member, record, refusal, rib,
  Specimen, with_pit,
}

fn record_with_key(client: TestClient, i: Int) -> Reply {
  record(client.with_header("idempotency-key", "key-{i}"), find_json("{i}"))
}

test "a curator opens a dig once" with scenarios {
  with_server(() => {
    (cy, ann) = (member("cy", :curator), member("ann", :volunteer))
    expect ann.post("/digs", `{"name":"pit"}`).status() == 403
    expect cy.post("/digs", `{"name":"pit"}`).status() == 201
    expect cy.post("/digs", `{"name":"pit"}`).text_at("error") == "name_taken"
    expect ann.get("/digs").text_at("items.0.name") == "pit"
  })
}

test "a fragment is recorded by its square and depth, and listed in pages" with scenarios {
  with_pit(ann => {
    expect record(ann, find_json("hc-1", "b07", 135, fused_femur)).status() == 201
    expect record(ann, find_json("HC-2", what: rib)).status() == 201

    shown = ann.get("/digs/pit/fragments/Hc-1")
    expect shown.text_at("label") == "HC-1" and shown.text_at("square") == "B7"
    expect shown.int_at("depth_cm") == 135 and shown.text_at("stage") == "fused"

    first = ann.get("/digs/pit/fragments?limit=1")
    second = ann.get("/digs/pit/fragments?limit=1&from={first.text_at("next")}")
    expect first.json_at("items.0") == shown.body
    expect second.text_at("items.0.label") == "HC-2" and second.json_at("next") == "null"
    expect ann.get("/digs/cave/fragments").status() == 404
    expect ann.post("/digs/cave/fragments", find_json("HC-3")).status() == 404
  })
}

test "a find is refused if the template lacks something that it names" with scenarios {
  with_pit(ann => {
    for (what, code) in [
      (Specimen { ..femur, species: "fox" }, "unknown_species"),
      (Specimen { ..femur, bone: "antler" }, "unknown_bone"),
      (Specimen { ..femur, side: :midline }, "unknown_side"),
      (Specimen { ..femur, zones: ["chin"] }, "unknown_zone"),
      (Specimen { ..femur, stage: "milk-teeth" }, "unknown_stage"),
    ] {
      reply = record(ann, find_json("1", what: what))
      expect reply.status() == 422 and reply.text_at("error") == code
    }

    expect ann.get("/digs/pit/fragments").int_at("items.size") == 0
  })
}

test "a malformed find is refused" with scenarios {
  with_pit(ann => {
    for body in [
      find_json(""),
      find_json(".."),
      find_json("1", square: "7B"),
      find_json("1", depth_cm: 1_000_001),
      find_json("1", what: Specimen { ..femur, zones: ["head", "head"] }),
      find_json("1").replace("}", `,"stages":["fused"]}`),
      find_json("1").replace("}", `,"recorded_by":"bo"}`),
    ] {
      expect record(ann, body).status() == 400
    }
  })
}

test "when two volunteers record one fragment at once, it's recorded once" with scenarios {
  with_pit(ann => {
    (clients, labels) = ([ann, member("bo", :volunteer)], ["hc-1", "HC-1"])
    statuses = simulate(only: [], () => {
      tasks.map_index(2, i => record(clients[i], find_json(labels[i])).status())
    })

    expect statuses.sorted() == [201, 409]
    expect ann.get("/digs/pit/fragments").int_at("items.size") == 1
  })
}

test "whatever fails, an acknowledged find is kept and a retry doesn't add another" with scenarios {
  with_pit(ann => {
    replies = simulate(() => tasks.map_index(3, i => record_with_key(ann, i)))
    for i, reply in replies {
      if reply.end is :status(201) { expect ann.get("/digs/pit/fragments/{i}").status() == 200 }
    }

    retries = tasks.map_index(3, i => record_with_key(ann, i))
    expect retries.all(reply => reply.status() == 201)
    expect ann.get("/digs/pit/fragments").int_at("items.size") == 3
    for i in 0..3 { expect history_of(ann, "{i}").int_at("items.size") == 1 }
  })
}

test "a record is corrected or removed by its author or a curator" with scenarios {
  with_pit(ann => {
    (bo, boss, path) = (member("bo", :volunteer), log_in("boss"), "/digs/pit/fragments/hc-1")
    author = record(ann, find_json("HC-1")).text_at("recorded_by")
    moved = correction("C3", -5)
    expect bo.put(path, moved).status() == 403 and bo.delete(path).status() == 403
    expect ann.put(path, moved.replace("femur", "antler")).status() == 422
    expect ann.get(path).text_at("square") == "A1"

    expect ann.put(path, moved).status() == 200 and ann.get(path).text_at("square") == "C3"
    expect boss.put(path, moved.replace("C3", "C4")).text_at("recorded_by") == author
    expect ann.delete(path).status() == 204
    expect ann.get(path).status() == 404 and ann.put(path, moved).status() == 404

    expect record(ann, find_json("HC-1")).status() == 201
    expect boss.delete(path).status() == 204 and boss.delete(path).status() == 404
  })
}

test "nothing is found under a dig that doesn't exist" with scenarios {
  with_den(boss => {
    expect boss.post("/digs/den/reports", `{"name":"one","selection":"all"}`).status() == 201
    for reply in [
      boss.get("/digs/cave/fragments/F-1"),
      boss.put("/digs/cave/fragments/F-1", correction(what: fox_femur)),
      boss.delete("/digs/cave/fragments/F-1"),
      boss.get("/digs/cave/selections/all"),
      boss.get("/digs/cave/selections/all/count"),
      boss.get("/digs/cave/reports/one"),
    ] {
      expect refusal(reply) == (404, "not_found")
    }
  })
}

test "a label or a dig's name has at most 64 letters" with scenarios {
  with_den(boss => {
    (longest, too_long, path) = ("a".repeat(64), "a".repeat(65), "/digs/den/fragments")
    expect boss.post(path, find_json(too_long, what: fox_femur)).status() == 400
    recorded = boss.post(path, find_json(longest, what: fox_femur))
    expect recorded.status() == 201 and recorded.text_at("label") == "A".repeat(64)

    expect boss.post("/digs", json.object().put("name", too_long).finish()).status() == 400
    expect boss.post("/digs", json.object().put("name", longest).finish()).status() == 201
  })
}
