// A label's history, and restoring its versions.
import tasks
import server/scenarios
import ../samples { wolf_json }
import ./den { fox_femur, with_den }
import ./north { dire_atlas, hc_1, hc_2, set_up_north }
import ./steps {
  column, correction, count, femur, find_json, fused_femur, history_of, keep, kill_and_restart,
  log_in, member, record, refusal, restore, rib, Specimen, with_pit,
}

test "a label's history has each accepted change, and outlasts its removal" with scenarios {
  with_pit(ann => {
    (boss, path) = (log_in("boss"), "/digs/pit/fragments/hc-1")
    recorded = record(ann, find_json("HC-1"))
    scenarios.wait(1m)
    corrected = boss.put(path, correction("B2"))
    expect ann.put(path, correction("B2")).status() == 200
    expect ann.put(path, correction(what: Specimen { ..femur, zones: ["tail"] })).status() == 422
    expect member("bo", :volunteer).delete(path).status() == 403
    expect record(ann, find_json("HC-1")).status() == 409
    expect ann.delete(path).status() == 204 and history_of(ann, "hc-1").int_at("items.size") == 4
    again = record(boss, find_json("hc-1", "C3"))

    kill_and_restart()
    page = history_of(ann, "Hc-1")
    expect page.json_at("items.0")
      == `{"version":1,"action":"recorded","by":`
        + recorded.json_at("recorded_by")
        + `,"by_name":"ann","at":`
        + recorded.json_at("recorded_at")
        + `,"fragment":`
        + recorded.body
        + "}"
    expect column(page, "action") == ["recorded", "corrected", "corrected", "removed", "recorded"]
    expect column(page, "by_name") == ["ann", "boss", "ann", "ann", "boss"]
    expect page.text_at("items.1.at") > page.text_at("items.0.at")
    expect List.filled_by(5, i => page.json_at("items.{i}.fragment"))
      == [recorded.body, corrected.body, corrected.body, "null", again.body]

    expect history_of(ann, "HC-9").status() == 404 and history_of(ann, "HC").status() == 404
    expect ann.get("/digs/cave/fragments/HC-1/history").status() == 404
  })
}

test "a label that's used again goes on with its history, which has nothing that was refused"
    with scenarios {
  with_pit(ann => {
    (boss, path) = (log_in("boss"), "/digs/pit/fragments/HC-3")
    _ = set_up_north(boss)
    tailed = Specimen { ..hc_2, zones: ["head", "tail"] }
    expect boss.put(path, correction(what: tailed)).status() == 422
    expect ann.delete(path).status() == 403 and boss.delete(path).status() == 204
    removed = history_of(ann, "hc-3")
    expect column(removed, "action") == ["recorded", "removed"]
    expect column(removed, "by_name") == ["boss", "boss"]
    expect column(removed, "version") == ["1", "2"]
    expect removed.json_at("items.1.fragment") == "null"

    expect record(ann, find_json("hc-3", "Z1", 5, dire_atlas)).status() == 201
    reused = history_of(ann, "HC-3")
    expect reused.int_at("items.2.version") == 3 and reused.text_at("items.2.action") == "recorded"
    expect reused.text_at("items.2.by_name") == "ann"
  })
}

test "an entry names whoever made the change, and its record keeps its author" with scenarios {
  with_pit(ann => {
    author = record(ann, find_json("1")).text_at("recorded_by")
    expect log_in("boss").put("/digs/pit/fragments/1", correction("B7", 120)).status() == 200
    moved = history_of(ann, "1")
    expect moved.text_at("items.1.by_name") == "boss"
    expect moved.text_at("items.1.fragment.recorded_by") == author
  })
}

test "a history is listed in pages" with scenarios {
  with_pit(ann => {
    path = "/digs/pit/fragments/HC-1"
    expect record(ann, find_json("HC-1")).status() == 201
    for depth_cm in [11, 10] {
      expect ann.put(path, correction("A1", depth_cm)).status() == 200
    }

    first = ann.get("{path}/history?limit=2")
    second = ann.get("{path}/history?limit=2&from={first.text_at("next")}")
    expect column(first, "version") == ["1", "2"] and column(second, "version") == ["3"]
    expect second.json_at("next") == "null"
  })
}

test "whatever fails, a correction and its entry are saved together or not at all" with scenarios {
  with_pit(ann => {
    path = "/digs/pit/fragments/1"
    expect record(ann, find_json("1", "A0")).status() == 201
    replies = simulate(() => tasks.map_index(3, i => ann.put(path, correction("B{i}"))))

    squares = column(history_of(ann, "1"), "fragment.square")
    expect squares.last() == ann.get(path).text_at("square")
    expect squares[0] == "A0" and Set.of(squares).size == squares.size
    for i, reply in replies {
      if reply.end is :status(200) { expect squares.has("B{i}") }
    }
  })
}

test "a version that's put back is counted again, and leaves a report's changes" with scenarios {
  with_pit(ann => {
    (boss, finds, kept) = (log_in("boss"), "/digs/pit/fragments", "/digs/pit/reports")
    originals = set_up_north(boss)

    // A correction is undone.
    expect keep(boss, "season-1", "north").status() == 201
    right = correction("C7", 135, Specimen { ..hc_2, side: :right })
    expect boss.put("{finds}/HC-2", right).status() == 200
    expect count(boss, "north").int_at("animals") == 2
    left = restore(boss, "HC-2", 1)
    expect left.status() == 200 and left.body == originals[1]
    expect count(boss, "north").int_at("animals") == 3
    expect boss.get("{kept}/season-1/changes").json_at("items") == "[]"
    expect column(history_of(boss, "HC-2"), "action") == ["recorded", "corrected", "restored"]

    // So is a removal, and the find is still Ann's.
    anns = record(ann, find_json("HC-4", "B8", 125, hc_1))
    expect count(boss, "north").int_at("animals") == 4
    expect keep(boss, "season-2", "north").status() == 201
    expect boss.delete("{finds}/HC-4").status() == 204
    expect count(boss, "north").int_at("animals") == 3
    scenarios.wait(1m)
    back = restore(boss, "hc-4", 1)
    expect back.status() == 200 and back.body == anns.body
    expect boss.get(finds).json_at("items") == "[{originals.join(",")},{anns.body}]"
    expect count(boss, "north").int_at("animals") == 4
    expect boss.get("{kept}/season-2/changes").json_at("items") == "[]"
    three = history_of(boss, "HC-4")
    expect three.text_at("items.2.action") == "restored"
    expect three.text_at("items.2.by_name") == "boss"
    expect three.text_at("items.2.at") > three.text_at("items.1.at")

    // She corrects it, removes it and puts it back herself.
    expect ann.put("{finds}/HC-4", correction("B8", 126, hc_1)).status() == 200
    expect ann.delete("{finds}/HC-4").status() == 204
    deeper = restore(ann, "HC-4", 4)
    expect deeper.status() == 200 and deeper.int_at("depth_cm") == 126
    six = history_of(boss, "HC-4")
    expect six.text_at("items.5.action") == "restored" and six.text_at("items.5.by_name") == "ann"
    changes = boss.get("{kept}/season-2/changes")
    expect column(changes, "label") == ["HC-4"]
    expect column(changes, "then.depth_cm") == ["125"]
      and column(changes, "now.depth_cm") == ["126"]

    // A restore can be restored, and is an entry even if it changes nothing.
    for _ in 0..2 {
      again = restore(ann, "HC-4", 3)
      expect again.status() == 200 and again.body == anns.body
    }

    histories = ["HC-2", "HC-4"].map(label => history_of(boss, label))
    expect histories.map(page => page.int_at("items.size")) == [3, 8]
    expect boss.get("{kept}/season-2/changes").json_at("items") == "[]"

    // Neither a refusal nor a restart changes anything.
    expect refusal(restore(boss, "HC-4", 2)) == (422, "nothing_to_restore")
    for version in [0, 9] {
      expect refusal(restore(boss, "HC-4", version)) == (422, "unknown_version")
    }

    for body in [`{}`, `{"version":1.5}`, `{"version":"1"}`, `{"version":null}`] {
      expect boss.post("{finds}/HC-4/restore", body).status() == 400
    }

    expect restore(boss, "HC-9", 1).status() == 404
    expect refusal(restore(ann, "HC-2", 2)) == (403, "not_yours")
    for i, label in ["HC-2", "HC-4"] { expect history_of(boss, label).body == histories[i].body }

    kill_and_restart()
    for i, label in ["HC-2", "HC-4"] { expect history_of(boss, label).body == histories[i].body }
    expect count(boss, "north").int_at("animals") == 4
    expect boss.get("{kept}/season-1").int_at("count.animals") == 3
    expect boss.get("{kept}/season-1/changes").json_at("items")
      == `[{"label":"HC-4","then":null,"now":` + anns.body + "}]"
  })
}

test "a restore's refusals come in order" with scenarios {
  with_pit(ann => {
    boss = log_in("boss")
    expect record(boss, find_json("1")).status() == 201
    expect boss.delete("/digs/pit/fragments/1").status() == 204
    expect boss.put("/templates/wolf", wolf_json.replace("femur", "thigh")).status() == 200

    expect ann.post("/digs/cave/fragments/1/restore", `{}`).status() == 400
    expect ann.post("/digs/cave/fragments/1/restore", `{"version":0}`).status() == 404
    expect restore(ann, "2", 0).status() == 404
    for version in [-1, 3, Int.max_value()] {
      expect refusal(restore(ann, "1", version)) == (422, "unknown_version")
    }

    expect refusal(restore(ann, "1", 2)) == (422, "nothing_to_restore")
    expect refusal(restore(ann, "1", 1)) == (403, "not_yours")
    expect refusal(restore(boss, "1", 1)) == (422, "unknown_bone")

    // Those all come before the refusal for another find.
    expect record(ann, find_json("1", what: rib)).status() == 201
    expect refusal(restore(boss, "1", 2)) == (422, "nothing_to_restore")
    expect refusal(restore(ann, "1", 1)) == (403, "not_yours")
    expect refusal(restore(boss, "1", 1)) == (422, "unknown_bone")
    expect boss.put("/templates/wolf", wolf_json).status() == 200
    expect refusal(restore(boss, "1", 1)) == (409, "label_taken")
  })
}

test "a version isn't restored while its template lacks something that it names" with scenarios {
  with_pit(ann => {
    boss = log_in("boss")
    expect record(ann, find_json("1", what: fused_femur)).status() == 201
    for round, (text, replacement, code) in [
      (`"femur"`, `"thigh"`, "unknown_bone"),
      (`"femur","left":1`, `"femur","left":0`, "unknown_side"),
      (`"head","shaft"`, `"shaft"`, "unknown_zone"),
      (`"fused"`, `"closed"`, "unknown_stage"),
    ] {
      lacking = wolf_json.replace(text, replacement)
      expect ann.delete("/digs/pit/fragments/1").status() == 204
      expect boss.put("/templates/wolf", lacking).status() == 200
      expect refusal(restore(ann, "1", 1)) == (422, code)
      expect ann.get("/digs/pit/fragments/1").status() == 404
      expect history_of(ann, "1").int_at("items.size") == 2 * round + 2

      // Once it's back, it holds the template to its names like any other.
      expect boss.put("/templates/wolf", wolf_json).status() == 200
      expect restore(ann, "1", 1).status() == 200
      expect boss.put("/templates/wolf", lacking).status() == 409
    }
  })
}

test "nobody restores a version until another find has been removed from its label" with scenarios {
  with_pit(ann => {
    (boss, bo, path) = (log_in("boss"), member("bo", :volunteer), "/digs/pit/fragments/HC-4")
    curator = each(boss, member("cy", :curator))
    _ = set_up_north(boss)
    anns = record(ann, find_json("HC-4", "B8", 125, hc_1))
    expect curator.delete(path).status() == 204
    arch = Specimen { ..dire_atlas, zones: ["dorsal-arch"] }
    bos = record(bo, find_json("HC-4", "B8", 125, arch))
    expect refusal(restore(ann, "HC-4", 1)) == (403, "not_yours") and ann.get(path).body == bos.body
    expect refusal(restore(curator, "HC-4", 1)) == (409, "label_taken")
    expect ann.get(path).body == bos.body and history_of(ann, "HC-4").int_at("items.size") == 3
    counted = count(ann, "north")
    expect counted.int_at("animals") == 3 and counted.int_at("fragment_count") == 4

    // Once Bo's find is removed, Ann's can come back, and then it's his that has to wait.
    expect each(bo, curator).delete(path).status() == 204
    expect restore(curator, "HC-4", 1).body == anns.body and ann.get(path).body == anns.body
    expect count(ann, "north").int_at("animals") == 4
    expect bo.put(path, correction()).status() == 403
    expect refusal(restore(bo, "HC-4", 3)) == (403, "not_yours")
    expect refusal(restore(curator, "HC-4", 3)) == (409, "label_taken")

    // Bo's find isn't lost.
    expect curator.delete(path).status() == 204 and restore(bo, "HC-4", 3).body == bos.body
  })
}

test "a volunteer's later find is another find, and a correction of it isn't" with scenarios {
  with_pit(ann => {
    path = "/digs/pit/fragments/HC-5"
    expect record(ann, find_json("HC-5", "F1", 10)).status() == 201
    expect ann.delete(path).status() == 204
    scenarios.wait(1s)
    expect record(ann, find_json("HC-5", "F1", 20)).status() == 201
    expect refusal(restore(ann, "HC-5", 1)) == (409, "label_taken")

    expect ann.put(path, correction("F1", 30)).status() == 200
    back = restore(ann, "HC-5", 3)
    expect back.status() == 200 and back.int_at("depth_cm") == 20
  })
}

test "when a version is restored just as its label is used again, only one of those succeeds"
    with scenarios {
  with_pit(ann => {
    (bo, path) = (member("bo", :volunteer), "/digs/pit/fragments/1")
    (restorer, refused) = each((ann, 403), (log_in("boss"), 409))
    expect record(ann, find_json("1")).status() == 201 and ann.delete(path).status() == 204
    replies = simulate(only: [], () => tasks.map_index(2, i => {
      if i == 0 { restore(restorer, "1", 1) } else { record(bo, find_json("1", "B2")) }
    }))

    statuses = replies.map(reply => reply.status())
    expect statuses == [200, 409] or statuses == [refused, 201]
    expect ann.get(path).body == replies[Int(statuses[1] == 201)].body
    expect history_of(ann, "1").int_at("items.size") == 3
  })
}

test "when a bone is dropped just as it's restored, only one of those succeeds" with scenarios {
  with_pit(ann => {
    boss = log_in("boss")
    expect record(ann, find_json("1")).status() == 201
    expect ann.delete("/digs/pit/fragments/1").status() == 204
    statuses = simulate(only: [], () => tasks.map_index(2, i => {
      if i == 0 { return restore(ann, "1", 1).status() }
      boss.put("/templates/wolf", wolf_json.replace("femur", "thigh")).status()
    }))

    expect statuses == [200, 409] or statuses == [422, 200]
  })
}

test "whatever fails, a restore is saved with its entry or not at all, and a retry adds no other"
    with scenarios {
  with_pit(ann => {
    (path, keyed) = ("/digs/pit/fragments/1", ann.with_header("idempotency-key", "key-1"))
    original = record(ann, find_json("1")).body
    expect ann.delete(path).status() == 204
    first = simulate(() => restore(keyed, "1", 1))
    is_back = ann.get(path).body == original
    expect history_of(ann, "1").int_at("items.size") == 2 + Int(is_back)
    if first.end is :status(200) { expect is_back }

    expect restore(keyed, "1", 1).body == original and ann.get(path).body == original
    expect column(history_of(ann, "1"), "action") == ["recorded", "removed", "restored"]
  })
}

test "zones in another order are a change, which a version of 1.0 undoes" with scenarios {
  with_den(boss => {
    (path, changes) = ("/digs/den/fragments/F-3", "/digs/den/reports/one/changes")
    expect boss.post("/digs/den/reports", `{"name":"one","selection":"all"}`).status() == 201
    reordered = Specimen { ..fox_femur, zones: ["shaft", "head"] }
    expect boss.put(path, correction(what: reordered)).status() == 200
    expect boss.get("/digs/den/selections/all/count").int_at("animals") == 2
    changed = boss.get(changes)
    expect column(changed, "label") == ["F-3"] and changed.json_at("revised") == "[]"

    for body in [`{"version":1.00}`, `{"version":1e0}`] {
      expect boss.post("{path}/restore", body).status() == 400
    }

    back = boss.post("{path}/restore", `{"version":1.0}`)
    expect back.status() == 200 and back.json_at("zones") == `["head","shaft"]`
    expect boss.get("{path}/history").int_at("items.size") == 3
    expect boss.get(changes).json_at("items") == "[]"
  })
}
