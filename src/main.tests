// These tests run the real server on a simulated network, disk and clock.
import json
import random { Rng }
import tasks
import server/access_test { Customer }
import server/request_search
import server/scenarios { Reply, TestClient }
import ./grid { Area }
import ./notebook {
  dig_names, draw_area, draw_entry, draw_template, Entry, Notebook, Place, species_names,
}
import ./pieces
import ./samples { wolf_json }
import ./skeleton { Side }
import ./scenes/north { dire_atlas, dire_wolf, hc_1, hc_2, north_count, set_up_north }
import ./scenes/steps {
  column, correction, count, everywhere, femur, find_json, fused_femur, history_of, keep,
  kill_and_restart, lists, log_in, member, record, refusal, restore, rib, select, sign_up, Specimen,
  with_pit,
}

pub fn with_server(scene: fn()) {
  scenarios.run(main, settings: ["ADMIN_NAME=boss", "ADMIN_PASSWORD=boss password"], scene)
}

test "a label's history has each accepted change, and outlasts its removal" with scenarios {
  with_pit(ann => {
    (boss, path) = (log_in("boss"), "/digs/pit/fragments/hc-1")
    recorded = record(ann, find_json("HC-1"))
    scenarios.wait(1m)
    corrected = boss.put(path, correction("B2"))
    expect ann.put(path, correction("B2")).status() == 200
    expect ann.put(path, correction(what: Specimen { ..femur, zones: ["tail"] })).status() == 422
    expect member("bo", :volunteer).delete(path).status() == 403
    expect record(ann, find_json("HC-1")).status() == 409
    expect ann.delete(path).status() == 204 and history_of(ann, "hc-1").int_at("items.size") == 4
    again = record(boss, find_json("hc-1", "C3"))

    kill_and_restart()
    page = history_of(ann, "Hc-1")
    expect page.json_at("items.0")
      == `{"version":1,"action":"recorded","by":`
        + recorded.json_at("recorded_by")
        + `,"by_name":"ann","at":`
        + recorded.json_at("recorded_at")
        + `,"fragment":`
        + recorded.body
        + "}"
    expect column(page, "action") == ["recorded", "corrected", "corrected", "removed", "recorded"]
    expect column(page, "by_name") == ["ann", "boss", "ann", "ann", "boss"]
    expect page.text_at("items.1.at") > page.text_at("items.0.at")
    expect List.filled_by(5, i => page.json_at("items.{i}.fragment"))
      == [recorded.body, corrected.body, corrected.body, "null", again.body]

    expect history_of(ann, "HC-9").status() == 404 and history_of(ann, "HC").status() == 404
    expect ann.get("/digs/cave/fragments/HC-1/history").status() == 404
  })
}

test "whatever fails, a correction and its entry are saved together or not at all" with scenarios {
  with_pit(ann => {
    path = "/digs/pit/fragments/1"
    expect record(ann, find_json("1", "A0")).status() == 201
    replies = simulate(() => tasks.map_index(3, i => ann.put(path, correction("B{i}"))))

    squares = column(history_of(ann, "1"), "fragment.square")
    expect squares.last() == ann.get(path).text_at("square")
    expect squares[0] == "A0" and Set.of(squares).size == squares.size
    for i, reply in replies {
      if reply.end is :status(200) { expect squares.has("B{i}") }
    }
  })
}

// Returns the labels of a selection's fragments.
fn labels_in(client: TestClient, selection: Str) -> List<Text> {
  column(client.get("/digs/pit/selections/{selection}/fragments"), "label")
}

test "a selection has the fragments in any of its areas, once each" with scenarios {
  with_pit(ann => {
    for (label, square, depth_cm) in [
      ("1", "A1", 10),
      ("2", "B1", 10),
      ("3", "B1", 90),
      ("4", "D4", 0),
    ] {
      expect record(ann, find_json(label, square, depth_cm)).status() == 201
    }

    expect select(ann, `{"name":"top","areas":[{"from":"A1","to":"C3","max_depth_cm":50}]}`)
        .status()
      == 201
    expect select(ann, `{"name":"shaft","areas":[{"from":"B1"}]}`).status() == 201
    expect select(ann, `{"name":"both","combines":["top","shaft","top"]}`).int_at("areas.size") == 2
    expect labels_in(ann, "top") == ["1", "2"] and labels_in(ann, "shaft") == ["2", "3"]
    expect labels_in(ann, "both") == ["1", "2", "3"]

    expect member("bo", :volunteer).delete("/digs/pit/selections/top").status() == 403
    expect ann.delete("/digs/pit/selections/top").status() == 204
    expect ann.get("/digs/pit/selections/top").status() == 404
    expect ann.get("/digs/pit/selections").int_at("items.size") == 2
    expect labels_in(ann, "both") == ["1", "2", "3"]
  })
}

test "a selection that makes no sense is refused" with scenarios {
  with_pit(ann => {
    good = `{"name":"a","areas":[{"from":"A1"}]}`
    expect select(ann, good).status() == 201 and select(ann, good).status() == 409
    expect ann.post("/digs/cave/selections", good).status() == 404
    expect select(ann, `{"name":"b"}`).text_at("error") == "area_count"
    expect select(ann, `{"name":"b","combines":["c"]}`).text_at("error") == "unknown_selection"
    upside_down = `{"name":"b","areas":[{"from":"A1","min_depth_cm":2,"max_depth_cm":1}]}`
    expect select(ann, upside_down).status() == 400
  })
}

test "a page of large selections ends early, and the next pages have the rest" with scenarios {
  with_pit(ann => {
    areas = List.filled_by(1_000, row => "\{\"from\":\"A{row}\"}").join(",")
    expect select(ann, `{"name":"10","areas":[` + areas + "]}").status() == 201
    for name in 11..30 {
      expect select(ann, "\{\"name\":\"{name}\",\"combines\":[\"10\"]}").status() == 201
    }

    first = ann.get("/digs/pit/selections")
    second = ann.get("/digs/pit/selections?from={first.text_at("next")}")
    names = [first, second].flat_map(page => column(page, "name"))
    expect names == List.filled_by(20, i => "{10 + i}") and second.json_at("next") == "null"
  })
}

test "a count lists the fragments that establish it, for each species" with scenarios {
  with_pit(ann => {
    expect log_in("boss").put("/templates/coyote", wolf_json).status() == 201
    expect select(ann, everywhere).status() == 201
    expect count(ann, "all").body == `{"animals":0,"fragment_count":0,"species":[]}`

    for (label, what) in [
      ("1", fused_femur),
      ("2", rib),
      ("3", Specimen { species: "wolf", bone: "jaw", stage: "milk-teeth" }),
      ("4", fused_femur),
      ("5", Specimen { ..femur, species: "coyote" }),
    ] {
      expect record(ann, find_json(label, what: what)).status() == 201
    }

    counted = count(ann, "all")
    expect counted.int_at("animals") == 4 and counted.int_at("fragment_count") == 5
    expect counted.text_at("species.0.species") == "coyote"
    expect counted.json_at("species.1")
      == `{"species":"wolf","animals":3,"fragment_count":4,"evidence":[`
        + `{"animals":1,"youngest":"pup","oldest":"pup","fragments":["3"]},`
        + `{"animals":2,"youngest":"adult","oldest":"adult",`
        + `"repeated":{"bone":"femur","zone":"head","side":"left","per_body":1},`
        + `"fragments":["1","4"]}]}`

    expect ann.get("/digs/pit/selections/all/count?species=coyote").int_at("animals") == 1
    expect ann.get("/digs/pit/selections/all/count?species=fox").status() == 422
    expect count(ann, "nothing").status() == 404
  })
}

test "combined areas are recounted, and their counts aren't added" with scenarios {
  with_pit(ann => {
    expect record(ann, find_json("1", "A1")).status() == 201
    knee = Specimen { ..femur, zones: ["knee"] }
    expect record(ann, find_json("2", "B1", what: knee)).status() == 201
    expect select(ann, `{"name":"a","areas":[{"from":"A1"}]}`).status() == 201
    expect select(ann, `{"name":"b","areas":[{"from":"B1"}]}`).status() == 201
    both = `{"name":"both","combines":["a","b"],"areas":[{"from":"A1","to":"B1"}]}`
    expect select(ann, both).status() == 201
    expect ["a", "b", "both"].map(name => count(ann, name).int_at("animals")) == [1, 1, 1]

    // Nor is it the larger of them, and it takes in a find that's made after it was saved.
    expect record(ann, find_json("3", "B1")).status() == 201
    expect ["a", "b", "both"].map(name => count(ann, name).int_at("animals")) == [1, 1, 2]

    kill_and_restart()
    expect count(ann, "both").int_at("animals") == 2
  })
}

test "a count leaves out other digs, and follows each correction" with scenarios {
  with_pit(ann => {
    boss = log_in("boss")
    expect boss.post("/digs", `{"name":"pit-2"}`).status() == 201
    expect ann.post("/digs/pit-2/fragments", find_json("1")).status() == 201
    for label in ["1", "2", "3"] { expect record(ann, find_json(label)).status() == 201 }

    expect select(ann, everywhere).status() == 201 and count(ann, "all").int_at("animals") == 3
    expect ann.delete("/digs/pit/fragments/3").status() == 204
    expect count(ann, "all").int_at("animals") == 2

    // Fragments name their zones, so they keep their meaning when a template is put in another
    // order.
    reordered = wolf_json.replace(`"head","shaft"`, `"shaft","head"`)
    expect boss.put("/templates/wolf", reordered).status() == 200
    expect count(ann, "all").text_at("species.0.evidence.0.repeated.zone") == "head"
    two_a_side = wolf_json.replace(`"femur","left":1`, `"femur","left":2`)
    expect boss.put("/templates/wolf", two_a_side).status() == 200
    expect count(ann, "all").int_at("animals") == 1
  })
}

test "a count includes every find that was acknowledged before it, while others arrive"
    with scenarios {
  with_pit(ann => {
    expect select(ann, everywhere).status() == 201
    counts = simulate(only: [], () => tasks.map_index(3, i => {
      expect record(ann, find_json("{i}")).status() == 201
      counted = count(ann, "all")
      expect counted.int_at("animals") == counted.int_at("fragment_count")
      counted.int_at("animals")
    }))

    for i, animals in counts.sorted() { expect i < animals <= 3 }
  })
}

test "a report keeps a selection's count, or that of one species" with scenarios {
  with_pit(ann => {
    boss = log_in("boss")
    expect boss.put("/templates/coyote", wolf_json).status() == 201
    expect select(ann, everywhere).status() == 201 and record(ann, find_json("1")).status() == 201
    (whole, coyotes) = (keep(boss, "whole"), keep(boss, "coyotes", `,"species":"coyote"`))
    kept = `"kept_by":` + whole.json_at("kept_by") + `,"kept_at":` + whole.json_at("kept_at")
    expect whole.status() == 201
    expect whole.body
      == `{"name":"whole","selection":"all","areas":[{"from":"A0","to":"ZZZ99999"}],`
        + kept
        + `,"count":`
        + count(ann, "all").body
        + "}"
    expect coyotes.text_at("species") == "coyote" and coyotes.int_at("count.animals") == 0
    expect ann.get("/digs/pit/reports/whole").body == whole.body

    first = ann.get("/digs/pit/reports?limit=1")
    expect column(first, "species") == ["coyote"]
    expect ann.get("/digs/pit/reports?from={first.text_at("next")}").json_at("items")
      == `[{"name":"whole","selection":"all",` + kept + `,"animals":1}]`

    expect keep(boss, "Whole").status() == 400
    expect boss.delete("/digs/pit/reports/whole").status() == 405
    expect boss.post("/digs/cave/reports", `{"name":"a","selection":"all"}`).status() == 404
    for path in ["cave/reports", "cave/reports/whole", "pit/reports/half"] {
      expect ann.get("/digs/{path}").status() == 404
    }
  })
}

test "when two curators keep a report of one name at once, it's kept once" with scenarios {
  with_pit(ann => {
    expect select(ann, everywhere).status() == 201
    curators = [log_in("boss"), member("cy", :curator)]
    replies = simulate(only: [], () => tasks.map_index(2, i => keep(curators[i], "a")))
    expect replies.map(reply => reply.status()).sorted() == [201, 409]
    expect replies.any(reply => reply.body == ann.get("/digs/pit/reports/a").body)
  })
}

test "whatever fails, a report is kept whole or not at all, and a retry gets it" with scenarios {
  with_pit(ann => {
    expect select(ann, everywhere).status() == 201 and record(ann, find_json("1")).status() == 201
    boss = log_in("boss").with_header("idempotency-key", "key-1")
    first = simulate(() => keep(boss, "a"))
    if first.end is :status(201) { expect ann.get("/digs/pit/reports/a").body == first.body }

    retried = keep(boss, "a")
    expect retried.status() == 201 and retried.int_at("count.animals") == 1
    expect ann.get("/digs/pit/reports/a").body == retried.body
    expect ann.delete("/digs/pit/selections/all").status() == 204
    expect keep(boss, "a").body == retried.body
  })
}

test "README.md's count stays checkable, whatever happens after it's published" with scenarios {
  with_pit(ann => {
    (boss, season, finds) = (log_in("boss"), "/digs/pit/reports/season-1", "/digs/pit/fragments")
    originals = set_up_north(boss)

    // It's kept once, by a curator.
    asked = `{"name":"season-1","selection":"north"}`
    kept = boss.post("/digs/pit/reports", asked)
    expect kept.status() == 201 and kept.json_at("count") == north_count
    other = asked.replace("season-1", "season-2")
    expect ann.post("/digs/pit/reports", other).status() == 403
    for (body, status, code) in [
      (copy asked, 409, "name_taken"),
      (other.replace("north", "south"), 422, "unknown_selection"),
      (other.replace("}", `,"species":"cat"}`), 422, "unknown_species"),
    ] {
      refused = boss.post("/digs/pit/reports", body)
      expect refused.status() == status and refused.text_at("error") == code
    }

    listed = ann.get("/digs/pit/reports")
    expect column(listed, "name") == ["season-1"] and listed.int_at("items.0.animals") == 3
    expect ann.get("{season}/changes").body == `{"items":[],"next":null,"revised":[]}`

    // A correction and a removal lower the count, but not the report's.
    right = boss.put("{finds}/HC-2", correction("C7", 135, Specimen { ..hc_2, side: :right }))
    expect boss.delete("{finds}/HC-3").status() == 204
      and count(ann, "north").int_at("animals") == 1
    expect ann.get(season).body == kept.body
    expect ann.get("{season}/fragments").json_at("items") == "[{originals.join(",")}]"
    expect ann.get("{season}/changes").json_at("items")
      == `[{"label":"HC-2","then":`
        + originals[1]
        + `,"now":`
        + right.body
        + "},"
        + `{"label":"HC-3","then":`
        + originals[2]
        + `,"now":null}]`

    // The history has them, and nothing that was refused.
    removed = history_of(ann, "hc-3")
    expect column(removed, "action") == ["recorded", "removed"]
    expect column(removed, "by_name") == ["boss", "boss"]
      and column(removed, "version") == ["1", "2"]
    expect removed.json_at("items.1.fragment") == "null"
    expect boss.put("{finds}/HC-2", correction(what: Specimen { ..hc_2, zones: ["head", "tail"] }))
        .status()
      == 422
    expect ann.delete("{finds}/HC-2").status() == 403
    expect history_of(ann, "HC-2").int_at("items.size") == 2
    expect history_of(ann, "HC-9").status() == 404

    // Past records don't block a revision, and keep what it drops.
    used = ann.get("/templates/dire-wolf").body
    unfused = `{"name":"unfused","youngest":"pup","oldest":"yearling"},`
    revised = dire_wolf.replace(`,"knee"`, "").replace(unfused, "")
    expect boss.put("/templates/dire-wolf", revised).status() == 200
    expect ann.get("{season}/templates/dire-wolf").body == used
    expect ann.get("{season}/templates/wolf").status() == 404
    expect history_of(ann, "HC-3").json_at("items.0.fragment") == originals[2]
    expect ann.get("{season}/fragments").json_at("items.2") == originals[2]

    // A label is used again, and a new find is moved into the areas.
    atlas = record(ann, find_json("hc-3", "Z1", 5, dire_atlas))
    reused = history_of(ann, "HC-3")
    expect reused.int_at("items.2.version") == 3 and reused.text_at("items.2.action") == "recorded"
    expect reused.text_at("items.2.by_name") == "ann"
    expect record(ann, find_json("HC-4", "Z1", 5, dire_atlas)).status() == 201
    changes = ann.get("{season}/changes")
    expect column(changes, "label") == ["HC-2", "HC-3"]
    expect changes.json_at("items.1.then") == originals[2]
      and changes.json_at("items.1.now") == atlas.body
    expect boss.put("{finds}/HC-4", correction("B7", 120, dire_atlas)).status() == 200
    expect ann.get("{season}/changes").json_at("items.2.then") == "null"
    moved = history_of(ann, "HC-4")
    expect moved.text_at("items.1.by_name") == "boss"
    expect moved.text_at("items.1.fragment.recorded_by") == atlas.text_at("recorded_by")

    // A record that's put back as it was is no longer a change.
    expect boss.put("{finds}/HC-1", correction("B7", 121, hc_1)).status() == 200
    expect column(ann.get("{season}/changes"), "label") == ["HC-1", "HC-2", "HC-3", "HC-4"]
    expect boss.put("{finds}/HC-1", correction("B7", 120, hc_1)).status() == 200
    expect column(ann.get("{season}/changes"), "label") == ["HC-2", "HC-3", "HC-4"]
    first = ann.get("{finds}/HC-1/history?limit=2")
    second = ann.get("{finds}/HC-1/history?limit=2&from={first.text_at("next")}")
    expect column(first, "version") == ["1", "2"] and column(second, "version") == ["3"]
    expect second.json_at("next") == "null"

    // The report outlasts its selection, and a restart.
    expect boss.delete("/digs/pit/selections/north").status() == 204
    expect select(boss, `{"name":"north","areas":[{"from":"Z1"}]}`).status() == 201
    kill_and_restart()
    expect ann.get(season).body == kept.body
    expect column(ann.get("{season}/changes"), "label") == ["HC-2", "HC-3", "HC-4"]
    for part in ["fragments", "changes", "templates/dire-wolf"] {
      expect ann.get("/digs/pit/reports/season-2/{part}").status() == 404
      expect ann.get("/digs/cave/reports/season-1/{part}").status() == 404
    }
  })
}

test "a report's changes name the species whose template is no longer the one that it used"
    with scenarios {
  with_pit(ann => {
    (boss, season) = (log_in("boss"), "/digs/pit/reports/season-1")
    _ = set_up_north(boss)
    expect record(ann, find_json("HC-4", "B8", 125, hc_1)).status() == 201
    kept = boss.post("/digs/pit/reports", `{"name":"season-1","selection":"north"}`)
    expect kept.int_at("count.animals") == 4
    expect ann.get("{season}/changes").json_at("revised") == "[]"

    mistyped = dire_wolf.replace(`"left":1`, `"left":11`)
    revised = `{"items":[],"next":null,"revised":["dire-wolf"]}`
    expect boss.put("/templates/dire-wolf", mistyped).status() == 200
    expect count(ann, "north").int_at("animals") == 2 and ann.get(season).body == kept.body
    expect ann.get("{season}/changes").body == revised

    // It didn't count these, whether they were defined before it or after.
    expect boss.put("/templates/cat", dire_wolf).status() == 201
    for species in ["cat", "wolf"] {
      expect boss.put("/templates/{species}", mistyped).status() == 200
    }

    expect ann.get("{season}/changes").body == revised

    expect boss.put("/templates/dire-wolf", dire_wolf).status() == 200
    expect ann.get("{season}/changes").json_at("revised") == "[]"
    expect count(ann, "north").int_at("animals") == 4
  })
}

// Returns whether the reply is a 400 whose message begins by naming this part of the query.
fn refuses_name(reply: Reply, name: Str) -> Bool {
  reply.status() == 400 and reply.text_at("message").starts_with("{name}: ")
}

test "a mistyped or misplaced filter is refused, and not ignored" with scenarios {
  with_pit(_ => {
    (boss, north) = (log_in("boss"), "/digs/pit/selections/north/count")
    _ = set_up_north(boss)
    expect refuses_name(boss.get("{north}?specie=dire-wolf"), "specie")
    expect refuses_name(boss.get("{north}?species="), "species")
    expect refuses_name(boss.get("{north}?species=dire-wolf&max_depth_cm=130"), "max_depth_cm")
    expect boss.get("{north}?species=dire-wolf").body == north_count

    expect refuses_name(boss.get("/digs/pit/fragments?species=dire-wolf"), "species")
    expect column(boss.get("/digs/pit/fragments?from=&limit=2"), "label") == ["HC-1", "HC-2"]

    asked = `{"name":"season-1","selection":"north"}`
    expect refuses_name(boss.post("/digs/pit/reports?species=dire-wolf", asked), "species")
    expect boss.get("/digs/pit/reports").json_at("items") == "[]"
  })
}

// Returns up to three names, each of which some route takes or nearly takes.
fn draw_names(edit rng: Rng) -> List<Text> {
  var names = List<Text>()
  for name in ["species", "limit", "from"] {
    match rng.below(9) {
      0..=2 => names.push(name)
      3 => names.push(name.upper_ascii())
      4 => names.push(name[..1 + rng.below(name.size - 1)])
      5 => names.push(name + ["s", "[]", " ", ".x", "é"][rng.below(5)])
      else => {}
    }
  }

  rng.shuffle(edit names)
  names
}

// Returns a query with these names, some of which have an escape that they don't need. A name has a
// good value if it's `known`, and otherwise may have an empty one, or none.
fn draw_query(edit rng: Rng, names: [Text], known: [Text]) -> Text {
  var parts = List<Text>()
  for name in names {
    var part = name.percent_encode()
    if rng.below(4) == 0 { part = "%{Int(name[0]).hex(2)}{part[1..]}" }

    good = if name == "species" { "=wolf" } else { "=1" }
    parts.push(part + if known.has(name) { good } else { [good, "=", ""][rng.below(3)] })
  }

  parts.join("&")
}

test "a count, a list or a new report accepts a query just if it takes every name" (seed: u64)
    with scenarios {
  set_time_limit(5m)
  with_pit(ann => {
    var rng = random.new(seed)
    var routes = lists("pit", "1", "a").map(path => (path, Set<Text>.of(["limit", "from"])))
    routes.push(("/digs/pit/selections/all/count", Set<Text>.of(["species"])))
    boss = log_in("boss")
    expect select(ann, everywhere).status() == 201 and record(ann, find_json("1")).status() == 201
    expect keep(boss, "a").status() == 201

    for (path, known) in routes {
      names = draw_names(edit rng)
      reply = boss.get("{path}?{draw_query(edit rng, names, known.keys())}")
      if names.first_where(name => not known.has(name)) is some(unknown) {
        expect refuses_name(reply, unknown)
      } else {
        expect reply.status() == 200
      }
    }

    sent = draw_names(edit rng)
    asked = `{"name":"b","selection":"all"}`
    kept = boss.post("/digs/pit/reports?{draw_query(edit rng, sent, [])}", asked)
    expect if sent.is_empty() { kept.status() == 201 } else { refuses_name(kept, sent[0]) }
    expect (boss.get("/digs/pit/reports/b").status() == 200) == sent.is_empty()
  })
}

test "a version that's put back is counted again, and leaves a report's changes" with scenarios {
  with_pit(ann => {
    (boss, finds, kept) = (log_in("boss"), "/digs/pit/fragments", "/digs/pit/reports")
    originals = set_up_north(boss)

    // A correction is undone.
    expect boss.post(kept, `{"name":"season-1","selection":"north"}`).status() == 201
    right = correction("C7", 135, Specimen { ..hc_2, side: :right })
    expect boss.put("{finds}/HC-2", right).status() == 200
    expect count(boss, "north").int_at("animals") == 2
    left = restore(boss, "HC-2", 1)
    expect left.status() == 200 and left.body == originals[1]
    expect count(boss, "north").int_at("animals") == 3
    expect boss.get("{kept}/season-1/changes").json_at("items") == "[]"
    expect column(history_of(boss, "HC-2"), "action") == ["recorded", "corrected", "restored"]

    // So is a removal, and the find is still Ann's.
    anns = record(ann, find_json("HC-4", "B8", 125, hc_1))
    expect count(boss, "north").int_at("animals") == 4
    expect boss.post(kept, `{"name":"season-2","selection":"north"}`).status() == 201
    expect boss.delete("{finds}/HC-4").status() == 204
    expect count(boss, "north").int_at("animals") == 3
    scenarios.wait(1m)
    back = restore(boss, "hc-4", 1)
    expect back.status() == 200 and back.body == anns.body
    expect boss.get(finds).json_at("items") == "[{originals.join(",")},{anns.body}]"
    expect count(boss, "north").int_at("animals") == 4
    expect boss.get("{kept}/season-2/changes").json_at("items") == "[]"
    three = history_of(boss, "HC-4")
    expect three.text_at("items.2.action") == "restored"
    expect three.text_at("items.2.by_name") == "boss"
    expect three.text_at("items.2.at") > three.text_at("items.1.at")

    // She corrects it, removes it and puts it back herself.
    expect ann.put("{finds}/HC-4", correction("B8", 126, hc_1)).status() == 200
    expect ann.delete("{finds}/HC-4").status() == 204
    deeper = restore(ann, "HC-4", 4)
    expect deeper.status() == 200 and deeper.int_at("depth_cm") == 126
    six = history_of(boss, "HC-4")
    expect six.text_at("items.5.action") == "restored" and six.text_at("items.5.by_name") == "ann"
    changes = boss.get("{kept}/season-2/changes")
    expect column(changes, "label") == ["HC-4"]
    expect column(changes, "then.depth_cm") == ["125"]
      and column(changes, "now.depth_cm") == ["126"]

    // A restore can be restored, and is an entry even if it changes nothing.
    for _ in 0..2 {
      again = restore(ann, "HC-4", 3)
      expect again.status() == 200 and again.body == anns.body
    }

    histories = ["HC-2", "HC-4"].map(label => history_of(boss, label))
    expect histories.map(page => page.int_at("items.size")) == [3, 8]
    expect boss.get("{kept}/season-2/changes").json_at("items") == "[]"

    // Neither a refusal nor a restart changes anything.
    expect refusal(restore(boss, "HC-4", 2)) == (422, "nothing_to_restore")
    for version in [0, 9] {
      expect refusal(restore(boss, "HC-4", version)) == (422, "unknown_version")
    }

    for body in [`{}`, `{"version":1.5}`, `{"version":"1"}`, `{"version":null}`] {
      expect boss.post("{finds}/HC-4/restore", body).status() == 400
    }

    expect restore(boss, "HC-9", 1).status() == 404
    expect refusal(restore(ann, "HC-2", 2)) == (403, "not_yours")
    for i, label in ["HC-2", "HC-4"] { expect history_of(boss, label).body == histories[i].body }

    kill_and_restart()
    for i, label in ["HC-2", "HC-4"] { expect history_of(boss, label).body == histories[i].body }
    expect count(boss, "north").int_at("animals") == 4
    expect boss.get("{kept}/season-1").int_at("count.animals") == 3
    expect boss.get("{kept}/season-1/changes").json_at("items")
      == `[{"label":"HC-4","then":null,"now":` + anns.body + "}]"
  })
}

test "a restore's refusals come in order" with scenarios {
  with_pit(ann => {
    boss = log_in("boss")
    expect record(boss, find_json("1")).status() == 201
    expect boss.delete("/digs/pit/fragments/1").status() == 204
    expect boss.put("/templates/wolf", wolf_json.replace("femur", "thigh")).status() == 200

    expect ann.post("/digs/cave/fragments/1/restore", `{}`).status() == 400
    expect ann.post("/digs/cave/fragments/1/restore", `{"version":0}`).status() == 404
    expect restore(ann, "2", 0).status() == 404
    for version in [-1, 3, Int.max_value()] {
      expect refusal(restore(ann, "1", version)) == (422, "unknown_version")
    }

    expect refusal(restore(ann, "1", 2)) == (422, "nothing_to_restore")
    expect refusal(restore(ann, "1", 1)) == (403, "not_yours")
    expect refusal(restore(boss, "1", 1)) == (422, "unknown_bone")

    // Those all come before the refusal for another find.
    expect record(ann, find_json("1", what: rib)).status() == 201
    expect refusal(restore(boss, "1", 2)) == (422, "nothing_to_restore")
    expect refusal(restore(ann, "1", 1)) == (403, "not_yours")
    expect refusal(restore(boss, "1", 1)) == (422, "unknown_bone")
    expect boss.put("/templates/wolf", wolf_json).status() == 200
    expect refusal(restore(boss, "1", 1)) == (409, "label_taken")
  })
}

test "a version isn't restored while its template lacks something that it names" with scenarios {
  with_pit(ann => {
    boss = log_in("boss")
    expect record(ann, find_json("1", what: fused_femur)).status() == 201
    for round, (text, replacement, code) in [
      (`"femur"`, `"thigh"`, "unknown_bone"),
      (`"femur","left":1`, `"femur","left":0`, "unknown_side"),
      (`"head","shaft"`, `"shaft"`, "unknown_zone"),
      (`"fused"`, `"closed"`, "unknown_stage"),
    ] {
      lacking = wolf_json.replace(text, replacement)
      expect ann.delete("/digs/pit/fragments/1").status() == 204
      expect boss.put("/templates/wolf", lacking).status() == 200
      expect refusal(restore(ann, "1", 1)) == (422, code)
      expect ann.get("/digs/pit/fragments/1").status() == 404
      expect history_of(ann, "1").int_at("items.size") == 2 * round + 2

      // Once it's back, it holds the template to its names like any other.
      expect boss.put("/templates/wolf", wolf_json).status() == 200
      expect restore(ann, "1", 1).status() == 200
      expect boss.put("/templates/wolf", lacking).status() == 409
    }
  })
}

test "nobody restores a version over someone else's find" with scenarios {
  with_pit(ann => {
    (bo, cy, path) = (member("bo", :volunteer), member("cy", :curator), "/digs/pit/fragments/1")
    anns = record(ann, find_json("1"))
    expect cy.delete(path).status() == 204
    bos = record(bo, find_json("1", "B2"))
    expect refusal(restore(ann, "1", 1)) == (403, "not_yours") and ann.get(path).body == bos.body

    expect refusal(restore(cy, "1", 1)) == (409, "label_taken") and ann.get(path).body == bos.body

    expect bo.delete(path).status() == 204
    expect restore(cy, "1", 1).body == anns.body and ann.get(path).body == anns.body
    expect bo.put(path, correction()).status() == 403
    expect refusal(restore(bo, "1", 3)) == (403, "not_yours")

    // Bo's find isn't lost.
    expect cy.delete(path).status() == 204 and restore(bo, "1", 3).body == bos.body
  })
}

test "a restore waits until another find has been removed from its label" with scenarios {
  with_pit(ann => {
    (boss, bob, path) = (log_in("boss"), member("bob", :volunteer), "/digs/pit/fragments/HC-4")
    _ = set_up_north(boss)
    anns = record(ann, find_json("HC-4", "B8", 125, hc_1))
    expect boss.delete(path).status() == 204
    arch = Specimen { ..dire_atlas, zones: ["dorsal-arch"] }
    bobs = record(bob, find_json("HC-4", "B8", 125, arch))
    expect refusal(restore(boss, "HC-4", 1)) == (409, "label_taken")
    expect refusal(restore(ann, "HC-4", 1)) == (403, "not_yours")
    expect boss.get(path).body == bobs.body and history_of(boss, "HC-4").int_at("items.size") == 3
    counted = count(boss, "north")
    expect counted.int_at("animals") == 3 and counted.int_at("fragment_count") == 4

    expect boss.delete(path).status() == 204 and restore(boss, "HC-4", 1).body == anns.body
    expect count(boss, "north").int_at("animals") == 4
    expect refusal(restore(boss, "HC-4", 3)) == (409, "label_taken")
  })
}

test "a volunteer's later find is another find, and a correction of it isn't" with scenarios {
  with_pit(ann => {
    path = "/digs/pit/fragments/HC-5"
    expect record(ann, find_json("HC-5", "F1", 10)).status() == 201
    expect ann.delete(path).status() == 204
    scenarios.wait(1s)
    expect record(ann, find_json("HC-5", "F1", 20)).status() == 201
    expect refusal(restore(ann, "HC-5", 1)) == (409, "label_taken")

    expect ann.put(path, correction("F1", 30)).status() == 200
    back = restore(ann, "HC-5", 3)
    expect back.status() == 200 and back.int_at("depth_cm") == 20
  })
}

test "when a version is restored just as its label is used again, only one of those succeeds"
    with scenarios {
  with_pit(ann => {
    (bo, path) = (member("bo", :volunteer), "/digs/pit/fragments/1")
    (restorer, refused) = each((ann, 403), (log_in("boss"), 409))
    expect record(ann, find_json("1")).status() == 201 and ann.delete(path).status() == 204
    replies = simulate(only: [], () => tasks.map_index(2, i => {
      if i == 0 { restore(restorer, "1", 1) } else { record(bo, find_json("1", "B2")) }
    }))

    statuses = replies.map(reply => reply.status())
    expect statuses == [200, 409] or statuses == [refused, 201]
    expect ann.get(path).body == replies[Int(statuses[1] == 201)].body
    expect history_of(ann, "1").int_at("items.size") == 3
  })
}

test "when a bone is dropped just as it's restored, only one of those succeeds" with scenarios {
  with_pit(ann => {
    boss = log_in("boss")
    expect record(ann, find_json("1")).status() == 201
    expect ann.delete("/digs/pit/fragments/1").status() == 204
    statuses = simulate(only: [], () => tasks.map_index(2, i => {
      if i == 0 { return restore(ann, "1", 1).status() }
      boss.put("/templates/wolf", wolf_json.replace("femur", "thigh")).status()
    }))

    expect statuses == [200, 409] or statuses == [422, 200]
  })
}

test "whatever fails, a restore is saved with its entry or not at all, and a retry adds no other"
    with scenarios {
  with_pit(ann => {
    (path, keyed) = ("/digs/pit/fragments/1", ann.with_header("idempotency-key", "key-1"))
    original = record(ann, find_json("1")).body
    expect ann.delete(path).status() == 204
    first = simulate(() => restore(keyed, "1", 1))
    is_back = ann.get(path).body == original
    expect history_of(ann, "1").int_at("items.size") == 2 + Int(is_back)
    if first.end is :status(200) { expect is_back }

    expect restore(keyed, "1", 1).body == original and ann.get(path).body == original
    expect column(history_of(ann, "1"), "action") == ["recorded", "removed", "restored"]
  })
}

// Returns the body that records an entry, or with no label the one that corrects it.
fn entry_json(label: Str?, entry: Entry) -> Text {
  pieces.Description { bone, side, zones, stage } = entry.seen
  what = Specimen { species: entry.species, bone, side, zones, stage }
  find_json(label, "{entry.place.square}", entry.place.depth_cm, what)
}

// Runs a scene on a server that has two digs and two species, with a client for each Person.
fn with_notebook(scene: fn([TestClient], edit Notebook)) {
  with_server(() => {
    boss = log_in("boss")
    var book = Notebook {}
    for dig in dig_names {
      expect boss.post("/digs", json.object().put("name", dig).finish()).status() == 201
    }

    for species in species_names {
      expect boss.put("/templates/{species}", wolf_json).status()
        == book.define(:boss, species, samples.wolf())
    }

    scene([member("ann", :volunteer), member("bo", :volunteer), boss], edit book)
  })
}

// Asks for one of a label's versions, or for one just outside them.
fn restore_both(clients: [TestClient], edit book: Notebook, edit rng: Rng) {
  entry = draw_entry(edit rng)
  (client, path) = (clients[Int(entry.author)], "/digs/{entry.dig}/fragments/{entry.label}")
  size = book.history(entry.dig, entry.label).size
  version = if rng.below(8) == 0 { 0 } else { 1 + rng.below(size + 1) }
  reply = client.post("{path}/restore", json.object().put("version", version).finish())
  expect reply.status() == book.restore(entry, version)
  if reply.status() == 200 {
    expect reply.body == client.get("{path}/history").json_at("items.{version - 1}.fragment")
    expect reply.body == client.get(path).body
  }
}

// Makes one find, correction, removal or revision, on the server and in the notebook. Half the time
// it tries a restore first.
fn change_both(clients: [TestClient], edit book: Notebook, edit rng: Rng) {
  if rng.below(2) == 0 { restore_both(clients, edit book, edit rng) }

  entry = draw_entry(edit rng)
  (client, path) = (clients[Int(entry.author)], "/digs/{entry.dig}/fragments")
  match rng.below(10) {
    0..=3 => {
      reply = client.post(path, entry_json(entry.label, entry))
      expect reply.status() == book.record(entry)
    }
    4..=5 => {
      reply = client.put("{path}/{entry.label.lower_ascii()}", entry_json(none, entry))
      expect reply.status() == book.correct(entry)
    }
    6 => expect client.delete("{path}/{entry.label}").status() == book.remove(entry)
    else => {
      by: notebook.Person = if rng.below(4) == 0 { entry.author } else { :boss }
      template = draw_template(edit rng)
      reply = clients[Int(by)].put("/templates/{entry.species}", json.encode(template))
      expect reply.status() == book.define(by, entry.species, template)
    }
  }
}

test "finds, corrections, removals, restores and revisions go as in a notebook" (seed: u64)
    with scenarios {
  set_time_limit(5m)
  with_notebook((clients, book) => {
    var rng = random.new(seed)
    for _ in 0..40 { change_both(clients, edit book, edit rng) }

    kill_and_restart()
    for _ in 0..40 { change_both(clients, edit book, edit rng) }

    for dig in dig_names {
      expect clients[0].get("/digs/{dig}/fragments").int_at("items.size")
        == book.entries.count(entry => entry.dig == dig)
    }

    boss = log_in("boss")
    for entry in book.entries {
      path = "/digs/{entry.dig}/fragments/{entry.label}"
      expect_record(json.parse(boss.get(path).body).root(), entry)
      expect boss.delete(path).status() == 204
    }

    // With the fragments gone, no name is still held as in use.
    unrelated = `{"ages":["any"],"bones":[{"name":"shell","midline":1,"zones":["rim"]}]}`
    for species in species_names {
      expect boss.put("/templates/{species}", unrelated).status() == 200
    }
  })
}

// Reads a list in pages of two. Each has to have `revised`, if that's given.
fn paged(client: TestClient, path: Str, revised: List<Text>? = none) -> List<json.Doc> {
  var items = List<json.Doc>(), from = ""
  loop {
    page = client.get("{path}?limit=2&from={from}")
    expect page.int_at("items.size") <= 2
    if revised is some(names) { expect page.json_at("revised") == json.encode(names) }

    for i in 0..page.int_at("items.size") { items.push(json.parse(page.json_at("items.{i}"))) }

    if page.json_at("next") == "null" { return items }
    from = page.text_at("next")
  }
}

// Expects the reply to be the count of just these entries, with evidence that's enough by itself.
// `under` is the path to the count, if it's only part of the reply.
fn expect_count(counted: Reply, entries: [Entry], book: Notebook, under: Str = "") {
  present = species_names.filter(species => entries.any(entry => entry.species == species))
  expect counted.int_at("{under}species.size") == present.size
  var total = 0
  for at, species in present {
    (template, own) = (book.templates[species], entries.filter(entry => entry.species == species))
    animals = notebook.animals_among(template, own, template.ages)
    expect counted.text_at("{under}species.{at}.species") == species
    expect counted.int_at("{under}species.{at}.animals") == animals
    expect counted.int_at("{under}species.{at}.fragment_count") == own.size

    evidence = counted.json_at("{under}species.{at}.evidence")
    listed = own.filter(entry => evidence.contains(json.quote(entry.label)))
    expect notebook.animals_among(template, listed, template.ages) == animals
    total += animals
  }

  expect counted.int_at("{under}animals") == total
    and counted.int_at("{under}fragment_count") == entries.size
}

data SentSelection is json.Json { name: Text, areas: List<Area>, combines: List<Text> }

test "selections and their combinations are listed and counted as in a notebook" (seed: u64)
    with scenarios {
  set_time_limit(5m)
  with_notebook((clients, book) => {
    var rng = random.new(seed)
    for _ in 0..50 { change_both(clients, edit book, edit rng) }

    // The digs use the same names for their selections, and each may combine any before it.
    ann = clients[0]
    for dig in dig_names {
      var saved = Map<Text, List<Place>>()
      for name in ["a", "b", "c", "d"] {
        areas = List.filled_by(1 + rng.below(2), _ => draw_area(edit rng))
        combines = saved.keys().filter(_ => rng.below(3) > 0)
        body = json.encode(SentSelection { name, areas, combines })
        expect ann.post("/digs/{dig}/selections", body).status() == 201
        saved[name] = areas.flat_map(notebook.places_in) + combines.flat_map(other => saved[other])

        (path, entries) = ("/digs/{dig}/selections/{name}", book.entries_at(dig, saved[name]))
        expect paged(ann, "{path}/fragments").map(item => copy item.at("label").text())
          == entries.map(entry => entry.label).sorted()
        expect_count(ann.get("{path}/count"), entries, book)
        wolves = entries.filter(entry => entry.species == "wolf")
        expect_count(ann.get("{path}/count?species=wolf"), wolves, book)
      }
    }
  })
}

fn expect_record(shown: json.Node, expected: Entry?) {
  if expected is some(entry) {
    sent = entry_json(entry.label, entry)
    expect shown.json().starts_with(sent.trim_suffix("}") + `,"recorded_by"`)
  } else {
    expect shown.json() == "null"
  }
}

fn expect_histories(client: TestClient, dig: Str, book: Notebook) {
  for label in notebook.labels {
    path = "/digs/{dig}/fragments/{label}/history"
    lines = book.history(dig, label)
    if lines.is_empty() {
      expect client.get(path).status() == 404
      continue
    }

    items = paged(client, path)
    expect items.size == lines.size
    for at, item in items {
      expect item.at("version").int() == at + 1 and item.at("action").text() == lines[at].action
      expect item.at("by_name").text() == lines[at].by.name
      expect_record(item.at("fragment"), lines[at].left)
    }
  }
}

fn expect_report(client: TestClient, path: Str, published: notebook.Published, book: Notebook) {
  entries =
    published.book.entries.filter(entry => published.has(entry)).sorted_by(it => it.label[..])
  expect_count(client.get(path), entries, published.book, under: "count.")
  listed = paged(client, "{path}/fragments")
  expect listed.size == entries.size
  for at, item in listed { expect_record(item.root(), entries[at]) }

  for species in species_names {
    used = client.get("{path}/templates/{species}")
    if entries.any(entry => entry.species == species) {
      expect used.body == json.encode(published.book.templates[species])
    } else {
      expect used.status() == 404
    }
  }

  (labels, revised) = (published.changed_labels(book), published.revised_species(book))
  changes = paged(client, "{path}/changes", revised)
  expect changes.size == labels.size
  for at, label in labels {
    expect changes[at].at("label").text() == label
    expect_record(changes[at].at("then"), published.book.entry(published.dig, label))
    expect_record(changes[at].at("now"), book.entry(published.dig, label))
  }
}

data SentReport is json.Json { name: Text, selection: Text, species: Text? }

test "histories and reports are as in a notebook, and in copies of it" (seed: u64) with scenarios {
  set_time_limit(5m)
  with_notebook((clients, book) => {
    var rng = random.new(seed), kept = List<(Text, Text, notebook.Published)>()
    (ann, boss) = (clients[0], clients[2])
    for name in ["a", "b", "c", "d"] {
      for _ in 0..20 {
        change_both(clients, edit book, edit rng)
        scenarios.move_clock(1s)
      }

      dig = dig_names[Int(rng.below(4) == 0)]
      areas = List.filled_by(3, _ => draw_area(edit rng))
      species: Text? = species_names.get(rng.below(4))
      selection = json.encode(SentSelection { name, areas, combines: [] })
      expect ann.post("/digs/{dig}/selections", selection).status() == 201
      reply =
        boss.post("/digs/{dig}/reports", json.encode(SentReport { name, selection: name, species }))
      places = areas.flat_map(notebook.places_in)
      kept.push(
        (
          "/digs/{dig}/reports/{name}",
          reply.body,
          notebook.Published { book, dig, places, species },
        )
      )
    }

    kill_and_restart()
    for dig in dig_names { expect_histories(ann, dig, book) }
    for (path, body, published) in kept {
      expect ann.get(path).body == body
      expect_report(ann, path, published, book)
    }
  })
}

test "whenever a count has moved since a report, its changes say why" (seed: u64) with scenarios {
  set_time_limit(5m)
  with_pit(ann => {
    var rng = random.new(seed)
    boss = log_in("boss")
    expect select(ann, everywhere).status() == 201
    for label in 0..4 { expect record(ann, find_json("{label}")).status() == 201 }

    for round in 0..10 {
      kept = keep(boss, "{round}")
      for _ in 0..=rng.below(2) {
        reply = if rng.below(3) == 0 {
          side = [Side.left, Side.right][rng.below(2)]
          ann.put("/digs/pit/fragments/{rng.below(4)}", correction(what: Specimen {
            ..femur,
            side,
          }))
        } else {
          boss.put(
            "/templates/wolf",
            wolf_json.replace(`"left":1,`, "\"left\":{1 + rng.below(4)},"),
          )
        }

        expect reply.status() == 200
      }

      if count(ann, "all").body != kept.json_at("count") {
        changes = ann.get("/digs/pit/reports/{round}/changes")
        expect changes.int_at("items.size") > 0 or changes.json_at("revised") == `["wolf"]`
      }
    }
  })
}

test "a report is of one moment, while others record, remove and revise" with scenarios {
  with_pit(ann => {
    (boss, path) = (log_in("boss"), "/digs/pit/reports/a")
    expect select(ann, everywhere).status() == 201
    for label in ["1", "2", "3"] { expect record(ann, find_json(label)).status() == 201 }

    two_a_side = wolf_json.replace(`"femur","left":1`, `"femur","left":2`)
    statuses = simulate(only: [], () => tasks.map_index(4, i => match i {
      0 => record(ann, find_json("4")).status()
      1 => ann.delete("/digs/pit/fragments/1").status()
      2 => boss.put("/templates/wolf", two_a_side).status()
      else => keep(boss, "a").status()
    }))

    expect statuses == [201, 204, 200, 201]
    (kept, labels) = (ann.get(path), column(ann.get("{path}/fragments"), "label"))
    per_body = ann.get("{path}/templates/wolf").int_at("bones.0.left")
    expect kept.int_at("count.fragment_count") == labels.size
    expect kept.int_at("count.animals") == labels.size.ceil_div(per_body)
    evidence = json.decode<List<Text>>(kept.json_at("count.species.0.evidence.0.fragments"))
    expect evidence.all(label => labels.has(label))

    // Whatever it missed is among its changes.
    changed = column(ann.get("{path}/changes"), "label")
    expect changed.has("1") == labels.has("1") and changed.has("4") != labels.has("4")
  })
}

// Makes a dig with a curator, a volunteer, a newcomer and some records. The next two tests find
// each route by themselves.
fn set_up_dig(name: Str) -> Customer {
  curator = member("{name}-curator", :curator)
  volunteer = member("{name}-volunteer", :volunteer)
  newcomer = sign_up("{name}-newcomer")
  species = name.lower_ascii()
  what = Specimen { ..fused_femur, species }
  dig = "/digs/{species}"
  expect curator.put("/templates/{species}", wolf_json).status() == 201
  expect curator.post("/digs", json.object().put("name", species).finish()).status() == 201
  expect volunteer.post("{dig}/fragments", find_json(name, what: what)).status() == 201
  atlas = Specimen { species, bone: "atlas", side: :midline }
  expect volunteer.post("{dig}/fragments", find_json("{name}-2", what: atlas)).status() == 201
  for corrected in [atlas, what] {
    expect volunteer.put("{dig}/fragments/{name}", correction("A2", 5, corrected)).status() == 200
  }

  expect volunteer.post("{dig}/selections", everywhere).status() == 201
  wider = `{"name":"wider","combines":["all"],`
    + `"areas":[{"from":"A1","to":"B2","min_depth_cm":0,"max_depth_cm":9}]}`
  expect volunteer.post("{dig}/selections", wider).status() == 201
  expect volunteer.get("{dig}/selections/all/count").status() == 200
  kept = json.object().put("name", "season").put("selection", "all").put("species", species)
  expect curator.post("{dig}/reports", kept.finish()).status() == 201
  expect volunteer.put("{dig}/fragments/{name}", correction(what: what)).status() == 200
  expect volunteer.post("{dig}/fragments/{name}/restore", `{"version":1}`).status() == 200
  expect volunteer.get("{dig}/reports/season/templates/{species}").status() == 200

  // These tests can't see inside a `Wanted`, so they need a request to copy.
  for path in lists(species, name, "season") {
    expect curator.get("{path}?from=&limit=1").status() == 200
  }

  Customer {
    people: [curator, volunteer, newcomer],
    refused: [
      (newcomer, "/* except /join /login /logout /me/password /healthz"),
      (volunteer, "PUT /templates/*"),
      (volunteer, "POST /digs"),
      (volunteer, "POST /digs/:dig/reports"),
      (volunteer, "/members/*"),
    ],
  }
}

// Everyone works together here, so this checks the roles and not that digs are kept apart.
test "each route refuses guests, and the roles that may not use it" with scenarios {
  set_time_limit(5m)
  access_test.run(with_server, set_up_dig, [:shared("/*")])
}

test "no sequence of requests breaks a rule" (seed: request_search.Seed) with scenarios {
  set_time_limit(5m)
  request_search.run(with_server, seed, set_up_dig)
}
