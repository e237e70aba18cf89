// Keeping a report, and checking it later.
import json
import random
import tasks
import server/scenarios
import ../samples { wolf_json }
import ../skeleton { Side }
import ./north { dire_atlas, dire_wolf, hc_1, hc_2, north_count, set_up_north }
import ./steps {
  column, correction, count, everywhere, femur, find_json, history_of, keep, kill_and_restart,
  log_in, member, record, select, Specimen, with_pit,
}

test "a report keeps a selection's count, or that of one species" with scenarios {
  with_pit(ann => {
    boss = log_in("boss")
    expect boss.put("/templates/coyote", wolf_json).status() == 201
    expect select(ann, everywhere).status() == 201 and record(ann, find_json("1")).status() == 201
    (whole, coyotes) = (keep(boss, "whole"), keep(boss, "coyotes", `,"species":"coyote"`))
    kept = `"kept_by":` + whole.json_at("kept_by") + `,"kept_at":` + whole.json_at("kept_at")
    expect whole.status() == 201
    expect whole.body
      == `{"name":"whole","selection":"all","areas":[{"from":"A0","to":"ZZZ99999"}],`
        + kept
        + `,"count":`
        + count(ann, "all").body
        + "}"
    expect coyotes.text_at("species") == "coyote" and coyotes.int_at("count.animals") == 0
    expect ann.get("/digs/pit/reports/whole").body == whole.body

    first = ann.get("/digs/pit/reports?limit=1")
    expect column(first, "species") == ["coyote"]
    expect ann.get("/digs/pit/reports?from={first.text_at("next")}").json_at("items")
      == `[{"name":"whole","selection":"all",` + kept + `,"animals":1}]`

    expect keep(boss, "Whole").status() == 400
    expect boss.delete("/digs/pit/reports/whole").status() == 405
    expect boss.post("/digs/cave/reports", `{"name":"a","selection":"all"}`).status() == 404
    for path in ["cave/reports", "cave/reports/whole", "pit/reports/half"] {
      expect ann.get("/digs/{path}").status() == 404
    }
  })
}

test "when two curators keep a report of one name at once, it's kept once" with scenarios {
  with_pit(ann => {
    expect select(ann, everywhere).status() == 201
    curators = [log_in("boss"), member("cy", :curator)]
    replies = simulate(only: [], () => tasks.map_index(2, i => keep(curators[i], "a")))
    expect replies.map(reply => reply.status()).sorted() == [201, 409]
    expect replies.any(reply => reply.body == ann.get("/digs/pit/reports/a").body)
  })
}

test "whatever fails, a report is kept whole or not at all, and a retry gets it" with scenarios {
  with_pit(ann => {
    expect select(ann, everywhere).status() == 201 and record(ann, find_json("1")).status() == 201
    boss = log_in("boss").with_header("idempotency-key", "key-1")
    first = simulate(() => keep(boss, "a"))
    if first.end is :status(201) { expect ann.get("/digs/pit/reports/a").body == first.body }

    retried = keep(boss, "a")
    expect retried.status() == 201 and retried.int_at("count.animals") == 1
    expect ann.get("/digs/pit/reports/a").body == retried.body
    expect ann.delete("/digs/pit/selections/all").status() == 204
    expect keep(boss, "a").body == retried.body
  })
}

test "a report is of one moment, while others record, remove and revise" with scenarios {
  with_pit(ann => {
    (boss, path) = (log_in("boss"), "/digs/pit/reports/a")
    expect select(ann, everywhere).status() == 201
    for label in ["1", "2", "3"] { expect record(ann, find_json(label)).status() == 201 }

    two_a_side = wolf_json.replace(`"femur","left":1`, `"femur","left":2`)
    statuses = simulate(only: [], () => tasks.map_index(4, i => match i {
      0 => record(ann, find_json("4")).status()
      1 => ann.delete("/digs/pit/fragments/1").status()
      2 => boss.put("/templates/wolf", two_a_side).status()
      else => keep(boss, "a").status()
    }))

    expect statuses == [201, 204, 200, 201]
    (kept, labels) = (ann.get(path), column(ann.get("{path}/fragments"), "label"))
    per_body = ann.get("{path}/templates/wolf").int_at("bones.0.left")
    expect kept.int_at("count.fragment_count") == labels.size
    expect kept.int_at("count.animals") == labels.size.ceil_div(per_body)
    evidence = json.decode<List<Text>>(kept.json_at("count.species.0.evidence.0.fragments"))
    expect evidence.all(label => labels.has(label))

    // Whatever it missed is among its changes.
    changed = column(ann.get("{path}/changes"), "label")
    expect changed.has("1") == labels.has("1") and changed.has("4") != labels.has("4")
  })
}

test "README.md's count stays checkable, whatever happens after it's published" with scenarios {
  with_pit(ann => {
    (boss, season, finds) = (log_in("boss"), "/digs/pit/reports/season-1", "/digs/pit/fragments")
    originals = set_up_north(boss)

    // It's kept once, by a curator.
    asked = `{"name":"season-1","selection":"north"}`
    kept = boss.post("/digs/pit/reports", asked)
    expect kept.status() == 201 and kept.json_at("count") == north_count
    other = asked.replace("season-1", "season-2")
    expect ann.post("/digs/pit/reports", other).status() == 403
    for (body, status, code) in [
      (copy asked, 409, "name_taken"),
      (other.replace("north", "south"), 422, "unknown_selection"),
      (other.replace("}", `,"species":"cat"}`), 422, "unknown_species"),
    ] {
      refused = boss.post("/digs/pit/reports", body)
      expect refused.status() == status and refused.text_at("error") == code
    }

    listed = ann.get("/digs/pit/reports")
    expect column(listed, "name") == ["season-1"] and listed.int_at("items.0.animals") == 3
    expect ann.get("{season}/changes").body == `{"items":[],"next":null,"revised":[]}`

    // A correction and a removal lower the count, but not the report's.
    right = boss.put("{finds}/HC-2", correction("C7", 135, Specimen { ..hc_2, side: :right }))
    expect boss.delete("{finds}/HC-3").status() == 204
      and count(ann, "north").int_at("animals") == 1
    expect ann.get(season).body == kept.body
    expect ann.get("{season}/fragments").json_at("items") == "[{originals.join(",")}]"
    expect ann.get("{season}/changes").json_at("items")
      == `[{"label":"HC-2","then":`
        + originals[1]
        + `,"now":`
        + right.body
        + "},"
        + `{"label":"HC-3","then":`
        + originals[2]
        + `,"now":null}]`

    // The history has them, and nothing that was refused.
    removed = history_of(ann, "hc-3")
    expect column(removed, "action") == ["recorded", "removed"]
    expect column(removed, "by_name") == ["boss", "boss"]
      and column(removed, "version") == ["1", "2"]
    expect removed.json_at("items.1.fragment") == "null"
    expect boss.put("{finds}/HC-2", correction(what: Specimen { ..hc_2, zones: ["head", "tail"] }))
        .status()
      == 422
    expect ann.delete("{finds}/HC-2").status() == 403
    expect history_of(ann, "HC-2").int_at("items.size") == 2
    expect history_of(ann, "HC-9").status() == 404

    // Past records don't block a revision, and keep what it drops.
    used = ann.get("/templates/dire-wolf").body
    unfused = `{"name":"unfused","youngest":"pup","oldest":"yearling"},`
    revised = dire_wolf.replace(`,"knee"`, "").replace(unfused, "")
    expect boss.put("/templates/dire-wolf", revised).status() == 200
    expect ann.get("{season}/templates/dire-wolf").body == used
    expect ann.get("{season}/templates/wolf").status() == 404
    expect history_of(ann, "HC-3").json_at("items.0.fragment") == originals[2]
    expect ann.get("{season}/fragments").json_at("items.2") == originals[2]

    // A label is used again, and a new find is moved into the areas.
    atlas = record(ann, find_json("hc-3", "Z1", 5, dire_atlas))
    reused = history_of(ann, "HC-3")
    expect reused.int_at("items.2.version") == 3 and reused.text_at("items.2.action") == "recorded"
    expect reused.text_at("items.2.by_name") == "ann"
    expect record(ann, find_json("HC-4", "Z1", 5, dire_atlas)).status() == 201
    changes = ann.get("{season}/changes")
    expect column(changes, "label") == ["HC-2", "HC-3"]
    expect changes.json_at("items.1.then") == originals[2]
      and changes.json_at("items.1.now") == atlas.body
    expect boss.put("{finds}/HC-4", correction("B7", 120, dire_atlas)).status() == 200
    expect ann.get("{season}/changes").json_at("items.2.then") == "null"
    moved = history_of(ann, "HC-4")
    expect moved.text_at("items.1.by_name") == "boss"
    expect moved.text_at("items.1.fragment.recorded_by") == atlas.text_at("recorded_by")

    // A record that's put back as it was is no longer a change.
    expect boss.put("{finds}/HC-1", correction("B7", 121, hc_1)).status() == 200
    expect column(ann.get("{season}/changes"), "label") == ["HC-1", "HC-2", "HC-3", "HC-4"]
    expect boss.put("{finds}/HC-1", correction("B7", 120, hc_1)).status() == 200
    expect column(ann.get("{season}/changes"), "label") == ["HC-2", "HC-3", "HC-4"]
    first = ann.get("{finds}/HC-1/history?limit=2")
    second = ann.get("{finds}/HC-1/history?limit=2&from={first.text_at("next")}")
    expect column(first, "version") == ["1", "2"] and column(second, "version") == ["3"]
    expect second.json_at("next") == "null"

    // The report outlasts its selection, and a restart.
    expect boss.delete("/digs/pit/selections/north").status() == 204
    expect select(boss, `{"name":"north","areas":[{"from":"Z1"}]}`).status() == 201
    kill_and_restart()
    expect ann.get(season).body == kept.body
    expect column(ann.get("{season}/changes"), "label") == ["HC-2", "HC-3", "HC-4"]
    for part in ["fragments", "changes", "templates/dire-wolf"] {
      expect ann.get("/digs/pit/reports/season-2/{part}").status() == 404
      expect ann.get("/digs/cave/reports/season-1/{part}").status() == 404
    }
  })
}

test "a report's changes name the species whose template is no longer the one that it used"
    with scenarios {
  with_pit(ann => {
    (boss, season) = (log_in("boss"), "/digs/pit/reports/season-1")
    _ = set_up_north(boss)
    expect record(ann, find_json("HC-4", "B8", 125, hc_1)).status() == 201
    kept = boss.post("/digs/pit/reports", `{"name":"season-1","selection":"north"}`)
    expect kept.int_at("count.animals") == 4
    expect ann.get("{season}/changes").json_at("revised") == "[]"

    mistyped = dire_wolf.replace(`"left":1`, `"left":11`)
    revised = `{"items":[],"next":null,"revised":["dire-wolf"]}`
    expect boss.put("/templates/dire-wolf", mistyped).status() == 200
    expect count(ann, "north").int_at("animals") == 2 and ann.get(season).body == kept.body
    expect ann.get("{season}/changes").body == revised

    // It didn't count these, whether they were defined before it or after.
    expect boss.put("/templates/cat", dire_wolf).status() == 201
    for species in ["cat", "wolf"] {
      expect boss.put("/templates/{species}", mistyped).status() == 200
    }

    expect ann.get("{season}/changes").body == revised

    expect boss.put("/templates/dire-wolf", dire_wolf).status() == 200
    expect ann.get("{season}/changes").json_at("revised") == "[]"
    expect count(ann, "north").int_at("animals") == 4
  })
}

test "whenever a count has moved since a report, its changes say why" (seed: u64) with scenarios {
  set_time_limit(5m)
  with_pit(ann => {
    var rng = random.new(seed)
    boss = log_in("boss")
    expect select(ann, everywhere).status() == 201
    for label in 0..4 { expect record(ann, find_json("{label}")).status() == 201 }

    for round in 0..10 {
      kept = keep(boss, "{round}")
      for _ in 0..=rng.below(2) {
        reply = if rng.below(3) == 0 {
          side = [Side.left, Side.right][rng.below(2)]
          ann.put("/digs/pit/fragments/{rng.below(4)}", correction(what: Specimen {
            ..femur,
            side,
          }))
        } else {
          boss.put(
            "/templates/wolf",
            wolf_json.replace(`"left":1,`, "\"left\":{1 + rng.below(4)},"),
          )
        }

        expect reply.status() == 200
      }

      if count(ann, "all").body != kept.json_at("count") {
        changes = ann.get("/digs/pit/reports/{round}/changes")
        expect changes.int_at("items.size") > 0 or changes.json_at("revised") == `["wolf"]`
      }
    }
  })
}
