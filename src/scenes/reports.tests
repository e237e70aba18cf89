// Keeping a report, and checking it later.
import json
import random
import tasks
import server/scenarios { Reply, TestClient }
import ../samples { wolf_json }
import ../skeleton { Side }
import ./north { dire_atlas, dire_wolf, hc_1, hc_2, north_count, set_up_north }
import ./steps {
  column, correction, count, everywhere, femur, find_json, history_of, keep, kill_and_restart,
  log_in, member, record, refusal, select, Specimen, with_pit,
}

const finds = "/digs/pit/fragments"
const season = "/digs/pit/reports/season-1"

// Runs a scene in which "north" has been kept as "season-1". It's given Ann, Boss, the three
// records that were counted, and the reply that kept them.
fn with_season(scene: fn(TestClient, TestClient, [Text], Reply)) {
  with_pit(ann => {
    boss = log_in("boss")
    originals = set_up_north(boss)
    kept = keep(boss, "season-1", "north")
    expect kept.status() == 201 and kept.json_at("count") == north_count
    scene(ann, boss, originals, kept)
  })
}

// Corrects HC-2 to a right femur, and removes HC-3. Returns the corrected record.
fn correct_and_remove(boss: TestClient) -> Text {
  right = boss.put("{finds}/HC-2", correction("C7", 135, Specimen { ..hc_2, side: :right }))
  expect boss.delete("{finds}/HC-3").status() == 204
  right.body
}

fn drop_what_hc_3_named(boss: TestClient) {
  unfused = `{"name":"unfused","youngest":"pup","oldest":"yearling"},`
  edited = dire_wolf.replace(`,"knee"`, "").replace(unfused, "")
  expect boss.put("/templates/dire-wolf", edited).status() == 200
}

test "a report keeps a selection's count, or that of one species" with scenarios {
  with_pit(ann => {
    boss = log_in("boss")
    expect boss.put("/templates/coyote", wolf_json).status() == 201
    expect select(ann, everywhere).status() == 201 and record(ann, find_json("1")).status() == 201
    (whole, coyotes) = (keep(boss, "whole"), keep(boss, "coyotes", species: "coyote"))
    kept = `"kept_by":` + whole.json_at("kept_by") + `,"kept_at":` + whole.json_at("kept_at")
    expect whole.status() == 201
    expect whole.body
      == `{"name":"whole","selection":"all","areas":[{"from":"A0","to":"ZZZ99999"}],`
        + kept
        + `,"count":`
        + count(ann, "all").body
        + "}"
    expect coyotes.text_at("species") == "coyote" and coyotes.int_at("count.animals") == 0
    expect ann.get("/digs/pit/reports/whole").body == whole.body

    first = ann.get("/digs/pit/reports?limit=1")
    expect column(first, "species") == ["coyote"]
    expect ann.get("/digs/pit/reports?from={first.text_at("next")}").json_at("items")
      == `[{"name":"whole","selection":"all",` + kept + `,"animals":1}]`

    expect keep(boss, "Whole").status() == 400
    expect boss.delete("/digs/pit/reports/whole").status() == 405
    expect boss.post("/digs/cave/reports", `{"name":"a","selection":"all"}`).status() == 404
    for path in ["cave/reports", "cave/reports/whole", "pit/reports/half"] {
      expect ann.get("/digs/{path}").status() == 404
    }
  })
}

test "when two curators keep a report of one name at once, it's kept once" with scenarios {
  with_pit(ann => {
    expect select(ann, everywhere).status() == 201
    curators = [log_in("boss"), member("cy", :curator)]
    replies = simulate(only: [], () => tasks.map_index(2, i => keep(curators[i], "a")))
    expect replies.map(reply => reply.status()).sorted() == [201, 409]
    expect replies.any(reply => reply.body == ann.get("/digs/pit/reports/a").body)
  })
}

test "whatever fails, a report is kept whole or not at all, and a retry gets it" with scenarios {
  with_pit(ann => {
    expect select(ann, everywhere).status() == 201 and record(ann, find_json("1")).status() == 201
    boss = log_in("boss").with_header("idempotency-key", "key-1")
    first = simulate(() => keep(boss, "a"))
    if first.end is :status(201) { expect ann.get("/digs/pit/reports/a").body == first.body }

    retried = keep(boss, "a")
    expect retried.status() == 201 and retried.int_at("count.animals") == 1
    expect ann.get("/digs/pit/reports/a").body == retried.body
    expect ann.delete("/digs/pit/selections/all").status() == 204
    expect keep(boss, "a").body == retried.body
  })
}

test "a report is of one moment, while others record, remove and edit" with scenarios {
  with_pit(ann => {
    (boss, path) = (log_in("boss"), "/digs/pit/reports/a")
    expect select(ann, everywhere).status() == 201
    for label in ["1", "2", "3"] { expect record(ann, find_json(label)).status() == 201 }

    two_a_side = wolf_json.replace(`"femur","left":1`, `"femur","left":2`)
    statuses = simulate(only: [], () => tasks.map_index(4, i => match i {
      0 => record(ann, find_json("4")).status()
      1 => ann.delete("/digs/pit/fragments/1").status()
      2 => boss.put("/templates/wolf", two_a_side).status()
      else => keep(boss, "a").status()
    }))

    expect statuses == [201, 204, 200, 201]
    (kept, labels) = (ann.get(path), column(ann.get("{path}/fragments"), "label"))
    per_body = ann.get("{path}/templates/wolf").int_at("bones.0.left")
    expect kept.int_at("count.fragment_count") == labels.size
    expect kept.int_at("count.animals") == labels.size.ceil_div(per_body)
    evidence = json.decode<List<Text>>(kept.json_at("count.species.0.evidence.0.fragments"))
    expect evidence.all(label => labels.has(label))

    // Whatever it missed is among its changes.
    changed = column(ann.get("{path}/changes"), "label")
    expect changed.has("1") == labels.has("1") and changed.has("4") != labels.has("4")
  })
}

test "only a curator keeps a report, under a new name and of something that exists" with scenarios {
  with_season((ann, boss, _, _) => {
    expect keep(ann, "season-2", "north").status() == 403
    expect refusal(keep(boss, "season-1", "north")) == (409, "name_taken")
    expect refusal(keep(boss, "season-2", "south")) == (422, "unknown_selection")
    expect refusal(keep(boss, "season-2", "north", "cat")) == (422, "unknown_species")

    listed = ann.get("/digs/pit/reports")
    expect column(listed, "name") == ["season-1"] and listed.int_at("items.0.animals") == 3
    for part in ["fragments", "changes", "templates/dire-wolf"] {
      expect ann.get("/digs/pit/reports/season-2/{part}").status() == 404
      expect ann.get("/digs/cave/reports/season-1/{part}").status() == 404
    }
  })
}

test "a correction and a removal lower the count, but not a report's" with scenarios {
  with_season((ann, boss, originals, kept) => {
    expect ann.get("{season}/changes").body == `{"items":[],"next":null,"revised":[]}`
    right = correct_and_remove(boss)
    expect count(ann, "north").int_at("animals") == 1 and ann.get(season).body == kept.body
    expect ann.get("{season}/fragments").json_at("items") == "[{originals.join(",")}]"

    corrected = `{"label":"HC-2","then":` + originals[1] + `,"now":` + right + "}"
    removed = `{"label":"HC-3","then":` + originals[2] + `,"now":null}`
    expect ann.get("{season}/changes").json_at("items") == "[{corrected},{removed}]"
  })
}

test "past records don't block an edit of their template, and keep what it drops" with scenarios {
  with_season((ann, boss, originals, _) => {
    _ = correct_and_remove(boss)
    used = ann.get("/templates/dire-wolf").body
    drop_what_hc_3_named(boss)
    expect ann.get("{season}/templates/dire-wolf").body == used
    expect ann.get("{season}/templates/wolf").status() == 404
    expect history_of(ann, "HC-3").json_at("items.0.fragment") == originals[2]
    expect ann.get("{season}/fragments").json_at("items.2") == originals[2]
  })
}

test "a report's changes have a label that's used again, and a find that's moved into its areas"
    with scenarios {
  with_season((ann, boss, originals, _) => {
    _ = correct_and_remove(boss)
    atlas = record(ann, find_json("hc-3", "Z1", 5, dire_atlas))
    expect record(ann, find_json("HC-4", "Z1", 5, dire_atlas)).status() == 201
    changes = ann.get("{season}/changes")
    expect column(changes, "label") == ["HC-2", "HC-3"]
    expect changes.json_at("items.1.then") == originals[2]
    expect changes.json_at("items.1.now") == atlas.body

    expect boss.put("{finds}/HC-4", correction("B7", 120, dire_atlas)).status() == 200
    later = ann.get("{season}/changes")
    expect column(later, "label") == ["HC-2", "HC-3", "HC-4"]
    expect later.json_at("items.2.then") == "null"
  })
}

test "a record that's corrected back to what it was is no longer a change" with scenarios {
  with_season((ann, boss, _, _) => {
    _ = correct_and_remove(boss)
    expect boss.put("{finds}/HC-1", correction("B7", 121, hc_1)).status() == 200
    expect column(ann.get("{season}/changes"), "label") == ["HC-1", "HC-2", "HC-3"]
    expect boss.put("{finds}/HC-1", correction("B7", 120, hc_1)).status() == 200
    expect column(ann.get("{season}/changes"), "label") == ["HC-2", "HC-3"]
  })
}

test "a report outlasts its records, its template, its selection and a restart" with scenarios {
  with_season((ann, boss, _, kept) => {
    _ = correct_and_remove(boss)
    drop_what_hc_3_named(boss)
    expect record(ann, find_json("HC-4", "B7", 120, dire_atlas)).status() == 201
    expect boss.delete("/digs/pit/selections/north").status() == 204
    expect select(boss, `{"name":"north","areas":[{"from":"Z1"}]}`).status() == 201
    kill_and_restart()
    expect ann.get(season).body == kept.body
    expect column(ann.get("{season}/changes"), "label") == ["HC-2", "HC-3", "HC-4"]
  })
}

test "a report's changes name the species whose template is no longer the one that it used"
    with scenarios {
  with_pit(ann => {
    boss = log_in("boss")
    _ = set_up_north(boss)
    expect record(ann, find_json("HC-4", "B8", 125, hc_1)).status() == 201
    kept = keep(boss, "season-1", "north")
    expect kept.int_at("count.animals") == 4
    expect ann.get("{season}/changes").json_at("revised") == "[]"

    mistyped = dire_wolf.replace(`"left":1`, `"left":11`)
    revised = `{"items":[],"next":null,"revised":["dire-wolf"]}`
    expect boss.put("/templates/dire-wolf", mistyped).status() == 200
    expect count(ann, "north").int_at("animals") == 2 and ann.get(season).body == kept.body
    expect ann.get("{season}/changes").body == revised

    // It didn't count these, whether they were defined before it or after.
    expect boss.put("/templates/cat", dire_wolf).status() == 201
    for species in ["cat", "wolf"] {
      expect boss.put("/templates/{species}", mistyped).status() == 200
    }

    expect ann.get("{season}/changes").body == revised

    expect boss.put("/templates/dire-wolf", dire_wolf).status() == 200
    expect ann.get("{season}/changes").json_at("revised") == "[]"
    expect count(ann, "north").int_at("animals") == 4
  })
}

test "whenever a count has moved since a report, its changes say why" (seed: u64) with scenarios {
  set_time_limit(5m)
  with_pit(ann => {
    var rng = random.new(seed)
    boss = log_in("boss")
    expect select(ann, everywhere).status() == 201
    for label in 0..4 { expect record(ann, find_json("{label}")).status() == 201 }

    for round in 0..10 {
      kept = keep(boss, "{round}")
      for _ in 0..=rng.below(2) {
        reply = if rng.below(3) == 0 {
          side = [Side.left, Side.right][rng.below(2)]
          ann.put("/digs/pit/fragments/{rng.below(4)}", correction(what: Specimen {
            ..femur,
            side,
          }))
        } else {
          boss.put(
            "/templates/wolf",
            wolf_json.replace(`"left":1,`, "\"left\":{1 + rng.below(4)},"),
          )
        }

        expect reply.status() == 200
      }

      if count(ann, "all").body != kept.json_at("count") {
        changes = ann.get("/digs/pit/reports/{round}/changes")
        expect changes.int_at("items.size") > 0 or changes.json_at("revised") == `["wolf"]`
      }
    }
  })
}
