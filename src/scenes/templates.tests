// Defining and editing templates, and their tags.
import random
import tasks
import server/scenarios { anonymous, Reply, TestClient }
import ../main { with_server }
import ../notebook { species_names }
import ../samples { wolf_json }
import ./north { dire_wolf }
import ./steps {
  correction, femur, find_json, fused_femur, kill_and_restart, log_in, member, record, refusal,
  sign_up, Specimen, with_pit,
}

fn save_if(by: TestClient, species: Str, tag: Str, template: Str) -> Reply {
  by.with_header("if-match", tag).put("/templates/{species}", template)
}

fn with_bone(template: Str, name: Str) -> Text {
  template.trim_suffix("]}") + ",\{\"name\":\"{name}\"," + `"left":1,"zones":["shaft"]}]}`
}

test "a curator defines a template, and a newcomer can't" with scenarios {
  with_server(() => {
    boss = log_in("boss")
    expect anonymous().put("/templates/wolf", wolf_json).status() == 401
    expect sign_up("ann").put("/templates/wolf", wolf_json).status() == 403
    expect boss.put("/templates/wolf", wolf_json).status() == 201
    expect boss.put("/templates/wolf", wolf_json).status() == 200
    expect boss.put("/templates/Wolf", wolf_json).status() == 404
  })
}

test "a template that makes no sense is refused, with the reason" with scenarios {
  with_server(() => {
    boss = log_in("boss")
    for (good, bad, reason) in [
      (`"midline":1`, `"midline":0`, "needs a left, right or midline count"),
      (`"midline":1`, `"midline":-1`, "bones[3].midline"),
      (`["arch","wing"]`, `[]`, "needs 1 to 32 zones"),
      (`"wing"`, `"arch"`, "two zones with the same name"),
      (`"wing"`, `"Wing"`, "lower-case"),
      (`"atlas"`, `"rib"`, "two bones with the same name"),
      (`"tiny"`, `"fused"`, "two stages with the same name"),
      (`["pup",`, `["pup","pup",`, "two ages with the same name"),
      (`"oldest":"yearling"`, `"oldest":"ancient"`, "among its ages"),
      (`"oldest":"adult"`, `"oldest":"pup"`, "in that order"),
    ] {
      reply = boss.put("/templates/wolf", wolf_json.replace(good, bad))
      expect reply.status() == 400 and reply.contains(reason)
    }
  })
}

test "a template can be edited, but can't lose what a fragment names" with scenarios {
  with_pit(ann => {
    boss = log_in("boss")
    expect record(ann, find_json("1", what: fused_femur)).status() == 201
    for (text, replacement, status) in [
      (`"femur"`, `"thigh"`, 409),
      (`"femur","left":1`, `"femur","left":0`, 409),
      (`"head","shaft"`, `"shaft"`, 409),
      (`"fused"`, `"closed"`, 409),
      (`"head","shaft"`, `"neck","head"`, 200),
      (`"tiny"`, `"small"`, 200),
      (`"jaw"`, `"mandible"`, 200),
      (`"adult"`, `"grown"`, 200),
    ] {
      expect boss.put("/templates/wolf", wolf_json.replace(text, replacement)).status() == status
    }
  })
}

test "a template can lose a zone once the last fragment with it is corrected or removed"
    with scenarios {
  with_pit(ann => {
    (boss, headless) = (log_in("boss"), wolf_json.replace(`"head","shaft"`, `"shaft"`))
    for label in ["1", "2"] { expect record(ann, find_json(label)).status() == 201 }

    expect ann.delete("/digs/pit/fragments/1").status() == 204
    kill_and_restart()
    refused = boss.put("/templates/wolf", headless)
    expect refused.status() == 409 and refused.text_at("error") == "conflict"
    expect refused.contains("A fragment has a bone, side, zone or stage that this template lacks.")
    expect boss.put("/templates/fox", headless).status() == 201

    knee = correction("A1", 0, Specimen { ..femur, zones: ["knee"] })
    expect ann.put("/digs/pit/fragments/2", knee).status() == 200
    expect boss.put("/templates/wolf", headless).status() == 200
    expect boss.put("/templates/wolf", wolf_json.replace("knee", "end")).status() == 409
  })
}

test "when a bone is dropped just as it's recorded, only one of those succeeds" with scenarios {
  with_pit(ann => {
    boss = log_in("boss")
    statuses = simulate(only: [], () => tasks.map_index(2, i => {
      if i == 0 { return record(ann, find_json("1")).status() }
      boss.put("/templates/wolf", wolf_json.replace("femur", "thigh")).status()
    }))

    expect statuses == [201, 409] or statuses == [422, 200]
  })
}

test "a template isn't saved over one that its curator hasn't read" with scenarios {
  with_server(() => {
    (boss, cy, path) = (log_in("boss"), member("cy", :curator), "/templates/dire-wolf")
    (tibia, ulna) = (with_bone(dire_wolf, "tibia"), with_bone(dire_wolf, "ulna"))
    expect boss.put(path, dire_wolf).status() == 201
    expect save_if(cy, "dire-wolf", `"made-up"`, ulna).status() == 412

    first = boss.get(path).header("etag")
    expect cy.get(path).header("etag") == first
    saved = save_if(boss, "dire-wolf", first, tibia)
    second = saved.header("etag")
    expect saved.status() == 200 and second != first
    expect save_if(cy, "dire-wolf", first, ulna).status() == 412
    expect cy.get(path).body == saved.body
      and saved.contains("tibia")
      and not saved.contains("ulna")

    kill_and_restart()
    expect save_if(cy, "dire-wolf", second, with_bone(tibia, "ulna")).status() == 200
    expect save_if(cy, "fox", second, dire_wolf).status() == 412
    expect cy.get("/templates/fox").status() == 404
    expect cy.put("/templates/fox", dire_wolf).status() == 201
  })
}

test "If-Match is checked before what a template lacks, and is the only condition" with scenarios {
  with_pit(ann => {
    (boss, path) = (log_in("boss"), "/templates/wolf")
    (tag, lacking) = (ann.get(path).header("etag"), wolf_json.replace("femur", "thigh"))
    expect record(ann, find_json("1")).status() == 201

    // The space arrives as an empty header, which the test's client can't otherwise send.
    for stale in [`"stale"`, " ", "W/{tag}", tag.replace(`"`, "")] {
      expect refusal(save_if(boss, "wolf", stale, lacking)) == (412, "precondition_failed")
    }

    for good in [tag, "*", `"stale", ` + tag] {
      expect save_if(boss, "wolf", good, lacking).status() == 409
      expect save_if(boss, "wolf", good, wolf_json).header("etag") == tag
      expect save_if(boss, "fox", good, wolf_json).status() == 412
    }

    expect save_if(ann, "wolf", `"stale"`, wolf_json).status() == 403
    expect boss.with_header("if-none-match", "*").put(path, wolf_json).status() == 200
    expect ann.with_header("if-none-match", tag).get(path).status() == 200

    // A retry gets the first reply, though that made its tag stale.
    (keyed, tibia) = (boss.with_header("idempotency-key", "key-1"), with_bone(wolf_json, "tibia"))
    for _ in 0..2 {
      saved = save_if(keyed, "wolf", tag, tibia)
      expect saved.status() == 200 and saved.header("etag") == ann.get(path).header("etag")
    }
  })
}

// There are so few templates that one is often saved unchanged, or put back as it was.
test "a tag is good until its template changes, and never again" (seed: u64) with scenarios {
  set_time_limit(5m)
  with_server(() => {
    boss = log_in("boss")
    var rng = random.new(seed), seen: List<Text> = [], present = Map<Text, (Text, Text)>()
    for _ in 0..40 {
      if rng.below(15) == 0 { kill_and_restart() }

      species = species_names[rng.below(2)]
      (path, earlier) = ("/templates/{species}", present.get(species))
      template = with_bone(wolf_json, "bone-{rng.below(3)}")
      sent: Text? = match rng.below(3) {
        0 => none
        1 => earlier?.0
        else => seen.get(rng.below(seen.size + 1))
      }

      reply = if sent is some(tag) {
        save_if(boss, species, tag, template)
      } else {
        boss.put(path, template)
      }

      if sent is not none and sent != earlier?.0 {
        expect reply.status() == 412
      } else {
        expect reply.status() == if earlier is none { 201 } else { 200 }
        given = reply.header("etag")
        expect if reply.body == earlier?.1 { given == earlier?.0 } else { not seen.has(given) }
        seen.push(given)
        present[species] = (given, reply.body)
      }

      read = boss.get(path)
      if present.get(species) is some(expected) {
        expect (read.header("etag"), read.body) == expected
      } else {
        expect read.status() == 404
      }
    }
  })
}

test "whatever fails, at most one of the edits sent with one tag is saved" with scenarios {
  with_pit(_ => {
    curators = [log_in("boss"), member("cy", :curator), member("di", :curator)]
    tag = curators[0].get("/templates/wolf").header("etag")
    replies = simulate(() => tasks.map_index(3, i => {
      save_if(curators[i], "wolf", tag, with_bone(wolf_json, "bone-{i}"))
    }))

    read = curators[0].get("/templates/wolf")
    expect (read.header("etag") != tag) == read.contains("bone-")
    for i, reply in replies {
      if reply.end is :status(200) { expect read.contains("bone-{i}") }
      if reply.end is :status(412) { expect read.header("etag") != tag }
    }
  })
}
