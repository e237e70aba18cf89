// These tests run the real server on a simulated network, disk and clock.
import json
import random { Rng }
import tasks
import server/access_test { Customer }
import server/request_search
import server/scenarios { Reply, TestClient }
import ./grid { Area }
import ./notebook {
  dig_names, draw_area, draw_entry, draw_template, Entry, Notebook, Place, species_names,
}
import ./pieces
import ./samples { wolf_json }
import ./skeleton { Side }
import ./scenes/north { dire_atlas, dire_wolf, hc_1, hc_2, north_count, set_up_north }
import ./scenes/steps {
  column, correction, count, everywhere, femur, find_json, fused_femur, history_of, keep,
  kill_and_restart, lists, log_in, member, record, select, sign_up, Specimen, with_pit,
}

pub fn with_server(scene: fn()) {
  scenarios.run(main, settings: ["ADMIN_NAME=boss", "ADMIN_PASSWORD=boss password"], scene)
}

test "a report keeps a selection's count, or that of one species" with scenarios {
  with_pit(ann => {
    boss = log_in("boss")
    expect boss.put("/templates/coyote", wolf_json).status() == 201
    expect select(ann, everywhere).status() == 201 and record(ann, find_json("1")).status() == 201
    (whole, coyotes) = (keep(boss, "whole"), keep(boss, "coyotes", `,"species":"coyote"`))
    kept = `"kept_by":` + whole.json_at("kept_by") + `,"kept_at":` + whole.json_at("kept_at")
    expect whole.status() == 201
    expect whole.body
      == `{"name":"whole","selection":"all","areas":[{"from":"A0","to":"ZZZ99999"}],`
        + kept
        + `,"count":`
        + count(ann, "all").body
        + "}"
    expect coyotes.text_at("species") == "coyote" and coyotes.int_at("count.animals") == 0
    expect ann.get("/digs/pit/reports/whole").body == whole.body

    first = ann.get("/digs/pit/reports?limit=1")
    expect column(first, "species") == ["coyote"]
    expect ann.get("/digs/pit/reports?from={first.text_at("next")}").json_at("items")
      == `[{"name":"whole","selection":"all",` + kept + `,"animals":1}]`

    expect keep(boss, "Whole").status() == 400
    expect boss.delete("/digs/pit/reports/whole").status() == 405
    expect boss.post("/digs/cave/reports", `{"name":"a","selection":"all"}`).status() == 404
    for path in ["cave/reports", "cave/reports/whole", "pit/reports/half"] {
      expect ann.get("/digs/{path}").status() == 404
    }
  })
}

test "when two curators keep a report of one name at once, it's kept once" with scenarios {
  with_pit(ann => {
    expect select(ann, everywhere).status() == 201
    curators = [log_in("boss"), member("cy", :curator)]
    replies = simulate(only: [], () => tasks.map_index(2, i => keep(curators[i], "a")))
    expect replies.map(reply => reply.status()).sorted() == [201, 409]
    expect replies.any(reply => reply.body == ann.get("/digs/pit/reports/a").body)
  })
}

test "whatever fails, a report is kept whole or not at all, and a retry gets it" with scenarios {
  with_pit(ann => {
    expect select(ann, everywhere).status() == 201 and record(ann, find_json("1")).status() == 201
    boss = log_in("boss").with_header("idempotency-key", "key-1")
    first = simulate(() => keep(boss, "a"))
    if first.end is :status(201) { expect ann.get("/digs/pit/reports/a").body == first.body }

    retried = keep(boss, "a")
    expect retried.status() == 201 and retried.int_at("count.animals") == 1
    expect ann.get("/digs/pit/reports/a").body == retried.body
    expect ann.delete("/digs/pit/selections/all").status() == 204
    expect keep(boss, "a").body == retried.body
  })
}

test "README.md's count stays checkable, whatever happens after it's published" with scenarios {
  with_pit(ann => {
    (boss, season, finds) = (log_in("boss"), "/digs/pit/reports/season-1", "/digs/pit/fragments")
    originals = set_up_north(boss)

    // It's kept once, by a curator.
    asked = `{"name":"season-1","selection":"north"}`
    kept = boss.post("/digs/pit/reports", asked)
    expect kept.status() == 201 and kept.json_at("count") == north_count
    other = asked.replace("season-1", "season-2")
    expect ann.post("/digs/pit/reports", other).status() == 403
    for (body, status, code) in [
      (copy asked, 409, "name_taken"),
      (other.replace("north", "south"), 422, "unknown_selection"),
      (other.replace("}", `,"species":"cat"}`), 422, "unknown_species"),
    ] {
      refused = boss.post("/digs/pit/reports", body)
      expect refused.status() == status and refused.text_at("error") == code
    }

    listed = ann.get("/digs/pit/reports")
    expect column(listed, "name") == ["season-1"] and listed.int_at("items.0.animals") == 3
    expect ann.get("{season}/changes").body == `{"items":[],"next":null,"revised":[]}`

    // A correction and a removal lower the count, but not the report's.
    right = boss.put("{finds}/HC-2", correction("C7", 135, Specimen { ..hc_2, side: :right }))
    expect boss.delete("{finds}/HC-3").status() == 204
      and count(ann, "north").int_at("animals") == 1
    expect ann.get(season).body == kept.body
    expect ann.get("{season}/fragments").json_at("items") == "[{originals.join(",")}]"
    expect ann.get("{season}/changes").json_at("items")
      == `[{"label":"HC-2","then":`
        + originals[1]
        + `,"now":`
        + right.body
        + "},"
        + `{"label":"HC-3","then":`
        + originals[2]
        + `,"now":null}]`

    // The history has them, and nothing that was refused.
    removed = history_of(ann, "hc-3")
    expect column(removed, "action") == ["recorded", "removed"]
    expect column(removed, "by_name") == ["boss", "boss"]
      and column(removed, "version") == ["1", "2"]
    expect removed.json_at("items.1.fragment") == "null"
    expect boss.put("{finds}/HC-2", correction(what: Specimen { ..hc_2, zones: ["head", "tail"] }))
        .status()
      == 422
    expect ann.delete("{finds}/HC-2").status() == 403
    expect history_of(ann, "HC-2").int_at("items.size") == 2
    expect history_of(ann, "HC-9").status() == 404

    // Past records don't block a revision, and keep what it drops.
    used = ann.get("/templates/dire-wolf").body
    unfused = `{"name":"unfused","youngest":"pup","oldest":"yearling"},`
    revised = dire_wolf.replace(`,"knee"`, "").replace(unfused, "")
    expect boss.put("/templates/dire-wolf", revised).status() == 200
    expect ann.get("{season}/templates/dire-wolf").body == used
    expect ann.get("{season}/templates/wolf").status() == 404
    expect history_of(ann, "HC-3").json_at("items.0.fragment") == originals[2]
    expect ann.get("{season}/fragments").json_at("items.2") == originals[2]

    // A label is used again, and a new find is moved into the areas.
    atlas = record(ann, find_json("hc-3", "Z1", 5, dire_atlas))
    reused = history_of(ann, "HC-3")
    expect reused.int_at("items.2.version") == 3 and reused.text_at("items.2.action") == "recorded"
    expect reused.text_at("items.2.by_name") == "ann"
    expect record(ann, find_json("HC-4", "Z1", 5, dire_atlas)).status() == 201
    changes = ann.get("{season}/changes")
    expect column(changes, "label") == ["HC-2", "HC-3"]
    expect changes.json_at("items.1.then") == originals[2]
      and changes.json_at("items.1.now") == atlas.body
    expect boss.put("{finds}/HC-4", correction("B7", 120, dire_atlas)).status() == 200
    expect ann.get("{season}/changes").json_at("items.2.then") == "null"
    moved = history_of(ann, "HC-4")
    expect moved.text_at("items.1.by_name") == "boss"
    expect moved.text_at("items.1.fragment.recorded_by") == atlas.text_at("recorded_by")

    // A record that's put back as it was is no longer a change.
    expect boss.put("{finds}/HC-1", correction("B7", 121, hc_1)).status() == 200
    expect column(ann.get("{season}/changes"), "label") == ["HC-1", "HC-2", "HC-3", "HC-4"]
    expect boss.put("{finds}/HC-1", correction("B7", 120, hc_1)).status() == 200
    expect column(ann.get("{season}/changes"), "label") == ["HC-2", "HC-3", "HC-4"]
    first = ann.get("{finds}/HC-1/history?limit=2")
    second = ann.get("{finds}/HC-1/history?limit=2&from={first.text_at("next")}")
    expect column(first, "version") == ["1", "2"] and column(second, "version") == ["3"]
    expect second.json_at("next") == "null"

    // The report outlasts its selection, and a restart.
    expect boss.delete("/digs/pit/selections/north").status() == 204
    expect select(boss, `{"name":"north","areas":[{"from":"Z1"}]}`).status() == 201
    kill_and_restart()
    expect ann.get(season).body == kept.body
    expect column(ann.get("{season}/changes"), "label") == ["HC-2", "HC-3", "HC-4"]
    for part in ["fragments", "changes", "templates/dire-wolf"] {
      expect ann.get("/digs/pit/reports/season-2/{part}").status() == 404
      expect ann.get("/digs/cave/reports/season-1/{part}").status() == 404
    }
  })
}

test "a report's changes name the species whose template is no longer the one that it used"
    with scenarios {
  with_pit(ann => {
    (boss, season) = (log_in("boss"), "/digs/pit/reports/season-1")
    _ = set_up_north(boss)
    expect record(ann, find_json("HC-4", "B8", 125, hc_1)).status() == 201
    kept = boss.post("/digs/pit/reports", `{"name":"season-1","selection":"north"}`)
    expect kept.int_at("count.animals") == 4
    expect ann.get("{season}/changes").json_at("revised") == "[]"

    mistyped = dire_wolf.replace(`"left":1`, `"left":11`)
    revised = `{"items":[],"next":null,"revised":["dire-wolf"]}`
    expect boss.put("/templates/dire-wolf", mistyped).status() == 200
    expect count(ann, "north").int_at("animals") == 2 and ann.get(season).body == kept.body
    expect ann.get("{season}/changes").body == revised

    // It didn't count these, whether they were defined before it or after.
    expect boss.put("/templates/cat", dire_wolf).status() == 201
    for species in ["cat", "wolf"] {
      expect boss.put("/templates/{species}", mistyped).status() == 200
    }

    expect ann.get("{season}/changes").body == revised

    expect boss.put("/templates/dire-wolf", dire_wolf).status() == 200
    expect ann.get("{season}/changes").json_at("revised") == "[]"
    expect count(ann, "north").int_at("animals") == 4
  })
}

// Returns the body that records an entry, or with no label the one that corrects it.
fn entry_json(label: Str?, entry: Entry) -> Text {
  pieces.Description { bone, side, zones, stage } = entry.seen
  what = Specimen { species: entry.species, bone, side, zones, stage }
  find_json(label, "{entry.place.square}", entry.place.depth_cm, what)
}

// Runs a scene on a server that has two digs and two species, with a client for each Person.
fn with_notebook(scene: fn([TestClient], edit Notebook)) {
  with_server(() => {
    boss = log_in("boss")
    var book = Notebook {}
    for dig in dig_names {
      expect boss.post("/digs", json.object().put("name", dig).finish()).status() == 201
    }

    for species in species_names {
      expect boss.put("/templates/{species}", wolf_json).status()
        == book.define(:boss, species, samples.wolf())
    }

    scene([member("ann", :volunteer), member("bo", :volunteer), boss], edit book)
  })
}

// Asks for one of a label's versions, or for one just outside them.
fn restore_both(clients: [TestClient], edit book: Notebook, edit rng: Rng) {
  entry = draw_entry(edit rng)
  (client, path) = (clients[Int(entry.author)], "/digs/{entry.dig}/fragments/{entry.label}")
  size = book.history(entry.dig, entry.label).size
  version = if rng.below(8) == 0 { 0 } else { 1 + rng.below(size + 1) }
  reply = client.post("{path}/restore", json.object().put("version", version).finish())
  expect reply.status() == book.restore(entry, version)
  if reply.status() == 200 {
    expect reply.body == client.get("{path}/history").json_at("items.{version - 1}.fragment")
    expect reply.body == client.get(path).body
  }
}

// Makes one find, correction, removal or revision, on the server and in the notebook. Half the time
// it tries a restore first.
fn change_both(clients: [TestClient], edit book: Notebook, edit rng: Rng) {
  if rng.below(2) == 0 { restore_both(clients, edit book, edit rng) }

  entry = draw_entry(edit rng)
  (client, path) = (clients[Int(entry.author)], "/digs/{entry.dig}/fragments")
  match rng.below(10) {
    0..=3 => {
      reply = client.post(path, entry_json(entry.label, entry))
      expect reply.status() == book.record(entry)
    }
    4..=5 => {
      reply = client.put("{path}/{entry.label.lower_ascii()}", entry_json(none, entry))
      expect reply.status() == book.correct(entry)
    }
    6 => expect client.delete("{path}/{entry.label}").status() == book.remove(entry)
    else => {
      by: notebook.Person = if rng.below(4) == 0 { entry.author } else { :boss }
      template = draw_template(edit rng)
      reply = clients[Int(by)].put("/templates/{entry.species}", json.encode(template))
      expect reply.status() == book.define(by, entry.species, template)
    }
  }
}

test "finds, corrections, removals, restores and revisions go as in a notebook" (seed: u64)
    with scenarios {
  set_time_limit(5m)
  with_notebook((clients, book) => {
    var rng = random.new(seed)
    for _ in 0..40 { change_both(clients, edit book, edit rng) }

    kill_and_restart()
    for _ in 0..40 { change_both(clients, edit book, edit rng) }

    for dig in dig_names {
      expect clients[0].get("/digs/{dig}/fragments").int_at("items.size")
        == book.entries.count(entry => entry.dig == dig)
    }

    boss = log_in("boss")
    for entry in book.entries {
      path = "/digs/{entry.dig}/fragments/{entry.label}"
      expect_record(json.parse(boss.get(path).body).root(), entry)
      expect boss.delete(path).status() == 204
    }

    // With the fragments gone, no name is still held as in use.
    unrelated = `{"ages":["any"],"bones":[{"name":"shell","midline":1,"zones":["rim"]}]}`
    for species in species_names {
      expect boss.put("/templates/{species}", unrelated).status() == 200
    }
  })
}

// Reads a list in pages of two. Each has to have `revised`, if that's given.
fn paged(client: TestClient, path: Str, revised: List<Text>? = none) -> List<json.Doc> {
  var items = List<json.Doc>(), from = ""
  loop {
    page = client.get("{path}?limit=2&from={from}")
    expect page.int_at("items.size") <= 2
    if revised is some(names) { expect page.json_at("revised") == json.encode(names) }

    for i in 0..page.int_at("items.size") { items.push(json.parse(page.json_at("items.{i}"))) }

    if page.json_at("next") == "null" { return items }
    from = page.text_at("next")
  }
}

// Expects the reply to be the count of just these entries, with evidence that's enough by itself.
// `under` is the path to the count, if it's only part of the reply.
fn expect_count(counted: Reply, entries: [Entry], book: Notebook, under: Str = "") {
  present = species_names.filter(species => entries.any(entry => entry.species == species))
  expect counted.int_at("{under}species.size") == present.size
  var total = 0
  for at, species in present {
    (template, own) = (book.templates[species], entries.filter(entry => entry.species == species))
    animals = notebook.animals_among(template, own, template.ages)
    expect counted.text_at("{under}species.{at}.species") == species
    expect counted.int_at("{under}species.{at}.animals") == animals
    expect counted.int_at("{under}species.{at}.fragment_count") == own.size

    evidence = counted.json_at("{under}species.{at}.evidence")
    listed = own.filter(entry => evidence.contains(json.quote(entry.label)))
    expect notebook.animals_among(template, listed, template.ages) == animals
    total += animals
  }

  expect counted.int_at("{under}animals") == total
    and counted.int_at("{under}fragment_count") == entries.size
}

data SentSelection is json.Json { name: Text, areas: List<Area>, combines: List<Text> }

test "selections and their combinations are listed and counted as in a notebook" (seed: u64)
    with scenarios {
  set_time_limit(5m)
  with_notebook((clients, book) => {
    var rng = random.new(seed)
    for _ in 0..50 { change_both(clients, edit book, edit rng) }

    // The digs use the same names for their selections, and each may combine any before it.
    ann = clients[0]
    for dig in dig_names {
      var saved = Map<Text, List<Place>>()
      for name in ["a", "b", "c", "d"] {
        areas = List.filled_by(1 + rng.below(2), _ => draw_area(edit rng))
        combines = saved.keys().filter(_ => rng.below(3) > 0)
        body = json.encode(SentSelection { name, areas, combines })
        expect ann.post("/digs/{dig}/selections", body).status() == 201
        saved[name] = areas.flat_map(notebook.places_in) + combines.flat_map(other => saved[other])

        (path, entries) = ("/digs/{dig}/selections/{name}", book.entries_at(dig, saved[name]))
        expect paged(ann, "{path}/fragments").map(item => copy item.at("label").text())
          == entries.map(entry => entry.label).sorted()
        expect_count(ann.get("{path}/count"), entries, book)
        wolves = entries.filter(entry => entry.species == "wolf")
        expect_count(ann.get("{path}/count?species=wolf"), wolves, book)
      }
    }
  })
}

fn expect_record(shown: json.Node, expected: Entry?) {
  if expected is some(entry) {
    sent = entry_json(entry.label, entry)
    expect shown.json().starts_with(sent.trim_suffix("}") + `,"recorded_by"`)
  } else {
    expect shown.json() == "null"
  }
}

fn expect_histories(client: TestClient, dig: Str, book: Notebook) {
  for label in notebook.labels {
    path = "/digs/{dig}/fragments/{label}/history"
    lines = book.history(dig, label)
    if lines.is_empty() {
      expect client.get(path).status() == 404
      continue
    }

    items = paged(client, path)
    expect items.size == lines.size
    for at, item in items {
      expect item.at("version").int() == at + 1 and item.at("action").text() == lines[at].action
      expect item.at("by_name").text() == lines[at].by.name
      expect_record(item.at("fragment"), lines[at].left)
    }
  }
}

fn expect_report(client: TestClient, path: Str, published: notebook.Published, book: Notebook) {
  entries =
    published.book.entries.filter(entry => published.has(entry)).sorted_by(it => it.label[..])
  expect_count(client.get(path), entries, published.book, under: "count.")
  listed = paged(client, "{path}/fragments")
  expect listed.size == entries.size
  for at, item in listed { expect_record(item.root(), entries[at]) }

  for species in species_names {
    used = client.get("{path}/templates/{species}")
    if entries.any(entry => entry.species == species) {
      expect used.body == json.encode(published.book.templates[species])
    } else {
      expect used.status() == 404
    }
  }

  (labels, revised) = (published.changed_labels(book), published.revised_species(book))
  changes = paged(client, "{path}/changes", revised)
  expect changes.size == labels.size
  for at, label in labels {
    expect changes[at].at("label").text() == label
    expect_record(changes[at].at("then"), published.book.entry(published.dig, label))
    expect_record(changes[at].at("now"), book.entry(published.dig, label))
  }
}

data SentReport is json.Json { name: Text, selection: Text, species: Text? }

test "histories and reports are as in a notebook, and in copies of it" (seed: u64) with scenarios {
  set_time_limit(5m)
  with_notebook((clients, book) => {
    var rng = random.new(seed), kept = List<(Text, Text, notebook.Published)>()
    (ann, boss) = (clients[0], clients[2])
    for name in ["a", "b", "c", "d"] {
      for _ in 0..20 {
        change_both(clients, edit book, edit rng)
        scenarios.move_clock(1s)
      }

      dig = dig_names[Int(rng.below(4) == 0)]
      areas = List.filled_by(3, _ => draw_area(edit rng))
      species: Text? = species_names.get(rng.below(4))
      selection = json.encode(SentSelection { name, areas, combines: [] })
      expect ann.post("/digs/{dig}/selections", selection).status() == 201
      reply =
        boss.post("/digs/{dig}/reports", json.encode(SentReport { name, selection: name, species }))
      places = areas.flat_map(notebook.places_in)
      kept.push(
        (
          "/digs/{dig}/reports/{name}",
          reply.body,
          notebook.Published { book, dig, places, species },
        )
      )
    }

    kill_and_restart()
    for dig in dig_names { expect_histories(ann, dig, book) }
    for (path, body, published) in kept {
      expect ann.get(path).body == body
      expect_report(ann, path, published, book)
    }
  })
}

test "whenever a count has moved since a report, its changes say why" (seed: u64) with scenarios {
  set_time_limit(5m)
  with_pit(ann => {
    var rng = random.new(seed)
    boss = log_in("boss")
    expect select(ann, everywhere).status() == 201
    for label in 0..4 { expect record(ann, find_json("{label}")).status() == 201 }

    for round in 0..10 {
      kept = keep(boss, "{round}")
      for _ in 0..=rng.below(2) {
        reply = if rng.below(3) == 0 {
          side = [Side.left, Side.right][rng.below(2)]
          ann.put("/digs/pit/fragments/{rng.below(4)}", correction(what: Specimen {
            ..femur,
            side,
          }))
        } else {
          boss.put(
            "/templates/wolf",
            wolf_json.replace(`"left":1,`, "\"left\":{1 + rng.below(4)},"),
          )
        }

        expect reply.status() == 200
      }

      if count(ann, "all").body != kept.json_at("count") {
        changes = ann.get("/digs/pit/reports/{round}/changes")
        expect changes.int_at("items.size") > 0 or changes.json_at("revised") == `["wolf"]`
      }
    }
  })
}

test "a report is of one moment, while others record, remove and revise" with scenarios {
  with_pit(ann => {
    (boss, path) = (log_in("boss"), "/digs/pit/reports/a")
    expect select(ann, everywhere).status() == 201
    for label in ["1", "2", "3"] { expect record(ann, find_json(label)).status() == 201 }

    two_a_side = wolf_json.replace(`"femur","left":1`, `"femur","left":2`)
    statuses = simulate(only: [], () => tasks.map_index(4, i => match i {
      0 => record(ann, find_json("4")).status()
      1 => ann.delete("/digs/pit/fragments/1").status()
      2 => boss.put("/templates/wolf", two_a_side).status()
      else => keep(boss, "a").status()
    }))

    expect statuses == [201, 204, 200, 201]
    (kept, labels) = (ann.get(path), column(ann.get("{path}/fragments"), "label"))
    per_body = ann.get("{path}/templates/wolf").int_at("bones.0.left")
    expect kept.int_at("count.fragment_count") == labels.size
    expect kept.int_at("count.animals") == labels.size.ceil_div(per_body)
    evidence = json.decode<List<Text>>(kept.json_at("count.species.0.evidence.0.fragments"))
    expect evidence.all(label => labels.has(label))

    // Whatever it missed is among its changes.
    changed = column(ann.get("{path}/changes"), "label")
    expect changed.has("1") == labels.has("1") and changed.has("4") != labels.has("4")
  })
}

// Makes a dig with a curator, a volunteer, a newcomer and some records. The next two tests find
// each route by themselves.
fn set_up_dig(name: Str) -> Customer {
  curator = member("{name}-curator", :curator)
  volunteer = member("{name}-volunteer", :volunteer)
  newcomer = sign_up("{name}-newcomer")
  species = name.lower_ascii()
  what = Specimen { ..fused_femur, species }
  dig = "/digs/{species}"
  expect curator.put("/templates/{species}", wolf_json).status() == 201
  expect curator.post("/digs", json.object().put("name", species).finish()).status() == 201
  expect volunteer.post("{dig}/fragments", find_json(name, what: what)).status() == 201
  atlas = Specimen { species, bone: "atlas", side: :midline }
  expect volunteer.post("{dig}/fragments", find_json("{name}-2", what: atlas)).status() == 201
  for corrected in [atlas, what] {
    expect volunteer.put("{dig}/fragments/{name}", correction("A2", 5, corrected)).status() == 200
  }

  expect volunteer.post("{dig}/selections", everywhere).status() == 201
  wider = `{"name":"wider","combines":["all"],`
    + `"areas":[{"from":"A1","to":"B2","min_depth_cm":0,"max_depth_cm":9}]}`
  expect volunteer.post("{dig}/selections", wider).status() == 201
  expect volunteer.get("{dig}/selections/all/count").status() == 200
  kept = json.object().put("name", "season").put("selection", "all").put("species", species)
  expect curator.post("{dig}/reports", kept.finish()).status() == 201
  expect volunteer.put("{dig}/fragments/{name}", correction(what: what)).status() == 200
  expect volunteer.post("{dig}/fragments/{name}/restore", `{"version":1}`).status() == 200
  expect volunteer.get("{dig}/reports/season/templates/{species}").status() == 200

  // These tests can't see inside a `Wanted`, so they need a request to copy.
  for path in lists(species, name, "season") {
    expect curator.get("{path}?from=&limit=1").status() == 200
  }

  Customer {
    people: [curator, volunteer, newcomer],
    refused: [
      (newcomer, "/* except /join /login /logout /me/password /healthz"),
      (volunteer, "PUT /templates/*"),
      (volunteer, "POST /digs"),
      (volunteer, "POST /digs/:dig/reports"),
      (volunteer, "/members/*"),
    ],
  }
}

// Everyone works together here, so this checks the roles and not that digs are kept apart.
test "each route refuses guests, and the roles that may not use it" with scenarios {
  set_time_limit(5m)
  access_test.run(with_server, set_up_dig, [:shared("/*")])
}

test "no sequence of requests breaks a rule" (seed: request_search.Seed) with scenarios {
  set_time_limit(5m)
  request_search.run(with_server, seed, set_up_dig)
}
