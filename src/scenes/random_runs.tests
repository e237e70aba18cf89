// Random runs of requests, which the server has to answer as the model in notebook.tests does.
import json
import random { Rng }
import server/scenarios { Reply, TestClient }
import ../grid { Area }
import ../main { with_server }
import ../notebook {
  dig_names, draw_area, draw_entry, draw_template, Entry, Notebook, Place, species_names,
}
import ../pieces
import ../samples { wolf_json }
import ./steps { find_json, kill_and_restart, log_in, member, ReportBody, Specimen }

data SelectionBody is json.Json { name: Text, areas: List<Area>, combines: List<Text> }

// Returns the body that records an entry, or with no label the one that corrects it.
fn entry_json(label: Str?, entry: Entry) -> Text {
  pieces.Description { bone, side, zones, stage } = entry.seen
  what = Specimen { species: entry.species, bone, side, zones, stage }
  find_json(label, "{entry.place.square}", entry.place.depth_cm, what)
}

// Runs a scene on a server that has two digs and two species, with a client for each Person.
fn with_notebook(scene: fn([TestClient], edit Notebook)) {
  with_server(() => {
    boss = log_in("boss")
    var book = Notebook {}
    for dig in dig_names {
      expect boss.post("/digs", json.object().put("name", dig).finish()).status() == 201
    }

    for species in species_names {
      expect boss.put("/templates/{species}", wolf_json).status()
        == book.define(:boss, species, samples.wolf())
    }

    scene([member("ann", :volunteer), member("bo", :volunteer), boss], edit book)
  })
}

// Asks for one of a label's versions, or for one just outside them.
fn restore_both(clients: [TestClient], edit book: Notebook, edit rng: Rng) {
  entry = draw_entry(edit rng)
  (client, path) = (clients[Int(entry.author)], "/digs/{entry.dig}/fragments/{entry.label}")
  size = book.history(entry.dig, entry.label).size
  version = if rng.below(8) == 0 { 0 } else { 1 + rng.below(size + 1) }
  reply = client.post("{path}/restore", json.object().put("version", version).finish())
  expect reply.status() == book.restore(entry, version)
  if reply.status() == 200 {
    expect reply.body == client.get("{path}/history").json_at("items.{version - 1}.fragment")
    expect reply.body == client.get(path).body
  }
}

// Makes one find, correction, removal or template edit, on the server and in the notebook. Half the
// time it tries a restore first.
fn change_both(clients: [TestClient], edit book: Notebook, edit rng: Rng) {
  if rng.below(2) == 0 { restore_both(clients, edit book, edit rng) }

  entry = draw_entry(edit rng)
  (client, path) = (clients[Int(entry.author)], "/digs/{entry.dig}/fragments")
  match rng.below(10) {
    0..=3 => {
      reply = client.post(path, entry_json(entry.label, entry))
      expect reply.status() == book.record(entry)
    }
    4..=5 => {
      reply = client.put("{path}/{entry.label.lower_ascii()}", entry_json(none, entry))
      expect reply.status() == book.correct(entry)
    }
    6 => expect client.delete("{path}/{entry.label}").status() == book.remove(entry)
    else => {
      by: notebook.Person = if rng.below(4) == 0 { entry.author } else { :boss }
      template = draw_template(edit rng)
      reply = clients[Int(by)].put("/templates/{entry.species}", json.encode(template))
      expect reply.status() == book.define(by, entry.species, template)
    }
  }
}

// Reads a list in pages of two. Each has to have `revised`, if that's given.
fn paged(client: TestClient, path: Str, revised: List<Text>? = none) -> List<json.Doc> {
  var items = List<json.Doc>(), from = ""
  loop {
    page = client.get("{path}?limit=2&from={from}")
    expect page.int_at("items.size") <= 2
    if revised is some(names) { expect page.json_at("revised") == json.encode(names) }

    for i in 0..page.int_at("items.size") { items.push(json.parse(page.json_at("items.{i}"))) }

    if page.json_at("next") == "null" { return items }
    from = page.text_at("next")
  }
}

// Expects the reply to be the count of just these entries, with evidence that's enough by itself.
// `under` is the path to the count, if it's only part of the reply.
fn expect_count(counted: Reply, entries: [Entry], book: Notebook, under: Str = "") {
  present = species_names.filter(species => entries.any(entry => entry.species == species))
  expect counted.int_at("{under}species.size") == present.size
  var total = 0
  for at, species in present {
    (template, own) = (book.templates[species], entries.filter(entry => entry.species == species))
    animals = notebook.animals_among(template, own, template.ages)
    expect counted.text_at("{under}species.{at}.species") == species
    expect counted.int_at("{under}species.{at}.animals") == animals
    expect counted.int_at("{under}species.{at}.fragment_count") == own.size

    evidence = counted.json_at("{under}species.{at}.evidence")
    listed = own.filter(entry => evidence.contains(json.quote(entry.label)))
    expect notebook.animals_among(template, listed, template.ages) == animals
    total += animals
  }

  expect counted.int_at("{under}animals") == total
    and counted.int_at("{under}fragment_count") == entries.size
}

fn expect_record(shown: json.Node, expected: Entry?) {
  if expected is some(entry) {
    sent = entry_json(entry.label, entry)
    expect shown.json().starts_with(sent.trim_suffix("}") + `,"recorded_by"`)
  } else {
    expect shown.json() == "null"
  }
}

fn expect_histories(client: TestClient, dig: Str, book: Notebook) {
  for label in notebook.labels {
    path = "/digs/{dig}/fragments/{label}/history"
    lines = book.history(dig, label)
    if lines.is_empty() {
      expect client.get(path).status() == 404
      continue
    }

    items = paged(client, path)
    expect items.size == lines.size
    for at, item in items {
      expect item.at("version").int() == at + 1 and item.at("action").text() == lines[at].action
      expect item.at("by_name").text() == lines[at].by.name
      expect_record(item.at("fragment"), lines[at].left)
    }
  }
}

fn expect_report(client: TestClient, path: Str, published: notebook.Published, book: Notebook) {
  entries =
    published.book.entries.filter(entry => published.has(entry)).sorted_by(it => it.label[..])
  expect_count(client.get(path), entries, published.book, under: "count.")
  listed = paged(client, "{path}/fragments")
  expect listed.size == entries.size
  for at, item in listed { expect_record(item.root(), entries[at]) }

  for species in species_names {
    used = client.get("{path}/templates/{species}")
    if entries.any(entry => entry.species == species) {
      expect used.body == json.encode(published.book.templates[species])
    } else {
      expect used.status() == 404
    }
  }

  (labels, revised) = (published.changed_labels(book), published.edited_species(book))
  changes = paged(client, "{path}/changes", revised)
  expect changes.size == labels.size
  for at, label in labels {
    expect changes[at].at("label").text() == label
    expect_record(changes[at].at("then"), published.book.entry(published.dig, label))
    expect_record(changes[at].at("now"), book.entry(published.dig, label))
  }
}

test "finds, corrections, removals, restores and edits go as in a notebook" (seed: u64)
    with scenarios {
  set_time_limit(5m)
  with_notebook((clients, book) => {
    var rng = random.new(seed)
    for _ in 0..40 { change_both(clients, edit book, edit rng) }

    kill_and_restart()
    for _ in 0..40 { change_both(clients, edit book, edit rng) }

    for dig in dig_names {
      expect clients[0].get("/digs/{dig}/fragments").int_at("items.size")
        == book.entries.count(entry => entry.dig == dig)
    }

    boss = log_in("boss")
    for entry in book.entries {
      path = "/digs/{entry.dig}/fragments/{entry.label}"
      expect_record(json.parse(boss.get(path).body).root(), entry)
      expect boss.delete(path).status() == 204
    }

    // With the fragments gone, no name is still held as in use.
    unrelated = `{"ages":["any"],"bones":[{"name":"shell","midline":1,"zones":["rim"]}]}`
    for species in species_names {
      expect boss.put("/templates/{species}", unrelated).status() == 200
    }
  })
}

test "selections and their combinations are listed and counted as in a notebook" (seed: u64)
    with scenarios {
  set_time_limit(5m)
  with_notebook((clients, book) => {
    var rng = random.new(seed)
    for _ in 0..50 { change_both(clients, edit book, edit rng) }

    // The digs use the same names for their selections, and each may combine any before it.
    ann = clients[0]
    for dig in dig_names {
      var saved = Map<Text, List<Place>>()
      for name in ["a", "b", "c", "d"] {
        areas = List.filled_by(1 + rng.below(2), _ => draw_area(edit rng))
        combines = saved.keys().filter(_ => rng.below(3) > 0)
        body = json.encode(SelectionBody { name, areas, combines })
        expect ann.post("/digs/{dig}/selections", body).status() == 201
        saved[name] = areas.flat_map(notebook.places_in) + combines.flat_map(other => saved[other])

        (path, entries) = ("/digs/{dig}/selections/{name}", book.entries_at(dig, saved[name]))
        expect paged(ann, "{path}/fragments").map(item => copy item.at("label").text())
          == entries.map(entry => entry.label).sorted()
        expect_count(ann.get("{path}/count"), entries, book)
        wolves = entries.filter(entry => entry.species == "wolf")
        expect_count(ann.get("{path}/count?species=wolf"), wolves, book)
      }
    }
  })
}

test "histories and reports are as in a notebook, and in copies of it" (seed: u64) with scenarios {
  set_time_limit(5m)
  with_notebook((clients, book) => {
    var rng = random.new(seed), kept = List<(Text, Text, notebook.Published)>()
    (ann, boss) = (clients[0], clients[2])
    for name in ["a", "b", "c", "d"] {
      for _ in 0..20 {
        change_both(clients, edit book, edit rng)
        scenarios.move_clock(1s)
      }

      dig = dig_names[Int(rng.below(4) == 0)]
      areas = List.filled_by(3, _ => draw_area(edit rng))
      species: Text? = species_names.get(rng.below(4))
      selection = json.encode(SelectionBody { name, areas, combines: [] })
      expect ann.post("/digs/{dig}/selections", selection).status() == 201
      reply =
        boss.post("/digs/{dig}/reports", json.encode(ReportBody { name, selection: name, species }))
      places = areas.flat_map(notebook.places_in)
      kept.push(
        (
          "/digs/{dig}/reports/{name}",
          reply.body,
          notebook.Published { book, dig, places, species },
        )
      )
    }

    kill_and_restart()
    for dig in dig_names { expect_histories(ann, dig, book) }
    for (path, body, published) in kept {
      expect ann.get(path).body == body
      expect_report(ann, path, published, book)
    }
  })
}
