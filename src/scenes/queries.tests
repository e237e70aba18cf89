// The names and values that a query may have.
import random { Rng }
import server/scenarios { anonymous, Reply }
import ./den { with_den }
import ./north { north_count, set_up_north }
import ./steps { column, everywhere, find_json, keep, lists, log_in, record, select, with_pit }

// Returns whether the reply is a 400 whose message begins by naming this part of the query.
fn refuses_name(reply: Reply, name: Str) -> Bool {
  reply.status() == 400 and reply.text_at("message").starts_with("{name}: ")
}

// Returns up to three names, each of which some route takes or nearly takes.
fn draw_names(edit rng: Rng) -> List<Text> {
  var names = List<Text>()
  for name in ["species", "limit", "from"] {
    match rng.below(9) {
      0..=2 => names.push(name)
      3 => names.push(name.upper_ascii())
      4 => names.push(name[..1 + rng.below(name.size - 1)])
      5 => names.push(name + ["s", "[]", " ", ".x", "é"][rng.below(5)])
      else => {}
    }
  }

  rng.shuffle(edit names)
  names
}

// Returns a query with these names, some of which have an escape that they don't need. A name has a
// good value if it's `known`, and otherwise may have an empty one, or none.
fn draw_query(edit rng: Rng, names: [Text], known: [Text]) -> Text {
  var parts = List<Text>()
  for name in names {
    var part = name.percent_encode()
    if rng.below(4) == 0 { part = "%{Int(name[0]).hex(2)}{part[1..]}" }

    good = if name == "species" { "=wolf" } else { "=1" }
    parts.push(part + if known.has(name) { good } else { [good, "=", ""][rng.below(3)] })
  }

  parts.join("&")
}

test "a mistyped or misplaced filter is refused, and not ignored" with scenarios {
  with_pit(_ => {
    (boss, north) = (log_in("boss"), "/digs/pit/selections/north/count")
    _ = set_up_north(boss)
    expect refuses_name(boss.get("{north}?specie=dire-wolf"), "specie")
    expect refuses_name(boss.get("{north}?species="), "species")
    expect refuses_name(boss.get("{north}?species=dire-wolf&max_depth_cm=130"), "max_depth_cm")
    expect boss.get("{north}?species=dire-wolf").body == north_count

    expect refuses_name(boss.get("/digs/pit/fragments?species=dire-wolf"), "species")
    expect column(boss.get("/digs/pit/fragments?from=&limit=2"), "label") == ["HC-1", "HC-2"]

    asked = `{"name":"season-1","selection":"north"}`
    expect refuses_name(boss.post("/digs/pit/reports?species=dire-wolf", asked), "species")
    expect boss.get("/digs/pit/reports").json_at("items") == "[]"
  })
}

test "a count, a list or a new report accepts a query just if it takes every name" (seed: u64)
    with scenarios {
  set_time_limit(5m)
  with_pit(ann => {
    var rng = random.new(seed)
    var routes = lists("pit", "1", "a").map(path => (path, Set<Text>.of(["limit", "from"])))
    routes.push(("/digs/pit/selections/all/count", Set<Text>.of(["species"])))
    boss = log_in("boss")
    expect select(ann, everywhere).status() == 201 and record(ann, find_json("1")).status() == 201
    expect keep(boss, "a").status() == 201

    for (path, known) in routes {
      names = draw_names(edit rng)
      reply = boss.get("{path}?{draw_query(edit rng, names, known.keys())}")
      if names.first_where(name => not known.has(name)) is some(unknown) {
        expect refuses_name(reply, unknown)
      } else {
        expect reply.status() == 200
      }
    }

    sent = draw_names(edit rng)
    asked = `{"name":"b","selection":"all"}`
    kept = boss.post("/digs/pit/reports?{draw_query(edit rng, sent, [])}", asked)
    expect if sent.is_empty() { kept.status() == 201 } else { refuses_name(kept, sent[0]) }
    expect (boss.get("/digs/pit/reports/b").status() == 200) == sent.is_empty()
  })
}

test "a limit is 1 to 1,000, a strange cursor is the first page, and a count takes one species"
    with scenarios {
  with_den(boss => {
    for limit in ["0", "1001", ""] {
      expect boss.get("/digs/den/fragments?limit={limit}").status() == 400
    }

    for query in ["limit=1000", "from=zzz"] {
      page = boss.get("/digs/den/fragments?{query}")
      expect column(page, "label") == ["F-1", "F-2", "F-3"] and page.json_at("next") == "null"
    }

    expect boss.get("/digs/den/selections/all/count?species=fox&species=cat").status() == 400
  })
}

test "a query is checked after its caller, and before its dig" with scenarios {
  with_den(boss => {
    expect boss.get("/digs/cave/fragments").status() == 404
    refused = boss.get("/digs/cave/fragments?x=1&y=2")
    expect refused.status() == 400 and refused.text_at("field") == "x"
    expect anonymous().get("/digs/cave/fragments?x=1&y=2").status() == 401
  })
}

test "reading a report ignores its query" with scenarios {
  with_den(boss => {
    kept = boss.post("/digs/den/reports", `{"name":"one","selection":"all"}`)
    expect kept.status() == 201 and boss.get("/digs/den/reports/one?species=cat").body == kept.body
  })
}
