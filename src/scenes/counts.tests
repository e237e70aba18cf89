// Counting a selection.
import tasks
import server/scenarios
import ../samples { wolf_json }
import ./den { with_den }
import ./steps {
  count, everywhere, femur, find_json, fused_femur, kill_and_restart, log_in, record, rib, select,
  Specimen, with_pit,
}

test "a count lists the fragments that establish it, for each species" with scenarios {
  with_pit(ann => {
    expect log_in("boss").put("/templates/coyote", wolf_json).status() == 201
    expect select(ann, everywhere).status() == 201
    expect count(ann, "all").body == `{"animals":0,"fragment_count":0,"species":[]}`

    for (label, what) in [
      ("1", fused_femur),
      ("2", rib),
      ("3", Specimen { species: "wolf", bone: "jaw", stage: "milk-teeth" }),
      ("4", fused_femur),
      ("5", Specimen { ..femur, species: "coyote" }),
    ] {
      expect record(ann, find_json(label, what: what)).status() == 201
    }

    counted = count(ann, "all")
    expect counted.int_at("animals") == 4 and counted.int_at("fragment_count") == 5
    expect counted.text_at("species.0.species") == "coyote"
    expect counted.json_at("species.1")
      == `{"species":"wolf","animals":3,"fragment_count":4,"evidence":[`
        + `{"animals":1,"youngest":"pup","oldest":"pup","fragments":["3"]},`
        + `{"animals":2,"youngest":"adult","oldest":"adult",`
        + `"repeated":{"bone":"femur","zone":"head","side":"left","per_body":1},`
        + `"fragments":["1","4"]}]}`

    expect ann.get("/digs/pit/selections/all/count?species=coyote").int_at("animals") == 1
    expect ann.get("/digs/pit/selections/all/count?species=fox").status() == 422
    expect count(ann, "nothing").status() == 404
  })
}

test "combined areas are recounted, and their counts aren't added" with scenarios {
  with_pit(ann => {
    expect record(ann, find_json("1", "A1")).status() == 201
    knee = Specimen { ..femur, zones: ["knee"] }
    expect record(ann, find_json("2", "B1", what: knee)).status() == 201
    expect select(ann, `{"name":"a","areas":[{"from":"A1"}]}`).status() == 201
    expect select(ann, `{"name":"b","areas":[{"from":"B1"}]}`).status() == 201
    both = `{"name":"both","combines":["a","b"],"areas":[{"from":"A1","to":"B1"}]}`
    expect select(ann, both).status() == 201
    expect ["a", "b", "both"].map(name => count(ann, name).int_at("animals")) == [1, 1, 1]

    // Nor is it the larger of them, and it takes in a find that's made after it was saved.
    expect record(ann, find_json("3", "B1")).status() == 201
    expect ["a", "b", "both"].map(name => count(ann, name).int_at("animals")) == [1, 1, 2]

    kill_and_restart()
    expect count(ann, "both").int_at("animals") == 2
  })
}

test "a count leaves out other digs, and follows each correction" with scenarios {
  with_pit(ann => {
    boss = log_in("boss")
    expect boss.post("/digs", `{"name":"pit-2"}`).status() == 201
    expect ann.post("/digs/pit-2/fragments", find_json("1")).status() == 201
    for label in ["1", "2", "3"] { expect record(ann, find_json(label)).status() == 201 }

    expect select(ann, everywhere).status() == 201 and count(ann, "all").int_at("animals") == 3
    expect ann.delete("/digs/pit/fragments/3").status() == 204
    expect count(ann, "all").int_at("animals") == 2

    // Fragments name their zones, so they keep their meaning when a template is put in another
    // order.
    reordered = wolf_json.replace(`"head","shaft"`, `"shaft","head"`)
    expect boss.put("/templates/wolf", reordered).status() == 200
    expect count(ann, "all").text_at("species.0.evidence.0.repeated.zone") == "head"
    two_a_side = wolf_json.replace(`"femur","left":1`, `"femur","left":2`)
    expect boss.put("/templates/wolf", two_a_side).status() == 200
    expect count(ann, "all").int_at("animals") == 1
  })
}

test "a count includes every find that was acknowledged before it, while others arrive"
    with scenarios {
  with_pit(ann => {
    expect select(ann, everywhere).status() == 201
    counts = simulate(only: [], () => tasks.map_index(3, i => {
      expect record(ann, find_json("{i}")).status() == 201
      counted = count(ann, "all")
      expect counted.int_at("animals") == counted.int_at("fragment_count")
      counted.int_at("animals")
    }))

    for i, animals in counts.sorted() { expect i < animals <= 3 }
  })
}

test "a piece that overlaps both a cub's and an adult's isn't counted as a third animal"
    with scenarios {
  with_den(boss => {
    counted = boss.get("/digs/den/selections/all/count")
    expect counted.int_at("animals") == 2 and counted.int_at("fragment_count") == 3
  })
}
