// Saving, combining and listing selections.
import server/scenarios { TestClient }
import ./steps { column, find_json, member, record, select, with_pit }

// Returns the labels of a selection's fragments.
fn labels_in(client: TestClient, selection: Str) -> List<Text> {
  column(client.get("/digs/pit/selections/{selection}/fragments"), "label")
}

test "a selection has the fragments in any of its areas, once each" with scenarios {
  with_pit(ann => {
    for (label, square, depth_cm) in [
      ("1", "A1", 10),
      ("2", "B1", 10),
      ("3", "B1", 90),
      ("4", "D4", 0),
    ] {
      expect record(ann, find_json(label, square, depth_cm)).status() == 201
    }

    expect select(ann, `{"name":"top","areas":[{"from":"A1","to":"C3","max_depth_cm":50}]}`)
        .status()
      == 201
    expect select(ann, `{"name":"shaft","areas":[{"from":"B1"}]}`).status() == 201
    expect select(ann, `{"name":"both","combines":["top","shaft","top"]}`).int_at("areas.size") == 2
    expect labels_in(ann, "top") == ["1", "2"] and labels_in(ann, "shaft") == ["2", "3"]
    expect labels_in(ann, "both") == ["1", "2", "3"]

    expect member("bo", :volunteer).delete("/digs/pit/selections/top").status() == 403
    expect ann.delete("/digs/pit/selections/top").status() == 204
    expect ann.get("/digs/pit/selections/top").status() == 404
    expect ann.get("/digs/pit/selections").int_at("items.size") == 2
    expect labels_in(ann, "both") == ["1", "2", "3"]
  })
}

test "a selection that makes no sense is refused" with scenarios {
  with_pit(ann => {
    good = `{"name":"a","areas":[{"from":"A1"}]}`
    expect select(ann, good).status() == 201 and select(ann, good).status() == 409
    expect ann.post("/digs/cave/selections", good).status() == 404
    expect select(ann, `{"name":"b"}`).text_at("error") == "area_count"
    expect select(ann, `{"name":"b","combines":["c"]}`).text_at("error") == "unknown_selection"
    upside_down = `{"name":"b","areas":[{"from":"A1","min_depth_cm":2,"max_depth_cm":1}]}`
    expect select(ann, upside_down).status() == 400
  })
}

test "a page of large selections ends early, and the next pages have the rest" with scenarios {
  with_pit(ann => {
    areas = List.filled_by(1_000, row => "\{\"from\":\"A{row}\"}").join(",")
    expect select(ann, `{"name":"10","areas":[` + areas + "]}").status() == 201
    for name in 11..30 {
      expect select(ann, "\{\"name\":\"{name}\",\"combines\":[\"10\"]}").status() == 201
    }

    first = ann.get("/digs/pit/selections")
    second = ann.get("/digs/pit/selections?from={first.text_at("next")}")
    names = [first, second].flat_map(page => column(page, "name"))
    expect names == List.filled_by(20, i => "{10 + i}") and second.json_at("next") == "null"
  })
}
