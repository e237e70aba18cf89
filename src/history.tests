import ./state { at_depth }

fn summary(page: Page<Entry>) -> List<(Int, Action, Text, Int?)> {
  page.items.map(entry => (entry.version, entry.action, entry.by, entry.fragment?.depth_cm))
}

test "a fragment from before history was kept starts with one entry, as it then stood" {
  key: (Text, Text) = ("pit", "HC-1")
  var stored = state.from_before_history([key], at_depth(20))
  expect summary(entries(stored, key, Wanted {})) == [(1, :recorded, "ann", 20)]

  stored.set_fragment(key, at_depth(30), "cy", Moment.epoch() + 1h)
  stored.set_fragment(key, none, "bo", Moment.epoch() + 2h)
  whole = entries(stored, key, Wanted {})
  expect summary(whole)
    == [(1, :recorded, "ann", 20), (2, :corrected, "cy", 30), (3, :removed, "bo", none)]
  expect whole.items.map(entry => entry.at - Moment.epoch()) == [0s, 1h, 2h]

  var from = ""
  for entry in whole.items {
    page = entries(stored, key, Wanted { from, limit: 1 })
    expect page.items == [entry] and (page.next is none) == (entry.version == 3)
    from = page.next else ""
  }
}

test "a cursor that isn't this history's gets the first page" {
  key: (Text, Text) = ("pit", "HC-1")
  stored = state.from_before_history([key], at_depth(20))
  for from in ["7", "junk", "pit_HC-2_7", "pit_HC-1_", "pit_HC-1_x"] {
    expect entries(stored, key, Wanted { from }).items.size == 1
  }
}
