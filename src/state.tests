// These tests break each rule in `State.rules` on purpose. The routes never do, so nothing else
// would notice if a rule were weakened or removed.
import random
import ./notebook
import ./samples

pub fn fragment_of(species: Name, bone: Name, recorded_by: Str = "ann") -> Fragment {
  Fragment {
    species,
    square: Square { column: 1, row: 1 },
    depth_cm: 0,
    seen: Description { bone },
    recorded_by,
    recorded_at: Moment.epoch(),
  }
}

pub fn at_depth(depth_cm: Depth) -> Fragment {
  Fragment { ..fragment_of("wolf", "femur"), depth_cm }
}

fn anns_selection() -> Selection {
  areas: Areas = [Area { from: Square { column: 1, row: 1 } }]
  Selection { areas, saved_by: "ann", saved_at: Moment.epoch() }
}

// Returns a state that has the dig "pit" and one template.
pub fn with_template(species: Str, take template: Template) -> State {
  var state = State {}
  state.templates.put(species, template)
  state.digs.put("pit", Dig { opened_at: Moment.epoch() })
  state
}

// Returns a state that has this fragment under each key, as the program stored it before it kept
// any history.
pub fn from_before_history(keys: [(Text, Text)], fragment: Fragment) -> State {
  var state = with_template("wolf", samples.wolf())
  for key in keys {
    state.fragments.put(key, fragment)
    state.count_uses(fragment, 1)
  }

  state
}

// Sets the fragment that has this label in "pit", at the time that `is_allowed` gives a change.
fn State.set(edit self, label: Str, fragment: Fragment?, by: Str = "ann") {
  @set_fragment(("pit", label), fragment, by, Moment.epoch())
}

fn report_at(revision: Int) -> KeptReport {
  KeptReport {
    selection: "a1",
    areas: anns_selection().areas,
    species: none,
    revision,
    animals: 1,
    kept_by: "cy",
    kept_at: Moment.epoch(),
  }
}

fn State.keep(edit self, name: Str, revision: Int = 1) {
  @reports.put(("pit", name), report_at(revision))
  @report_counts.put(("pit", name), "\{}")
}

// Returns whether the rules let this member make this edit, when Ann has recorded one wolf's femur
// and there's a report of it.
fn is_allowed(user_id: Str, role: Role, make_edit: fn(edit State)) -> Bool {
  var before = with_template("wolf", samples.wolf())
  before.set("1", fragment_of("wolf", "femur"))
  before.selections.put(("pit", "a1"), anns_selection())
  before.keep("first")
  is_allowed_from(before, user_id, role, make_edit)
}

fn is_allowed_from(before: State, user_id: Str, role: Role, make_edit: fn(edit State)) -> Bool {
  var after = copy before, tx = saved_state.fake_tx(user_id, Moment.epoch(), role.rank)
  make_edit(edit after)
  saved_state.run_rules(before, after, edit tx)
  tx.broken_rule is none
}

test "only a curator changes a template" {
  expect is_allowed("cy", :curator, state => state.templates.put("fox", samples.wolf()))
  expect not is_allowed("ann", :volunteer, state => state.templates.put("fox", samples.wolf()))
}

test "only a curator opens a dig, and it's never removed" {
  dig = Dig { opened_at: Moment.epoch() }
  expect is_allowed("cy", :curator, state => state.digs.put("cave", dig))
  expect not is_allowed("ann", :volunteer, state => state.digs.put("cave", dig))
  expect not is_allowed("cy", :curator, state => state.digs.remove("pit"))
}

fn may_record(dig: Str, fragment: Fragment) -> Bool {
  is_allowed(
    "ann",
    :volunteer,
    state => state.set_fragment((dig, "2"), fragment, "ann", Moment.epoch()),
  )
}

test "a fragment is in a dig, and fits its template" {
  expect may_record("pit", fragment_of("wolf", "jaw"))
  expect not may_record("cave", fragment_of("wolf", "jaw"))
  expect not may_record("pit", fragment_of("fox", "jaw"))
  expect not may_record("pit", fragment_of("wolf", "antler"))
}

fn may_edit_bones(make_edit: fn(edit List<skeleton.Bone>)) -> Bool {
  Template { ages, bones } = samples.wolf()
  var edited = bones
  make_edit(edit edited)
  is_allowed("cy", :curator, state => state.set_template("wolf", Template { ages, bones: edited }))
}

test "a template keeps what its fragments name" {
  expect may_edit_bones(bones => _ = bones.remove(1))
  expect may_edit_bones(bones => bones.reverse())
  expect not may_edit_bones(bones => _ = bones.remove(0))
  expect not is_allowed("cy", :curator, state => state.templates.remove("wolf"))
}

// Returns the wolf's template with only its first bones.
pub fn wolf_with(bone_count: Int) -> Template {
  Template { ages: samples.wolf().ages, bones: samples.wolf().bones[..bone_count] }
}

// Returns whether Cy may edit the wolf's template, and leave these rows among the past ones.
fn may_leave_templates(rewrite: fn(edit store.Table<(Text, Int), Template>)) -> Bool {
  is_allowed("cy", :curator, state => {
    state.set_template("wolf", wolf_with(1))
    rewrite(edit state.past_templates)
  })
}

test "a template that's replaced is kept, as it was" {
  expect may_leave_templates(past => past.put(("wolf", 2), samples.wolf()))
  expect not may_leave_templates(past => past.remove(("wolf", 2)))
  expect not may_leave_templates(past => past.put(("wolf", 2), wolf_with(2)))
  expect not may_leave_templates(past => past.put(("wolf", 1), samples.wolf()))
  expect not may_leave_templates(past => past.put(("fox", 2), samples.wolf()))
}

test "only its author or a curator changes a fragment" {
  for (id, role, allowed) in [
    ("ann", Role.volunteer, true),
    ("cy", Role.curator, true),
    ("bo", Role.volunteer, false),
    ("ann", Role.pending, false),
  ] {
    anns = fragment_of("wolf", "jaw")
    expect is_allowed(id, role, state => state.set("1", none, id)) == allowed
    expect is_allowed(id, role, state => state.set("1", anns, id)) == allowed
    expect is_allowed(id, role, state => state.set("2", anns, id)) == allowed
  }
}

test "a fragment keeps its author and time until it's removed" {
  jaw = fragment_of("wolf", "jaw")
  for (corrected, allowed) in [
    (jaw, true),
    (Fragment { ..jaw, recorded_by: "cy" }, false),
    (Fragment { ..jaw, recorded_at: Moment.epoch() + 1s }, false),
  ] {
    expect is_allowed("cy", :curator, state => state.set("1", corrected, "cy")) == allowed
  }
}

// Returns whether this member may leave `record` as a restore of that revision. Ann's femur was
// revision 1 and was removed, and Bo then used its label for a jaw, in revision 3. If the label
// `is_free`, that was removed too.
fn may_restore(
  user_id: Str,
  role: Role,
  record: Fragment?,
  revision: Int,
  label: Str = "1",
  is_free: Bool = true,
) -> Bool {
  var before = with_template("wolf", samples.wolf())
  before.set("1", fragment_of("wolf", "femur"))
  before.set("1", none)
  before.set("1", fragment_of("wolf", "jaw", "bo"), "bo")
  if is_free { before.set("1", none, "bo") }

  is_allowed_from(before, user_id, role, state => {
    state.set_fragment(("pit", label), record, user_id, Moment.epoch(), restored_from: revision)
  })
}

test "a restore puts back a record that its label had" {
  femur = fragment_of("wolf", "femur")
  expect may_restore("cy", :curator, femur, 1)
  for revision in [0, 2, 3] { expect not may_restore("cy", :curator, femur, revision) }

  expect not may_restore("cy", :curator, femur, 1, label: "2")
  expect not may_restore("cy", :curator, Fragment { ..femur, depth_cm: 1 }, 1)
  expect not may_restore("cy", :curator, Fragment { ..femur, recorded_by: "cy" }, 1)
  expect not may_restore("cy", :curator, none, 2, is_free: false)
  expect not may_restore("cy", :curator, fragment_of("wolf", "jaw", "bo"), 4, is_free: false)
}

test "a volunteer restores only their own record, and nobody restores over another find" {
  femur = fragment_of("wolf", "femur")
  expect may_restore("bo", :volunteer, fragment_of("wolf", "jaw", "bo"), 3, is_free: false)
  expect may_restore("ann", :volunteer, femur, 1) and not may_restore("bo", :volunteer, femur, 1)
  for (id, role) in [("ann", Role.volunteer), ("bo", Role.volunteer), ("cy", Role.curator)] {
    expect not may_restore(id, role, femur, 1, is_free: false)
  }
}

test "a change to a fragment is in its history" {
  jaw = fragment_of("wolf", "jaw")
  expect not is_allowed("ann", :volunteer, state => state.fragments.put(("pit", "1"), jaw))
  expect not is_allowed("ann", :volunteer, state => state.fragments.put(("pit", "2"), jaw))
  expect not is_allowed("ann", :volunteer, state => state.fragments.remove(("pit", "1")))
}

// Returns whether Cy may correct Ann's femur, and leave these rows in the history.
fn may_leave_history(rewrite: fn(edit store.Table<(Text, Text, Int), Change>)) -> Bool {
  is_allowed("cy", :curator, state => {
    state.set("1", fragment_of("wolf", "jaw"), "cy")
    rewrite(edit state.history)
  })
}

test "history only grows, by what this change did" {
  honest = Change { by: "cy", at: Moment.epoch(), replaced: fragment_of("wolf", "femur") }
  expect may_leave_history(history => history.put(("pit", "1", 2), honest))
  for (label, number, change) in [
    ("1", 1, honest),
    ("1", 0, honest),
    ("1", 3, honest),
    ("1", 2, Change { ..honest, by: "ann" }),
    ("1", 2, Change { ..honest, at: Moment.epoch() + 1s }),
    ("1", 2, Change { ..honest, replaced: none }),
    ("2", 2, Change { ..honest, replaced: none }),
  ] {
    expect not may_leave_history(history => history.put(("pit", label, number), change))
  }

  expect not may_leave_history(history => history.remove(("pit", "1", 1)))
  expect not is_allowed("cy", :curator, state => state.revision -= 1)
}

test "only its author or a curator changes a selection" {
  expect is_allowed("ann", :volunteer, state => state.selections.remove(("pit", "a1")))
  expect is_allowed("cy", :curator, state => state.selections.remove(("pit", "a1")))
  expect not is_allowed("bo", :volunteer, state => state.selections.remove(("pit", "a1")))
  expect not is_allowed(
    "bo",
    :volunteer,
    state => state.selections.put(("pit", "b"), anns_selection()),
  )
}

fn may_save_selections(count: Int) -> Bool {
  is_allowed("ann", :volunteer, state => {
    for i in 0..count { state.selections.put(("pit", "{i}"), anns_selection()) }
  })
}

test "a dig has at most 10,000 selections" {
  expect may_save_selections(9_999) and not may_save_selections(10_000)
}

test "only a curator keeps a report, and it never changes" {
  expect is_allowed("cy", :curator, state => state.keep("second"))
  expect not is_allowed("ann", :volunteer, state => state.keep("second"))
  expect not is_allowed("cy", :curator, state => state.keep("first", revision: 0))
  expect not is_allowed("cy", :curator, state => state.reports.remove(("pit", "first")))
  expect not is_allowed("cy", :curator, state => state.report_counts.remove(("pit", "first")))
  expect not is_allowed("cy", :curator, state => state.report_counts.put(("pit", "first"), "[]"))
  expect not is_allowed("cy", :curator, state => state.reports.put(("pit", "second"), report_at(1)))
  expect not is_allowed("cy", :curator, state => state.report_counts.put(("pit", "second"), "[]"))
}

test "a report is of a revision that has been reached" {
  expect is_allowed("cy", :curator, state => state.keep("second", revision: 0))
  expect not is_allowed("cy", :curator, state => state.keep("second", revision: 2))
}

fn may_keep_reports(count: Int) -> Bool {
  is_allowed("cy", :curator, state => {
    for i in 0..count { state.keep("{i}") }
  })
}

test "a dig has at most 1,000 reports" {
  expect may_keep_reports(999) and not may_keep_reports(1_000)
}

test "the tally agrees with a recount after each find, correction and removal" (seed: u64) {
  var rng = random.new(seed), state = State {}
  for _ in 0..30 {
    entry = notebook.draw_entry(edit rng)
    fragment = Fragment { ..fragment_of(entry.species, entry.seen.bone), seen: entry.seen }
    state.set_fragment(
      (entry.dig, entry.label),
      if rng.below(3) == 0 { none } else { fragment },
      "ann",
      Moment.epoch(),
    )

    var recount = Map<(Text, Term), Int>()
    for stored in state.fragments.all().values() {
      for term in pieces.terms_used(stored.seen) { recount.increment((stored.species, term)) }
    }

    expect state.uses.all().to_map() == recount
  }
}
