// These tests break each rule in `State.rules` on purpose. The routes never do, so nothing else
// would notice if a rule were weakened or removed.
import ./samples

// Returns whether the rules let this member make this edit.
fn is_allowed(user_id: Str, role: Role, make_edit: fn(edit State)) -> Bool {
  var before = State {}
  before.templates.put("wolf", samples.wolf())
  before.digs.put("pit", Dig { opened_at: Moment.epoch() })
  var after = copy before, tx = saved_state.fake_tx(user_id, Moment.epoch(), role.rank)
  make_edit(edit after)
  saved_state.run_rules(before, after, edit tx)
  tx.broken_rule is none
}

test "only a curator changes a template" {
  expect is_allowed("cy", :curator, state => state.templates.put("fox", samples.wolf()))
  expect not is_allowed("ann", :volunteer, state => state.templates.put("fox", samples.wolf()))
}

test "only a curator opens a dig, and it's never removed" {
  dig = Dig { opened_at: Moment.epoch() }
  expect is_allowed("cy", :curator, state => state.digs.put("cave", dig))
  expect not is_allowed("ann", :volunteer, state => state.digs.put("cave", dig))
  expect not is_allowed("cy", :curator, state => state.digs.remove("pit"))
}
