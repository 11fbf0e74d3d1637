// These tests break each rule in `State.rules` on purpose. The routes never do, so nothing else
// would notice if a rule were weakened or removed.
import ./samples { sample_cluster }

// Returns whether the rules let a member make this edit, starting from a State with one cluster.
fn is_allowed(user_id: Str, role: Int, make_edit: fn(edit State)) -> Bool {
  var before = State {}
  before.clusters.put("aspen", sample_cluster())
  var after = copy before, tx = saved_state.fake_tx(user_id, Moment.epoch(), role)
  make_edit(edit after)
  saved_state.run_rules(before, after, edit tx)
  tx.broken_rule is none
}

test "only staff can change a cluster" {
  expect is_allowed("sam", staff_role, state => state.clusters.put("birch", sample_cluster()))
  expect is_allowed("sam", staff_role, state => state.clusters.remove("aspen"))
  expect not is_allowed("ann", 0, state => state.clusters.put("birch", sample_cluster()))
  expect not is_allowed("ann", 0, state => state.clusters.remove("aspen"))
}
