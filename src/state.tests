// These tests break each rule in `State.rules` on purpose. The routes never do, so nothing else
// would notice if a rule were weakened or removed.
import ./trial { Outcome, Stop }
import ./samples { sample_cluster, sample_problem }

// Returns whether the rules let a member make this edit, starting from a State with one cluster
// and one study of Ann's.
fn is_allowed(user_id: Str, role: Int, make_edit: fn(edit State)) -> Bool {
  var before = State {}
  before.clusters.put("aspen", sample_cluster())
  add_study(edit before, "ann", 0)
  var after = copy before, tx = saved_state.fake_tx(user_id, Moment.epoch(), role)
  make_edit(edit after)
  saved_state.run_rules(before, after, edit tx)
  tx.broken_rule is none
}

fn saved_study(
  outcomes: [Outcome] = [:timed_out],
  cluster: Cluster = sample_cluster(),
) -> SavedStudy {
  var study = Study(cluster, sample_problem(1000))
  for at, outcome in outcomes {
    study.report(at + 1, outcome) catch _ { panic("the trial is waiting") }
  }

  SavedStudy { title: "Ocean", cluster_name: "aspen", opened_at: Moment.epoch(), study }
}

fn add_study(edit state: State, owner: Str, number: Int) {
  state.studies.put((owner, "{number}"), Private(owner, saved_study()))
}

test "only staff can change a cluster" {
  expect is_allowed("sam", staff_role, state => state.clusters.put("birch", sample_cluster()))
  expect is_allowed("sam", staff_role, state => state.clusters.remove("aspen"))
  expect not is_allowed("ann", 0, state => state.clusters.put("birch", sample_cluster()))
  expect not is_allowed("ann", 0, state => state.clusters.remove("aspen"))
}

test "a researcher can change only her own studies" {
  expect is_allowed("ann", 0, state => state.studies.remove(("ann", "0")))
  expect not is_allowed("bo", each(0, admin_role), state => state.studies.remove(("ann", "0")))
  expect not is_allowed("bo", 0, state => add_study(edit state, "ann", 1))
  expect not is_allowed(
    "bo",
    0,
    state => state.studies.put(("bo", "1"), Private("ann", saved_study())),
  )
}

fn may_replace_study(saved: SavedStudy) -> Bool {
  is_allowed("ann", 0, state => state.studies.put(("ann", "0"), Private("ann", saved)))
}

test "a study keeps its limits and its results" {
  expect may_replace_study(saved_study([:timed_out, :timed_out]))
  expect not may_replace_study(saved_study([]))
  expect not may_replace_study(saved_study([:crashed(Stop { seconds: 0 })]))
  expect not may_replace_study(saved_study(cluster: Cluster {
    ..sample_cluster(),
    trial_budget: 9000,
  }))
}

test "a study that has ended stays as it is" {
  var ended = saved_study()
  ended.study.finish()
  expect may_replace_study(ended)
  expect ended.study.continues(ended.study)
  expect not saved_study().study.continues(ended.study)
  expect not saved_study([:timed_out, :timed_out]).study.continues(ended.study)
}

test "a researcher has at most 1,000 studies" {
  expect is_allowed("ann", 0, state => for i in 1..1000 { add_study(edit state, "ann", i) })
  expect not is_allowed("ann", 0, state => for i in 1..1001 { add_study(edit state, "ann", i) })
}

test "a removed member's studies are deleted, and nobody else's are" {
  var state = State {}, tx = saved_state.fake_tx("ann", Moment.epoch())
  for owner in ["ann", "bo"] { add_study(edit state, owner, 0) }
  state.remove_member(edit tx, "ann")
  expect state.studies.size() == 1 and state.studies.has(("bo", "0"))
}
