// The stored data, and the rules that every change to it follows.
import server/saved_state { Tx }
import server/store
import ./cluster { Cluster }

// A higher role includes the lower ones. An admin is support staff who can appoint others.
pub const researcher_role = 0
pub const staff_role = 1
pub const admin_role = 2

pub type State {
  pub clusters: store.Table<Text, Cluster> = store.Table(),  // by name
}

pub State is store.Tables

pub const database = saved_state.Database<State>.new()

// Deletes a removed member's rows. The library calls it as that member.
pub fn State.remove_member(edit self, edit _tx: Tx, _member_id: Str) {
  State { clusters: _ } = self  // A new table won't compile until it's listed here.
}

pub State is saved_state.Stored {
  keeps_members = true

  fn rules(before: State, after: State, edit tx: Tx) {
    State { clusters } = after  // A new table won't compile until it's listed here.

    only_staff = clusters.all_changes(before.clusters, (_, _, _) => tx.role >= staff_role)
    tx.guard_rule("only staff can change a cluster", only_staff)
  }
}
