// The stored data, and the rules that every change to it follows.
import server/private_rows { Private }
import server/saved_state { Tx }
import server/store
import ./cluster { Cluster, Name }
import ./study { Study }

// A higher role includes the lower ones. An admin is support staff who can appoint others.
pub const researcher_role = 0
pub const staff_role = 1
pub const admin_role = 2

pub type Title = Text
  where not it.is_blank() and it.char_count() <= 200, "must be 1 to 200 characters"

pub data SavedStudy { title: Title, cluster_name: Name, opened_at: Moment, study: Study }

const max_studies = 1000

pub type State {
  pub clusters: store.Table<Text, Cluster> = store.Table(),                     // by name
  pub studies: store.Table<(Text, Text), Private<SavedStudy>> = store.Table(),  // by owner and id
}

pub State is store.Tables

pub const database = saved_state.Database<State>.new()

// Deletes a removed member's rows. The library calls it as that member.
pub fn State.remove_member(edit self, edit tx: Tx, _member_id: Str) {
  State { clusters: _, studies: _ } = self  // A new table won't compile until it's listed here.
  _ = @studies.remove_range(:under(tx.user_id))
}

pub State is saved_state.Stored {
  keeps_members = true

  fn rules(before: State, after: State, edit tx: Tx) {
    State { clusters, studies } = after  // A new table won't compile until it's listed here.

    only_staff = clusters.all_changes(before.clusters, (_, _, _) => tx.role >= staff_role)
    kept_only_staff = tx.keeps_rule("only staff can change a cluster", only_staff)
    proved require kept_only_staff

    only_own = studies.all_changes(before.studies, ((owner, _), _, _) => owner == tx.user_id)
      and studies.all_new_values(before.studies, row => row.owner, owner => owner == tx.user_id)
    kept_only_own = tx.keeps_rule("a researcher can change only her own studies", only_own)
    proved require kept_only_own

    // This would stop a route that saved a stale copy of a study over a newer one.
    results_stay = studies.all_changes(before.studies, (_, old_row, new_row) => {
      (some(was), some(now)) = (old_row, new_row) else return true
      reader = private_rows.read_as(was.owner)
      was.read(reader) is some(earlier)
        and now.read(reader) is some(later)
        and later.study.continues(earlier.study)
    })

    kept_results =
      tx.keeps_rule("a study keeps its limits, its problem and its results", results_stay)
    proved require kept_results

    count = studies.count_under(tx.user_id)
    tx.guard_rule(
      "a researcher has at most 1,000 studies",
      count <= max_studies or count <= before.studies.count_under(tx.user_id),
      message: "You have too many studies. Delete one first.",
    )
  }
}
