// Proves that asking for a study tells nobody about anyone else's. Nothing calls this code.
import error
import server/private_rows { Private }
import ./access { Viewer }
import ./state { SavedStudy, State }

type Lookup = found(SavedStudy) | refused(error.Error)

// Every route with a study's id in its path begins with this call.
fn look_up(state: State, viewer: Viewer, id: Str) -> Lookup {
  :found(access.study(state, viewer, id) catch refusal { return :refused(refusal) })
}

// Whether someone else has a study, and what's in it, makes no difference to what a viewer finds
// under any id, or to how she's refused.
pub fn hides_other_studies(
  edit state: State,
  viewer: Viewer,
  asked_id: Str,
  key: (Text, Text),
  row: Private<SavedStudy>?,
) -> ProofOnly<Bool> fails nothing {
  claim result

  if key.0 == viewer.id() { return proof_only(true) }
  before = look_up(state, viewer, asked_id)
  if row is some(study) { state.studies.put(key, study) } else { state.studies.remove(key) }
  after = look_up(state, viewer, asked_id)
  proof_only(identical(before, after))
}
