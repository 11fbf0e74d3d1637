// Who may see a study: only the researcher who opened it. Handlers look inside studies through
// these functions alone.
import error
import server/http
import server/private_rows { Private, Reader }
import server/saved_state { Tx }
import ./state { SavedStudy, State }

pub check Viewer { reader: Reader }

pub fn viewer_for(caller: http.SignedIn<Text>) -> Viewer {
  claim result.reader.owner == caller.id

  Viewer { reader: private_rows.read_as(caller.id) }
}

// Who a change is for. Use this inside a change, so that a proof of the rules knows it too.
pub fn writer_for(tx: Tx) -> Viewer {
  claim result.reader.owner == tx.user_id

  Viewer { reader: private_rows.read_as(tx.user_id) }
}

pub fn Viewer.id(self) -> Str { @reader.owner }

// The key of one of the viewer's studies.
pub fn Viewer.key(self, study_id: Str) -> (Text, Text) { (@id(), study_id) }

pub fn read_study(viewer: Viewer, stored: Private<SavedStudy>) -> SavedStudy? {
  claim if result is not none { stored.owner == viewer.reader.owner }

  stored.read(viewer.reader)
}

// Someone else's study gets 404, as if it didn't exist.
pub fn study(state: State, viewer: Viewer, id: Str) -> SavedStudy {
  stored = error.found(state.studies.get(viewer.key(id)))
  error.found(read_study(viewer, stored))
}
