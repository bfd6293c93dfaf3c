// Who may make a change. Nothing here can reach an upload's point or its file.
import error
import server/saved_state { Tx }
import ./access { Asker, Upload }
import ./state { moderator_role, State }

// Returns the upload, if the change is for someone who may edit or delete it.
pub fn upload_to_change(state: State, tx: Tx, id: Str) -> Upload {
  claim succeeds
    == (state.uploads.row(id) is some(stored)
      and (tx.role >= moderator_role or tx.user_id == stored.uploader))
  claim if succeeds { state.uploads.row(id) == result }

  asker = Asker.of_change(tx)
  upload = access.visible_upload(state, asker, id)
  if not asker.is_trusted_with(upload) {
    fail error.forbidden("only its uploader or a moderator can change an upload")
  }

  upload
}

// Returns the upload, if the change is for its uploader. Not even a moderator swaps another's file.
pub fn upload_to_swap(state: State, tx: Tx, id: Str) -> Upload {
  claim succeeds == (state.uploads.row(id) is some(stored) and tx.user_id == stored.uploader)
  claim if succeeds { state.uploads.row(id) == result }

  asker = Asker.of_change(tx)
  upload = access.visible_upload(state, asker, id)
  if not asker.is_uploader_of(upload) {
    fail error.forbidden("only its uploader can swap an upload's file")
  }

  upload
}

// A staff route has already turned members away, but `State.rules` goes by the change's own role.
// So begin the change with this, and the rules can be proved of it.
pub fn check_moderator(tx: Tx) {
  claim succeeds == (tx.role >= moderator_role)

  if tx.role < moderator_role { fail error.forbidden() }
}
