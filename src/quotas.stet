// How much one member may store.
import error
import server/attachments
import server/saved_state { Tx }
import ./state { moderator_role, State }

pub const max_file_bytes = 100_000_000
pub const file_quota = attachments.Options { max_bytes_per_owner: 10_000_000_000 }

const max_uploads = 10_000

// An outing keeps a report after its upload has gone, so reports are counted for life.
const max_reports = 50_000

pub fn check_room_for_upload(state: State, tx: Tx) {
  if state.uploads.count_by(it => it.uploader, tx.user_id) >= max_uploads {
    fail error.forbidden("you have too many uploads", code: "over_quota")
  }
}

// Counts an upload or a reidentification against the member who's making it.
pub fn count_report(edit state: State, tx: Tx) {
  if tx.role >= moderator_role { return }
  made = state.reports_made.get(tx.user_id) else 0
  if made >= max_reports {
    fail error.forbidden("you have made too many reports", code: "over_quota")
  }

  state.reports_made.put(tx.user_id, made + 1)
}
