// The routes by which a moderator confirms that a file has no location in it, or withdraws that.
import error
import server/http { Request, Response, Staff }
import server/saved_state { Tx }
import server/verbs { Verbs }
import ./permissions
import ./state { database, moderator_role, State }

pub fn add_routes(edit router: http.Router<Text>) {
  router.write("PUT /uploads/:id/confirmation", create)
  router.write("DELETE /uploads/:id/confirmation", withdraw)
}

fn create(caller: Staff<Text>, request: Request, id: Str) -> Response {
  named = sole_etag(request.header_bytes("if-match") else [])
  database.write(request, caller, (state, tx) => {
    save_confirmation(edit state, tx, id, named)
    http.empty(204)
  })
}

// Returns none unless the header is a list of exactly one ETag. A comma between quotes is a part of
// an ETag, and HTTP ignores a list's empty items.
fn sole_etag(if_match: [u8]) -> List<u8>? {
  etag = if_match.trim_chars(list_gaps)
  quoted = etag.strip_prefix("W/") else etag
  tag = try (try quoted.strip_prefix("\"")).strip_suffix("\"")
  if tag.has('"') { none } else { copy etag }
}

const list_gaps = ascii_set(", \t")

fn save_confirmation(edit state: State, tx: Tx, id: Str, named: List<u8>?) {
  claim succeeds
    == (tx.role >= moderator_role
      and (old state).uploads.row(id) is some(stored)
      and named is some(etag)
      and stored.has_etag(etag))
  claim if fails { identical(state, old state) }

  // The file that was named is confirmed, and nothing else changes.
  claim if succeeds {
    (old state).uploads.row(id) is some(was)
      and state.uploads.row(id) is some(now)
      and now.is_confirmed_from(was, tx.user_id)
  }

  claim identical(state, State { ..old state, uploads: state.uploads })
  claim state.uploads.differs_only_at((old state).uploads, id)

  permissions.check_moderator(tx)
  var upload = error.found(state.uploads.get(id))
  etag = named else fail error.new(
    428,
    "send the ETag of the file that you checked, in If-Match",
    code: "file_not_named",
  )

  if not upload.has_etag(etag) {
    fail error.new(412, "that isn't the upload's file, so download it again", code: "file_changed")
  }

  upload.confirmed_by = tx.user_id
  state.uploads.put(id, upload)
}

fn withdraw(caller: Staff<Text>, request: Request, id: Str) -> Response {
  database.write(request, caller, (state, tx) => {
    permissions.check_moderator(tx)
    var upload = error.found(state.uploads.get(id))
    upload.confirmed_by = none
    state.uploads.put(id, upload)
    http.empty(204)
  })
}
