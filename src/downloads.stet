// The routes for downloading a file, and for a moderator's confirmation that it has no location in
// it.
import error
import server/http { Request, Response, SignedIn, Staff }
import server/saved_state { Tx }
import server/verbs { Verbs }
import ./access { Attachment, Fingerprint }
import ./inspections { Inspections }
import ./sending
import ./state { database, moderator_role, State }

pub fn add_routes(edit router: http.Router<Text>) {
  router.stream("GET /uploads/:id/file", download)
  router.write("PUT /uploads/:id/confirmation", confirm)
  router.write("DELETE /uploads/:id/confirmation", withdraw)
}

fn download(caller: SignedIn<Text>, edit out: http.Stream, request: Request, id: Str) {
  loop {
    attachment = database.read(request, state => attachment_for(state, caller, id))
    if caller.role >= moderator_role and request.method == "GET" {
      Inspections.begin(caller.id, id, attachment.fingerprint())
    }

    sending.send(request, attachment, id, edit out) catch e {
      // A swap may delete the file before it's opened. Then start again, with the new one.
      if out.status() != 0 { fail e }
      if database.read(request, state => attachment_for(state, caller, id)) == attachment { fail e }
      continue
    }

    return
  }
}

// privacy.stet's proof is about this, so put any new logic here and not in the handler.
pub fn attachment_for(state: State, caller: SignedIn<Text>, id: Str) -> Attachment {
  var viewer = access.viewer_for(state, caller)
  upload = access.visible_upload(state, caller.id, caller.role, id)
  viewer.attachment_of(upload) else fail error.forbidden(
    "a moderator has yet to confirm that this file has no location in it",
    code: "unconfirmed",
  )
}

fn confirm(caller: Staff<Text>, request: Request, id: Str) -> Response {
  seen = Inspections.file_seen(caller.id, id)
  response = database.write(request, caller, (state, tx) => {
    save_confirmation(edit state, tx, id, seen)
    http.empty(204)
  })

  if seen is some(file) and not response.is_repeat { Inspections.end(caller.id, id, file) }
  response
}

// `seen` is the file that the moderator has been looking at, if that's known.
fn save_confirmation(edit state: State, tx: Tx, id: Str, seen: Fingerprint?) {
  claim succeeds
    == (tx.role >= moderator_role
      and (old state).uploads.row(id) is some(stored)
      and if seen is some(file) { stored.has_fingerprint(file) })

  access.check_moderator(tx)
  var upload = error.found(state.uploads.get(id))
  if seen is some(file) and not upload.has_fingerprint(file) {
    fail error.conflict(
      "the file has been swapped since you downloaded it, so download it again",
      code: "file_changed",
    )
  }

  upload.confirmed_by = tx.user_id
  state.uploads.put(id, upload)
}

fn withdraw(caller: Staff<Text>, request: Request, id: Str) -> Response {
  database.write(request, caller, (state, tx) => {
    access.check_moderator(tx)
    var upload = error.found(state.uploads.get(id))
    upload.confirmed_by = none
    state.uploads.put(id, upload)
    http.empty(204)
  })
}
