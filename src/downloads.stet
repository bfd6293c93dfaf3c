// The routes for downloading a file, and for a moderator's confirmation that it has no location in
// it.
import error
import server/attachments
import server/http { Request, Response, SignedIn, Staff }
import server/verbs { Verbs }
import ./access { Attachment }
import ./state { database, State }

pub fn add_routes(edit router: http.Router<Text>) {
  router.stream("GET /uploads/:id/file", download)
  router.write("PUT /uploads/:id/confirmation", confirm)
  router.write("DELETE /uploads/:id/confirmation", withdraw)
}

fn download(caller: SignedIn<Text>, edit out: http.Stream, request: Request, id: Str) {
  attachment = database.read(request, state => attachment_for(state, caller, id))
  folder = database.upload_folder()
  attachments.send(request, folder, attachment.file, attachment.media_type, id, edit out)
}

// privacy.stet's proof is about this, so put any new logic here and not in the handler.
pub fn attachment_for(state: State, caller: SignedIn<Text>, id: Str) -> Attachment {
  var viewer = access.viewer_for(state, caller)
  upload = access.visible_upload(state, caller.id, caller.role, id)
  viewer.attachment_of(upload) else fail error.forbidden(
    "a moderator has yet to confirm that this file has no location in it",
    code: "unconfirmed",
  )
}

fn confirm(caller: Staff<Text>, request: Request, id: Str) -> Response {
  set_confirmed(caller, request, id, true)
}

fn withdraw(caller: Staff<Text>, request: Request, id: Str) -> Response {
  set_confirmed(caller, request, id, false)
}

fn set_confirmed(caller: Staff<Text>, request: Request, id: Str, is_confirmed: Bool) -> Response {
  database.write(request, caller, (state, tx) => {
    access.check_moderator(tx)
    var upload = error.found(state.uploads.get(id))
    upload.confirmed_by = if is_confirmed { tx.user_id } else { none }
    state.uploads.put(id, upload)
    http.empty(204)
  })
}
