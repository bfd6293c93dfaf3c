// The route for downloading a file.
import error
import server/http { Request, SignedIn }
import server/verbs { Verbs }
import ./access { Attachment }
import ./sending
import ./state { database, State }

pub fn add_routes(edit router: http.Router<Text>) {
  // Showing an upload may take all of a request's 30 s to work out its protection. A stream is
  // stopped at its CPU limit instead, and it mustn't refuse a file that was shown.
  router.with(http.Options { cpu: 30s }, group => group.stream("GET /uploads/:id/file", download))
}

fn download(caller: SignedIn<Text>, edit out: http.Stream, request: Request, id: Str) {
  loop {
    attachment = database.read(request, state => attachment_for(state, caller, id))
    sending.send(request, attachment, id, edit out) catch e {
      // A swap may delete the file before it's opened. Then start again, with the new one.
      if out.status() != 0 { fail e }
      if database.read(request, state => attachment_for(state, caller, id)) == attachment { fail e }
      continue
    }

    return
  }
}

// privacy.stet's proof is about this, so put any new logic here and not in the handler.
pub fn attachment_for(state: State, caller: SignedIn<Text>, id: Str) -> Attachment {
  var viewer = access.viewer_for(state, caller)
  upload = access.visible_upload(state, viewer.asker, id)
  viewer.attachment_of(upload) else fail error.forbidden(
    "a moderator has yet to confirm that this file has no location in it",
    code: "unconfirmed",
  )
}
