// The routes for making, showing, reidentifying and deleting an upload, which may be a draft, and
// for swapping its file.
import error
import json { Json }
import server/attachments
import server/http { Request, Response, SignedIn }
import server/rules
import server/saved_state { Tx }
import server/verbs { Verbs }
import ./access { Attachment, Stage, Upload }
import ./geo { DegreesEast, DegreesNorth, Point }
import ./hours { SeenAt }
import ./permissions
import ./quotas { max_file_bytes }
import ./species
import ./state { database, State }
import ./views { UploadView }

pub fn add_routes(edit router: http.Router<Text>) {
  router.with(http.Options { max_body: max_file_bytes, stream_body: true }, group => {
    group.write_stream("PUT /uploads/:id/file", swap_file)

    // A new upload may join large outings, and then all but the largest have their cells moved.
    group.with(http.Options { cpu: 10s }, inner => {
      inner.write_stream("POST /uploads", create)
      inner.write_stream("POST /drafts", create_draft)
    })
  })

  router.read("GET /uploads/:id", show)
  router.write("PATCH /uploads/:id", reidentify)
  router.write("DELETE /uploads/:id", delete)
}

// A new upload's query. `Name` is optional for a draft, which may leave the species out.
data Sighting<Name> {
  species: Name,
  seen_at: SeenAt,
  latitude: DegreesNorth,
  longitude: DegreesEast,
}

Sighting<Name: http.Query> is http.Query { null_is_none = false }

fn Sighting.point(self) -> Point { Point.from_degrees(@latitude, @longitude) }

// A write doesn't reply with the upload. Working out its protection takes as long as its outing is
// large, and every other writer would have to wait for that.
data NewUpload is Json { id: Text }

fn create(
  caller: SignedIn<Text>,
  edit out: http.Stream,
  request: Request,
  new: Sighting<species.NewName>,
) {
  receive(caller, edit out, request, new.species, new.seen_at, new.point(), :published_at_once)
}

fn create_draft(
  caller: SignedIn<Text>,
  edit out: http.Stream,
  request: Request,
  new: Sighting<species.NewName?>,
) {
  receive(caller, edit out, request, new.species, new.seen_at, new.point(), :draft)
}

// The body is the file.
fn receive(
  caller: SignedIn<Text>,
  edit out: http.Stream,
  request: Request,
  name: species.NewName?,
  seen_at: SeenAt,
  point: Point,
  stage: Stage,
) {
  require name is not none or stage is :draft

  // A day's grace allows for a camera that's set to the wrong time zone.
  error.check(seen_at <= Clock.now() + 24h, "seen_at can't be in the future")
  media_type = media_type_of(request)

  attachments.receive(
    request,
    rules.caller(caller),
    database.upload_folder(),
    max_file_bytes,
    edit out,
    database,
    (state, tx) => {
      quotas.check_room_for_upload(state, tx)
      tx.user_id
    },
    (state, tx, file) => {
      attachment = attachment_from(file, media_type)
      quotas.count_report(edit state, tx)
      id = tx.new_id()
      if state.uploads.has(id) { panic("a new id is never in use") }
      state.save_upload(id, Upload(tx.user_id, name, seen_at, point, attachment, stage))
      http.json_of(201, NewUpload { id })
    },
  )
}

fn media_type_of(request: Request) -> Text {
  media_type: Text = request.header("content-type") else "application/octet-stream"
  error.check(media_type.size <= 255, "the content type is too long")
  media_type
}

fn attachment_from(file: attachments.File, media_type: Str) -> Attachment {
  error.check(file.blob.size > 0, "send the file as the request's body")
  Attachment { file, media_type }
}

// The body is the new file. The store deletes the old one, since no row holds it any longer.
fn swap_file(caller: SignedIn<Text>, edit out: http.Stream, request: Request, id: Str) {
  media_type = media_type_of(request)
  attachments.receive(
    request,
    rules.caller(caller),
    database.upload_folder(),
    max_file_bytes,
    edit out,
    database,
    (state, tx) => permissions.upload_to_swap(state, tx, id).uploader,
    (state, tx, file) => {
      save_swap(edit state, tx, id, attachment_from(file, media_type))
      http.empty(204)
    },
  )
}

fn save_swap(edit state: State, tx: Tx, id: Str, attachment: Attachment) {
  claim succeeds == ((old state).uploads.row(id) is some(was) and was.uploader == tx.user_id)
  claim if fails { identical(state, old state) }
  claim if succeeds {
    (old state).uploads.row(id) is some(was)
      and state.uploads.row(id) is some(now)
      and now.is_swapped_from(was, attachment)
  }

  // Nothing else changes, so no outing does, and no count of reports.
  claim identical(state, State { ..old state, uploads: state.uploads })
  claim every other: Text {
    if other != id {
      identical(state.uploads.row(other), (old state).uploads.row(other))
    }
  }

  var upload = permissions.upload_to_swap(state, tx, id)
  upload.swap_file(attachment)
  state.uploads.put(id, upload)
}

fn show(caller: SignedIn<Text>, request: Request, id: Str) -> UploadView {
  database.read(request, state => view_for(state, caller, id))
}

// privacy.stet's proof is about this, so put any new logic here and not in the handler.
pub fn view_for(state: State, caller: SignedIn<Text>, id: Str) -> UploadView {
  var viewer = access.viewer_for(state, caller)
  views.view_of(edit viewer, id, access.visible_upload(state, viewer.asker, id))
}

data Identification is Json { species: species.NewName }

fn reidentify(caller: SignedIn<Text>, request: Request, id: Str, new: Identification) -> Response {
  database.write(request, caller, (state, tx) => {
    var upload = permissions.upload_to_change(state, tx, id)
    was_sensitive = is_of_sensitive_bird(state, upload)
    upload.species = new.species

    // Neither a quota nor a server that's nearly full may stop a nest from being protected. If the
    // bird was already sensitive, then its nest is protected, and this is a report like any other.
    if is_of_sensitive_bird(state, upload) and not was_sensitive {
      tx.allow_when_full()
    } else {
      quotas.count_report(edit state, tx)
    }

    state.save_upload(id, upload)
    http.empty(204)
  })
}

fn is_of_sensitive_bird(state: State, upload: Upload) -> Bool {
  key = upload.species_key() else return false
  var matcher = species.Matcher(state.listings)
  not matcher.listed_as(key, upload.cell().hour).is_empty()
}

fn delete(caller: SignedIn<Text>, request: Request, id: Str) -> Response {
  database.write(request, caller, (state, tx) => {
    _ = permissions.upload_to_change(state, tx, id)
    state.uploads.remove(id)
    http.empty(204)
  })
}
