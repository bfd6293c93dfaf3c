// An upload, and who may see and change it. Its point and its file are private to this module, so
// no route can get at either without asking here.
import codec
import error
import sha256
import server/attachments
import server/http
import server/saved_state { Tx }
import server/store
import ./geo { Location, Point, Square }
import ./hours { SeenAt }
import ./outings { Cell, OutingId }
import ./species
import ./state { moderator_role, State }

pub data Attachment { file: attachments.File, media_type: Text }

// Two attachments have the same one if they'd be downloaded alike.
pub data Fingerprint { sha256: Text, media_type: Text }

pub fn Attachment.fingerprint(self) -> Fingerprint {
  Fingerprint { sha256: @file.sha256, media_type: @media_type }
}

// What a download's ETag has between its quotes. A file's hash has a fixed length, so no two
// fingerprints run together into the same text.
pub fn Fingerprint.tag(self) -> Text { codec.hex(sha256.sha256("{@sha256} {@media_type}")) }

// `publication` is a new id from the change that published the draft. So it sorts among the ids of
// other uploads and publications by time, even if the clock has been set back.
pub type Stage = draft | published_at_once | published_later(publication: Text)

pub type Upload {
  pub readonly uploader: Text,
  pub species: species.Name?,  // Only a draft may have none.
  pub readonly seen_at: SeenAt,
  pub confirmed_by: Text? = none,  // the moderator who found no location in the file
  pub readonly stage: Stage = :published_at_once,
  point: Point,
  attachment: Attachment,
}

pub Upload is store.Row

pub fn Upload.new(
  uploader: Str,
  name: species.Name?,
  seen_at: SeenAt,
  point: Point,
  attachment: Attachment,
  stage: Stage = :published_at_once,
) -> Upload {
  Upload { uploader, species: name, seen_at, stage, point, attachment }
}

pub fn Upload.is_draft(self) -> Bool { @stage is :draft }

// Whether this is `earlier` with nothing changed, except that a draft is now in the publication.
pub spec fn Upload.is_published_from(self, earlier: Upload, publication: Str) -> Bool {
  identical(self, Upload { ..earlier, stage: @stage })
    and if earlier.stage is :draft {
      @stage is :published_later(id) and id == publication
    } else {
      @stage == earlier.stage
    }
}

// Does nothing to an upload that's already published.
pub fn Upload.publish(edit self, publication: Str) {
  claim @is_published_from(old self, publication)

  if @is_draft() { @stage = :published_later(publication) }
}

// Whether this is `earlier` with the new attachment and nothing else changed, except that it's only
// still confirmed if the hash and the media type are the same.
pub spec fn Upload.is_swapped_from(self, earlier: Upload, new: Attachment) -> Bool {
  is_same = new.file.sha256 == earlier.attachment.file.sha256
    and new.media_type == earlier.attachment.media_type
  identical(self, Upload { ..earlier, attachment: new, confirmed_by: @confirmed_by })
    and @confirmed_by == if is_same { earlier.confirmed_by } else { none }
}

// A moderator's confirmation was of the old file, so it doesn't pass to a different one.
pub fn Upload.swap_file(edit self, take attachment: Attachment) {
  claim @is_swapped_from(old self, attachment)

  if attachment.fingerprint() != @attachment.fingerprint() { @confirmed_by = none }
  @attachment = attachment
}

// Whether this is `earlier` with nothing changed, except that the moderator has confirmed it.
pub spec fn Upload.is_confirmed_from(self, earlier: Upload, moderator: Text) -> Bool {
  identical(self, Upload { ..earlier, confirmed_by: moderator })
}

pub fn Upload.has_same_attachment(self, other: Upload) -> Bool { @attachment == other.attachment }

pub fn Upload.has_same_fingerprint(self, other: Upload) -> Bool {
  @attachment.fingerprint() == other.attachment.fingerprint()
}

// Whether a download of its file would give this ETag.
pub fn Upload.has_etag(self, etag: [u8]) -> Bool {
  http.Version { tag: @attachment.fingerprint().tag() }.etag().bytes == etag
}

fn Upload.is_visible_to(self, user_id: Str, is_moderator: Bool) -> Bool {
  not @is_draft() or is_moderator or user_id == @uploader
}

pub fn Upload.species_key(self) -> species.Key? { @species.map(name => species.key_of(name)) }

// Any member who can see the upload may know this.
pub fn Upload.cell(self) -> Cell {
  claim geo.is_inside(@point, result.square)
  claim result.hour * 3600 <= @seen_at.seconds() < (result.hour + 1) * 3600

  Cell { square: @point.square(), hour: hours.hour_of(@seen_at) }
}

// Whether the two differ only in what may change after an upload is made.
pub fn Upload.is_same_sighting(self, other: Upload) -> Bool {
  self == Upload {
    ..other,
    species: @species,
    confirmed_by: @confirmed_by,
    stage: @stage,
    attachment: @attachment,
  }
}

// Whether the two are the same apart from where in its square the point is, and from a file that no
// moderator has confirmed.
pub spec fn Upload.differs_only_in_secrets(self, other: Upload) -> Bool {
  @uploader == other.uploader
    and @species == other.species
    and @seen_at == other.seen_at
    and @confirmed_by == other.confirmed_by
    and @stage == other.stage
    and @point.square() == other.point.square()
    and (@confirmed_by is none or identical(@attachment, other.attachment))
}

// A member who's looking at the State. `known` saves working out an outing's protection again for
// each of its uploads.
pub type Viewer {
  state: read State,
  id: Text,
  is_moderator: Bool,
  matcher: species.Matcher,
  known: Map<OutingId, Bool> = Map(),
}
  claim identical(@matcher.listings, @state.listings)
  claim every outing, answer in @known {
    answer == @state.outings.has_sensitive_bird(@state.listings, outing)
  }

pub spec fn Viewer.sees_as_protected(self, upload: Upload) -> Bool {
  @state.outings.protects(@state.listings, upload.cell())
}

// Whether this is another member's upload, in an outing that has a sensitive bird.
spec fn Viewer.must_not_locate(self, upload: Upload) -> Bool {
  not @is_moderator
    and @id != upload.uploader
    and @state.outings.protects(@state.listings, upload.cell())
}

// As much of the upload's location as this viewer may know.
pub spec fn Viewer.visible_location(self, upload: Upload) -> Location {
  if @must_not_locate(upload) { :square(upload.point.square()) } else { :exact(upload.point) }
}

pub spec fn Viewer.visible_attachment(self, upload: Upload) -> Attachment? {
  if @must_not_locate(upload) and upload.confirmed_by is none { none } else { upload.attachment }
}

pub fn viewer_for(state: State, caller: http.SignedIn<Text>) -> Viewer {
  claim result.id == caller.id and result.is_moderator == (caller.role >= moderator_role)

  matcher = species.Matcher(state.listings)
  Viewer { state, id: caller.id, is_moderator: caller.role >= moderator_role, matcher }
}

fn Viewer.is_trusted_with(self, upload: Upload) -> Bool { @is_moderator or @id == upload.uploader }

pub fn Viewer.can_see(self, upload: Upload) -> Bool { upload.is_visible_to(@id, @is_moderator) }

pub fn Viewer.is_protected(edit self, upload: Upload) -> Bool {
  claim result == (old self).state.outings.protects((old self).state.listings, upload.cell())

  outing = @state.outings.outing_at(upload.cell())
  if @known.get(outing) is some(answer) { return answer }
  answer = @state.outings.is_protected(edit @matcher, outing)
  @known[outing] = answer
  answer
}

fn Viewer.is_hidden(edit self, upload: Upload) -> Bool {
  not @is_trusted_with(upload) and @is_protected(upload)
}

pub fn Viewer.location_of(edit self, upload: Upload) -> Location {
  claim match result {
    :square(square) => (old self).must_not_locate(upload) and geo.is_inside(upload.point, square)
    :exact(point) => not (old self).must_not_locate(upload) and point == upload.point
  }

  claim result == (old self).visible_location(upload)

  if @is_hidden(upload) { :square(upload.point.square()) } else { :exact(upload.point) }
}

// Returns none while the file is held back from this viewer.
pub fn Viewer.attachment_of(edit self, upload: Upload) -> Attachment? {
  claim (result is none) == ((old self).must_not_locate(upload) and upload.confirmed_by is none)
  claim if result is some(attachment) { attachment == upload.attachment }

  if @is_hidden(upload) and upload.confirmed_by is none { none } else { upload.attachment }
}

// Whether the two were made within two hours of each other, and within 0.1° each way.
spec fn Upload.is_beside(self, other: Upload) -> Bool {
  across = (@point.longitude - other.point.longitude).abs()
  (@point.latitude - other.point.latitude).abs() <= 100_000
    and min(across, 360_000_000 - across) <= 100_000
    and (@seen_at.seconds() - other.seen_at.seconds()).abs() <= 2 * 3600
}

// While a stored upload is of a sensitive bird, every upload in its outing is protected. So is
// every upload beside it, which says the same in degrees and seconds, with no word of cells or
// outings.
pub proof fn a_sensitive_bird_protects_its_outing(state: State, bird_id: Text, other_id: Text) {
  require state.knows_every_bird(), state.outings.is_linked()

  claim if state.uploads.row(bird_id) is some(bird)
      and state.uploads.row(other_id) is some(other)
      and bird.species_key() returns some(key)
      and other.species_key() returns _
      and species.is_sensitive(state.listings, key, hours.hour_of(bird.seen_at))
      and (state.outings.together(bird.cell(), other.cell()) or bird.is_beside(other)) {
    state.outings.protects(state.listings, other.cell())
  }
}

// Returns the upload. A draft that this member can't see gets the same 404 as an unknown id.
pub fn visible_upload(state: State, user_id: Str, role: Int, id: Str) -> Upload {
  claim succeeds
    == (state.uploads.row(id) is some(stored)
      and (stored.stage is not :draft or role >= moderator_role or user_id == stored.uploader))
  claim if succeeds { state.uploads.row(id) == result }

  if state.uploads.get(id) is some(upload)
      and upload.is_visible_to(user_id, role >= moderator_role) {
    return upload
  }

  fail error.not_found()
}

// Returns the upload, if the change is for someone who may edit or delete it.
pub fn upload_to_change(state: State, tx: Tx, id: Str) -> Upload {
  claim succeeds
    == (state.uploads.row(id) is some(stored)
      and (tx.role >= moderator_role or tx.user_id == stored.uploader))
  claim if succeeds { state.uploads.row(id) == result }

  upload = visible_upload(state, tx.user_id, tx.role, id)
  if tx.role < moderator_role and tx.user_id != upload.uploader {
    fail error.forbidden("only its uploader or a moderator can change an upload")
  }

  upload
}

// Returns the upload, if the change is for its uploader. Not even a moderator swaps another's file.
pub fn upload_to_swap(state: State, tx: Tx, id: Str) -> Upload {
  claim succeeds == (state.uploads.row(id) is some(stored) and tx.user_id == stored.uploader)
  claim if succeeds { state.uploads.row(id) == result }

  upload = visible_upload(state, tx.user_id, tx.role, id)
  if tx.user_id != upload.uploader {
    fail error.forbidden("only its uploader can swap an upload's file")
  }

  upload
}

// A staff route has already turned members away, but `State.rules` goes by the change's own role.
// So begin the change with this, and the rules can be proved of it.
pub fn check_moderator(tx: Tx) {
  claim succeeds == (tx.role >= moderator_role)

  if tx.role < moderator_role { fail error.forbidden() }
}
