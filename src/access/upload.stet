// What an upload is.
part of access

pub data Attachment { file: attachments.File, media_type: Text }

// Two attachments have the same one if they'd be downloaded alike.
pub data Fingerprint { sha256: Text, media_type: Text }

pub fn Attachment.fingerprint(self) -> Fingerprint {
  Fingerprint { sha256: @file.sha256, media_type: @media_type }
}

// What a download's ETag has between its quotes. A file's hash has a fixed length, so no two
// fingerprints run together into the same text.
pub fn Fingerprint.tag(self) -> Text { codec.hex(sha256.sha256("{@sha256} {@media_type}")) }

// `publication` is a new id from the change that published the draft. So it sorts among the ids of
// other uploads and publications by time, even if the clock has been set back.
pub type Stage = draft | published_at_once | published_later(publication: Text)

pub type Upload {
  pub readonly uploader: Text,
  pub species: species.Name?,  // Only a draft may have none.
  pub readonly seen_at: SeenAt,
  pub confirmed_by: Text? = none,  // the moderator who found no location in the file
  pub readonly stage: Stage = :published_at_once,
  point: Point,
  attachment: Attachment,
}

pub Upload is store.Row

pub fn Upload.new(
  uploader: Str,
  name: species.Name?,
  seen_at: SeenAt,
  point: Point,
  attachment: Attachment,
  stage: Stage = :published_at_once,
) -> Upload {
  Upload { uploader, species: name, seen_at, stage, point, attachment }
}

pub fn Upload.is_draft(self) -> Bool { @stage is :draft }

// Whether this is `earlier` with nothing changed, except that a draft is now in the publication.
pub spec fn Upload.is_published_from(self, earlier: Upload, publication: Str) -> Bool {
  identical(self, Upload { ..earlier, stage: @stage })
    and if earlier.stage is :draft {
      @stage is :published_later(id) and id == publication
    } else {
      @stage == earlier.stage
    }
}

// Does nothing to an upload that's already published.
pub fn Upload.publish(edit self, publication: Str) {
  claim @is_published_from(old self, publication)

  if @is_draft() { @stage = :published_later(publication) }
}

// Whether this is `earlier` with the new attachment and nothing else changed, except that it's only
// still confirmed if the hash and the media type are the same.
pub spec fn Upload.is_swapped_from(self, earlier: Upload, new: Attachment) -> Bool {
  is_same = new.file.sha256 == earlier.attachment.file.sha256
    and new.media_type == earlier.attachment.media_type
  identical(self, Upload { ..earlier, attachment: new, confirmed_by: @confirmed_by })
    and @confirmed_by == if is_same { earlier.confirmed_by } else { none }
}

// A moderator's confirmation was of the old file, so it doesn't pass to a different one.
pub fn Upload.swap_file(edit self, take attachment: Attachment) {
  claim @is_swapped_from(old self, attachment)

  if attachment.fingerprint() != @attachment.fingerprint() { @confirmed_by = none }
  @attachment = attachment
}

// Whether this is `earlier` with nothing changed, except that the moderator has confirmed it.
pub spec fn Upload.is_confirmed_from(self, earlier: Upload, moderator: Text) -> Bool {
  identical(self, Upload { ..earlier, confirmed_by: moderator })
}

// Whether the two hold the very same stored file. Every swap stores a new one, even of the same
// bytes, so this is what tells whether someone has swapped it.
pub fn Upload.has_same_attachment(self, other: Upload) -> Bool { @attachment == other.attachment }

// Whether the two would be downloaded alike. That's all that a moderator has checked, so this is
// what tells whether a confirmation may outlast a swap.
pub fn Upload.has_same_fingerprint(self, other: Upload) -> Bool {
  @attachment.fingerprint() == other.attachment.fingerprint()
}

// Whether a download of its file would give this ETag.
pub fn Upload.has_etag(self, etag: [u8]) -> Bool {
  http.Version { tag: @attachment.fingerprint().tag() }.etag().bytes == etag
}

pub fn Upload.species_key(self) -> species.Key? { @species.map(name => species.key_of(name)) }

// Any member who can see the upload may know this.
pub fn Upload.cell(self) -> Cell {
  claim geo.is_inside(@point, result.square)
  claim result.hour * 3600 <= @seen_at.seconds() < (result.hour + 1) * 3600

  Cell { square: @point.square(), hour: hours.hour_of(@seen_at) }
}

// Whether the two differ only in what may change after an upload is made.
pub fn Upload.is_same_sighting(self, other: Upload) -> Bool {
  self == Upload {
    ..other,
    species: @species,
    confirmed_by: @confirmed_by,
    stage: @stage,
    attachment: @attachment,
  }
}

// Whether the two are the same apart from where in its square the point is, and from a file that no
// moderator has confirmed.
pub spec fn Upload.differs_only_in_secrets(self, other: Upload) -> Bool {
  @uploader == other.uploader
    and @species == other.species
    and @seen_at == other.seen_at
    and @confirmed_by == other.confirmed_by
    and @stage == other.stage
    and @point.square() == other.point.square()
    and (@confirmed_by is none or identical(@attachment, other.attachment))
}

// Whether the two were made within two hours of each other, and within 0.1° each way.
spec fn Upload.is_beside(self, other: Upload) -> Bool {
  across = (@point.longitude - other.point.longitude).abs()
  (@point.latitude - other.point.latitude).abs() <= 100_000
    and min(across, 360_000_000 - across) <= 100_000
    and (@seen_at.seconds() - other.seen_at.seconds()).abs() <= 2 * 3600
}

// While a stored upload is of a sensitive bird, every upload in its outing is protected. So is
// every upload beside it, which says the same in degrees and seconds, with no word of cells or
// outings.
pub proof fn a_sensitive_bird_protects_its_outing(state: State, bird_id: Text, other_id: Text) {
  require state.knows_every_bird(), state.outings.is_linked()

  claim if state.uploads.row(bird_id) is some(bird)
      and state.uploads.row(other_id) is some(other)
      and bird.species_key() returns some(key)
      and other.species_key() returns _
      and species.is_sensitive(state.listings, key, hours.hour_of(bird.seen_at))
      and (state.outings.together(bird.cell(), other.cell()) or bird.is_beside(other)) {
    state.outings.protects(state.listings, other.cell())
  }
}
