// What a member may see of an upload.
part of access

// Returns the upload. A draft that this member can't see gets the same 404 as an unknown id.
pub fn visible_upload(state: State, asker: Asker, id: Str) -> Upload {
  claim succeeds
    == (state.uploads.row(id) is some(stored)
      and (stored.stage is not :draft or asker.is_moderator or asker.id == stored.uploader))
  claim if succeeds { state.uploads.row(id) == result }

  if state.uploads.get(id) is some(upload) and asker.can_see(upload) { return upload }
  fail error.not_found()
}

// A member who's looking at the State. `known` saves working out an outing's protection again for
// each of its uploads.
pub type Viewer {
  state: read State,
  pub readonly asker: Asker,
  matcher: species.Matcher,
  known: Map<OutingId, Bool> = Map(),
}
  claim identical(@matcher.listings, @state.listings)
  claim every outing, answer in @known {
    answer == @state.outings.has_sensitive_bird(@state.listings, outing)
  }

pub spec fn Viewer.sees_as_protected(self, upload: Upload) -> Bool {
  @state.outings.protects(@state.listings, upload.cell())
}

// Whether this is another member's upload, in an outing that has a sensitive bird.
spec fn Viewer.must_not_locate(self, upload: Upload) -> Bool {
  not @asker.is_moderator
    and @asker.id != upload.uploader
    and @state.outings.protects(@state.listings, upload.cell())
}

// As much of the upload's location as this viewer may know.
pub spec fn Viewer.visible_location(self, upload: Upload) -> Location {
  if @must_not_locate(upload) { :square(upload.point.square()) } else { :exact(upload.point) }
}

pub spec fn Viewer.visible_attachment(self, upload: Upload) -> Attachment? {
  if @must_not_locate(upload) and upload.confirmed_by is none { none } else { upload.attachment }
}

pub fn viewer_for(state: State, caller: http.SignedIn<Text>) -> Viewer {
  claim result.asker.id == caller.id
    and result.asker.is_moderator == (caller.role >= moderator_role)

  matcher = species.Matcher(state.listings)
  Viewer { state, asker: Asker.of_request(caller), matcher }
}

pub fn Viewer.is_protected(edit self, upload: Upload) -> Bool {
  claim result == (old self).state.outings.protects((old self).state.listings, upload.cell())

  outing = @state.outings.outing_at(upload.cell())
  if @known.get(outing) is some(answer) { return answer }
  answer = @state.outings.is_protected(edit @matcher, outing)
  @known[outing] = answer
  answer
}

fn Viewer.is_hidden(edit self, upload: Upload) -> Bool {
  not @asker.is_trusted_with(upload) and @is_protected(upload)
}

pub fn Viewer.location_of(edit self, upload: Upload) -> Location {
  claim match result {
    :square(square) => (old self).must_not_locate(upload) and geo.is_inside(upload.point, square)
    :exact(point) => not (old self).must_not_locate(upload) and point == upload.point
  }

  claim result == (old self).visible_location(upload)

  if @is_hidden(upload) { :square(upload.point.square()) } else { :exact(upload.point) }
}

// Returns none while the file is held back from this viewer.
pub fn Viewer.attachment_of(edit self, upload: Upload) -> Attachment? {
  claim (result is none) == ((old self).must_not_locate(upload) and upload.confirmed_by is none)
  claim if result is some(attachment) { attachment == upload.attachment }

  if @is_hidden(upload) and upload.confirmed_by is none { none } else { upload.attachment }
}
