// An upload as it's sent to a client.
import json { Json }
import ./access { Attachment, Upload, Viewer }
import ./geo { Location }
import ./species

type Degrees = Decimal(6)

data PointView { latitude: Degrees, longitude: Degrees }
data SquareView { south: Degrees, west: Degrees, north: Degrees, east: Degrees }

type LocationView = exact(PointView) | square(SquareView)
LocationView is Json { tag = :member("precision") }

data FileView { media_type: Text, size: Int }

// `species` is left out of an unnamed draft, and `file` if the viewer may not download it.
pub data UploadView is Json {
  id: Text,
  uploader: Text,
  species: species.Name?,
  seen_at: Moment,
  is_draft: Bool,
  is_protected: Bool,
  location: LocationView,
  is_confirmed: Bool,
  file: FileView?,
  distance_metres: Int? = none,
}

// Whether the view has just what this viewer may know of the upload.
pub spec fn UploadView.shows(self, viewer: Viewer, id: Str, upload: Upload, metres: Int?) -> Bool {
  @id == id
    and @uploader == upload.uploader
    and @species == upload.species
    and @seen_at == upload.seen_at
    and @is_draft == upload.is_draft()
    and @is_protected == viewer.sees_as_protected(upload)
    and @location == location_view(viewer.visible_location(upload))
    and @is_confirmed == (upload.confirmed_by is not none)
    and @file == viewer.visible_attachment(upload).map(it => file_view(it))
    and @distance_metres == metres
}

pub fn view_of(edit viewer: Viewer, id: Str, upload: Upload) -> UploadView {
  claim result.shows(old viewer, id, upload, none)

  UploadView {
    id,
    uploader: upload.uploader,
    species: upload.species,
    seen_at: upload.seen_at,
    is_draft: upload.is_draft(),
    is_protected: viewer.is_protected(upload),
    location: location_view(viewer.location_of(upload)),
    is_confirmed: upload.confirmed_by is not none,
    file: viewer.attachment_of(upload).map(it => file_view(it)),
  }
}

fn file_view(attachment: Attachment) -> FileView {
  FileView { media_type: attachment.media_type, size: attachment.file.blob.size }
}

fn location_view(location: Location) -> LocationView {
  match location {
    :exact(point) => :exact(PointView {
      latitude: Degrees.units(point.latitude),
      longitude: Degrees.units(point.longitude),
    })
    :square(square) => :square(SquareView {
      south: Degrees.units(square.south()),
      west: Degrees.units(square.west()),
      north: Degrees.units(square.north()),
      east: Degrees.units(square.east()),
    })
  }
}
