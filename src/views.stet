// An upload as it's sent to a client.
import json { Json }
import ./access { Upload, Viewer }
import ./geo { Location }

type Degrees = Decimal(6)

data PointView { latitude: Degrees, longitude: Degrees }
data SquareView { south: Degrees, west: Degrees, north: Degrees, east: Degrees }

type LocationView = exact(PointView) | square(SquareView)
LocationView is Json { tag = :member("precision") }

data FileView { media_type: Text, size: Int }

// `file` is left out if the viewer may not download it.
pub data UploadView is Json {
  id: Text,
  uploader: Text,
  species: Text,
  seen_at: Moment,
  is_protected: Bool,
  location: LocationView,
  is_confirmed: Bool,
  file: FileView?,
  distance_metres: Int? = none,
}

pub fn view_of(edit viewer: Viewer, id: Str, upload: Upload) -> UploadView {
  UploadView {
    id,
    uploader: upload.uploader,
    species: upload.species,
    seen_at: upload.seen_at,
    is_protected: viewer.is_protected(upload),
    location: location_view(viewer.location_of(upload)),
    is_confirmed: upload.confirmed_by is not none,
    file: viewer.attachment_of(upload)
      .map(it => FileView { media_type: it.media_type, size: it.file.blob.size }),
  }
}

fn location_view(location: Location) -> LocationView {
  match location {
    :exact(point) => :exact(PointView {
      latitude: Degrees.units(point.latitude),
      longitude: Degrees.units(point.longitude),
    })
    :square(square) => :square(SquareView {
      south: Degrees.units(square.south()),
      west: Degrees.units(square.west()),
      north: Degrees.units(square.north()),
      east: Degrees.units(square.east()),
    })
  }
}
