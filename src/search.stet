// The route for searching uploads. It gets each location from the Viewer, so it can't filter or
// sort by one that the caller may not see.
import error
import json { Json }
import server/http { Request, SignedIn }
import server/verbs { Verbs }
import ./access { Upload, Viewer }
import ./geo { Area, DegreesEast, DegreesNorth, Point }
import ./outings { OutingId }
import ./species
import ./state { database, State }
import ./views { UploadView }

pub fn add_routes(edit router: http.Router<Text>) { router.read("GET /uploads", search) }

type PageSize = Int where 1 <= it <= 200

data Wanted is http.Query {
  south: DegreesNorth?,
  west: DegreesEast?,
  north: DegreesNorth?,
  east: DegreesEast?,
  near_latitude: DegreesNorth?,
  near_longitude: DegreesEast?,
  species: species.Name?,
  uploader: Text?,
  outing_of: Text?,
  awaiting_confirmation: Bool = false,
  cursor: Text = "",
  limit: PageSize = 50,
}

fn Wanted.area(self) -> Area? {
  match (@south, @west, @north, @east) {
    (none, none, none, none) => none
    (some(south), some(west), some(north), some(east)) => {
      error.check(south <= north, "south can't be north of north")
      Area.from_degrees(south, west, north, east)
    }
    else => fail error.bad_request("an area needs all of south, west, north and east")
  }
}

data Filter {
  area: Area?,
  species: species.Key?,
  uploader: Text?,
  outing: OutingId?,
  awaiting_confirmation: Bool,
}

fn Wanted.filter(self, state: State) -> Filter {
  Filter {
    area: @area(),
    species: @species.map(name => species.key_of(name)),
    uploader: @uploader,
    outing: @outing_of.map(id => state.outing_of(id)),
    awaiting_confirmation: @awaiting_confirmation,
  }
}

fn Filter.passes(self, state: State, edit viewer: Viewer, upload: Upload) -> Bool {
  if @uploader is some(uploader) and upload.uploader != uploader { return false }
  if @area is some(area) {
    // Trying the square first saves looking up the outings of uploads that are nowhere near.
    if not area.meets(:square(upload.cell().square)) { return false }
    if not area.meets(viewer.location_of(upload)) { return false }
  }

  if @species is some(key) and species.key_of(upload.species) != key { return false }
  if @outing is some(outing) and state.outings.outing_at(upload.cell()) != outing { return false }
  not @awaiting_confirmation or (upload.confirmed_by is none and viewer.is_protected(upload))
}

data UploadPage is Json { uploads: List<UploadView>, next: Text? }

fn search(caller: SignedIn<Text>, request: Request, wanted: Wanted) -> UploadPage {
  database.read(request, state => {
    var viewer = access.viewer_for(state, caller)
    match (wanted.near_latitude, wanted.near_longitude) {
      (none, none) => newest(state, edit viewer, wanted)
      (some(north), some(east)) =>
        nearest(state, edit viewer, wanted, Point.from_degrees(north, east))
      else => fail error.bad_request("near_latitude and near_longitude go together")
    }
  })
}

fn newest(state: State, edit viewer: Viewer, wanted: Wanted) -> UploadPage {
  filter = wanted.filter(state)
  page = state.uploads.all().reversed().page(wanted.cursor, wanted.limit, (id, upload) => {
    if not filter.passes(state, edit viewer, upload) { return none }
    some(views.view_of(edit viewer, id, upload))
  })

  UploadPage { uploads: page.items, next: page.next }
}

// A place in the order of distance. Ties go by id, so the order within a square says nothing.
data Rank { metres: Int, id: Text }
Rank is Ordered

fn Rank.cursor(self) -> Text { "{@metres}.{@id}" }

fn Rank.from_cursor(cursor: Str) -> Rank? {
  (metres, id) = cursor.cut('.')
  Rank { metres: try metres.to_int(), id: try id }
}

fn nearest(state: State, edit viewer: Viewer, wanted: Wanted, origin: Point) -> UploadPage {
  filter = wanted.filter(state)
  var after: Rank? = none
  if not wanted.cursor.is_empty() {
    after = error.check_field("cursor", Rank.from_cursor(wanted.cursor), "isn't from this search")
  }

  // This keeps one more than a page, to tell whether there's another.
  var best = List<Rank>()
  for (row, least_metres) in origin.rows_by_distance() {
    if best.get(wanted.limit) is some(worst) and worst.metres < least_metres { break }
    for entry in state.uploads.all_with_key(it => it.row, row) {
      upload = entry.value()
      if not filter.passes(state, edit viewer, upload) { continue }
      rank = Rank { metres: origin.metres_to(viewer.location_of(upload)), id: entry.key() }
      if after is some(last_sent) and rank <= last_sent { continue }
      best.insert(best.partition_point(other => other < rank), rank)
      best.truncate(wanted.limit + 1)
    }
  }

  uploads = best.first_items(wanted.limit).map(rank => {
    upload = state.uploads.get(rank.id) else panic("it was just found")
    UploadView { ..views.view_of(edit viewer, rank.id, upload), distance_metres: rank.metres }
  })

  next = if best.size > wanted.limit { some(best[wanted.limit - 1].cursor()) } else { none }
  UploadPage { uploads, next }
}
