// The route for searching uploads. It gets each location from the Viewer, so it can't filter or
// sort by one that the caller may not see.
import error
import json { Json }
import server/http { Request, SignedIn }
import server/verbs { Verbs }
import ./access { Upload, Viewer }
import ./geo { Area, DegreesEast, DegreesNorth }
import ./outings { OutingId }
import ./species
import ./state { database, State }
import ./views { UploadView }

pub fn add_routes(edit router: http.Router<Text>) { router.read("GET /uploads", search) }

type PageSize = Int where 1 <= it <= 200

data Wanted is http.Query {
  south: DegreesNorth?,
  west: DegreesEast?,
  north: DegreesNorth?,
  east: DegreesEast?,
  species: species.Name?,
  uploader: Text?,
  outing_of: Text?,
  awaiting_confirmation: Bool = false,
  cursor: Text = "",
  limit: PageSize = 50,
}

fn Wanted.area(self) -> Area? {
  match (@south, @west, @north, @east) {
    (none, none, none, none) => none
    (some(south), some(west), some(north), some(east)) => {
      error.check(south <= north, "south can't be north of north")
      Area.from_degrees(south, west, north, east)
    }
    else => fail error.bad_request("an area needs all of south, west, north and east")
  }
}

data Filter {
  area: Area?,
  species: species.Key?,
  uploader: Text?,
  outing: OutingId?,
  awaiting_confirmation: Bool,
}

fn Wanted.filter(self, state: State) -> Filter {
  var outing: OutingId? = none
  if @outing_of is some(id) {
    outing = state.outings.outing_at(error.found(state.uploads.get(id)).cell())
  }

  Filter {
    area: @area(),
    species: @species.map(name => species.key_of(name)),
    uploader: @uploader,
    outing,
    awaiting_confirmation: @awaiting_confirmation,
  }
}

fn Filter.passes(self, state: State, edit viewer: Viewer, upload: Upload) -> Bool {
  if @uploader is some(uploader) and upload.uploader != uploader { return false }
  if @area is some(area) {
    // Trying the square first saves looking up the outings of uploads that are nowhere near.
    if not area.meets(:square(upload.cell().square)) { return false }
    if not area.meets(viewer.location_of(upload)) { return false }
  }

  if @species is some(key) and species.key_of(upload.species) != key { return false }
  if @outing is some(outing) and state.outings.outing_at(upload.cell()) != outing { return false }
  not @awaiting_confirmation or (upload.confirmed_by is none and viewer.is_protected(upload))
}

data UploadPage is Json { uploads: List<UploadView>, next: Text? }

fn search(caller: SignedIn<Text>, request: Request, wanted: Wanted) -> UploadPage {
  database.read(request, state => {
    var viewer = access.viewer_for(state, caller)
    newest(state, edit viewer, wanted)
  })
}

fn newest(state: State, edit viewer: Viewer, wanted: Wanted) -> UploadPage {
  filter = wanted.filter(state)
  page = state.uploads.all().reversed().page(wanted.cursor, wanted.limit, (id, upload) => {
    if not filter.passes(state, edit viewer, upload) { return none }
    some(views.view_of(edit viewer, id, upload))
  })

  UploadPage { uploads: page.items, next: page.next }
}
