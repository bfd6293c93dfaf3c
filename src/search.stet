// The routes for searching published uploads, and drafts. They get each location from the Viewer,
// so they can't filter or sort by one that the caller may not see.
part search_privacy

import error
import json { Json }
import server/http { Request, SignedIn }
import server/verbs { Verbs }
import ./access { Asker, Upload, Viewer }
import ./geo { Area, DegreesEast, DegreesNorth, Point }
import ./outings { OutingId }
import ./privacy { are_alike, known_upload, outcome }
import ./ranks { Rank }
import ./species
import ./state { database, State }
import ./views { UploadView }

pub fn add_routes(edit router: http.Router<Text>) {
  router.read("GET /uploads", search)
  router.read("GET /drafts", search_drafts)
}

type PageSize = Int where 1 <= it <= 200

data Wanted is http.Query {
  south: DegreesNorth?,
  west: DegreesEast?,
  north: DegreesNorth?,
  east: DegreesEast?,
  near_latitude: DegreesNorth?,
  near_longitude: DegreesEast?,
  species: species.Name?,
  uploader: Text?,
  outing_of: Text?,
  awaiting_confirmation: Bool = false,
  cursor: Text = "",
  limit: PageSize = 50,
}

fn Wanted.area(self) -> Area? {
  match (@south, @west, @north, @east) {
    (none, none, none, none) => none
    (some(south), some(west), some(north), some(east)) => {
      error.check(south <= north, "south can't be north of north")
      Area.from_degrees(south, west, north, east)
    }
    else => fail error.bad_request("an area needs all of south, west, north and east")
  }
}

// Returns none if the search isn't sorted by distance.
fn Wanted.origin(self) -> Point? {
  match (@near_latitude, @near_longitude) {
    (none, none) => none
    (some(north), some(east)) => Point.from_degrees(north, east)
    else => fail error.bad_request("near_latitude and near_longitude go together")
  }
}

// The cursor of a sort by distance. The first page has none.
fn Wanted.last_rank(self) -> Rank? {
  if @cursor.is_empty() { return none }
  error.check_field("cursor", Rank.from_cursor(@cursor), "isn't from this search")
}

// Which uploads a route searches.
table Scope | is_draft: Bool {
  published | false
  drafts    | true
}

data Filter {
  scope: Scope,
  area: Area?,
  species: species.Likeness?,
  uploader: Text?,
  outing: OutingId?,
  awaiting_confirmation: Bool,
}

fn Wanted.filter(self, state: State, caller: SignedIn<Text>, scope: Scope) -> Filter {
  Filter {
    scope,
    area: @area(),
    species: @species.map(name => species.likeness_of(species.key_of(name))),
    uploader: @uploader,
    outing: @outing_of.map(id => {
      state.outings.outing_at(access.visible_upload(state, Asker.of_request(caller), id).cell())
    }),
    awaiting_confirmation: @awaiting_confirmation,
  }
}

fn likeness_of(upload: Upload) -> species.Likeness? {
  species.likeness_of(try upload.species_key())
}

spec fn Filter.matches(self, state: State, viewer: Viewer, upload: Upload) -> Bool {
  upload.is_draft() == (@scope is :drafts)
    and viewer.asker.can_see(upload)
    and (if @uploader is some(uploader) { upload.uploader == uploader })
    and (if @area is some(area) { area.meets(viewer.visible_location(upload)) })
    and (if @species is some(wanted) and likeness_of(upload) returns likeness {
      likeness == wanted
    })
    and (if @outing is some(outing) { state.outings.is_in(upload.cell(), outing) })
    and (if @awaiting_confirmation {
      upload.confirmed_by is none and viewer.sees_as_protected(upload)
    })
}

fn Filter.passes(self, state: State, edit viewer: Viewer, upload: Upload) -> Bool {
  claim result == @matches(state, old viewer, upload)

  if upload.is_draft() != @scope.is_draft or not viewer.asker.can_see(upload) { return false }
  if @uploader is some(uploader) and upload.uploader != uploader { return false }

  // Trying the square and the species first saves working out the protection of most uploads.
  if @area is some(area) and not area.meets(:square(upload.cell().square)) { return false }
  if @species is some(wanted) and likeness_of(upload) != wanted { return false }
  if @area is some(area) and not area.meets(viewer.location_of(upload)) { return false }
  if @outing is some(outing) and state.outings.outing_at(upload.cell()) != outing { return false }
  not @awaiting_confirmation or (upload.confirmed_by is none and viewer.is_protected(upload))
}

data UploadPage is Json { uploads: List<UploadView>, next: Text? }

fn search(caller: SignedIn<Text>, request: Request, wanted: Wanted) -> UploadPage {
  database.read(request, state => page_for(state, caller, wanted, :published))
}

fn search_drafts(caller: SignedIn<Text>, request: Request, wanted: Wanted) -> UploadPage {
  database.read(request, state => page_for(state, caller, wanted, :drafts))
}

// search_privacy.stet's proof is about this, so put any new logic here and not in the handler.
fn page_for(state: State, caller: SignedIn<Text>, wanted: Wanted, scope: Scope) -> UploadPage {
  near = wanted.origin()
  filter = wanted.filter(state, caller, scope)
  origin = near else return newest(state, caller, filter, wanted)
  nearest(state, caller, Nearby { filter, origin, after: wanted.last_rank() }, wanted.limit)
}

fn newest(state: State, caller: SignedIn<Text>, filter: Filter, wanted: Wanted) -> UploadPage {
  var viewer = access.viewer_for(state, caller)
  in_order = state.uploads.all_by(it => it.order).under(filter.scope.is_draft).reversed()
  page = in_order.page(wanted.cursor, wanted.limit, (id, upload) => {
    filter.entry_for(state, edit viewer, id, upload)
  })

  UploadPage { uploads: page.items, next: page.next }
}

// All that the store's paging learns of an upload, apart from its id and its place in the order.
fn Filter.entry_for(
  self,
  state: State,
  edit viewer: Viewer,
  id: Str,
  upload: Upload,
) -> UploadView? {
  claim (result is not none) == @matches(state, old viewer, upload)
  claim if result is some(view) { view.shows(old viewer, id, upload, none) }

  if not @passes(state, edit viewer, upload) { return none }
  views.view_of(edit viewer, id, upload)
}

data Nearby { filter: Filter, origin: Point, after: Rank? }

// Whether the rank is that of an upload which the search is for, going by what the viewer may know.
spec fn Nearby.finds(self, state: State, viewer: Viewer, rank: Rank) -> Bool {
  state.uploads.row(rank.id) is some(upload)
    and @filter.matches(state, viewer, upload)
    and @origin.metres_to(viewer.visible_location(upload)) returns _
    and @origin.metres_to(viewer.visible_location(upload)) == rank.metres
    and if @after is some(last_sent) { last_sent < rank }
}

spec fn row_of(state: State, rank: Rank) -> geo.Row? {
  state.uploads.row(rank.id)?.cell().square.row
}

// The first `count` uploads that the search finds, nearest first.
fn Nearby.first(self, state: State, edit viewer: Viewer, count: Size) -> List<Rank> {
  require count > 0
  claim ranks.is_shortlist(result, count)
  claim every rank in result { @finds(state, old viewer, rank) }
  claim if @origin.has_true_row_bounds() {
    every rank: Rank {
      if @finds(state, old viewer, rank) { ranks.accounts_for(result, count, rank) }
    }
  }

  var best = List<Rank>()
  rows = @origin.rows_by_distance()
  for done, (row, least_metres) in rows {
    invariant every rank in best {
      @finds(state, old viewer, rank) and any i in 0..done { row_of(state, rank) == rows[i].0 }
    }

    invariant every rank: Rank {
      if @finds(state, old viewer, rank) and any i in 0..done { row_of(state, rank) == rows[i].0 } {
        ranks.accounts_for(best, count, rank)
      }
    }

    if best.get(count - 1) is some(worst) and worst.metres < least_metres { break }
    @offer_row(state, edit viewer, row, edit best, count)
  }

  best
}

fn Nearby.offer_row(
  self,
  state: State,
  edit viewer: Viewer,
  row: geo.Row,
  edit best: List<Rank>,
  count: Size,
) {
  proved require ranks.is_shortlist(best, count), every rank in best { row_of(state, rank) != row }
  claim ranks.is_shortlist(best, count)
  claim every rank in best {
    (old best).has(rank) or (@finds(state, old viewer, rank) and row_of(state, rank) == row)
  }

  claim every rank: Rank {
    if ranks.accounts_for(old best, count, rank)
        or (@finds(state, old viewer, rank) and row_of(state, rank) == row) {
      ranks.accounts_for(best, count, rank)
    }
  }

  for entry in state.uploads.all_with_key(it => it.row, (@filter.scope.is_draft, row)) {
    invariant ranks.is_shortlist(best, count)
    invariant every rank in best { not _rest.rows_left().has(rank.id) }
    invariant every rank in best {
      (old best).has(rank) or (@finds(state, old viewer, rank) and row_of(state, rank) == row)
    }

    invariant every rank: Rank {
      if ranks.accounts_for(old best, count, rank)
          or (@finds(state, old viewer, rank)
            and row_of(state, rank) == row
            and not _rest.rows_left().has(rank.id)) {
        ranks.accounts_for(best, count, rank)
      }
    }

    upload = entry.value()
    if not @filter.passes(state, edit viewer, upload) { continue }
    rank = Rank { metres: @origin.metres_to(viewer.location_of(upload)), id: entry.key() }
    if @after is some(last_sent) and rank <= last_sent { continue }
    ranks.offer(edit best, count, rank)
  }
}

fn nearest(state: State, caller: SignedIn<Text>, nearby: Nearby, limit: PageSize) -> UploadPage {
  var viewer = access.viewer_for(state, caller)

  // This asks for one more than a page, to tell whether there's another.
  best = nearby.first(state, edit viewer, limit + 1)
  next = if best.size > limit { some(best[limit - 1].cursor()) } else { none }
  UploadPage { uploads: views_of(state, edit viewer, best.first_items(limit)), next }
}

fn views_of(state: State, edit viewer: Viewer, found: [Rank]) -> List<UploadView> {
  claim result.size == found.size
  claim every i in 0..found.size { is_view_at(result[i], state, old viewer, found[i]) }

  var uploads = List<UploadView>()
  for done, rank in found {
    invariant uploads.size == done

    upload = state.uploads.get(rank.id) else panic("it was just found")
    uploads.push(UploadView {
      ..views.view_of(edit viewer, rank.id, upload),
      distance_metres: rank.metres,
    })
  }

  uploads
}

spec fn is_view_at(view: UploadView, state: State, viewer: Viewer, rank: Rank) -> Bool {
  state.uploads.row(rank.id) is some(upload) and view.shows(viewer, rank.id, upload, rank.metres)
}
