// The routes for the list of sensitive species.
import error
import json { Json }
import server/http { Request, Response, SignedIn, Staff }
import server/verbs { Verbs }
import ./access
import ./species { Listing, Seasons }
import ./state { database }

pub fn add_routes(edit router: http.Router<Text>) {
  router.read("GET /sensitive-species", list)
  router.write("PUT /sensitive-species/:name", put)
  router.write("DELETE /sensitive-species/:name", delete)
}

data NewListing is Json { seasons: Seasons }
data ListingView is Json { species: Text, seasons: Seasons }

fn view_of(listing: Listing) -> ListingView {
  ListingView { species: listing.name, seasons: listing.seasons }
}

data Wanted is http.Query { cursor: Text = "" }
data ListingPage is Json { listings: List<ListingView>, next: Text? }

fn list(_: SignedIn<Text>, request: Request, wanted: Wanted) -> ListingPage {
  database.read(request, state => {
    page = state.listings.all().page(wanted.cursor, 200, (_, listing) => view_of(listing))
    ListingPage { listings: page.items, next: page.next }
  })
}

fn put(caller: Staff<Text>, request: Request, name: species.Name, new: NewListing) -> Response {
  listing = Listing { name, seasons: new.seasons }
  database.write(request, caller, (state, tx) => {
    access.check_moderator(tx)
    state.listings.put(species.key_of(name), listing)
    http.json_of(200, view_of(listing))
  })
}

fn delete(caller: Staff<Text>, request: Request, name: species.Name) -> Response {
  key = species.key_of(name)
  database.write(request, caller, (state, tx) => {
    access.check_moderator(tx)
    if not state.listings.has(key) { fail error.not_found() }
    state.listings.remove(key)
    http.empty(204)
  })
}
