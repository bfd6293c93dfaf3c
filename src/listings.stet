// The routes for the list of sensitive species.
import error
import json { Json }
import server/http { Request, Response, SignedIn, Staff, WithSlashes }
import server/verbs { Verbs }
import ./permissions
import ./species { Listing, Listings, Seasons }
import ./state { database }

pub fn add_routes(edit router: http.Router<Text>) {
  router.read("GET /sensitive-species", list)
  router.write("PUT /sensitive-species/:name*", put)
  router.write("DELETE /sensitive-species/:name*", delete)
}

data NewListing is Json { seasons: Seasons }
data ListingView is Json { species: Text, seasons: Seasons }

fn view_of(listing: Listing) -> ListingView {
  ListingView { species: listing.name, seasons: listing.seasons }
}

data Wanted is http.Query { cursor: Text = "" }
data ListingPage is Json { listings: List<ListingView>, next: Text? }

fn list(_: SignedIn<Text>, request: Request, wanted: Wanted) -> ListingPage {
  database.read(request, state => {
    page = state.listings.all().page(wanted.cursor, 200, (_, listing) => view_of(listing))
    ListingPage { listings: page.items, next: page.next }
  })
}

fn put(caller: Staff<Text>, request: Request, name: WithSlashes, new: NewListing) -> Response {
  listing = Listing { name: error.found(species.Name.of(name.text)), seasons: new.seasons }
  database.write(request, caller, (state, tx) => {
    permissions.check_moderator(tx)
    save(edit state.listings, listing)
    http.json_of(200, view_of(listing))
  })
}

fn delete(caller: Staff<Text>, request: Request, name: WithSlashes) -> Response {
  database.write(request, caller, (state, tx) => {
    permissions.check_moderator(tx)
    remove(edit state.listings, name.text)
    http.empty(204)
  })
}

// Whether every listing that isn't spelled as `name` is still as it was.
spec fn keeps_others(before: Listings, after: Listings, name: Str) -> Bool {
  every key: species.Key {
    if before.row(key) is some(other)
        and species.spelling_of(other.name) != species.spelling_of(name) {
      after.row(key) == other
    }
  }
}

fn save(edit listings: Listings, listing: Listing) {
  claim keeps_others(old listings, listings, listing.name)
  claim if succeeds { listings.row(species.key_of(listing.name)) == listing }

  key = species.key_of(listing.name)
  if listings.get(key) is some(other) and not other.is_named(listing.name) {
    fail error.conflict(
      "a listed name has the same letters and protects this bird too, so add the seasons there",
      code: "similar_name",
    )
  }

  listings.put(key, listing)
}

fn remove(edit listings: Listings, name: Str) {
  claim keeps_others(old listings, listings, name)

  key = species.key_of(name)
  if not error.found(listings.get(key)).is_named(name) { fail error.not_found() }
  listings.remove(key)
}
