// The routes for the list of sensitive species.
import json { Json }
import server/http { Request, Response, Staff }
import server/verbs { Verbs }
import ./species { Listing, Seasons }
import ./state { database }

pub fn add_routes(edit router: http.Router<Text>) {
  router.write("PUT /sensitive-species/:name", put)
}

data NewListing is Json { seasons: Seasons }
data ListingView is Json { species: Text, seasons: Seasons }

fn view_of(listing: Listing) -> ListingView {
  ListingView { species: listing.name, seasons: listing.seasons }
}

fn put(caller: Staff<Text>, request: Request, name: species.Name, new: NewListing) -> Response {
  listing = Listing { name, seasons: new.seasons }
  database.write(request, caller, (state, _) => {
    state.listings.put(species.key_of(name), listing)
    http.json_of(200, view_of(listing))
  })
}
