// The routes by which a moderator sees why an outing is protected, and ends a protection that
// rests on a mistake.
import json { Json }
import server/http { Request, Response, Staff }
import server/verbs { Verbs }
import ./outings { OutingId }
import ./permissions
import ./species
import ./state { database, State }

pub fn add_routes(edit router: http.Router<Text>) {
  router.read("GET /uploads/:id/outing", show)

  // This links every upload in the outing again.
  router.with(http.Options { cpu: 10s }, group => {
    group.write("POST /uploads/:id/outing/reassessment", reassess)
  })
}

data OutingView is Json { protected_for: List<Text> }

fn view_of(state: State, outing: OutingId) -> OutingView {
  var matcher = species.Matcher(state.listings)
  keys = Set.of(state.outings.sensitive_species(edit matcher, outing)).keys()
  OutingView { protected_for: state.listings.get_all(keys).map(((_, listing)) => listing.name) }
}

fn show(_: Staff<Text>, request: Request, id: Str) -> OutingView {
  database.read(request, state => view_of(state, state.outing_of(id)))
}

fn reassess(caller: Staff<Text>, request: Request, id: Str) -> Response {
  database.write(request, caller, (state, tx) => {
    permissions.check_moderator(tx)
    state.reassess(state.outing_of(id))
    http.json_of(200, view_of(state, state.outing_of(id)))
  })
}
