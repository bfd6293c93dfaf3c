// The route for publishing drafts together.
import error
import json { Json }
import server/http { Request, Response, SignedIn }
import server/saved_state { Tx }
import server/verbs { Verbs }
import ./access
import ./outings { OutingId }
import ./state { database, State }

pub fn add_routes(edit router: http.Router<Text>) {
  router.write("POST /drafts/publication", create)
}

type Ids = List<Text>
  where 1 <= it.size <= 500 and Set.of(it).size == it.size, "must have 1 to 500 different ids"

data Publication is Json { uploads: Ids }

// It's one change, so it's saved whole or not at all, and no reader sees a part of it.
fn create(caller: SignedIn<Text>, request: Request, new: Publication) -> Response {
  database.write(request, caller, (state, tx) => {
    publication = tx.new_id()
    publish_all(edit state, tx, new.uploads, publication)
    http.empty(204)
  })
}

fn publish_all(edit state: State, tx: Tx, ids: [Text], publication: Str) {
  check_publishable(state, tx, ids)
  for id in ids {
    _ = state.uploads.update(id, upload => upload.publish(publication))
  }
}

// Each refusal is tried on all of the ids before the next is.
fn check_publishable(state: State, tx: Tx, ids: [Text]) {
  uploads = ids.map(id => access.visible_upload(state, tx.user_id, tx.role, id))
  if uploads.any(upload => upload.uploader != tx.user_id) {
    fail error.forbidden("only its uploader can publish an upload")
  }

  unsure = outings_with_unnamed_drafts(state, tx.user_id)
  if uploads.any(
    upload => upload.is_draft() and unsure.has(state.outings.outing_at(upload.cell()))
  ) {
    fail error.conflict(
      "first name or delete your unnamed drafts in the same outing, since one may be a rare bird",
      code: "unnamed_draft",
    )
  }
}

fn outings_with_unnamed_drafts(state: State, user_id: Str) -> Set<OutingId> {
  own = state.uploads.all_with_key(it => it.uploader, user_id).values()
  unnamed = own.filter(upload => upload.species is none)
  Set.of(unnamed.map(upload => state.outings.outing_at(upload.cell())))
}
