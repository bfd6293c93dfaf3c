// The route for publishing drafts together.
import error
import json { Json }
import server/http { Request, Response, SignedIn }
import server/saved_state { Tx }
import server/verbs { Verbs }
import ./access { Asker }
import ./outings { OutingId }
import ./state { database, State }

pub fn add_routes(edit router: http.Router<Text>) {
  router.write("POST /drafts/publication", create)
}

type Ids = List<Text>
  where 1 <= it.size <= 500 and Set.of(it).size == it.size, "must have 1 to 500 different ids"

data Publication is Json { uploads: Ids }

// It's one change, so it's saved whole or not at all, and no reader sees a part of it.
fn create(caller: SignedIn<Text>, request: Request, new: Publication) -> Response {
  database.write(request, caller, (state, tx) => {
    publication = tx.new_id()
    publish_all(edit state, tx, new.uploads, publication)
    http.empty(204)
  })
}

spec fn is_unnamed_draft_in(state: State, user_id: Str, outing: OutingId, id: Text) -> Bool {
  state.uploads.row(id) is some(upload)
    and upload.uploader == user_id
    and upload.species is none
    and state.outings.is_in(upload.cell(), outing)
}

spec fn has_unnamed_draft_in(state: State, user_id: Str, outing: OutingId) -> Bool {
  any id: Text { is_unnamed_draft_in(state, user_id, outing, id) }
}

spec fn may_publish(state: State, user_id: Str, id: Text) -> Bool {
  state.uploads.row(id) is some(upload)
    and upload.uploader == user_id
    and if upload.stage is :draft {
      upload.species is not none and every outing: OutingId {
        if state.outings.is_in(upload.cell(), outing) {
          not has_unnamed_draft_in(state, user_id, outing)
        }
      }
    }
}

fn publish_all(edit state: State, tx: Tx, ids: [Text], publication: Str) {
  claim succeeds == every id in ids { may_publish(old state, tx.user_id, id) }
  claim if fails { identical(state, old state) }

  // All of them are published, and nothing else changes, so no outing loses its protection.
  claim identical(state, State { ..old state, uploads: state.uploads })
  claim if succeeds {
    every id: Text {
      if ids.has(id) {
        (old state).uploads.row(id) is some(was)
          and state.uploads.row(id) is some(now)
          and now.is_published_from(was, publication)
      } else {
        identical(state.uploads.row(id), (old state).uploads.row(id))
      }
    }
  }

  check_publishable(state, tx, ids)
  for id in ids {
    _ = state.uploads.update(id, upload => upload.publish(publication))
  }
}

// Each refusal is tried on all of the ids before the next is.
fn check_publishable(state: State, tx: Tx, ids: [Text]) {
  claim succeeds == every id in ids { may_publish(state, tx.user_id, id) }

  asker = Asker.of_change(tx)
  uploads = ids.map(id => access.visible_upload(state, asker, id))
  if uploads.any(upload => not asker.is_uploader_of(upload)) {
    fail error.forbidden("only its uploader can publish an upload")
  }

  unsure = outings_with_unnamed_drafts(state, asker.id)
  if uploads.any(
    upload => upload.is_draft() and unsure.has(state.outings.outing_at(upload.cell()))
  ) {
    fail error.conflict(
      "first name or delete your unnamed drafts in the same outing, since one may be a rare bird",
      code: "unnamed_draft",
    )
  }
}

fn outings_with_unnamed_drafts(state: State, user_id: Str) -> Set<OutingId> {
  claim every outing: OutingId {
    result.has(outing) == has_unnamed_draft_in(state, user_id, outing)
  }

  var found = Set<OutingId>()
  for entry in state.uploads.all_with_key(it => it.uploader, user_id) {
    invariant every outing: OutingId {
      found.has(outing) == any id: Text {
        is_unnamed_draft_in(state, user_id, outing, id) and not _rest.rows_left().has(id)
      }
    }

    upload = entry.value()
    if upload.species is none { found.add(state.outings.outing_at(upload.cell())) }
  }

  found
}
