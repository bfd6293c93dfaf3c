import server/scenarios { anonymous, day, kill, move_clock, start, stored_rows }
import ./forum { all_pages, draft, drafts_found, found, identify, post, publish, with_forum }

with scenarios

test "a publication needs 1 to 500 different ids" {
  with_forum((_, ann, _) => {
    id = draft(ann, "Robin")
    unknown = List.filled_by(500, i => i.zero_pad(32))
    for ids in [List<Text>(), [id, id], ["nothing", id, "nothing"], unknown + [id]] {
      expect publish(ann, ids).status() == 400
    }

    for body in ["", `{}`, `{"uploads":null}`, `{"uploads":[1]}`] {
      expect ann.post("/drafts/publication", body).status() == 400
    }

    expect publish(ann, unknown).status() == 404
    expect publish(anonymous(), [id]).status() == 401 and drafts_found(ann) == [id]
  })
}

test "a publication gets the first refusal that applies to any of its ids, and changes nothing" {
  with_forum((mo, ann, bo) => {
    (ready, unnamed) = (draft(ann, "Robin", "50,0"), draft(ann, none))
    (published, hidden) = (post(bo, "Wren"), draft(bo, "Wren"))
    expect publish(ann, [ready, unnamed, published, hidden]).status() == 404
    expect publish(ann, [ready, hidden]).body == publish(ann, [ready, "nothing"]).body
    expect publish(ann, [ready, unnamed, published]).status() == 403
    expect publish(mo, [ready]).status() == 403 and publish(mo, [ready, "nothing"]).status() == 404

    refused = publish(ann, [ready, unnamed])
    expect refused.status() == 409 and refused.text_at("error") == "unnamed_draft"
    expect drafts_found(mo) == [hidden, unnamed, ready] and found(mo, "") == [published]
  })
}

test "an unnamed draft holds back just its own member's drafts, throughout its outing" {
  with_forum((_, ann, bo) => {
    (unnamed, published) = (draft(ann, none, "54.15,-2.55"), post(ann, "Robin", "54.15,-2.55"))
    (link, far_end) = (draft(bo, "Wren", "54.25,-2.55"), draft(ann, "Dipper", "54.35,-2.55"))
    elsewhere = draft(ann, "Robin", "50,0")
    expect publish(ann, [far_end]).status() == 409
    expect publish(bo, [link]).status() == 204
      and publish(ann, [published, elsewhere]).status() == 204

    _ = if each(true, false) {
      identify(ann, unnamed, "Robin")
    } else {
      ann.delete("/uploads/{unnamed}")
    }

    expect publish(ann, [far_end]).status() == 204
  })
}

test "the most recently published come first, even if the clock is set back" {
  with_forum((mo, ann, bo) => {
    walk = List.filled_by(3, i => draft(ann, "Robin", "{i},0"))
    (late, meanwhile) = (draft(ann, "Wren"), post(bo, "Wren"))
    expect publish(ann, [walk[1], walk[2], walk[0]]).status() == 204
    kill()
    move_clock(-day)
    start([])
    afterward = post(bo, "Wren")
    expect publish(ann, [late, walk[1]]).status() == 204

    // Nothing else moves an upload.
    expect identify(ann, walk[0], "Dipper").status() == 204
    expect mo.put("/uploads/{walk[1]}/confirmation", "").status() == 204
    for limit in [1, 2, 3, 50] {
      expect all_pages(bo, "/uploads?limit={limit}")
        == [late, afterward] + walk.reversed() + [meanwhile]
    }

    expect found(bo, "species=Wren&near_latitude=0&near_longitude=0")
      == [late, meanwhile, afterward]
  })
}

test "publishing doesn't count as a report" {
  with_forum((_, ann, _) => {
    expect publish(ann, [draft(ann, "Robin")]).status() == 204
    expect stored_rows("reports_made")[0].value == "1"
  })
}
