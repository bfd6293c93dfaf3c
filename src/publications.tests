import tasks
import server/scenarios { anonymous, day, kill, move_clock, start }
import ./forum {
  all_pages, approve, draft, drafts_found, found, identify, location, nest_square, post, precision,
  publish, reassess_outing, refusal, released, reports_counted, sign_up, with_forum,
}

with scenarios

test "a publication needs 1 to 500 different ids" {
  with_forum((_, ann, _) => {
    id = draft(ann, "Robin")
    unknown = List.filled_by(500, i => i.zero_pad(32))
    for ids in [List<Text>(), [id, id], ["nothing", id, "nothing"], unknown + [id]] {
      expect publish(ann, ids).status() == 400
    }

    for body in ["", `{}`, `{"uploads":null}`, `{"uploads":[1]}`] {
      expect ann.post("/drafts/publication", body).status() == 400
    }

    expect publish(ann, unknown).status() == 404
    expect publish(anonymous(), [id]).status() == 401 and drafts_found(ann) == [id]
  })
}

test "a publication gets the first refusal that applies to any of its ids, and changes nothing" {
  with_forum((mo, ann, bo) => {
    (ready, unnamed) = (draft(ann, "Robin", "50,0"), draft(ann, none))
    (published, hidden) = (post(bo, "Wren"), draft(bo, "Wren"))
    expect publish(ann, [ready, unnamed, published, hidden]).status() == 404
    expect publish(ann, [ready, hidden]).body == publish(ann, [ready, "nothing"]).body
    expect publish(ann, [ready, unnamed, published]).status() == 403
    expect publish(mo, [ready]).status() == 403 and publish(mo, [ready, "nothing"]).status() == 404

    expect refusal(publish(ann, [ready, unnamed])) == (409, "unnamed_draft")
    expect drafts_found(mo) == [hidden, unnamed, ready] and found(mo, "") == [published]
  })
}

test "an unnamed draft holds back just its own member's drafts, throughout its outing" {
  with_forum((_, ann, bo) => {
    (unnamed, published) = (draft(ann, none, "54.15,-2.55"), post(ann, "Robin", "54.15,-2.55"))
    (link, far_end) = (draft(bo, "Wren", "54.25,-2.55"), draft(ann, "Dipper", "54.35,-2.55"))
    elsewhere = draft(ann, "Robin", "50,0")
    expect publish(ann, [far_end]).status() == 409
    expect publish(bo, [link]).status() == 204
      and publish(ann, [published, elsewhere]).status() == 204

    _ = if each(true, false) {
      identify(ann, unnamed, "Robin")
    } else {
      ann.delete("/uploads/{unnamed}")
    }

    expect publish(ann, [far_end]).status() == 204
  })
}

test "the most recently published come first, even if the clock is set back" {
  with_forum((mo, ann, bo) => {
    walk = List.filled_by(3, i => draft(ann, "Robin", "{i},0"))
    (late, meanwhile) = (draft(ann, "Wren"), post(bo, "Wren"))
    expect publish(ann, [walk[1], walk[2], walk[0]]).status() == 204
    kill()
    move_clock(-day)
    start([])
    afterward = post(bo, "Wren")
    expect publish(ann, [late, walk[1]]).status() == 204

    // Nothing else moves an upload.
    expect identify(ann, walk[0], "Dipper").status() == 204
    expect approve(mo, walk[1]).status() == 204
    for limit in [1, 2, 3, 50] {
      expect all_pages(bo, "/uploads?limit={limit}")
        == [late, afterward] + walk.reversed() + [meanwhile]
    }

    expect found(bo, "species=Wren&near_latitude=0&near_longitude=0")
      == [late, meanwhile, afterward]
  })
}

test "publishing doesn't count as a report" {
  with_forum((_, ann, _) => {
    expect publish(ann, [draft(ann, "Robin")]).status() == 204
    expect reports_counted() == 1
  })
}

test "a walk is sent in private, checked and published in one step" {
  with_forum((mo, ann, bo) => {
    cy = sign_up("cy")

    // Drafts are private.
    (a, b) = (draft(ann, "Robin", "54.1240,-2.5670"), draft(ann, "Wren", "54.1250,-2.5660"))
    shown = ann.get("/uploads/{a}")
    expect shown.json_at("is_draft") == "true" and shown.json_at("is_protected") == "false"
    expect ann.get("/uploads/{a}/file").body == "a photo"
    for path in ["/uploads/{a}", "/uploads/{a}/file", "/uploads?outing_of={a}"] {
      expect cy.get(path).status() == 404
    }

    expect identify(cy, a, "Wren").status() == 404 and cy.delete("/uploads/{a}").status() == 404
    for client in [mo, ann, bo, cy] { expect found(client, "").is_empty() }
    expect drafts_found(ann) == [b, a]
      and drafts_found(mo) == [b, a]
      and drafts_found(cy).is_empty()

    // An unnamed draft holds its walk back.
    (c, d) = (post(bo, "Dipper", "54.15,-2.55"), draft(ann, none, "54.1234,-2.5678"))
    expect ann.get("/uploads/{d}").status() == 200
      and not ann.get("/uploads/{d}").contains("species")
    expect precision(cy, c) == "exact" and cy.get("/uploads/{c}").json_at("is_draft") == "false"
    for refused in [publish(ann, [a, b]), publish(ann, [d])] {
      expect refusal(refused) == (409, "unnamed_draft")
    }

    expect drafts_found(ann) == [d, b, a]

    // Once it's named, it protects the outing.
    expect identify(mo, d, "Hen Harrier (female)").status() == 204
    expect location(cy, c) == nest_square
    expect cy.get("/uploads/{d}").status() == 404
    expect found(mo, "awaiting_confirmation=true") == [c]
    expect drafts_found(mo, "awaiting_confirmation=true") == [d, b, a]
    expect reassess_outing(mo, c).body == `{"protected_for":["Hen Harrier"]}`

    // The rest of the walk is published without it.
    expect approve(mo, a).status() == 204
    expect cy.get("/uploads/{a}/file").status() == 404 and cy.get("/uploads/{a}").status() == 404
    e = post(bo, "Robin", "50,0")
    expect publish(ann, [b, a]).status() == 204
    expect found(cy, "") == [b, a, e, c] and all_pages(cy, "/uploads?limit=1") == [b, a, e, c]
    start([])
    expect found(cy, "") == [b, a, e, c]
    expect precision(cy, a) == "square" and precision(cy, b) == "square"
    expect cy.get("/uploads/{a}/file").body == "a photo" and cy.get("/uploads/{d}").status() == 404
    expect released(cy, b) is none
    expect found(cy, "near_latitude=54&near_longitude=-2") == [a, b, c, e]

    // A refusal changes nothing.
    (f, g) = (draft(ann, "Robin", "52,-1"), draft(bo, "Wren", "51,-1"))
    expect publish(ann, []).status() == 400 and publish(ann, [f, f]).status() == 400
    expect publish(ann, [f, g]).status() == 404 and publish(ann, [f, c, g]).status() == 404
    expect publish(ann, [f, c]).status() == 403
    expect publish(mo, [f]).status() == 403 and publish(cy, [f]).status() == 404
    expect drafts_found(ann) == [f, d]

    // What's already published keeps its place.
    expect publish(ann, [f, a]).status() == 204 and found(cy, "") == [f, b, a, e, c]
    expect precision(cy, f) == "exact" and cy.get("/uploads/{f}/file").body == "a photo"
    expect publish(ann, [a]).status() == 204 and found(cy, "") == [f, b, a, e, c]

    // A deleted draft is remembered until its outing is reassessed.
    expect ann.delete("/uploads/{d}").status() == 204
    for id in [a, b, c] { expect precision(cy, id) == "square" }
    expect reassess_outing(mo, a).status() == 200
    for id in [a, b, c] { expect precision(cy, id) == "exact" }

    // Another member's unnamed draft links an outing, and doesn't hold it back.
    _ = draft(bo, none, "53.15,-1.05")
    (i, j) = (draft(ann, "Hen Harrier", "53.05,-1.05"), draft(ann, "Robin", "53.25,-1.05"))
    expect publish(ann, [j]).status() == 204 and precision(cy, j) == "square"
    expect reassess_outing(mo, j).status() == 200 and precision(cy, j) == "square"
    expect bo.delete("/me").status() == 204
    expect drafts_found(mo) == [i] and precision(cy, j) == "square"
    expect reassess_outing(mo, j).status() == 200 and precision(cy, j) == "exact"
  })
}

test "whatever fails, a walk is published whole or not at all, and a retry finishes it" {
  set_time_limit(5m)
  with_forum((_, ann, bo) => {
    walk = List.filled_by(3, i => draft(ann, "Robin", "{i},0"))
    retrying = ann.with_header("idempotency-key", "key")
    reply = simulate(() => publish(retrying, walk))
    shown = (found(bo, ""), drafts_found(ann))
    expect shown == (walk.reversed(), [])
      or (shown == ([], walk.reversed()) and reply.end is not :status(204))
    expect publish(retrying, walk).status() == 204 and found(bo, "") == walk.reversed()
  })
}

test "nobody sees a publication half done" {
  with_forum((_, ann, bo) => {
    walk = List.filled_by(3, i => draft(ann, "Robin", "{i},0"))
    (client, path) =
      each((bo, "/uploads"), (bo, "/uploads?near_latitude=0&near_longitude=0"), (ann, "/drafts"))
    (reply, sizes) = simulate(
      only: [],
      () => tasks.all(
        () => publish(ann, walk),
        () => List.filled_by(3, _ => client.get(path).int_at("uploads.size")),
      ),
    )

    expect reply.status() == 204 and sizes.all(size => size == 0 or size == 3)
  })
}

test "a publication that races a deletion and another publication is whole, or refused" {
  with_forum((mo, ann, bo) => {
    (a, b, c) = (draft(ann, "Robin"), draft(ann, "Wren"), draft(ann, "Dipper"))
    (first, second, deleted) = simulate(
      only: [],
      () => tasks.all(
        () => publish(ann, [a, b]),
        () => publish(ann, [b, c]),
        () => mo.delete("/uploads/{c}"),
      ),
    )

    expect first.status() == 204 and deleted.status() == 204
    expect (second.status(), found(bo, "")) == (404, [b, a])
      or (second.status() == 204 and found(bo, "").sorted() == [a, b])
  })
}
