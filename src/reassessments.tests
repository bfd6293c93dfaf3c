import server/scenarios
import ./forum { identify, post, precision, reassess_outing, with_forum }

with scenarios

test "a moderator ends a protection that rested on a misidentification" {
  with_forum((mo, ann, bo) => {
    (mistake, robin) = (post(ann, "hen harrier"), post(ann, "Robin"))

    // It stays while the bird is still said to be a harrier.
    expect reassess_outing(mo, robin).body == `{"protected_for":["Hen Harrier"]}`
    expect precision(bo, robin) == "square"

    _ = identify(ann, mistake, "Buzzard")
    expect mo.get("/uploads/{robin}/outing").body == `{"protected_for":["Hen Harrier"]}`
    expect reassess_outing(ann, robin).status() == 403
    expect ann.get("/uploads/{robin}/outing").status() == 403
    expect precision(bo, robin) == "square"

    expect reassess_outing(mo, robin).body == `{"protected_for":[]}`
    expect precision(bo, robin) == "exact" and precision(bo, mistake) == "exact"
  })
}

test "reassessing splits an outing where a link was deleted, and leaves other outings alone" {
  with_forum((mo, ann, bo) => {
    _ = post(ann, "Hen Harrier")
    (beside, link) = (post(ann, "Robin"), post(ann, "Wren", "54.25,-2.55"))
    beyond = post(ann, "Dipper", "54.35,-2.55")
    (other_harrier, other_robin) = (post(ann, "Hen Harrier", "57,-4"), post(ann, "Robin", "57,-4"))
    for id in [link, other_harrier] { _ = ann.delete("/uploads/{id}") }
    expect precision(bo, beyond) == "square"

    expect reassess_outing(mo, beyond).status() == 200
    expect precision(bo, beyond) == "exact"
    expect precision(bo, beside) == "square" and precision(bo, other_robin) == "square"
  })
}

test "reassessing keeps a sensitive bird, wherever it comes among its cell's uploads" {
  with_forum((mo, ann, bo) => {
    harrier_at = each(0..3)
    ids = List.filled_by(3, i => post(ann, if i == harrier_at { "Hen Harrier" } else { "Robin" }))
    next_door = post(ann, "Wren", "54.25,-2.55")

    reply = reassess_outing(mo, next_door)
    expect reply.body == `{"protected_for":["Hen Harrier"]}`
    for id in ids + [next_door] { expect precision(bo, id) == "square" }
  })
}
