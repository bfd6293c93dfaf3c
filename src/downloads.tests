import server/scenarios { anonymous }
import ./forum { identify, post, precision, with_forum }

with scenarios

test "a protected file is held back from other members until a moderator confirms it" {
  with_forum((mo, ann, bo) => {
    id = post(ann, "Hen Harrier")
    (file, confirmation) = ("/uploads/{id}/file", "/uploads/{id}/confirmation")
    expect ann.get(file).body == "a photo" and mo.get(file).body == "a photo"
    expect bo.get(file).status() == 403 and bo.get(file).text_at("error") == "unconfirmed"
    expect bo.call("HEAD", file, "").status() == 403
    expect not bo.get("/uploads/{id}").body.contains("\"file\"")
    expect ann.put(confirmation, "").status() == 403

    expect mo.put(confirmation, "").status() == 204
    expect bo.get(file).body == "a photo" and bo.get("/uploads/{id}").int_at("file.size") == 7
    expect precision(bo, id) == "square"
    expect anonymous().get(file).status() == 401

    expect ann.delete(confirmation).status() == 403
    expect mo.delete(confirmation).status() == 204
    expect bo.get(file).status() == 403
  })
}

test "an open file is held back once its outing is protected, and each needs its own confirmation" {
  with_forum((mo, ann, bo) => {
    (buzzard, robin) = (post(ann, "Buzzard"), post(ann, "Robin"))
    open = bo.get("/uploads/{robin}/file")
    expect open.body == "a photo" and open.header("cache-control").contains("no-store")

    _ = identify(mo, buzzard, "Hen Harrier")
    _ = mo.put("/uploads/{buzzard}/confirmation", "")
    expect bo.get("/uploads/{buzzard}/file").status() == 200
    expect bo.get("/uploads/{robin}/file").status() == 403
  })
}

test "a deleted upload's file can't be downloaded or confirmed" {
  with_forum((mo, ann, _) => {
    id = post(ann, "Robin")
    _ = ann.delete("/uploads/{id}")
    expect ann.get("/uploads/{id}/file").status() == 404
    expect mo.put("/uploads/{id}/confirmation", "").status() == 404
  })
}
