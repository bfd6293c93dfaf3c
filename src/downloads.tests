import tasks
import server/scenarios { anonymous }
import ./forum {
  approve, etag_of, identify, post, precision, refusal, released, swap_file, with_forum,
}

with scenarios

test "a protected file is held back from other members until a moderator confirms it" {
  with_forum((mo, ann, bo) => {
    id = post(ann, "Hen Harrier")
    (file, confirmation) = ("/uploads/{id}/file", "/uploads/{id}/confirmation")
    expect ann.get(file).body == "a photo" and mo.get(file).body == "a photo"
    expect released(bo, id) is none
    expect bo.call("HEAD", file, "").status() == 403
    expect approve(ann, id).status() == 403

    expect approve(mo, id).status() == 204
    expect bo.get(file).body == "a photo" and bo.get("/uploads/{id}").int_at("file.size") == 7
    expect precision(bo, id) == "square"
    expect anonymous().get(file).status() == 401

    expect ann.delete(confirmation).status() == 403
    expect mo.delete(confirmation).status() == 204
    expect released(bo, id) is none
  })
}

test "an open file is held back once its outing is protected, and each needs its own confirmation" {
  with_forum((mo, ann, bo) => {
    (buzzard, robin) = (post(ann, "Buzzard"), post(ann, "Robin"))
    open = bo.get("/uploads/{robin}/file")
    expect open.body == "a photo" and open.header("cache-control").contains("no-store")

    _ = identify(mo, buzzard, "Hen Harrier")
    _ = approve(mo, buzzard)
    expect bo.get("/uploads/{buzzard}/file").status() == 200
    expect released(bo, robin) is none
  })
}

test "a deleted upload's file can't be downloaded or confirmed" {
  with_forum((mo, ann, _) => {
    id = post(ann, "Robin")
    _ = ann.delete("/uploads/{id}")
    expect ann.get("/uploads/{id}/file").status() == 404
    expect mo.put("/uploads/{id}/confirmation", "").status() == 404
  })
}

test "a part of a file is sent only to a client that names the file" {
  with_forum((_, ann, bo) => {
    id = post(ann, "Robin")
    (file, etag) = ("/uploads/{id}/file", etag_of(bo, id))
    resuming = bo.with_header("range", "bytes=2-5")
    for vague in [resuming, resuming.with_header("if-match", "*")] {
      expect vague.get(file).status() == 200 and vague.get(file).body == "a photo"
    }

    for header in ["if-range", "if-match"] {
      part = resuming.with_header(header, etag).get(file)
      expect (part.status(), part.body, part.header("content-range"))
        == (206, "phot", "bytes 2-5/7")
      expect part.header("etag") == etag
    }

    beyond = bo.with_header("range", "bytes=7-").with_header("if-range", etag).get(file)
    expect beyond.status() == 416 and beyond.header("content-range") == "bytes */7"
    expect bo.with_header("if-none-match", etag).get(file).status() == 304
    expect refusal(bo.with_header("if-match", `"another"`).get(file)) == (412, "bad_condition")
    head = bo.call("HEAD", file, "")
    expect head.header("etag") == etag and head.header("content-length") == "7"
  })
}

test "a file keeps its media type, unless a browser might run it" {
  with_forum((_, ann, bo) => {
    id = post(ann, "Robin")
    for (given, sent) in [
      (`video/mp4; codecs="avc1.42E01E"`, `video/mp4; codecs="avc1.42E01E"`),
      (`image/jpeg; name="a,b"`, "image/jpeg"),
      ("image/svg+xml", "image/svg+xml"),
      ("text/html; a=b", "text/plain"),
      ("junk", "application/octet-stream"),
    ] {
      expect swap_file(ann, id, "a photo", given).status() == 204
      download = bo.get("/uploads/{id}/file")
      expect download.header("content-type") == sent
      expect download.header("content-disposition").starts_with("attachment")
    }
  })
}

test "a retry of a confirmation doesn't release a file that was swapped in since" {
  with_forum((mo, ann, bo) => {
    (id, retrying) = (post(ann, "Hen Harrier"), mo.with_header("idempotency-key", "key"))
    (file, etag) = ("/uploads/{id}/file", etag_of(mo, id))
    expect forum.confirm(retrying, id, etag).status() == 204
    expect swap_file(ann, id, "second").status() == 204
    expect forum.confirm(retrying, id, etag).status() == 204 and released(bo, id) is none
    expect forum.confirm(mo, id, etag).status() == 412
    expect approve(mo, id).status() == 204 and bo.get(file).body == "second"
  })
}

test "a swap that races a confirmation of the old file is never confirmed" {
  with_forum((mo, ann, bo) => {
    id = post(ann, "Hen Harrier")
    (file, etag) = ("/uploads/{id}/file", etag_of(mo, id))
    (swapped, confirmed, download) = simulate(
      only: [],
      () => tasks.all(
        () => swap_file(ann, id, "with GPS"),
        () => forum.confirm(mo, id, etag),
        () => bo.get(file),
      ),
    )

    expect swapped.status() == 204 and confirmed.status() is 204 | 412
    expect download.status() == 403 or (confirmed.status() == 204 and download.body == "a photo")
    expect released(bo, id) is none
  })
}

test "If-Match names a file only if it has exactly one ETag" {
  etag: Text = each(`"a"`, `""`, `"a,b"`, `W/"a"`, `"*"`)
  for header in [etag, " {etag} ", ", {etag},"] { expect sole_etag(header) == copy etag.bytes }
  expect sole_etag(each("", "*", "a", `"`, `"a`, `a"`, `"a", "b"`, `"a", "a"`, `"a", *`, `*, "a"`))
    is none
}
