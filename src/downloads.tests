// How a file is sent. confirmations.tests covers when a protected one is held back.
import server/scenarios
import ./forum { etag_of, post, refusal, swap_file, with_forum }

with scenarios

test "a deleted upload's file can't be downloaded" {
  with_forum((_, ann, _) => {
    id = post(ann, "Robin")
    _ = ann.delete("/uploads/{id}")
    expect ann.get("/uploads/{id}/file").status() == 404
  })
}

test "a part of a file is sent only to a client that names the file" {
  with_forum((_, ann, bo) => {
    id = post(ann, "Robin")
    (file, etag) = ("/uploads/{id}/file", etag_of(bo, id))
    resuming = bo.with_header("range", "bytes=2-5")
    for vague in [resuming, resuming.with_header("if-match", "*")] {
      expect vague.get(file).status() == 200 and vague.get(file).body == "a photo"
    }

    for header in ["if-range", "if-match"] {
      part = resuming.with_header(header, etag).get(file)
      expect (part.status(), part.body, part.header("content-range"))
        == (206, "phot", "bytes 2-5/7")
      expect part.header("etag") == etag
    }

    beyond = bo.with_header("range", "bytes=7-").with_header("if-range", etag).get(file)
    expect beyond.status() == 416 and beyond.header("content-range") == "bytes */7"
    expect bo.with_header("if-none-match", etag).get(file).status() == 304
    expect refusal(bo.with_header("if-match", `"another"`).get(file)) == (412, "bad_condition")
    head = bo.call("HEAD", file, "")
    expect head.header("etag") == etag and head.header("content-length") == "7"
  })
}

test "a file keeps its media type, unless a browser might run it" {
  with_forum((_, ann, bo) => {
    id = post(ann, "Robin")
    for (given, sent) in [
      (`video/mp4; codecs="avc1.42E01E"`, `video/mp4; codecs="avc1.42E01E"`),
      (`image/jpeg; name="a,b"`, "image/jpeg"),
      ("image/svg+xml", "image/svg+xml"),
      ("text/html; a=b", "text/plain"),
      ("junk", "application/octet-stream"),
    ] {
      expect swap_file(ann, id, "a photo", given).status() == 204
      download = bo.get("/uploads/{id}/file")
      expect download.header("content-type") == sent
      expect download.header("content-disposition").starts_with("attachment")
    }
  })
}
