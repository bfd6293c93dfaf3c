// Swapping an upload's file.
import tasks
import server/scenarios {
  TestClient, anonymous, becomes_true, close, count_files_containing, kill, power_loss, start, wait,
  write,
}
import ./forum {
  approve, draft, found, identify, location, nest_square, post, publish, released, reports_counted,
  swap_file, try_post, with_forum,
}

with scenarios

// Downloads the file, and returns its text and media type. The upload's view has to agree.
fn file_of(client: TestClient, id: Str) -> (Text, Text) {
  (download, shown) = (client.get("/uploads/{id}/file"), client.get("/uploads/{id}"))
  expect download.status() == 200
  expect shown.int_at("file.size") == download.body.size
  expect shown.text_at("file.media_type") == download.header("content-type")
  (download.body, download.header("content-type"))
}

// The head of a swap, as it's sent on a raw connection. It has no content type.
fn swap_head(client: TestClient, id: Str, size: Int) -> Text {
  headers = client.headers.map(((name, value)) => "{name}: {value}\r\n").join("")
  "PUT /uploads/{id}/file HTTP/1.1\r\nhost: 127.0.0.1\r\n{headers}content-length: {size}\r\n\r\n"
}

fn status_of_raw(connection: Str, text: Str) -> Int { write(connection, text, 5s)[0].status() }

// Sends a part of a request, and checks that the server is waiting for the rest.
fn begin_raw(connection: Str, text: Str) { expect write(connection, text, 1s)[0].end is :gave_up }

test "a member swaps a file, and the upload is otherwise as it was" {
  with_forum((mo, ann, bo) => {
    // Only the file changes.
    jpeg = ann.with_header("content-type", "image/jpeg")
    a = try_post(jpeg, "Robin", "52,-1", file: "first").text_at("id")
    b = post(bo, "Wren", "51,-1")
    (old_file, new_file) = (`"image/jpeg","size":5`, `"image/png","size":13`)
    before = bo.get("/uploads/{a}").body
    expect before.contains(old_file)
    expect swap_file(ann, a, "a better crop", "image/png").status() == 204
    for _ in 0..2 {
      expect file_of(bo, a) == ("a better crop", "image/png")
      expect bo.get("/uploads/{a}").body == before.replace(old_file, new_file)
      expect found(bo, "") == [b, a]
      start([])
    }

    // A refusal leaves the file as it was.
    for other in [bo, mo] { expect swap_file(other, a, "theirs").status() == 403 }
    expect swap_file(anonymous(), a, "theirs").status() == 401
    expect swap_file(ann, "nothing", "lost").status() == 404
    expect swap_file(ann, a, "").status() == 400
    expect status_of_raw("large", swap_head(ann, a, 100_000_001)) == 413
    begin_raw("broken", swap_head(ann, a, 1_000) + "0123456789")
    close("broken")
    wait(1m)
    expect file_of(bo, a) == ("a better crop", "image/png")

    // A retry doesn't undo a later swap.
    third = swap_head(ann.with_header("idempotency-key", "k1"), a, 5) + "third"
    expect status_of_raw("third", third) == 204
    expect file_of(bo, a) == ("third", "application/octet-stream")
    expect swap_file(ann.with_header("idempotency-key", "k2"), a, "fourth", "image/jpeg").status()
      == 204
    expect status_of_raw("again", third) == 204
    expect file_of(bo, a) == ("fourth", "image/jpeg")

    // A draft stays a draft.
    c = draft(ann, none, "53,-1")
    expect swap_file(ann, c, "sharper").status() == 204
    expect swap_file(bo, c, "sharper").status() == 404
      and swap_file(mo, c, "sharper").status() == 403
    shown = ann.get("/uploads/{c}")
    expect shown.json_at("is_draft") == "true" and not shown.contains("species")
    expect bo.get("/uploads/{c}/file").status() == 404
    expect identify(ann, c, "Dipper").status() == 204 and publish(ann, [c]).status() == 204
    expect file_of(bo, c).0 == "sharper"

    // A protected upload stays protected.
    d = post(ann, "Hen Harrier", "54.1234,-2.5678")
    expect swap_file(ann, d, "closer").status() == 204
    for trusted in [ann, mo] { expect file_of(trusted, d).0 == "closer" }
    expect location(bo, d) == nest_square
    expect released(bo, d) is none

    // An upload that's deleted meanwhile stays deleted.
    begin_raw("late", swap_head(ann, a, 8) + "too ")
    expect mo.delete("/uploads/{a}").status() == 204
    expect status_of_raw("late", "late") == 404
    expect found(bo, "") == [d, c, b]
  })
}

test "a swap's media type has a new upload's limit" {
  with_forum((_, ann, _) => {
    (id, longest) = (post(ann, "Robin"), "image/".pad_end(255, 'x'))
    expect swap_file(ann, id, "new", longest + "x").status() == 400
    expect file_of(ann, id).0 == "a photo"
    expect swap_file(ann, id, "new", longest).status() == 204
    expect ann.get("/uploads/{id}").text_at("file.media_type") == longest
  })
}

test "a swap deletes the old file, and isn't counted as a report" {
  with_forum((_, ann, _) => {
    id = try_post(ann, "Robin", file: "the wrong frame").text_at("id")
    expect count_files_containing("the wrong frame") == 1
    for i in 0..20 { expect swap_file(ann, id, "crop {i}").status() == 204 }
    expect becomes_true(1m, () => count_files_containing("crop ") == 1)
    expect count_files_containing("the wrong frame") == 0
    expect reports_counted() == 1
  })
}

test "a swap ends a confirmation, even one from while the new file was being sent" {
  with_forum((mo, ann, bo) => {
    id = post(ann, "Hen Harrier")
    begin_raw("swap", swap_head(ann, id, 8) + "with")
    expect approve(mo, id).status() == 204
    expect file_of(bo, id).0 == "a photo"
    expect status_of_raw("swap", " GPS") == 204
    kill()
    start([])
    expect released(bo, id) is none and found(mo, "awaiting_confirmation=true") == [id]

    expect approve(mo, id).status() == 204
    expect file_of(bo, id).0 == "with GPS"
  })
}

test "a swap ends a confirmation before the upload is published or protected" {
  with_forum((mo, ann, bo) => {
    id = if each(true, false) { post(ann, "Robin") } else { draft(ann, "Robin") }
    expect approve(mo, id).status() == 204
    expect swap_file(ann, id, "with GPS").status() == 204
    expect publish(ann, [id]).status() == 204
    _ = post(ann, "Hen Harrier")
    expect released(bo, id) is none
  })
}

test "a confirmation outlasts a refused swap, a retry, and a swap for the very same file" {
  with_forum((mo, ann, bo) => {
    (id, retrying) = (post(ann, "Hen Harrier"), ann.with_header("idempotency-key", "key"))
    for (client, file) in [(retrying, "with GPS"), (ann, "clean")] {
      expect swap_file(client, id, file).status() == 204
    }

    expect approve(mo, id).status() == 204
    expect swap_file(ann, id, "").status() == 400
    for (client, file) in [(retrying, "with GPS"), (ann, "clean")] {
      expect swap_file(client, id, file).status() == 204
      expect file_of(bo, id).0 == "clean"
    }

    expect swap_file(ann, id, "clean", "text/plain; at=54.1234").status() == 204
    expect released(bo, id) is none
  })
}

const original = ("a photo", "text/plain")
const crops: List<(Text, Text)> = [("a better crop", "image/png"), ("sharper still", "image/jpeg")]

test "whatever fails, an upload has one whole file, and an accepted swap is kept" {
  set_time_limit(5m)
  with_forum((mo, ann, bo) => {
    (id, retrying) = (post(ann, "Hen Harrier"), ann.with_header("idempotency-key", "key"))
    expect approve(mo, id).status() == 204
    (text, media_type) = crops[0]
    reply = simulate(() => swap_file(retrying, id, text, media_type))
    if file_of(ann, id) == crops[0] {
      expect released(bo, id) is none
    } else {
      expect file_of(bo, id) == original and reply.end is not :status(204)
    }

    expect swap_file(retrying, id, text, media_type).status() == 204
    power_loss()
    start([])
    expect file_of(ann, id) == crops[0]
  })
}

test "a download that races two swaps gets one whole file, with its own media type" {
  with_forum((_, ann, bo) => {
    id = post(ann, "Robin")
    (swaps, downloads) = simulate(
      only: [],
      () => tasks.all(
        () => tasks.map_index(2, i => swap_file(ann, id, crops[i].0, crops[i].1)),
        () => List.filled_by(4, _ => bo.get("/uploads/{id}/file")),
      ),
    )

    expect swaps.all(reply => reply.status() == 204) and crops.has(file_of(bo, id))
    for download in downloads {
      expect download.status() == 200
      got = (download.body, download.header("content-type"))
      expect got == original or crops.has(got)
    }
  })
}

test "a download that's resumed after a swap starts again, and doesn't join two files" {
  with_forum((_, ann, bo) => {
    id = post(ann, "Robin")
    (file, resuming) = ("/uploads/{id}/file", bo.with_header("range", "bytes=2-"))
    same_file = resuming.with_header("if-range", bo.get(file).header("etag"))
    expect same_file.get(file).body == "photo"
    expect swap_file(ann, id, "another").status() == 204
    expect same_file.get(file).body == "another" and resuming.get(file).body == "another"
  })
}

test "a swap keeps what happened to its upload while the file was being sent" {
  with_forum((mo, ann, bo) => {
    id = draft(ann, none)
    begin_raw("swap", swap_head(ann, id, 7) + "sharp")
    expect identify(mo, id, "Dipper").status() == 204 and publish(ann, [id]).status() == 204
    expect status_of_raw("swap", "er") == 204
    expect file_of(bo, id).0 == "sharper" and found(bo, "species=Dipper") == [id]
  })
}
