// A confirmation releases a protected file, which it names by the download's ETag.
import tasks
import server/scenarios { TestClient, anonymous, start }
import ./forum {
  admin, approve, confirm, etag_of, identify, location, moderator, nest_square, post, precision,
  refusal, released, sign_up, swap_file, try_post, with_forum,
}

with scenarios

const not_named: (Int, Text) = (428, "file_not_named")
const changed: (Int, Text) = (412, "file_changed")

fn post_clean(ann: TestClient) -> Text { try_post(ann, "Hen Harrier", file: "clean").text_at("id") }

test "a protected file is held back from other members until a moderator confirms it" {
  with_forum((mo, ann, bo) => {
    id = post(ann, "Hen Harrier")
    (file, confirmation) = ("/uploads/{id}/file", "/uploads/{id}/confirmation")
    expect ann.get(file).body == "a photo" and mo.get(file).body == "a photo"
    expect released(bo, id) is none
    expect bo.call("HEAD", file, "").status() == 403
    expect approve(ann, id).status() == 403

    expect approve(mo, id).status() == 204
    expect bo.get(file).body == "a photo" and bo.get("/uploads/{id}").int_at("file.size") == 7
    expect precision(bo, id) == "square"
    expect anonymous().get(file).status() == 401

    expect ann.delete(confirmation).status() == 403
    expect mo.delete(confirmation).status() == 204
    expect released(bo, id) is none
  })
}

test "an open file is held back once its outing is protected, and each needs its own confirmation" {
  with_forum((mo, ann, bo) => {
    (buzzard, robin) = (post(ann, "Buzzard"), post(ann, "Robin"))
    open = bo.get("/uploads/{robin}/file")
    expect open.body == "a photo" and open.header("cache-control").contains("no-store")

    _ = identify(mo, buzzard, "Hen Harrier")
    _ = approve(mo, buzzard)
    expect bo.get("/uploads/{buzzard}/file").status() == 200
    expect released(bo, robin) is none
  })
}

test "a deleted upload's file can't be confirmed" {
  with_forum((mo, ann, _) => {
    id = post(ann, "Robin")
    _ = ann.delete("/uploads/{id}")
    expect mo.put("/uploads/{id}/confirmation", "").status() == 404
  })
}

test "a confirmation has to name the file that a download would now give" {
  with_forum((mo, ann, bo) => {
    id = post_clean(ann)
    (file, confirmation) = ("/uploads/{id}/file", "/uploads/{id}/confirmation")
    e1 = etag_of(mo, id)
    expect mo.put(confirmation, "").status() == 428
    for vague in ["*", "{e1}, \"another\""] { expect refusal(confirm(mo, id, vague)) == not_named }
    expect refusal(confirm(mo, id, `"nonsense"`)) == changed
    expect confirm(anonymous(), id, e1).status() == 401
    expect bo.put(confirmation, "").status() == 403 and confirm(bo, id, e1).status() == 403
    expect mo.put("/uploads/nothing/confirmation", "").status() == 404
    expect confirm(mo, "nothing", e1).status() == 404
    expect released(bo, id) is none
    start([])
    expect confirm(mo, id, e1).status() == 204 and released(bo, id) == "clean"

    // After a swap, nothing makes the old ETag good again.
    expect swap_file(ann, id, "GPS").status() == 204
    for client in [mo, admin()] { expect refusal(confirm(client, id, e1)) == changed }
    start([])
    expect refusal(confirm(mo, id, e1)) == changed
    expect mo.with_header("if-match", e1).get(file).status() == 412
    expect refusal(confirm(mo, id, e1)) == changed
    e2 = etag_of(mo, id)
    expect refusal(confirm(mo, id, e1)) == changed and released(bo, id) is none

    // It doesn't matter who downloaded it, and a refusal doesn't end a confirmation.
    expect swap_file(ann, id, "cropped").status() == 204
    expect confirm(admin(), id, etag_of(mo, id)).status() == 204
    expect refusal(confirm(mo, id, e2)) == changed and released(bo, id) == "cropped"
    expect mo.delete(confirmation).status() == 204 and released(bo, id) is none
  })
}

test "an ETag has to be sent as it was given, and a repeated key confirms nothing new" {
  with_forum((mo, ann, bo) => {
    (id, with_key) = (post_clean(ann), mo.with_header("idempotency-key", "k1"))
    e1 = etag_of(mo, id)
    expect refusal(confirm(mo, id, "W/{e1}")) == changed
    expect refusal(confirm(mo, id, e1.replace(`"`, ""))) == not_named
    expect confirm(with_key, id, e1).status() == 204

    expect swap_file(ann, id, "cropped").status() == 204
    expect confirm(with_key, id, etag_of(mo, id)).status() == 204 and released(bo, id) is none
  })
}

test "a confirmation outlasts its moderator, and whoever takes their name is only a member" {
  with_forum((_, ann, bo) => {
    (id, cy) = (post_clean(ann), moderator("cy"))
    expect swap_file(ann, id, "cropped").status() == 204
    expect approve(cy, id).status() == 204 and cy.delete("/me").status() == 204
    start([])
    expect released(bo, id) == "cropped"

    namesake = sign_up("cy")
    expect location(namesake, id) == nest_square
    expect namesake.delete("/uploads/{id}/confirmation").status() == 403
  })
}

test "an ETag changes with the media type, and is good again when its file is swapped back in" {
  with_forum((mo, ann, bo) => {
    jpeg = ann.with_header("content-type", "image/jpeg")
    id = try_post(jpeg, "Hen Harrier", "50.1234,-2.5678", file: "same").text_at("id")
    e3 = etag_of(mo, id)
    expect swap_file(ann, id, "same", "image/png").status() == 204
    expect etag_of(mo, id) != e3 and refusal(confirm(mo, id, e3)) == changed

    expect swap_file(ann, id, "same", "image/jpeg").status() == 204
    expect confirm(mo, id, e3).status() == 204 and released(bo, id) == "same"
  })
}

type Meanwhile = restart | resumption | revalidation | repeat | another_moderator

test "a confirmation of the old file never releases the new one" {
  with_forum((mo, ann, bo) => {
    (id, meanwhile) = (post_clean(ann), each(Meanwhile.all))
    (file, etag) = ("/uploads/{id}/file", etag_of(mo, id))
    if meanwhile is :repeat { expect confirm(mo, id, etag).status() == 204 }
    expect swap_file(ann, id, "GPS").status() == 204
    match meanwhile {
      :restart => start([])
      :resumption => {
        resuming = mo.with_header("range", "bytes=2-").with_header("if-match", etag)
        expect resuming.get(file).status() == 412
      }
      :revalidation => expect mo.with_header("if-none-match", "*").get(file).status() == 304
      :repeat | :another_moderator => {}
    }

    reply = confirm(if meanwhile is :another_moderator { admin() } else { mo }, id, etag)
    expect released(bo, id) is none
    expect refusal(reply) == changed
  })
}

table Photo | text: Str | media_type: Str {
  clean     | "clean"   | "text/plain"
  retyped   | "clean"   | "image/png"
  with_gps  | "GPS"     | "text/plain"
}

type Moderator = mo | boss
type Look = download | head | resumption | revalidation

// A confirmation picks any ETag that a download has given, counting back from the latest.
type Step =
  | swap(Photo)
  | look(Moderator, Look)
  | confirm(Moderator, u8)
  | confirm_unnamed(Moderator)
  | withdraw(Moderator)
  | restart

type Steps = List<Step> where it.size <= 12

fn look_at(client: TestClient, id: Str, look: Look, etag: Str) {
  file = "/uploads/{id}/file"
  _ = match look {
    :download => client.get(file)
    :head => client.call("HEAD", file, "")
    :resumption => client.with_header("range", "bytes=2-").with_header("if-match", etag).get(file)
    :revalidation => client.with_header("if-none-match", "*").get(file)
  }
}

test "whatever has happened, other members get only a file that a confirmation named" (
  steps: Steps,
) {
  set_time_limit(2m)
  with_forum((mo, ann, bo) => {
    (id, moderators) = (post_clean(ann), [mo, admin()])
    confirmation = "/uploads/{id}/confirmation"
    var stored = Photo.clean, confirmed: Photo? = none
    var given: List<(Text, Photo)> = [(etag_of(ann, id), stored)]
    for step in steps {
      current = etag_of(ann, id)
      match step {
        :swap(photo) => {
          expect swap_file(ann, id, photo.text, photo.media_type).status() == 204
          if photo != stored { confirmed = none }
          stored = photo
          given.insert(0, (etag_of(ann, id), photo))
        }
        :look(by, look) => look_at(moderators[Int(by)], id, look, given[given.size - 1].0)
        :confirm(by, n) => {
          (etag, photo) = given[Int(n) % given.size]
          status = confirm(moderators[Int(by)], id, etag).status()
          if status == 204 { confirmed = photo }
          expect status == if etag == current { 204 } else { 412 }
        }
        :confirm_unnamed(by) =>
          expect refusal(moderators[Int(by)].put(confirmation, "")) == not_named
        :withdraw(by) => {
          expect moderators[Int(by)].delete(confirmation).status() == 204
          confirmed = none
        }
        :restart => start([])
      }

      if step is not :swap(_) { expect etag_of(ann, id) == current }
      expect released(bo, id) == confirmed.map(photo => Text(photo.text))
      if confirmed is some(photo) {
        expect bo.get("/uploads/{id}/file").header("content-type") == photo.media_type
      }
    }
  })
}

test "a retry of a confirmation doesn't release a file that was swapped in since" {
  with_forum((mo, ann, bo) => {
    (id, retrying) = (post(ann, "Hen Harrier"), mo.with_header("idempotency-key", "key"))
    (file, etag) = ("/uploads/{id}/file", etag_of(mo, id))
    expect confirm(retrying, id, etag).status() == 204
    expect swap_file(ann, id, "second").status() == 204
    expect confirm(retrying, id, etag).status() == 204 and released(bo, id) is none
    expect confirm(mo, id, etag).status() == 412
    expect approve(mo, id).status() == 204 and bo.get(file).body == "second"
  })
}

test "a swap that races a confirmation of the old file is never confirmed" {
  with_forum((mo, ann, bo) => {
    id = post(ann, "Hen Harrier")
    (file, etag) = ("/uploads/{id}/file", etag_of(mo, id))
    (swapped, confirmed, download) = simulate(
      only: [],
      () => tasks.all(
        () => swap_file(ann, id, "with GPS"),
        () => confirm(mo, id, etag),
        () => bo.get(file),
      ),
    )

    expect swapped.status() == 204 and confirmed.status() is 204 | 412
    expect download.status() == 403 or (confirmed.status() == 204 and download.body == "a photo")
    expect released(bo, id) is none
  })
}

test "If-Match names a file only if it has exactly one ETag" {
  etag: Text = each(`"a"`, `""`, `"a,b"`, `W/"a"`, `"*"`)
  for header in [etag, " {etag} ", ", {etag},"] { expect sole_etag(header) == copy etag.bytes }
  expect sole_etag(each("", "*", "a", `"`, `"a`, `a"`, `"a", "b"`, `"a", "a"`, `"a", *`, `*, "a"`))
    is none
}
