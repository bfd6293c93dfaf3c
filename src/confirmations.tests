// A confirmation names its file by the download's ETag.
import server/scenarios { Reply, TestClient, anonymous, start }
import ./forum { admin, confirm, etag_of, swap_file, try_post, with_forum }

with scenarios

fn refusal(reply: Reply) -> (Int, Text) { (reply.status(), reply.text_at("error")) }

const not_named: (Int, Text) = (428, "file_not_named")
const changed: (Int, Text) = (412, "file_changed")

// The text of the file, or none if it's held back.
fn released(member: TestClient, id: Str) -> Text? {
  download = member.get("/uploads/{id}/file")
  if download.status() == 200 { return download.body }
  expect refusal(download) == (403, "unconfirmed")
  none
}

fn post_clean(ann: TestClient) -> Text { try_post(ann, "Hen Harrier", file: "clean").text_at("id") }

test "a confirmation has to name the file that a download would now give" {
  with_forum((mo, ann, bo) => {
    id = post_clean(ann)
    (file, confirmation) = ("/uploads/{id}/file", "/uploads/{id}/confirmation")
    e1 = etag_of(mo, id)
    expect mo.put(confirmation, "").status() == 428
    for vague in ["*", "{e1}, \"another\""] { expect refusal(confirm(mo, id, vague)) == not_named }
    expect refusal(confirm(mo, id, `"nonsense"`)) == changed
    expect confirm(anonymous(), id, e1).status() == 401
    expect bo.put(confirmation, "").status() == 403 and confirm(bo, id, e1).status() == 403
    expect mo.put("/uploads/nothing/confirmation", "").status() == 404
    expect confirm(mo, "nothing", e1).status() == 404
    expect released(bo, id) is none
    start([])
    expect confirm(mo, id, e1).status() == 204 and released(bo, id) == "clean"

    // After a swap, nothing makes the old ETag good again.
    expect swap_file(ann, id, "GPS").status() == 204
    for moderator in [mo, admin()] { expect refusal(confirm(moderator, id, e1)) == changed }
    start([])
    expect refusal(confirm(mo, id, e1)) == changed
    expect mo.with_header("if-match", e1).get(file).status() == 412
    expect refusal(confirm(mo, id, e1)) == changed
    e2 = etag_of(mo, id)
    expect refusal(confirm(mo, id, e1)) == changed and released(bo, id) is none

    // It doesn't matter who downloaded it, and a refusal doesn't end a confirmation.
    expect swap_file(ann, id, "cropped").status() == 204
    expect confirm(admin(), id, etag_of(mo, id)).status() == 204
    expect refusal(confirm(mo, id, e2)) == changed and released(bo, id) == "cropped"
    expect mo.delete(confirmation).status() == 204 and released(bo, id) is none
  })
}

type Meanwhile = restart | resumption | revalidation | repeat | another_moderator

test "a confirmation of the old file never releases the new one" {
  with_forum((mo, ann, bo) => {
    (id, meanwhile) = (post_clean(ann), each(Meanwhile.all))
    (file, etag) = ("/uploads/{id}/file", etag_of(mo, id))
    if meanwhile is :repeat { expect confirm(mo, id, etag).status() == 204 }
    expect swap_file(ann, id, "GPS").status() == 204
    match meanwhile {
      :restart => start([])
      :resumption => {
        resuming = mo.with_header("range", "bytes=2-").with_header("if-match", etag)
        expect resuming.get(file).status() == 412
      }
      :revalidation => expect mo.with_header("if-none-match", "*").get(file).status() == 304
      :repeat | :another_moderator => {}
    }

    reply = confirm(if meanwhile is :another_moderator { admin() } else { mo }, id, etag)
    expect released(bo, id) is none
    expect refusal(reply) == changed
  })
}
