// Who sees a draft, and what it does to its outing.
import server/scenarios { anonymous, kill, set_disk_fault, start }
import ./forum {
  approve, draft, drafts_found, found, identify, list_species, post, precision, protected_for,
  reassess_outing, reports_counted, try_draft, with_forum,
}

with scenarios

test "other members are answered for a draft just as for an id that doesn't exist" {
  with_forum((mo, ann, bo) => {
    id = draft(ann, each("Robin", "Hen Harrier"))
    if each(true, false) { expect approve(mo, id).status() == 204 }

    for (method, path, body, status) in [
      ("GET", "/uploads/ID", "", 404),
      ("GET", "/uploads/ID/file", "", 404),
      ("HEAD", "/uploads/ID/file", "", 404),
      ("PATCH", "/uploads/ID", `{"species":"Wren"}`, 404),
      ("DELETE", "/uploads/ID", "", 404),
      ("GET", "/uploads?outing_of=ID", "", 404),
      ("GET", "/drafts?outing_of=ID", "", 404),
      ("GET", "/uploads?outing_of=ID&near_latitude=54&near_longitude=-2", "", 404),
      ("PUT", "/uploads/ID/confirmation", "", 403),
      ("DELETE", "/uploads/ID/confirmation", "", 403),
      ("GET", "/uploads/ID/outing", "", 403),
      ("POST", "/uploads/ID/outing/reassessment", "", 403),
    ] {
      hidden = bo.call(method, path.replace("ID", id), body)
      unknown = bo.call(method, path.replace("ID", "0".repeat(32)), body)
      expect hidden.status() == status
        and unknown.status() == status
        and hidden.body == unknown.body
    }
  })
}

test "its uploader and the moderators can see, download, reidentify and delete a draft" {
  with_forum((mo, ann, bo) => {
    id = draft(ann, "Robin")
    kill()
    start([])

    trusted = if each(true, false) { ann } else { mo }
    expect trusted.get("/uploads/{id}").json_at("is_draft") == "true"
    expect precision(trusted, id) == "exact" and trusted.get("/uploads/{id}/file").body == "a photo"
    expect identify(trusted, id, "Wren").status() == 204
    expect ann.get("/uploads/{id}").text_at("species") == "Wren"
    expect bo.get("/uploads/{id}").status() == 404
    expect trusted.delete("/uploads/{id}").status() == 204
    expect ann.get("/uploads/{id}").status() == 404
  })
}

test "drafts have a search of their own, which gives a member's own, or everyone's to a moderator" {
  with_forum((mo, ann, bo) => {
    (robin, published) = (draft(ann, "Robin", "51,0"), post(ann, "Robin"))
    (wren, harrier) = (draft(bo, "Wren", "52,0"), draft(ann, "Hen Harrier"))
    near = "near_latitude=50&near_longitude=0"
    for client in [mo, ann, bo] {
      expect found(client, "") == [published] and found(client, near) == [published]
    }

    expect drafts_found(mo) == [harrier, wren, robin]
      and drafts_found(mo, near) == [robin, wren, harrier]
    expect drafts_found(ann) == [harrier, robin] and drafts_found(ann, near) == [robin, harrier]
    expect drafts_found(bo) == [wren] and drafts_found(bo, near) == [wren]
    expect anonymous().get("/drafts").status() == 401

    ann_id = bo.get("/uploads/{published}").text_at("uploader")
    expect drafts_found(mo, "uploader={ann_id}") == [harrier, robin]
    expect drafts_found(bo, "uploader={ann_id}").is_empty()
    expect drafts_found(mo, "species=robin") == [robin]
    expect drafts_found(mo, "south=51.5&west=-1&north=52.5&east=1") == [wren]
    expect drafts_found(mo, "awaiting_confirmation=true") == [harrier]
    expect drafts_found(ann, "outing_of={published}") == [harrier]
    expect found(ann, "outing_of={harrier}") == [published]
  })
}

test "a draft's bird protects its outing, through a reassessment, and is remembered" {
  with_forum((mo, ann, bo) => {
    robin = post(ann, "Robin")
    harrier = draft(ann, "Hen Harrier")
    expect precision(bo, robin) == "square"
    expect reassess_outing(mo, robin).status() == 200
    expect protected_for(mo, harrier) == ["Hen Harrier"]

    expect ann.delete("/me").status() == 204
    expect mo.get("/uploads/{harrier}").status() == 404
    expect precision(bo, post(mo, "Wren")) == "square"
  })
}

test "a draft is refused, counted and retried like any upload" {
  with_forum((_, ann, _) => {
    expect try_draft(ann, each("", " ")).status() == 400
    expect try_draft(ann, "Robin", "90.1,0").status() == 400
    expect try_draft(ann, "Robin", seen_at: "2027-03-03T00:00:00Z").status() == 400
    expect try_draft(ann, "Robin", file: "").status() == 400
    expect try_draft(anonymous(), "Robin").status() == 401

    retrying = ann.with_header("idempotency-key", "key")
    id = draft(retrying, "Robin")
    expect draft(retrying, "Robin") == id and drafts_found(ann) == [id]
    expect reports_counted() == 1
  })
}

test "a draft may be unnamed until it's named, and a name can't be removed" {
  with_forum((mo, ann, bo) => {
    (robin, id) = (post(ann, "Robin"), draft(ann, none))
    expect not ann.get("/uploads/{id}").contains("species") and drafts_found(ann) == [id]
    expect precision(bo, robin) == "exact"

    expect identify(if each(true, false) { ann } else { mo }, id, "Hen Harrier").status() == 204
    expect precision(bo, robin) == "square"
    for body in [`{"species":null}`, `{"species":""}`, `{}`] {
      expect ann.patch("/uploads/{id}", body).status() == 400
    }

    expect drafts_found(ann, "species=Hen+Harrier") == [id]
  })
}

test "an upload that's published at once still needs a species" {
  with_forum((_, ann, _) => {
    path = "/uploads?seen_at=2026-05-10T08:30:00Z&latitude=54&longitude=-2"
    expect ann.post(path, "a photo", :text).status() == 400
  })
}

// "ʻ" is a name, though it has none of the letters that names are compared by.
test "an unnamed draft matches no search by species, and no listing" {
  with_forum((mo, ann, _) => {
    name = each("Robin", "ʻ")
    expect list_species(mo, name).status() == 200
    id = draft(ann, none)
    expect drafts_found(ann, "species={name.percent_encode()}").is_empty()
    expect protected_for(mo, id).is_empty()
  })
}

test "an unnamed draft links an outing, until it's deleted and the outing is reassessed" {
  with_forum((mo, ann, bo) => {
    (_, robin) = (post(ann, "Hen Harrier", "54.15,-2.55"), post(ann, "Robin", "54.35,-2.55"))
    link = draft(bo, none, "54.25,-2.55")
    expect precision(bo, robin) == "square"
    expect reassess_outing(mo, robin).status() == 200 and precision(bo, robin) == "square"
    expect bo.delete("/uploads/{link}").status() == 204 and precision(bo, robin) == "square"
    expect reassess_outing(mo, robin).status() == 200 and precision(bo, robin) == "exact"
  })
}

// A slow disk holds back the task that deletes the rest of a member's uploads.
test "a member's drafts are gone as soon as they have left" {
  with_forum((mo, ann, bo) => {
    (_, _, kept) = (draft(bo, none), draft(bo, "Wren"), draft(ann, "Robin"))
    set_disk_fault(:slow(1s))
    expect bo.delete("/me").status() == 204
    expect drafts_found(mo) == [kept]
  })
}
