import server/scenarios { anonymous, kill, start }
import ./forum {
  identify, list_species, moderator, post, refusal, reports_counted, sign_up, try_draft, try_post,
  with_forum, with_server,
}

with scenarios

test "an upload keeps what was stated, through a crash" {
  with_server(() => {
    ann = sign_up("ann")
    id = post(ann, "Hen Harrier", "54.1234567,-2.567891", "2026-05-10T08:30:00%2B01:00")
    kill()
    start([])

    shown = ann.get("/uploads/{id}")
    expect shown.text_at("species") == "Hen Harrier"
    expect shown.text_at("seen_at") == "2026-05-10T07:30:00.000Z"
    exact = `{"precision":"exact","latitude":54.123457,"longitude":-2.567891}`
    expect shown.json_at("location") == exact
    expect moderator().get("/uploads/{id}").json_at("location") == exact
    expect anonymous().get("/uploads/{id}").status() == 401
    expect ann.get("/uploads/nothing").status() == 404
  })
}

test "an impossible sighting is refused" {
  with_server(() => {
    ann = sign_up("ann")
    for place in ["90.1,0", "0,-180.1", "NaN,0", "0,inf", "1e400,0", "north,0", ",0"] {
      expect try_post(ann, "Robin", place).status() == 400
    }

    for time in ["2027-03-03T00:00:00Z", "1799-12-31T23:59:59Z", "2026-05-10T08:30:00", ""] {
      expect try_post(ann, "Robin", seen_at: time).status() == 400
    }

    expect try_post(ann, " ").status() == 400
    expect try_post(ann, "Robin", file: "").status() == 400
    expect try_post(anonymous(), "Robin").status() == 401
  })
}

test "of several bad fields, a refusal names one that can't be decoded, or else the species" {
  with_server(() => {
    ann = sign_up("ann")
    (place, field) = each(("91,0", "species"), ("91,%ff", "longitude"))
    for reply in [try_post(ann, "", place, "never"), try_draft(ann, "", place, "never")] {
      expect refusal(reply) == (400, "bad_request") and reply.text_at("field") == field
    }
  })
}

test "a name has a letter and up to 120 characters, and a sighting may be as early as 1800" {
  with_server(() => {
    ann = sign_up("ann")
    expect try_post(ann, "a".repeat(120), "10,10").status() == 201
    expect try_post(ann, "a".repeat(121), "10,10").status() == 400
    expect try_post(ann, "123", "10,10").status() == 400
    expect try_post(ann, "Robin", "10,10", "1800-01-01T00:00:00Z").status() == 201
  })
}

test "a new name may come to 360 letters and digits, and no more" {
  with_forum((mo, ann, _) => {
    id = post(ann, "Robin")

    // Each of those is compared as 15 letters, and each syllable as three.
    for (name, is_allowed) in [
      ("닭".repeat(120), true),
      ("ﷺ".repeat(24), true),
      ("ﷺ".repeat(24) + "1", false),
      ("ﷺ".repeat(23) + "æ".repeat(8), false),
    ] {
      for made in [try_post(ann, name), try_draft(ann, name)] {
        expect made.status() == if is_allowed { 201 } else { 400 }
      }

      expect identify(ann, id, name).status() == if is_allowed { 204 } else { 400 }

      // A bird that was stored with a longer name can still be listed, and searched for.
      expect list_species(mo, name).status() == 200
      expect ann.get("/uploads?species={name.percent_encode()}").status() == 200
    }
  })
}

test "only its uploader or a moderator reidentifies or deletes an upload" {
  with_forum((mo, ann, bo) => {
    id = post(ann, "Robin")
    expect identify(bo, id, "Wren").status() == 403
    expect bo.delete("/uploads/{id}").status() == 403
    expect bo.get("/uploads/{id}").text_at("species") == "Robin"

    trusted = if each(true, false) { ann } else { mo }
    expect identify(trusted, id, "Wren").status() == 204
    expect bo.get("/uploads/{id}").text_at("species") == "Wren"
    expect trusted.delete("/uploads/{id}").status() == 204
    expect ann.get("/uploads/{id}").status() == 404
    expect identify(trusted, id, "Wren").status() == 404
  })
}

test "uploads and reidentifications count as reports, unless one protects a nest" {
  with_forum((_, ann, _) => {
    id = post(ann, "Robin")
    _ = identify(ann, id, "Wren")
    expect reports_counted() == 2
    _ = identify(ann, id, each("Hen Harrier", "Hen Harrier (female)"))
    expect reports_counted() == 2
  })
}

test "changing one sensitive bird for another counts as a report" {
  with_forum((mo, ann, _) => {
    _ = list_species(mo, "Osprey")
    id = post(ann, "Hen Harrier")
    expect identify(ann, id, "Osprey").status() == 204
    expect reports_counted() == 2
  })
}

type Bird = robin | wren | harrier | osprey | eagle
type Birds = List<Bird> where it.size <= 12

// So the quota on reports also limits what a member can add out of a full server's reserve.
test "at least half of a member's reports count against their quota" (first: Bird, later: Birds) {
  with_forum((mo, ann, _) => {
    for rare in ["harrier", "osprey", "eagle"] { _ = list_species(mo, rare) }
    id = post(ann, first.name)
    for done, bird in later {
      expect identify(ann, id, bird.name).status() == 204
      expect 2 * reports_counted() >= done + 2
    }
  })
}
