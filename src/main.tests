// Tests of the server as a whole. The last three find each route by themselves.
import tasks
import server/access_test { Customer }
import server/request_search
import server/scenarios { Reply, TestClient, anonymous }
import server/two_worlds
import ./forum {
  admin, approve, draft, identify, list_species, log_in, post, precision, publish, reassess_outing,
  sign_up, swap_file, try_post, with_forum, with_server,
}

with scenarios

fn post_harrier(client: TestClient, i: Int) -> Reply {
  try_post(client.with_header("idempotency-key", "key-{i}"), "Hen Harrier", file: "photo {i}")
}

fn upload_through_faults(count: Size) {
  with_forum((_, ann, bo) => {
    replies = simulate(() => tasks.map_index(count, i => post_harrier(ann, i)))
    for i, reply in replies {
      if reply.end is not :status(201) { continue }
      id = reply.text_at("id")
      expect ann.get("/uploads/{id}/file").body == "photo {i}" and precision(bo, id) == "square"
    }

    for i in 0..count { expect post_harrier(ann, i).status() == 201 }
    expect ann.get("/uploads").int_at("uploads.size") == count
  })
}

test "whatever fails, an accepted upload is kept and protected, and a retry doesn't save it twice" {
  set_time_limit(5m)
  upload_through_faults(2)
}

// The test above has more faults than the gate tries, and this one is short enough to try them all.
test "whatever fails, a lone upload is kept and protected, and saved once" {
  set_time_limit(5m)
  upload_through_faults(1)
}

test "whatever fails, a reidentification and its outing's protection are saved together" {
  set_time_limit(5m)
  with_forum((mo, ann, bo) => {
    (buzzard, robin) = (post(ann, "Buzzard"), post(ann, "Robin"))
    reply = simulate(() => identify(mo, buzzard, "Hen Harrier"))
    is_saved = bo.get("/uploads/{buzzard}").text_at("species") == "Hen Harrier"
    if reply.end is :status(204) { expect is_saved }
    expect (precision(bo, robin) == "square") == is_saved
  })
}

// The two worlds have the nest in opposite corners of one square, and different files.
test "nothing that other members do tells them where in its square a nest is" {
  set_time_limit(5m)
  two_worlds.run(with_server, worlds => {
    _ = list_species(admin(), "Hen Harrier")
    (ann, bo, decoy) = (sign_up("ann"), sign_up("bo"), sign_up("decoy"))
    _ = post(ann, "Hen Harrier", "54.15,-2.55", "2026-05-20T08:30:00Z")
    _ = worlds.secretly_either(
      owner: ann,
      outsiders: [bo, decoy, anonymous()],
      () => try_post(ann, "Hen Harrier", "54.101,-2.599", file: "GPS: south-west"),
      () => try_post(ann, "Hen Harrier", "54.199,-2.501", file: "GPS: far to the north-east"),
    )

    for place in ["53.95,-2.599", "54.101,-2.599", "54.399,-2.501"] {
      _ = bo.get("/uploads/{post(decoy, "Robin", place)}")
    }

    worlds.also_get([
      "/uploads?south=54.1&west=-2.6&north=54.11&east=-2.59",
      "/uploads?near_latitude=54.1&near_longitude=-2.6",
      "/uploads?near_latitude=54.1&near_longitude=-2.6&limit=1&species=HenHarrier",
    ])
  })
}

fn set_up_member(name: Str) -> Customer {
  (member, spare, boss) = (sign_up(name), log_in(name), admin())
  _ = list_species(boss, "Hen Harrier")
  id = post(member, "Hen Harrier")
  _ = identify(member, post(member, "Robin"), "Wren")
  _ = draft(member, "Dipper")
  _ = member.get("/drafts?south=50&west=-5&north=60&east=0")
  _ = member.get("/drafts?near_latitude=54&near_longitude=-2")
  _ = publish(member, [draft(member, "Robin")])
  _ = approve(boss, id)
  _ = swap_file(member, id, "a better crop by {name}")
  _ = boss.delete("/uploads/{id}/confirmation")
  _ = reassess_outing(boss, id)
  Customer {
    people: [member],
    staff: [boss],
    staff_only: [
      "/moderators/*",
      "PUT DELETE /sensitive-species/:name*",
      "/uploads/:id/confirmation",
      "/uploads/:id/outing/*",
    ],
    leavers: [(spare, spare.new_request("POST", "/logout", ""))],
  }
}

test "no member can change another's upload, get their protected file or act as a moderator" {
  set_time_limit(5m)

  // Every member sees every published upload, and the test above covers what those two routes hide.
  access_test.run(with_server, set_up_member, [
    :shared("GET /uploads"),
    :shared("GET /uploads/:id"),
  ])
}

test "no sequence of requests breaks a rule" (seed: request_search.Seed) {
  request_search.run(with_server, seed, set_up_member)
}
