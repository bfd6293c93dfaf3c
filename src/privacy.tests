// Runs the server in two worlds that differ in where, within their squares, protected uploads were
// made, or in a member's drafts, and compares everything that other members are sent.
import server/scenarios { TestClient }
import server/two_worlds
import ./forum {
  admin, approve, draft, drafts_found, found, identify, list_species, nest, post, publish,
  reassess_outing, sign_up, swap_file, try_draft, try_post, with_forum, with_server,
}

with scenarios

// How far a point is from its square's south-west corner, in millionths of a degree.
type Within = Int where 0 <= it < 100_000
data Offset { north: Within, east: Within }

type Degrees = Decimal(6)

// The scenes' square has its south-west corner at 54.1, -2.6.
fn Offset.latitude(self) -> Text { Degrees.units(54_100_000 + @north).text() }
fn Offset.longitude(self) -> Text { Degrees.units(-2_600_000 + @east).text() }
fn Offset.place(self) -> Text { "{@latitude()},{@longitude()}" }

// How the secret upload comes to be protected, and what a moderator does with it then.
type Story =
  | listed_later
  | beside_a_nest
  | linked_to_a_nest
  | reidentified
  | reidentified_and_back
  | beside_a_deleted_nest
  | confirmed
  | confirmation_withdrawn
  | reassessed

fn Story.secret_bird(self) -> Str {
  match self {
    :listed_later => "Osprey"
    :confirmed | :confirmation_withdrawn => "Hen Harrier"
    else => "Robin"
  }
}

// Each story has a day to itself, and so an outing.
fn Story.time(self) -> Text { "2026-05-{10 + Int(self)}T08:30:00Z" }

fn Story.play(self, boss: TestClient, ann: TestClient, id: Str) {
  (confirmation, time) = ("/uploads/{id}/confirmation", @time())
  match self {
    :listed_later => _ = list_species(boss, "Osprey")
    :beside_a_nest => _ = post(boss, "Hen Harrier", nest, time)
    :linked_to_a_nest => {
      _ = post(boss, "Hen Harrier", "54.35,-2.55", time)
      _ = post(boss, "Wren", "54.25,-2.55", time)
    }
    :reidentified => _ = identify(boss, id, "Hen Harrier")
    :reidentified_and_back => for name in ["Hen Harrier", "Robin"] { _ = identify(ann, id, name) }
    :beside_a_deleted_nest => _ = ann.delete("/uploads/{post(ann, "Hen Harrier", nest, time)}")
    :confirmed => expect approve(boss, id).status() == 204
    :confirmation_withdrawn => {
      expect approve(boss, id).status() == 204
      expect boss.delete(confirmation).status() == 204
    }
    :reassessed => {
      _ = post(ann, "Hen Harrier", nest, time)
      expect reassess_outing(boss, id).status() == 200
    }
  }
}

// Aims searches at a point, and follows each through all of its pages.
fn search_around(client: TestClient, at: Offset) {
  (north, east) = (at.latitude(), at.longitude())
  area = "south={north}&west={east}&north={north}&east={east}"
  near = "near_latitude={north}&near_longitude={east}"
  for query in [area, near, "{area}&{near}&awaiting_confirmation=true"] { _ = found(client, query) }
}

test "however an upload came to be protected, other members can't tell where in its square it is" {
  set_time_limit(10m)
  corners = [Offset { north: 0, east: 0 }, Offset { north: 99_999, east: 99_999 }]
  two_worlds.run(with_server, worlds => {
    (boss, ann, bo) = (admin(), sign_up("ann"), sign_up("bo"))
    _ = list_species(boss, "Hen Harrier")
    for i, story in Story.all {
      // The uploads go to alternate corners, so that their true order differs between the worlds.
      (here, there) = (corners[i % 2].place(), corners[1 - i % 2].place())

      // A file is no secret once it has been confirmed. Until then, even its size is one.
      other_file = if story is :confirmed { "GPS: here" } else { "GPS: over there" }
      secret = worlds.secretly_either(
        owner: ann,
        outsiders: [bo],
        () => try_post(ann, story.secret_bird(), here, story.time(), file: "GPS: here"),
        () => try_post(ann, story.secret_bird(), there, story.time(), file: other_file),
      )

      story.play(boss, ann, secret.text_at("id"))
    }

    // Bo sees his own decoys exactly, so the secret uploads are sorted and paged among exact ones.
    for corner in corners {
      _ = post(bo, "Dipper", corner.place(), Story.beside_a_nest.time())
    }

    for corner in corners { search_around(bo, corner) }
  })
}

test "no search tells apart two protected uploads in one square" (
  first: Offset,
  second: Offset,
  aim: Offset,
) {
  with_forum((_, ann, bo) => {
    ids = [post(ann, "Hen Harrier", first.place()), post(ann, "Robin", second.place())]
    for at in [first, second, aim] {
      (north, east) = (at.latitude(), at.longitude())
      expect found(bo, "south={north}&west={east}&north={north}&east={east}") == ids.reversed()

      near = "/uploads?near_latitude={north}&near_longitude={east}"
      both = bo.get(near)
      for i, id in ids { expect both.text_at("uploads.{i}.id") == id }
      expect both.json_at("uploads.0.location") == both.json_at("uploads.1.location")
      metres = both.int_at("uploads.0.distance_metres")
      expect both.int_at("uploads.1.distance_metres") == metres
      expect bo.get("{near}&limit=1").text_at("next") == "{metres}.{ids[0]}"
    }
  })
}

test "other members learn nothing of the file that replaces a confirmed one" {
  set_time_limit(5m)
  two_worlds.run(with_server, worlds => {
    (boss, ann, bo) = (admin(), sign_up("ann"), sign_up("bo"))
    _ = list_species(boss, "Hen Harrier")
    id = post(ann, "Hen Harrier")
    expect approve(boss, id).status() == 204
    _ = worlds.secretly_either(
      owner: ann,
      outsiders: [bo],
      () => swap_file(ann, id, "GPS: here", "image/png"),
      () => swap_file(ann, id, "GPS: over there", "image/jpeg"),
    )
  })
}

// The draft neither joins outings nor protects one, since others are allowed to notice that.
test "other members can't tell that a draft exists, even when the rest of its walk is published" {
  set_time_limit(5m)
  two_worlds.run(with_server, worlds => {
    (boss, ann, bo) = (admin(), sign_up("ann"), sign_up("bo"))
    first = draft(ann, "Robin")
    secret = worlds.secretly(owner: ann, outsiders: [bo], () => {
      made = try_draft(ann, "Dipper")
      expect approve(boss, made.text_at("id")).status() == 204
      made
    })

    expect publish(ann, [first, draft(ann, "Wren")]).status() == 204

    own = List.filled_by(3, _ => draft(bo, "Wren"))
    _ = publish(bo, [own[0], first, secret.text_at("id")])
    _ = post(bo, "Wren")
    for query in ["", "near_latitude=54&near_longitude=-2"] {
      _ = (found(bo, query), drafts_found(bo, query))
    }
  })
}
