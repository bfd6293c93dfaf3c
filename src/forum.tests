// Helpers for the scenes, which run the real server on a simulated network, disk and clock.
import json
import server/scenarios { Reply, TestClient, anonymous, as_user, stored_rows }
import ./main

pub const password = "a long password"

pub fn with_server(scene: fn()) {
  scenarios.run(main.main, settings: ["ADMIN_NAME=boss", "ADMIN_PASSWORD={password}"], scene)
}

pub fn sign_up(name: Str) -> TestClient { as_user(name).with_login(enter("/join", name)) }
pub fn log_in(name: Str) -> TestClient { as_user(name).with_login(enter("/login", name)) }
pub fn admin() -> TestClient { log_in("boss") }

pub fn moderator(name: Str = "mo") -> TestClient {
  member = sign_up(name)
  expect admin().put("/moderators/{name}", "").status() == 204
  member
}

// `path` is "/join" or "/login".
pub fn enter(path: Str, name: Str) -> Reply {
  anonymous().post(path, json.object().put("name", name).put("password", password).finish())
}

pub fn list_species(
  client: TestClient,
  name: Str,
  from: Str = "04-01",
  to: Str = "07-31",
) -> Reply {
  list_seasons(client, name, [(from, to)])
}

pub fn list_seasons(client: TestClient, name: Str, seasons: [(Str, Str)]) -> Reply {
  items = seasons.map(((from, to)) => json.object().put("from", from).put("to", to).finish())
  client.put("/sensitive-species/{name.percent_encode()}", "\{\"seasons\":[{items.join(",")}]}")
}

pub const nest = "54.123456,-2.567891"
pub const in_season = "2026-05-10T08:30:00Z"

// What's shown in place of a protected point at the nest.
pub const nest_square =
  `{"precision":"square","south":54.100000,"west":-2.600000,"north":54.200000,"east":-2.500000}`

// The reply's status, and its error code.
pub fn refusal(reply: Reply) -> (Int, Text) { (reply.status(), reply.text_at("error")) }

// `place` is a latitude and a longitude, with a comma between them.
pub fn try_post(
  client: TestClient,
  species: Str,
  place: Str = nest,
  seen_at: Str = in_season,
  file: Str = "a photo",
) -> Reply {
  client.post("/uploads?{sighting_query(species, place, seen_at)}", file, :text)
}

pub fn try_draft(
  client: TestClient,
  species: Str?,
  place: Str = nest,
  seen_at: Str = in_season,
  file: Str = "a photo",
) -> Reply {
  client.post("/drafts?{sighting_query(species, place, seen_at)}", file, :text)
}

fn sighting_query(species: Str?, place: Str, seen_at: Str) -> Text {
  (latitude, longitude) = place.cut(',')
  at = "latitude={latitude}&longitude={longitude else ""}"
  named = if species is some(name) { "species={name.percent_encode()}&" } else { "" }
  "{named}seen_at={seen_at}&{at}"
}

// Makes an upload, and returns its id.
pub fn post(client: TestClient, species: Str, place: Str = nest, seen_at: Str = in_season) -> Text {
  id_of(try_post(client, species, place, seen_at))
}

pub fn draft(
  client: TestClient,
  species: Str?,
  place: Str = nest,
  seen_at: Str = in_season,
) -> Text {
  id_of(try_draft(client, species, place, seen_at))
}

fn id_of(reply: Reply) -> Text {
  expect reply.status() == 201
  reply.text_at("id")
}

// The upload's location as it's shown to this client, in JSON.
pub fn location(client: TestClient, id: Str) -> Text {
  client.get("/uploads/{id}").json_at("location")
}

// Returns "exact" or "square".
pub fn precision(client: TestClient, id: Str) -> Text {
  client.get("/uploads/{id}").text_at("location.precision")
}

// The listings that protect the upload's outing, in alphabetical order.
pub fn protected_for(moderator: TestClient, id: Str) -> List<Text> {
  reply = moderator.get("/uploads/{id}/outing")
  List
    .filled_by(Size(reply.int_at("protected_for.size")), i => reply.text_at("protected_for.{i}"))
    .sorted()
}

pub fn reassess_outing(client: TestClient, id: Str) -> Reply {
  client.post("/uploads/{id}/outing/reassessment", "")
}

// The reports that count against a quota, in a scene where only one member has made any.
pub fn reports_counted() -> Int {
  rows = stored_rows("reports_made")
  expect rows.size == 1
  rows[0].value.to_int() else panic("it's a count")
}

// Starts a server on which hen harriers are sensitive from April to July, and gives the scene a
// moderator and two members.
pub fn with_forum(scene: fn(TestClient, TestClient, TestClient)) {
  with_server(() => {
    mo = moderator()
    expect list_species(mo, "Hen Harrier").status() == 200
    scene(mo, sign_up("ann"), sign_up("bo"))
  })
}

pub fn identify(client: TestClient, id: Str, species: Str) -> Reply {
  client.patch("/uploads/{id}", json.object().put("species", species).finish())
}

pub fn swap_file(client: TestClient, id: Str, file: Str, media_type: Str = "text/plain") -> Reply {
  client.with_header("content-type", media_type).put("/uploads/{id}/file", file)
}

// The text of the file, or none if it's held back until it's confirmed. The upload's view has to
// agree that it's held back, and any other refusal fails the test.
pub fn released(client: TestClient, id: Str) -> Text? {
  download = client.get("/uploads/{id}/file")
  if download.status() == 200 { return download.body }
  expect refusal(download) == (403, "unconfirmed")
  shown = client.get("/uploads/{id}")
  expect shown.json_at("is_confirmed") == "false" and not shown.body.contains("\"file\"")
  none
}

pub fn etag_of(client: TestClient, id: Str) -> Text {
  client.get("/uploads/{id}/file").header("etag")
}

pub fn confirm(client: TestClient, id: Str, if_match: Str) -> Reply {
  client.with_header("if-match", if_match).put("/uploads/{id}/confirmation", "")
}

// Downloads the file, and confirms what was sent.
pub fn approve(moderator: TestClient, id: Str) -> Reply {
  confirm(moderator, id, etag_of(moderator, id))
}

pub fn publish(client: TestClient, ids: [Text]) -> Reply {
  client.post("/drafts/publication", json.object().put("uploads", ids).finish())
}

// Follows the pages of a search to its end, two uploads at a time, and returns their ids.
pub fn found(client: TestClient, query: Str) -> List<Text> {
  all_pages(client, "/uploads?limit=2&{query}")
}

pub fn drafts_found(client: TestClient, query: Str = "") -> List<Text> {
  all_pages(client, "/drafts?limit=2&{query}")
}

pub fn all_pages(client: TestClient, search: Str) -> List<Text> {
  var ids = List<Text>(), cursor = ""
  loop {
    reply = client.get("{search}&cursor={cursor.percent_encode()}")
    for i in 0..reply.int_at("uploads.size") { ids.push(reply.text_at("uploads.{i}.id")) }
    if not reply.body.contains("\"next\"") { return ids }
    cursor = reply.text_at("next")
  }
}
