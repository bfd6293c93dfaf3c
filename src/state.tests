// These tests break each rule in `State.rules` on purpose. The routes never do, so nothing else
// would notice if a rule were weakened or removed.
import server/attachments
import ./access { Attachment, Stage }
import ./geo { Point }
import ./species { DayOfYear, Listing, Season }

// Returns the name of the rule that this edit breaks, if any. "mo" is a moderator, and Ann has a
// published upload, "a", and in another outing the confirmed "c", the draft "d" and the unnamed
// "u".
fn broken_rule(user_id: Str, make_edit: fn(edit State)) -> Text? {
  var before = State {}
  put_upload(edit before, "a", "ann")
  put_upload(edit before, "c", "ann", latitude: 5_000_000)
  confirm_as(edit before, "mo", "c")
  put_upload(edit before, "d", "ann", latitude: 5_000_000, stage: :draft)
  put_upload(edit before, "u", "ann", latitude: 5_000_000, name: none, stage: :draft)
  role = if user_id == "mo" { moderator_role } else { 0 }
  var after = copy before, tx = saved_state.fake_tx(user_id, Moment.epoch(), role)
  make_edit(edit after)
  saved_state.run_rules(before, after, edit tx)
  tx.broken_rule.map(broken => "{broken.text()}")
}

fn put_upload(
  edit state: State,
  id: Str,
  uploader: Str,
  latitude: geo.Latitude = 0,
  file: Str = "x",
  name: species.Name? = "Robin",
  stage: Stage = :published_at_once,
) {
  attachment = Attachment { file: attachments.fake_file(file), media_type: "image/png" }
  point = Point { latitude, longitude: 0 }
  state.save_upload(id, Upload(uploader, name, Moment.epoch(), point, attachment, stage))
}

fn list_osprey(edit state: State) {
  spring = Season { from: DayOfYear { month: 3, day: 1 }, to: DayOfYear { month: 6, day: 30 } }
  state.listings.put(species.key_of("Osprey"), Listing { name: "Osprey", seasons: [spring] })
}

test "only a moderator changes the listings" {
  expect broken_rule("mo", list_osprey) is none
  expect broken_rule("ann", list_osprey) == "only a moderator changes the listings"
}

test "only its uploader or a moderator changes an upload" {
  expect broken_rule(each("ann", "mo"), state => state.uploads.remove("a")) is none
  expect broken_rule("bo", state => state.uploads.remove("a"))
    == "only its uploader or a moderator changes an upload"
}

test "an upload keeps its true uploader, time and point" {
  rule = "an upload keeps its true uploader, time and point"
  expect broken_rule("bo", state => put_upload(edit state, "b", "bo")) is none
  expect broken_rule("bo", state => put_upload(edit state, "b", "ann")) == rule
  expect broken_rule("mo", state => put_upload(edit state, "a", "mo")) == rule
  expect broken_rule("ann", state => put_upload(edit state, "a", "ann", latitude: 1)) == rule
}

test "only its uploader replaces a file" {
  expect broken_rule("ann", state => put_upload(edit state, "a", "ann", file: "y")) is none
  expect broken_rule("mo", state => put_upload(edit state, "a", "ann", file: "y"))
    == "only its uploader replaces a file"
}

fn publish_draft(edit state: State) { _ = state.uploads.update("d", upload => upload.publish("p")) }

test "only its uploader publishes a draft, and that's final" {
  rule = "only its uploader publishes a draft, and that's final"
  expect broken_rule("ann", publish_draft) is none
  expect broken_rule("mo", publish_draft) == rule
  stage = each(Stage.draft, Stage.published_later("p"))
  expect broken_rule("ann", state => put_upload(edit state, "a", "ann", stage: stage)) == rule
}

test "only a draft that never had a name is unnamed" {
  rule = "only a draft that never had a name is unnamed"
  expect broken_rule("bo", state => put_upload(edit state, "b", "bo", name: none, stage: :draft))
    is none
  expect broken_rule("bo", state => put_upload(edit state, "b", "bo", name: none)) == rule
  broken = broken_rule("ann", state => {
    _ = state.uploads.update(each("a", "d"), upload => { upload.species = none })
  })

  expect broken == rule
}

test "an unnamed draft isn't published" {
  broken =
    broken_rule("ann", state => { _ = state.uploads.update("u", upload => upload.publish("p")) })

  expect broken == "only a draft that never had a name is unnamed"
}

test "not even a moderator takes an unnamed draft out of its outing" {
  broken = broken_rule("mo", state => {
    put_upload(edit state, "b", "mo", latitude: 9_000_000, name: none, stage: :draft)
    _ = state.outings.forget(state.outing_of("b"))
  })

  expect broken == "an outing knows of each of its birds"
}

test "an outing knows of each of its birds" {
  broken = broken_rule("ann", state => {
    _ = state.uploads.update("a", upload => { upload.species = "Osprey" })
  })

  expect broken == "an outing knows of each of its birds"
}

test "not even a moderator makes an outing forget a bird that's still there" {
  broken = broken_rule("mo", state => {
    for cell in state.outings.forget(state.outing_of("a")) {
      if each(true, false) { state.outings.report(cell, species.key_of("Wren")) }
    }
  })

  expect broken == "an outing knows of each of its birds"
  expect broken_rule("mo", state => state.reassess(state.outing_of("a"))) is none
}

fn delete_and_reassess(edit state: State) {
  outing = state.outing_of("a") catch _ { panic("Ann has that upload") }
  state.uploads.remove("a")
  state.reassess(outing)
}

test "only a moderator makes an outing forget" {
  expect broken_rule("mo", delete_and_reassess) is none
  expect broken_rule("ann", delete_and_reassess) == "only a moderator makes an outing forget"
  expect broken_rule("ann", state => { state.outings = Outings() })
    == "only a moderator makes an outing forget"
}

fn confirm_as(edit state: State, moderator: Str, id: Str = "a") {
  _ = state.uploads.update(id, upload => { upload.confirmed_by = moderator })
}

test "only a moderator confirms a file, in their own name" {
  rule = "only a moderator confirms a file, in their own name"
  expect broken_rule("mo", state => confirm_as(edit state, "mo")) is none
  expect broken_rule("mo", state => confirm_as(edit state, "max")) == rule
  expect broken_rule("ann", state => confirm_as(edit state, each("ann", "mo"))) == rule
  expect broken_rule("ann", state => put_upload(edit state, "c", "ann", latitude: 5_000_000))
    == rule
}

test "a confirmation never passes to another file" {
  stays_confirmed = each(true, false)
  broken = broken_rule("ann", state => {
    put_upload(edit state, "c", "ann", latitude: 5_000_000, file: "y")
    if stays_confirmed { confirm_as(edit state, "mo", "c") }
  })

  expect broken
    == if stays_confirmed { "a confirmation never passes to another file" } else { none }
}

// A fake Tx has no members, so it's as if the change had removed them all.
test "a forum keeps an admin" {
  var tx = saved_state.fake_tx("boss", Moment.epoch(), admin_role)
  saved_state.run_rules(State {}, State {}, edit tx)
  expect tx.broken_rule.map(broken => "{broken.text()}") == "a forum keeps an admin"
}
