// Runs generated histories on the server and on a plain model of NOTES.md, and compares what each
// member is shown after every step. The model calls none of the server's code.
import server/scenarios { TestClient, kill, start }
import ./forum {
  confirm, draft, etag_of, identify, list_species, post, publish, swap_file, with_forum,
}

with scenarios

type Person = ann | bo | mo
type Bird = robin | harrier | hen_harrier | osprey | ospreys | osprey_and_harrier | io | oriole

// Any bird's name may be listed.
fn Bird.protects(self, bird: Bird) -> Bool {
  self == bird or (@name.size >= 3 and bird.name.contains(@name))
}

// A small world, in which sightings often share a cell, and are often linked by a chain.
type Square = Int where 0 <= it <= 3
type Hour = Int where 0 <= it <= 3
data Spot { square: Square, hour: Hour }

fn Spot.place(self) -> Text { "54.{@square}3,-2.57" }
fn Spot.time(self) -> Text { "2026-05-10T0{@hour}:30:00Z" }

data Sighting { by: Person, bird: Bird, spot: Spot }
data Draft { by: Person, bird: Bird?, spot: Spot }

table Photo | text: Str       | media_type: Str {
  first     | "a photo"       | "text/plain"
  retyped   | "a photo"       | "image/png"
  cropped   | "a better crop" | "text/plain"
}

// Which ETag a confirmation gives: that of the upload's file now, or of its first one.
type Naming = current | first | nothing

type Picks = List<u8> where it.size <= 3

// An upload is picked by its position, counting round the list as often as it takes.
type Step =
  | upload(Sighting)
  | draft(Draft)
  | publish(Person, Picks)
  | publish_own_drafts(Person)
  | reidentify(Person, u8, Bird)
  | swap(Person, u8, Photo)
  | delete(Person, u8)
  | confirm(Person, u8, Naming)
  | withdraw(Person, u8)
  | reassess(Person, u8)
  | list(Bird, Bool)
  | crash

type Steps = List<Step> where it.size <= 16

data Upload {
  id: Text,
  by: Person,
  bird: Bird?,
  spot: Spot,
  first_etag: Text,
  photo: Photo = :first,
  is_confirmed: Bool = false,
}

data Model {
  uploads: List<Upload> = [],  // oldest first
  published: List<Text> = [],  // the earliest first
  reports: List<(Spot, Bird?)> = [],
  listed: List<Bird> = [],
}

fn Model.outing_at(self, first: Spot) -> List<Spot> {
  var found: List<Spot> = [first], done = 0
  while done < found.size {
    from = copy found[done]
    for (to, _) in @reports {
      if (from.square - to.square).abs() <= 1 and (from.hour - to.hour).abs() <= 2 {
        found.push_unique(to)
      }
    }

    done += 1
  }

  found
}

fn Model.is_protected(self, spot: Spot) -> Bool {
  outing = @outing_at(spot)
  @reports.any(((at, bird)) => {
    outing.has(at) and bird is some(named) and @listed.any(name => name.protects(named))
  })
}

fn Model.reassess(edit self, spot: Spot) {
  outing = @outing_at(spot)
  @reports.retain(((at, _)) => not outing.has(at))
  for upload in @uploads { @reports.push_unique((upload.spot, upload.bird)) }
}

fn Model.pick(self, n: u8) -> Size? {
  if @uploads.is_empty() { none } else { Int(n) % @uploads.size }
}

fn Upload.is_trusted_to(self, person: Person) -> Bool { person == :mo or person == @by }

fn Model.is_draft(self, upload: Upload) -> Bool { not @published.has(upload.id) }

fn Model.is_secret_from(self, person: Person, upload: Upload) -> Bool {
  @is_draft(upload) and not upload.is_trusted_to(person)
}

fn Model.status_of_change(self, person: Person, upload: Upload) -> Int {
  if upload.is_trusted_to(person) { 204 } else if @is_draft(upload) { 404 } else { 403 }
}

fn Model.status_of_publication(self, person: Person, chosen: [Upload]) -> Int {
  if chosen.is_empty() or chosen.any(one => chosen.count(other => other.id == one.id) > 1) {
    return 400
  }

  if chosen.any(upload => @is_secret_from(person, upload)) { return 404 }
  if chosen.any(upload => upload.by != person) { return 403 }
  for unnamed in @uploads.filter(upload => upload.by == person and upload.bird is none) {
    outing = @outing_at(unnamed.spot)
    if chosen.any(upload => @is_draft(upload) and outing.has(upload.spot)) { return 409 }
  }

  204
}

fn Model.publish_as(edit self, client: TestClient, person: Person, chosen: [Upload]) {
  status = publish(client, chosen.map(upload => upload.id)).status()
  expect status == @status_of_publication(person, chosen)
  if status != 204 { return }
  for upload in @uploads {
    if chosen.has(upload) { @published.push_unique(upload.id) }
  }
}

// Takes the step on the server and in the model. `clients` has one for each Person.
fn Model.take_step(edit self, clients: [TestClient], step: Step) {
  match step {
    :upload(Sighting { by, bird, spot }) => {
      id = post(clients[Int(by)], bird.name, spot.place(), spot.time())
      @uploads.push(Upload { id, by, bird, spot, first_etag: etag_of(clients[Int(by)], id) })
      @published.push(id)
      @reports.push((spot, bird))
    }
    :draft(Draft { by, bird, spot }) => {
      id = draft(clients[Int(by)], bird?.name, spot.place(), spot.time())
      @uploads.push(Upload { id, by, bird, spot, first_etag: etag_of(clients[Int(by)], id) })
      @reports.push((spot, bird))
    }
    :publish(person, picks) => {
      chosen = picks.filter_map(n => @pick(n)).map(at => @uploads[at])
      @publish_as(clients[Int(person)], person, chosen)
    }
    :publish_own_drafts(person) => {
      chosen = @uploads.filter(
        upload => upload.by == person and @is_draft(upload) and upload.bird is not none
      )
      @publish_as(clients[Int(person)], person, chosen)
    }
    :reidentify(person, n, bird) => {
      at = @pick(n) else return
      status = identify(clients[Int(person)], @uploads[at].id, bird.name).status()
      expect status == @status_of_change(person, @uploads[at])
      if status == 204 {
        @uploads[at].bird = bird
        @reports.push((@uploads[at].spot, bird))
      }
    }
    :swap(person, n, photo) => {
      at = @pick(n) else return
      upload = copy @uploads[at]
      status = swap_file(clients[Int(person)], upload.id, photo.text, photo.media_type).status()
      refusal = if @is_secret_from(person, upload) { 404 } else { 403 }
      expect status == if person == upload.by { 204 } else { refusal }
      if status == 204 and photo != upload.photo {
        @uploads[at] = Upload { ..upload, photo, is_confirmed: false }
      }
    }
    :delete(person, n) => {
      at = @pick(n) else return
      status = clients[Int(person)].delete("/uploads/{@uploads[at].id}").status()
      expect status == @status_of_change(person, @uploads[at])
      if status == 204 { @uploads.remove(at) }
    }
    :confirm(person, n, naming) => {
      edit upload = @uploads[@pick(n) else return]
      (client, current) = (clients[Int(person)], etag_of(clients[Int(upload.by)], upload.id))
      (reply, for_a_moderator) = match naming {
        :current => (confirm(client, upload.id, current), 204)
        :first => (
          confirm(client, upload.id, upload.first_etag),
          if upload.photo is :first { 204 } else { 412 },
        )
        :nothing => (client.put("/uploads/{upload.id}/confirmation", ""), 428)
      }

      expect reply.status() == if person == :mo { for_a_moderator } else { 403 }
      if reply.status() == 204 { upload.is_confirmed = true }
    }
    :withdraw(person, n) => {
      edit upload = @uploads[@pick(n) else return]
      status = clients[Int(person)].delete("/uploads/{upload.id}/confirmation").status()
      expect status == if person == :mo { 204 } else { 403 }
      if status == 204 { upload.is_confirmed = false }
    }
    :reassess(person, n) => {
      upload = copy @uploads[@pick(n) else return]
      status = clients[Int(person)].post("/uploads/{upload.id}/outing/reassessment", "").status()
      expect status == if person == :mo { 200 } else { 403 }
      if status == 200 { @reassess(upload.spot) }
    }
    :list(bird, is_listed) => {
      mo = clients[Int(Person.mo)]
      _ = if is_listed {
        list_species(mo, bird.name)
      } else {
        mo.delete("/sensitive-species/{bird.name}")
      }

      @listed.retain(other => other != bird)
      if is_listed { @listed.push(bird) }
    }
    :crash => {
      kill()
      start([])
    }
  }
}

fn Model.expect_shown_to(self, client: TestClient, person: Person) {
  published = @published.flat_map(id => @uploads.filter(upload => upload.id == id))
  @expect_listed(client, person, "/uploads", published)
  drafts = @uploads.filter(upload => @is_draft(upload) and upload.is_trusted_to(person))
  @expect_listed(client, person, "/drafts", drafts)
  for secret in @uploads.filter(upload => @is_secret_from(person, upload)) {
    expect client.get("/uploads/{secret.id}/file").status() == 404
  }
}

fn Model.expect_listed(
  self,
  client: TestClient,
  person: Person,
  path: Str,
  earliest_first: [Upload],
) {
  shown = client.get(path)
  expect shown.int_at("uploads.size") == earliest_first.size
  for i, upload in earliest_first.reversed() {
    is_protected = @is_protected(upload.spot)
    is_hidden = is_protected and not upload.is_trusted_to(person)
    expect shown.text_at("uploads.{i}.id") == upload.id
    match upload.bird {
      some(bird) => expect shown.text_at("uploads.{i}.species") == bird.name
      none => expect not shown.json_at("uploads.{i}").contains("species")
    }

    expect shown.json_at("uploads.{i}.is_draft") == "{@is_draft(upload)}"
    expect shown.json_at("uploads.{i}.is_protected") == "{is_protected}"
    expect shown.text_at("uploads.{i}.location.precision")
      == if is_hidden { "square" } else { "exact" }
    expect shown.json_at("uploads.{i}.is_confirmed") == "{upload.is_confirmed}"
    download = client.get("/uploads/{upload.id}/file")
    expect download.status() == if is_hidden and not upload.is_confirmed { 403 } else { 200 }
    if download.status() == 200 {
      expect download.body == upload.photo.text
      expect shown.text_at("uploads.{i}.file.media_type") == upload.photo.media_type
      expect shown.int_at("uploads.{i}.file.size") == upload.photo.text.size
    }
  }
}

test "the server agrees with a plain model" (
  drafts: [Draft; 3],
  opening: [Sighting; 4],
  steps: Steps,
) {
  set_time_limit(5m)
  with_forum((mo, ann, bo) => {
    clients = [ann, bo, mo]
    var model = Model { listed: [:hen_harrier] }  // `with_forum` has listed it.
    model.take_step(clients, :list(:harrier, true))
    for each_draft in drafts { model.take_step(clients, :draft(each_draft)) }
    for sighting in opening { model.take_step(clients, :upload(sighting)) }
    for step in steps {
      model.take_step(clients, step)
      for person in Person.all { model.expect_shown_to(clients[Int(person)], person) }
    }
  })
}
