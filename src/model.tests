// Runs generated histories on the server and on a plain model of NOTES.md, and compares what each
// member is shown after every step. The model calls none of the server's code.
import server/scenarios { TestClient, kill, start }
import ./forum { identify, list_species, post, with_forum }

with scenarios

type Person = ann | bo | mo
type Bird = robin | harrier | hen_harrier | osprey | ospreys | osprey_and_harrier | io | oriole

// Any bird's name may be listed.
fn Bird.protects(self, bird: Bird) -> Bool {
  self == bird or (@name.size >= 3 and bird.name.contains(@name))
}

// A small world, in which sightings often share a cell, and are often linked by a chain.
type Square = Int where 0 <= it <= 3
type Hour = Int where 0 <= it <= 3
data Spot { square: Square, hour: Hour }

data Sighting { by: Person, bird: Bird, spot: Spot }

// An upload is picked by its position, counting round the list as often as it takes.
type Step =
  | upload(Sighting)
  | reidentify(Person, u8, Bird)
  | delete(Person, u8)
  | confirm(Person, u8, Bool)
  | reassess(Person, u8)
  | list(Bird, Bool)
  | crash

type Steps = List<Step> where it.size <= 16

data Upload { id: Text, sighting: Sighting, is_confirmed: Bool = false }

data Model {
  uploads: List<Upload> = [],  // oldest first
  reports: List<(Spot, Bird)> = [],
  listed: List<Bird> = [],
}

fn Model.outing_at(self, first: Spot) -> List<Spot> {
  var found: List<Spot> = [first], done = 0
  while done < found.size {
    from = copy found[done]
    for (to, _) in @reports {
      if (from.square - to.square).abs() <= 1 and (from.hour - to.hour).abs() <= 2 {
        found.push_unique(to)
      }
    }

    done += 1
  }

  found
}

fn Model.is_protected(self, spot: Spot) -> Bool {
  outing = @outing_at(spot)
  @reports.any(((at, bird)) => outing.has(at) and @listed.any(name => name.protects(bird)))
}

fn Model.reassess(edit self, spot: Spot) {
  outing = @outing_at(spot)
  @reports.retain(((at, _)) => not outing.has(at))
  for upload in @uploads {
    @reports.push_unique((upload.sighting.spot, upload.sighting.bird))
  }
}

fn Model.pick(self, n: u8) -> Size? {
  if @uploads.is_empty() { none } else { Int(n) % @uploads.size }
}

fn Upload.is_trusted_to(self, person: Person) -> Bool { person == :mo or person == @sighting.by }

// Takes the step on the server and in the model. `clients` has one for each Person.
fn Model.take_step(edit self, clients: [TestClient], step: Step) {
  match step {
    :upload(sighting) => {
      Sighting { by, bird, spot } = sighting
      (place, time) = ("54.{spot.square}3,-2.57", "2026-05-10T0{spot.hour}:30:00Z")
      @uploads.push(Upload { id: post(clients[Int(by)], bird.name, place, time), sighting })
      @reports.push((spot, bird))
    }
    :reidentify(person, n, bird) => {
      edit upload = @uploads[@pick(n) else return]
      status = identify(clients[Int(person)], upload.id, bird.name).status()
      expect status == if upload.is_trusted_to(person) { 204 } else { 403 }
      if status == 204 {
        upload.sighting.bird = bird
        @reports.push((upload.sighting.spot, bird))
      }
    }
    :delete(person, n) => {
      at = @pick(n) else return
      status = clients[Int(person)].delete("/uploads/{@uploads[at].id}").status()
      expect status == if @uploads[at].is_trusted_to(person) { 204 } else { 403 }
      if status == 204 { @uploads.remove(at) }
    }
    :confirm(person, n, is_confirmed) => {
      edit upload = @uploads[@pick(n) else return]
      (client, path) = (clients[Int(person)], "/uploads/{upload.id}/confirmation")
      status = (if is_confirmed { client.put(path, "") } else { client.delete(path) }).status()
      expect status == if person == :mo { 204 } else { 403 }
      if status == 204 { upload.is_confirmed = is_confirmed }
    }
    :reassess(person, n) => {
      upload = copy @uploads[@pick(n) else return]
      status = clients[Int(person)].post("/uploads/{upload.id}/outing/reassessment", "").status()
      expect status == if person == :mo { 200 } else { 403 }
      if status == 200 { @reassess(upload.sighting.spot) }
    }
    :list(bird, is_listed) => {
      mo = clients[Int(Person.mo)]
      _ = if is_listed {
        list_species(mo, bird.name)
      } else {
        mo.delete("/sensitive-species/{bird.name}")
      }

      @listed.retain(other => other != bird)
      if is_listed { @listed.push(bird) }
    }
    :crash => {
      kill()
      start([])
    }
  }
}

fn Model.expect_shown_to(self, client: TestClient, person: Person) {
  shown = client.get("/uploads")
  expect shown.int_at("uploads.size") == @uploads.size
  for i, upload in @uploads.reversed() {
    is_protected = @is_protected(upload.sighting.spot)
    is_hidden = is_protected and not upload.is_trusted_to(person)
    expect shown.text_at("uploads.{i}.id") == upload.id
    expect shown.text_at("uploads.{i}.species") == upload.sighting.bird.name
    expect shown.json_at("uploads.{i}.is_protected") == "{is_protected}"
    expect shown.text_at("uploads.{i}.location.precision")
      == if is_hidden { "square" } else { "exact" }
    expect client.get("/uploads/{upload.id}/file").status()
      == if is_hidden and not upload.is_confirmed { 403 } else { 200 }
  }
}

test "the server agrees with a plain model" (opening: [Sighting; 4], steps: Steps) {
  set_time_limit(5m)
  with_forum((mo, ann, bo) => {
    clients = [ann, bo, mo]
    var model = Model { listed: [:hen_harrier] }  // `with_forum` has listed it.
    model.take_step(clients, :list(:harrier, true))
    for sighting in opening { model.take_step(clients, :upload(sighting)) }
    for step in steps {
      model.take_step(clients, step)
      for person in Person.all { model.expect_shown_to(clients[Int(person)], person) }
    }
  })
}
