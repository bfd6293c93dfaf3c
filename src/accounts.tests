import json
import tasks
import unicode
import server/scenarios { TestClient, anonymous, as_user, day, start, wait }
import ./forum {
  admin, confirm, draft, enter, etag_of, list_species, moderator, password, post, refusal, sign_up,
  with_forum, with_server,
}

with scenarios

test "a member may join and log in by a form, as well as by JSON" {
  with_server(() => {
    for path in ["/join", "/login"] {
      reply = anonymous().post(path, "name=ann&password=ann+password", :form)
      expect as_user("ann").with_login(reply).get("/uploads").status() == 200
    }
  })
}

test "an old session needs the password to delete the account" {
  with_server(() => {
    ann = sign_up("ann")
    wait(day)
    expect ann.delete("/me").status() == 403
    expect ann.call("DELETE", "/me", json.object().put("password", password).finish()).status()
      == 204
  })
}

test "the last admin can't leave, and a moderator can" {
  with_server(() => {
    (boss, _) = (admin(), sign_up("bo"))
    ids = [post(boss, "Robin"), draft(boss, "Wren")]
    expect refusal(boss.delete("/me")) == (409, "last_admin")
    wait(1m)
    for id in ids { expect boss.get("/uploads/{id}").status() == 200 }

    expect boss.put("/moderators/bo", "").status() == 204
    expect forum.log_in("bo").delete("/me").status() == 204
  })
}

fn add_admin(name: Str) { start(["ADMIN_NAME={name}", "ADMIN_PASSWORD={password}"]) }

test "an admin may leave while another remains" {
  with_server(() => {
    add_admin("deputy")
    expect admin().delete("/me").status() == 204
    expect refusal(forum.log_in("deputy").delete("/me")) == (409, "last_admin")
  })
}

test "of two admins who leave at the same time, one stays" {
  with_server(() => {
    add_admin("deputy")
    (admins, _) = ([admin(), forum.log_in("deputy")], sign_up("ann"))
    statuses = simulate(only: [], () => tasks.map_index(2, i => admins[i].delete("/me").status()))
    expect statuses.sorted() == [204, 409]
    expect admins[if statuses[0] == 409 { 0 } else { 1 }].put("/moderators/ann", "").status() == 204
  })
}

type Person = boss | deputy | mo | ann
type Step = leaves(Person) | appoints(Person, Person) | dismisses(Person, Person)
type Steps = List<Step> where it.size <= 8

test "whoever leaves, appoints or dismisses, someone can still choose moderators" (steps: Steps) {
  set_time_limit(2m)
  with_server(() => {
    add_admin("deputy")
    clients = [admin(), forum.log_in("deputy"), moderator(), sign_up("ann")]
    _ = sign_up("bo")
    var present: List<Person> = Person.all
    for step in steps + Person.all.map(person => Step.leaves(person)) {
      match step {
        :leaves(person) => if present.has(person) {
          admins = present.filter(other => other is :boss | :deputy)
          status = clients[Int(person)].delete("/me").status()
          expect status == if admins == [person] { 409 } else { 204 }
          if status == 204 { present.retain(other => other != person) }
        }
        :appoints(by, whom) => _ = clients[Int(by)].put("/moderators/{whom.name}", "")
        :dismisses(by, whom) => _ = clients[Int(by)].delete("/moderators/{whom.name}")
      }

      expect clients.any(client => client.put("/moderators/bo", "").status() == 204)
    }
  })
}

test "only an admin appoints and dismisses moderators" {
  with_server(() => {
    (boss, mo, ann) = (admin(), moderator(), sign_up("ann"))
    expect list_species(mo, "Osprey").status() == 200
    expect ann.put("/moderators/ann", "").status() == 403
    expect mo.put("/moderators/ann", "").status() == 403
    expect boss.put("/moderators/nobody", "").status() == 404
    expect boss.delete("/moderators/boss").status() == 403

    expect boss.delete("/moderators/mo").status() == 204
    expect list_species(mo, "Osprey").status() == 403
  })
}

// Returns false if nobody may join with that name.
fn joins_and_serves(boss: TestClient, name: Str) -> Bool {
  joined = enter("/join", name)
  if joined.status() == 400 { return false }
  expect joined.status() == 200
  for (method, status) in [("PUT", 200), ("DELETE", 403)] {
    expect boss.call(method, "/moderators/{name.percent_encode()}", "").status() == 204
    member = as_user("member").with_login(enter("/login", name))
    expect list_species(member, "Osprey").status() == status
  }

  true
}

test "a member who's named with an email address is appointed and dismissed" {
  with_server(() => {
    boss = admin()
    for name in ["jo@example.org", "Jo @ Minsmere"] { expect joins_and_serves(boss, name) }
    expect boss.put("/moderators/nobody%40example.org", "").status() == 404
  })
}

test "so is one with any ASCII character in their name" {
  set_time_limit(2m)
  with_server(() => {
    boss = admin()
    for byte in 0..128 {
      c = Char(u8(byte))
      for name in ["{c}{byte}", "{byte}{c}2F", "jo{byte}{c}", "jo{byte}{c}@example.org"] {
        _ = joins_and_serves(boss, name)
      }
    }
  })
}

test "so is one with any other name" (name: Text) {
  with_server(() => {
    if unicode.name_key(name) != "boss" { _ = joins_and_serves(admin(), name) }
  })
}

test "what a moderator does while being dismissed is either done or refused" {
  with_forum((mo, ann, bo) => {
    (boss, harrier, robin) = (admin(), post(ann, "Hen Harrier"), post(ann, "Robin"))
    etag = etag_of(mo, harrier)
    (_, confirmed, deleted) = simulate(
      only: [],
      () => tasks.all(
        () => boss.delete("/moderators/mo"),
        () => confirm(mo, harrier, etag),
        () => mo.delete("/uploads/{robin}"),
      ),
    )

    expect (confirmed.status(), bo.get("/uploads/{harrier}/file").status()) is (204, 200)
      | (403, 403)
    expect (deleted.status(), bo.get("/uploads/{robin}").status()) is (204, 404) | (403, 200)
  })
}
