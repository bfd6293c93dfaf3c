import server/scenarios { anonymous }
import ./forum {
  admin, identify, list_seasons, list_species, post, precision, refusal, sign_up, with_forum,
  with_server,
}

with scenarios

test "a moderator lists a species, and a member can't" {
  with_server(() => {
    listed = list_species(admin(), "Hen Harrier")
    expect listed.body == `{"species":"Hen Harrier","seasons":[{"from":"04-01","to":"07-31"}]}`
    expect list_species(sign_up("ann"), "Osprey").status() == 403
    expect list_species(anonymous(), "Osprey").status() == 401
  })
}

test "a listing needs a name and a real season" {
  with_server(() => {
    boss = admin()
    expect list_species(boss, "Osprey", to: "06-31").status() == 400
    expect boss.put("/sensitive-species/Osprey", `{"seasons":[]}`).status() == 400
    expect list_species(boss, "--").status() == 404
  })
}

test "a listing has up to 50 seasons, and replaces all of the earlier ones" {
  with_forum((mo, ann, bo) => {
    expect list_seasons(mo, "Osprey", [("03-01", "03-31"), ("09-01", "09-30")]).status() == 200
    ids = ["03", "06", "09"].map(month => {
      post(ann, "Osprey", "57.24,-3.69", "2026-{month}-15T12:00:00Z")
    })

    expect ids.map(id => precision(bo, id)) == ["square", "exact", "square"]

    (junes, listed) = (List.filled(51, ("06-01", "06-30")), bo.get("/sensitive-species").body)
    expect list_seasons(mo, "Osprey", junes).status() == 400
    expect bo.get("/sensitive-species").body == listed
    expect ids.map(id => precision(bo, id)) == ["square", "exact", "square"]

    expect list_seasons(mo, "Osprey", junes[..50]).status() == 200
    expect ids.map(id => precision(bo, id)) == ["exact", "square", "exact"]
  })
}

test "listings come in order of name, 200 to a page" {
  with_forum((mo, _, bo) => {
    birds = List.filled_by(199, i => "Bird {(i + 1).zero_pad(3)}")
    for name in birds + ["Osprey"] { expect list_species(mo, name).status() == 200 }

    first = bo.get("/sensitive-species")
    expect first.int_at("listings.size") == 200
    for i, name in birds + ["Hen Harrier"] { expect first.text_at("listings.{i}.species") == name }

    last = bo.get("/sensitive-species?cursor={first.text_at("next").percent_encode()}")
    expect last.int_at("listings.size") == 1 and last.text_at("listings.0.species") == "Osprey"
    expect not last.body.contains(`"next"`)
  })
}

test "another spelling replaces or removes the same listing" {
  with_server(() => {
    (boss, ann) = (admin(), sign_up("ann"))
    _ = list_species(boss, "Hen Harrier")
    _ = list_species(boss, "hen-harrier", from: "03-01")
    expect ann.get("/sensitive-species").int_at("listings.size") == 1
    expect ann.get("/sensitive-species").text_at("listings.0.seasons.0.from") == "03-01"

    expect ann.delete("/sensitive-species/HenHarrier").status() == 403
    expect boss.delete("/sensitive-species/HenHarrier").status() == 204
    expect boss.delete("/sensitive-species/HenHarrier").status() == 404
    expect ann.get("/sensitive-species").int_at("listings.size") == 0
  })
}

// In Hindi, the rosefinch and the parrot differ only in their vowel signs.
test "listing or removing one bird leaves the listing of another, and its nests stay hidden" {
  with_forum((mo, ann, bo) => {
    (rosefinch, parrot) = ("तूती", "तोता")
    _ = list_species(mo, rosefinch)
    id = post(ann, rosefinch)

    (reply, status) = if each(true, false) {
      (list_species(mo, parrot, from: "11-01", to: "01-31"), 409)
    } else {
      (mo.delete("/sensitive-species/{parrot.percent_encode()}"), 404)
    }

    expect precision(bo, id) == "square"
    expect reply.status() == status
  })
}

test "a name with a slash can be listed and removed" {
  with_forum((mo, ann, bo) => {
    id = post(ann, "Hen/Pallid Harrier")
    expect list_species(mo, "Hen/Pallid Harrier").status() == 200
    expect precision(bo, id) == "square"
    expect mo.delete("/sensitive-species/Hen%2FPallid%20Harrier").status() == 204
    expect precision(bo, id) == "exact"
  })
}

// The server library refuses any path that has a control byte, or a segment that's . or .., so a
// moderator has to type a space for those.
fn fit_for_a_path(name: Str) -> Text {
  var spaced = ""
  for c in name.chars {
    spaced.push_char(if c < ' ' or c == '\u{7f}' { ' ' } else { c })
  }

  spaced.split('/').map(part => without_dot_segments(part)).join("/")
}

// It counts a backslash as a slash there.
fn without_dot_segments(text: Str) -> Text {
  text.split('\\').map(part => if part is "." | ".." { " " } else { part }).join("\\")
}

fn expect_listable(names: [Text]) {
  with_forum((mo, ann, bo) => {
    // The forum's own listing would go on protecting any name that contains it.
    expect mo.delete("/sensitive-species/Hen%20Harrier").status() == 204
    id = post(ann, "Robin")
    for name in names {
      expect identify(mo, id, name).status() == 204
      listed = fit_for_a_path(name)
      if listed != name { expect refusal(list_species(mo, name)) == (400, "odd_path") }
      expect list_species(mo, listed).text_at("species") == listed
      expect precision(bo, id) == "square"
      expect mo.delete("/sensitive-species/{listed.percent_encode()}").status() == 204
      expect precision(bo, id) == "exact"
    }
  })
}

test "any name that a bird can be given can be listed and removed" (name: species.NewName) {
  expect_listable([name])
}

test "so can a name that contains one that was listed before" { expect_listable(["HenHarriera"]) }

test "so can a name with any ASCII character in it" {
  var names: List<Text> = ["a/../b", "../a", "a//b", "a%2Fb", ".\\a"]
  for byte in 0..128 {
    c = Char(u8(byte))
    names.push("{c}Hen{c}Pallid{c}")
  }

  expect_listable(names)
}
