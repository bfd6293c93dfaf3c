// Who sees which location.
import tasks
import server/scenarios { becomes_true, checkpoint, kill, start }
import ./forum {
  found, identify, list_species, location, nest, nest_square, post, precision, protected_for,
  reassess_outing, released, sign_up, with_forum,
}

with scenarios

test "other members see only the square of a sensitive bird" {
  with_forum((mo, ann, bo) => {
    since = checkpoint()
    id = post(ann, "hen-harrier")
    expect location(bo, id) == nest_square
    expect precision(ann, id) == "exact" and precision(mo, id) == "exact"
    expect ann.get("/uploads/{id}").json_at("is_protected") == "true"
    expect since.was_logged("/uploads") and not since.was_logged("54.123456")
  })
}

test "a listing protects its bird in capitals, without accents and with any apostrophe" {
  (listed, typed) = each(
    ("ʻAkikiki", "'Akikiki"),
    ("Montagu's Harrier", "Montaguʼs Harrier"),
    ("Sakallı Akbaba", "SAKALLI AKBABA"),
    ("Χρυσαετός", "ΧΡΥΣΑΕΤΟΣ"),
    ("Rüppell's Vulture", "Ruppell's Vulture"),
    ("オオタカ", "ｵｵﾀｶ"),
  )

  with_forum((mo, ann, bo) => {
    expect list_species(mo, listed).status() == 200
    id = post(ann, typed)
    expect precision(bo, id) == "square"
    expect mo.get("/uploads/{id}/outing").text_at("protected_for.0") == listed
    expect found(bo, "species={listed.percent_encode()}") == [id]
  })
}

test "a listing protects its bird without its special letters, but not in another spelling" {
  with_forum((mo, ann, bo) => {
    for name in ["Havørn", "Blotniak zbozowy", "Œdicnème criard"] {
      expect list_species(mo, name).status() == 200
    }

    b = post(ann, "juv. HAVORN", "60.1234,5.5678")
    c = post(ann, "Błotniak zbożowy", "52.1234,21.5678")
    d = post(ann, "Oedicneme criard", "47.1234,1.5678")
    e = post(ann, "Havoern", "62.1234,6.5678")
    for id in [b, c, d] { expect precision(bo, id) == "square" }
    expect precision(bo, e) == "exact"
    expect found(bo, "species=Blotniak%20zbozowy") == [c]

    // Each spelling is a listing of its own.
    expect list_species(mo, "Havorn", "01-01", "01-31").status() == 200
    listed = bo.get("/sensitive-species")
    expect listed.contains("Havørn") and listed.contains("Havorn")
    expect precision(bo, b) == "square" and protected_for(mo, b) == ["Havørn"]
  })
}

test "a listed bird with a word added to its name protects its outing" {
  with_forum((mo, ann, bo) => {
    robin = post(ann, "Robin", "54.1240,-2.5670")
    expect precision(bo, robin) == "exact"
    harrier = post(ann, "Hen Harrier (female)", "54.1234,-2.5678")
    for id in [robin, harrier] {
      expect location(bo, id) == nest_square
      expect released(bo, id) is none
    }

    expect protected_for(mo, robin) == ["Hen Harrier"]
  })
}

test "a listed name has to be unbroken and in season, and a search goes by the whole name" {
  with_forum((mo, ann, bo) => {
    _ = list_species(mo, "Osprey", to: "08-31")
    blurred = ["Ospreys", "juv. OSPREY", "2 ospreys at nest", "Male Hen Harrier", "Osprey nest"]
    ids = List.filled_by(blurred.size, i => post(ann, blurred[i], "{i},0"))
    for id in ids { expect precision(bo, id) == "square" }
    for i, name in ["Marsh Harrier", "Harrier", "Harrier, Hen", "Circus cyaneus"] {
      expect precision(bo, post(ann, name, "{i},1")) == "exact"
    }

    in_autumn = post(ann, "Ospreys", nest, "2026-10-10T08:30:00Z")
    expect precision(bo, in_autumn) == "exact"
    expect found(bo, "species=ospreys") == [in_autumn, ids[0]]
    expect found(bo, "species=Osprey").is_empty()
  })
}

test "a name may match several listings, and each goes by its own seasons" {
  with_forum((mo, ann, bo) => {
    _ = list_species(mo, "Osprey", to: "08-31")
    name = each("Osprey mobbing Hen Harrier", "Osprey, Hen Harrier and another Osprey")
    (in_may, in_august) = (post(ann, name), post(ann, name, nest, "2026-08-15T08:30:00Z"))
    expect precision(bo, in_may) == "square" and precision(bo, in_august) == "square"
    expect protected_for(mo, in_may) == ["Hen Harrier", "Osprey"]
    expect protected_for(mo, in_august) == ["Osprey"]
  })
}

test "one listed name may contain another, and each is removed only by its own" {
  with_forum((mo, ann, bo) => {
    expect list_species(mo, "Curlew", "03-01", "03-31").status() == 200
    expect list_species(mo, "Stone-curlew", "04-01", "08-31").status() == 200
    in_march = post(ann, "Stone-curlew", nest, "2026-03-15T08:30:00Z")
    expect precision(bo, in_march) == "square" and protected_for(mo, in_march) == ["Curlew"]
    expect precision(bo, post(ann, "Curlew")) == "exact"

    expect mo.delete("/sensitive-species/Curlews").status() == 404
    expect mo.delete("/sensitive-species/Curlew").status() == 204
    expect bo.get("/sensitive-species").contains("Stone-curlew")
    expect precision(bo, in_march) == "exact"
  })
}

test "a listing matches part of a name that an outing only remembers" {
  with_forum((mo, ann, bo) => {
    (falcon, wren) = (post(ann, "Peregrine Falcon"), post(ann, "Wren"))
    expect ann.delete("/uploads/{falcon}").status() == 204
    expect precision(bo, wren) == "exact"
    _ = list_species(mo, "Peregrine", from: "03-01")
    expect precision(bo, wren) == "square"
    kill()
    start([])
    expect precision(bo, wren) == "square"
    expect reassess_outing(mo, wren).status() == 200
    expect precision(bo, wren) == "exact"
  })
}

test "a very short listed name protects only a bird of just that name" {
  with_forum((mo, ann, bo) => {
    for name in ["ʻIo", "Kea"] { _ = list_species(mo, name, "01-01", "12-31") }
    expect precision(bo, post(ann, "Io", "1,0")) == "square"
    expect precision(bo, post(ann, "Keas", "2,0")) == "square"
    expect precision(bo, post(ann, "Golden Oriole", "3,0")) == "exact"
  })
}

test "a common bird, or a rare one out of season, is shown exactly" {
  with_forum((_, ann, bo) => {
    expect precision(bo, post(ann, "Robin")) == "exact"
    expect precision(bo, post(ann, "Hen Harrier", nest, "2026-11-10T08:30:00Z")) == "exact"
  })
}

test "a sensitive bird protects its whole outing, and no other" {
  with_forum((_, ann, bo) => {
    cy = sign_up("cy")
    earlier = post(ann, "Robin", "54.101,-2.56", "2026-05-10T06:30:00Z")
    end_of_walk = post(ann, "Wren", "54.31,-2.56", "2026-05-10T12:00:00Z")
    next_day = post(ann, "Robin", nest, "2026-05-11T08:30:00Z")
    far_away = post(ann, "Robin", "51.5,-0.1")
    _ = post(ann, "Hen Harrier")
    expect precision(bo, earlier) == "square" and precision(bo, end_of_walk) == "exact"

    // A companion's upload, in the next square, links the two ends of the walk.
    companion = post(cy, "Dipper", "54.201,-2.56", "2026-05-10T10:15:00Z")
    expect precision(bo, companion) == "square" and precision(bo, end_of_walk) == "square"
    expect precision(ann, companion) == "square"
    expect precision(bo, next_day) == "exact" and precision(bo, far_away) == "exact"
  })
}

test "a listing takes effect on earlier outings at once, and so does its removal" {
  with_forum((mo, ann, bo) => {
    robin = post(ann, "Robin")
    _ = post(ann, "Osprey")
    _ = list_species(mo, "Osprey", from: "06-01")
    expect precision(bo, robin) == "exact"
    _ = list_species(mo, "Osprey", from: "05-01")
    expect precision(bo, robin) == "square"
    _ = mo.delete("/sensitive-species/Osprey")
    expect precision(bo, robin) == "exact"
  })
}

test "uploads and a listing that come at the same time protect the whole outing" {
  with_forum((mo, ann, bo) => {
    (first, last, _, _) = simulate(
      only: [],
      () => tasks.all(
        () => post(ann, "Osprey", "54.15,-2.55"),
        () => post(ann, "Robin", "54.35,-2.55"),
        () => post(bo, "Wren", "54.25,-2.55"),
        () => list_species(mo, "Osprey"),
      ),
    )

    expect precision(bo, first) == "square" and precision(bo, last) == "square"
  })
}

test "reidentifying a bird as sensitive protects its whole outing at once" {
  with_forum((mo, ann, bo) => {
    (buzzard, robin) = (post(ann, "Buzzard"), post(sign_up("cy"), "Robin", "54.2,-2.5"))
    expect precision(bo, buzzard) == "exact" and precision(bo, robin) == "exact"
    expect identify(if each(true, false) { ann } else { mo }, buzzard, "Hen Harrier").status()
      == 204
    expect precision(bo, buzzard) == "square" and precision(bo, robin) == "square"
  })
}

type Retreat = renames | deletes | leaves

test "an outing stays protected when a member takes back its sensitive bird" {
  with_forum((_, ann, bo) => {
    cy = sign_up("cy")
    (harrier, robin) = (post(ann, "Hen Harrier"), post(cy, "Robin"))
    match each(Retreat.all) {
      :renames => expect identify(ann, harrier, "Buzzard").status() == 204
      :deletes => expect ann.delete("/uploads/{harrier}").status() == 204
      :leaves => {
        expect ann.delete("/me").status() == 204
        expect becomes_true(1m, () => bo.get("/uploads/{harrier}").status() == 404)
      }
    }

    expect precision(bo, robin) == "square"
    expect precision(bo, post(cy, "Wren")) == "square"
  })
}
