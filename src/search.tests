import random
import server/scenarios
import ./forum { approve, found, location, post, with_forum }

with scenarios

test "an area search uses only the location that the caller may see" {
  with_forum((mo, ann, bo) => {
    harrier = post(ann, "Hen Harrier")
    around_nest = "south=54.123&west=-2.568&north=54.124&east=-2.567"
    far_corner = "south=54.19&west=-2.51&north=54.191&east=-2.509"
    next_square = "south=54.2&west=-2.6&north=54.3&east=-2.5"
    expect found(bo, around_nest) == [harrier] and found(bo, far_corner) == [harrier]
    expect found(bo, next_square).is_empty()
    for trusted in [ann, mo] {
      expect found(trusted, around_nest) == [harrier] and found(trusted, far_corner).is_empty()
    }

    robin = post(ann, "Robin", seen_at: "2026-05-12T08:30:00Z")
    expect found(bo, around_nest) == [robin, harrier] and found(bo, far_corner) == [harrier]
  })
}

test "an outing and an area both reach across the date line" {
  with_forum((_, ann, bo) => {
    robin = post(ann, "Robin", "-16.85,180")
    expect location(bo, robin)
      == `{"precision":"exact","latitude":-16.850000,"longitude":-180.000000}`

    harrier = post(ann, "Hen Harrier", "-16.85,179.95")
    expect location(bo, robin)
      == `{"precision":"square","south":-16.900000,"west":-180.000000,"north":-16.800000,"east":-179.900000}`
    expect found(bo, "south=-17&west=179.99&north=-16&east=-179.99") == [harrier, robin]
  })
}

test "uploads are listed newest first, and can be filtered" {
  with_forum((mo, ann, bo) => {
    (harrier, robin) = (post(ann, "Hen Harrier"), post(bo, "Robin"))
    city_robin = post(ann, "robin", "51.5,-0.1")
    ann_id = bo.get("/uploads/{harrier}").text_at("uploader")
    expect found(bo, "") == [city_robin, robin, harrier]
    expect found(bo, "species=ROBIN") == [city_robin, robin]
    expect found(bo, "uploader={ann_id}") == [city_robin, harrier]
    expect found(bo, "outing_of={robin}") == [robin, harrier]

    _ = approve(mo, harrier)
    expect found(mo, "awaiting_confirmation=true") == [robin]
  })
}

test "a search that makes no sense is refused" {
  with_forum((_, _, bo) => {
    for query in [
      "south=1", "south=2&west=0&north=1&east=1", "limit=0", "limit=201", "near_latitude=1",
      "near_latitude=1&near_longitude=1&cursor=x",
    ] {
      expect bo.get("/uploads?{query}").status() == 400
    }

    expect bo.get("/uploads?outing_of=nothing").status() == 404
  })
}

test "sorting by distance uses only the location that the caller may see" {
  with_forum((_, ann, bo) => {
    (far, near) =
      (post(ann, "Hen Harrier", "54.199,-2.501"), post(ann, "Hen Harrier", "54.101,-2.599"))
    robin = post(ann, "Robin", "54.12,-2.58", "2026-05-12T08:30:00Z")
    from_corner = "near_latitude=54.1&near_longitude=-2.6"
    expect found(ann, from_corner) == [near, robin, far]
    expect found(bo, from_corner) == [robin, far, near]
    expect found(bo, "{from_corner}&species=Robin") == [robin]

    from_centre = bo.get("/uploads?near_latitude=54.15&near_longitude=-2.55")
    expect from_centre.int_at("uploads.0.distance_metres") == 0
    expect from_centre.int_at("uploads.1.distance_metres") == 0
  })
}

test "the pages of a sort by distance have every upload once, nearest first" {
  with_forum((_, ann, bo) => {
    var rng = random.new(each(1, 2, 3)), ranked = List<(Int, Text)>()
    origin = Point.from_degrees(0.02, 179.97)
    for i in 0..30 {
      north = F64(rng.below(100) - 50) / 100.0
      east = (179.5 + F64(rng.below(50)) / 100.0) * if i % 2 == 0 { 1.0 } else { -1.0 }
      point = Point.from_degrees(north, east)
      if i % 3 == 0 {
        ranked.push(
          (origin.metres_to(:square(point.square())), post(ann, "Hen Harrier", "{north},{east}"))
        )
      } else {
        ranked.push(
          (
            origin.metres_to(:exact(point)),
            post(ann, "Robin", "{north},{east}", "2026-01-01T12:00:00Z"),
          )
        )
      }
    }

    expect found(bo, "near_latitude=0.02&near_longitude=179.97")
      == ranked.sorted().map(((_, id)) => id)
  })
}
