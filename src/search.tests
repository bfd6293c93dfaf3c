import server/scenarios { TestClient }
import ./forum { post, with_forum }

with scenarios

// Follows the pages of a search to its end, two uploads at a time, and returns their ids.
fn found(client: TestClient, query: Str) -> List<Text> {
  var ids = List<Text>(), cursor = ""
  loop {
    reply = client.get("/uploads?limit=2&{query}&cursor={cursor.percent_encode()}")
    for i in 0..reply.int_at("uploads.size") { ids.push(reply.text_at("uploads.{i}.id")) }
    if not reply.body.contains("\"next\"") { return ids }
    cursor = reply.text_at("next")
  }
}

test "an area search uses only the location that the caller may see" {
  with_forum((mo, ann, bo) => {
    harrier = post(ann, "Hen Harrier")
    around_nest = "south=54.123&west=-2.568&north=54.124&east=-2.567"
    far_corner = "south=54.19&west=-2.51&north=54.191&east=-2.509"
    next_square = "south=54.2&west=-2.6&north=54.3&east=-2.5"
    expect found(bo, around_nest) == [harrier] and found(bo, far_corner) == [harrier]
    expect found(bo, next_square).is_empty()
    for trusted in [ann, mo] {
      expect found(trusted, around_nest) == [harrier] and found(trusted, far_corner).is_empty()
    }

    robin = post(ann, "Robin", seen_at: "2026-05-12T08:30:00Z")
    expect found(bo, around_nest) == [robin, harrier] and found(bo, far_corner) == [harrier]
  })
}

test "uploads are listed newest first, and can be filtered" {
  with_forum((mo, ann, bo) => {
    (harrier, robin) = (post(ann, "Hen Harrier"), post(bo, "Robin"))
    city_robin = post(ann, "robin", "51.5,-0.1")
    ann_id = bo.get("/uploads/{harrier}").text_at("uploader")
    expect found(bo, "") == [city_robin, robin, harrier]
    expect found(bo, "species=ROBIN") == [city_robin, robin]
    expect found(bo, "uploader={ann_id}") == [city_robin, harrier]
    expect found(bo, "outing_of={robin}") == [robin, harrier]

    _ = mo.put("/uploads/{harrier}/confirmation", "")
    expect found(mo, "awaiting_confirmation=true") == [robin]
  })
}

test "a search that makes no sense is refused" {
  with_forum((_, _, bo) => {
    for query in ["south=1", "south=2&west=0&north=1&east=1", "limit=0", "limit=201"] {
      expect bo.get("/uploads?{query}").status() == 400
    }

    expect bo.get("/uploads?outing_of=nothing").status() == 404
  })
}
