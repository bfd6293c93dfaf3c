fn square_at(north: DegreesNorth, east: DegreesEast) -> Square {
  Point.from_degrees(north, east).square()
}

expect square_at(54.123456, -2.567891) == Square { row: 541, column: -26 }

test "an edge belongs to the square to its north or east, however the float was rounded" {
  expect square_at(0.3, 0.7) == Square { row: 3, column: 7 }
  expect square_at(0.299999, 0.699999) == Square { row: 2, column: 6 }
  expect square_at(-0.3, -0.000001) == Square { row: -3, column: -1 }
}

test "the poles and the date line are on the grid" {
  expect square_at(90.0, 180.0) == Square { row: 899, column: -1800 }
  expect square_at(-90.0, -180.0) == Square { row: -900, column: -1800 }
  expect square_at(0.0, 179.9999999) == square_at(0.0, -180.0)
  expect square_at(0.0, 179.99).touching().has(square_at(0.0, -179.99))
  expect square_at(90.0, 0.0).touching().size == 6
}

test "any degrees in range make a point" (north: DegreesNorth, east: DegreesEast) {
  expect (F64(Point.from_degrees(north, east).latitude) / 1_000_000.0 - north).abs() < 0.000001
}

fn exactly(north: DegreesNorth, east: DegreesEast) -> Location {
  :exact(Point.from_degrees(north, east))
}

test "an area includes its edges" {
  area = Area.from_degrees(1.0, 2.0, 3.0, 4.0)
  expect area.meets(exactly(each(1.0, 3.0), each(2.0, 4.0)))
  expect not area.meets(exactly(each(0.999999, 3.000001), 3.0))
  expect not area.meets(exactly(2.0, each(1.999999, 4.000001)))
  expect area.meets(:square(square_at(3.05, 4.05)))
  expect not area.meets(:square(each(square_at(0.95, 3.0), square_at(2.0, 1.95))))
}

test "an area may cross the date line, or end on it" {
  across = Area.from_degrees(0.0, 179.0, 1.0, -179.0)
  expect across.meets(exactly(0.5, each(179.5, 180.0, -179.5)))
    and not across.meets(exactly(0.5, 0.0))
  expect Area.from_degrees(0.0, 179.0, 1.0, 180.0).meets(exactly(0.5, 180.0))
  expect Area.from_degrees(-90.0, -180.0, 90.0, 180.0).meets(exactly(90.0, 12.0))
}

test "distances agree with known ones" {
  london = Point.from_degrees(51.5074, -0.1278)
  expect london.metres_to(:exact(london)) == 0
  expect london.metres_to(exactly(48.8566, 2.3522)) / 1000 == 343
  expect Point.from_degrees(0.0, 179.5).metres_to(exactly(0.0, -179.5)) == 111_195
  expect Point.from_degrees(90.0, 0.0).metres_to(exactly(-90.0, 0.0)) == 20_015_114
  expect Point.from_degrees(51.55, -0.15).metres_to(:square(london.square())) == 0
}

// The proofs about sorting by distance suppose this, as `has_true_row_bounds`.
test "nothing in a row is nearer than the row's bound" (from: Point, to: Point) {
  (_, bound) =
    from.rows_by_distance().first_where(((row, _)) => row == to.square().row) else panic("no row")
  same_meridian = Point { ..to, longitude: from.longitude }
  for location in [Location.exact(to), :exact(same_meridian), :square(to.square())] {
    expect from.metres_to(location) >= bound
  }
}
