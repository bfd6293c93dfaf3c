fn square_at(north: DegreesNorth, east: DegreesEast) -> Square {
  Point.from_degrees(north, east).square()
}

expect square_at(54.123456, -2.567891) == Square { row: 541, column: -26 }

test "an edge belongs to the square to its north or east, however the float was rounded" {
  expect square_at(0.3, 0.7) == Square { row: 3, column: 7 }
  expect square_at(0.299999, 0.699999) == Square { row: 2, column: 6 }
  expect square_at(-0.3, -0.000001) == Square { row: -3, column: -1 }
}

test "the poles and the date line are on the grid" {
  expect square_at(90.0, 180.0) == Square { row: 899, column: -1800 }
  expect square_at(-90.0, -180.0) == Square { row: -900, column: -1800 }
  expect square_at(0.0, 179.9999999) == square_at(0.0, -180.0)
  expect square_at(0.0, 179.99).touching().has(square_at(0.0, -179.99))
  expect square_at(90.0, 0.0).touching().size == 6
}

test "any degrees in range make a point" (north: DegreesNorth, east: DegreesEast) {
  expect (F64(Point.from_degrees(north, east).latitude) / 1_000_000.0 - north).abs() < 0.000001
}
