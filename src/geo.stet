// Points on the earth, and the fixed grid of coarse squares. Angles are whole millionths of a
// degree, so that no rounding can put a point in two squares.

pub type Latitude = Int where -90_000_000 <= it <= 90_000_000
pub type Longitude = Int where -180_000_000 <= it <= 180_000_000

// Degrees as a client sends them.
pub type DegreesNorth = F64 where -90.0 <= it <= 90.0, "must be from -90 to 90"
pub type DegreesEast = F64 where -180.0 <= it <= 180.0, "must be from -180 to 180"

fn millionths(degrees: F64) -> Int {
  (degrees * 1_000_000.0).round().to_int() else panic("degrees are in range")
}

// 180° east is always written as 180° west.
pub data Point { latitude: Latitude, longitude: Longitude } where longitude < 180_000_000

pub fn Point.from_degrees(north: DegreesNorth, east: DegreesEast) -> Point {
  longitude = millionths(east)
  Point {
    latitude: millionths(north),
    longitude: if longitude == 180_000_000 { -longitude } else { longitude },
  }
}

// A tenth of a degree, which is 11 km from south to north. Never change it on a server that has
// data: someone who had seen a nest on two grids could take their overlap.
const square_side = 100_000

pub type Row = Int where -900 <= it < 900
pub type Column = Int where -1800 <= it < 1800

pub data Square { row: Row, column: Column }
pub Square is Ordered

pub fn Square.south(self) -> Latitude { @row * square_side }
pub fn Square.north(self) -> Latitude { (@row + 1) * square_side }
pub fn Square.west(self) -> Longitude { @column * square_side }
pub fn Square.east(self) -> Longitude { (@column + 1) * square_side }

// A square has its south and west edges, and those of the top row have the pole too.
pub spec fn is_inside(point: Point, square: Square) -> Bool {
  square.west() <= point.longitude < square.east()
    and square.south() <= point.latitude
    and (point.latitude < square.north() or square.north() == 90_000_000)
}

pub fn Point.square(self) -> Square {
  claim every square: Square { is_inside(self, square) == (square == result) }

  row = if @latitude == 90_000_000 { 899 } else { @latitude.floor_div(square_side) }
  Square { row, column: @longitude.floor_div(square_side) }
}

pub proof fn squares_are_coarse(square: Square) {
  claim square.north() - square.south() == 100_000 and square.east() - square.west() == 100_000
}

// Whether two squares are the same or share an edge or a corner, even across the date line.
pub spec fn touch(a: Square, b: Square) -> Bool {
  -1 <= a.row - b.row <= 1
    and (-1 <= a.column - b.column <= 1 or (a.column - b.column).abs() == 3599)
}

pub fn Square.touching(self) -> List<Square> {
  claim every other: Square { result.has(other) == touch(self, other) }

  to_west = if @column == -1800 { 1799 } else { @column - 1 }
  to_east = if @column == 1799 { -1800 } else { @column + 1 }
  var squares = List<Square>()
  for row in max(@row - 1, -900)..min(@row + 2, 900) {
    invariant every other: Square {
      squares.has(other) == (touch(self, other) and other.row < row)
    }

    squares.push(Square { row, column: to_west })
    squares.push(Square { row, column: @column })
    squares.push(Square { row, column: to_east })
  }

  squares
}

// Where an upload was made, as far as some viewer may know.
pub type Location = exact(Point) | square(Square)

// A box that includes its edges. It crosses the date line if `west` is more than `east`.
pub data Area { south: Latitude, west: Longitude, north: Latitude, east: Longitude }

pub fn Area.from_degrees(
  south: DegreesNorth,
  west: DegreesEast,
  north: DegreesNorth,
  east: DegreesEast,
) -> Area {
  Area {
    south: millionths(south),
    west: millionths(west),
    north: millionths(north),
    east: millionths(east),
  }
}

// Whether any of the location is in the area.
pub fn Area.meets(self, location: Location) -> Bool {
  match location {
    :exact(point) =>
      @south <= point.latitude <= @north and @meets_longitudes(point.longitude, point.longitude)
    :square(square) => square.south() <= @north
      and (@south < square.north() or square.north() == 90_000_000)
      and @meets_longitudes(square.west(), square.east() - 1)
  }
}

fn Area.meets_longitudes(self, first: Int, last: Int) -> Bool {
  if @west > @east { return @west <= last or first <= @east }
  (@west <= last and first <= @east) or (@east == 180_000_000 and first == -180_000_000)
}

// Blurring an upload never drops it from a search of an area that it's really in.
pub proof fn a_square_is_found_wherever_its_point_is(area: Area, point: Point) {
  claim if area.meets(:exact(point)) { area.meets(:square(point.square())) }
}

const earth_radius_metres = 6_371_008.8

fn radians(angle: Int) -> F64 { (F64(angle) / 1_000_000.0).to_radians() }

fn arc_metres(angle: F64) -> Int {
  (angle * earth_radius_metres).round().to_int() else panic("an arc is at most half the globe")
}

fn Location.centre(self) -> Point {
  match self {
    :exact(point) => point
    :square(square) => Point {
      latitude: square.south() + square_side / 2,
      longitude: square.west() + square_side / 2,
    }
  }
}

// The great-circle distance, by the haversine formula. A square is measured to its centre.
pub fn Point.metres_to(self, location: Location) -> Int {
  to = location.centre()
  along = (radians(to.latitude - @latitude) / 2.0).sin().powi(2)
  across = (radians(to.longitude - @longitude) / 2.0).sin().powi(2)
  haversine = along + radians(@latitude).cos() * radians(to.latitude).cos() * across

  // Rounding can take the haversine just over 1 for opposite points.
  arc_metres(2.0 * min(haversine, 1.0).sqrt().asin())
}

// Every row of squares, nearest first, each with a distance that nothing in it is nearer than.
pub fn Point.rows_by_distance(self) -> List<(Row, Int)> {
  claim every row: Row {
    any pair in result { pair.0 == row }
  }

  claim every i in 0..result.size {
    every j in 0..i { result[j].0 != result[i].0 and result[j].1 <= result[i].1 }
  }

  var rows = List<(Row, Int)>()
  for row in -900..900 {
    invariant every i in 0..rows.size { rows[i].0 == i - 900 }

    gap = max(max(row * square_side - @latitude, @latitude - (row + 1) * square_side), 0)
    rows.push((row, arc_metres(radians(gap)) - 1))  // The spare metre allows for rounding.
  }

  rows.sort_by_int(((_, metres)) => metres)
  rows
}

pub spec fn Location.row(self) -> Row {
  match self {
    :exact(point) => point.square().row
    :square(square) => square.row
  }
}

// Whether nothing in a row is nearer than `rows_by_distance` says. That's trigonometry in floats,
// so geo.tests tests it, and the claims about sorting by distance suppose it.
pub spec fn Point.has_true_row_bounds(self) -> Bool {
  if @rows_by_distance() returns rows {
    every pair in rows {
      every location: Location {
        if location.row() == pair.0 and @metres_to(location) returns metres { pair.1 <= metres }
      }
    }
  }
}
