// Squares of the battlefield, and the distances between them.
pub module

// At one column for a square, two maps fit side by side on a terminal of 80 columns.
pub const width = 39
pub const height = 17

pub type Column = Int where 0 <= it < width
pub type Row = Int where 0 <= it < height

pub data Spot { x: Column, y: Row }

// Returns the square of the field that's closest to these coordinates.
pub fn nearest(x: Int, y: Int) -> Spot {
  Spot { x: x.clamp(0, width - 1), y: y.clamp(0, height - 1) }
}

// Returns every square, row by row.
pub fn all() -> List<Spot> { List.filled_by(width * height, index => from_index(index)) }

pub fn from_index(index: Int) -> Spot { Spot { x: index % width, y: index / width } }

pub fn Spot.index(self) -> Size { @y * width + @x }

// Counts the moves to `other`, where a move may be diagonal.
pub fn Spot.steps_to(self, other: Spot) -> Int { max((@x - other.x).abs(), (@y - other.y).abs()) }

// The distance in tenths of a square, where a diagonal move counts as 14.
pub fn Spot.tenths_to(self, other: Spot) -> Int {
  (across, down) = ((@x - other.x).abs(), (@y - other.y).abs())
  10 * max(across, down) + 4 * min(across, down)
}

// Whether `other` is inside a circle of this radius, to the nearest square.
pub fn Spot.is_within(self, radius: Int, other: Spot) -> Bool {
  @tenths_to(other) <= 10 * radius + 4
}

pub fn Spot.neighbors(self) -> List<Spot> {
  claim every spot in result { spot.steps_to(self) == 1 }

  var found = List<Spot>()
  for y in max(@y - 1, 0)..=min(@y + 1, height - 1) {
    for x in max(@x - 1, 0)..=min(@x + 1, width - 1) {
      if x != @x or y != @y { found.push(Spot { x, y }) }
    }
  }

  found
}

// Names the compass point that's closest to the direction of `other`. North is up.
pub fn Spot.bearing_to(self, other: Spot) -> Text {
  (east, south) = (other.x - @x, other.y - @y)
  north_or_south = if south < 0 { "N" } else { "S" }
  east_or_west = if east < 0 { "W" } else { "E" }
  if east.abs() > 2 * south.abs() { return east_or_west }
  if south.abs() > 2 * east.abs() { return north_or_south }
  "{north_or_south}{east_or_west}"
}

test "a corner has three neighbors, and the middle has eight" {
  expect nearest(-5, 99).neighbors().size == 3
  expect nearest(5, 5).neighbors().size == 8
}

test "a square is found again by its index" (spot: Spot) { expect from_index(spot.index()) == spot }

test "a circle of radius 1 has the diagonals, and a larger one has no corners" {
  expect nearest(5, 5).is_within(1, nearest(6, 6))
  expect nearest(5, 5).is_within(3, nearest(8, 6)) and not nearest(5, 5).is_within(3, nearest(8, 8))
}

expect nearest(5, 5).bearing_to(nearest(9, 4)) == "E"
expect nearest(5, 5).bearing_to(nearest(3, 3)) == "NW"
expect nearest(5, 5).bearing_to(nearest(5, 6)) == "S"
