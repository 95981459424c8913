// The box that the animal explores, and how it's divided into places.

// Comparing a map with all its shifted copies takes the fourth power of this many steps.
pub const max_side = 128

pub type Side = Int where 1 <= it <= max_side

// In centimeters. x grows to the right, and y grows upward.
pub data Point { x: F64, y: F64 }

pub fn Point.distance(self, other: Point) -> F64 { (@x - other.x).hypot(@y - other.y) }

// A position in the box, in 65,536ths of its width and height.
pub data Spot { x: u16, y: u16 }

const spot_scale = 1 << 16

pub fn Spot.halfway_to(self, other: Spot) -> Spot {
  Spot { x: u16((Int(@x) + other.x) / 2), y: u16((Int(@y) + other.y) / 2) }
}

// Returns the spot's column and row when the box is divided into so many.
pub fn Spot.cell(self, columns: Int, rows: Int) -> (Int, Int) {
  (Int(@x) * columns / spot_scale, Int(@y) * rows / spot_scale)
}

// `corner` is the bottom left one. The places are equal rectangles, which are numbered row by row
// from that corner. If `is_round`, the animal's floor is the circle that just fits in the box.
pub data Arena {
  corner: Point,
  width: F64,
  height: F64,
  columns: Side,
  rows: Side,
  is_round: Bool = false,
} where not is_round or columns == rows

// Divides the box into places that are as near to `place_size` across as fits it exactly. Returns
// none if a side would have no places, or too many.
pub fn Arena.divided(corner: Point, width: F64, height: F64, place_size: F64) -> Arena? {
  if place_size <= 0.0 { return none }
  columns = try Side.of(try (width / place_size).round().to_int())
  rows = try Side.of(try (height / place_size).round().to_int())
  Arena { corner, width, height, columns, rows }
}

pub fn Arena.place_count(self) -> Size { @columns * @rows }

// Returns whether the place belongs to the arena. In a round one, its middle is inside the circle.
pub fn Arena.is_floor(self, place: Int) -> Bool {
  claim if not @is_round { result }

  if not @is_round { return true }

  // These are in half places from the circle's center, so nothing is rounded.
  (right, up) = (2 * (place % @columns) + 1 - @columns, 2 * (place / @columns) + 1 - @rows)
  right * right + up * up < @columns * @columns
}

// How many of the places belong to the arena.
pub fn Arena.floor_count(self) -> Int {
  claim result == range_list(0, @place_count()).count(place => @is_floor(place))
  claim if not @is_round { result == @columns * @rows }

  var count = 0
  for place in 0..@place_count() {
    invariant count == range_list(0, place).count(done => @is_floor(done))
    invariant if not @is_round { count == place }

    if @is_floor(place) { count += 1 }
  }

  count
}

pub fn Arena.place_width(self) -> F64 { @width / F64(@columns) }

pub fn Arena.place_height(self) -> F64 { @height / F64(@rows) }

// Returns none for a point outside the box. A point on a wall is inside.
pub fn Arena.spot(self, point: Point) -> Spot? {
  Spot { x: try share(point.x - @corner.x, @width), y: try share(point.y - @corner.y, @height) }
}

fn share(distance: F64, side: F64) -> u16? {
  // Rounding can put the far wall just beyond the side, as 128.3 - 28.3 is just over 100.
  if not (0.0 <= distance <= side * (1.0 + 1e-9)) { return none }
  u16((distance / side * F64(spot_scale)).floor().to_int_clamped(0, spot_scale - 1))
}

pub fn Arena.place(self, spot: Spot) -> Size {
  claim result < @place_count()

  (column, row) = spot.cell(@columns, @rows)
  row * @columns + column
}
