import ./fixtures { bump, bumps, is_about, meter_box }

// The map that has this rate at the middle of each place.
fn map_of(box: Arena, rate: fn(Point) -> F64) -> Field {
  values = List.filled_by(box.place_count(), place => {
    x = (F64(place % box.columns) + 0.5) * box.place_width()
    y = (F64(place / box.columns) + 0.5) * box.place_height()
    some(rate(Point { x, y }))
  })

  Field { columns: box.columns, rows: box.rows, values }
}

fn find_in(box: Arena, rate: fn(Point) -> F64) -> Lattice? {
  map = map_of(box, rate)
  find(map, correlation.autocorrelogram(map), box)
}

test "a clean grid is measured to a centimeter and a degree" {
  (spacing, angle) = (each(25.0, 38.0, 52.0, 64.0), each(0.0, 8.0, 30.0, 44.0, 59.0))
  found = find_in(meter_box(20), point => bumps(point, spacing, angle)) else panic("it's a grid")
  expect (found.spacing - spacing).abs() < 1.0
  expect turn(angle, found.orientation).abs() < 1.0 and 0.0 <= found.orientation < 60.0
  expect found.gridness > 1.0
}

test "a clean grid of up to 75 cm is found, however it's turned and wherever its fields lie" {
  (spacing, right, up) = (each(65.0, 70.0, 75.0), each(0.0, 15.0, 30.0), each(0.0, -20.0, -40.0))
  for degrees in 0..60 by 6 {
    found = find_in(
      meter_box(20),
      p => bumps(Point { x: p.x - right, y: p.y - up }, spacing, F64(degrees)),
    )
    expect found is some(grid) and (grid.spacing / spacing - 1.0).abs() < 0.08
  }
}

test "places that aren't square don't bend the grid" {
  box = Arena { ..meter_box(20), width: 150.0, columns: 24, rows: 25 }
  found = find_in(box, point => bumps(point, 40.0, 20.0)) else panic("it's a grid")
  expect (found.spacing - 40.0).abs() < 1.0 and (found.orientation - 20.0).abs() < 1.0
}

test "squares, stripes, a wall and a single spot aren't grids" {
  box = meter_box(20)
  expect find_in(box, point => bumps(point, 30.0, 10.0, between: 90.0)) is none
  expect find_in(box, point => 1.0 + (point.x / 5.0 + point.y / 9.0).cos()) is none
  expect find_in(box, point => (-point.x / 10.0).exp()) is none
  expect find_in(box, point => bump(point, Point { x: 30.0, y: 60.0 }, 10.0)) is none
}

test "a faint ripple under one strong field isn't the cell's grid" {
  center = Point { x: 50.0, y: 50.0 }
  ripple = each(0.01, 0.03)
  expect find_in(meter_box(20), p => bump(p, center, 7.0) + ripple * bumps(p, 65.0, 10.0)) is none
}

test "a field counts if it reaches 30% of the highest rate, over half a spacing from the others" {
  // The places are 5 cm wide and 10 cm tall. The last two fields are 40 cm apart.
  box = Arena { ..meter_box(20), rows: 10 }
  (strength, spacing, count) = each((0.31, 79.0, 3), (0.29, 79.0, 2), (0.31, 81.0, 2))
  map = map_of(box, point => {
    bump(point, Point { x: 12.5, y: 15.0 }, 7.0)
      + 0.8 * bump(point, Point { x: 82.5, y: 45.0 }, 7.0)
      + strength * bump(point, Point { x: 82.5, y: 85.0 }, 7.0)
  })

  expect count_fields(map, spacing, box) == count
}

fn peak_toward(degrees: F64, distance: F64 = 40.0) -> Peak {
  angle = degrees.to_radians()
  offset = Point { x: distance * angle.cos(), y: distance * angle.sin() }
  Peak { offset, right: 0, up: 0, height: 1.0 }
}

test "peaks make a hexagon if they're 45° to 75° apart, and within 1.4 times as far" {
  (first, second) = (peak_toward(0.0), peak_toward(60.0))
  expect is_hexagon([first, second, peak_toward(each(106.0, 134.0), 55.0)])
  expect not is_hexagon([first, second, peak_toward(each(104.0, 136.0))])
  expect not is_hexagon([first, second, peak_toward(120.0, 57.0)])
}

test "a box of one place has no grid" { expect find_in(meter_box(1), _ => 1.0) is none }

test "a turn takes the short way round" {
  expect is_about(turn(58.0, 3.0), 5.0) and is_about(turn(3.0, 58.0), -5.0)
  expect is_about(turn(10.0, 35.0), 25.0)
}
