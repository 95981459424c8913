import ./fixtures { meter_box, meter_circle }

fn centered_box() -> Arena {
  Arena.divided(Point { x: -50.0, y: -25.0 }, 100.0, 50.0, 5.0) else panic("it divides evenly")
}

fn place_at(x: F64, y: F64) -> Size? {
  box = centered_box()
  box.place(try box.spot(Point { x, y }))
}

test "places are numbered row by row from the bottom left" {
  expect centered_box().place_count() == 200
  expect place_at(-49.0, -24.0) == 0
  expect place_at(-44.0, -24.0) == 1
  expect place_at(-49.0, -19.0) == 20
}

test "the walls are in the box, and nothing beyond them is" {
  expect place_at(-50.0, -25.0) == 0
  expect place_at(50.0, 25.0) == 199
  expect place_at(50.01, 0.0) is none
  expect place_at(0.0, -25.01) is none
  expect place_at(F64.nan(), 0.0) is none
}

test "places stretch to fill a box that isn't a multiple of their size" {
  box = Arena.divided(Point { x: 0.0, y: 0.0 }, 102.0, 48.0, 5.0) else panic("it has places")
  expect box.columns == 20 and box.place_width() == 5.1
  expect box.rows == 10 and box.place_height() == 4.8
}

test "a box can't have no places, or too many" {
  expect Arena.divided(Point { x: 0.0, y: 0.0 }, 100.0, 100.0, each(0.0, -5.0, 0.5, 300.0)) is none
  expect Arena.divided(Point { x: 0.0, y: 0.0 }, -100.0, -100.0, each(-5.0, 5.0)) is none
}

test "a point on the far wall is in a box whose corner has a fraction" {
  box = Arena { ..centered_box(), corner: Point { x: 28.3, y: 0.0 } }
  expect box.spot(Point { x: 128.3, y: 1.0 }) is not none
}

test "every box that's given in millimeters has its walls, and nothing a millimeter beyond" {
  size = each(503, 1000, 1507)
  for start in -2000..2000 {
    (low, high) = (F64(start) / 10.0, F64(start + size) / 10.0)
    box = Arena.divided(Point { x: low, y: low }, F64(size) / 10.0, F64(size) / 10.0, 5.0)
      else panic("it has places")
    expect box.spot(Point { x: low, y: high }) == Spot { x: 0, y: 65_535 }
    expect box.spot(Point { x: high, y: low }) == Spot { x: 65_535, y: 0 }
    expect box.spot(Point { x: high + 0.1, y: low }) is none
    expect box.spot(Point { x: low, y: low - 0.1 }) is none
  }
}

test "a round arena has fewer places than its box, unless they're very large" {
  expect [1, 2, 3, 4, 20, 25].map(side => meter_circle(side).floor_count())
    == [1, 4, 9, 12, 316, 489]
  expect meter_box(20).floor_count() == 400 and centered_box().floor_count() == 200
}

test "a place is a round arena's just if its middle is inside the circle" {
  circle = Arena { ..meter_circle(each(1..=max_side)), corner: Point { x: -50.0, y: -50.0 } }
  middles = List.filled_by(circle.columns, at => (F64(at) + 0.5) * circle.place_width() - 50.0)
  for y in middles {
    for x in middles {
      spot = circle.spot(Point { x, y }) else panic("it's in the box")
      expect circle.is_floor(circle.place(spot)) == (x.hypot(y) < 50.0)
    }
  }
}
