import random
import ./fixtures { is_about }

fn field_of(columns: Size, rows: Size, value: fn(Int, Int) -> F64?) -> Field {
  values = List.filled_by(columns * rows, at => value(at % columns, at / columns))
  Field { columns, rows, values }
}

test "stripes match themselves a period away, and are their own opposite at half of that" {
  stripes = field_of(12, 10, (column, _) => if column % 4 < 2 { 5.0 } else { 1.0 })
  map = autocorrelogram(stripes)
  expect map.columns == 23 and map.rows == 19
  expect is_about(map.at(11, 9), 1.0) and is_about(map.at(15, 9), 1.0)
  expect is_about(map.at(13, 9), -1.0) and is_about(map.at(11, 12), 1.0)
}

test "a shift with fewer than 20 places in common is blank" {
  slope = field_of(5, 5, (column, row) => F64(column + row))
  expect is_about(shifted(slope, slope, 1, 0), 1.0)
  expect shifted(slope, slope, 1, 1) is none
}

test "a map that doesn't vary matches nothing" {
  rate = each(0.0, 0.1, 7.3)
  expect autocorrelogram(field_of(8, 8, (_, _) => rate)).peak() is none
}

test "a ripple beside a strong field correlates well, but little of the map repeats" {
  stripes = field_of(12, 10, (column, _) => F64(column % 2))
  expect is_about(repeated_share(stripes, 2, 0), 1.0)
  expect is_about(repeated_share(stripes, 1, 0), -120.0 / 121.0)

  // A shift of 8 pairs the first four columns with the last four, and leaves out the field.
  with_field = field_of(12, 10, (column, _) => if column == 6 { 30.0 } else { F64(column % 2) })
  expect is_about(shifted(with_field, with_field, 8, 0), 1.0)
  expect is_about(repeated_share(with_field, 8, 0), 0.25 / 66.5)
}

// The textbook's formula, over every place at which both maps have a rate.
fn plain_correlation(map: Field, other: Field, right: Int, up: Int) -> F64? {
  var pairs = List<(F64, F64)>()
  for row in 0..map.rows {
    for column in 0..map.columns {
      if map.at(column, row) is some(a) and other.at(column + right, row + up) is some(b) {
        pairs.push((a, b))
      }
    }
  }

  if pairs.size < 20 { return none }
  mean_a = pairs.sum(pair => pair.0) / F64(pairs.size)
  mean_b = pairs.sum(pair => pair.1) / F64(pairs.size)
  spread_a = pairs.sum(pair => (pair.0 - mean_a).powi(2))
  spread_b = pairs.sum(pair => (pair.1 - mean_b).powi(2))
  pairs.sum(pair => (pair.0 - mean_a) * (pair.1 - mean_b)) / (spread_a * spread_b).sqrt()
}

test "every shift agrees with the plain formula, with blanks left out" (seed: u32) {
  var rng = random.new(seed)
  map = field_of(9, 7, (_, _) => if rng.chance(0.2) { none } else { rng.float() * 20.0 })
  found = autocorrelogram(map)
  for up in -6..=6 {
    for right in -8..=8 {
      value = found.at(8 + right, 6 + up)
      match plain_correlation(map, map, right, up) {
        some(expected) => expect is_about(value, expected)
        none => expect value is none
      }
    }
  }
}

test "two different maps match as the plain formula says" (seed: u32) {
  var rng = random.new(seed)
  first = field_of(9, 7, (_, _) => if rng.chance(0.1) { none } else { rng.float() * 20.0 })
  second =
    field_of(9, 7, (column, _) => if rng.chance(0.1) { none } else { rng.float() + F64(column) })
  expected = plain_correlation(first, second, 0, 0) else panic("most places have both rates")
  expect is_about(between(first, second), expected)
}
