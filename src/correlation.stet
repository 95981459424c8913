// How well one map matches another, or shifted copies of itself.
import ./field { Field }

// With fewer pairs than this, a correlation is mostly chance.
const min_pairs = 20

// Adds up pairs of numbers for Pearson's correlation.
pub type Pairs {
  count: Int = 0,
  a: F64 = 0.0,
  b: F64 = 0.0,
  aa: F64 = 0.0,
  bb: F64 = 0.0,
  ab: F64 = 0.0,
}

pub fn Pairs.new() -> Pairs { Pairs {} }

// A pair with a blank in it is left out. It doesn't count as zero.
pub fn Pairs.add(edit self, first: F64?, second: F64?) {
  a = first else return
  b = second else return
  @count += 1
  @a += a
  @b += b
  @aa += a * a
  @bb += b * b
  @ab += a * b
}

// Returns none if there are too few pairs, or one side doesn't vary by more than rounding does.
pub fn Pairs.correlation(self) -> F64? {
  if @count < min_pairs { return none }
  count = F64(@count)
  spread_a = @aa - @a * @a / count
  spread_b = @bb - @b * @b / count
  if spread_a <= 1e-9 * @aa or spread_b <= 1e-9 * @bb { return none }
  (@ab - @a * @b / count) / (spread_a.sqrt() * spread_b.sqrt())
}

fn Pairs.covariance(self) -> F64 {
  count = F64(@count)
  (@ab - @a * @b / count) / count
}

// Pairs each place of `a` with the one of `b` that's so many places to the right and up.
fn paired(a: Field, b: Field, right: Int, up: Int) -> Pairs {
  require a.columns == b.columns and a.rows == b.rows

  var pairs = Pairs.new()
  for row in max(0, -up)..min(a.rows, a.rows - up) {
    from = row * a.columns
    to = (row + up) * a.columns + right
    for column in max(0, -right)..min(a.columns, a.columns - right) {
      pairs.add(a.values[from + column], b.values[to + column])
    }
  }

  pairs
}

pub fn shifted(a: Field, b: Field, right: Int, up: Int) -> F64? {
  paired(a, b, right, up).correlation()
}

// How much of the whole map's variance repeats at a shift that has a correlation. The correlation
// only looks at where the copies overlap, so it can be high where there's nothing but faint noise.
pub fn repeated_share(map: Field, right: Int, up: Int) -> F64 {
  paired(map, map, right, up).covariance() / paired(map, map, 0, 0).covariance()
}

pub fn between(a: Field, b: Field) -> F64? { shifted(a, b, 0, 0) }

// The map's correlation with itself at every shift. No shift at all is in the middle.
pub fn autocorrelogram(map: Field) -> Field {
  require map.columns > 0 and map.rows > 0
  claim result.columns == 2 * map.columns - 1 and result.rows == 2 * map.rows - 1

  // Up to the middle, each value is the correlation at its shift. The rest mirror those.
  claim every at in 0..=result.values.size / 2 {
    identical(
      result.values[at],
      shifted(
        map,
        map,
        at % result.columns - (map.columns - 1),
        at / result.columns - (map.rows - 1),
      ),
    ) and identical(result.values[result.values.size - 1 - at], result.values[at])
  }

  (columns, rows) = (2 * map.columns - 1, 2 * map.rows - 1)
  var values = List<F64?>.filled(columns * rows, none)

  // Opposite shifts pair up the same places, so each answer is used twice.
  for at in 0..values.size / 2 + 1 {
    values[at] = shifted(map, map, at % columns - columns / 2, at / columns - rows / 2)
    values[values.size - 1 - at] = values[at]
  }

  Field { columns, rows, values }
}
