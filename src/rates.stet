// Maps of the firing rate, in spikes a second.
import ./arena { Arena }
import ./field { Field }
import ./span
import ./tally { Tally }

// In centimeters.
pub const usual_smoothing = 4.0

pub spec fn is_blank_where_unvisited(map: Field, counted: Tally) -> Bool {
  map.values.size == counted.time.by_place.size
    and every place, time in counted.time.by_place { (map.values[place] is none) == (time == 0) }
}

pub fn raw(counted: Tally, box: Arena) -> Field {
  require counted.time.by_place.size == box.place_count()
  claim is_blank_where_unvisited(result, counted)
  claim every place, time in counted.time.by_place {
    if result.values[place] is some(rate) {
      identical(rate, F64(counted.spikes.by_place[place]) / (F64(time) / 1e6))
    }
  }

  divided(counted, box, as_floats(counted.spikes.by_place), as_floats(counted.time.by_place))
}

// How much one column or row counts toward another: a bell curve whose standard deviation is
// `width` places.
spec fn weight(from: Size, to: Size, width: F64) -> F64 {
  if from == to { 1.0 } else { (-0.5 * (F64((from - to).abs()) / width).powi(2)).exp() }
}

// Adds up the counts in a row's first `size` columns, weighted by their distance from `column`.
spec fn row_sum(
  counts: [Size],
  box: Arena,
  width: F64,
  column: Size,
  row: Size,
  size: Size,
) -> F64 {
  if size == 0 { return 0.0 }
  count = F64(counts.get(row * box.columns + size - 1) else 0)
  row_sum(counts, box, width, column, row, size - 1)
    + weight(size - 1, column, width / box.place_width()) * count
}

// Adds up the counts in the box's first `size` rows, weighted by their distance from `place`.
spec fn box_sum(counts: [Size], box: Arena, width: F64, place: Size, size: Size) -> F64 {
  if size == 0 { return 0.0 }
  last_row = row_sum(counts, box, width, place % box.columns, size - 1, box.columns)
  box_sum(counts, box, width, place, size - 1)
    + weight(size - 1, place / box.columns, width / box.place_height()) * last_row
}

spec fn blur_at(counts: [Size], box: Arena, width: F64, place: Size) -> F64 {
  box_sum(counts, box, width, place, box.rows)
}

// Blurs the spikes and the time before dividing, so that a place that was only brushed has little
// say, and an unvisited one has none. `width` is the blur's standard deviation in centimeters.
pub fn smoothed(counted: Tally, box: Arena, width: F64) -> Field {
  require counted.time.by_place.size == box.place_count()
  claim is_blank_where_unvisited(result, counted)
  claim every place, value in result.values {
    if value is some(rate) {
      identical(
        rate,
        blur_at(counted.spikes.by_place, box, width, place)
          / (blur_at(counted.time.by_place, box, width, place) / 1e6),
      )
    }
  }

  spikes = blurred(counted.spikes.by_place, box, width)
  time = blurred(counted.time.by_place, box, width)
  divided(counted, box, spikes, time)
}

// About how many patches of the smoothed map have noise of their own. A cell that fires n bursts at
// random gives that map a contrast of this, divided by n.
pub fn patch_count(counted: Tally, box: Arena, width: F64) -> F64 {
  times = counted.time.by_place
  weighted = blurred(times, box, width)

  // The square of a bell curve is a narrower one.
  square_weighted = blurred(times, box, width / 2.0.sqrt())
  var noise = 0.0
  for place, time in times {
    if time > 0 { noise += square_weighted[place] / weighted[place].powi(2) }
  }

  noise * F64(times.sum()) / F64(times.count(time => time > 0))
}

fn as_floats(counts: [Size]) -> List<F64> { counts.map(count => F64(count)) }

fn divided(counted: Tally, box: Arena, spikes: [F64], time: [F64]) -> Field {
  values = List.filled_by(box.place_count(), place => {
    if counted.time.by_place[place] == 0 { return none }
    some(spikes[place] / (time[place] / F64(span.second)))
  })

  Field { columns: box.columns, rows: box.rows, values }
}

// Blurs along the rows, and then along the columns. The weights needn't add up to 1, since they
// cancel in a rate.
fn blurred(counts: [Size], box: Arena, width: F64) -> List<F64> {
  require counts.size == box.place_count()
  claim result.size == counts.size
  claim every place, sum in result { identical(sum, blur_at(counts, box, width, place)) }

  across = blurred_across(counts, box, width)
  weights = List.filled_by(box.rows, distance => bell(distance, width / box.place_height()))
  List.filled_by(counts.size, place => {
    (column, row) = (place % box.columns, place / box.columns)
    var total = 0.0
    for other in 0..box.rows {
      invariant identical(total, box_sum(counts, box, width, place, other))

      total += weights[(other - row).abs()] * across[other * box.columns + column]
    }

    total
  })
}

fn blurred_across(counts: [Size], box: Arena, width: F64) -> List<F64> {
  require counts.size == box.place_count()
  claim result.size == counts.size
  claim every place, sum in result {
    identical(
      sum,
      row_sum(counts, box, width, place % box.columns, place / box.columns, box.columns),
    )
  }

  weights = List.filled_by(box.columns, distance => bell(distance, width / box.place_width()))
  List.filled_by(counts.size, place => {
    (column, row) = (place % box.columns, place / box.columns)
    var total = 0.0
    for other in 0..box.columns {
      invariant identical(total, row_sum(counts, box, width, column, row, other))

      total += weights[(other - column).abs()] * F64(counts[row * box.columns + other])
    }

    total
  })
}

// A width of 0 leaves all the weight in the middle.
fn bell(distance: Int, width: F64) -> F64 {
  if distance == 0 { 1.0 } else { (-0.5 * (F64(distance) / width).powi(2)).exp() }
}
