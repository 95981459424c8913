// Maps of the firing rate, in spikes a second.
import ./arena { Arena }
import ./field { Field }
import ./span
import ./tally { Tally }

// In centimeters.
pub const usual_smoothing = 4.0

pub spec fn is_blank_where_unvisited(map: Field, counted: Tally) -> Bool {
  map.values.size == counted.time.by_place.size
    and every place, time in counted.time.by_place { (map.values[place] is none) == (time == 0) }
}

pub fn raw(counted: Tally, box: Arena) -> Field {
  require counted.time.by_place.size == box.place_count()
  claim is_blank_where_unvisited(result, counted)
  claim every place, time in counted.time.by_place {
    if result.values[place] is some(rate) {
      identical(rate, F64(counted.spikes.by_place[place]) / (F64(time) / 1e6))
    }
  }

  divided(counted, box, as_floats(counted.spikes.by_place), as_floats(counted.time.by_place))
}

// Blurs the spikes and the time before dividing, so that a place that was only brushed has little
// say, and an unvisited one has none. `width` is the blur's standard deviation in centimeters.
pub fn smoothed(counted: Tally, box: Arena, width: F64) -> Field {
  require counted.time.by_place.size == box.place_count()
  claim is_blank_where_unvisited(result, counted)

  spikes = blurred(as_floats(counted.spikes.by_place), box, width)
  time = blurred(as_floats(counted.time.by_place), box, width)
  divided(counted, box, spikes, time)
}

fn as_floats(counts: [Size]) -> List<F64> { counts.map(count => F64(count)) }

fn divided(counted: Tally, box: Arena, spikes: [F64], time: [F64]) -> Field {
  values = List.filled_by(box.place_count(), place => {
    if counted.time.by_place[place] == 0 { return none }
    some(spikes[place] / (time[place] / F64(span.second)))
  })

  Field { columns: box.columns, rows: box.rows, values }
}

fn blurred(values: [F64], box: Arena, width: F64) -> List<F64> {
  across = blurred_along(values, 1, box.columns, width / box.place_width())
  blurred_along(across, box.columns, box.rows, width / box.place_height())
}

// Blurs along one direction, in which there are `count` places that are `stride` values apart.
// The weights needn't add up to 1, since they cancel in a rate.
fn blurred_along(values: [F64], stride: Int, count: Int, width: F64) -> List<F64> {
  weights = List.filled_by(count, distance => bell(distance, width))
  List.filled_by(values.size, place => {
    position = place / stride % count
    var total = 0.0
    for other in 0..count {
      total += weights[(other - position).abs()] * values[place + (other - position) * stride]
    }

    total
  })
}

// A width of 0 leaves all the weight in the middle.
fn bell(distance: Int, width: F64) -> F64 {
  if distance == 0 { 1.0 } else { (-0.5 * (F64(distance) / width).powi(2)).exp() }
}
