// Everything that's worked out for one window.
import ./arena { Arena }
import ./chance { Grid, Noise }
import ./correlation
import ./field { Field }
import ./lattice
import ./rates
import ./recording { Recording }
import ./span { Span }
import ./tally { Tally }

pub type Percent = Int where 1 <= it <= 100

pub const usual_min_coverage = 70

// `smoothing` is in centimeters, and `min_coverage` is the share of places that a spacing needs.
pub data Method {
  smoothing: F64 = rates.usual_smoothing,
  min_coverage: Percent = usual_min_coverage,
}

pub type Estimate = too_little_visited | too_few_spikes | no_grid | grid(Grid)

pub type Analysis {
  pub readonly window: Span,
  pub readonly counted: Tally,
  pub readonly percent_visited: Int,
  pub readonly smoothed_rates: Field,
  pub readonly estimate: Estimate,
  // Only `Analysis.brief` leaves these out.
  pub readonly raw_rates: Field? = none,
  pub readonly correlogram: Field?,
}
  claim if @raw_rates is some(raw) { rates.is_blank_where_unvisited(raw, @counted) }
  claim rates.is_blank_where_unvisited(@smoothed_rates, @counted)
  claim if @estimate is :too_few_spikes { @counted.spikes.by_place.sum() < 100 }

pub fn Analysis.of(recorded: Recording, window: Span, method: Method) -> Analysis {
  claim result.window == window and result.counted == Tally.of(recorded, window)

  // No spike and no moment of the window goes missing, or is counted twice.
  claim result.counted.spikes.by_place.sum()
      + result.counted.spikes.lost
      + result.counted.spikes.still
    == recorded.spikes.count(spike => window.start <= spike.time < window.end)
  claim if recorded.session.covers(window) {
    result.counted.time.by_place.sum() + result.counted.time.lost + result.counted.time.still
      == window.end - window.start
  }

  // Each map is made from this window's counts, and the grid is the one that's in those maps.
  claim identical(result.raw_rates, some(rates.raw(result.counted, recorded.box)))
  claim identical(
    result.smoothed_rates,
    rates.smoothed(result.counted, recorded.box, method.smoothing),
  )
  spec correlogram = correlation.autocorrelogram(result.smoothed_rates)
  claim identical(result.correlogram, some(correlogram))
  spec in_maps = lattice.find(result.smoothed_rates, correlogram, recorded.box)
  claim if result.estimate is :grid(found) { identical(in_maps, some(found.measured)) }
  claim if result.estimate is :no_grid { in_maps is none }

  // Its noise is judged from this window's map, bursts and time.
  claim if result.estimate is :grid(found) {
    identical(
      found.noise,
      Noise.of(
        found.measured,
        result.smoothed_rates.contrast(),
        tally.count_bursts(recorded, window),
        rates.patch_count(result.counted, recorded.box, method.smoothing),
        recorded.box,
      ),
    )
  }

  // A place that isn't the arena's is blank, and no spike that's called mapped is hidden there.
  claim every place, count in result.counted.spikes.by_place {
    if not recorded.box.is_floor(place) {
      count == 0
        and result.raw_rates is some(raw)
        and raw.values[place] is none
        and result.smoothed_rates.values[place] is none
    }
  }

  // The share visited is that of the arena's places, and it's 100% just when none was missed.
  claim result.percent_visited == coverage(result.counted, recorded.box)
  claim (result.percent_visited == 100) == every place, time in result.counted.time.by_place {
    if recorded.box.is_floor(place) { time > 0 }
  }

  // There's no spacing when too little of the arena was visited, and that's the reason just then.
  claim (result.estimate is :too_little_visited)
    == (100 * result.counted.time.by_place.count(time => time > 0)
      < method.min_coverage * recorded.box.floor_count())

  // Nor is there one from under 100 spikes, and otherwise a grid is looked for.
  claim if result.estimate is not :too_little_visited {
    (result.estimate is :too_few_spikes) == (result.counted.spikes.by_place.sum() < 100)
  }

  var whole = Analysis.brief(recorded, window, method)
  whole.raw_rates = rates.raw(whole.counted, recorded.box)
  if whole.correlogram is none {
    whole.correlogram = correlation.autocorrelogram(whole.smoothed_rates)
  }

  whole
}

// This is for a window that won't be drawn, so it has no raw rates. The autocorrelogram is most of
// the work, so it's only made if a grid is looked for, which in a short window is seldom.
pub fn Analysis.brief(recorded: Recording, window: Span, method: Method) -> Analysis {
  box = recorded.box
  counted = Tally.of(recorded, window)
  proof visited_places_are_on_floor(counted.time.by_place, box)
  percent_visited = coverage(counted, box)
  smoothed_rates = rates.smoothed(counted, box, method.smoothing)

  var estimate: Estimate = :no_grid, correlogram: Field? = none
  if percent_visited < method.min_coverage {
    estimate = :too_little_visited
  } else if counted.spikes.mapped() < chance.min_spikes {
    estimate = :too_few_spikes
  } else {
    shifts = correlation.autocorrelogram(smoothed_rates)
    if lattice.find(smoothed_rates, shifts, box) is some(measured) {
      burst_count = tally.count_bursts(recorded, window)
      patch_count = rates.patch_count(counted, box, method.smoothing)
      noise = Noise.of(measured, smoothed_rates.contrast(), burst_count, patch_count, box)
      estimate = :grid(Grid { measured, noise })
    }

    correlogram = shifts
  }

  Analysis { window, counted, percent_visited, smoothed_rates, estimate, correlogram }
}

proof fn visited_places_are_on_floor(times: [Size], box: Arena) {
  require times.size <= box.place_count()
  require every place, time in times { box.is_floor(place) or time == 0 }

  spec visited = times.count(time => time > 0)
  spec floor = range_list(0, times.size).count(place => box.is_floor(place))
  claim visited <= floor
  claim (visited == floor) == every place, time in times {
    if box.is_floor(place) { time > 0 }
  }

  if times.size > 0 { visited_places_are_on_floor(times[..times.size - 1], box) }
}

// Returns whether enough of the arena was visited to say anything about a pattern.
pub fn Method.accepts(self, counted: Tally, box: Arena) -> Bool {
  claim result
    == (100 * counted.time.by_place.count(time => time > 0) >= @min_coverage * box.floor_count())

  coverage(counted, box) >= @min_coverage
}

// The percentage of the arena's places that were visited. It's rounded down, so that a window
// that's refused never seems to have enough.
fn coverage(counted: Tally, box: Arena) -> Int {
  spec visited = counted.time.by_place.count(time => time > 0)
  claim result * box.floor_count() <= 100 * visited < (result + 1) * box.floor_count()

  100 * counted.time.by_place.count(time => time > 0) / box.floor_count()
}
