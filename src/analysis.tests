import ./arena { Arena, Point }
import ./fixtures { meter_box, recording_of }
import ./generator { Plan }
import ./span { minute }
import ./tracking { Sample }

fn minutes(from: Int, to: Int) -> Span { Span { start: from * minute, end: to * minute } }

test "five minutes of a grid cell give its spacing to 8% and its orientation to 3°" {
  (spacing, orientation) = (each(30.0, 45.0, 60.0), each(1.0, 25.0, 50.0))
  plan = Plan { cell: :steady, length: 5 * minute, seed: each(1, 2), spacing, orientation }
  :grid(found) = Analysis.of(recording_of(plan), minutes(0, 5), Method {}).estimate
    else panic("it's a grid cell")
  expect (found.spacing / spacing - 1.0).abs() < 0.08
  expect lattice.turn(orientation, found.orientation).abs() < 3.0
}

test "a cell that fires at random gets a spacing in at most one window in a hundred" {
  set_time_limit(120s)
  var grids = 0
  for seed in 0..200 {
    recorded = recording_of(Plan { cell: :patternless, length: 4 * minute, seed })
    estimate = Analysis.of(recorded, recorded.session, Method {}).estimate
    expect estimate is not :too_little_visited
    if estimate is :grid(_) { grids += 1 }
  }

  expect grids <= 2
}

test "a window has no spacing one percent short of the coverage that's asked for" {
  recorded = recording_of(Plan { cell: :steady, length: 3 * minute, seed: 1 })
  visited = coverage(Tally.of(recorded, minutes(0, 3)))
  expect Analysis.of(recorded, minutes(0, 3), Method { min_coverage: visited }).estimate is :grid(_)
  expect Analysis.of(recorded, minutes(0, 3), Method { min_coverage: visited + 1 }).estimate
    == :too_little_visited
}

test "a rat that keeps to one half of the box gets no spacing, however clear the grid is there" {
  half = Arena { ..meter_box(20), width: 50.0, columns: 10 }
  made =
    generator.generate(Plan { cell: :steady, length: 10 * minute, seed: 1, spacing: 25.0 }, half)
  recorded = Recording.new(meter_box(20), made.samples, made.spike_times, tracking.usual_min_speed)
  expect Analysis.of(recorded, minutes(0, 10), Method { min_coverage: 45 }).estimate is :grid(_)
  expect Analysis.of(recorded, minutes(0, 10), Method {}).estimate == :too_little_visited
}

test "a rat that never moves has a blank map, and its spikes are all excluded" {
  samples = List.filled_by(11, at => Sample { time: at * 100_000, point: Point { x: 5.0, y: 5.0 } })
  recorded = Recording.new(meter_box(20), samples, [1, 2, 3], tracking.usual_min_speed)
  found = Analysis.of(recorded, recorded.session, Method {})
  expect found.counted.spikes.still == 3 and found.estimate == :too_little_visited
  expect found.smoothed_rates.peak() is none and found.correlogram.peak() is none
}

test "a silent cell has rates of zero, and no grid" {
  made = generator.generate(Plan { cell: :steady, length: 5 * minute, seed: 1 }, meter_box(20))
  recorded = Recording.new(meter_box(20), made.samples, [], tracking.usual_min_speed)
  found = Analysis.of(recorded, recorded.session, Method {})
  expect found.smoothed_rates.peak() == 0.0 and found.estimate == :no_grid
}
