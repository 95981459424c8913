import random
import ./arena { Arena, Point }
import ./fixtures {
  Firing, bump, bumps, meter_box, meter_circle, generated_recording, foraging_recording,
}
import ./generator { Plan }
import ./span { minute }
import ./tracking { Sample }

fn minutes(from: Int, to: Int) -> Span { Span { start: from * minute, end: to * minute } }

test "five minutes of a grid cell give its spacing to 8% and its orientation to 3°" {
  (spacing, orientation) = (each(30.0, 45.0, 60.0), each(1.0, 25.0, 50.0))
  plan = Plan { cell: :steady, length: 5 * minute, seed: each(1, 2), spacing, orientation }
  :grid(found) = Analysis.of(generated_recording(plan), minutes(0, 5), Method {}).estimate
    else panic("it's a grid cell")
  expect (found.measured.spacing / spacing - 1.0).abs() < 0.08
  expect lattice.turn(orientation, found.measured.orientation).abs() < 3.0
}

test "a cell that fires at random gets a spacing in at most one window in a hundred" {
  set_time_limit(120s)
  var grids = 0
  for seed in 0..200 {
    recorded = generated_recording(Plan { cell: :patternless, length: 4 * minute, seed })
    estimate = Analysis.of(recorded, recorded.session, Method {}).estimate
    expect estimate is not :too_little_visited
    if estimate is :grid(_) { grids += 1 }
  }

  expect grids <= 2
}

// Counts the windows that get a spacing, out of six from each of 100 cells. Each cell has so many
// round fields, anywhere in the box. The rates are in Hz.
fn spacings_in_600_windows(
  field_count: Int,
  peak: F64 = 10.0,
  background: F64 = 0.1,
  firing: Firing = :singly,
) -> Int {
  var grids = 0, rng = random.new(field_count)
  for seed in 0..100 {
    centers = List.filled_by(field_count, _ => Point {
      x: 10.0 + 80.0 * rng.float(),
      y: 10.0 + 80.0 * rng.float(),
    })

    recorded = foraging_recording(30 * minute, seed, (point, _) => {
      background + peak * centers.sum(center => bump(point, center, 7.0))
    }, firing)

    for start in 0..30 by 5 {
      estimate = Analysis.of(recorded, minutes(start, start + 5), Method {}).estimate
      expect estimate is not :too_little_visited
      if estimate is :grid(_) { grids += 1 }
    }
  }

  grids
}

test "a cell with one round field gets a spacing in at most one window in two hundred" {
  set_time_limit(120s)

  // At 10 Hz, half of the windows have too few spikes for a grid to be looked for.
  expect spacings_in_600_windows(1, peak: each(10.0, 20.0)) <= 3
}

test "a cell with two round fields gets a spacing in at most one window in two hundred" {
  set_time_limit(120s)
  expect spacings_in_600_windows(2) <= 3
}

test "a quiet cell with no grid gets a spacing in at most one window in two hundred" {
  set_time_limit(120s)
  (field_count, peak, background) = each((0, 0.0, 0.02), (2, 3.0, 0.1))
  expect spacings_in_600_windows(field_count, peak, background) <= 3
}

test "a cell with no grid that bursts gets a spacing in at most one window in a hundred" {
  set_time_limit(120s)
  (field_count, background) = each((0, 1.0), (1, 0.1), (2, 0.1))
  expect spacings_in_600_windows(field_count, 10.0, background, :in_bursts) <= 6
}

// Three fields that happen to lie in an even triangle are just what a wide grid would show.
test "a cell with three or four round fields gets a spacing in at most one window in twelve" {
  set_time_limit(120s)
  expect spacings_in_600_windows(each(3, 4)) <= 50
}

test "a grid that peaks at 3 Hz is found, with its spacing to 12% and its orientation to 6°" {
  set_time_limit(120s)
  for seed in 0..50 {
    recorded = foraging_recording(5 * minute, seed, (point, _) => {
      0.1 + 3.0 * bumps(point, 45.0, F64(seed))
    })

    :grid(found) =
      Analysis.of(recorded, minutes(0, 5), Method {}).estimate else panic("it's a grid cell")
    expect (found.measured.spacing / 45.0 - 1.0).abs() < 0.12
    expect lattice.turn(F64(seed), found.measured.orientation).abs() < 6.0
  }
}

// Returns the spacings that are found in six windows from each of 40 grids that peak at 12 Hz. Each
// has a field near the middle of the box, which leaves the rest at the walls, or else lies
// anywhere.
fn spacings_in_240_windows(spacing: F64, is_centered: Bool) -> List<F64> {
  var spacings = List<F64>(), rng = random.new(1)
  for seed in 0..40 {
    (right, up) = if is_centered { (0.0, 0.0) } else { (100.0 * rng.float(), 100.0 * rng.float()) }
    recorded = foraging_recording(30 * minute, seed, (point, _) => {
      0.1 + 12.0 * bumps(Point { x: point.x - right, y: point.y - up }, spacing, 1.5 * F64(seed))
    })

    for start in 0..30 by 5 {
      estimate = Analysis.of(recorded, minutes(start, start + 5), Method {}).estimate
      if estimate is :grid(found) { spacings.push(found.measured.spacing) }
    }
  }

  spacings
}

// Asking every peak to repeat 15% of the map finds 49% of the centered 75 cm grids.
test "a wide grid is found about as often as README.md says, and mostly measured to 8%" {
  set_time_limit(120s)
  (spacing, is_centered, min_percent) = each(
    (70.0, true, 95),
    (75.0, true, 80),
    (80.0, true, 40),
    (70.0, false, 95),
    (75.0, false, 88),
    (80.0, false, 70),
  )

  spacings = spacings_in_240_windows(spacing, is_centered)
  expect 100 * spacings.size >= min_percent * 240
  expect 10 * spacings.count(found => (found / spacing - 1.0).abs() < 0.08) >= 9 * spacings.size
}

test "a grid whose fields are four times as strong at one wall as at the other is found" {
  spacing = each(30.0, 45.0, 60.0)
  recorded = foraging_recording(5 * minute, each(0..5), (point, _) => {
    0.1 + (4.0 + 0.12 * point.x) * bumps(point, spacing, 20.0)
  })

  expect Analysis.of(recorded, minutes(0, 5), Method {}).estimate is :grid(found)
    and (found.measured.spacing / spacing - 1.0).abs() < 0.08
}

test "a window has no spacing one percent short of the coverage that's asked for" {
  recorded = generated_recording(Plan { cell: :steady, length: 3 * minute, seed: 1 })
  visited = coverage(Tally.of(recorded, minutes(0, 3)), recorded.box)
  expect Analysis.of(recorded, minutes(0, 3), Method { min_coverage: visited }).estimate is :grid(_)
  expect Analysis.of(recorded, minutes(0, 3), Method { min_coverage: visited + 1 }).estimate
    == :too_little_visited
}

test "a rat that keeps to one half of the box gets no spacing, however clear the grid is there" {
  half = Arena { ..meter_box(20), width: 50.0, columns: 10 }
  made =
    generator.generate(Plan { cell: :steady, length: 10 * minute, seed: 1, spacing: 25.0 }, half)
  recorded = Recording.new(meter_box(20), made.samples, made.spike_times, tracking.usual_min_speed)
  expect Analysis.of(recorded, minutes(0, 10), Method { min_coverage: 45 }).estimate is :grid(_)
  expect Analysis.of(recorded, minutes(0, 10), Method {}).estimate == :too_little_visited
}

test "a rat that never moves has a blank map, and its spikes are all excluded" {
  samples = List.filled_by(11, at => Sample { time: at * 100_000, point: Point { x: 5.0, y: 5.0 } })
  recorded = Recording.new(meter_box(20), samples, [1, 2, 3], tracking.usual_min_speed)
  found = Analysis.of(recorded, recorded.session, Method {})
  expect found.counted.spikes.still == 3 and found.estimate == :too_little_visited
  expect found.smoothed_rates.peak() is none
  expect found.correlogram is some(correlogram) and correlogram.peak() is none
}

test "a silent cell has rates of zero, and no grid" {
  made = generator.generate(Plan { cell: :steady, length: 5 * minute, seed: 1 }, meter_box(20))
  recorded = Recording.new(meter_box(20), made.samples, [], tracking.usual_min_speed)
  found = Analysis.of(recorded, recorded.session, Method {})
  expect found.smoothed_rates.peak() == 0.0 and found.estimate == :too_few_spikes
}

test "a brief analysis only has an autocorrelogram if a grid was looked for" {
  (rate, length, estimate) = each(
    (3.0, 1, Estimate.too_little_visited),
    (0.1, 5, Estimate.too_few_spikes),
    (3.0, 5, Estimate.no_grid),
  )
  recorded = foraging_recording(5 * minute, 1, (_, _) => rate)
  brief = Analysis.brief(recorded, minutes(0, length), Method {})
  expect brief.estimate == estimate and (brief.correlogram is not none) == (estimate is :no_grid)
}

test "three stray spikes aren't given a spacing" {
  recorded = foraging_recording(5 * minute, 25, (_, _) => 0.015)
  found = Analysis.of(recorded, minutes(0, 5), Method {})
  expect found.counted.spikes.mapped() == 3 and found.estimate == :too_few_spikes
}

test "a round arena's places keep their raw rates, and the rest are blank with their spikes lost" {
  // This rat also goes into the box's corners.
  made = generator.generate(Plan { cell: :steady, length: 5 * minute, seed: 1 }, meter_box(20))
  circle = meter_circle(each(4, 20, 25))
  [square, round] = [meter_box(circle.columns), circle].map(box => {
    Analysis.of(Recording.new(box, made.samples, made.spike_times, 2.5), minutes(0, 5), Method {})
  }) else panic("there are two")

  var left_out = 0
  for place, rate in fixtures.raw_rates(round).values {
    if circle.is_floor(place) {
      expect rate == fixtures.raw_rates(square).values[place]
    } else {
      expect rate is none and round.smoothed_rates.values[place] is none
      left_out += square.counted.spikes.by_place[place]
    }
  }

  (before, after) = (square.counted.spikes, round.counted.spikes)
  expect left_out > 0 and after.mapped() == before.mapped() - left_out
  expect after.lost == before.lost + left_out and after.still == before.still
}

// The rat is glimpsed for half a second as it runs in each of these places.
fn percent_after_visiting(box: Arena, places: [Int]) -> Int {
  var samples = List<Sample>()
  for at, place in places {
    x = (F64(place % box.columns) + 0.5) * box.place_width()
    y = (F64(place / box.columns) + 0.5) * box.place_height()
    samples.push(Sample { time: 2 * at * span.second, point: Point { x: x - 1.0, y } })
    samples.push(Sample { time: 2 * at * span.second + 500_000, point: Point { x: x + 1.0, y } })
  }

  recorded = Recording.new(box, samples, [], tracking.usual_min_speed)
  Analysis.of(recorded, recorded.session, Method {}).percent_visited
}

test "a round arena is 100% visited just if all its places are, and no other place makes up for one" {
  circle = meter_circle(each(4, 20))
  all = List.filled_by(circle.place_count(), place => place)
  floor = all.filter(place => circle.is_floor(place))
  expect percent_after_visiting(circle, floor) == 100 and percent_after_visiting(circle, all) == 100
  for missed in floor {
    expect percent_after_visiting(circle, all.filter(place => place != missed))
      == if circle.columns == 4 { 91 } else { 99 }
  }
}

test "in a round arena, a cell that fires at random gets a spacing in at most one window in fifty" {
  set_time_limit(120s)
  var grids = 0
  for seed in 0..300 {
    recorded = fixtures.nonstop_round_recording(5 * minute, seed, (_, _) => 2.5)
    estimate = Analysis.of(recorded, minutes(0, 5), Method {}).estimate
    expect estimate is :no_grid | :grid(_)
    if estimate is :grid(_) { grids += 1 }
  }

  expect grids <= 6
}
