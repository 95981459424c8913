// How often each result is given, over many cells whose true story is known. Rates are in Hz.
import random
import ./arena { Point }
import ./fixtures {
  Firing, Waves, bumps, changing_recording, foraging_recording, meter_box, nonstop_recording,
  nonstop_round_recording,
}
import ./span { Time, hour, minute }
import ./sweeps { Results, compare_pairs, compare_rows, sweep }

// The owner set some limits for an hour each of 40 cells, in which 11 five-minute rows follow the
// pin. To save time, these tests mostly try fewer cells, and hold them to the same share.
const full_sweep = 40 * 11

// Compares each two of six windows, for each of 30 grids, which makes 450 comparisons.
fn steady_grids(spacing: F64, peak: F64, firing: Firing = :singly, between: F64 = 0.1) -> Results {
  sweep(
    30,
    seed => compare_pairs(
      foraging_recording(30 * minute, seed, (point, _) => {
        between + peak * bumps(point, spacing, 2.0 * F64(seed))
      }, firing)
    ),
  )
}

// Each cell is the `first_grid` for five minutes, and has the `later` rate for another five.
fn changing_grids(count: Int, peak: F64, firing: Firing, later: fn(Point) -> F64) -> Results {
  sweep(count, seed => {
    compare_pairs(changing_recording(seed, point => peak * first_grid(point), later, firing))
  })
}

fn first_grid(point: Point) -> F64 { bumps(point, 45.0, 10.0) }

fn shifted_grid(point: Point) -> F64 { first_grid(Point { ..point, x: point.x + 20.0 }) }

// An hour of each of ten cells, whose grids lie anywhere. Each fires at 0.1 Hz more than `rate`.
fn hour_long_cells(pin: Int = 5, row: Int = 5, rate: fn(Waves, Point, Time) -> F64) -> Results {
  var rng = random.new(0)
  sweep(10, first_seed: 1, seed => {
    waves = Waves.drawn(edit rng)
    recorded =
      nonstop_recording(meter_box(20), hour, seed, (point, time) => 0.1 + rate(waves, point, time))
    compare_rows(recorded, pin, row)
  })
}

// Draws 100 grids that never change, from faint to strong, with a pin and four rows of any two
// lengths. Each fires between its fields at up to `max_between` times their height.
fn drawn_grids(max_between: F64) -> Results {
  var rng = random.new(0)
  sweep(100, first_seed: 1, seed => {
    (waves, spacing) = (Waves.drawn(edit rng), 30.0 + 40.0 * rng.float())
    (peak, between) = (16.0.pow(rng.float()), max_between * rng.float())
    firing: Firing = if rng.chance(0.25) { :in_bursts } else { :singly }
    (pin, row) = ([3, 5, 15, 40][rng.below(4)], [3, 5, 12][rng.below(3)])
    recorded = nonstop_recording(meter_box(20), (pin + 4 * row) * minute, seed, (point, _) => {
      0.1 + peak * (between + waves.grid(point, spacing))
    }, firing)

    compare_rows(recorded, pin, row)
  })
}

// A steady grid isn't said to have changed.

test "a weak grid that's steady is said to have changed or shifted at most twice in 450 times" {
  set_time_limit(120s)
  (spacing, min_percent_holding, min_percent_near) =
    each((30.0, 40, 40), (45.0, 75, 85), (60.0, 38, 70))
  said = steady_grids(spacing, 3.0)
  expect said.changed_or_shifted <= 2
  expect 100 * said.holds >= min_percent_holding * 450
  expect 100 * said.holds_but_for_an_axis >= min_percent_near * 450
}

test "a wide grid that's steady is said to have changed or shifted at most once in 100 times" {
  set_time_limit(120s)
  said = steady_grids(each(75.0, 80.0), 12.0)
  expect 100 * said.changed_or_shifted <= said.total
}

test "a steady grid that bursts is said to have changed or shifted at most once in 100 times" {
  set_time_limit(120s)
  (spacing, peak) = each((30.0, 8.0), (45.0, 8.0), (60.0, 8.0), (60.0, 16.0), (70.0, 12.0))
  said = steady_grids(spacing, peak, :in_bursts)
  expect 100 * said.changed_or_shifted <= said.total
}

test "in a round arena, a weak grid that's steady often holds, and is seldom said to have changed" {
  set_time_limit(120s)
  (spacing, min_percent_holding) = each((30.0, 50), (45.0, 50), (60.0, 45))
  said = sweep(20, seed => compare_pairs(nonstop_round_recording(30 * minute, seed, (point, _) => {
    0.1 + 3.0 * bumps(point, spacing, 3.0 * F64(seed))
  })))

  expect 100 * said.changed_or_shifted <= said.total
  expect 100 * said.holds > min_percent_holding * said.total
  expect 2 * said.holds_but_for_an_axis > said.total
}

test "a steady grid that also fires between its fields is seldom said to have changed" {
  set_time_limit(120s)
  (between, max_in_full_sweep) = each((5.0, 9), (2.0, 5))
  said = hour_long_cells((waves, point, _) => { between + 5.0 * waves.grid(point, 45.0) })

  expect full_sweep * said.changed_or_shifted <= max_in_full_sweep * said.total
}

test "a wide grid that fires a little between its fields has changed at most 5 times in 440" {
  set_time_limit(120s)
  (spacing, peak, between) = each((70.0, 12.0, 3.0), (75.0, 12.0, 1.0), (80.0, 20.0, 2.0))
  said = steady_grids(spacing, peak, between: between)
  expect full_sweep * said.changed_or_shifted <= 5 * said.total
}

test "however much it fires between fields, a steady grid has changed at most once in 100 times" {
  set_time_limit(120s)
  said = drawn_grids(each(0.3, 1.0, 3.0))
  expect 100 * said.changed_or_shifted <= said.total
  expect 100 * said.come_or_gone <= said.total
  expect 20 * said.holds >= said.total
}

test "a strong grid that's steady holds, whether or not it's even" {
  set_time_limit(120s)
  (spacing, wide, tall) = each((45.0, 1.0, 1.0), (60.0, 1.0, 1.0), (45.0, 1.12, 0.89))
  said = hour_long_cells((waves, point, _) => { 12.0 * waves.grid(point, spacing, wide, tall) })

  expect full_sweep * said.holds >= 425 * said.total
}

// A steady grid isn't said to have come or gone.

test "a steady grid that's hard to find is said to have come or gone at most 9 times in 450" {
  set_time_limit(120s)
  (spacing, peak) = each((30.0, 2.0), (60.0, 2.0), (80.0, 3.0))
  expect steady_grids(spacing, peak).come_or_gone <= 9
}

test "a steady grid with few bursts is said to differ in any way at most 9 times in 450" {
  set_time_limit(120s)
  (spacing, peak) = each((30.0, 3.0), (45.0, 3.0), (60.0, 2.0), (60.0, 3.0), (60.0, 5.0))
  said = steady_grids(spacing, peak, :in_bursts)
  expect said.changed_or_shifted + said.come_or_gone <= 9
}

test "a weak grid that's steady hasn't come or gone because one window is ten times as long" {
  set_time_limit(120s)
  (between, peak) = each((1.0, 2.0), (0.0, 1.0))
  (pin, row) = each((30, 3), (3, 30))
  said =
    hour_long_cells(pin, row, (waves, point, _) => { between + peak * waves.grid(point, 45.0) })

  expect 20 * said.come_or_gone <= said.total
  expect 2 * said.found_in_one > said.total
}

test "whatever the windows' lengths, a steady grid has come or gone at most once in 100 times" {
  set_time_limit(120s)
  said = drawn_grids(each(0.0, 1.0))
  expect 100 * said.come_or_gone <= said.total
  expect 10 * said.found_in_one >= said.total
}

// A real change is reported.

test "a weak grid that turns by 20°, stretches by a third or shifts by 20 cm is still told so" {
  expect changing_grids(10, 3.0, :singly, point => 3.0 * bumps(point, 45.0, 30.0)).changed == 10
  expect changing_grids(10, 3.0, :singly, point => 3.0 * bumps(point, 60.0, 10.0)).changed == 10

  // Chance may put its shape past the limits too.
  expect changing_grids(10, 3.0, :singly, point => 3.0 * shifted_grid(point)).changed_or_shifted
    == 10
}

test "a strong grid that bursts and turns by 20° is told so at least nine times in ten" {
  said = sweep(
    30,
    seed => compare_pairs(
      changing_recording(
        seed,
        point => 16.0 * bumps(point, 45.0, F64(seed)),
        point => 16.0 * bumps(point, 45.0, F64(seed) + 20.0),
        :in_bursts,
      )
    ),
  )

  expect said.changed >= 27
}

// With some 110 bursts, the grid itself is now and then missed.
test "a grid that bursts, and then shifts or fires at random, is told so nine times in ten" {
  shifted = changing_grids(30, 8.0, :in_bursts, point => 8.0 * shifted_grid(point))
  expect shifted.changed_or_shifted >= 27
  expect changing_grids(30, 8.0, :in_bursts, _ => 2.0).gone >= 27
}

test "a grid that widens is said to have changed, even if it fires between its fields" {
  set_time_limit(120s)
  (between, peak, later, min_in_full_sweep) = each((0.0, 12.0, 52.0, 420), (2.0, 5.0, 56.0, 350))
  said = hour_long_cells((waves, point, time) => {
    between + peak * waves.grid(point, if time < 5 * minute { 45.0 } else { later })
  })

  expect full_sweep * said.changed >= min_in_full_sweep * said.total
}

test "a grid that's pulled out of shape seldom holds" {
  set_time_limit(120s)
  (wide, tall, max_in_full_sweep) = each((1.15, 1.0, 60), (1.12, 0.89, 140))
  said = hour_long_cells((waves, point, time) => {
    if time < 5 * minute { return 12.0 * waves.grid(point, 45.0) }
    12.0 * waves.grid(point, 45.0, wide, tall)
  })

  expect full_sweep * said.holds <= max_in_full_sweep * said.total
}

test "a weak grid that gives way to random firing is still said to have gone" {
  rate = each(0.6, 1.8)
  expect changing_grids(10, 3.0, :singly, _ => rate).gone == 10
}

test "a strong grid that turns random or falls silent after a long pin is said to have gone" {
  set_time_limit(120s)
  later = each(2.0, -0.1)
  said = hour_long_cells(pin: 30, row: 3, (waves, point, time) => {
    if time < 30 * minute { 12.0 * waves.grid(point, 45.0) } else { later }
  })

  expect 10 * said.gone >= 9 * said.total
}
