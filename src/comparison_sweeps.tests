// How often each result is given, over many cells whose true story is known.
import random
import ./analysis { Analysis, Method }
import ./arena { Point }
import ./comparison { Verdict, compare }
import ./fixtures {
  Firing, Waves, bumps, five_minute_windows, foraging_recording, meter_box, nonstop_recording,
}
import ./recording { Recording }
import ./span { Span, Time, hour, minute }

const early = Span { start: 0, end: 5 * minute }
const next = Span { start: 5 * minute, end: 10 * minute }

// Compares each two of six five-minute windows, for each of 30 cells that peak at so many Hz.
fn verdicts_on_steady_grids(
  spacing: F64,
  peak: F64 = 3.0,
  firing: Firing = :singly,
  between: F64 = 0.1,
) -> List<Verdict> {
  var verdicts = List<Verdict>()
  for seed in 0..30 {
    recorded = foraging_recording(30 * minute, seed, (point, _) => {
      between + peak * bumps(point, spacing, 2.0 * F64(seed))
    }, firing)

    windows = five_minute_windows(recorded)
    for at, current in windows {
      for pinned in windows[..at] { verdicts.push(compare(pinned, current).verdict) }
    }
  }

  verdicts
}

// Chance alone can put one of a weak grid's axes past its limit.
fn holds_but_for_an_axis(verdict: Verdict) -> Bool {
  verdict is :holds(_)
    or (verdict is :too_noisy(change)
      and change.missed_axis is not none
      and change.stretch.abs() <= 8.0
      and change.turn.abs() <= 5.0)
}

test "a weak grid that's steady is said to have changed or shifted at most twice in 450 times" {
  set_time_limit(120s)
  (spacing, min_percent_holding, min_percent_near) =
    each((30.0, 40, 40), (45.0, 75, 85), (60.0, 38, 70))
  verdicts = verdicts_on_steady_grids(spacing)
  expect verdicts.count(verdict => verdict is :changed(_) | :out_of_line(_)) <= 2
  expect 100 * verdicts.count(verdict => verdict is :holds(_)) >= min_percent_holding * 450
  expect 100 * verdicts.count(verdict => holds_but_for_an_axis(verdict)) >= min_percent_near * 450
}

test "a wide grid that's steady is said to have changed or shifted at most once in 100 times" {
  set_time_limit(120s)
  verdicts = verdicts_on_steady_grids(each(75.0, 80.0), 12.0)
  expect 100 * verdicts.count(verdict => verdict is :changed(_) | :out_of_line(_)) <= verdicts.size
}

test "a steady grid that bursts is said to have changed or shifted at most once in 100 times" {
  set_time_limit(120s)
  (spacing, peak) = each((30.0, 8.0), (45.0, 8.0), (60.0, 8.0), (60.0, 16.0), (70.0, 12.0))
  verdicts = verdicts_on_steady_grids(spacing, peak, :in_bursts)
  expect 100 * verdicts.count(verdict => verdict is :changed(_) | :out_of_line(_)) <= verdicts.size
}

test "in a round arena, a weak grid that's steady often holds, and is seldom said to have changed" {
  set_time_limit(120s)
  (spacing, min_percent_holding) = each((30.0, 50), (45.0, 50), (60.0, 45))
  var verdicts = List<Verdict>()
  for seed in 0..20 {
    windows = five_minute_windows(
      fixtures.nonstop_round_recording(30 * minute, seed, (point, _) => {
        0.1 + 3.0 * bumps(point, spacing, 3.0 * F64(seed))
      })
    )

    for at, current in windows {
      for pinned in windows[..at] { verdicts.push(compare(pinned, current).verdict) }
    }
  }

  expect 100 * verdicts.count(verdict => verdict is :changed(_) | :out_of_line(_)) <= verdicts.size
  expect 100 * verdicts.count(verdict => verdict is :holds(_)) > min_percent_holding * verdicts.size
  expect 2 * verdicts.count(verdict => holds_but_for_an_axis(verdict)) > verdicts.size
}

// Analyzes the first five minutes and the next five, between which the grid turns by `turn`.
fn windows_around_turn(
  seed: Int,
  spacing: F64,
  peak: F64,
  turn: F64,
  firing: Firing,
) -> (Analysis, Analysis) {
  recorded = foraging_recording(10 * minute, seed, (point, time) => {
    0.1 + peak * bumps(point, spacing, F64(seed) + if time < early.end { 0.0 } else { turn })
  }, firing)

  (Analysis.of(recorded, early, Method {}), Analysis.of(recorded, next, Method {}))
}

type Spacing = Int where 25 <= it <= 80
type PeakRate = Int where 2 <= it <= 16
type Turn = Int where 0 <= it <= 15

// Four times a float is exact, so nothing may differ even by rounding.
test "listing every spike four times multiplies the counts and rates, and changes no finding" (
  seed: u16,
  spacing: Spacing,
  peak: PeakRate,
  turn: Turn,
) {
  set_time_limit(120s)
  once = windows_around_turn(seed, F64(spacing), F64(peak), F64(turn), :singly)
  repeated = windows_around_turn(seed, F64(spacing), F64(peak), F64(turn), :repeated(4))
  for (before, after) in [(once.0, repeated.0), (once.1, repeated.1)] {
    expect after.counted.spikes.mapped() == 4 * before.counted.spikes.mapped()
    expect after.raw_rates.values == four_times(before.raw_rates.values)
    expect after.smoothed_rates.values == four_times(before.smoothed_rates.values)
  }

  if min(once.0.counted.spikes.mapped(), once.1.counted.spikes.mapped()) >= 100 {
    expect compare(repeated.0, repeated.1) == compare(once.0, once.1)
    expect repeated.0.estimate == once.0.estimate and repeated.1.estimate == once.1.estimate
  }
}

fn four_times(rates: [F64?]) -> List<F64?> { rates.map(value => value.map(rate => 4.0 * rate)) }

test "a strong grid that bursts and turns by 20° is told so at least nine times in ten" {
  verdicts = List.filled_by(30, seed => {
    (pinned, current) = windows_around_turn(seed, 45.0, 16.0, 20.0, :in_bursts)
    compare(pinned, current).verdict
  })

  expect verdicts.count(verdict => verdict is :changed(_)) >= 27
}

test "a steady grid that's hard to find is said to have come or gone at most 9 times in 450" {
  set_time_limit(120s)
  (spacing, peak) = each((30.0, 2.0), (60.0, 2.0), (80.0, 3.0))
  expect verdicts_on_steady_grids(spacing, peak)
      .count(verdict => verdict is :only_pinned_has_grid | :only_current_has_grid)
    <= 9
}

test "a steady grid with few bursts is said to differ in any way at most 9 times in 450" {
  set_time_limit(120s)
  (spacing, peak) = each((30.0, 3.0), (45.0, 3.0), (60.0, 2.0), (60.0, 3.0), (60.0, 5.0))
  expect verdicts_on_steady_grids(spacing, peak, :in_bursts).count(verdict => {
    verdict is :changed(_) | :out_of_line(_) | :only_pinned_has_grid | :only_current_has_grid
  }) <= 9
}

// The cell is a 45 cm grid that peaks at 3 Hz, and after five minutes it has the `later` shape.
fn verdict_on_weak_change(seed: Int, later: fn(Point) -> F64) -> Verdict {
  recorded = foraging_recording(10 * minute, seed, (point, time) => {
    0.1 + 3.0 * (if time < early.end { bumps(point, 45.0, 10.0) } else { later(point) })
  })

  compare(Analysis.of(recorded, early, Method {}), Analysis.of(recorded, next, Method {})).verdict
}

test "a weak grid that turns by 20°, stretches by a third or shifts by 20 cm is still told so" {
  seed = each(0..10)
  expect verdict_on_weak_change(seed, point => bumps(point, 45.0, 30.0)) is :changed(_)
  expect verdict_on_weak_change(seed, point => bumps(point, 60.0, 10.0)) is :changed(_)

  // Chance may put its shape past the limits too.
  expect verdict_on_weak_change(
    seed,
    p => bumps(Point { ..p, x: p.x + 20.0 }, 45.0, 10.0),
  ) is :out_of_line(_) | :changed(_)
}

test "a weak grid that gives way to random firing is still said to have gone" {
  rate = each(0.2, 0.6)
  expect verdict_on_weak_change(each(0..10), _ => rate) == :only_pinned_has_grid
}

// Each of 30 cells is a 45 cm grid that peaks at 8 Hz, until it has the `later` rate.
fn verdicts_on_bursting_change(later: fn(Point) -> F64) -> List<Verdict> {
  List.filled_by(30, seed => {
    recorded = foraging_recording(10 * minute, seed, (point, time) => {
      0.1 + if time < early.end { 8.0 * bumps(point, 45.0, 10.0) } else { later(point) }
    }, :in_bursts)

    compare(Analysis.of(recorded, early, Method {}), Analysis.of(recorded, next, Method {})).verdict
  })
}

// With some 110 bursts, the grid itself is now and then missed.
test "a grid that bursts, and then shifts or fires at random, is told so nine times in ten" {
  shifted = verdicts_on_bursting_change(p => 8.0 * bumps(Point { ..p, x: p.x + 20.0 }, 45.0, 10.0))
  expect shifted.count(verdict => verdict is :out_of_line(_) | :changed(_)) >= 27
  expect verdicts_on_bursting_change(_ => 2.0).count(verdict => verdict is :only_pinned_has_grid)
    >= 27
}

// Pins the session's first `pin` minutes, and compares the rest with it in rows of `row` minutes.
fn verdicts_on_rows(recorded: Recording, pin: Int, row: Int) -> List<Verdict> {
  pinned = Analysis.of(recorded, Span { start: 0, end: pin * minute }, Method {})
  List.filled_by((recorded.session.length() / minute - pin) / row, at => {
    window = recorded.session.window_at((pin + at * row) * minute, row * minute)
    compare(pinned, Analysis.of(recorded, window, Method {})).verdict
  })
}

// The same, for an hour of each of ten cells. Each fires at 0.1 Hz more than `rate`.
fn verdicts_on_hours(pin: Int, row: Int, rate: fn(Waves, Point, Time) -> F64) -> List<Verdict> {
  var verdicts = List<Verdict>(), rng = random.new(0)
  for seed in 1..=10 {
    waves = Waves.drawn(edit rng)
    recorded =
      nonstop_recording(meter_box(20), hour, seed, (point, time) => 0.1 + rate(waves, point, time))
    verdicts.append(verdicts_on_rows(recorded, pin, row))
  }

  verdicts
}

fn count_come_or_gone(verdicts: [Verdict]) -> Int {
  verdicts.count(verdict => verdict is :only_pinned_has_grid | :only_current_has_grid)
}

test "a weak grid that's steady hasn't come or gone because one window is ten times as long" {
  set_time_limit(120s)
  (between, peak) = each((1.0, 2.0), (0.0, 1.0))
  (pin, row) = each((30, 3), (3, 30))
  verdicts =
    verdicts_on_hours(pin, row, (waves, point, _) => between + peak * waves.grid(point, 45.0))
  expect 20 * count_come_or_gone(verdicts) <= verdicts.size
  expect 2 * verdicts.count(verdict => verdict is :found_in_one) > verdicts.size
}

test "a strong grid that turns random or falls silent after a long pin is said to have gone" {
  set_time_limit(120s)
  later = each(2.0, -0.1)
  verdicts = verdicts_on_hours(30, 3, (waves, point, time) => {
    if time < 30 * minute { 12.0 * waves.grid(point, 45.0) } else { later }
  })

  expect 10 * verdicts.count(verdict => verdict is :only_pinned_has_grid) >= 9 * verdicts.size
}

// Draws 100 grids that never change, from faint to strong, with a pin and four rows of any two
// lengths. Each fires between its fields at up to `max_between` times their height.
fn verdicts_on_drawn_grids(max_between: F64) -> List<Verdict> {
  var verdicts = List<Verdict>(), rng = random.new(0)
  for seed in 1..=100 {
    (waves, spacing) = (Waves.drawn(edit rng), 30.0 + 40.0 * rng.float())
    (peak, between) = (16.0.pow(rng.float()), max_between * rng.float())
    firing: Firing = if rng.chance(0.25) { :in_bursts } else { :singly }
    (pin, row) = ([3, 5, 15, 40][rng.below(4)], [3, 5, 12][rng.below(3)])
    recorded = nonstop_recording(meter_box(20), (pin + 4 * row) * minute, seed, (point, _) => {
      0.1 + peak * (between + waves.grid(point, spacing))
    }, firing)

    verdicts.append(verdicts_on_rows(recorded, pin, row))
  }

  verdicts
}

test "whatever the windows' lengths, a steady grid has come or gone at most once in 100 times" {
  set_time_limit(120s)
  verdicts = verdicts_on_drawn_grids(each(0.0, 1.0))
  expect 100 * count_come_or_gone(verdicts) <= verdicts.size
  expect 10 * verdicts.count(verdict => verdict is :found_in_one) >= verdicts.size
}

fn count_changed(verdicts: [Verdict]) -> Int {
  verdicts.count(verdict => verdict is :changed(_) | :out_of_line(_))
}

test "a steady grid that also fires between its fields is seldom said to have changed" {
  set_time_limit(120s)
  (between, max_in_440) = each((5.0, 9), (2.0, 5))
  verdicts = verdicts_on_hours(5, 5, (waves, point, _) => between + 5.0 * waves.grid(point, 45.0))
  expect 440 * count_changed(verdicts) <= max_in_440 * verdicts.size
}

test "a wide grid that fires a little between its fields has changed at most 5 times in 440" {
  set_time_limit(120s)
  (spacing, peak, between) = each((70.0, 12.0, 3.0), (75.0, 12.0, 1.0), (80.0, 20.0, 2.0))
  verdicts = verdicts_on_steady_grids(spacing, peak, between: between)
  expect 440 * count_changed(verdicts) <= 5 * verdicts.size
}

test "a grid that widens is said to have changed, even if it fires between its fields" {
  set_time_limit(120s)
  (between, peak, later, min_in_440) = each((0.0, 12.0, 52.0, 420), (2.0, 5.0, 56.0, 350))
  verdicts = verdicts_on_hours(5, 5, (waves, point, time) => {
    between + peak * waves.grid(point, if time < early.end { 45.0 } else { later })
  })

  expect 440 * verdicts.count(verdict => verdict is :changed(_)) >= min_in_440 * verdicts.size
}

test "however much it fires between fields, a steady grid has changed at most once in 100 times" {
  set_time_limit(120s)
  verdicts = verdicts_on_drawn_grids(each(0.3, 1.0, 3.0))
  expect 100 * count_changed(verdicts) <= verdicts.size
  expect 100 * count_come_or_gone(verdicts) <= verdicts.size
  expect 20 * verdicts.count(verdict => verdict is :holds(_)) >= verdicts.size
}

test "a grid that's pulled out of shape seldom holds" {
  set_time_limit(120s)
  (wide, tall, max_in_440) = each((1.15, 1.0, 60), (1.12, 0.89, 140))
  verdicts = verdicts_on_hours(5, 5, (waves, point, time) => {
    12.0
      * if time < early.end { waves.grid(point, 45.0) } else { waves.grid(point, 45.0, wide, tall) }
  })

  expect 440 * verdicts.count(verdict => verdict is :holds(_)) <= max_in_440 * verdicts.size
}

test "a strong grid that's steady holds, whether or not it's even" {
  set_time_limit(120s)
  (spacing, wide, tall) = each((45.0, 1.0, 1.0), (60.0, 1.0, 1.0), (45.0, 1.12, 0.89))
  verdicts =
    verdicts_on_hours(5, 5, (waves, point, _) => 12.0 * waves.grid(point, spacing, wide, tall))
  expect 440 * verdicts.count(verdict => verdict is :holds(_)) >= 425 * verdicts.size
}
