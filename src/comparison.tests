import random
import ./analysis { Method }
import ./arena { Point }
import ./fixtures {
  Firing, Waves, bumps, grid_of, meter_box, nonstop_recording, generated_recording,
  foraging_recording,
}
import ./generator { Cell, Plan }
import ./recording { Recording }
import ./span { Time, hour, minute, second }

const early = Span { start: 0, end: 5 * minute }
const next = Span { start: 5 * minute, end: 10 * minute }
const late = Span { start: 25 * minute, end: 30 * minute }

fn compared(cell: Cell, pinned: Span = early, current: Span = late, seed: Int = 1) -> Comparison {
  recorded = generated_recording(Plan { cell, length: 30 * minute, seed })
  compare(Analysis.of(recorded, pinned, Method {}), Analysis.of(recorded, current, Method {}))
}

// Five minutes have only some 600 spikes, so chance alone keeps the two maps from matching exactly.
test "a steady cell holds" {
  found = compared(:steady, seed: each(1..=8))
  expect found.verdict is :holds(_) and found.likeness is some(r) and r > 0.75
}

test "a turn of 20° is measured, with its direction" {
  expect compared(:turning).verdict is :changed(change) and 17.0 < change.turn < 23.0
  expect compared(:turning, late, early).verdict is :changed(back) and -23.0 < back.turn < -17.0
}

test "a stretch of a quarter is measured" {
  expect compared(:stretching).verdict is :changed(change)
    and 19.0 < change.stretch < 30.0
    and change.turn.abs() < 3.0
}

test "a grid that has shifted doesn't hold, though it has the same shape" {
  expect compared(:shifting).verdict is :out_of_line(_)
}

test "a window with no grid is told apart from one that has changed" {
  expect compared(:fading).verdict == :only_pinned_has_grid
  expect compared(:fading, late, early).verdict == :only_current_has_grid
  expect compared(:patternless).verdict == :neither_has_grid
}

test "a steady grid that's missed in one window isn't said to have come or gone" {
  // A 70 cm grid barely fits in the box.
  recorded =
    generated_recording(Plan { cell: :steady, length: 30 * minute, seed: 1, spacing: 70.0 })
  windows = five_minute_windows(recorded)
  (some(found), some(missed)) = (
    windows.first_where(window => window.estimate is :grid(_)),
    windows.first_where(window => window.estimate is :no_grid),
  ) else panic("it's found in some windows and not in others")
  expect compare(found, missed).likeness is some(r) and r > 0.8
  expect compare(found, missed).verdict == :found_in_one
  expect compare(missed, found).verdict == :found_in_one
}

fn five_minute_windows(recorded: Recording) -> List<Analysis> {
  List.filled_by(6, at => {
    Analysis.of(recorded, recorded.session.window_at(5 * at * minute, 5 * minute), Method {})
  })
}

test "windows that share any time aren't compared, and ones that only touch are" {
  expect compared(:steady, early, Span { ..next, start: early.end - 1 })
    == Comparison { verdict: :overlapping }
  expect compared(:steady, early, next).verdict is :holds(_)
}

test "nothing is said if either window saw too little of the box" {
  brief = Span { start: 0, end: 30 * second }
  expect compared(:steady, brief, late) == Comparison { verdict: :too_little_visited }
  expect compared(:steady, late, brief) == Comparison { verdict: :too_little_visited }
}

// Compares each two of six five-minute windows, for each of 30 cells that peak at so many Hz.
fn verdicts_on_steady_grids(
  spacing: F64,
  peak: F64 = 3.0,
  firing: Firing = :singly,
  between: F64 = 0.1,
) -> List<Verdict> {
  var verdicts = List<Verdict>()
  for seed in 0..30 {
    recorded = foraging_recording(30 * minute, seed, (point, _) => {
      between + peak * bumps(point, spacing, 2.0 * F64(seed))
    }, firing)

    windows = five_minute_windows(recorded)
    for at, current in windows {
      for pinned in windows[..at] { verdicts.push(compare(pinned, current).verdict) }
    }
  }

  verdicts
}

// Chance alone can put one of a weak grid's axes past its limit.
fn holds_but_for_an_axis(verdict: Verdict) -> Bool {
  verdict is :holds(_)
    or (verdict is :too_noisy(change)
      and change.missed_axis is not none
      and change.stretch.abs() <= 8.0
      and change.turn.abs() <= 5.0)
}

test "a weak grid that's steady is said to have changed or shifted at most twice in 450 times" {
  set_time_limit(120s)
  (spacing, min_percent_holding, min_percent_near) =
    each((30.0, 40, 40), (45.0, 75, 85), (60.0, 38, 70))
  verdicts = verdicts_on_steady_grids(spacing)
  expect verdicts.count(verdict => verdict is :changed(_) | :out_of_line(_)) <= 2
  expect 100 * verdicts.count(verdict => verdict is :holds(_)) >= min_percent_holding * 450
  expect 100 * verdicts.count(verdict => holds_but_for_an_axis(verdict)) >= min_percent_near * 450
}

test "a wide grid that's steady is said to have changed or shifted at most once in 100 times" {
  set_time_limit(120s)
  verdicts = verdicts_on_steady_grids(each(75.0, 80.0), 12.0)
  expect 100 * verdicts.count(verdict => verdict is :changed(_) | :out_of_line(_)) <= verdicts.size
}

test "a steady grid that bursts is said to have changed or shifted at most once in 100 times" {
  set_time_limit(120s)
  (spacing, peak) = each((30.0, 8.0), (45.0, 8.0), (60.0, 8.0), (60.0, 16.0), (70.0, 12.0))
  verdicts = verdicts_on_steady_grids(spacing, peak, :in_bursts)
  expect 100 * verdicts.count(verdict => verdict is :changed(_) | :out_of_line(_)) <= verdicts.size
}

test "in a round arena, a weak grid that's steady often holds, and is seldom said to have changed" {
  set_time_limit(120s)
  (spacing, min_percent_holding) = each((30.0, 50), (45.0, 50), (60.0, 45))
  var verdicts = List<Verdict>()
  for seed in 0..20 {
    windows = five_minute_windows(
      fixtures.nonstop_round_recording(30 * minute, seed, (point, _) => {
        0.1 + 3.0 * bumps(point, spacing, 3.0 * F64(seed))
      })
    )

    for at, current in windows {
      for pinned in windows[..at] { verdicts.push(compare(pinned, current).verdict) }
    }
  }

  expect 100 * verdicts.count(verdict => verdict is :changed(_) | :out_of_line(_)) <= verdicts.size
  expect 100 * verdicts.count(verdict => verdict is :holds(_)) > min_percent_holding * verdicts.size
  expect 2 * verdicts.count(verdict => holds_but_for_an_axis(verdict)) > verdicts.size
}

// Analyzes the first five minutes and the next five, between which the grid turns by `turn`.
fn windows_around_turn(
  seed: Int,
  spacing: F64,
  peak: F64,
  turn: F64,
  firing: Firing,
) -> (Analysis, Analysis) {
  recorded = foraging_recording(10 * minute, seed, (point, time) => {
    0.1 + peak * bumps(point, spacing, F64(seed) + if time < early.end { 0.0 } else { turn })
  }, firing)

  (Analysis.of(recorded, early, Method {}), Analysis.of(recorded, next, Method {}))
}

type Spacing = Int where 25 <= it <= 80
type PeakRate = Int where 2 <= it <= 16
type Turn = Int where 0 <= it <= 15

// Four times a float is exact, so nothing may differ even by rounding.
test "listing every spike four times multiplies the counts and rates, and changes no finding" (
  seed: u16,
  spacing: Spacing,
  peak: PeakRate,
  turn: Turn,
) {
  set_time_limit(120s)
  once = windows_around_turn(seed, F64(spacing), F64(peak), F64(turn), :singly)
  repeated = windows_around_turn(seed, F64(spacing), F64(peak), F64(turn), :repeated(4))
  for (before, after) in [(once.0, repeated.0), (once.1, repeated.1)] {
    expect after.counted.spikes.mapped() == 4 * before.counted.spikes.mapped()
    expect after.raw_rates.values == four_times(before.raw_rates.values)
    expect after.smoothed_rates.values == four_times(before.smoothed_rates.values)
  }

  if min(once.0.counted.spikes.mapped(), once.1.counted.spikes.mapped()) >= 100 {
    expect compare(repeated.0, repeated.1) == compare(once.0, once.1)
    expect repeated.0.estimate == once.0.estimate and repeated.1.estimate == once.1.estimate
  }
}

fn four_times(rates: [F64?]) -> List<F64?> { rates.map(value => value.map(rate => 4.0 * rate)) }

test "a strong grid that bursts and turns by 20° is told so at least nine times in ten" {
  verdicts = List.filled_by(30, seed => {
    (pinned, current) = windows_around_turn(seed, 45.0, 16.0, 20.0, :in_bursts)
    compare(pinned, current).verdict
  })

  expect verdicts.count(verdict => verdict is :changed(_)) >= 27
}

test "a steady grid that's hard to find is said to have come or gone at most 9 times in 450" {
  set_time_limit(120s)
  (spacing, peak) = each((30.0, 2.0), (60.0, 2.0), (80.0, 3.0))
  expect verdicts_on_steady_grids(spacing, peak)
      .count(verdict => verdict is :only_pinned_has_grid | :only_current_has_grid)
    <= 9
}

test "a steady grid with few bursts is said to differ in any way at most 9 times in 450" {
  set_time_limit(120s)
  (spacing, peak) = each((30.0, 3.0), (45.0, 3.0), (60.0, 2.0), (60.0, 3.0), (60.0, 5.0))
  expect verdicts_on_steady_grids(spacing, peak, :in_bursts).count(verdict => {
    verdict is :changed(_) | :out_of_line(_) | :only_pinned_has_grid | :only_current_has_grid
  }) <= 9
}

// The cell is a 45 cm grid that peaks at 3 Hz, and after five minutes it has the `later` shape.
fn verdict_on_weak_change(seed: Int, later: fn(Point) -> F64) -> Verdict {
  recorded = foraging_recording(10 * minute, seed, (point, time) => {
    0.1 + 3.0 * (if time < early.end { bumps(point, 45.0, 10.0) } else { later(point) })
  })

  compare(Analysis.of(recorded, early, Method {}), Analysis.of(recorded, next, Method {})).verdict
}

test "a weak grid that turns by 20°, stretches by a third or shifts by 20 cm is still told so" {
  seed = each(0..10)
  expect verdict_on_weak_change(seed, point => bumps(point, 45.0, 30.0)) is :changed(_)
  expect verdict_on_weak_change(seed, point => bumps(point, 60.0, 10.0)) is :changed(_)

  // Chance may put its shape past the limits too.
  expect verdict_on_weak_change(
    seed,
    p => bumps(Point { ..p, x: p.x + 20.0 }, 45.0, 10.0),
  ) is :out_of_line(_) | :changed(_)
}

test "a weak grid that gives way to random firing is still said to have gone" {
  rate = each(0.2, 0.6)
  expect verdict_on_weak_change(each(0..10), _ => rate) == :only_pinned_has_grid
}

// Each of 30 cells is a 45 cm grid that peaks at 8 Hz, until it has the `later` rate.
fn verdicts_on_bursting_change(later: fn(Point) -> F64) -> List<Verdict> {
  List.filled_by(30, seed => {
    recorded = foraging_recording(10 * minute, seed, (point, time) => {
      0.1 + if time < early.end { 8.0 * bumps(point, 45.0, 10.0) } else { later(point) }
    }, :in_bursts)

    compare(Analysis.of(recorded, early, Method {}), Analysis.of(recorded, next, Method {})).verdict
  })
}

// With some 110 bursts, the grid itself is now and then missed.
test "a grid that bursts, and then shifts or fires at random, is told so nine times in ten" {
  shifted = verdicts_on_bursting_change(p => 8.0 * bumps(Point { ..p, x: p.x + 20.0 }, 45.0, 10.0))
  expect shifted.count(verdict => verdict is :out_of_line(_) | :changed(_)) >= 27
  expect verdicts_on_bursting_change(_ => 2.0).count(verdict => verdict is :only_pinned_has_grid)
    >= 27
}

test "a grid that's too quiet to look for isn't said to be absent" {
  recorded = foraging_recording(30 * minute, 1, (point, _) => bumps(point, 45.0, 10.0))
  (pinned, current) =
    (Analysis.of(recorded, early, Method {}), Analysis.of(recorded, late, Method {}))
  expect compare(pinned, current).verdict == :too_few_spikes
}

test "a grid that falls silent is said to have gone" {
  recorded = foraging_recording(30 * minute, 1, (point, time) => {
    if time < early.end { 10.0 * bumps(point, 45.0, 10.0) } else { 0.0 }
  })

  expect compare(Analysis.of(recorded, early, Method {}), Analysis.of(recorded, late, Method {}))
    == Comparison { verdict: :only_pinned_has_grid }
}

test "clear grids hold within 8%, 5° and a match of 0.5, in either direction" {
  before = grid_of(50.0, 58.0)
  expect judge(before, grid_of(each(46.05, 53.95), each(53.1, 2.9)), 0.5) is :holds(_)
  expect judge(before, grid_of(each(45.95, 54.05), 58.0), 1.0) is :changed(_)
  expect judge(before, grid_of(50.0, each(52.9, 3.1)), 1.0) is :changed(_)
  expect judge(before, before, 0.49) is :out_of_line(_)
}

test "two orientations hold just when they're within 5° on a circle of 60°" {
  for before in 0..60 {
    for after in 0..60 {
      apart = (before - after).abs()
      verdict = judge(grid_of(40.0, F64(before)), grid_of(40.0, F64(after)), 1.0)
      expect (verdict is :holds(_)) == (apart <= 5 or apart >= 55)
    }
  }
}

test "a difference that's within the two grids' margins is too noisy to tell" {
  // Together, the margins come to 15%, or 8.6°.
  before = grid_of(50.0, 20.0, height: 0.6, margin: 9.0)
  expect judge(before, grid_of(57.4, 28.5, margin: 12.0), 1.0) is :too_noisy(_)
  expect judge(before, grid_of(57.6, 20.0, margin: 12.0), 1.0) is :changed(_)
  expect judge(before, grid_of(50.0, 28.7, margin: 12.0), 1.0) is :changed(_)
  expect judge(before, grid_of(50.0, 20.0), 0.36) is :too_noisy(_)
  expect judge(before, grid_of(50.0, 20.0), 0.34) is :out_of_line(_)
  expect judge(before, grid_of(57.4, 28.5, margin: 12.0), 0.34) is :changed(_)
  expect judge(before, before, none) is :too_noisy(_)
}

// A grid with these spacings along its axes, counterclockwise from the one at `degrees`. As in one
// that was found, its peaks are in the upper half, nearest first.
fn grid_with_axes(degrees: F64, spacings: [F64], margin: F64 = 3.0) -> Lattice {
  peaks = List.filled_by(3, axis => {
    angle = (degrees + 60.0 * F64(axis)).floor_mod(180.0).to_radians()
    offset = Point { x: spacings[axis] * angle.cos(), y: spacings[axis] * angle.sin() }
    Peak { offset, right: 0, up: 0, height: 0.9 }
  })

  even = grid_of(spacings.sum() / 3.0, degrees.floor_mod(60.0), margin: margin)
  Lattice { ..even, peaks: peaks.sorted_by(peak => peak.distance()) }
}

test "each axis is held to 10% of its own spacing, however the grid lies and turns" {
  (axis, percent, turn) = (each(0..3), each(-10.1, -9.9, 9.9, 10.1), each(-4.9, 0.0, 4.9))
  before = [48.0, 52.0, 50.0]
  after = List.filled_by(3, at => before[at] * if at == axis { 1.0 + percent / 100.0 } else { 1.0 })
  for degrees in 0..180 {
    verdict =
      judge(grid_with_axes(F64(degrees), before), grid_with_axes(F64(degrees) + turn, after), 1.0)
    if percent.abs() < 10.0 {
      expect verdict is :holds(_)
    } else {
      expect verdict is :changed(change) and fixtures.is_about(change.missed_axis, percent)
    }
  }
}

test "a grid whose axes trade spacings has changed, and the largest change is given" {
  (first, other) =
    (grid_with_axes(5.0, [40.0, 45.0, 50.0]), grid_with_axes(5.0, [45.0, 50.0, 40.0]))
  expect judge(first, other, 1.0) is :changed(change)
    and fixtures.is_about(change.missed_axis, -20.0)
}

test "an axis that misses its limit by no more than chance is too noisy to tell" {
  // Together, the margins come to 10%, or 17.3% for one axis.
  before = grid_with_axes(5.0, [50.0, 50.0, 50.0], margin: 6.0)
  expect judge(before, grid_with_axes(5.0, [58.6, 50.0, 50.0], margin: 8.0), 1.0) is :too_noisy(_)
  expect judge(before, grid_with_axes(5.0, [58.7, 50.0, 50.0], margin: 8.0), 1.0) is :changed(_)
}

test "a grid could have been missed down to a match of 0.5, or 0.25 below its peaks' height" {
  expect could_be_missed(grid_of(50.0, 20.0), 1.0, 0.5)
    and not could_be_missed(grid_of(50.0, 20.0), 1.0, 0.49)
  weak = grid_of(50.0, 20.0, height: 0.6)
  expect could_be_missed(weak, 1.0, 0.36) and not could_be_missed(weak, 1.0, 0.34)
}

test "a shorter window may match less well, and one that's too short to show the grid says nothing" {
  // In a ninth of the time, it would give half of the map's variance, and in 6% of it, 35%.
  found = grid_of(50.0, 20.0)
  expect could_be_missed(found, 1.0 / 9.0, 0.26) and not could_be_missed(found, 1.0 / 9.0, 0.24)
  likeness: F64? = each(none, some(-0.5))
  expect could_be_missed(found, 0.059, likeness) and not could_be_missed(found, 0.061, likeness)
}

test "a poor match is only beyond chance if it's beyond it for each grid" {
  (sure, unsure) = (grid_of(50.0, 20.0), Lattice { ..grid_of(50.0, 20.0), likeness_margin: 0.6 })
  (before, after) = each((sure, unsure), (unsure, sure))
  expect judge(before, after, 0.31) is :too_noisy(_)
    and judge(before, after, 0.29) is :out_of_line(_)
  expect could_be_missed(unsure, 1.0, 0.31) and not could_be_missed(unsure, 1.0, 0.29)
}

// Pins the session's first `pin` minutes, and compares the rest with it in rows of `row` minutes.
fn verdicts_on_rows(recorded: Recording, pin: Int, row: Int) -> List<Verdict> {
  pinned = Analysis.of(recorded, Span { start: 0, end: pin * minute }, Method {})
  List.filled_by((recorded.session.length() / minute - pin) / row, at => {
    window = recorded.session.window_at((pin + at * row) * minute, row * minute)
    compare(pinned, Analysis.of(recorded, window, Method {})).verdict
  })
}

// The same, for an hour of each of ten cells. Each fires at 0.1 Hz more than `rate`.
fn verdicts_on_hours(pin: Int, row: Int, rate: fn(Waves, Point, Time) -> F64) -> List<Verdict> {
  var verdicts = List<Verdict>(), rng = random.new(0)
  for seed in 1..=10 {
    waves = Waves.drawn(edit rng)
    recorded =
      nonstop_recording(meter_box(20), hour, seed, (point, time) => 0.1 + rate(waves, point, time))
    verdicts.append(verdicts_on_rows(recorded, pin, row))
  }

  verdicts
}

fn count_come_or_gone(verdicts: [Verdict]) -> Int {
  verdicts.count(verdict => verdict is :only_pinned_has_grid | :only_current_has_grid)
}

test "a weak grid that's steady hasn't come or gone because one window is ten times as long" {
  set_time_limit(120s)
  (between, peak) = each((1.0, 2.0), (0.0, 1.0))
  (pin, row) = each((30, 3), (3, 30))
  verdicts =
    verdicts_on_hours(pin, row, (waves, point, _) => between + peak * waves.grid(point, 45.0))
  expect 20 * count_come_or_gone(verdicts) <= verdicts.size
  expect 2 * verdicts.count(verdict => verdict is :found_in_one) > verdicts.size
}

test "a strong grid that turns random or falls silent after a long pin is said to have gone" {
  set_time_limit(120s)
  later = each(2.0, -0.1)
  verdicts = verdicts_on_hours(30, 3, (waves, point, time) => {
    if time < 30 * minute { 12.0 * waves.grid(point, 45.0) } else { later }
  })

  expect 10 * verdicts.count(verdict => verdict is :only_pinned_has_grid) >= 9 * verdicts.size
}

// Draws 100 grids that never change, from faint to strong, with a pin and four rows of any two
// lengths. Each fires between its fields at up to `max_between` times their height.
fn verdicts_on_drawn_grids(max_between: F64) -> List<Verdict> {
  var verdicts = List<Verdict>(), rng = random.new(0)
  for seed in 1..=100 {
    (waves, spacing) = (Waves.drawn(edit rng), 30.0 + 40.0 * rng.float())
    (peak, between) = (16.0.pow(rng.float()), max_between * rng.float())
    firing: Firing = if rng.chance(0.25) { :in_bursts } else { :singly }
    (pin, row) = ([3, 5, 15, 40][rng.below(4)], [3, 5, 12][rng.below(3)])
    recorded = nonstop_recording(meter_box(20), (pin + 4 * row) * minute, seed, (point, _) => {
      0.1 + peak * (between + waves.grid(point, spacing))
    }, firing)

    verdicts.append(verdicts_on_rows(recorded, pin, row))
  }

  verdicts
}

test "whatever the windows' lengths, a steady grid has come or gone at most once in 100 times" {
  set_time_limit(120s)
  verdicts = verdicts_on_drawn_grids(each(0.0, 1.0))
  expect 100 * count_come_or_gone(verdicts) <= verdicts.size
  expect 10 * verdicts.count(verdict => verdict is :found_in_one) >= verdicts.size
}

fn count_changed(verdicts: [Verdict]) -> Int {
  verdicts.count(verdict => verdict is :changed(_) | :out_of_line(_))
}

test "a steady grid that also fires between its fields is seldom said to have changed" {
  set_time_limit(120s)
  (between, max_in_440) = each((5.0, 9), (2.0, 5))
  verdicts = verdicts_on_hours(5, 5, (waves, point, _) => between + 5.0 * waves.grid(point, 45.0))
  expect 440 * count_changed(verdicts) <= max_in_440 * verdicts.size
}

test "a wide grid that fires a little between its fields has changed at most 5 times in 440" {
  set_time_limit(120s)
  (spacing, peak, between) = each((70.0, 12.0, 3.0), (75.0, 12.0, 1.0), (80.0, 20.0, 2.0))
  verdicts = verdicts_on_steady_grids(spacing, peak, between: between)
  expect 440 * count_changed(verdicts) <= 5 * verdicts.size
}

test "a grid that widens is said to have changed, even if it fires between its fields" {
  set_time_limit(120s)
  (between, peak, later, min_in_440) = each((0.0, 12.0, 52.0, 420), (2.0, 5.0, 56.0, 350))
  verdicts = verdicts_on_hours(5, 5, (waves, point, time) => {
    between + peak * waves.grid(point, if time < early.end { 45.0 } else { later })
  })

  expect 440 * verdicts.count(verdict => verdict is :changed(_)) >= min_in_440 * verdicts.size
}

test "however much it fires between fields, a steady grid has changed at most once in 100 times" {
  set_time_limit(120s)
  verdicts = verdicts_on_drawn_grids(each(0.3, 1.0, 3.0))
  expect 100 * count_changed(verdicts) <= verdicts.size
  expect 100 * count_come_or_gone(verdicts) <= verdicts.size
  expect 20 * verdicts.count(verdict => verdict is :holds(_)) >= verdicts.size
}

test "a grid that's pulled out of shape seldom holds" {
  set_time_limit(120s)
  (wide, tall, max_in_440) = each((1.15, 1.0, 60), (1.12, 0.89, 140))
  verdicts = verdicts_on_hours(5, 5, (waves, point, time) => {
    12.0
      * if time < early.end { waves.grid(point, 45.0) } else { waves.grid(point, 45.0, wide, tall) }
  })

  expect 440 * verdicts.count(verdict => verdict is :holds(_)) <= max_in_440 * verdicts.size
}

test "a strong grid that's steady holds, whether or not it's even" {
  set_time_limit(120s)
  (spacing, wide, tall) = each((45.0, 1.0, 1.0), (60.0, 1.0, 1.0), (45.0, 1.12, 0.89))
  verdicts =
    verdicts_on_hours(5, 5, (waves, point, _) => 12.0 * waves.grid(point, spacing, wide, tall))
  expect 440 * verdicts.count(verdict => verdict is :holds(_)) >= 425 * verdicts.size
}
