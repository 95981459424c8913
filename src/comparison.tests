// Exact tests of single comparisons. comparison_sweeps.tests counts the results over many cells.
import ./analysis { Method }
import ./arena { Point }
import ./fixtures {
  Firing, bumps, changing_recording, five_minute_windows, foraging_recording, generated_recording,
  grid_of,
}
import ./generator { Cell, Plan }
import ./lattice { Peak }
import ./span { minute, second }

const early = Span { start: 0, end: 5 * minute }
const next = Span { start: 5 * minute, end: 10 * minute }
const late = Span { start: 25 * minute, end: 30 * minute }

fn compared(cell: Cell, pinned: Span = early, current: Span = late, seed: Int = 1) -> Comparison {
  recorded = generated_recording(Plan { cell, length: 30 * minute, seed })
  compare(Analysis.of(recorded, pinned, Method {}), Analysis.of(recorded, current, Method {}))
}

// Five minutes have only some 600 spikes, so chance alone keeps the two maps from matching exactly.
test "a steady cell holds" {
  found = compared(:steady, seed: each(1..=8))
  expect found.verdict is :holds(_) and found.likeness is some(r) and r > 0.75
}

test "a turn of 20° is measured, with its direction" {
  expect compared(:turning).verdict is :changed(change) and 17.0 < change.turn < 23.0
  expect compared(:turning, late, early).verdict is :changed(back) and -23.0 < back.turn < -17.0
}

test "a stretch of a quarter is measured" {
  expect compared(:stretching).verdict is :changed(change)
    and 19.0 < change.stretch < 30.0
    and change.turn.abs() < 3.0
}

test "a grid that has shifted doesn't hold, though it has the same shape" {
  expect compared(:shifting).verdict is :out_of_line(_)
}

test "a window with no grid is told apart from one that has changed" {
  expect compared(:fading).verdict == :only_pinned_has_grid
  expect compared(:fading, late, early).verdict == :only_current_has_grid
  expect compared(:patternless).verdict == :neither_has_grid
}

test "a steady grid that's missed in one window isn't said to have come or gone" {
  // A 70 cm grid barely fits in the box.
  recorded =
    generated_recording(Plan { cell: :steady, length: 30 * minute, seed: 1, spacing: 70.0 })
  windows = five_minute_windows(recorded)
  (some(found), some(missed)) = (
    windows.first_where(window => window.estimate is :grid(_)),
    windows.first_where(window => window.estimate is :no_grid),
  ) else panic("it's found in some windows and not in others")
  expect compare(found, missed).likeness is some(r) and r > 0.8
  expect compare(found, missed).verdict == :found_in_one
  expect compare(missed, found).verdict == :found_in_one
}

test "windows that share any time aren't compared, and ones that only touch are" {
  expect compared(:steady, early, Span { ..next, start: early.end - 1 })
    == Comparison { verdict: :overlapping }
  expect compared(:steady, early, next).verdict is :holds(_)
}

test "nothing is said if either window saw too little of the box" {
  brief = Span { start: 0, end: 30 * second }
  expect compared(:steady, brief, late) == Comparison { verdict: :too_little_visited }
  expect compared(:steady, late, brief) == Comparison { verdict: :too_little_visited }
}

test "a grid that's too quiet to look for isn't said to be absent" {
  recorded = foraging_recording(30 * minute, 1, (point, _) => bumps(point, 45.0, 10.0))
  (pinned, current) =
    (Analysis.of(recorded, early, Method {}), Analysis.of(recorded, late, Method {}))
  expect compare(pinned, current).verdict == :too_few_spikes
}

test "a grid that falls silent is said to have gone" {
  recorded = foraging_recording(30 * minute, 1, (point, time) => {
    if time < early.end { 10.0 * bumps(point, 45.0, 10.0) } else { 0.0 }
  })

  expect compare(Analysis.of(recorded, early, Method {}), Analysis.of(recorded, late, Method {}))
    == Comparison { verdict: :only_pinned_has_grid }
}

type Spacing = Int where 25 <= it <= 80
type PeakRate = Int where 2 <= it <= 16
type Turn = Int where 0 <= it <= 15

// Four times a float is exact, so nothing may differ even by rounding.
test "listing every spike four times multiplies the counts and rates, and changes no finding" (
  seed: u16,
  spacing: Spacing,
  peak: PeakRate,
  turn: Turn,
) {
  set_time_limit(120s)
  [once, repeated] = [Firing.singly, :repeated(4)].map(firing => {
    five_minute_windows(
      changing_recording(
        seed,
        point => F64(peak) * bumps(point, F64(spacing), F64(seed)),
        point => F64(peak) * bumps(point, F64(spacing), F64(seed) + F64(turn)),
        firing,
      )
    )
  }) else panic("there are two")

  for (before, after) in [(once[0], repeated[0]), (once[1], repeated[1])] {
    expect after.counted.spikes.mapped() == 4 * before.counted.spikes.mapped()
    expect fixtures.raw_rates(after).values == four_times(fixtures.raw_rates(before).values)
    expect after.smoothed_rates.values == four_times(before.smoothed_rates.values)
  }

  if min(once[0].counted.spikes.mapped(), once[1].counted.spikes.mapped()) >= 100 {
    expect compare(repeated[0], repeated[1]) == compare(once[0], once[1])
    expect repeated[0].estimate == once[0].estimate and repeated[1].estimate == once[1].estimate
  }
}

fn four_times(rates: [F64?]) -> List<F64?> { rates.map(value => value.map(rate => 4.0 * rate)) }

test "clear grids hold within 8%, 5° and a match of 0.5, in either direction" {
  before = grid_of(50.0, 58.0)
  expect judge(before, grid_of(each(46.05, 53.95), each(53.1, 2.9)), 0.5) is :holds(_)
  expect judge(before, grid_of(each(45.95, 54.05), 58.0), 1.0) is :changed(_)
  expect judge(before, grid_of(50.0, each(52.9, 3.1)), 1.0) is :changed(_)
  expect judge(before, before, 0.49) is :out_of_line(_)
}

test "two orientations hold just when they're within 5° on a circle of 60°" {
  for before in 0..60 {
    for after in 0..60 {
      apart = (before - after).abs()
      verdict = judge(grid_of(40.0, F64(before)), grid_of(40.0, F64(after)), 1.0)
      expect (verdict is :holds(_)) == (apart <= 5 or apart >= 55)
    }
  }
}

test "a difference that's within the two grids' margins is too noisy to tell" {
  // Together, the margins come to 15%, or 8.6°.
  before = grid_of(50.0, 20.0, height: 0.6, margin: 9.0)
  expect judge(before, grid_of(57.4, 28.5, margin: 12.0), 1.0) is :too_noisy(_)
  expect judge(before, grid_of(57.6, 20.0, margin: 12.0), 1.0) is :changed(_)
  expect judge(before, grid_of(50.0, 28.7, margin: 12.0), 1.0) is :changed(_)
  expect judge(before, grid_of(50.0, 20.0), 0.36) is :too_noisy(_)
  expect judge(before, grid_of(50.0, 20.0), 0.34) is :out_of_line(_)
  expect judge(before, grid_of(57.4, 28.5, margin: 12.0), 0.34) is :changed(_)
  expect judge(before, before, none) is :too_noisy(_)
}

// A grid with these spacings along its axes, counterclockwise from the one at `degrees`. As in one
// that was found, its peaks are in the upper half, nearest first.
fn grid_with_axes(degrees: F64, spacings: [F64], margin: F64 = 3.0) -> Grid {
  peaks = List.filled_by(3, axis => {
    angle = (degrees + 60.0 * F64(axis)).floor_mod(180.0).to_radians()
    offset = Point { x: spacings[axis] * angle.cos(), y: spacings[axis] * angle.sin() }
    Peak { offset, right: 0, up: 0, height: 0.9 }
  })

  var grid = grid_of(spacings.sum() / 3.0, degrees.floor_mod(60.0), margin: margin)
  grid.measured.peaks = peaks.sorted_by(peak => peak.distance())
  grid
}

test "each axis is held to 10% of its own spacing, however the grid lies and turns" {
  (axis, percent, turn) = (each(0..3), each(-10.1, -9.9, 9.9, 10.1), each(-4.9, 0.0, 4.9))
  before = [48.0, 52.0, 50.0]
  after = List.filled_by(3, at => before[at] * if at == axis { 1.0 + percent / 100.0 } else { 1.0 })
  for degrees in 0..180 {
    verdict =
      judge(grid_with_axes(F64(degrees), before), grid_with_axes(F64(degrees) + turn, after), 1.0)
    if percent.abs() < 10.0 {
      expect verdict is :holds(_)
    } else {
      expect verdict is :changed(change) and fixtures.is_about(change.axis_past_limit, percent)
    }
  }
}

test "a grid whose axes trade spacings has changed, and the largest change is given" {
  (first, other) =
    (grid_with_axes(5.0, [40.0, 45.0, 50.0]), grid_with_axes(5.0, [45.0, 50.0, 40.0]))
  expect judge(first, other, 1.0) is :changed(change)
    and fixtures.is_about(change.axis_past_limit, -20.0)
}

test "an axis that's past its limit by no more than chance is too noisy to tell" {
  // Together, the margins come to 10%, or 17.3% for one axis.
  before = grid_with_axes(5.0, [50.0, 50.0, 50.0], margin: 6.0)
  expect judge(before, grid_with_axes(5.0, [58.6, 50.0, 50.0], margin: 8.0), 1.0) is :too_noisy(_)
  expect judge(before, grid_with_axes(5.0, [58.7, 50.0, 50.0], margin: 8.0), 1.0) is :changed(_)
}

test "a poor match is only beyond chance if it's beyond it for each grid" {
  (sure, unsure) = (grid_of(50.0, 20.0), grid_of(50.0, 20.0, likeness_margin: 0.6))
  (before, after) = each((sure, unsure), (unsure, sure))
  expect judge(before, after, 0.31) is :too_noisy(_)
    and judge(before, after, 0.29) is :out_of_line(_)
}
