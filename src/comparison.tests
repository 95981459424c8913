import ./analysis { Method }
import ./fixtures { recording_of }
import ./generator { Cell, Plan }
import ./span { Span, minute, second }

const early = Span { start: 0, end: 5 * minute }
const late = Span { start: 25 * minute, end: 30 * minute }

fn compared(cell: Cell, pinned: Span = early, current: Span = late, seed: Int = 1) -> Comparison {
  recorded = recording_of(Plan { cell, length: 30 * minute, seed })
  compare(Analysis.of(recorded, pinned, Method {}), Analysis.of(recorded, current, Method {}))
}

// Five minutes have only some 600 spikes, so chance alone keeps the two maps from matching exactly.
test "a steady cell holds" {
  found = compared(:steady, seed: each(1..=8))
  expect found.verdict is :holds(_) and found.likeness is some(r) and r > 0.75
}

test "a turn of 20° is measured, with its direction" {
  expect compared(:turning).verdict is :reshaped(change) and 17.0 < change.turn < 23.0
  expect compared(:turning, late, early).verdict is :reshaped(back) and -23.0 < back.turn < -17.0
}

test "a stretch of a quarter is measured" {
  expect compared(:stretching).verdict is :reshaped(change)
    and 19.0 < change.stretch < 30.0
    and change.turn.abs() < 3.0
}

test "a grid that has shifted doesn't hold, though it has the same shape" {
  expect compared(:shifting).verdict is :displaced(_)
}

test "a window with no grid is told apart from one that has changed" {
  expect compared(:fading).verdict == :only_pinned_has_grid
  expect compared(:fading, late, early).verdict == :only_current_has_grid
  expect compared(:patternless).verdict == :neither_has_grid
}

test "windows that share any time aren't compared, and ones that only touch are" {
  next = Span { start: early.end, end: 10 * minute }
  expect compared(:steady, early, Span { ..next, start: early.end - 1 })
    == Comparison { verdict: :overlapping }
  expect compared(:steady, early, next).verdict is :holds(_)
}

test "nothing is said if either window saw too little of the box" {
  brief = Span { start: 0, end: 30 * second }
  expect compared(:steady, brief, late) == Comparison { verdict: :too_little_visited }
  expect compared(:steady, late, brief) == Comparison { verdict: :too_little_visited }
}
