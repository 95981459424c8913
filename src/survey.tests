import ./change
import ./comparison
import ./fixtures { generated_recording }
import ./generator { Plan }
import ./span { minute }

// The cell turns at 15:00, which is between parts 59 and 60.
fn turning_cell() -> Recording {
  generated_recording(Plan { cell: :turning, length: 30 * minute, seed: 1 })
}

test "the match falls where the cell changes, and is blank around the pin" {
  recorded = turning_cell()
  pinned = Analysis.of(recorded, Span { start: 0, end: 5 * minute }, Method {})
  found = likenesses(recorded, pinned, Method {})
  expect found[..30].all(likeness => likeness is none)
  expect found[30..50].all(likeness => likeness is some(r) and r >= change.min_likeness)
  expect found[70..].all(likeness => likeness is some(r) and r < change.min_likeness)
}

test "each part has the match that sliding the window there would show" {
  // With two minutes, some of the windows have visited enough of the box and some haven't.
  (recorded, length) = (turning_cell(), 2 * minute)
  pinned =
    Analysis.of(recorded, recorded.session.window_at(each(0, 7, 20) * minute, length), Method {})
  for part, likeness in likenesses(recorded, pinned, Method {}) {
    there = Analysis.of(recorded, window_around(recorded.session, part, length), Method {})
    expect likeness == comparison.compare(pinned, there).likeness
  }
}

test "the match is blank where the cell has fallen silent" {
  recorded = fixtures.foraging_recording(30 * minute, 1, (point, time) => {
    if time < 15 * minute { 10.0 * fixtures.bumps(point, 45.0, 10.0) } else { 0.0 }
  })

  pinned = Analysis.of(recorded, Span { start: 0, end: 5 * minute }, Method {})
  found = likenesses(recorded, pinned, Method {})
  expect not found[30..50].has(none) and found[70..].all(likeness => likeness is none)
}

test "a round arena has a match where too little of its box was visited" {
  samples = fixtures.round_walk(20 * minute, 1, 45.0)
  spike_times =
    fixtures.spikes_along(samples, 1, (point, _) => 10.0 * fixtures.bumps(point, 45.0, 10.0))
  is_round = each(false, true)
  box = if is_round { fixtures.meter_circle(20) } else { fixtures.meter_box(20) }
  recorded = Recording.new(box, samples, spike_times, 2.5)
  pinned = Analysis.of(recorded, Span { start: 0, end: 5 * minute }, Method {})
  found = likenesses(recorded, pinned, Method {})
  expect found[45..].all(likeness => (likeness is not none) == is_round)
}
