import ./fixtures { generated_recording, foraging_recording }
import ./generator { Cell, Plan }
import ./span { minute, second }
import ./tally { Tally }

fn between(start: Int, end: Int) -> Span { Span { start, end } }

test "the rows run both ways from the window, with a shorter one at each end" {
  expect windows(between(-5, 31), between(10, 20))
    == [between(-5, 0), between(0, 10), between(10, 20), between(20, 30), between(30, 31)]
}

test "there's no shorter row where nothing is left" {
  expect windows(between(0, 20), each(between(0, 10), between(10, 20)))
    == [between(0, 10), between(10, 20)]
  expect windows(between(0, 20), between(0, 20)) == [between(0, 20)]
}

test "10,000 rows are allowed, and the shorter ones count" {
  (day, first) = (between(0, 100_000 * second), between(0, 10 * second))
  expect windows(day, first).size == 10_000
  expect windows(between(0, day.end + 1), first) fails TooManyRows { count: 10_001 }
  expect windows(day, between(1, first.end + 1)) fails TooManyRows { count: 10_001 }
}

test "the longest session is refused before any row is made" {
  expect windows(
    between(-span.max_time, span.max_time),
    between(0, 10 * second),
  ) fails TooManyRows { count: 800_000_000 }
}

// The cell has a grid for 20 minutes. It fires at `late_share` of that rate from 10:00 on.
fn weakening_cell(late_share: F64) -> App {
  recorded = foraging_recording(20 * minute, 1, (point, time) => {
    12.0 * fixtures.bumps(point, 45.0, 10.0) * if time < 10 * minute { 1.0 } else { late_share }
  })

  App.new(recorded, Method {})
}

test "a rate that falls to 40% shows in the rows, though the pattern holds" {
  var app = weakening_cell(0.4)
  app.pin()
  [first, _, _, last] = SessionTable.of(app).rows else panic("four rows fill the session")
  (some(before), some(after)) = (first.mean_rate, last.mean_rate) else panic("the rat moved")
  expect 0.3 < after / before < 0.5
  expect last.compared?.verdict is some(:holds(_))
}

test "each row has what the viewer would say of its window, with or without a spacing" {
  var app = weakening_cell(each(1.0, 0.05, 0.0))
  if each(false, true) { app.pin() }
  app.move(:step_forward)
  for _ in 0..each(0, 3, 5) { app.move(:shorten) }

  for row in SessionTable.of(app).rows {
    shown = Analysis.of(app.recorded.value, row.window, app.method)
    Tally { spikes, time } = shown.counted
    expect (row.mapped, row.still, row.lost) == (spikes.mapped(), spikes.still, spikes.lost)
    expect row.moving_time == time.mapped()
    expect row.percent_visited == shown.percent_visited
    expect row.peak_rate == shown.smoothed_rates.peak() and row.estimate == shown.estimate
    expect row.compared == app.pinned.map(pin => comparison.compare(pin.analysis, shown))
  }
}

test "the rows add up to the session, wherever the window is" (moves: [app.Move; 6], cell: Cell) {
  var moved = App.new(generated_recording(Plan { cell, length: 431 * second, seed: 1 }), Method {})
  for move in moves { moved.move(move) }
  rows = SessionTable.of(moved).rows
  expect rows.sum(row => row.spike_count()) == moved.recorded.spikes.size
  expect rows.sum(row => row.window.length()) == 431 * second
  expect rows.count(row => row.window == moved.current.window) == 1
}
