import ./change { Change }
import ./comparison { Comparison }
import ./fixtures { grid_of }
import ./span { hour, second }

const day = Span { start: 5 * hour, end: 29 * hour }

// Its numbers are as long as a day's recording could make them.
fn widest_row() -> Row {
  found = grid_of(141.26, 59.9, gridness: 1.234)
  Row {
    window: Span { start: day.start + 12 * hour, end: day.end },
    mapped: 12_345_678,
    still: 1,
    lost: 2,
    moving_time: 12 * hour,
    percent_visited: 100,
    mean_rate: 285.779,
    peak_rate: 300.0,
    estimate: :grid(found),
    compared: Comparison {
      verdict: :out_of_line(Change { stretch: 0.0, turn: 0.0 }),
      likeness: -0.126,
    },
  }
}

fn lines_in(room: Int, rows: [Row]) -> List<Text> {
  layout = Layout.of(rows, day)
  (layout.headings(room) + rows.map(row => layout.line(room, row))).map(line => line.trim_end())
}

test "every column fits in 80 beside the scroll bar, and a row with no spacing says why" {
  still = Row {
    ..widest_row(),
    window: Span { start: day.start, end: day.start + 10 * second },
    mapped: 0,
    percent_visited: 0,
    mean_rate: none,
    estimate: :too_little_visited,
    compared: none,
  }

  rows = [
    widest_row(),
    still,
    Row { ..still, estimate: :too_few_spikes },
    Row { ..still, estimate: :no_grid },
  ]
  expect lines_in(79, rows) == [
    "                    Share   Mapped   Mean Spacing Orien- Grid   Map",
    "             Time visited   spikes     Hz      cm tation ness match Result",
    "12:00:00–24:00:00    100% 12345678 285.78   141.3  59.9° 1.23 -0.13 out of line",
    "        0:00–0:10      0%        0         too little visited",
    "        0:00–0:10      0%        0             too few spikes",
    "        0:00–0:10      0%        0              no grid found",
  ]
}

test "a narrower screen drops whole columns, and cuts nothing short" {
  whole = lines_in(79, [widest_row()])[2].words().list()
  for room in 0..100 {
    lines = lines_in(room, [widest_row()])
    expect lines.all(line => line.char_count() <= room)
    expect lines[2].words().all(word => whole.has(word))
  }

  expect lines_in(50, [widest_row()])[2] == "12:00:00–24:00:00   141.3  59.9° 1.23 out of line"
  expect lines_in(30, [widest_row()])[2] == "12:00:00–24:00:00  out of line"
}

test "every result fits in 80 columns" (verdict: Verdict) {
  row = Row { ..widest_row(), compared: Comparison { verdict, likeness: -0.126 } }
  expect lines_in(79, [row])[2]
    == "12:00:00–24:00:00    100% 12345678 285.78   141.3  59.9° 1.23 -0.13 {short_result(verdict)}"
}
