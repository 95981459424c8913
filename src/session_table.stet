// The whole session, cut into rows that are as long as the current window.
import parallel
import ./analysis { Analysis, Estimate, Method }
import ./app { App }
import ./change { Change }
import ./comparison { Comparison }
import ./lattice { Lattice }
import ./recording { Recording, Spike }
import ./span { Span }

const max_rows = 10_000

pub data TooManyRows { count: Int }

pub TooManyRows is Shown {
  fn text(self) -> LogLine {
    "a table can't have {@count} rows, only {max_rows}: lengthen the window"
  }
}

// `pinned` is the window that each row was compared with.
pub data SessionTable { rows: List<Row>, pinned: Span? }

// A row keeps no maps, since there may be thousands.
pub data Row {
  window: Span,
  // The window's spikes, by what became of them.
  mapped: Int,
  still: Int,
  lost: Int,
  moving_time: Int,
  percent_visited: Int,
  // In spikes a second. Both are none if no time was spent moving.
  mean_rate: F64?,
  peak_rate: F64?,
  estimate: Estimate,
  compared: Comparison?,
}

pub fn Row.spike_count(self) -> Int { @mapped + @still + @lost }

pub fn Row.grid(self) -> Lattice? {
  if @estimate is :grid(found) { found.measured } else { none }
}

pub fn Row.likeness(self) -> F64? { (try @compared).likeness }

pub fn Row.change(self) -> Change? {
  (:holds(change) | :out_of_line(change) | :changed(change) | :too_noisy(change)) =
    (try @compared).verdict else return none
  change
}

pub fn SessionTable.of(app: App) -> SessionTable {
  // Every moment of the session is in exactly one row, and so is every spike.
  claim if succeeds {
    every time in app.recorded.session.start..app.recorded.session.end {
      result.rows.count(row => row.window.start <= time < row.window.end) == 1
    }
  }

  claim if succeeds {
    result.rows.sum(row => row.mapped + row.still + row.lost) == app.recorded.spikes.size
  }

  // It's only refused for having too many rows.
  claim if windows(app.recorded.session, app.current.window) returns _ { succeeds }

  // The rows are the current window's, and each has that window's numbers with the app's pin.
  claim if succeeds {
    result.rows.map(row => row.window) == windows(app.recorded.session, app.current.window)
      and result.pinned == app.pinned?.analysis.window
  }

  claim if succeeds {
    every row in result.rows {
      identical(row, Row.of(app.recorded.value, row.window, app.method, app.pinned?.analysis))
    }
  }

  pinned = app.pinned?.analysis
  rows = parallel.map(
    windows(app.recorded.session, app.current.window),
    window => Row.of(app.recorded.value, window, app.method, pinned),
  )

  prove every time in app.recorded.session.start..app.recorded.session.end {
    rows.count(row => row.window.start <= time < row.window.end) == 1
  } by {
    moment_is_in_one_row(rows, time)
  }

  proof spikes_add_up(rows, app.recorded.spikes)
  SessionTable { rows, pinned: pinned?.window }
}

spec fn are_back_to_back(rows: [Row]) -> Bool {
  rows.size > 0 and every i in 1..rows.size { rows[i - 1].window.end == rows[i].window.start }
}

proof fn moment_is_in_one_row(rows: [Row], time: Int) {
  require are_back_to_back(rows)

  spec start = rows[0].window.start
  spec end = rows[rows.size - 1].window.end
  claim start < end
  claim rows.count(row => row.window.start <= time < row.window.end)
    == if start <= time < end { 1 } else { 0 }

  if rows.size > 1 { moment_is_in_one_row(rows[..rows.size - 1], time) }
}

proof fn spikes_add_up(rows: [Row], spikes: [Spike]) {
  require are_back_to_back(rows)
  require every row in rows {
    row.mapped + row.still + row.lost
      == spikes.count(spike => row.window.start <= spike.time < row.window.end)
  }

  spec start = rows[0].window.start
  spec end = rows[rows.size - 1].window.end
  claim start < end
  claim rows.sum(row => row.mapped + row.still + row.lost)
    == spikes.count(spike => start <= spike.time < end)

  if rows.size > 1 { spikes_add_up(rows[..rows.size - 1], spikes) }
}

// It says of the window just what the viewer's analysis and comparison do.
spec fn agrees(row: Row, shown: Analysis, pinned: Analysis?) -> Bool {
  row.window == shown.window
    and row.mapped == shown.counted.spikes.by_place.sum()
    and row.still == shown.counted.spikes.still
    and row.lost == shown.counted.spikes.lost
    and row.moving_time == shown.counted.time.by_place.sum()
    and row.percent_visited == shown.percent_visited
    and identical(row.peak_rate, shown.smoothed_rates.peak())
    and identical(row.estimate, shown.estimate)
    and if pinned is some(pin) {
      identical(row.compared, some(comparison.compare(pin, shown)))
    } else {
      row.compared is none
    }
}

fn Row.of(recorded: Recording, window: Span, method: Method, pinned: Analysis?) -> Row {
  claim if Analysis.of(recorded, window, method) returns shown { agrees(result, shown, pinned) }
  claim result.window == window
  claim result.mapped + result.still + result.lost
    == recorded.spikes.count(spike => window.start <= spike.time < window.end)
  claim (result.peak_rate is none) == (result.moving_time == 0)
  claim (result.mean_rate is none) == (result.moving_time == 0)
  claim if result.mean_rate is some(rate) {
    identical(rate, F64(result.mapped) / (F64(result.moving_time) / 1e6))
  }

  found = Analysis.brief(recorded, window, method)
  (mapped, moving_time) = (found.counted.spikes.mapped(), found.counted.time.mapped())
  Row {
    window,
    mapped,
    still: found.counted.spikes.still,
    lost: found.counted.spikes.lost,
    moving_time,
    percent_visited: found.percent_visited,
    mean_rate: if moving_time == 0 { none } else { F64(mapped) / span.seconds(moving_time) },
    peak_rate: found.smoothed_rates.peak(),
    estimate: found.estimate,
    compared: pinned.map(pin => comparison.compare(pin, found)),
  }
}

// The windows run back to back from the session's start to its end, so each moment is in just one.
spec fn is_cut_into(session: Span, windows: [Span]) -> Bool {
  windows.size > 0
    and windows[0].start == session.start
    and windows[windows.size - 1].end == session.end
    and every i in 1..windows.size { windows[i - 1].end == windows[i].start }
}

// Returns the rows' windows, in order of time.
fn windows(session: Span, current: Span) -> List<Span> {
  require session.covers(current)
  claim if succeeds { is_cut_into(session, result) and result.has(current) }

  // Only what's left at an end of the session differs in length, and it's shorter.
  claim if succeeds {
    every at, window in result {
      window.length() == current.length()
        or (window.length() < current.length() and (at == 0 or at == result.size - 1))
    }
  }

  // It's refused just when 10,000 rows can't reach both ends.
  claim if succeeds { result.size <= 10_000 }
  claim if fails {
    every earlier in 0..10_000 {
      current.start - earlier * current.length() > session.start
        or current.start + (10_000 - earlier) * current.length() < session.end
    }
  }

  length = current.length()
  before = (current.start - session.start).ceil_div(length)
  count = before + (session.end - current.start).ceil_div(length)
  if count > max_rows { fail TooManyRows { count } }

  cut = List.filled_by(count, at => {
    start = current.start + (at - before) * length
    Span { start: max(start, session.start), end: min(start + length, session.end) }
  })

  prove cut[before] == current
  cut
}
