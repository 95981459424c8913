// The whole session, cut into rows that are as long as the current window.
import ./span { Span }

const max_rows = 10_000

pub data TooManyRows { count: Int }

pub TooManyRows is Shown {
  fn text(self) -> LogLine {
    "the table would have {@count} rows, and the limit is {max_rows}: lengthen the window"
  }
}

// The windows run back to back from the session's start to its end, so each moment is in just one.
spec fn is_cut_into(session: Span, windows: [Span]) -> Bool {
  windows.size > 0
    and windows[0].start == session.start
    and windows[windows.size - 1].end == session.end
    and every i in 1..windows.size { windows[i - 1].end == windows[i].start }
}

// Returns the rows' windows, in order of time.
fn windows(session: Span, current: Span) -> List<Span> {
  require session.covers(current)
  claim if succeeds { is_cut_into(session, result) and result.has(current) }

  // Only what's left at an end of the session differs in length, and it's shorter.
  claim if succeeds {
    every at, window in result {
      window.length() == current.length()
        or (window.length() < current.length() and (at == 0 or at == result.size - 1))
    }
  }

  // It's refused just when 10,000 rows can't reach both ends.
  claim if succeeds { result.size <= 10_000 }
  claim if fails {
    every earlier in 0..10_000 {
      current.start - earlier * current.length() > session.start
        or current.start + (10_000 - earlier) * current.length() < session.end
    }
  }

  length = current.length()
  before = (current.start - session.start).ceil_div(length)
  count = before + (session.end - current.start).ceil_div(length)
  if count > max_rows { fail TooManyRows { count } }

  List.filled_by(count, at => {
    start = current.start + (at - before) * length
    Span { start: max(start, session.start), end: min(start + length, session.end) }
  })
}
