// How well the pinned window's map is matched all along the session.
import ./analysis { Analysis, Method }
import ./arena { Arena }
import ./comparison
import ./correlation
import ./rates
import ./recording { Recording }
import ./span { Span }
import ./tally { Tally }

const part_count = 120

spec fn is_too_little(counted: Tally, box: Arena, method: Method) -> Bool {
  100 * counted.time.by_place.count(time => time > 0) < method.min_coverage * box.floor_count()
}

// Cuts the session into equal parts. For each, returns the correlation of the pinned map with that
// of an equally long window around the part's middle, or none if the two can't be compared.
pub fn likenesses(recorded: Recording, pinned: Analysis, method: Method) -> List<F64?> {
  claim result.size == part_count
  claim every part, likeness in result {
    identical(
      likeness,
      likeness_in(
        recorded,
        window_around(recorded.session, part, pinned.window.length()),
        pinned,
        method,
      ),
    )
  }

  List.filled_by(part_count, part => {
    window = window_around(recorded.session, part, pinned.window.length())
    likeness_in(recorded, window, pinned, method)
  })
}

// This skips the autocorrelogram, which is most of an analysis's work.
fn likeness_in(recorded: Recording, window: Span, pinned: Analysis, method: Method) -> F64? {
  // It's blank where the windows overlap, or either has visited too little.
  claim if not comparison.are_apart(pinned.window, window)
      or is_too_little(pinned.counted, recorded.box, method)
      or is_too_little(Tally.of(recorded, window), recorded.box, method) {
    result is none
  }

  // It's the match that sliding the window there would show.
  claim if Analysis.of(recorded, pinned.window, method) returns then {
    if Analysis.of(recorded, window, method) returns now {
      if comparison.compare(pinned, now) returns shown {
        if identical(pinned, then) { identical(result, shown.likeness) }
      }
    }
  }

  if window.overlap(pinned.window) > 0 or not method.accepts(pinned.counted, recorded.box) {
    return none
  }

  counted = Tally.of(recorded, window)
  if not method.accepts(counted, recorded.box) { return none }
  correlation.between(
    pinned.smoothed_rates,
    rates.smoothed(counted, recorded.box, method.smoothing),
  )
}

fn window_around(session: Span, part: Int, length: Int) -> Span {
  claim session.covers(result) and result.length() == min(length, session.length())

  // Unless an end of the session has stopped it, it's centered on its part, to two microseconds.
  claim if 0 <= part and session.start < result.start and result.end < session.end {
    (
      part_count * (result.start + result.end - 2 * session.start)
        - (2 * part + 1) * session.length()
    ).abs() <= 4 * part_count
  }

  middle = session.start + session.length() * (2 * part + 1) / (2 * part_count)
  session.window_at(middle - length / 2, length)
}
