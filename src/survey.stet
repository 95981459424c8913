// How well the pinned window's map is matched all along the session.
import ./analysis { Analysis, Method }
import ./correlation
import ./rates
import ./recording { Recording }
import ./span { Span }
import ./tally { Tally }

const part_count = 120

// Cuts the session into equal parts. For each, returns the correlation of the pinned map with that
// of an equally long window around the part's middle, or none if the two can't be compared.
pub fn likenesses(recorded: Recording, pinned: Analysis, method: Method) -> List<F64?> {
  List.filled_by(part_count, part => {
    window = window_around(recorded.session, part, pinned.window.length())
    if window.overlap(pinned.window) > 0 or not method.accepts(pinned.counted) { return none }

    counted = Tally.of(recorded, window)
    if not method.accepts(counted) { return none }
    correlation.between(
      pinned.smoothed_rates,
      rates.smoothed(counted, recorded.box, method.smoothing),
    )
  })
}

fn window_around(session: Span, part: Int, length: Int) -> Span {
  middle = session.start + session.length() * (2 * part + 1) / (2 * part_count)
  session.window_at(middle - length / 2, length)
}
