// The whole session from left to right, with the windows' places in it.
import extra/tui { Frame, Style }
import ./change
import ./span { Span }

const muted = Style { dim: true }
const bars: List<Text> = ["▁", "▂", "▃", "▄", "▅", "▆", "▇", "█"]

// Draws a bar in each column for the likeness at that time. The lowest bar is for 0 or less.
pub fn draw_likenesses(edit frame: Frame, likenesses: [F64?]) {
  for column in 0..frame.columns {
    likeness = likenesses[(2 * column + 1) * likenesses.size / (2 * frame.columns)] else continue
    bar = bars[(likeness * F64(bars.size)).floor().to_int_clamped(0, bars.size - 1)]
    color: tui.Color = if likeness >= change.min_likeness { :green } else { :yellow }
    frame.put(column, 0, bar, Style { color })
  }
}

pub fn draw_track(edit frame: Frame) { frame.put(0, 0, "─".repeat(frame.columns), muted) }

// Marks every column that the window reaches into, so that even a very short one can be seen.
pub fn draw_window(edit frame: Frame, session: Span, window: Span, mark: Str, style: Style) {
  first = Int(i128(window.start - session.start) * frame.columns / session.length())
  last = Int((i128(window.end - session.start) * frame.columns - 1) / session.length())
  for column in first..=last { frame.put(column, 0, mark, style) }
}

// Labels the two ends, and the quarters between them if there's room.
pub fn draw_times(edit frame: Frame, session: Span) {
  end = span.clock(session.length())
  if frame.columns < 2 * end.size + 1 { return }
  frame.put(0, 0, span.clock(0), muted)
  frame.put(frame.columns - end.size, 0, end, muted)

  if frame.columns < 8 * end.size { return }
  for quarter in 1..4 {
    label = span.clock(session.length() * quarter / 4)
    frame.put(frame.columns * quarter / 4 - label.size / 2, 0, label, muted)
  }
}
