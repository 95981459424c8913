const session = Span { start: 1000, end: 2000 }

fn line_of(columns: Int, draw: fn(edit Frame)) -> Text {
  var frame = Frame.new((columns, 1))
  draw(edit frame)
  frame.text().trim_end()
}

fn track_with(window: Span) -> Text {
  line_of(10, (edit frame) => {
    draw_track(edit frame)
    draw_window(edit frame, session, window, "#", Style {})
  })
}

test "a window is marked where it is, however short" {
  expect track_with(Span { start: 1200, end: 1500 }) == "──###─────"
  expect track_with(Span { start: 1999, end: 2000 }) == "─────────#"
  expect track_with(session) == "##########"
}

test "a bar's height is its likeness, and there's none where nothing was compared" {
  expect line_of(8, (edit frame) => draw_likenesses(edit frame, [1.0, none, 0.5, -0.3]))
    == "██  ▅▅▁▁"
}

test "a bar is green if the maps match well enough to hold" {
  var frame = Frame.new((2, 1))
  draw_likenesses(edit frame, [0.5, 0.49])
  expect frame.runs()[0].map(run => run.style.color) == [:green, :yellow]
}

test "times are counted from the session's start, and left out if they'd collide" {
  long = Span { start: span.hour, end: span.hour + 20 * span.minute }
  expect line_of(40, (edit frame) => draw_times(edit frame, long))
    == "0:00    5:00      10:00     15:00  20:00"
  expect line_of(12, (edit frame) => draw_times(edit frame, long)) == "0:00   20:00"
}
