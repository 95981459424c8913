import ./arena { Point }
import ./fixtures { meter_box }
import ./tracking { Sample }

// The rat runs along the bottom wall for a second, and then rests for one.
fn plotted(window: Span) -> List<(Text, Style)> {
  samples = List.filled_by(21, at => Sample {
    time: at * 100_000,
    point: Point { x: 10.0 * F64(min(at, 10)), y: 1.0 },
  })

  var frame = Frame.new((3, 2))
  draw(edit frame, Recording.new(meter_box(20), samples, [50_000, 1_900_000], 2.5), window)
  expect frame.text().lines()[0].is_empty()
  frame.runs()[1].filter(run => not run.text.is_blank()).map(run => (run.text, run.style))
}

test "the path is drawn with its mapped spikes, and not those that are excluded" {
  expect plotted(Span { start: 0, end: 2_000_000 }) == [("⡀", spike_style), ("⣀⣀", path_style)]
}

test "nothing from outside the window is drawn" {
  expect plotted(Span { start: 200_000, end: 500_000 }) == [("⢀⡀", path_style)]
}
