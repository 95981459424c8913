// With no colors and a cell for each value, a picture can be read back and checked cell by cell.
import ./analysis { Method }
import ./fixtures { generated_recording }
import ./generator { Plan }
import ./span { Span, minute }

const plain = Look { name: "Window", style: Style {}, has_color: false, shows_raw_rates: false }
const window = Span { start: 2 * minute, end: 6 * minute }

fn recorded() -> Recording {
  generated_recording(Plan { cell: :steady, length: 8 * minute, seed: 1 })
}

fn analyzed() -> Analysis { Analysis.of(recorded(), window, Method {}) }

// Returns the characters inside the frame, from the bottom row up.
fn cells(panel: Frame) -> List<List<Char>> {
  lines = panel.text().lines()[1..panel.rows - 1].reversed()
  lines.map(line => copy line.char_list()[1..panel.columns - 1])
}

// The five shades divide the scale evenly.
fn shade(value: F64?, low: F64, high: F64) -> Char {
  level = ((value else return ' ') - low) / (high - low)
  ['·', '░', '▒', '▓', '█'][(5.0 * level).floor().to_int_clamped(0, 4)]
}

test "each place is drawn at its own rate, raw or smoothed, or left blank" {
  (shown, is_raw) = (analyzed(), each(false, true))
  map = if is_raw { fixtures.raw_rates(shown) } else { shown.smoothed_rates }
  peak = map.peak() else panic("the rat moved")
  drawn = cells(rate_panel((20, 20), 22, shown, Look { ..plain, shows_raw_rates: is_raw }))
  expect map.values.has(none)
  for place, rate in map.values {
    expect drawn[place / 20][place % 20] == shade(rate, 0.0, peak)
  }
}

test "each shift is drawn at its own correlation, with a + on the six peaks" {
  shown = analyzed()
  :grid(found) = shown.estimate else panic("it's a grid cell")
  marks = found.measured.peaks.flat_map(peak => [(peak.right, peak.up), (-peak.right, -peak.up)])
  drawn = cells(correlogram_panel((39, 39), 41, recorded().box, shown, plain))
  correlogram = shown.correlogram else panic("the analysis is whole")
  for at, value in correlogram.values {
    (column, row) = (at % 39, at / 39)
    expected = if marks.has((column - 19, row - 19)) { '+' } else { shade(value, -0.5, 1.0) }
    expect drawn[row][column] == expected
  }
}

test "the path and the time spent moving are the window's" {
  shown = analyzed()
  panel = path_panel((20, 10), 22, recorded(), shown, plain)
  var picture = Frame.new((20, 10))
  path_plot.draw(edit picture, recorded(), window)
  expect cells(panel) == cells(framed(picture, 22, "", Style {}))

  moving = window.length() - shown.counted.time.still - shown.counted.time.lost
  expect panel.text().contains(" moving {span.clock(moving)} ")
}

test "the pictures keep the box's shape" {
  box = fixtures.meter_box(20)
  expect picture_size(box, 80, 12) == (20, 10)
  expect picture_size(box, 80, 50) == (24, 12)
  expect picture_size(Arena { ..box, width: 200.0 }, 80, 50) == (24, 6)
}
