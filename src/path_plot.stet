// Draws a window's path and its mapped spikes in Braille, which has 2 by 4 dots in each cell.
import extra/tui { Frame, Style }
import ./arena { Spot }
import ./recording { Recording }
import ./span { Span }

const path_style = Style { dim: true }
const spike_style = Style { color: :red, bold: true }

// Each dot's bit in a Braille character, by its row and then its column.
const dot_bits: [[u8; 2]; 4] = [[0x01, 0x08], [0x02, 0x10], [0x04, 0x20], [0x40, 0x80]]

type Dots { columns: Size, rows: Size, cells: List<u8> }

fn Dots.new(columns: Size, rows: Size) -> Dots {
  Dots { columns, rows, cells: List.filled(columns * rows, 0) }
}

fn Dots.mark(edit self, spot: Spot) {
  (x, from_bottom) = spot.cell(2 * @columns, 4 * @rows)
  y = 4 * @rows - 1 - from_bottom
  @cells[y / 4 * @columns + x / 2] |= dot_bits[y % 4][x % 2]
}

fn Dots.draw(self, edit frame: Frame, style: Style) {
  for at, bits in @cells {
    if bits == 0 { continue }
    glyph = Char.of(0x2800 + u32(bits)) else panic("Braille has 256 characters")
    frame.put(at % @columns, at / @columns, "{glyph}", style)
  }
}

pub fn draw(edit frame: Frame, recorded: Recording, window: Span) {
  if frame.columns == 0 or frame.rows == 0 { return }
  var path = Dots.new(frame.columns, frame.rows), spikes = Dots.new(frame.columns, frame.rows)
  for step in recorded.steps_in(window) {
    if step.activity is :moving(spot) | :still(spot) { path.mark(spot) }
  }

  for spike in recorded.spikes_in(window) {
    if spike.activity is :moving(spot) { spikes.mark(spot) }
  }

  // A cell has one color, so where there are spikes they replace the path, and every red dot is
  // one.
  path.draw(edit frame, path_style)
  spikes.draw(edit frame, spike_style)
}
