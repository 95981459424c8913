// Draws a field in colors, or in shades on a terminal that has none.
import extra/tui { Color, Frame, Style }
import ./field { Field }

// `low` and `high` are the values at the two ends of the range of colors.
pub data Scale { low: F64, high: F64, has_color: Bool }

// Even the lowest color and shade stand out from the background, which is what a blank looks like.
const ramp: List<(F64, F64, F64)> = [
  (40.0, 50.0, 190.0),
  (30.0, 170.0, 225.0),
  (90.0, 215.0, 110.0),
  (250.0, 215.0, 50.0),
  (225.0, 45.0, 35.0),
]

const shades: List<Text> = ["·", "░", "▒", "▓", "█"]

// Returns how far up the scale the value is, from 0 to 1.
fn Scale.level(self, value: F64) -> F64 {
  if @high <= @low { 0.0 } else { ((value - @low) / (@high - @low)).clamp(0.0, 1.0) }
}

pub fn Scale.color(self, value: F64) -> Color {
  position = @level(value) * F64(ramp.size - 1)
  at = position.floor().to_int_clamped(0, ramp.size - 2)
  (from, to, share) = (ramp[at], ramp[at + 1], position - F64(at))
  :rgb(channel(from.0, to.0, share), channel(from.1, to.1, share), channel(from.2, to.2, share))
}

fn channel(from: F64, to: F64, share: F64) -> u8 {
  u8((from + (to - from) * share).round().to_int_clamped(0, 255))
}

fn Scale.shade(self, value: F64) -> Str {
  shades[(@level(value) * F64(shades.size)).floor().to_int_clamped(0, shades.size - 1)]
}

// Stretches the field over the frame. In color, each cell is two pixels, one above the other.
pub fn draw(edit frame: Frame, map: Field, scale: Scale) {
  for row in 0..frame.rows {
    for column in 0..frame.columns {
      if scale.has_color {
        top = pixel(map, column, 2 * row, frame.columns, 2 * frame.rows)
        bottom = pixel(map, column, 2 * row + 1, frame.columns, 2 * frame.rows)
        put_pixels(
          edit frame,
          column,
          row,
          top.map(v => scale.color(v)),
          bottom.map(v => scale.color(v)),
        )
      } else if pixel(map, column, row, frame.columns, frame.rows) is some(value) {
        frame.put(column, row, scale.shade(value), Style {})
      }
    }
  }
}

// Returns whether `draw` has a pixel for every value. If it hasn't, it skips some.
pub fn fits(frame: Frame, map: Field, has_color: Bool) -> Bool {
  frame.columns >= map.columns and (if has_color { 2 * frame.rows } else { frame.rows }) >= map.rows
}

// A pixel shows just one value. Blending would paint over blank places.
fn pixel(map: Field, x: Int, y: Int, width: Int, height: Int) -> F64? {
  map.at(shown_by(x, width, map.columns), map.rows - 1 - shown_by(y, height, map.rows))
}

// When `count` values are stretched over so many pixels, returns the one that this pixel shows.
// That's the one under its middle, except that the middle value is never skipped, since it's an
// autocorrelogram's central peak.
fn shown_by(at: Int, pixels: Int, count: Int) -> Int {
  require 0 <= at < pixels and count > 0

  // The value lies at least partly under the pixel.
  claim result * pixels < (at + 1) * count and at * count < (result + 1) * pixels
  claim if at == pixels / 2 and count % 2 == 1 { result == count / 2 }

  is_middle = (2 * at + 1 - pixels).abs() <= 1
  if is_middle and count % 2 == 1 { count / 2 } else { (2 * at + 1) * count / (2 * pixels) }
}

fn put_pixels(edit frame: Frame, column: Int, row: Int, top: Color?, bottom: Color?) {
  match (top, bottom) {
    (some(color), some(background)) => frame.put(column, row, "▀", Style { color, background })
    (some(color), none) => frame.put(column, row, "▀", Style { color })
    (none, some(color)) => frame.put(column, row, "▄", Style { color })
    (none, none) => {}
  }
}

// Draws the whole range from left to right, in the frame's top row.
pub fn draw_legend(edit frame: Frame, has_color: Bool) {
  scale = Scale { low: 0.0, high: F64(frame.columns - 1), has_color }
  for column in 0..frame.columns {
    if has_color {
      frame.put(column, 0, "━", Style { color: scale.color(F64(column)) })
    } else {
      frame.put(column, 0, scale.shade(F64(column)), Style {})
    }
  }
}
