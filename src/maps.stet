// A window's three pictures, side by side in frames.
import extra/tui { Frame, Style }
import ./analysis { Analysis }
import ./arena { Arena }
import ./field { Field }
import ./heat_map { Scale }
import ./lattice { Peak }
import ./path_plot
import ./recording { Recording }
import ./span

// `style` is for the frames, and tells the pinned window from the current one.
pub data Look { name: Str, style: Style, has_color: Bool, shows_raw_rates: Bool }

const gap = 1

// A panel this wide has room for every label that it needs, such as "Autocorr., reduced".
const labeled_width = 22

fn max_panel_width(columns: Int) -> Int { (columns - 2 * gap) / 3 }

// Returns the columns and rows of the largest pictures that fit in so many, with their frames.
// They have the box's shape, given that a cell is twice as tall as it's wide.
pub fn picture_size(box: Arena, columns: Int, rows: Int) -> (Int, Int) {
  (max_columns, max_rows) = (max_panel_width(columns) - 2, rows - 2)
  if max_columns < 1 or max_rows < 1 { return (0, 0) }
  columns_per_row = 2.0 * (box.width / box.height)
  height = (F64(max_columns) / columns_per_row).floor().to_int_clamped(1, max_rows)
  ((F64(height) * columns_per_row).round().to_int_clamped(1, max_columns), height)
}

// Draws the pictures across the middle of the frame, with their frames' tops in row `top`.
pub fn draw(
  edit frame: Frame,
  top: Int,
  size: (Int, Int),
  recorded: Recording,
  shown: Analysis,
  look: Look,
) {
  width = max(size.0 + 2, min(labeled_width, max_panel_width(frame.columns)))
  stride = width + gap
  left = (frame.columns - 3 * stride + gap) / 2
  panels = [
    path_panel(size, width, recorded, shown, look),
    rate_panel(size, width, shown, look),
    correlogram_panel(size, width, recorded.box, shown, look),
  ]
  for at, panel in panels { frame.put_frame(left + at * stride, top, panel) }
}

fn path_panel(
  size: (Int, Int),
  width: Int,
  recorded: Recording,
  shown: Analysis,
  look: Look,
) -> Frame {
  var picture = Frame.new(size)
  path_plot.draw(edit picture, recorded, shown.window)
  var panel = framed(picture, width, "{look.name}: path", look.style)
  put_in_border(
    edit panel,
    panel.rows - 1,
    "moving {span.clock(shown.counted.time.mapped())}",
    Style {},
  )
  panel
}

fn rate_panel(size: (Int, Int), width: Int, shown: Analysis, look: Look) -> Frame {
  raw_rates = shown.raw_rates else panic("a brief analysis isn't drawn")
  map = if look.shows_raw_rates { raw_rates } else { shown.smoothed_rates }
  var picture = Frame.new(size)
  (name, short_name) = if look.shows_raw_rates { ("Raw rate", "Raw") } else { ("Rate", "Rate") }
  title = title_of(name, short_name, width, picture, map, look)
  peak = map.peak() else return framed(picture, width, title, look.style)

  heat_map.draw(edit picture, map, Scale { low: 0.0, high: peak, has_color: look.has_color })
  var panel = framed(picture, width, title, look.style)
  put_legend(edit panel, "0", "{peak.to_fixed(1)} Hz", look.has_color)
  panel
}

fn correlogram_panel(
  size: (Int, Int),
  width: Int,
  box: Arena,
  shown: Analysis,
  look: Look,
) -> Frame {
  correlogram = shown.correlogram else panic("a brief analysis isn't drawn")
  var picture = Frame.new(size)
  scale = Scale { low: -0.5, high: 1.0, has_color: look.has_color }
  heat_map.draw(edit picture, correlogram, scale)
  if shown.estimate is :grid(found) {
    for peak in found.measured.peaks { mark_peak(edit picture, peak, box, scale) }
  }

  title = title_of("Autocorrelogram", "Autocorr.", width, picture, correlogram, look)
  var panel = framed(picture, width, title, look.style)
  put_legend(edit panel, "≤{scale.low}", "{scale.high}", look.has_color)
  panel
}

// A small picture may skip an unvisited place or a peak, so it mustn't pass for the whole map. In a
// narrow panel, the name makes way for the warning.
fn title_of(
  name: Str,
  short_name: Str,
  width: Int,
  picture: Frame,
  map: Field,
  look: Look,
) -> Text {
  if heat_map.fits(picture, map, look.has_color) { return name }
  for label in [name, short_name] {
    title = "{label}, reduced"
    if fits_in_border(title, width) { return title }
  }

  "reduced"
}

// Marks the peak and its opposite, so that the user can see what the spacing was measured from.
fn mark_peak(edit picture: Frame, peak: Peak, box: Arena, scale: Scale) {
  x = peak.offset.x / box.place_width() / F64(2 * box.columns - 1)
  y = peak.offset.y / box.place_height() / F64(2 * box.rows - 1)
  style = if scale.has_color {
    Style { color: :black, background: scale.color(peak.height) }
  } else {
    Style {}
  }

  for side in [1.0, -1.0] {
    column = ((0.5 + side * x) * F64(picture.columns)).floor().to_int_clamped()
    row = ((0.5 - side * y) * F64(picture.rows)).floor().to_int_clamped()
    picture.put(column, row, "+", style)
  }
}

// The sides are the box's walls, so they stay next to the picture, where a margin would look
// unvisited. The top and the bottom run on past them to the panel's width, to hold the labels.
fn framed(picture: Frame, width: Int, title: Str, style: Style) -> Frame {
  var panel = Frame.new((width, picture.rows + 2))
  left = (width - picture.columns - 2) / 2
  right = left + picture.columns + 1
  line = "─".repeat(width - 2)
  has_corners = width == picture.columns + 2
  panel.put(0, 0, if has_corners { "┌{line}┐" } else { "─{line}─" }, style)
  panel.put(0, picture.rows + 1, if has_corners { "└{line}┘" } else { "─{line}─" }, style)
  for row in 1..=picture.rows {
    panel.put(left, row, "│", style)
    panel.put(right, row, "│", style)
  }

  panel.put_frame(left + 1, 1, picture)
  put_in_border(edit panel, 0, title, Style { ..style, bold: true })
  panel
}

// Text that doesn't fit is left out, since a number that was cut short would be a wrong one.
fn put_in_border(edit panel: Frame, row: Int, text: Str, style: Style) {
  if fits_in_border(text, panel.columns) { panel.put(1, row, " {text} ", style) }
}

fn fits_in_border(text: Str, columns: Int) -> Bool { text.char_count() + 4 <= columns }

fn put_legend(edit panel: Frame, low: Str, high: Str, has_color: Bool) {
  room = min(panel.columns - low.char_count() - high.char_count() - 6, 20)
  if room < 2 { return }

  var bar = Frame.new((room, 1))
  heat_map.draw_legend(edit bar, has_color)
  put_in_border(edit panel, panel.rows - 1, "{low} {" ".repeat(room)} {high}", Style {})
  panel.put_frame(low.char_count() + 3, panel.rows - 1, bar)
}
