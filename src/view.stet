// What the screen shows, and what each key does.
import extra/term_ui as ui
import extra/tui { Frame, Key, Style }
import ./analysis { Analysis }
import ./app { App, Move }
import ./captions
import ./maps

// `title` says where the recording came from.
pub data Viewer {
  app: App,
  title: Text,
  percent_outside: Int = 0,
  has_color: Bool = true,
  shows_raw_rates: Bool = false,
}

const window_style = Style { color: :cyan }
const muted = Style { dim: true }

// A head that leans over the wall puts a few positions outside a box that's given correctly.
const usual_percent_outside = 5

const move_keys: List<(Key, Move)> = [
  (:left, :step_back),
  (:char('h'), :step_back),
  (:right, :step_forward),
  (:char('l'), :step_forward),
  (:page_up, :page_back),
  (:char('H'), :page_back),
  (:page_down, :page_forward),
  (:char('L'), :page_forward),
  (:home, :to_start),
  (:char('g'), :to_start),
  (:end, :to_end),
  (:char('G'), :to_end),
  (:up, :lengthen),
  (:char('+'), :lengthen),
  (:char('='), :lengthen),
  (:down, :shorten),
  (:char('-'), :shorten),
]

// This runs again after every key or timer, so the state may only change inside a handler.
pub fn show(edit viewer: Viewer) {
  title_line(viewer)
  ui.canvas((edit frame) => draw_maps(edit frame, viewer))
  summary("Window", window_style, viewer.app.current, viewer.app)
  ui.label("←→ slide  ↑↓ length  r raw  q quit", style: muted)
  handle_keys(edit viewer)
}

fn handle_keys(edit viewer: Viewer) {
  for (key, move) in move_keys {
    if ui.is_pressed(key) { viewer.app.move(move) }
  }

  if ui.is_pressed(:char('r')) { viewer.shows_raw_rates = not viewer.shows_raw_rates }
  if ui.is_pressed(:char('q')) { ui.quit() }
}

fn title_line(viewer: Viewer) {
  box = viewer.app.recorded.box
  ui.row(gap: 2, () => {
    ui.label(viewer.title, style: Style { bold: true }, width: :fill)
    if viewer.percent_outside > usual_percent_outside {
      warning = "{viewer.percent_outside}% of positions are outside --box and --corner"
      ui.label(warning, style: Style { color: :red, bold: true })
    } else {
      ui.label("{box.width} × {box.height} cm, {box.columns} × {box.rows} places", style: muted)
    }
  })
}

fn draw_maps(edit frame: Frame, viewer: Viewer) {
  recorded = viewer.app.recorded.value
  size = maps.picture_size(recorded.box, frame.columns, frame.rows)
  if size.1 == 0 { return frame.put(0, 0, "No room for the maps", muted) }

  look = maps.Look {
    name: "Window",
    style: window_style,
    has_color: viewer.has_color,
    shows_raw_rates: viewer.shows_raw_rates,
  }

  maps.draw(edit frame, (frame.rows - size.1 - 2) / 2, size, recorded, viewer.app.current, look)
}

// The text wraps on a narrow screen, since a number that was cut short would be a wrong one.
fn summary(name: Str, style: Style, shown: Analysis, app: App) {
  ui.row(gap: 1, () => {
    ui.label(name, style: style, width: :fixed(6))
    ui.column(width: :fill, () => {
      ui.text("{captions.period(shown.window, app.recorded.session)} · {captions.spikes(shown)}")
      ui.text(captions.pattern(shown, app.method))
    })
  })
}
