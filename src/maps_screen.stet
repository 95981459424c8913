// The screen with the maps, the windows' numbers and the timeline, and its keys.
import extra/term_ui as ui
import extra/tui { Frame, Key, Style }
import ./analysis { Analysis }
import ./app { App, Move }
import ./captions
import ./comparison { Verdict }
import ./maps
import ./timeline
import ./viewer { Viewer }

const window_style = Style { color: :cyan }
const pinned_style = Style { color: :magenta }
const muted = Style { dim: true }

pub const play_interval = 200ms

const move_keys: List<(Key, Move)> = [
  (:left, :step_back),
  (:char('h'), :step_back),
  (:right, :step_forward),
  (:char('l'), :step_forward),
  (:page_up, :page_back),
  (:char('H'), :page_back),
  (:page_down, :page_forward),
  (:char('L'), :page_forward),
  (:home, :to_start),
  (:char('g'), :to_start),
  (:end, :to_end),
  (:char('G'), :to_end),
  (:up, :lengthen),
  (:char('+'), :lengthen),
  (:char('='), :lengthen),
  (:down, :shorten),
  (:char('-'), :shorten),
]

pub const key_summary =
  "←→ slide  ↑↓ length  space play  p/u pin  f flip  r raw  t table  ? help  q quit"

pub fn show(edit viewer: Viewer) {
  title_line(viewer)
  ui.canvas((edit frame) => draw_maps(edit frame, viewer))
  summary("Window", window_style, viewer.app.current, viewer.app)
  comparison_lines(viewer.app)
  session_lines(viewer.app)
  handle_keys(edit viewer)
  if viewer.is_playing and ui.every("play", play_interval) { viewer.play_step() }
}

fn handle_keys(edit viewer: Viewer) {
  for (key, move) in move_keys {
    if ui.is_pressed(key) { viewer.move(move) }
  }

  if ui.is_pressed(:char('p')) { viewer.app.pin() }
  if ui.is_pressed(:char('u')) {
    viewer.app.unpin()
    viewer.is_flipped = false
  }

  if viewer.app.pinned is not none and ui.is_pressed(:char('f')) {
    viewer.is_flipped = not viewer.is_flipped
  }

  if ui.is_pressed(:char('r')) { viewer.shows_raw_rates = not viewer.shows_raw_rates }
  if ui.is_pressed(:char(' ')) { viewer.toggle_playing() }
  if ui.is_pressed(:char('t')) { viewer.show_table() }
}

fn title_line(viewer: Viewer) {
  ui.row(gap: 2, () => {
    ui.label(viewer.title, style: Style { bold: true }, width: :fill)
    if viewer.warning is some(warning) {
      ui.label(warning, style: Style { color: :red, bold: true })
    } else {
      ui.label(captions.arena_size(viewer.app.recorded.box), style: muted)
    }
  })
}

// Both windows' maps are shown if each can be this many rows tall, or as tall as it would be alone.
const min_stacked_rows = 10

fn draw_maps(edit frame: Frame, viewer: Viewer) {
  box = viewer.app.recorded.box
  alone = maps.picture_size(box, frame.columns, frame.rows)
  stacked = maps.picture_size(box, frame.columns, frame.rows / 2)
  if alone.1 == 0 { return frame.put(0, 0, "No room for the maps", muted) }

  if viewer.app.pinned is not none and stacked.1 >= min(alone.1, min_stacked_rows) {
    middle = frame.rows / 2
    draw_row(edit frame, middle - stacked.1 - 2, stacked, viewer, viewer.is_flipped)
    draw_row(edit frame, middle, stacked, viewer, not viewer.is_flipped)
  } else {
    draw_row(edit frame, (frame.rows - alone.1 - 2) / 2, alone, viewer, viewer.is_flipped)
  }
}

fn draw_row(edit frame: Frame, top: Int, size: (Int, Int), viewer: Viewer, shows_pinned: Bool) {
  Viewer { app, has_color, shows_raw_rates, .. } = viewer
  if shows_pinned and app.pinned is some(pin) {
    look = maps.Look { name: "Pinned", style: pinned_style, has_color, shows_raw_rates }
    maps.draw(edit frame, top, size, app.recorded.value, pin.analysis, look)
  } else {
    look = maps.Look { name: "Window", style: window_style, has_color, shows_raw_rates }
    maps.draw(edit frame, top, size, app.recorded.value, app.current, look)
  }
}

fn labeled(name: Str, style: Style, content: fn()) {
  ui.row(gap: 1, () => {
    ui.label(name, style: style, width: :fixed(6))
    ui.column(width: :fill, content)
  })
}

// The text wraps on a narrow screen, since a number that was cut short would be a wrong one.
fn summary(name: Str, style: Style, shown: Analysis, app: App) {
  labeled(name, style, () => {
    ui.text("{captions.period(shown.window, app.recorded.session)} · {captions.spikes(shown)}")
    ui.text(captions.pattern(shown, app.method))
  })
}

// This takes the same rows with or without a pin, so that pinning doesn't resize the maps.
fn comparison_lines(app: App) {
  pin = app.pinned else return labeled("Pinned", pinned_style, () => {
    ui.label("nothing yet: press p, and then slide on to compare", style: muted)
    ui.column(height: :fixed(3), () => {})
  })

  summary("Pinned", pinned_style, pin.analysis, app)
  compared = comparison.compare(pin.analysis, app.current)
  labeled(
    "Result",
    muted,
    () => ui.text(captions.verdict(compared), style: verdict_style(compared.verdict)),
  )
  labeled(
    "Match",
    muted,
    () => ui.canvas(
      height: :fixed(1),
      (edit frame) => timeline.draw_likenesses(edit frame, pin.likenesses),
    ),
  )
}

fn session_lines(app: App) {
  labeled("Time", muted, () => {
    ui.canvas(height: :fixed(1), (edit frame) => draw_windows(edit frame, app))
    ui.canvas(
      height: :fixed(1),
      (edit frame) => timeline.draw_times(edit frame, app.recorded.session),
    )
  })
}

fn draw_windows(edit frame: Frame, app: App) {
  session = app.recorded.session
  timeline.draw_track(edit frame)
  if app.pinned is some(pin) {
    timeline.draw_window(edit frame, session, pin.analysis.window, "═", pinned_style)
  }

  timeline.draw_window(edit frame, session, app.current.window, "■", window_style)
}

fn verdict_style(verdict: Verdict) -> Style {
  match verdict {
    :holds(_) => Style { color: :green, bold: true }
    :out_of_line(_) | :changed(_) | :only_pinned_has_grid | :only_current_has_grid => Style {
      color: :yellow,
      bold: true,
    }
    :too_noisy(_)
      | :found_in_one
      | :too_few_spikes
      | :overlapping
      | :too_little_visited
      | :neither_has_grid => Style {}
  }
}
