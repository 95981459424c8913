// What the screen shows, and what each key does.
import extra/term_ui as ui
import extra/tui { Frame, Key, Style }
import ./analysis { Analysis }
import ./app { App, Move }
import ./captions
import ./comparison { Verdict }
import ./help
import ./maps
import ./saving
import ./session_table { SessionTable }
import ./table_layout { Layout }
import ./timeline

// `title` says where the recording came from.
pub data Viewer {
  app: App,
  title: Text,
  // It takes the place of the arena's size on the title line.
  warning: Text? = none,
  has_color: Bool = true,
  shows_raw_rates: Bool = false,
  // Whether the pinned window's maps are in the place of the current one's.
  is_flipped: Bool = false,
  is_playing: Bool = false,
  shows_help: Bool = false,
  // While it's open, no key moves the window or the pin, so its rows can't go out of date.
  open_table: OpenTable? = none,
  // It takes the place of the bottom line until the next key.
  notice: Text? = none,
}

// The state is copied for each key, so the rows are shared.
pub data OpenTable { whole: Frozen<SessionTable>, layout: Layout, selected: Size }

const window_style = Style { color: :cyan }
const pinned_style = Style { color: :magenta }
const muted = Style { dim: true }

pub const play_interval = 200ms

const move_keys: List<(Key, Move)> = [
  (:left, :step_back),
  (:char('h'), :step_back),
  (:right, :step_forward),
  (:char('l'), :step_forward),
  (:page_up, :page_back),
  (:char('H'), :page_back),
  (:page_down, :page_forward),
  (:char('L'), :page_forward),
  (:home, :to_start),
  (:char('g'), :to_start),
  (:end, :to_end),
  (:char('G'), :to_end),
  (:up, :lengthen),
  (:char('+'), :lengthen),
  (:char('='), :lengthen),
  (:down, :shorten),
  (:char('-'), :shorten),
]

// This runs again after every key or timer, so the state may only change inside a handler.
pub fn show(edit viewer: Viewer) {
  ui.intercept_keys(_ => {
    viewer.notice = none
    false
  })

  if viewer.open_table is none { maps_screen(edit viewer) } else { table_screen(edit viewer) }
  if ui.is_pressed(:char('s')) { viewer.notice = saving.save_session(viewer.app) }
  if ui.is_pressed(:char('?')) { (viewer.shows_help, viewer.is_playing) = (true, false) }
  if ui.is_pressed(:char('q')) { ui.quit() }
  if viewer.shows_help { help.show(edit viewer.shows_help) }
}

fn bottom_line(viewer: Viewer, keys: Str) {
  notice = viewer.notice else return ui.label(keys, style: muted)
  ui.text(notice, style: Style { bold: true })
}

fn maps_screen(edit viewer: Viewer) {
  title_line(viewer)
  ui.canvas((edit frame) => draw_maps(edit frame, viewer))
  summary("Window", window_style, viewer.app.current, viewer.app)
  comparison_lines(viewer.app)
  session_lines(viewer.app)
  bottom_line(
    viewer,
    "←→ slide  ↑↓ length  space play  p/u pin  f flip  r raw  t table  ? help  q quit",
  )
  handle_keys(edit viewer)
  if viewer.is_playing and ui.every("play", play_interval) { viewer.play_step() }
}

fn handle_keys(edit viewer: Viewer) {
  for (key, move) in move_keys {
    if ui.is_pressed(key) { viewer.move(move) }
  }

  if ui.is_pressed(:char('p')) { viewer.app.pin() }
  if ui.is_pressed(:char('u')) {
    viewer.app.unpin()
    viewer.is_flipped = false
  }

  if viewer.app.pinned is not none and ui.is_pressed(:char('f')) {
    viewer.is_flipped = not viewer.is_flipped
  }

  if ui.is_pressed(:char('r')) { viewer.shows_raw_rates = not viewer.shows_raw_rates }
  if ui.is_pressed(:char(' ')) { viewer.toggle_playing() }
  if ui.is_pressed(:char('t')) { viewer.show_table() }
}

// A move brings the current window's maps back, or it would seem to have done nothing.
fn Viewer.move(edit self, move: Move) {
  @app.move(move)
  @is_flipped = false
}

fn Viewer.is_at_end(self) -> Bool { @app.current.window.end == @app.recorded.session.end }

fn Viewer.toggle_playing(edit self) {
  @is_playing = not @is_playing
  if @is_playing and @is_at_end() { @move(:to_start) }
}

fn Viewer.play_step(edit self) {
  @move(:step_forward)
  if @is_at_end() { @is_playing = false }
}

fn Viewer.show_table(edit self) {
  @is_playing = false
  whole = SessionTable.of(@app) catch e {
    @notice = "Refused: {e}"
    return
  }

  selected = whole.rows.find_where(row => row.window == @app.current.window)
    else panic("one row is the current window")
  layout = Layout.of(whole.rows, @app.recorded.session)
  @open_table = OpenTable { whole: Frozen.of(whole), layout, selected }
}

fn table_screen(edit viewer: Viewer) {
  edit open = viewer.open_table else panic("the table is open")
  ui.label(viewer.title, style: Style { bold: true })
  ui.text(
    captions.table_summary(open.whole.rows.size, open.whole.pinned, viewer.app.recorded.session)
  )
  ui.with_size((columns, _) => {
    room = columns - 1  // A list keeps its last column for the scroll bar.
    for heading in open.layout.headings(room) { ui.label(heading, style: muted) }
    open.selected = ui.list("rows", open.whole.rows.size, open.selected, at => {
      ui.label(open.layout.line(room, open.whole.rows[at]))
    })
  })

  start = open.whole.rows[open.selected].window.start
  bottom_line(
    viewer,
    "↑↓ PgUp PgDn Home End select  Enter go there  s save  Esc close  ? help  q quit",
  )
  if ui.is_pressed(:char('t')) or ui.is_pressed(:escape) { viewer.open_table = none }
  if ui.is_pressed(:enter) {
    viewer.app.slide_to(start)
    (viewer.open_table, viewer.is_flipped) = (none, false)
  }
}

fn title_line(viewer: Viewer) {
  ui.row(gap: 2, () => {
    ui.label(viewer.title, style: Style { bold: true }, width: :fill)
    if viewer.warning is some(warning) {
      ui.label(warning, style: Style { color: :red, bold: true })
    } else {
      ui.label(captions.arena_size(viewer.app.recorded.box), style: muted)
    }
  })
}

// Both windows' maps are shown if each can be this many rows tall, or as tall as it would be alone.
const min_stacked_rows = 10

fn draw_maps(edit frame: Frame, viewer: Viewer) {
  box = viewer.app.recorded.box
  alone = maps.picture_size(box, frame.columns, frame.rows)
  stacked = maps.picture_size(box, frame.columns, frame.rows / 2)
  if alone.1 == 0 { return frame.put(0, 0, "No room for the maps", muted) }

  if viewer.app.pinned is not none and stacked.1 >= min(alone.1, min_stacked_rows) {
    middle = frame.rows / 2
    draw_row(edit frame, middle - stacked.1 - 2, stacked, viewer, viewer.is_flipped)
    draw_row(edit frame, middle, stacked, viewer, not viewer.is_flipped)
  } else {
    draw_row(edit frame, (frame.rows - alone.1 - 2) / 2, alone, viewer, viewer.is_flipped)
  }
}

fn draw_row(edit frame: Frame, top: Int, size: (Int, Int), viewer: Viewer, shows_pinned: Bool) {
  Viewer { app, has_color, shows_raw_rates, .. } = viewer
  if shows_pinned and app.pinned is some(pin) {
    look = maps.Look { name: "Pinned", style: pinned_style, has_color, shows_raw_rates }
    maps.draw(edit frame, top, size, app.recorded.value, pin.analysis, look)
  } else {
    look = maps.Look { name: "Window", style: window_style, has_color, shows_raw_rates }
    maps.draw(edit frame, top, size, app.recorded.value, app.current, look)
  }
}

fn labeled(name: Str, style: Style, content: fn()) {
  ui.row(gap: 1, () => {
    ui.label(name, style: style, width: :fixed(6))
    ui.column(width: :fill, content)
  })
}

// The text wraps on a narrow screen, since a number that was cut short would be a wrong one.
fn summary(name: Str, style: Style, shown: Analysis, app: App) {
  labeled(name, style, () => {
    ui.text("{captions.period(shown.window, app.recorded.session)} · {captions.spikes(shown)}")
    ui.text(captions.pattern(shown, app.method))
  })
}

// This takes the same rows with or without a pin, so that pinning doesn't resize the maps.
fn comparison_lines(app: App) {
  pin = app.pinned else return labeled("Pinned", pinned_style, () => {
    ui.label("nothing yet: press p, and then slide on to compare", style: muted)
    ui.column(height: :fixed(3), () => {})
  })

  summary("Pinned", pinned_style, pin.analysis, app)
  compared = comparison.compare(pin.analysis, app.current)
  labeled(
    "Result",
    muted,
    () => ui.text(captions.verdict(compared), style: verdict_style(compared.verdict)),
  )
  labeled(
    "Match",
    muted,
    () => ui.canvas(
      height: :fixed(1),
      (edit frame) => timeline.draw_likenesses(edit frame, pin.likenesses),
    ),
  )
}

fn session_lines(app: App) {
  labeled("Time", muted, () => {
    ui.canvas(height: :fixed(1), (edit frame) => draw_windows(edit frame, app))
    ui.canvas(
      height: :fixed(1),
      (edit frame) => timeline.draw_times(edit frame, app.recorded.session),
    )
  })
}

fn draw_windows(edit frame: Frame, app: App) {
  session = app.recorded.session
  timeline.draw_track(edit frame)
  if app.pinned is some(pin) {
    timeline.draw_window(edit frame, session, pin.analysis.window, "═", pinned_style)
  }

  timeline.draw_window(edit frame, session, app.current.window, "■", window_style)
}

fn verdict_style(verdict: Verdict) -> Style {
  match verdict {
    :holds(_) => Style { color: :green, bold: true }
    :out_of_line(_) | :changed(_) | :only_pinned_has_grid | :only_current_has_grid => Style {
      color: :yellow,
      bold: true,
    }
    :too_noisy(_)
      | :found_in_one
      | :too_few_spikes
      | :overlapping
      | :too_little_visited
      | :neither_has_grid => Style {}
  }
}
