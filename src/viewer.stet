// The state behind both screens.
import ./app { App, Move }
import ./session_table { SessionTable }
import ./table_layout { Layout }

// `title` says where the recording came from.
pub data Viewer {
  app: App,
  title: Text,
  // It takes the place of the arena's size on the title line.
  warning: Text? = none,
  has_color: Bool = true,
  shows_raw_rates: Bool = false,
  // Whether the pinned window's maps are in the place of the current one's.
  is_flipped: Bool = false,
  is_playing: Bool = false,
  shows_help: Bool = false,
  // While it's open, no key moves the window or the pin, so its rows can't go out of date.
  open_table: OpenTable? = none,
  // It takes the place of the bottom line until the next key.
  notice: Text? = none,
}

// The state is copied for each key, so the rows are shared.
pub data OpenTable { whole: Frozen<SessionTable>, layout: Layout, selected: Size }

// A move brings the current window's maps back, or it would seem to have done nothing.
pub fn Viewer.move(edit self, move: Move) {
  @app.move(move)
  @is_flipped = false
}

fn Viewer.is_at_end(self) -> Bool { @app.current.window.end == @app.recorded.session.end }

pub fn Viewer.toggle_playing(edit self) {
  @is_playing = not @is_playing
  if @is_playing and @is_at_end() { @move(:to_start) }
}

pub fn Viewer.play_step(edit self) {
  @move(:step_forward)
  if @is_at_end() { @is_playing = false }
}

pub fn Viewer.show_table(edit self) {
  @is_playing = false
  whole = SessionTable.of(@app) catch e {
    @notice = "Refused: {e}"
    return
  }

  selected = whole.rows.find_where(row => row.window == @app.current.window)
    else panic("one row is the current window")
  layout = Layout.of(whole.rows, @app.recorded.session)
  @open_table = OpenTable { whole: Frozen.of(whole), layout, selected }
}
