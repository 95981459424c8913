// Runs the view with no terminal.
import extra/term_ui as ui
import extra/tui { Frame }
import ./analysis { Method }
import ./app { App }
import ./fixtures { generated_recording }
import ./generator { Cell, Plan }
import ./keyboard { Keystroke }
import ./maps_screen
import ./recording { Recording }
import ./span { Span }
import ./view
import ./viewer { Viewer }

const usual_size = (80, 24)

pub data Screen { viewer: Viewer, session: ui.Session }

pub fn Screen.of(
  take recorded: Recording,
  size: (Int, Int) = usual_size,
  window: Span? = none,
) -> Screen {
  viewer = Viewer { app: App.new(recorded, Method {}, window), title: "A test" }
  Screen { viewer, session: ui.Session.new(size) }
}

// Shows 20 minutes of the cell.
pub fn Screen.of_cell(cell: Cell, size: (Int, Int) = usual_size) -> Screen {
  Screen.of(generated_recording(Plan { cell, length: 20 * span.minute, seed: 1 }), size)
}

// Shows the hour that `--cell` generates.
pub fn Screen.of_hour(cell: Cell, size: (Int, Int) = usual_size) -> Screen {
  Screen.of(generated_recording(Plan { cell, length: span.hour, seed: 1 }), size)
}

pub fn Screen.frame(edit self) -> Frame {
  edit viewer = @viewer
  @session.render((edit provider) => with ui.View = edit provider { view.show(edit viewer) })
}

// Returns the text on the screen after these keys are typed.
pub fn Screen.press(edit self, keys: [Keystroke]) -> Text {
  @session.send_keys(keyboard.typed(keys))
  @frame().text()
}

// The same, after there has also been time to play so many steps.
pub fn Screen.press_and_wait(edit self, keys: [Keystroke], steps: Int) -> Text {
  var text = @press(keys)
  for _ in 0..steps {
    @session.advance(maps_screen.play_interval)
    text = @frame().text()
  }

  text
}

pub fn screen_after(
  keys: [Keystroke],
  cell: Cell = :steady,
  size: (Int, Int) = usual_size,
) -> Text {
  var screen = Screen.of_cell(cell, size)
  screen.press(keys)
}

// These make that screen's window 10 s long, so that the table has 120 rows.
pub const to_shortest = List.filled(9, Keystroke.shorten)
