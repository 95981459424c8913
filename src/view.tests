// What the maps' screen and the table's have in common: the help, saving and refusals.
import system { FakeDisk }
import ./analysis { Method }
import ./captions
import ./fixtures { generated_recording }
import ./generator { Plan }
import ./keyboard { Keystroke }
import ./recording { Recording }
import ./screens { Screen, screen_after, to_shortest }
import ./session_table { SessionTable }
import ./span
import ./tracking { Sample }

with Fs, Disk, FileInfo, FileControl = FakeDisk.new()

test "the help fits on the screen, and keys do nothing behind it" {
  expect help.text.lines().all(line => screen_after([:help]).contains(line))
  expect screen_after([:help, :step_forward, :pin, each(:help, :escape)]) == screen_after([])
}

test "the help opens over the table, and closes without it" {
  expect help.text.lines().all(line => screen_after([:toggle_table, :help]).contains(line))
  keys: List<Keystroke> = each(
    [:toggle_table, :help, :down, :enter, :toggle_table, :help],
    [:toggle_table, :help, :escape],
  )
  expect screen_after(keys) == screen_after([:toggle_table])
}

type Columns = Int where 0 <= it <= 200
type Rows = Int where 0 <= it <= 70

test "any keys can be pressed on a screen of any size" (
  choices: [u8; 12],
  columns: Columns,
  rows: Rows,
) {
  set_time_limit(120s)
  keys: List<Keystroke> = [
    :step_back,
    :step_forward,
    :page_back,
    :page_forward,
    :to_start,
    :to_end,
    :lengthen,
    :shorten,
    :shorten,
    :pin,
    :unpin,
    :flip,
    :raw,
    :space,
    :help,
    :toggle_table,
    :save,
    :enter,
  ]
  recorded = generated_recording(Plan { cell: :turning, length: 7 * span.minute, seed: 1 })
  var screen = Screen.of(recorded, (columns, rows))
  screen.viewer.has_color = choices[0] % 2 == 0
  for choice in choices {
    text = screen.press_and_wait([keys[choice % keys.size]], 1)
    if columns < 80 or rows < 24 or screen.viewer.shows_help { continue }

    app = screen.viewer.app
    if screen.viewer.open_table is some(open) {
      expect open.whole.value == SessionTable.of(app)
      expect text.contains(captions.period(app.current.window, app.recorded.session))
    } else {
      expect text.contains(captions.spikes(app.current))
      expect text.contains(captions.pattern(app.current, Method {}))
    }
  }
}

// Its ten-second window would have 10,001 rows.
fn screen_of_long_session() -> Screen {
  samples = [0, 100_001].map(seconds => Sample { time: seconds * span.second, point: none })
  recorded = Recording.new(fixtures.meter_box(20), samples, [], 2.5)
  Screen.of(recorded, window: span.Span { start: 0, end: 10 * span.second })
}

test "a table of too many rows is refused, shown or saved, and the viewer goes on" {
  var screen = screen_of_long_session()
  refused = screen.press([each(:toggle_table, :save)])
  expect refused.contains("10001 rows") and refused.contains("lengthen the window")
  expect Fs.files.is_empty()
  longer = screen.press([:lengthen])
  expect longer.contains("Window 0:00–0:20") and not longer.contains("lengthen the window")
  expect screen.press([:toggle_table]).contains("5,001 rows")
}

test "s saves every row, with the table open or not, and names the file until the next key" {
  expect screen_after(to_shortest + [:pin, :save]).contains("Saved 120 rows as table-1.csv")
  expect screen_after(to_shortest + [:pin, :toggle_table, :end, :save])
    .contains("Saved 120 rows as table-2.csv")
  expect Fs.files["table-1.csv"] == Fs.files["table-2.csv"]
  expect screen_after([:save, :step_forward]) == screen_after([:step_forward])
}

test "the file's name stays on the screen while the window plays on" {
  var screen = Screen.of_cell(:steady)
  text = screen.press_and_wait([:space, :save], 2)
  expect text.contains("Window 1:00–6:00") and text.contains("table-1.csv")
  expect Fs.files.size == 1
}
