import extra/term_ui as ui
import ./fixtures { generated_recording }
import ./generator { Plan }
import ./keyboard { Keystroke }
import ./screens { Screen, screen_after, to_shortest }
import ./span

fn selection_after(keys: [Keystroke]) -> Text {
  var screen = Screen.of_cell(:steady)
  _ = screen.press(keys)
  ui.highlighted_text(screen.frame()).words().first() else ""
}

test "the default hour's table opens at the window, and Enter goes to the selected row" {
  recorded = generated_recording(Plan { cell: :turning, length: span.hour, seed: 1 })
  var screen = Screen.of(recorded)
  opened = screen.press([:pin, :step_forward, :toggle_table])
  rows = opened.lines()[4..].filter(line => line.contains("%")).map(line => line.words().list())
  expect rows.size == 13 and rows[0][0] == "0:00–0:30" and rows[12][0] == "55:30–1:00:00"
  expect ui.highlighted_text(screen.frame()).trim().starts_with("0:30–5:30")
  expect rows.map(row => row.has("overlapping")) == [true, true] + List.filled(11, false)
  expect opened.contains("13 rows · compared with the pinned window, 0:00–5:00")

  there = screen.press([:end, :enter])
  expect there.contains("Window 55:00–1:00:00") and there.contains("Pinned 0:00–5:00")
}

test "a row shows the numbers that the viewer gives for its window" {
  row = screen_after([:pin, :toggle_table], :turning).lines()[7].words().list()
  [time, visited, mapped, _, spacing, orientation, gridness, likeness, "changed"] =
    row else panic("it's {row}")
  there = screen_after([:pin, :to_end], :turning)
  expect there.contains("Window {time} ") and there.contains(": {mapped} mapped")
  expect there.contains(
    "{visited} visited · spacing {spacing} cm · orientation {orientation} · gridness {gridness}"
  )
  expect there.contains("The grid has changed") and there.contains("map match {likeness}")
}

test "each key moves the selection" {
  expect selection_after([:page_forward, :toggle_table, :up]) == "0:00–5:00"
    and selection_after([:page_forward, :toggle_table, :down]) == "10:00–15:00"
  expect selection_after([:page_forward, :toggle_table, :home]) == "0:00–5:00"
    and selection_after([:page_forward, :toggle_table, :end]) == "15:00–20:00"
  expect selection_after(to_shortest + [:toggle_table, :page_down]) == "3:00–3:10"
  expect selection_after(to_shortest + [:to_end, :toggle_table, :page_up]) == "16:50–17:00"
}

test "the table opens with the window's row in view, whatever was selected before" {
  expect selection_after(to_shortest + [:to_end, :toggle_table]) == "19:50–20:00"
  expect selection_after(
    to_shortest + [:to_end, :toggle_table, :home, :toggle_table, :toggle_table]
  ) == "19:50–20:00"
}

test "Enter keeps the window's length and the pin, and brings the window's maps back" {
  expect screen_after([:pin, :flip, :toggle_table, :down, :enter])
    == screen_after([:pin, :page_forward])
  expect screen_after([:step_forward, :page_forward, :toggle_table, :home, :enter])
    == screen_after([])
}

test "t or Esc closes the table and changes nothing, whatever was pressed in it" {
  var screen = Screen.of_cell(:steady)
  before = screen.press([:pin, :page_forward, :flip])
  _ = screen.press([:toggle_table, :down])
  _ = screen.press([:step_forward, :to_end, :lengthen, :pin, :unpin, :flip, :raw, :space, :left])
  expect screen.press([each(:toggle_table, :escape)]) == before
}

test "t pauses play" {
  var screen = Screen.of_cell(:steady)
  _ = screen.press_and_wait([:space, :toggle_table], 3)
  expect screen.press_and_wait([:toggle_table], 3).contains("Window 0:00–5:00")
}

fn without_scroll_bar(screen: Str) -> Text { screen.replace("┃", "").replace("│", "") }

test "no row of the table is cut short on a narrow screen, whether or not it scrolls" {
  keys = each(List<Keystroke>(), to_shortest) + [:pin, :toggle_table]
  wide = without_scroll_bar(screen_after(keys)).words().list()
  var screen = Screen.of_cell(:steady)
  _ = screen.press(keys)
  for columns in 12..82 {
    for rows in [9, 10, 24] {
      screen.session = ui.Session.new((columns, rows))
      lines = without_scroll_bar(screen.frame().text()).lines()
      shown =
        lines.filter(line => line.trim().starts_with("0:00–") or line.trim().starts_with("0:20–"))
      expect shown.all(line => line.words().all(word => wide.has(word)))
      expect rows < 24 or not shown.is_empty()
    }
  }
}
