import server/scenarios
import ./commands { files, with_files, with_no_files }
import ./inputs
import ./keyboard { Keystroke }
import ./screens { Screen, screen_after, to_shortest }

fn selection_after(keys: [Keystroke]) -> Text {
  var screen = Screen.of_cell(:steady)
  _ = screen.press(keys)
  ui.highlighted_text(screen.frame()).words().first() else ""
}

test "the default hour's table opens at the window, and Enter goes to the selected row" {
  var screen = Screen.of_hour(:turning)
  opened = screen.press([:pin, :step_forward, :toggle_table])
  rows = opened.lines()[4..].filter(line => line.contains("%")).map(line => line.words().list())
  expect rows.size == 13 and rows[0][0] == "0:00–0:30" and rows[12][0] == "55:30–1:00:00"
  expect ui.highlighted_text(screen.frame()).trim().starts_with("0:30–5:30")
  expect rows.map(row => row.has("overlapping")) == [true, true] + List.filled(11, false)
  expect opened.contains("13 rows · compared with the pinned window, 0:00–5:00")

  there = screen.press([:end, :enter])
  expect there.contains("Window 55:00–1:00:00") and there.contains("Pinned 0:00–5:00")
}

test "a row shows the numbers that the viewer gives for its window" {
  row = screen_after([:pin, :toggle_table], :turning).lines()[7].words().list()
  [time, visited, mapped, _, spacing, orientation, gridness, likeness, "changed"] =
    row else panic("it's {row}")
  there = screen_after([:pin, :to_end], :turning)
  expect there.contains("Window {time} ") and there.contains(": {mapped} mapped")
  expect there.contains(
    "{visited} visited · spacing {spacing} cm · orientation {orientation} · gridness {gridness}"
  )
  expect there.contains("The grid has changed") and there.contains("map match {likeness}")
}

test "the table says when nothing is pinned" {
  var screen = Screen.of_hour(:turning)
  expect screen.press([:toggle_table]).contains("12 rows · nothing is pinned to compare with")
}

// Runs the real main, and opens the table. `runs` has each result, and how many rows in turn get
// it.
fn expect_results(arguments: Str, runs: [(Text, Int)]) {
  viewer = scenarios.start_command(arguments, has_terminal: true)
  commands.press(viewer, [:toggle_table], "compared with the pinned window")
  text = without_scroll_bar(commands.screen(viewer))
  commands.quit(viewer)

  rows = text.lines().filter(line => line.contains("%"))
  results = runs.flat_map(((words, count)) => List.filled(count, words))
  expect rows.size == results.size
  for at, row in rows { expect row.trim_end().ends_with(results[at]) }
}

test "the table says which window of a fading cell has the grid" with scenarios {
  with_no_files(() => {
    expect_results("--cell fading --pin 3300,3600", [
      ("only here", 7),
      ("can't tell", 1),
      ("none found", 3),
      ("overlapping", 1),
    ])
    expect_results("--cell fading --pin 0,300", [
      ("overlapping", 1),
      ("holds", 7),
      ("only pinned", 4),
    ])
  })
}

test "the table says why ten-second rows can't be compared" with scenarios {
  with_no_files(() => {
    expect_results("--pin 0,10", [("overlapping", 1), ("few places", 11)])
    expect_results("--minutes 1 --window 0,10 --pin 0,10 --min-coverage 1", [
      ("overlapping", 1),
      ("few spikes", 5),
    ])
  })
}

test "each key moves the selection" {
  expect selection_after([:page_forward, :toggle_table, :up]) == "0:00–5:00"
    and selection_after([:page_forward, :toggle_table, :down]) == "10:00–15:00"
  expect selection_after([:page_forward, :toggle_table, :home]) == "0:00–5:00"
    and selection_after([:page_forward, :toggle_table, :end]) == "15:00–20:00"
  expect selection_after(to_shortest + [:toggle_table, :page_down]) == "3:00–3:10"
  expect selection_after(to_shortest + [:to_end, :toggle_table, :page_up]) == "16:50–17:00"
}

test "the table opens with the window's row in view, whatever was selected before" {
  expect selection_after(to_shortest + [:to_end, :toggle_table]) == "19:50–20:00"
  expect selection_after(
    to_shortest + [:to_end, :toggle_table, :home, :toggle_table, :toggle_table]
  ) == "19:50–20:00"
}

test "Enter keeps the window's length and the pin, and brings the window's maps back" {
  expect screen_after([:pin, :flip, :toggle_table, :down, :enter])
    == screen_after([:pin, :page_forward])
  expect screen_after([:step_forward, :page_forward, :toggle_table, :home, :enter])
    == screen_after([])
}

test "t or Esc closes the table and changes nothing, whatever was pressed in it" {
  var screen = Screen.of_cell(:steady)
  before = screen.press([:pin, :page_forward, :flip])
  _ = screen.press([:toggle_table, :down])
  _ = screen.press([:step_forward, :to_end, :lengthen, :pin, :unpin, :flip, :raw, :space, :left])
  expect screen.press([each(:toggle_table, :escape)]) == before
}

test "t pauses play" {
  var screen = Screen.of_cell(:steady)
  _ = screen.press_and_wait([:space, :toggle_table], 3)
  expect screen.press_and_wait([:toggle_table], 3).contains("Window 0:00–5:00")
}

test "t pauses play even if the table is refused" with scenarios {
  with_files(inputs.long_session_half_outside(), () => {
    viewer = scenarios.start_command("{files} --box 100 --window 0,10", has_terminal: true)
    commands.press(viewer, [:space, :toggle_table], "Refused")
    refused = commands.screen(viewer)
    expect refused.lines()[23]
      == "Refused: a table can't have 10001 rows, only 10000: lengthen the window"
    scenarios.wait(5s)
    expect commands.screen(viewer) == refused
    commands.quit(viewer)
  })
}

fn without_scroll_bar(screen: Str) -> Text { screen.replace("┃", "").replace("│", "") }

test "no row of the table is cut short on a narrow screen, whether or not it scrolls" {
  keys = each(List<Keystroke>(), to_shortest) + [:pin, :toggle_table]
  wide = without_scroll_bar(screen_after(keys)).words().list()
  var screen = Screen.of_cell(:steady)
  _ = screen.press(keys)
  for columns in 12..82 {
    for rows in [9, 10, 24] {
      screen.session = ui.Session.new((columns, rows))
      lines = without_scroll_bar(screen.frame().text()).lines()
      shown =
        lines.filter(line => line.trim().starts_with("0:00–") or line.trim().starts_with("0:20–"))
      expect shown.all(line => line.words().all(word => wide.has(word)))
      expect rows < 24 or not shown.is_empty()
    }
  }
}
