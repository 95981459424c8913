import system { FakeDisk }
import ./analysis { Method }
import ./arena
import ./fixtures { generated_recording }
import ./generator { Cell, Plan }
import ./keyboard { Keystroke }
import ./recording { Recording }
import ./screens { Screen, screen_after, to_shortest }
import ./span
import ./tracking { Sample }

with Fs, Disk, FileInfo, FileControl = FakeDisk.new()

test "the screen accounts for the window's spikes" {
  app = Screen.of_cell(:steady).viewer.app
  spikes = app.recorded.spikes.filter(spike => spike.time < 5 * span.minute)
  mapped = spikes.count(spike => spike.activity is :moving(_))
  still = spikes.count(spike => spike.activity is :still(_))
  lost = spikes.count(spike => spike.activity is :lost)
  expect screen_after([]).contains(
    "Window 0:00–5:00 · {spikes.size.with_commas()} spikes: {mapped} mapped, {still} still, {lost} lost tracking"
  )
}

test "the screen gives a spacing, or says why there's none" {
  :grid(found) = Screen.of_cell(:steady).viewer.app.current.estimate else panic("it's a grid cell")
  expect screen_after([]).contains("spacing {found.spacing.to_fixed(1)} cm · orientation 1")
  expect screen_after([], :patternless).contains("no spacing: no grid was found")
  expect screen_after([:shorten, :shorten, :shorten, :shorten])
    .contains("no spacing: that needs 70% of the box")
}

test "each key moves the window" {
  expect screen_after([each(:step_forward, :right)]).contains("Window 0:30–5:30")
  expect screen_after([each(:page_forward, :page_down)]).contains("Window 5:00–10:00")
  expect screen_after([each(:to_end, :end)]).contains("Window 15:00–20:00")
}

test "each key moves the window back" {
  expect screen_after([:to_end, each(:step_back, :left)]).contains("Window 14:30–19:30")
  expect screen_after([:to_end, each(:page_back, :page_up)]).contains("Window 10:00–15:00")
  expect screen_after([:to_end, each(:to_start, :home)]).contains("Window 0:00–5:00")
}

test "each key changes the window's length" {
  expect screen_after([each(:lengthen, :equals, :up)]).contains("Window 0:00–6:00")
  expect screen_after([each(:shorten, :down)]).contains("Window 0:00–4:00")
}

test "the maps are drawn, with the six peaks marked only if there's a grid" {
  screen = screen_after([])
  expect screen.contains("Window: path") and screen.contains("Autocorr., reduced")
  expect screen.count("+") == 6
  expect screen_after([:shorten, :shorten, :shorten, :shorten]).count("+") == 0
}

test "r shows the raw rates, with their own peak" {
  current = Screen.of_cell(:steady).viewer.app.current
  (some(raw), some(smoothed)) =
    (current.raw_rates.peak(), current.smoothed_rates.peak()) else panic("the rat moved")
  expect screen_after([:raw]).contains("Raw rate")
    and screen_after([:raw]).contains(" {raw.to_fixed(1)} Hz")
  expect screen_after([:raw, :raw]).contains(" {smoothed.to_fixed(1)} Hz")
}

test "the pictures keep the box's shape" {
  box = fixtures.meter_box(20)
  expect maps.picture_size(box, 80, 12) == (20, 10)
  expect maps.picture_size(box, 80, 50) == (24, 12)
  expect maps.picture_size(arena.Arena { ..box, width: 200.0 }, 80, 50) == (24, 6)
}

test "a pinned window stays while the other slides, until it's unpinned" {
  expect screen_after([:pin, :to_end, :shorten]).contains("Pinned 0:00–5:00")
  expect screen_after([:pin, :to_end, :pin, :to_start]).contains("Pinned 15:00–20:00")
  expect screen_after([:pin, :to_end, :unpin]) == screen_after([:to_end])
}

test "the screen says whether the pattern holds" {
  expect screen_after([:pin, :step_forward]).contains("Slide clear of the pinned window")
  expect screen_after([:pin, :to_end]).contains("The pattern holds: spacing ")
  expect screen_after([:pin, :to_end], :turning).contains("The grid has changed: spacing ")
  expect screen_after([:pin, :to_end], :shifting).contains("Same shape, out of line: spacing ")
  expect screen_after([:pin, :to_end], :fading)
    .contains("Only the pinned window has a grid · map match ")
  expect screen_after([:pin, :to_end, :shorten, :shorten, :shorten, :shorten])
    .contains("Can't compare: too little")
}

test "the screen says when a cell is too weak to tell" {
  // The cell is steady, but with this seed its two maps match by only 0.41, and an axis misses.
  recorded = fixtures.foraging_recording(10 * span.minute, 7, (point, _) => {
    0.1 + 3.0 * fixtures.bumps(point, 30.0, 10.0)
  })

  var screen = Screen.of(recorded)
  expect screen.press([:pin, :to_end]).contains("Too noisy to tell: one axis -10.9%")
}

test "the Result line gives the axis that was pulled, and fits in 80 columns" {
  // One of this grid's axes runs along x.
  waves = fixtures.Waves { origin: arena.Point { x: 40.0, y: 55.0 }, tilt: 30.0.to_radians() }
  (wide, words) = each((1.15, "one axis +1"), (0.86, "one axis -1"))
  recorded = fixtures.nonstop_recording(
    fixtures.meter_box(20),
    10 * span.minute,
    1,
    (point, time) => {
      pull = if time < 5 * span.minute { 1.0 } else { wide }
      30.0 * waves.grid(point, 45.0, pull, 1.0 / pull.sqrt())
    },
  )

  var screen = Screen.of(recorded)
  expect screen.press([:pin, :to_end]).lines().any(line => {
    line.starts_with("Result The grid has changed: {words}") and line.contains("map match 0.")
  })

  longest = comparison.Comparison {
    verdict: :changed(comparison.Change { stretch: 0.0, turn: -29.9, missed_axis: -39.9 }),
    likeness: -0.99,
  }

  expect "Result {captions.verdict(longest)}".char_count() <= 80
}

test "on a small screen, f flips to the pinned maps until the window moves" {
  expect not screen_after([:pin, :to_end]).contains("Pinned: path")
  expect screen_after([:pin, :to_end, :flip]).contains("Pinned: path")
  keys: List<Keystroke> = each(
    [:pin, :to_end, :flip, :flip],
    [:pin, :to_end, :flip, :step_back],
    [:pin, :to_end, :flip, :unpin],
    [:flip, :pin],
  )
  expect screen_after(keys).contains("Window: path")
}

fn minute_in_box(width: F64, height: F64) -> Recording {
  box = arena.Arena.divided(arena.Point { x: 0.0, y: 0.0 }, width, height, 5.0)
    else panic("the sides are in range")
  made = generator.generate(Plan { cell: :steady, length: span.minute, seed: 1 }, box)
  Recording.new(box, made.samples, made.spike_times, 2.5)
}

test "a tall box's maps say that they're the pinned ones, raw and reduced, and give their scale" {
  var screen = Screen.of(minute_in_box(60.0, 180.0))
  text = screen.press([:pin, :shorten, :flip, :raw])
  expect text.contains("Pinned: path") and text.contains("Raw rate, reduced")
  expect text.contains(" Hz ")
}

test "the maps are fully labeled for a box of any shape, on a screen of 80 by 24 or more" {
  (across, along, is_raw) = (each(1, 6, 10, 20, 36), each(1, 6, 10, 20, 36), each(false, true))
  size = each((80, 24), (80, 34), (160, 26))
  var screen = Screen.of(minute_in_box(5.0 * F64(across), 5.0 * F64(along)), size)
  flipped = screen.press([:pin, :shorten, :flip])
  text = if is_raw { screen.press([:raw]) } else { flipped }
  lines = text.lines()
  top = row_with(text, "Pinned: path") else panic("the maps aren't named")
  bottom = lines[top..].find_where(line => line.contains(" moving ")) else panic("there's no time")
  (titles, legends) = (lines[top], lines[top + bottom])
  expect titles.contains(if is_raw { " Raw" } else { " Rate" }) and titles.contains(" Autocorr")
  expect legends.contains(" Hz ") and legends.contains(" ≤-0.5 ")

  // Each map is said to be reduced just if it has more values than pixels.
  (pixels_across, pixels_along) =
    (lines[top + 1].split_text("│").list()[1].char_count(), 2 * (bottom - 1))
  maps = [(across, along), (2 * across - 1, 2 * along - 1)]
  expect titles.count("reduced") == maps.count(((x, y)) => x > pixels_across or y > pixels_along)
}

test "the maps that f shows are the ones that were pinned" {
  expect screen_after([:pin, :to_end, :flip]).lines()[3..12] == screen_after([]).lines()[3..12]
  expect screen_after([:pin, :to_end]).lines()[3..12] != screen_after([]).lines()[3..12]
}

test "a tall screen shows both windows' maps" {
  screen = screen_after([:pin, :to_end], size: (80, 40))
  expect screen.contains("Window: path") and screen.contains("Pinned: path")
  flipped = screen_after([:pin, :to_end, :flip], size: (80, 40))
  expect row_with(flipped, "Window: path") == row_with(screen, "Pinned: path")
  expect row_with(flipped, "Pinned: path") == row_with(screen, "Window: path")
}

fn row_with(screen: Str, text: Str) -> Int? {
  screen.lines().find_where(line => line.contains(text))
}

test "the timeline shows both windows, and the match away from the pin" {
  lines = screen_after([:pin, :to_end]).lines()
  expect lines.has("Time   {"═".repeat(19)}{"─".repeat(35)}{"■".repeat(19)}")
  expect lines.any(line => line.starts_with("Match  {" ".repeat(27)}") and line.char_count() == 80)
}

fn line_after(keys: [Keystroke], label: Str) -> Text {
  screen_after(keys, :turning).lines().first_where(line => line.starts_with(label)) else ""
}

test "the Match row is the latest pin's, wherever the window is and however long" {
  keys: List<Keystroke> = each(
    [:pin, :to_end],
    [:pin, :page_forward, :shorten, :shorten],
    [:to_end, :pin, :to_start, :pin],
  )
  expect line_after(keys, "Match") == line_after([:pin], "Match")
  expect line_after([:pin, :to_end, :pin], "Match") == line_after([:to_end, :pin], "Match")
  expect line_after([:to_end, :pin], "Match") != line_after([:pin], "Match")
  expect line_after([:pin, :unpin], "Match") == ""
}

test "each window's numbers are shown under its own name" {
  (early, late) = (screen_after([], :turning).lines(), screen_after([:to_end], :turning).lines())
  both = screen_after([:pin, :to_end], :turning).lines()
  expect early[15].starts_with("Window 0:00") and early[16] != late[16]
  expect both[15..17] == late[15..17]
  expect both[17] == early[15].replace("Window", "Pinned") and both[18] == early[16]
}

test "space plays and pauses, stops at the end, and from there starts over" {
  var screen = Screen.of_cell(:steady)
  expect screen.press_and_wait([:space], 2).contains("Window 1:00–6:00")
  expect screen.press_and_wait([:space], 2).contains("Window 1:00–6:00")
  expect screen.press_and_wait([:space], 40).contains("Window 15:00–20:00")
  expect not screen.viewer.is_playing
  expect screen.press_and_wait([:space], 1).contains("Window 0:30–5:30")
}

test "the help fits on the screen, and keys do nothing behind it" {
  expect help.lines().all(line => screen_after([:help]).contains(line))
  expect screen_after([:help, :step_forward, :pin, each(:help, :escape)]) == screen_after([])
}

type Columns = Int where 0 <= it <= 200
type Rows = Int where 0 <= it <= 70

test "any keys can be pressed on a screen of any size" (
  choices: [u8; 12],
  columns: Columns,
  rows: Rows,
) {
  set_time_limit(120s)
  keys: List<Keystroke> = [
    :step_back,
    :step_forward,
    :page_back,
    :page_forward,
    :to_start,
    :to_end,
    :lengthen,
    :shorten,
    :shorten,
    :pin,
    :unpin,
    :flip,
    :raw,
    :space,
    :help,
    :toggle_table,
    :save,
    :enter,
  ]
  recorded = generated_recording(Plan { cell: :turning, length: 7 * span.minute, seed: 1 })
  var screen = Screen.of(recorded, (columns, rows))
  screen.viewer.has_color = choices[0] % 2 == 0
  for choice in choices {
    text = screen.press_and_wait([keys[choice % keys.size]], 1)
    if columns < 80 or rows < 24 or screen.viewer.shows_help { continue }

    app = screen.viewer.app
    if screen.viewer.open_table is some(open) {
      expect open.whole.value == SessionTable.of(app)
      expect text.contains(captions.period(app.current.window, app.recorded.session))
    } else {
      expect text.contains(captions.spikes(app.current))
      expect text.contains(captions.pattern(app.current, Method {}))
    }
  }
}

test "a rate map that's too small to show every place says so" {
  expect screen_after([], size: (80, 22)).contains("┌ Rate ─")
  expect screen_after([], size: (80, 21)).contains("Rate, reduced")
  expect screen_after([:raw], size: (80, 21)).contains("Raw rate, reduced")
  expect screen_after([:raw], size: (50, 24)).contains("Raw, reduced")
  expect screen_after([], size: (44, 24)).count("┌ reduced ─") == 2
}

test "an autocorrelogram that's too small to show every shift says so" {
  expect screen_after([], size: (120, 40)).contains("┌ Autocorrelogram, reduced ─")
  expect screen_after([], size: (128, 40)).contains("┌ Autocorrelogram ─")
}

// Returns the colors on the right third of the screen, apart from the legend's.
fn correlogram_colors(screen: Frame) -> List<tui.Color> {
  var colors = List<tui.Color>()
  for runs in screen.runs() {
    var column = 0
    for run in runs {
      if 3 * column >= 2 * screen.columns and run.text.starts_with("▀") {
        colors.extend([run.style.color, run.style.background])
      }

      column += run.text.char_count()
    }
  }

  colors
}

test "the autocorrelogram's central peak is drawn at the top of the scale" {
  var screen = Screen.of_cell(:turning, each((80, 24), (120, 40), (128, 40)))
  expect correlogram_colors(screen.frame()).has(:rgb(225, 45, 35))
}

fn selection_after(keys: [Keystroke]) -> Text {
  var screen = Screen.of_cell(:steady)
  _ = screen.press(keys)
  ui.highlighted_text(screen.frame()).words().first() else ""
}

test "the default hour's table opens at the window, and Enter goes to the selected row" {
  recorded = generated_recording(Plan { cell: :turning, length: span.hour, seed: 1 })
  var screen = Screen.of(recorded)
  opened = screen.press([:pin, :step_forward, :toggle_table])
  rows = opened.lines()[4..].filter(line => line.contains("%")).map(line => line.words().list())
  expect rows.size == 13 and rows[0][0] == "0:00–0:30" and rows[12][0] == "55:30–1:00:00"
  expect ui.highlighted_text(screen.frame()).trim().starts_with("0:30–5:30")
  expect rows.map(row => row.has("overlapping")) == [true, true] + List.filled(11, false)
  expect opened.contains("13 rows · compared with the pinned window, 0:00–5:00")

  there = screen.press([:end, :enter])
  expect there.contains("Window 55:00–1:00:00") and there.contains("Pinned 0:00–5:00")
}

test "a row shows the numbers that the viewer gives for its window" {
  row = screen_after([:pin, :toggle_table], :turning).lines()[7].words().list()
  [time, visited, mapped, _, spacing, orientation, gridness, likeness, "changed"] =
    row else panic("it's {row}")
  there = screen_after([:pin, :to_end], :turning)
  expect there.contains("Window {time} ") and there.contains(": {mapped} mapped")
  expect there.contains(
    "{visited} visited · spacing {spacing} cm · orientation {orientation} · gridness {gridness}"
  )
  expect there.contains("The grid has changed") and there.contains("map match {likeness}")
}

test "each key moves the selection" {
  expect selection_after([:page_forward, :toggle_table, :up]) == "0:00–5:00"
    and selection_after([:page_forward, :toggle_table, :down]) == "10:00–15:00"
  expect selection_after([:page_forward, :toggle_table, :home]) == "0:00–5:00"
    and selection_after([:page_forward, :toggle_table, :end]) == "15:00–20:00"
  expect selection_after(to_shortest + [:toggle_table, :page_down]) == "3:00–3:10"
  expect selection_after(to_shortest + [:to_end, :toggle_table, :page_up]) == "16:50–17:00"
}

test "the table opens with the window's row in view, whatever was selected before" {
  expect selection_after(to_shortest + [:to_end, :toggle_table]) == "19:50–20:00"
  expect selection_after(
    to_shortest + [:to_end, :toggle_table, :home, :toggle_table, :toggle_table]
  ) == "19:50–20:00"
}

test "Enter keeps the window's length and the pin, and brings the window's maps back" {
  expect screen_after([:pin, :flip, :toggle_table, :down, :enter])
    == screen_after([:pin, :page_forward])
  expect screen_after([:step_forward, :page_forward, :toggle_table, :home, :enter])
    == screen_after([])
}

test "t or Esc closes the table and changes nothing, whatever was pressed in it" {
  var screen = Screen.of_cell(:steady)
  before = screen.press([:pin, :page_forward, :flip])
  _ = screen.press([:toggle_table, :down])
  _ = screen.press([:step_forward, :to_end, :lengthen, :pin, :unpin, :flip, :raw, :space, :left])
  expect screen.press([each(:toggle_table, :escape)]) == before
}

test "t pauses play" {
  var screen = Screen.of_cell(:steady)
  _ = screen.press_and_wait([:space, :toggle_table], 3)
  expect screen.press_and_wait([:toggle_table], 3).contains("Window 0:00–5:00")
}

test "the help opens over the table, and closes without it" {
  expect help.lines().all(line => screen_after([:toggle_table, :help]).contains(line))
  keys: List<Keystroke> = each(
    [:toggle_table, :help, :down, :enter, :toggle_table, :help],
    [:toggle_table, :help, :escape],
  )
  expect screen_after(keys) == screen_after([:toggle_table])
}

fn without_scroll_bar(screen: Str) -> Text { screen.replace("┃", "").replace("│", "") }

test "no row of the table is cut short on a narrow screen, whether or not it scrolls" {
  keys = each(List<Keystroke>(), to_shortest) + [:pin, :toggle_table]
  wide = without_scroll_bar(screen_after(keys)).words().list()
  var screen = Screen.of_cell(:steady)
  _ = screen.press(keys)
  for columns in 12..82 {
    for rows in [9, 10, 24] {
      screen.session = ui.Session.new((columns, rows))
      lines = without_scroll_bar(screen.frame().text()).lines()
      shown =
        lines.filter(line => line.trim().starts_with("0:00–") or line.trim().starts_with("0:20–"))
      expect shown.all(line => line.words().all(word => wide.has(word)))
      expect rows < 24 or not shown.is_empty()
    }
  }
}

// Its ten-second window would have 10,001 rows.
fn screen_of_long_session() -> Screen {
  samples = [0, 100_001].map(seconds => Sample { time: seconds * span.second, point: none })
  recorded = Recording.new(fixtures.meter_box(20), samples, [], 2.5)
  Screen.of(recorded, window: span.Span { start: 0, end: 10 * span.second })
}

test "a table of too many rows is refused, shown or saved, and the viewer goes on" {
  var screen = screen_of_long_session()
  refused = screen.press([each(:toggle_table, :save)])
  expect refused.contains("10001 rows") and refused.contains("lengthen the window")
  expect Fs.files.is_empty()
  longer = screen.press([:lengthen])
  expect longer.contains("Window 0:00–0:20") and not longer.contains("lengthen the window")
  expect screen.press([:toggle_table]).contains("5,001 rows")
}

test "s saves every row, with the table open or not, and names the file until the next key" {
  expect screen_after(to_shortest + [:pin, :save]).contains("Saved 120 rows as table-1.csv")
  expect screen_after(to_shortest + [:pin, :toggle_table, :end, :save])
    .contains("Saved 120 rows as table-2.csv")
  expect Fs.files["table-1.csv"] == Fs.files["table-2.csv"]
  expect screen_after([:save, :step_forward]) == screen_after([:step_forward])
}

test "the file's name stays on the screen while the window plays on" {
  var screen = Screen.of_cell(:steady)
  text = screen.press_and_wait([:space, :save], 2)
  expect text.contains("Window 1:00–6:00") and text.contains("table-1.csv")
  expect Fs.files.size == 1
}
