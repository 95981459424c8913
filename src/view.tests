// A Session runs the view with no terminal.
import system { FakeDisk }
import ./analysis { Method }
import ./arena
import ./fixtures { generated_recording }
import ./generator { Cell, Plan }
import ./recording { Recording }
import ./span
import ./tracking { Sample }

with Fs, Disk, FileInfo, FileControl = FakeDisk.new()

fn viewer_of(cell: Cell) -> Viewer {
  recorded = generated_recording(Plan { cell, length: 20 * span.minute, seed: 1 })
  Viewer { app: App.new(recorded, Method {}), title: "A test" }
}

fn render(edit session: ui.Session, edit viewer: Viewer) -> Frame {
  session.render((edit provider) => with ui.View = edit provider { show(edit viewer) })
}

// Returns the text on the screen after these keys are typed.
fn screen_after(keys: Str, cell: Cell = :steady, size: (Int, Int) = (80, 24)) -> Text {
  var viewer = viewer_of(cell), session = ui.Session.new(size)
  session.send_keys(keys)
  render(edit session, edit viewer).text()
}

test "the screen accounts for the window's spikes" {
  app = viewer_of(:steady).app
  spikes = app.recorded.spikes.filter(spike => spike.time < 5 * span.minute)
  mapped = spikes.count(spike => spike.activity is :moving(_))
  still = spikes.count(spike => spike.activity is :still(_))
  lost = spikes.count(spike => spike.activity is :lost)
  expect screen_after("").contains(
    "Window 0:00–5:00 · {spikes.size.with_commas()} spikes: {mapped} mapped, {still} still, {lost} lost tracking"
  )
}

test "the screen gives a spacing, or says why there's none" {
  :grid(found) = viewer_of(:steady).app.current.estimate else panic("it's a grid cell")
  expect screen_after("").contains("spacing {found.spacing.to_fixed(1)} cm · orientation 1")
  expect screen_after("", :patternless).contains("no spacing: no grid was found")
  expect screen_after("----").contains("no spacing: that needs 70% of the box")
}

test "each key moves the window" {
  expect screen_after(each("l", "\x1b[C")).contains("Window 0:30–5:30")
  expect screen_after(each("L", "\x1b[6~")).contains("Window 5:00–10:00")
  expect screen_after(each("G", "\x1b[F")).contains("Window 15:00–20:00")
}

test "each key moves the window back" {
  expect screen_after(each("Gh", "G\x1b[D")).contains("Window 14:30–19:30")
  expect screen_after(each("GH", "G\x1b[5~")).contains("Window 10:00–15:00")
  expect screen_after(each("Gg", "G\x1b[H")).contains("Window 0:00–5:00")
}

test "each key changes the window's length" {
  expect screen_after(each("+", "=", "\x1b[A")).contains("Window 0:00–6:00")
  expect screen_after(each("-", "\x1b[B")).contains("Window 0:00–4:00")
}

test "the maps are drawn, with the six peaks marked only if there's a grid" {
  screen = screen_after("")
  expect screen.contains("Window: path") and screen.contains("Autocorr., reduced")
  expect screen.count("+") == 6
  expect screen_after("----").count("+") == 0
}

test "r shows the raw rates, with their own peak" {
  current = viewer_of(:steady).app.current
  (some(raw), some(smoothed)) =
    (current.raw_rates.peak(), current.smoothed_rates.peak()) else panic("the rat moved")
  expect screen_after("r").contains("Raw rate")
    and screen_after("r").contains(" {raw.to_fixed(1)} Hz")
  expect screen_after("rr").contains(" {smoothed.to_fixed(1)} Hz")
}

test "the pictures keep the box's shape" {
  box = fixtures.meter_box(20)
  expect maps.picture_size(box, 80, 12) == (20, 10)
  expect maps.picture_size(box, 80, 50) == (24, 12)
  expect maps.picture_size(arena.Arena { ..box, width: 200.0 }, 80, 50) == (24, 6)
}

test "a pinned window stays while the other slides, until it's unpinned" {
  expect screen_after("pG-").contains("Pinned 0:00–5:00")
  expect screen_after("pGpg").contains("Pinned 15:00–20:00")
  expect screen_after("pGu") == screen_after("G")
}

test "the screen says whether the pattern holds" {
  expect screen_after("pl").contains("Slide clear of the pinned window")
  expect screen_after("pG").contains("The pattern holds: spacing ")
  expect screen_after("pG", :turning).contains("The grid has changed: spacing ")
  expect screen_after("pG", :shifting).contains("Same shape, out of line: spacing ")
  expect screen_after("pG", :fading).contains("Only the pinned window has a grid · map match ")
  expect screen_after("pG----").contains("Can't compare: too little")
}

test "the screen says when a cell is too weak to tell" {
  // The cell is steady, but with this seed its two maps match by only 0.41, and an axis misses.
  recorded = fixtures.foraging_recording(10 * span.minute, 7, (point, _) => {
    0.1 + 3.0 * fixtures.bumps(point, 30.0, 10.0)
  })

  var viewer = Viewer { app: App.new(recorded, Method {}), title: "A test" }
  var session = ui.Session.new((80, 24))
  session.send_keys("pG")
  expect render(edit session, edit viewer).text().contains("Too noisy to tell: one axis -10.9%")
}

test "the Result line gives the axis that was pulled, and fits in 80 columns" {
  // One of this grid's axes runs along x.
  waves = fixtures.Waves { origin: arena.Point { x: 40.0, y: 55.0 }, tilt: 30.0.to_radians() }
  (wide, words) = each((1.15, "one axis +1"), (0.86, "one axis -1"))
  recorded = fixtures.nonstop_recording(
    fixtures.meter_box(20),
    10 * span.minute,
    1,
    (point, time) => {
      pull = if time < 5 * span.minute { 1.0 } else { wide }
      30.0 * waves.grid(point, 45.0, pull, 1.0 / pull.sqrt())
    },
  )

  var viewer = Viewer { app: App.new(recorded, Method {}), title: "A test" }
  var session = ui.Session.new((80, 24))
  session.send_keys("pG")
  expect render(edit session, edit viewer).text().lines().any(line => {
    line.starts_with("Result The grid has changed: {words}") and line.contains("map match 0.")
  })

  longest = comparison.Comparison {
    verdict: :changed(comparison.Change { stretch: 0.0, turn: -29.9, missed_axis: -39.9 }),
    likeness: -0.99,
  }

  expect "Result {captions.verdict(longest)}".char_count() <= 80
}

test "on a small screen, f flips to the pinned maps until the window moves" {
  expect not screen_after("pG").contains("Pinned: path")
  expect screen_after("pGf").contains("Pinned: path")
  expect screen_after(each("pGff", "pGfh", "pGfu", "fp")).contains("Window: path")
}

// Returns the screen after these keys are typed, for a minute in a box of this size.
fn screen_for_box(width: F64, height: F64, keys: Str, size: (Int, Int) = (80, 24)) -> Text {
  box = arena.Arena.divided(arena.Point { x: 0.0, y: 0.0 }, width, height, 5.0)
    else panic("the sides are in range")
  made = generator.generate(Plan { cell: :steady, length: span.minute, seed: 1 }, box)
  recorded = Recording.new(box, made.samples, made.spike_times, 2.5)
  var viewer = Viewer { app: App.new(recorded, Method {}), title: "A test" }
  var session = ui.Session.new(size)
  session.send_keys(keys)
  render(edit session, edit viewer).text()
}

test "a tall box's maps say that they're the pinned ones, raw and reduced, and give their scale" {
  screen = screen_for_box(60.0, 180.0, "p-fr")
  expect screen.contains("Pinned: path") and screen.contains("Raw rate, reduced")
  expect screen.contains(" Hz ")
}

test "the maps are fully labeled for a box of any shape, on a screen of 80 by 24 or more" {
  (across, along, is_raw) = (each(1, 6, 10, 20, 36), each(1, 6, 10, 20, 36), each(false, true))
  size = each((80, 24), (80, 34), (160, 26))
  screen =
    screen_for_box(5.0 * F64(across), 5.0 * F64(along), if is_raw { "p-fr" } else { "p-f" }, size)
  lines = screen.lines()
  top = row_with(screen, "Pinned: path") else panic("the maps aren't named")
  bottom = lines[top..].find_where(line => line.contains(" moving ")) else panic("there's no time")
  (titles, legends) = (lines[top], lines[top + bottom])
  expect titles.contains(if is_raw { " Raw" } else { " Rate" }) and titles.contains(" Autocorr")
  expect legends.contains(" Hz ") and legends.contains(" ≤-0.5 ")

  // Each map is said to be reduced just if it has more values than pixels.
  (pixels_across, pixels_along) =
    (lines[top + 1].split_text("│").list()[1].char_count(), 2 * (bottom - 1))
  maps = [(across, along), (2 * across - 1, 2 * along - 1)]
  expect titles.count("reduced") == maps.count(((x, y)) => x > pixels_across or y > pixels_along)
}

test "the maps that f shows are the ones that were pinned" {
  expect screen_after("pGf").lines()[3..12] == screen_after("").lines()[3..12]
  expect screen_after("pG").lines()[3..12] != screen_after("").lines()[3..12]
}

test "a tall screen shows both windows' maps" {
  screen = screen_after("pG", size: (80, 40))
  expect screen.contains("Window: path") and screen.contains("Pinned: path")
  flipped = screen_after("pGf", size: (80, 40))
  expect row_with(flipped, "Window: path") == row_with(screen, "Pinned: path")
  expect row_with(flipped, "Pinned: path") == row_with(screen, "Window: path")
}

fn row_with(screen: Str, text: Str) -> Int? {
  screen.lines().find_where(line => line.contains(text))
}

test "the timeline shows both windows, and the match away from the pin" {
  lines = screen_after("pG").lines()
  expect lines.has("Time   {"═".repeat(19)}{"─".repeat(35)}{"■".repeat(19)}")
  expect lines.any(line => line.starts_with("Match  {" ".repeat(27)}") and line.char_count() == 80)
}

fn line_after(keys: Str, label: Str) -> Text {
  screen_after(keys, :turning).lines().first_where(line => line.starts_with(label)) else ""
}

test "the Match row is the latest pin's, wherever the window is and however long" {
  expect line_after(each("pG", "pL--", "Gpgp"), "Match") == line_after("p", "Match")
  expect line_after("pGp", "Match") == line_after("Gp", "Match")
  expect line_after("Gp", "Match") != line_after("p", "Match")
  expect line_after("pu", "Match") == ""
}

test "each window's numbers are shown under its own name" {
  (early, late) = (screen_after("", :turning).lines(), screen_after("G", :turning).lines())
  both = screen_after("pG", :turning).lines()
  expect early[15].starts_with("Window 0:00") and early[16] != late[16]
  expect both[15..17] == late[15..17]
  expect both[17] == early[15].replace("Window", "Pinned") and both[18] == early[16]
}

// Returns the screen after so many beats of playing.
fn played(edit session: ui.Session, edit viewer: Viewer, beats: Int) -> Text {
  for _ in 0..beats {
    _ = render(edit session, edit viewer)
    session.advance(play_interval)
  }

  render(edit session, edit viewer).text()
}

test "space plays and pauses, stops at the end, and from there starts over" {
  var viewer = viewer_of(:steady), session = ui.Session.new((80, 24))
  session.send_keys(" ")
  expect played(edit session, edit viewer, 2).contains("Window 1:00–6:00")
  session.send_keys(" ")
  expect played(edit session, edit viewer, 2).contains("Window 1:00–6:00")
  session.send_keys(" ")
  expect played(edit session, edit viewer, 40).contains("Window 15:00–20:00")
  expect not viewer.is_playing
  session.send_keys(" ")
  expect played(edit session, edit viewer, 1).contains("Window 0:30–5:30")
}

test "the help fits on the screen, and keys do nothing behind it" {
  expect help.lines().all(line => screen_after("?").contains(line))
  expect screen_after(each("?lp?", "?lp\x1b")) == screen_after("")
}

type Columns = Int where 0 <= it <= 200
type Rows = Int where 0 <= it <= 70

test "any keys can be pressed on a screen of any size" (
  choices: [u8; 12],
  columns: Columns,
  rows: Rows,
) {
  set_time_limit(120s)
  keys = "hlHLgG+--pufr ?ts\r"
  recorded = generated_recording(Plan { cell: :turning, length: 7 * span.minute, seed: 1 })
  var viewer = Viewer {
    app: App.new(recorded, Method {}),
    title: "A test",
    has_color: choices[0] % 2 == 0,
  }

  var session = ui.Session.new((columns, rows))
  for choice in choices {
    session.send_keys("{Char(keys[choice % keys.size])}")
    screen = played(edit session, edit viewer, 1)
    if columns < 80 or rows < 24 or viewer.shows_help { continue }
    if viewer.open_table is some(open) {
      expect open.whole.value == SessionTable.of(viewer.app)
      expect screen.contains(
        captions.period(viewer.app.current.window, viewer.app.recorded.session)
      )
    } else {
      expect screen.contains(captions.spikes(viewer.app.current))
      expect screen.contains(captions.pattern(viewer.app.current, Method {}))
    }
  }
}

test "a rate map that's too small to show every place says so" {
  expect screen_after("", size: (80, 22)).contains("┌ Rate ─")
  expect screen_after("", size: (80, 21)).contains("Rate, reduced")
  expect screen_after("r", size: (80, 21)).contains("Raw rate, reduced")
  expect screen_after("r", size: (50, 24)).contains("Raw, reduced")
  expect screen_after("", size: (44, 24)).count("┌ reduced ─") == 2
}

test "an autocorrelogram that's too small to show every shift says so" {
  expect screen_after("", size: (120, 40)).contains("┌ Autocorrelogram, reduced ─")
  expect screen_after("", size: (128, 40)).contains("┌ Autocorrelogram ─")
}

// Returns the colors on the right third of the screen, apart from the legend's.
fn correlogram_colors(screen: Frame) -> List<tui.Color> {
  var colors = List<tui.Color>()
  for runs in screen.runs() {
    var column = 0
    for run in runs {
      if 3 * column >= 2 * screen.columns and run.text.starts_with("▀") {
        colors.extend([run.style.color, run.style.background])
      }

      column += run.text.char_count()
    }
  }

  colors
}

test "the autocorrelogram's central peak is drawn at the top of the scale" {
  var viewer = viewer_of(:turning), session = ui.Session.new(each((80, 24), (120, 40), (128, 40)))
  expect correlogram_colors(render(edit session, edit viewer)).has(:rgb(225, 45, 35))
}

fn selection_after(keys: Str, size: (Int, Int) = (80, 24)) -> Text {
  var viewer = viewer_of(:steady), session = ui.Session.new(size)
  session.send_keys(keys)
  ui.highlighted_text(render(edit session, edit viewer)).words().first() else ""
}

test "the default hour's table opens at the window, and Enter goes to the selected row" {
  recorded = generated_recording(Plan { cell: :turning, length: span.hour, seed: 1 })
  var viewer = Viewer { app: App.new(recorded, Method {}), title: "A test" }
  var session = ui.Session.new((80, 24))
  session.send_keys("plt")
  opened = render(edit session, edit viewer)
  rows =
    opened.text().lines()[4..].filter(line => line.contains("%")).map(line => line.words().list())
  expect rows.size == 13 and rows[0][0] == "0:00–0:30" and rows[12][0] == "55:30–1:00:00"
  expect ui.highlighted_text(opened).trim().starts_with("0:30–5:30")
  expect rows.map(row => row.has("overlapping")) == [true, true] + List.filled(11, false)
  expect opened.text().contains("13 rows · compared with the pinned window, 0:00–5:00")

  session.send_keys("\x1b[F\r")
  screen = render(edit session, edit viewer).text()
  expect screen.contains("Window 55:00–1:00:00") and screen.contains("Pinned 0:00–5:00")
}

test "a row shows the numbers that the viewer gives for its window" {
  row = screen_after("pt", :turning).lines()[7].words().list()
  [time, visited, mapped, _, spacing, orientation, gridness, likeness, "changed"] =
    row else panic("it's {row}")
  there = screen_after("pG", :turning)
  expect there.contains("Window {time} ") and there.contains(": {mapped} mapped")
  expect there.contains(
    "{visited} visited · spacing {spacing} cm · orientation {orientation} · gridness {gridness}"
  )
  expect there.contains("The grid has changed") and there.contains("map match {likeness}")
}

// These make the window 10 s long, so that the table has 120 rows.
const shortest = "---------"

test "each key moves the selection" {
  expect selection_after("Lt\x1b[A") == "0:00–5:00" and selection_after("Lt\x1b[B") == "10:00–15:00"
  expect selection_after("Lt\x1b[H") == "0:00–5:00" and selection_after("Lt\x1b[F") == "15:00–20:00"
  expect selection_after("{shortest}t\x1b[6~") == "3:00–3:10"
  expect selection_after("{shortest}Gt\x1b[5~") == "16:50–17:00"
}

test "the table opens with the window's row in view, whatever was selected before" {
  expect selection_after("{shortest}Gt") == "19:50–20:00"
  expect selection_after("{shortest}Gt\x1b[Htt") == "19:50–20:00"
}

test "Enter keeps the window's length and the pin, and brings the window's maps back" {
  expect screen_after("pft\x1b[B\r") == screen_after("pL")
  expect screen_after("lLt\x1b[H\r") == screen_after("")
}

test "t or Esc closes the table and changes nothing, whatever was pressed in it" {
  expect screen_after("pLft\x1b[BlG+pufr \x1b[D{each("t", "\x1b")}") == screen_after("pLf")
}

test "t pauses play" {
  var viewer = viewer_of(:steady), session = ui.Session.new((80, 24))
  session.send_keys(" t")
  _ = played(edit session, edit viewer, 3)
  session.send_keys("t")
  expect played(edit session, edit viewer, 3).contains("Window 0:00–5:00")
}

test "the help opens over the table, and closes without it" {
  expect help.lines().all(line => screen_after("t?").contains(line))
  expect screen_after(each("t?\x1b[B\rt?", "t?\x1b")) == screen_after("t")
}

fn without_scroll_bar(screen: Str) -> Text { screen.replace("┃", "").replace("│", "") }

test "no row of the table is cut short on a narrow screen, whether or not it scrolls" {
  keys = each("pt", "{shortest}pt")
  wide = without_scroll_bar(screen_after(keys)).words().list()
  var viewer = viewer_of(:steady), session = ui.Session.new((80, 24))
  session.send_keys(keys)
  _ = render(edit session, edit viewer)
  for columns in 12..82 {
    for rows in [9, 10, 24] {
      var narrow = ui.Session.new((columns, rows))
      lines = without_scroll_bar(render(edit narrow, edit viewer).text()).lines()
      shown =
        lines.filter(line => line.trim().starts_with("0:00–") or line.trim().starts_with("0:20–"))
      expect shown.all(line => line.words().all(word => wide.has(word)))
      expect rows < 24 or not shown.is_empty()
    }
  }
}

// Its ten-second window would have 10,001 rows.
fn viewer_of_long_session() -> Viewer {
  samples = [0, 100_001].map(seconds => Sample { time: seconds * span.second, point: none })
  recorded = Recording.new(fixtures.meter_box(20), samples, [], 2.5)
  Viewer {
    app: App.new(recorded, Method {}, span.Span { start: 0, end: 10 * span.second }),
    title: "A test",
  }
}

test "a table of too many rows is refused, shown or saved, and the viewer goes on" {
  var viewer = viewer_of_long_session(), session = ui.Session.new((80, 24))
  session.send_keys(each("t", "s"))
  refused = render(edit session, edit viewer).text()
  expect refused.contains("10001 rows") and refused.contains("lengthen the window")
  expect Fs.files.is_empty()
  session.send_keys("+")
  longer = render(edit session, edit viewer).text()
  expect longer.contains("Window 0:00–0:20") and not longer.contains("lengthen the window")
  session.send_keys("t")
  expect render(edit session, edit viewer).text().contains("5,001 rows")
}

test "s saves every row, with the table open or not, and names the file until the next key" {
  expect screen_after("{shortest}ps").contains("Saved 120 rows as table-1.csv")
  expect screen_after("{shortest}pt\x1b[Fs").contains("Saved 120 rows as table-2.csv")
  expect Fs.files["table-1.csv"] == Fs.files["table-2.csv"]
  expect screen_after("sl") == screen_after("l")
}

test "the file's name stays on the screen while the window plays on" {
  var viewer = viewer_of(:steady), session = ui.Session.new((80, 24))
  session.send_keys(" s")
  screen = played(edit session, edit viewer, 2)
  expect screen.contains("Window 1:00–6:00") and screen.contains("table-1.csv")
  expect Fs.files.size == 1
}
