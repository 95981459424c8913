import ./arena
import ./change { Change }
import ./fixtures
import ./generator { Plan }
import ./keyboard { Keystroke }
import ./recording { Recording }
import ./screens { Screen, screen_after }
import ./span

test "the screen accounts for the window's spikes" {
  app = Screen.of_cell(:steady).viewer.app
  spikes = app.recorded.spikes.filter(spike => spike.time < 5 * span.minute)
  mapped = spikes.count(spike => spike.activity is :moving(_))
  still = spikes.count(spike => spike.activity is :still(_))
  lost = spikes.count(spike => spike.activity is :lost)
  expect screen_after([]).contains(
    "Window 0:00–5:00 · {spikes.size.with_commas()} spikes: {mapped} mapped, {still} still, {lost} lost tracking"
  )
}

test "the screen gives a spacing, or says why there's none" {
  :grid(found) = Screen.of_cell(:steady).viewer.app.current.estimate else panic("it's a grid cell")
  expect screen_after([])
    .contains("spacing {found.measured.spacing.to_fixed(1)} cm · orientation 1")
  expect screen_after([], :patternless).contains("no spacing: no grid was found")
  expect screen_after([:shorten, :shorten, :shorten, :shorten])
    .contains("no spacing: that needs 70% of the box")
}

test "each key moves the window" {
  expect screen_after([each(:step_forward, :right)]).contains("Window 0:30–5:30")
  expect screen_after([each(:page_forward, :page_down)]).contains("Window 5:00–10:00")
  expect screen_after([each(:to_end, :end)]).contains("Window 15:00–20:00")
}

test "each key moves the window back" {
  expect screen_after([:to_end, each(:step_back, :left)]).contains("Window 14:30–19:30")
  expect screen_after([:to_end, each(:page_back, :page_up)]).contains("Window 10:00–15:00")
  expect screen_after([:to_end, each(:to_start, :home)]).contains("Window 0:00–5:00")
}

test "each key changes the window's length" {
  expect screen_after([each(:lengthen, :equals, :up)]).contains("Window 0:00–6:00")
  expect screen_after([each(:shorten, :down)]).contains("Window 0:00–4:00")
}

test "the maps are drawn, with the six peaks marked only if there's a grid" {
  screen = screen_after([])
  expect screen.contains("Window: path") and screen.contains("Autocorr., reduced")
  expect screen.count("+") == 6
  expect screen_after([:shorten, :shorten, :shorten, :shorten]).count("+") == 0
}

test "r shows the raw rates, with their own peak" {
  current = Screen.of_cell(:steady).viewer.app.current
  (some(raw), some(smoothed)) =
    (fixtures.raw_rates(current).peak(), current.smoothed_rates.peak()) else panic("the rat moved")
  expect screen_after([:raw]).contains("Raw rate")
    and screen_after([:raw]).contains(" {raw.to_fixed(1)} Hz")
  expect screen_after([:raw, :raw]).contains(" {smoothed.to_fixed(1)} Hz")
}

test "a pinned window stays while the other slides, until it's unpinned" {
  expect screen_after([:pin, :to_end, :shorten]).contains("Pinned 0:00–5:00")
  expect screen_after([:pin, :to_end, :pin, :to_start]).contains("Pinned 15:00–20:00")
  expect screen_after([:pin, :to_end, :unpin]) == screen_after([:to_end])
}

test "the screen says whether the pattern holds" {
  expect screen_after([:pin, :step_forward]).contains("Slide clear of the pinned window")
  expect screen_after([:pin, :to_end]).contains("The pattern holds: spacing ")
  expect screen_after([:pin, :to_end], :turning).contains("The grid has changed: spacing ")
  expect screen_after([:pin, :to_end], :shifting).contains("Same shape, out of line: spacing ")
  expect screen_after([:pin, :to_end], :fading)
    .contains("Only the pinned window has a grid · map match ")
  expect screen_after([:pin, :to_end, :shorten, :shorten, :shorten, :shorten])
    .contains("Can't compare: too little")
}

test "the default hour gives the result that README.md shows" {
  var screen = Screen.of_hour(:turning)
  expect screen.press([:pin, :to_end])
    .lines()
    .has("Result The grid has changed: spacing +0.4% · turn +18.4° · map match 0.15")
}

test "the Result line says when only the current window has a grid" {
  var screen = Screen.of_hour(:fading)
  expect screen.press([:to_end, :pin, :to_start])
    .lines()
    .has("Result This window has a grid, but the pinned one has none · map match 0.04")
}

test "the screen says when a cell is too weak to tell" {
  // The cell is steady, but with this seed its maps match by only 0.41, and an axis is past 10%.
  recorded = fixtures.foraging_recording(10 * span.minute, 7, (point, _) => {
    0.1 + 3.0 * fixtures.bumps(point, 30.0, 10.0)
  })

  var screen = Screen.of(recorded)
  expect screen.press([:pin, :to_end]).contains("Too noisy to tell: one axis -10.9%")
}

test "the Result line gives the axis that was pulled, and fits in 80 columns" {
  // One of this grid's axes runs along x.
  waves = fixtures.Waves { origin: arena.Point { x: 40.0, y: 55.0 }, tilt: 30.0.to_radians() }
  (wide, words) = each((1.15, "one axis +1"), (0.86, "one axis -1"))
  recorded = fixtures.nonstop_recording(
    fixtures.meter_box(20),
    10 * span.minute,
    1,
    (point, time) => {
      pull = if time < 5 * span.minute { 1.0 } else { wide }
      30.0 * waves.grid(point, 45.0, pull, 1.0 / pull.sqrt())
    },
  )

  var screen = Screen.of(recorded)
  expect screen.press([:pin, :to_end]).lines().any(line => {
    line.starts_with("Result The grid has changed: {words}") and line.contains("map match 0.")
  })

  longest = comparison.Comparison {
    verdict: :changed(Change { stretch: 0.0, turn: -29.9, axis_past_limit: -39.9 }),
    likeness: -0.99,
  }

  expect "Result {captions.verdict(longest)}".char_count() <= 80
}

test "on a small screen, f flips to the pinned maps until the window moves" {
  expect not screen_after([:pin, :to_end]).contains("Pinned: path")
  expect screen_after([:pin, :to_end, :flip]).contains("Pinned: path")
  keys: List<Keystroke> = each(
    [:pin, :to_end, :flip, :flip],
    [:pin, :to_end, :flip, :step_back],
    [:pin, :to_end, :flip, :unpin],
    [:flip, :pin],
  )
  expect screen_after(keys).contains("Window: path")
}

fn minute_in_box(width: F64, height: F64) -> Recording {
  box = arena.Arena.divided(arena.Point { x: 0.0, y: 0.0 }, width, height, 5.0)
    else panic("the sides are in range")
  made = generator.generate(Plan { cell: :steady, length: span.minute, seed: 1 }, box)
  Recording.new(box, made.samples, made.spike_times, 2.5)
}

test "a tall box's maps say that they're the pinned ones, raw and reduced, and give their scale" {
  var screen = Screen.of(minute_in_box(60.0, 180.0))
  text = screen.press([:pin, :shorten, :flip, :raw])
  expect text.contains("Pinned: path") and text.contains("Raw rate, reduced")
  expect text.contains(" Hz ")
}

test "the maps are fully labeled for a box of any shape, on a screen of 80 by 24 or more" {
  (across, along, is_raw) = (each(1, 6, 10, 20, 36), each(1, 6, 10, 20, 36), each(false, true))
  size = each((80, 24), (80, 34), (160, 26))
  var screen = Screen.of(minute_in_box(5.0 * F64(across), 5.0 * F64(along)), size)
  flipped = screen.press([:pin, :shorten, :flip])
  text = if is_raw { screen.press([:raw]) } else { flipped }
  lines = text.lines()
  top = row_with(text, "Pinned: path") else panic("the maps aren't named")
  bottom = lines[top..].find_where(line => line.contains(" moving ")) else panic("there's no time")
  (titles, legends) = (lines[top], lines[top + bottom])
  expect titles.contains(if is_raw { " Raw" } else { " Rate" }) and titles.contains(" Autocorr")
  expect legends.contains(" Hz ") and legends.contains(" ≤-0.5 ")

  // Each map is said to be reduced just if it has more values than pixels.
  (pixels_across, pixels_along) =
    (lines[top + 1].split_text("│").list()[1].char_count(), 2 * (bottom - 1))
  maps = [(across, along), (2 * across - 1, 2 * along - 1)]
  expect titles.count("reduced") == maps.count(((x, y)) => x > pixels_across or y > pixels_along)
}

test "the maps that f shows are the ones that were pinned" {
  expect screen_after([:pin, :to_end, :flip]).lines()[3..12] == screen_after([]).lines()[3..12]
  expect screen_after([:pin, :to_end]).lines()[3..12] != screen_after([]).lines()[3..12]
}

test "a tall screen shows both windows' maps" {
  screen = screen_after([:pin, :to_end], size: (80, 40))
  expect screen.contains("Window: path") and screen.contains("Pinned: path")
  flipped = screen_after([:pin, :to_end, :flip], size: (80, 40))
  expect row_with(flipped, "Window: path") == row_with(screen, "Pinned: path")
  expect row_with(flipped, "Pinned: path") == row_with(screen, "Window: path")
}

fn row_with(screen: Str, text: Str) -> Int? {
  screen.lines().find_where(line => line.contains(text))
}

test "the timeline shows both windows, and the match away from the pin" {
  lines = screen_after([:pin, :to_end]).lines()
  expect lines.has("Time   {"═".repeat(19)}{"─".repeat(35)}{"■".repeat(19)}")
  expect lines.any(line => line.starts_with("Match  {" ".repeat(27)}") and line.char_count() == 80)
}

fn line_after(keys: [Keystroke], label: Str) -> Text {
  screen_after(keys, :turning).lines().first_where(line => line.starts_with(label)) else ""
}

test "the Match row is the latest pin's, wherever the window is and however long" {
  keys: List<Keystroke> = each(
    [:pin, :to_end],
    [:pin, :page_forward, :shorten, :shorten],
    [:to_end, :pin, :to_start, :pin],
  )
  expect line_after(keys, "Match") == line_after([:pin], "Match")
  expect line_after([:pin, :to_end, :pin], "Match") == line_after([:to_end, :pin], "Match")
  expect line_after([:to_end, :pin], "Match") != line_after([:pin], "Match")
  expect line_after([:pin, :unpin], "Match") == ""
}

test "each window's numbers are shown under its own name" {
  (early, late) = (screen_after([], :turning).lines(), screen_after([:to_end], :turning).lines())
  both = screen_after([:pin, :to_end], :turning).lines()
  expect early[15].starts_with("Window 0:00") and early[16] != late[16]
  expect both[15..17] == late[15..17]
  expect both[17] == early[15].replace("Window", "Pinned") and both[18] == early[16]
}

test "space plays and pauses, stops at the end, and from there starts over" {
  var screen = Screen.of_cell(:steady)
  expect screen.press_and_wait([:space], 2).contains("Window 1:00–6:00")
  expect screen.press_and_wait([:space], 2).contains("Window 1:00–6:00")
  expect screen.press_and_wait([:space], 40).contains("Window 15:00–20:00")
  expect not screen.viewer.is_playing
  expect screen.press_and_wait([:space], 1).contains("Window 0:30–5:30")
}

test "a screen with no room for the maps says so, and still has the window's numbers" {
  var screen = Screen.of_hour(:turning, (80, 12))
  text = screen.frame().text()
  expect text.contains("No room for the maps")
  expect text.contains("Window 0:00–5:00 · 690 spikes: 572 mapped, 71 still, 47 lost tracking")
}

test "a rate map that's too small to show every place says so" {
  expect screen_after([], size: (80, 22)).contains("┌ Rate ─")
  expect screen_after([], size: (80, 21)).contains("Rate, reduced")
  expect screen_after([:raw], size: (80, 21)).contains("Raw rate, reduced")
  expect screen_after([:raw], size: (50, 24)).contains("Raw, reduced")
  expect screen_after([], size: (44, 24)).count("┌ reduced ─") == 2
}

test "an autocorrelogram that's too small to show every shift says so" {
  expect screen_after([], size: (120, 40)).contains("┌ Autocorrelogram, reduced ─")
  expect screen_after([], size: (128, 40)).contains("┌ Autocorrelogram ─")
}

// Returns the colors on the right third of the screen, apart from the legend's.
fn correlogram_colors(screen: Frame) -> List<tui.Color> {
  var colors = List<tui.Color>()
  for runs in screen.runs() {
    var column = 0
    for run in runs {
      if 3 * column >= 2 * screen.columns and run.text.starts_with("▀") {
        colors.extend([run.style.color, run.style.background])
      }

      column += run.text.char_count()
    }
  }

  colors
}

test "the autocorrelogram's central peak is drawn at the top of the scale" {
  var screen = Screen.of_cell(:turning, each((80, 24), (120, 40), (128, 40)))
  expect correlogram_colors(screen.frame()).has(:rgb(225, 45, 35))
}
