// These tests run the real main on a simulated machine, to see what it makes of its command line.
import extra/tui
import server/scenarios { CommandResult, HostProcess, becomes_true, run_command, start_command }
import ./analysis { Analysis }
import ./captions
import ./fixtures { meter_box }
import ./main
import ./recording { Recording }

// The rat runs for a second, rests for half of one, and is then lost.
const walk = "time,x,y\n100,-20,0\n100.5,-10,0\n101,0,0\n101.5,0,0\n102,,\n"

// The rat crosses the box in 25 s, and the cell also fires a second before and after that.
fn crossing() -> Text {
  lines = List.filled_by(251, at => "{1000 + at / 10}.{at % 10},{1.0 + 0.36 * F64(at)},52\n")
  "time,x,y\n{lines.join("")}"
}

const crossing_files = "crossing.csv five.txt --box 100"

fn with_files(scene: fn()) {
  scenarios.run(
    main.main,
    autostart: false,
    files: [
      ("walk.csv", walk),
      ("cell.txt", "100.1\n100.2\n100.7\n101.2\n101.3\n101.9\n"),
      ("stray.csv", "time,x,y\n{List.filled_by(18, at => "{100 + at},{at - 1},0\n").join("")}"),
      ("crossing.csv", crossing()),
      ("five.txt", "999\n1000\n1003\n1005\n1026\n"),
      ("long.csv", "time,x,y\n0,1,1\n100001,1,1\n"),
      ("bad.txt", "100.1\nsoon\n"),
    ],
    scene,
  )
}

fn screen(process: HostProcess) -> Text {
  var pane = tui.Pane.new(80, 24, 0)
  _ = pane.push(process.terminal_output().bytes)
  pane.frame(0).text()
}

fn expect_to_show(arguments: Str, text: Str) {
  process = start_command(arguments, has_terminal: true)
  expect becomes_true(1s, () => screen(process).contains(text))
  process.type_text("q")
  expect process.wait_for_exit(1s) == 0
}

fn expect_refusal(arguments: Str, text: Str) {
  result = run_command(arguments)
  expect result.exit_code == 2 and result.stderr.contains(text)
}

test "a recording is read from its files" with scenarios {
  with_files(() => {
    real = "walk.csv cell.txt --box 100x50 --corner -50,-25"
    expect_to_show(real, "0:00–0:02 · 6 spikes: 3 mapped, 2 still, 1 lost tracking")
    expect_to_show("{real} --min-speed 0", "6 spikes: 5 mapped, 0 still, 1 lost tracking")
    expect_to_show("{real} --place-size 10", "100 × 50 cm, 10 × 5 places")
    expect_to_show("{real} --min-coverage 90", "1% visited · no spacing: that needs 90%")
  })
}

test "a box in the wrong place is pointed out" with scenarios {
  with_files(() => expect_to_show("walk.csv cell.txt --box 100", "50% of positions are outside"))
}

test "a box is pointed out when one position in 18 is outside it" with scenarios {
  with_files(() => expect_to_show("stray.csv cell.txt --box 100", "of positions are outside"))
}

test "a recording is generated as asked" with scenarios {
  with_files(() => {
    expect_to_show("--cell fading --minutes 2", "A generated cell that slowly fades")
    expect_to_show("--minutes 2 --seed 5", "Window 0:00–2:00")
  })
}

fn expect_to_match(arguments: Str, plan: Plan, min_speed: F64, method: Method) {
  made = generator.generate(plan, meter_box(20))
  recorded = Recording.new(meter_box(20), made.samples, made.spike_times, min_speed)
  expected = Analysis.of(recorded, recorded.session, method)
  expect_to_show(arguments, captions.spikes(expected))
  expect_to_show(arguments, captions.pattern(expected, method))
}

test "each option reaches the generated recording and its analysis" with scenarios {
  with_files(() => {
    usual = Plan { cell: :turning, length: 4 * span.minute, seed: 1 }
    expect_to_match("--minutes 4", usual, 2.5, Method { smoothing: 4.0, min_coverage: 70 })
    expect_to_match(
      "--minutes 4 --cell steady --seed 3 --min-speed 12 --smoothing 6",
      Plan { ..usual, cell: :steady, seed: 3 },
      12.0,
      Method { smoothing: 6.0 },
    )
  })
}

test "a box of any size can be explored" with scenarios {
  size = each("1e-300", "0.1", "1e9", "1.7e308")
  with_files(() => expect_to_show("--minutes 1 --box {size} --place-size {size}", "1 × 1 places"))
}

test "a file that can't be used is named" with scenarios {
  with_files(() => {
    expect run_command("walk.csv bad.txt --box 100") == CommandResult {
      exit_code: 1,
      stderr: "firingmap: bad.txt: line 2: expected a time in seconds\n",
    }

    expect run_command("gone.csv cell.txt --box 100")
      == CommandResult { exit_code: 1, stderr: "firingmap: \"gone.csv\": no such file or folder\n" }
  })
}

test "a command line that makes no sense is refused" with scenarios {
  with_files(() => {
    expect_refusal("walk.csv --box 100", "expected both POSITIONS and SPIKES")
    expect_refusal("walk.csv cell.txt", "files need --box")
    expect_refusal("walk.csv cell.txt --box 100 --seed 2", "are for a generated recording")
    expect_refusal("--place-size 0.5", "into 1 to 128 places")
    expect_refusal("--box 100x0", "--box")
    expect_refusal("--corner 5", "--corner")
    expect_refusal("--smoothing=-1", "can't be negative")
    expect_refusal("--smoothing inf", "--smoothing")
    expect_refusal("--min-coverage 0", "--min-coverage")
  })
}

test "--window and --pin are on the recording's clock, and may differ in length" with scenarios {
  with_files(() => {
    expect_to_show("{crossing_files} --window 1005,1015", "Window 0:06–0:16")
    expect_to_show("{crossing_files} --pin 1005,1015", "Window 0:00–0:27")
    both = "{crossing_files} --window 1016.000001,1026.000001 --pin 999,1011"
    expect_to_show(both, "Window 0:17–0:27")
    expect_to_show(both, "Pinned 0:00–0:12")
  })
}

test "a window that's outside the session or too short is refused" with scenarios {
  option = each("--window", "--pin")
  periods = [
    "0,300", "1005,1014", "1015,1005", "1005,1005", "1005,1014.999999", "998.999999,1010",
    "1010,1026.000002", "-5,1010", "1000,1e300",
  ]
  with_files(
    () => for period in periods {
      expect_refusal(
        "{crossing_files} {option} {period}",
        "{option} has to lie inside the session, from 999.000000 to 1026.000001 s",
      )
    }
  )
}

test "a window may be under ten seconds only if it's the whole session" with scenarios {
  with_files(() => {
    expect_to_show("walk.csv cell.txt --box 100 --window 100,102 --pin 100,102", "Pinned 0:00–0:02")
    expect_refusal("walk.csv cell.txt --box 100 --window 100,101.9", "100.000000 to 102.000000")
  })
}

test "a window has to be two numbers" with scenarios {
  period = each("5", "0,", "0,10,20", "0:00,5:00", "nan,10")
  with_files(() => expect_refusal("--window {period}", "two times in seconds"))
}

const header = "start_s,end_s,spikes,mapped,still,lost,moving_s,visited_percent,mean_hz,peak_hz,spacing_cm,orientation_deg,gridness,no_spacing,pin_start_s,pin_end_s,match,stretch_percent,turn_deg,result"

test "--table prints every spike and moment, even those after the last position" with scenarios {
  rows = """
    999.000000,1005.000000,3,2,0,1,5.000000,1,0.40,0.58,,,,too_little_visited,,,,,,
    1005.000000,1015.000000,1,1,0,0,10.000000,2,0.10,1.00,,,,too_little_visited,,,,,,
    1015.000000,1025.000000,0,0,0,0,10.000000,2,0.00,0.00,,,,too_little_visited,,,,,,
    1025.000000,1026.000001,1,0,0,1,0.000000,0,,,,,,too_little_visited,,,,,,
    """
  with_files(() => {
    expect run_command("{crossing_files} --table --window 1005,1015")
      == CommandResult { exit_code: 0, stdout: "{header}\n{rows}\n" }
    expect scenarios.read_file("table-1.csv") is none
  })
}

test "--table shows where the default hour's grid turns" with scenarios {
  with_files(() => {
    printed = run_command("--table --pin 0,300")
    lines = printed.stdout.lines()
    expect printed.exit_code == 0 and lines.size == 13 and lines[0] == header

    rows = lines[1..].map(line => line.split(',').list())
    expect lines[1].ends_with(",0.000000,300.000000,,,,overlapping")
    expect rows[1..6].all(row => row[19] == "holds") and rows[6..].all(row => row[19] == "changed")
    expect lines[8].starts_with("2100.000000,2400.000000,617,584,6,27,") and rows[7][7] == "98"
    expect lines[8].ends_with(",40.5,31.8,1.44,,0.000000,300.000000,0.05,-0.2,18.9,changed")
    expect rows.sum(row => row[2].to_int() else panic("it's a count")) == 8051
  })
}

test "--table prints no rows if it's refused" with scenarios {
  with_files(() => {
    expect run_command("long.csv five.txt --box 100 --window 0,10 --table") == CommandResult {
      exit_code: 2,
      stderr: "firingmap: a table can't have 10001 rows, only 10000: lengthen the window\n",
    }

    refused = run_command("{crossing_files} --pin 0,300 --table")
    expect refused.exit_code == 2 and refused.stdout == ""
  })
}

// The rat runs east at 10 cm/s, with 100 positions from this x.
fn write_run(first_x: F64) {
  lines = List.filled_by(100, at => "{at / 10}.{at % 10},{first_x + F64(at)},52\n")
  scenarios.write_file("run.csv", "time,x,y\n{lines.join("")}")
  scenarios.write_file("two.txt", "1\n9.85\n")
}

test "--table warns of 6% of positions outside the box, and not of 5%" with scenarios {
  with_files(() => {
    write_run(6.5)
    expect run_command("run.csv two.txt --box 100 --table") == CommandResult {
      exit_code: 0,
      stdout: "{header}\n0.000000,9.900000,2,1,0,1,9.300000,4,0.11,1.00,,,,too_little_visited,,,,,,\n",
      stderr: "firingmap: 6% of positions are outside --box and --corner\n",
    }

    write_run(5.5)
    expect run_command("run.csv two.txt --box 100 --table").stderr == ""
  })
}

test "whatever the box, --table gives the viewer's warning once, or neither warns" with scenarios {
  box = each("100", "95.6", "94", "70", "100x50", "70 --round", "100 --round", "100 --corner 9,0")
  arguments = "run.csv two.txt --box {box}{each("", " --pin 0,9.9")}"
  with_files(() => {
    write_run(0.5)
    viewer = start_command(arguments, has_terminal: true)
    expect becomes_true(1s, () => screen(viewer).contains("q quit"))
    note = "{screen(viewer).lines()[0].trim_prefix("two.txt").trim()}"
    viewer.type_text("q")
    expect viewer.wait_for_exit(1s) == 0

    printed = run_command("{arguments} --table")
    expect printed.exit_code == 0 and printed.stdout.lines().size == 2
    expect printed.stderr == if note.ends_with(" places") { "" } else { "firingmap: {note}\n" }
  })
}

// Types the keys, and waits for the screen to show the text.
fn press(process: HostProcess, keys: Str, text: Str) {
  process.type_text(keys)
  expect becomes_true(1s, () => screen(process).contains(text))
}

test "s saves just what --table prints, even while raw rates are shown" with scenarios {
  with_files(() => {
    scenarios.write_file("table-1.csv", "first")
    scenarios.write_file("table-3.csv", "third")
    viewer = start_command("", has_terminal: true)
    press(viewer, "prs", "table-2.csv")
    press(viewer, "s", "table-4.csv")
    viewer.type_text("q")
    expect viewer.wait_for_exit(1s) == 0

    printed = run_command("--table --pin 0,300").stdout
    saved = [1, 2, 3, 4].map(number => scenarios.read_file("table-{number}.csv") else "")
    expect saved == ["first", printed, "third", printed]
  })
}

test "if the folder can't be written to, s says why and the viewer goes on" with scenarios {
  with_files(() => {
    scenarios.main_host().edit_disk((edit disk) => { disk.denied = ["table-1.csv"] })
    viewer = start_command("--minutes 10", has_terminal: true)
    press(viewer, "s", `Couldn't save "./table-1.csv": access is denied`)
    press(viewer, "l", "Window 0:30–5:30")
    viewer.type_text("q")
    expect viewer.wait_for_exit(1s) == 0
  })
}

test "--help covers the table" with scenarios {
  with_files(() => {
    help = run_command("--help").stdout
    expect ["--window FROM,TO", "--pin FROM,TO", "--table", "t opens", "table-1.csv"].all(
      words => help.contains(words)
    )
  })
}

fn expect_row(arguments: Str, row: Str) {
  expect run_command("{arguments} --table")
    == CommandResult { exit_code: 0, stdout: "{header}\n{row}\n" }
}

test "--round gives the share of the circle's places, in the table" with scenarios {
  (option, percent) = each(("--round", 6), ("", 4))
  with_files(
    () => expect_row(
      "{crossing_files} {option}".trim(),
      "999.000000,1026.000001,5,3,0,2,25.000000,{percent},0.12,0.58,,,,too_little_visited,,,,,,",
    )
  )
}

test "the viewer says that the arena is round, and gives its places and their share"
    with scenarios {
  with_files(() => {
    expect_to_show("{crossing_files} --round", "100 cm round, 316 places")
    expect_to_show("{crossing_files} --round", " 6% visited")
    expect_to_show("{crossing_files}x100 --place-size 4 --round", "100 cm round, 489 places")
  })
}

// The rat takes a second from each of a 20 cm circle's twelve places to the next. `shift` is added
// to every coordinate.
fn write_tour(seconds: Int, shift: F64 = 0.0) {
  xs = [7.5, 12.5, 12.5, 17.5, 17.5, 12.5, 12.5, 7.5, 7.5, 2.5, 2.5, 7.5]
  ys = [2.5, 2.5, 7.5, 7.5, 12.5, 12.5, 17.5, 17.5, 12.5, 12.5, 7.5, 7.5]
  lines = List.filled_by(10 * seconds + 1, at => {
    (from, to, share) = (at / 10, at.ceil_div(10), F64(at % 10) / 10.0)
    x = shift + xs[from] + (xs[to] - xs[from]) * share
    y = shift + ys[from] + (ys[to] - ys[from]) * share
    "{at / 10}.{at % 10},{x},{y}\n"
  })

  scenarios.write_file("tour.csv", "time,x,y\n{lines.join("")}")
  scenarios.write_file("two.txt", "2\n5\n")
}

const tour_files = "tour.csv two.txt --box 20 --place-size 5"

test "a tour of a round arena meets --min-coverage 100, wherever the corner is" with scenarios {
  (shift, corner) = each((0.0, ""), (-10.0, " --corner -10,-10"))
  with_files(() => {
    write_tour(11, shift)
    expect_row(
      "{tour_files} --round --min-coverage 100{corner}",
      "0.000000,11.000000,2,2,0,0,11.000000,100,0.18,0.45,,,,too_few_spikes,,,,,,",
    )
  })
}

// Returns each row's cells.
fn printed_rows(arguments: Str) -> List<List<Text>> {
  printed = run_command("{arguments} --table")
  expect printed.exit_code == 0
  printed.stdout.lines()[1..].map(line => line.split(',').map(cell => "{cell}"))
}

test "--min-coverage is held against the share of the arena's places" with scenarios {
  (seconds, option, percent, reason) = each(
    (8, " --round", "75", "too_few_spikes"),
    (8, "", "56", "too_little_visited"),
    (7, " --round", "66", "too_little_visited"),
  )

  with_files(() => {
    write_tour(seconds)
    expect printed_rows("{tour_files}{option}").map(row => (row[7], row[13])) == [(percent, reason)]
  })
}

test "a grid that was refused for the box's corners is found and compared with --round"
    with scenarios {
  samples = fixtures.round_walk(10 * span.minute, 1, 43.5)
  spike_times = fixtures.spikes_along(samples, 1, (point, _) => {
    0.1 + 12.0 * fixtures.bumps(point, 45.0, 10.0)
  })

  lines = samples.filter_map(sample => {
    sample.point.map(point => "{span.exact_seconds(sample.time)},{point.x},{point.y}")
  })

  with_files(() => {
    scenarios.write_file("disk.csv", "time,x,y\n{lines.join("\n")}")
    scenarios.write_file("grid.txt", spike_times.map(time => span.exact_seconds(time)).join("\n"))
    files = "disk.csv grid.txt --box 100 --pin 0,300"
    square = printed_rows(files)
    expect square.size == 2 and square[1][19] == "too_little_visited"

    // That's from 232 to 267 of the 400 places.
    expect square.all(row => row[7].to_int() is some(58..=66))

    // From the spacing on, the rows are the same.
    round = printed_rows("{files} --round")
    expect round.map(row => row[10..].join(","))
      == printed_rows("{files} --min-coverage 55").map(row => row[10..].join(","))
    expect round[1][19] == "holds"
  })
}

test "--round needs files and a box whose sides are equal" with scenarios {
  with_files(() => {
    expect_refusal("--round", "--round needs files")
    expect_refusal("--round --box 100 --table", "--round needs files")
    expect_refusal("crossing.csv five.txt --round", "files need --box")

    // The second has as many rows as columns.
    expect_refusal("{crossing_files}x80 --round", "sides are equal")
    expect_refusal("{crossing_files}x101 --round", "sides are equal")
  })
}

test "--help covers --round" with scenarios {
  with_files(() => {
    expect run_command("--help").stdout
      .lines()
      .any(line => { line.contains("--round") and line.contains("circle") })
  })
}

test "places are only smaller if both sides are under 1 m, and no size is given" with scenarios {
  (options, title) = each(
    ("--box 50", "20 × 20 places"),
    ("--box 90x60", "30 × 20 places"),
    ("--box 20x99", "8 × 40 places"),
    ("--box 76 --round", "316 places"),
    ("--box 100x50", "20 × 10 places"),
    ("--box 50x100", "10 × 20 places"),
    ("--box 50 --place-size 5", "10 × 10 places"),
    ("--box 50 --place-size 1", "50 × 50 places"),
  )

  with_files(() => expect_to_show("long.csv five.txt {options}", title))
}

test "--help gives the rule for the size of a place" with scenarios {
  with_files(() => {
    help = run_command("--help").stdout
    expect ["under 1 m", "twentieth", "2.5 cm"].all(words => help.contains(words))
  })
}
