// These tests run the real main on a simulated machine, to see what it makes of its command line.
import server/scenarios { CommandResult, run_command, start_command }
import ./analysis { Analysis }
import ./captions
import ./commands {
  expect_refusal, expect_row, expect_to_show, files, header, press, printed_rows, quit, screen,
  wait_for, with_files, with_no_files,
}
import ./fixtures { meter_box }
import ./inputs { Files }
import ./recording { Recording }

test "a recording is read from its files" with scenarios {
  with_files(inputs.walk(), () => {
    real = "{files} --box 100x50 --corner -50,-25"
    expect_to_show(real, "0:00–0:02 · 6 spikes: 3 mapped, 2 still, 1 lost tracking")
    expect_to_show("{real} --min-speed 0", "6 spikes: 5 mapped, 0 still, 1 lost tracking")
    expect_to_show("{real} --place-size 10", "100 × 50 cm, 10 × 5 places")
    expect_to_show("{real} --min-coverage 90", "1% visited · no spacing: that needs 90%")
  })
}

test "a box in the wrong place is pointed out" with scenarios {
  with_files(
    inputs.walk(),
    () => expect_to_show("{files} --box 100", "50% of positions are outside"),
  )
}

test "a box is pointed out when one position in 18 is outside it" with scenarios {
  with_files(inputs.stray(), () => expect_to_show("{files} --box 100", "of positions are outside"))
}

test "a recording is generated as asked" with scenarios {
  with_no_files(() => {
    expect_to_show("--cell fading --minutes 2", "A generated cell that slowly fades")
    expect_to_show("--minutes 2 --seed 5", "Window 0:00–2:00")
  })
}

fn expect_to_match(arguments: Str, plan: Plan, min_speed: F64, method: Method) {
  made = generator.generate(plan, meter_box(20))
  recorded = Recording.new(meter_box(20), made.samples, made.spike_times, min_speed)
  expected = Analysis.of(recorded, recorded.session, method)
  expect_to_show(arguments, captions.spikes(expected))
  expect_to_show(arguments, captions.pattern(expected, method))
}

test "each option reaches the generated recording and its analysis" with scenarios {
  with_no_files(() => {
    usual = Plan { cell: :turning, length: 4 * span.minute, seed: 1 }
    expect_to_match("--minutes 4", usual, 2.5, Method { smoothing: 4.0, min_coverage: 70 })
    expect_to_match(
      "--minutes 4 --cell steady --seed 3 --min-speed 12 --smoothing 6",
      Plan { ..usual, cell: :steady, seed: 3 },
      12.0,
      Method { smoothing: 6.0 },
    )
  })
}

test "a box of any size can be explored" with scenarios {
  size = each("1e-300", "0.1", "1e9", "1.7e308")
  with_no_files(
    () => expect_to_show("--minutes 1 --box {size} --place-size {size}", "1 × 1 places")
  )
}

test "a file that can't be used is named" with scenarios {
  with_files(Files { ..inputs.walk(), spikes: "100.1\nsoon\n" }, () => {
    expect run_command("{files} --box 100") == CommandResult {
      exit_code: 1,
      stderr: "firingmap: spikes.txt: line 2: expected a time in seconds\n",
    }

    expect run_command("gone.csv spikes.txt --box 100")
      == CommandResult { exit_code: 1, stderr: "firingmap: \"gone.csv\": no such file or folder\n" }
  })
}

test "a command line that makes no sense is refused" with scenarios {
  with_files(inputs.walk(), () => {
    expect_refusal("positions.csv --box 100", "expected both POSITIONS and SPIKES")
    expect_refusal("{files}", "files need --box")
    expect_refusal("{files} --box 100 --seed 2", "are for a generated recording")
    expect_refusal("--place-size 0.5", "into 1 to 128 places")
    expect_refusal("--box 100x0", "--box")
    expect_refusal("--corner 5", "--corner")
    expect_refusal("--smoothing=-1", "can't be negative")
    expect_refusal("--smoothing inf", "--smoothing")
    expect_refusal("--min-coverage 0", "--min-coverage")
  })
}

test "--window and --pin are on the recording's clock, and may differ in length" with scenarios {
  with_files(inputs.crossing(), () => {
    expect_to_show("{files} --box 100 --window 1005,1015", "Window 0:06–0:16")
    expect_to_show("{files} --box 100 --pin 1005,1015", "Window 0:00–0:27")
    both = "{files} --box 100 --window 1016.000001,1026.000001 --pin 999,1011"
    expect_to_show(both, "Window 0:17–0:27")
    expect_to_show(both, "Pinned 0:00–0:12")
  })
}

test "a window that's outside the session or too short is refused" with scenarios {
  option = each("--window", "--pin")
  periods = [
    "0,300", "1005,1014", "1015,1005", "1005,1005", "1005,1014.999999", "998.999999,1010",
    "1010,1026.000002", "-5,1010", "1000,1e300",
  ]
  with_files(
    inputs.crossing(),
    () => for period in periods {
      expect_refusal(
        "{files} --box 100 {option} {period}",
        "{option} has to lie inside the session, from 999.000000 to 1026.000001 s",
      )
    },
  )
}

test "a window may be under ten seconds only if it's the whole session" with scenarios {
  with_files(inputs.walk(), () => {
    expect_to_show("{files} --box 100 --window 100,102 --pin 100,102", "Pinned 0:00–0:02")
    expect_refusal("{files} --box 100 --window 100,101.9", "100.000000 to 102.000000")
  })
}

test "a window has to be two numbers" with scenarios {
  period = each("5", "0,", "0,10,20", "0:00,5:00", "nan,10")
  with_no_files(() => expect_refusal("--window {period}", "two times in seconds"))
}

test "--table prints every spike and moment, even those after the last position" with scenarios {
  rows = """
    999.000000,1005.000000,3,2,0,1,5.000000,1,0.40,0.58,,,,too_little_visited,,,,,,
    1005.000000,1015.000000,1,1,0,0,10.000000,2,0.10,1.00,,,,too_little_visited,,,,,,
    1015.000000,1025.000000,0,0,0,0,10.000000,2,0.00,0.00,,,,too_little_visited,,,,,,
    1025.000000,1026.000001,1,0,0,1,0.000000,0,,,,,,too_little_visited,,,,,,
    """
  with_files(inputs.crossing(), () => {
    expect run_command("{files} --box 100 --table --window 1005,1015")
      == CommandResult { exit_code: 0, stdout: "{header}\n{rows}\n" }
    expect scenarios.read_file("table-1.csv") is none
  })
}

test "--table shows where the default hour's grid turns" with scenarios {
  with_no_files(() => {
    printed = run_command("--table --pin 0,300")
    (lines, rows) = (printed.stdout.lines(), printed_rows("--pin 0,300"))
    expect rows.size == 12
    expect lines[1].ends_with(",0.000000,300.000000,,,,overlapping")
    expect rows[1..6].all(row => row["result"] == "holds")
      and rows[6..].all(row => row["result"] == "changed")
    expect lines[8].starts_with("2100.000000,2400.000000,617,584,6,27,")
      and rows[7]["visited_percent"] == "98"
    expect lines[8].ends_with(",40.5,31.8,1.44,,0.000000,300.000000,0.05,-0.2,18.9,changed")
    expect rows.sum(row => row["spikes"].to_int() else panic("it's a count")) == 8051
  })
}

test "--table prints no rows if it's refused" with scenarios {
  with_files(inputs.long_session(), () => {
    expect run_command("{files} --box 100 --window 0,10 --table") == CommandResult {
      exit_code: 2,
      stderr: "firingmap: a table can't have 10001 rows, only 10000: lengthen the window\n",
    }
  })
}

test "--table prints no rows if the pin is refused" with scenarios {
  with_files(inputs.crossing(), () => {
    refused = run_command("{files} --box 100 --pin 0,300 --table")
    expect refused.exit_code == 2 and refused.stdout == ""
  })
}

test "--table warns of 6% of positions outside the box" with scenarios {
  with_files(inputs.eastward_run(6.5), () => {
    expect run_command("{files} --box 100 --table") == CommandResult {
      exit_code: 0,
      stdout: "{header}\n0.000000,9.900000,2,1,0,1,9.300000,4,0.11,1.00,,,,too_little_visited,,,,,,\n",
      stderr: "firingmap: 6% of positions are outside --box and --corner\n",
    }
  })
}

test "--table doesn't warn of 5% of positions outside the box" with scenarios {
  with_files(inputs.eastward_run(5.5), () => {
    expect run_command("{files} --box 100 --table").stderr == ""
  })
}

test "whatever the box, --table gives the viewer's warning once, or neither warns" with scenarios {
  box = each("100", "95.6", "94", "70", "100x50", "70 --round", "100 --round", "100 --corner 9,0")
  arguments = "{files} --box {box}{each("", " --pin 0,9.9")}"
  with_files(inputs.eastward_run(0.5), () => {
    viewer = start_command(arguments, has_terminal: true)
    wait_for(viewer, "q quit")
    note = "{screen(viewer).lines()[0].trim_prefix("spikes.txt").trim()}"
    quit(viewer)

    printed = run_command("{arguments} --table")
    expect printed.exit_code == 0 and printed.stdout.lines().size == 2
    expect printed.stderr == if note.ends_with(" places") { "" } else { "firingmap: {note}\n" }
  })
}

test "s saves just what --table prints, even while raw rates are shown" with scenarios {
  with_no_files(() => {
    scenarios.write_file("table-1.csv", "first")
    scenarios.write_file("table-3.csv", "third")
    viewer = start_command("", has_terminal: true)
    press(viewer, "prs", "table-2.csv")
    press(viewer, "s", "table-4.csv")
    quit(viewer)

    printed = run_command("--table --pin 0,300").stdout
    saved = [1, 2, 3, 4].map(number => scenarios.read_file("table-{number}.csv") else "")
    expect saved == ["first", printed, "third", printed]
  })
}

test "if the folder can't be written to, s says why and the viewer goes on" with scenarios {
  with_no_files(() => {
    scenarios.main_host().edit_disk((edit disk) => { disk.denied = ["table-1.csv"] })
    viewer = start_command("--minutes 10", has_terminal: true)
    press(viewer, "s", `Couldn't save "./table-1.csv": access is denied`)
    press(viewer, "l", "Window 0:30–5:30")
    quit(viewer)
  })
}

test "--help covers the table" with scenarios {
  with_no_files(() => {
    help = run_command("--help").stdout
    expect ["--window FROM,TO", "--pin FROM,TO", "--table", "t opens", "table-1.csv"].all(
      words => help.contains(words)
    )
  })
}

test "--round gives the share of the circle's places, in the table" with scenarios {
  (option, percent) = each(("--round", 6), ("", 4))
  with_files(
    inputs.crossing(),
    () => expect_row(
      "{files} --box 100 {option}".trim(),
      "999.000000,1026.000001,5,3,0,2,25.000000,{percent},0.12,0.58,,,,too_little_visited,,,,,,",
    ),
  )
}

test "the viewer says that the arena is round, and gives its places and their share"
    with scenarios {
  with_files(inputs.crossing(), () => {
    expect_to_show("{files} --box 100 --round", "100 cm round, 316 places")
    expect_to_show("{files} --box 100 --round", " 6% visited")
    expect_to_show("{files} --box 100x100 --place-size 4 --round", "100 cm round, 489 places")
  })
}

const tour_files = "{files} --box 20 --place-size 5"

test "a tour of a round arena meets --min-coverage 100, wherever the corner is" with scenarios {
  (shift, corner) = each((0.0, ""), (-10.0, " --corner -10,-10"))
  with_files(inputs.round_tour(11, shift), () => {
    expect_row(
      "{tour_files} --round --min-coverage 100{corner}",
      "0.000000,11.000000,2,2,0,0,11.000000,100,0.18,0.45,,,,too_few_spikes,,,,,,",
    )
  })
}

test "--min-coverage is held against the share of the arena's places" with scenarios {
  (seconds, option, percent, reason) = each(
    (8, " --round", "75", "too_few_spikes"),
    (8, "", "56", "too_little_visited"),
    (7, " --round", "66", "too_little_visited"),
  )

  with_files(inputs.round_tour(seconds), () => {
    expect printed_rows("{tour_files}{option}")
        .map(row => (row["visited_percent"], row["no_spacing"]))
      == [(percent, reason)]
  })
}

// Returns the row's cells from the spacing on.
fn findings(row: Map<Text, Text>) -> List<Text> {
  first = row.keys().find("spacing_cm") else panic("it's one of the columns")
  row.values()[first..]
}

test "a grid that was refused for the box's corners is found and compared with --round"
    with scenarios {
  with_files(inputs.grid_in_circle(), () => {
    arguments = "{files} --box 100 --pin 0,300"
    square = printed_rows(arguments)
    expect square.size == 2 and square[1]["result"] == "too_little_visited"

    // That's from 232 to 267 of the 400 places.
    expect square.all(row => row["visited_percent"].to_int() is some(58..=66))

    round = printed_rows("{arguments} --round")
    expect round.map(row => findings(row))
      == printed_rows("{arguments} --min-coverage 55").map(row => findings(row))
    expect round[1]["result"] == "holds"
  })
}

test "--round needs files and a box whose sides are equal" with scenarios {
  with_files(inputs.crossing(), () => {
    expect_refusal("--round", "--round needs files")
    expect_refusal("--round --box 100 --table", "--round needs files")
    expect_refusal("{files} --round", "files need --box")

    // The second has as many rows as columns.
    expect_refusal("{files} --box 100x80 --round", "sides are equal")
    expect_refusal("{files} --box 100x101 --round", "sides are equal")
  })
}

test "--help covers --round" with scenarios {
  with_no_files(() => {
    expect run_command("--help").stdout
      .lines()
      .any(line => { line.contains("--round") and line.contains("circle") })
  })
}

test "places are only smaller if both sides are under 1 m, and no size is given" with scenarios {
  (options, title) = each(
    ("--box 50", "20 × 20 places"),
    ("--box 90x60", "30 × 20 places"),
    ("--box 20x99", "8 × 40 places"),
    ("--box 76 --round", "316 places"),
    ("--box 100x50", "20 × 10 places"),
    ("--box 50x100", "10 × 20 places"),
    ("--box 50 --place-size 5", "10 × 10 places"),
    ("--box 50 --place-size 1", "50 × 50 places"),
  )

  with_files(inputs.long_session(), () => expect_to_show("{files} {options}", title))
}

test "--help gives the rule for the size of a place" with scenarios {
  with_no_files(() => {
    help = run_command("--help").stdout
    expect ["under 1 m", "twentieth", "2.5 cm"].all(words => help.contains(words))
  })
}
