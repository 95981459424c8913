// These tests run the real main on a simulated machine, to see what it makes of its command line.
import server/scenarios { run_command }
import ./analysis { Analysis }
import ./captions
import ./commands { expect_refusal, expect_to_show, files, printed_rows, with_files, with_no_files }
import ./fixtures { meter_box }
import ./inputs
import ./recording { Recording }

test "a recording is generated as asked" with scenarios {
  with_no_files(() => {
    expect_to_show("--cell fading --minutes 2", "A generated cell that slowly fades")
    expect_to_show("--minutes 2 --seed 5", "Window 0:00–2:00")
  })
}

fn expect_to_match(arguments: Str, plan: Plan, min_speed: F64, method: Method) {
  made = generator.generate(plan, meter_box(20))
  recorded = Recording.new(meter_box(20), made.samples, made.spike_times, min_speed)
  expected = Analysis.of(recorded, recorded.session, method)
  expect_to_show(arguments, captions.spikes(expected))
  expect_to_show(arguments, captions.pattern(expected, method))
}

test "each option reaches the generated recording and its analysis" with scenarios {
  with_no_files(() => {
    usual = Plan { cell: :turning, length: 4 * span.minute, seed: 1 }
    expect_to_match("--minutes 4", usual, 2.5, Method { smoothing: 4.0, min_coverage: 70 })
    expect_to_match(
      "--minutes 4 --cell steady --seed 3 --min-speed 12 --smoothing 6",
      Plan { ..usual, cell: :steady, seed: 3 },
      12.0,
      Method { smoothing: 6.0 },
    )
  })
}

test "a box of any size can be explored" with scenarios {
  size = each("1e-300", "0.1", "1e9", "1.7e308")
  with_no_files(
    () => expect_to_show("--minutes 1 --box {size} --place-size {size}", "1 × 1 places")
  )
}

test "a command line that makes no sense is refused" with scenarios {
  with_files(inputs.walk(), () => {
    expect_refusal("positions.csv --box 100", "expected both POSITIONS and SPIKES")
    expect_refusal(files, "files need --box")
    expect_refusal("{files} --box 100 --seed 2", "are for a generated recording")
    expect_refusal("--place-size 0.5", "into 1 to 128 places")
    expect_refusal("--box 100x0", "--box")
    expect_refusal("--corner 5", "--corner")
    expect_refusal("--smoothing=-1", "can't be negative")
    expect_refusal("--smoothing inf", "--smoothing")
    expect_refusal("--min-coverage 0", "--min-coverage")
  })
}

test "--window and --pin are on the recording's clock, and may differ in length" with scenarios {
  with_files(inputs.crossing(), () => {
    expect_to_show("{files} --box 100 --window 1005,1015", "Window 0:06–0:16")
    expect_to_show("{files} --box 100 --pin 1005,1015", "Window 0:00–0:27")
    both = "{files} --box 100 --window 1016.000001,1026.000001 --pin 999,1011"
    expect_to_show(both, "Window 0:17–0:27")
    expect_to_show(both, "Pinned 0:00–0:12")
  })
}

test "a window that's outside the session or too short is refused" with scenarios {
  option = each("--window", "--pin")
  periods = [
    "0,300", "1005,1014", "1015,1005", "1005,1005", "1005,1014.999999", "998.999999,1010",
    "1010,1026.000002", "-5,1010", "1000,1e300",
  ]
  with_files(
    inputs.crossing(),
    () => for period in periods {
      expect_refusal(
        "{files} --box 100 {option} {period}",
        "{option} has to lie inside the session, from 999.000000 to 1026.000001 s",
      )
    },
  )
}

test "a window may be under ten seconds only if it's the whole session" with scenarios {
  with_files(inputs.walk(), () => {
    expect_to_show("{files} --box 100 --window 100,102 --pin 100,102", "Pinned 0:00–0:02")
    expect_refusal("{files} --box 100 --window 100,101.9", "100.000000 to 102.000000")
  })
}

test "a window is rounded to microseconds before its length is judged" with scenarios {
  with_no_files(() => {
    rows = printed_rows("--minutes 1 --window 5.0000004,15.0000004")
    expect rows.size == 7 and rows[1]["start_s"] == "5.000000" and rows[1]["end_s"] == "15.000000"
    expect_refusal("--minutes 1 --table --window 5.0000006,15.0000004", "last at least 10 s")
  })
}

test "a window has to be two numbers" with scenarios {
  period = each("5", "0,", "0,10,20", "0:00,5:00", "nan,10")
  with_no_files(() => expect_refusal("--window {period}", "two times in seconds"))
}

test "places are only smaller if both sides are under 1 m, and no size is given" with scenarios {
  (options, title) = each(
    ("--box 50", "20 × 20 places"),
    ("--box 90x60", "30 × 20 places"),
    ("--box 20x99", "8 × 40 places"),
    ("--box 76 --round", "316 places"),
    ("--box 100x50", "20 × 10 places"),
    ("--box 50x100", "10 × 20 places"),
    ("--box 50 --place-size 5", "10 × 10 places"),
    ("--box 50 --place-size 1", "50 × 50 places"),
  )

  with_files(inputs.long_session(), () => expect_to_show("{files} {options}", title))
}

test "--help covers the table" with scenarios {
  with_no_files(() => {
    help = run_command("--help").stdout
    expect ["--window FROM,TO", "--pin FROM,TO", "--table", "t opens", "table-1.csv"].all(
      words => help.contains(words)
    )
  })
}

test "--help covers --round" with scenarios {
  with_no_files(() => {
    expect run_command("--help").stdout
      .lines()
      .any(line => { line.contains("--round") and line.contains("circle") })
  })
}

test "--help gives the rule for the size of a place" with scenarios {
  with_no_files(() => {
    help = run_command("--help").stdout
    expect ["under 1 m", "twentieth", "2.5 cm"].all(words => help.contains(words))
  })
}
