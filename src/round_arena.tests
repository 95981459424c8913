// These tests run the real main on a simulated machine, with --round.
import server/scenarios
import ./commands { expect_refusal, expect_row, expect_to_show, files, printed_rows, with_files }
import ./inputs

test "--round needs files and a box whose sides are equal" with scenarios {
  with_files(inputs.crossing(), () => {
    expect_refusal("--round", "--round needs files")
    expect_refusal("--round --box 100 --table", "--round needs files")
    expect_refusal("{files} --round", "files need --box")

    // The second has as many rows as columns.
    expect_refusal("{files} --box 100x80 --round", "sides are equal")
    expect_refusal("{files} --box 100x101 --round", "sides are equal")
  })
}

test "--round gives the share of the circle's places, in the table" with scenarios {
  (option, percent) = each(("--round", 6), ("", 4))
  with_files(
    inputs.crossing(),
    () => expect_row(
      "{files} --box 100 {option}".trim(),
      "999.000000,1026.000001,5,3,0,2,25.000000,{percent},0.12,0.58,,,,too_little_visited,,,,,,",
    ),
  )
}

test "the viewer says that the arena is round, and gives its places and their share"
    with scenarios {
  with_files(inputs.crossing(), () => {
    expect_to_show("{files} --box 100 --round", "100 cm round, 316 places")
    expect_to_show("{files} --box 100 --round", " 6% visited")
    expect_to_show("{files} --box 100x100 --place-size 4 --round", "100 cm round, 489 places")
  })
}

const tour_files = "{files} --box 20 --place-size 5"

test "a tour of a round arena meets --min-coverage 100, wherever the corner is" with scenarios {
  (shift, corner) = each((0.0, ""), (-10.0, " --corner -10,-10"))
  with_files(inputs.round_tour(11, shift), () => {
    expect_row(
      "{tour_files} --round --min-coverage 100{corner}",
      "0.000000,11.000000,2,2,0,0,11.000000,100,0.18,0.45,,,,too_few_spikes,,,,,,",
    )
  })
}

test "--min-coverage is held against the share of the arena's places" with scenarios {
  (seconds, option, percent, reason) = each(
    (8, " --round", "75", "too_few_spikes"),
    (8, "", "56", "too_little_visited"),
    (7, " --round", "66", "too_little_visited"),
  )

  with_files(inputs.round_tour(seconds), () => {
    expect printed_rows("{tour_files}{option}")
        .map(row => (row["visited_percent"], row["no_spacing"]))
      == [(percent, reason)]
  })
}

// Returns the row's cells from the spacing on.
fn findings(row: Map<Text, Text>) -> List<Text> {
  first = row.keys().find("spacing_cm") else panic("it's one of the columns")
  row.values()[first..]
}

test "a grid that was refused for the box's corners is found and compared with --round"
    with scenarios {
  with_files(inputs.grid_in_circle(), () => {
    arguments = "{files} --box 100 --pin 0,300"
    square = printed_rows(arguments)
    expect square.size == 2 and square[1]["result"] == "too_little_visited"

    // That's from 232 to 267 of the 400 places.
    expect square.all(row => row["visited_percent"].to_int() is some(58..=66))

    round = printed_rows("{arguments} --round")
    expect round.map(row => findings(row))
      == printed_rows("{arguments} --min-coverage 55").map(row => findings(row))
    expect round[1]["result"] == "holds"
  })
}
