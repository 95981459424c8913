import ./change { Change }
import ./comparison { Comparison }
import ./fixtures { grid_of }

const pin = Span { start: -20_000_000, end: -1 }

fn row_with(estimate: Estimate, compared: Comparison?) -> Row {
  Row {
    window: Span { start: -1, end: 1_800_000_000_000_001 },
    mapped: 12_000,
    still: 300,
    lost: 45,
    moving_time: 2_500_000_000,
    percent_visited: 99,
    mean_rate: 4.8,
    peak_rate: 1234.567,
    estimate,
    compared,
  }
}

fn line_of(row: Row) -> Text { text(SessionTable { rows: [row], pinned: pin }).lines()[1] }

test "each number is in its own column, rounded as on the screen and with nothing added" {
  found = grid_of(41.26, 59.97, gridness: 1.234)
  compared = Comparison { verdict: :holds(Change { stretch: 1.26, turn: -0.01 }), likeness: 0.876 }
  expect line_of(row_with(:grid(found), compared))
    == "-0.000001,1800000000.000001,12345,12000,300,45,2500.000000,99,4.80,1234.57,"
      + "41.3,0.0,1.23,,-20.000000,-0.000001,0.88,1.3,0.0,holds"
}

test "the stretch is the mean's, even where only an axis has changed" {
  verdict = Verdict.changed(Change { stretch: 6.0, turn: 2.0, axis_past_limit: 14.0 })
  expect line_of(row_with(:no_grid, Comparison { verdict })).ends_with(",6.0,2.0,changed")
}

test "a row with no spacing says why" {
  expect line_of(row_with(:too_little_visited, none)).contains("57,,,,too_little_visited,-20")
  expect line_of(row_with(:too_few_spikes, none)).contains("57,,,,too_few_spikes,-20")
  expect line_of(row_with(:no_grid, none)).contains("57,,,,no_grid,-20")
}

test "each result has its own word, and a change just where the Result line gives one" {
  change = Change { stretch: -9.0, turn: 2.0 }
  endings: List<(Verdict, Text)> = [
    (:holds(change), "-9.0,2.0,holds"),
    (:changed(change), "-9.0,2.0,changed"),
    (:out_of_line(change), "-9.0,2.0,out_of_line"),
    (:too_noisy(change), "-9.0,2.0,too_noisy"),
    (:only_pinned_has_grid, ",,only_pinned_has_grid"),
    (:only_current_has_grid, ",,only_row_has_grid"),
    (:found_in_one, ",,found_in_one"),
    (:neither_has_grid, ",,neither_has_grid"),
    (:too_few_spikes, ",,too_few_spikes"),
    (:too_little_visited, ",,too_little_visited"),
    (:overlapping, ",,overlapping"),
  ]
  for (verdict, ending) in endings {
    expect line_of(row_with(:no_grid, Comparison { verdict })).ends_with("-0.000001,,{ending}")
  }
}
