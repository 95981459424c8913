// Compares the windows of many cells, and counts the results.
import ./analysis { Analysis, Method }
import ./comparison { Verdict, compare }
import ./fixtures { five_minute_windows }
import ./recording { Recording }
import ./span { minute }

// How many comparisons there were, and how many of them said each thing.
pub data Results {
  total: Int,
  holds: Int,
  holds_but_for_an_axis: Int,
  changed: Int,
  changed_or_shifted: Int,
  gone: Int,
  come_or_gone: Int,
  found_in_one: Int,
}

// Makes and compares a cell for each of `count` seeds, from `first_seed` up.
pub fn sweep(count: Int, first_seed: Int = 0, compare_cell: fn(Int) -> List<Verdict>) -> Results {
  var all = List<Verdict>()
  for seed in first_seed..first_seed + count { all.append(compare_cell(seed)) }
  expect all.size >= count  // Any limit on a share would be met by no comparisons at all.

  Results {
    total: all.size,
    holds: all.count(said => said is :holds(_)),
    holds_but_for_an_axis: all.count(said => holds_but_for_an_axis(said)),
    changed: all.count(said => said is :changed(_)),
    changed_or_shifted: all.count(said => said is :changed(_) | :out_of_line(_)),
    gone: all.count(said => said is :only_pinned_has_grid),
    come_or_gone: all.count(said => said is :only_pinned_has_grid | :only_current_has_grid),
    found_in_one: all.count(said => said is :found_in_one),
  }
}

// Compares each two of the session's five-minute windows.
pub fn compare_pairs(recorded: Recording) -> List<Verdict> {
  windows = five_minute_windows(recorded)
  var verdicts = List<Verdict>()
  for at, current in windows {
    for pinned in windows[..at] { verdicts.push(compare(pinned, current).verdict) }
  }

  verdicts
}

// Pins the session's first `pin` minutes, and compares the rest with it in rows of `row` minutes.
pub fn compare_rows(recorded: Recording, pin: Int, row: Int) -> List<Verdict> {
  pinned = Analysis.of(recorded, recorded.session.window_at(0, pin * minute), Method {})
  List.filled_by((recorded.session.length() / minute - pin) / row, at => {
    window = recorded.session.window_at((pin + at * row) * minute, row * minute)
    compare(pinned, Analysis.of(recorded, window, Method {})).verdict
  })
}

// Chance alone can put one of a weak grid's axes past its limit.
fn holds_but_for_an_axis(verdict: Verdict) -> Bool {
  verdict is :holds(_)
    or (verdict is :too_noisy(change)
      and change.axis_past_limit is not none
      and change.stretch.abs() <= 8.0
      and change.turn.abs() <= 5.0)
}
