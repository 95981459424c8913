// Says whether the pattern in the pinned window holds in another.
import ./analysis { Analysis }
import ./chance { Grid }
import ./change { Change, is_change, is_same_shape, keeps_axes, min_likeness }
import ./correlation
import ./lattice { Lattice }
import ./span { Span }
import ./tally { Tally }

pub type Verdict =
  // Windows that share spikes would match whatever the cell did.
  | overlapping
  | too_little_visited
  // No grid was found, but in at least one window there were too few spikes to look for it.
  | too_few_spikes
  | holds(Change)
  // The spacing and the orientation are the same, but the maps don't line up.
  | out_of_line(Change)
  | changed(Change)
  // The pattern doesn't seem to hold, but with so few bursts a steady cell could differ as much.
  | too_noisy(Change)
  | only_pinned_has_grid
  | only_current_has_grid
  // Only one window's grid was found, but the other is so short, or the maps are so alike, that its
  // grid may have been missed.
  | found_in_one
  | neither_has_grid

// `likeness` is the correlation of the two rate maps, over the places that both windows visited.
pub data Comparison { verdict: Verdict, likeness: F64? = none }

pub spec fn are_apart(a: Span, b: Span) -> Bool { a.end <= b.start or b.end <= a.start }

// The change that's given is the one between the two grids. The pattern holds just when that's
// within 8% and 5°, each axis is within 10%, and the maps correlate by 0.5. No other verdict says
// the opposite of its own numbers.
spec fn is_fair(verdict: Verdict, before: Lattice, after: Lattice, likeness: F64?) -> Bool {
  (:holds(change) | :out_of_line(change) | :changed(change) | :too_noisy(change)) =
    verdict else return false
  is_change(change, before, after)
    and (verdict is :holds(_)) == (is_same_shape(change) and likeness is some(r) and r >= 0.5)
    and (if verdict is :out_of_line(_) { is_same_shape(change) })
    and (if verdict is :changed(_) { not is_same_shape(change) })
}

// Says that at the first window's mean rate, the second would have had 100 mapped spikes.
spec fn has_time_for_spikes(first: Tally, second: Tally) -> Bool {
  first.spikes.by_place.sum() * second.time.by_place.sum() >= 100 * first.time.by_place.sum()
}

pub fn compare(pinned: Analysis, current: Analysis) -> Comparison {
  // A change in spacing is only given if both windows have a spacing, and they share no time.
  claim (result.verdict is :holds(_) | :out_of_line(_) | :changed(_) | :too_noisy(_))
    == (pinned.estimate is :grid(_)
      and current.estimate is :grid(_)
      and are_apart(pinned.window, current.window))
  claim if are_apart(pinned.window, current.window)
      and pinned.estimate is :grid(before)
      and current.estimate is :grid(after) {
    is_fair(result.verdict, before.measured, after.measured, result.likeness)
  }

  // Nobody is told that the pattern holds when the spacing along one axis has changed by over 10%.
  claim if result.verdict is :holds(_) {
    pinned.estimate is :grid(before)
      and current.estimate is :grid(after)
      and keeps_axes(before.measured, after.measured)
  }

  // The match is that of the two smoothed maps, if they can be compared at all.
  claim if are_apart(pinned.window, current.window)
      and pinned.estimate is not :too_little_visited
      and current.estimate is not :too_little_visited {
    identical(result.likeness, correlation.between(pinned.smoothed_rates, current.smoothed_rates))
  } else {
    result.likeness is none
  }

  // Each reason for having no answer is given only when it's the true one.
  claim (result.verdict is :overlapping) == not are_apart(pinned.window, current.window)
  claim (result.verdict is :too_little_visited)
    == (are_apart(pinned.window, current.window)
      and (pinned.estimate is :too_little_visited or current.estimate is :too_little_visited))
  claim if result.verdict is :too_few_spikes {
    (pinned.estimate is :too_few_spikes or current.estimate is :too_few_spikes)
      and pinned.estimate is not :grid(_)
      and current.estimate is not :grid(_)
  }

  claim if result.verdict is :only_pinned_has_grid {
    pinned.estimate is :grid(_) and current.estimate is :no_grid | :too_few_spikes
  }

  claim if result.verdict is :only_current_has_grid {
    pinned.estimate is :no_grid | :too_few_spikes and current.estimate is :grid(_)
  }

  // Nobody is told that a grid has come or gone while the two maps match.
  claim if result.likeness is some(r) and r >= 0.5 {
    result.verdict is not :only_pinned_has_grid | :only_current_has_grid
  }

  // Nor because a window was too short to have the spikes that a grid needs.
  claim if result.verdict is :only_pinned_has_grid and current.estimate is :too_few_spikes {
    has_time_for_spikes(pinned.counted, current.counted)
  }

  claim if result.verdict is :only_current_has_grid and pinned.estimate is :too_few_spikes {
    has_time_for_spikes(current.counted, pinned.counted)
  }

  claim if result.verdict is :found_in_one {
    (pinned.estimate is :grid(_)) != (current.estimate is :grid(_))
  }

  claim if result.verdict is :neither_has_grid {
    pinned.estimate is :no_grid and current.estimate is :no_grid
  }

  if pinned.window.overlap(current.window) > 0 { return Comparison { verdict: :overlapping } }
  if pinned.estimate is :too_little_visited or current.estimate is :too_little_visited {
    return Comparison { verdict: :too_little_visited }
  }

  likeness = correlation.between(pinned.smoothed_rates, current.smoothed_rates)
  verdict: Verdict = match (pinned.estimate, current.estimate) {
    (:grid(before), :grid(after)) => judge(before, after, likeness)
    (:grid(found), _) => judge_lone(found, pinned, current, likeness, :only_pinned_has_grid)
    (_, :grid(found)) => judge_lone(found, current, pinned, likeness, :only_current_has_grid)
    (:no_grid, :no_grid) => :neither_has_grid
    else => :too_few_spikes
  }

  Comparison { verdict, likeness }
}

fn judge(before: Grid, after: Grid, likeness: F64?) -> Verdict {
  claim is_fair(result, before.measured, after.measured, likeness)

  change = Change.between(before.measured, after.measured)
  if change.keeps_shape() and likeness is some(r) and r >= min_likeness { return :holds(change) }
  if chance.could_explain(change, likeness, before, after) { return :too_noisy(change) }
  if change.keeps_shape() { :out_of_line(change) } else { :changed(change) }
}

// Only one window's grid was found. `if_absent` is the verdict if the other really has none.
fn judge_lone(
  grid: Grid,
  found_in: Analysis,
  other: Analysis,
  likeness: F64?,
  if_absent: Verdict,
) -> Verdict {
  is_in_doubt = chance.could_hide(grid, found_in.counted, other.counted, likeness)
  if is_in_doubt { :found_in_one } else { if_absent }
}
