// Says whether the pattern in the pinned window holds in another.
import ./analysis { Analysis, Estimate }
import ./change {
  Change, is_change, is_same_shape, keeps_axes, max_stretch, max_turn, min_likeness,
}
import ./correlation
import ./lattice { Lattice }
import ./span { Span }
import ./tally { Tally }

pub type Verdict =
  // Windows that share spikes would match whatever the cell did.
  | overlapping
  | too_little_visited
  // No grid was found, but in at least one window there were too few spikes to look for it.
  | too_few_spikes
  | holds(Change)
  // The spacing and the orientation are the same, but the maps don't line up.
  | out_of_line(Change)
  | changed(Change)
  // The pattern doesn't seem to hold, but with so few bursts a steady cell could differ as much.
  | too_noisy(Change)
  | only_pinned_has_grid
  | only_current_has_grid
  // Only one window's grid was found, but the other is so short, or the maps are so alike, that its
  // grid may have been missed.
  | found_in_one
  | neither_has_grid

// `likeness` is the correlation of the two rate maps, over the places that both windows visited.
pub data Comparison { verdict: Verdict, likeness: F64? = none }

// A grid that gives less of a map's variance than this is missed more often than not.
const min_clarity = 0.35

pub spec fn are_apart(a: Span, b: Span) -> Bool { a.end <= b.start or b.end <= a.start }

// The change that's given is the one between the two grids. The pattern holds just when that's
// within 8% and 5°, each axis is within 10%, and the maps correlate by 0.5. No other verdict says
// the opposite of its own numbers.
spec fn is_fair(verdict: Verdict, before: Lattice, after: Lattice, likeness: F64?) -> Bool {
  (:holds(change) | :out_of_line(change) | :changed(change) | :too_noisy(change)) =
    verdict else return false
  is_change(change, before, after)
    and (verdict is :holds(_)) == (is_same_shape(change) and likeness is some(r) and r >= 0.5)
    and (if verdict is :out_of_line(_) { is_same_shape(change) })
    and (if verdict is :changed(_) { not is_same_shape(change) })
}

// Says that at the first window's mean rate, the second would have had 100 mapped spikes.
spec fn has_time_for_spikes(first: Tally, second: Tally) -> Bool {
  first.spikes.by_place.sum() * second.time.by_place.sum() >= 100 * first.time.by_place.sum()
}

pub fn compare(pinned: Analysis, current: Analysis) -> Comparison {
  // A change in spacing is only given if both windows have a spacing, and they share no time.
  claim (result.verdict is :holds(_) | :out_of_line(_) | :changed(_) | :too_noisy(_))
    == (pinned.estimate is :grid(_)
      and current.estimate is :grid(_)
      and are_apart(pinned.window, current.window))
  claim if are_apart(pinned.window, current.window)
      and pinned.estimate is :grid(before)
      and current.estimate is :grid(after) {
    is_fair(result.verdict, before, after, result.likeness)
  }

  // Nobody is told that the pattern holds when the spacing along one axis has changed by over 10%.
  claim if result.verdict is :holds(_) {
    pinned.estimate is :grid(before)
      and current.estimate is :grid(after)
      and keeps_axes(before, after)
  }

  // The match is that of the two smoothed maps, if they can be compared at all.
  claim if are_apart(pinned.window, current.window)
      and pinned.estimate is not :too_little_visited
      and current.estimate is not :too_little_visited {
    identical(result.likeness, correlation.between(pinned.smoothed_rates, current.smoothed_rates))
  } else {
    result.likeness is none
  }

  // Each reason for having no answer is given only when it's the true one.
  claim (result.verdict is :overlapping) == not are_apart(pinned.window, current.window)
  claim (result.verdict is :too_little_visited)
    == (are_apart(pinned.window, current.window)
      and (pinned.estimate is :too_little_visited or current.estimate is :too_little_visited))
  claim if result.verdict is :too_few_spikes {
    (pinned.estimate is :too_few_spikes or current.estimate is :too_few_spikes)
      and pinned.estimate is not :grid(_)
      and current.estimate is not :grid(_)
  }

  claim if result.verdict is :only_pinned_has_grid {
    pinned.estimate is :grid(_) and current.estimate is :no_grid | :too_few_spikes
  }

  claim if result.verdict is :only_current_has_grid {
    pinned.estimate is :no_grid | :too_few_spikes and current.estimate is :grid(_)
  }

  // Nobody is told that a grid has come or gone while the two maps match.
  claim if result.likeness is some(r) and r >= 0.5 {
    result.verdict is not :only_pinned_has_grid | :only_current_has_grid
  }

  // Nor because a window was too short to have the spikes that a grid needs.
  claim if result.verdict is :only_pinned_has_grid and current.estimate is :too_few_spikes {
    has_time_for_spikes(pinned.counted, current.counted)
  }

  claim if result.verdict is :only_current_has_grid and pinned.estimate is :too_few_spikes {
    has_time_for_spikes(current.counted, pinned.counted)
  }

  claim if result.verdict is :found_in_one {
    (pinned.estimate is :grid(_)) != (current.estimate is :grid(_))
  }

  claim if result.verdict is :neither_has_grid {
    pinned.estimate is :no_grid and current.estimate is :no_grid
  }

  if pinned.window.overlap(current.window) > 0 { return Comparison { verdict: :overlapping } }
  if pinned.estimate is :too_little_visited or current.estimate is :too_little_visited {
    return Comparison { verdict: :too_little_visited }
  }

  likeness = correlation.between(pinned.smoothed_rates, current.smoothed_rates)
  time_ratio = F64(current.counted.time.mapped()) / F64(pinned.counted.time.mapped())
  verdict: Verdict = match (pinned.estimate, current.estimate) {
    (:grid(before), :grid(after)) => judge(before, after, likeness)
    (:grid(_), :too_few_spikes) if is_too_short_for_spikes(current.counted, pinned.counted) =>
      :found_in_one
    (:too_few_spikes, :grid(_)) if is_too_short_for_spikes(pinned.counted, current.counted) =>
      :found_in_one
    (:grid(found), _) if could_be_missed(found, time_ratio, likeness) => :found_in_one
    (_, :grid(found)) if could_be_missed(found, 1.0 / time_ratio, likeness) => :found_in_one
    (:grid(_), _) => :only_pinned_has_grid
    (_, :grid(_)) => :only_current_has_grid
    (:no_grid, :no_grid) => :neither_has_grid
    else => :too_few_spikes
  }

  Comparison { verdict, likeness }
}

fn judge(before: Lattice, after: Lattice, likeness: F64?) -> Verdict {
  claim is_fair(result, before, after, likeness)

  change = Change.between(before, after)
  if change.keeps_shape() and likeness is some(r) and r >= min_likeness { return :holds(change) }
  if not is_beyond_chance(before, after, change, likeness) { return :too_noisy(change) }
  if change.keeps_shape() { :out_of_line(change) } else { :changed(change) }
}

// Returns whether any of the measures misses its limit, and differs more than by chance.
fn is_beyond_chance(before: Lattice, after: Lattice, change: Change, likeness: F64?) -> Bool {
  stretch_margin = before.margin.hypot(after.margin)

  // Chance moves a peak sideways as far as it does outward, and 1% sideways is 0.01 radians.
  turn_margin = (stretch_margin / 100.0).to_degrees()

  // The spacing is the mean of three axes, so chance moves one of them further.
  axis_margin = 3.0.sqrt() * stretch_margin
  change.stretch.abs() > max(max_stretch, stretch_margin)
    or (change.axis_past_limit is some(stretch) and stretch.abs() > axis_margin)
    or change.turn.abs() > max(max_turn, turn_margin)
    or (likeness is some(r) and is_too_unlike(r, before) and is_too_unlike(r, after))
}

// Returns whether a window would have too few spikes even at the other's mean rate.
fn is_too_short_for_spikes(counted: Tally, other: Tally) -> Bool {
  i128(other.spikes.mapped()) * counted.time.mapped()
    < i128(analysis.min_spikes) * other.time.mapped()
}

// The other window has `time_ratio` times as much time spent moving as this grid's. Returns whether
// that's too short to be likely to show the grid, or the maps are as alike as two of it could be. A
// cell that has fallen silent has no likeness.
fn could_be_missed(found: Lattice, time_ratio: F64, likeness: F64?) -> Bool {
  clarity = found.clarity(time_ratio)
  if clarity < min_clarity { return true }
  likeness is some(r) and (r >= clarity - found.likeness_margin or not is_too_unlike(r, found))
}

// Returns whether two maps miss the limit, and match worse than two of this grid would.
fn is_too_unlike(likeness: F64, grid: Lattice) -> Bool {
  likeness < min_likeness and likeness < grid.height - grid.likeness_margin
}
