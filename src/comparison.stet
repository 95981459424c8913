// Says whether the pattern in the pinned window holds in another.
import ./analysis { Analysis }
import ./correlation
import ./lattice { Lattice }

// `stretch` is the percentage by which the spacing grew, and `turn` is in degrees counterclockwise.
pub data Change { stretch: F64, turn: F64 }

pub type Verdict =
  // Windows that share spikes would match whatever the cell did.
  | overlapping
  | too_little_visited
  | holds(Change)
  // The spacing and the orientation are the same, but the maps don't line up.
  | displaced(Change)
  | reshaped(Change)
  // The pattern doesn't seem to hold, but with so few spikes a steady cell could differ as much.
  | unclear(Change)
  | only_pinned_has_grid
  | only_current_has_grid
  | neither_has_grid

// `likeness` is the correlation of the two rate maps, over the places that both windows visited.
pub data Comparison { verdict: Verdict, likeness: F64? = none }

// These are a little more than two windows of a few minutes differ by when a cell is steady.
const max_stretch = 8.0
const max_turn = 5.0
pub const min_likeness = 0.5

// By chance, two maps of one grid can match this much worse than either matches its own next field.
const likeness_margin = 0.25

pub fn compare(pinned: Analysis, current: Analysis) -> Comparison {
  // A change in spacing is only given if both windows have a spacing, and they share no time.
  claim (result.verdict is :holds(_) | :displaced(_) | :reshaped(_) | :unclear(_))
    == (pinned.estimate is :grid(_)
      and current.estimate is :grid(_)
      and (pinned.window.end <= current.window.start or current.window.end <= pinned.window.start))

  if pinned.window.overlap(current.window) > 0 { return Comparison { verdict: :overlapping } }
  if pinned.estimate is :too_little_visited or current.estimate is :too_little_visited {
    return Comparison { verdict: :too_little_visited }
  }

  likeness = correlation.between(pinned.smoothed_rates, current.smoothed_rates)
  verdict: Verdict = match (pinned.estimate, current.estimate) {
    (:grid(before), :grid(after)) => judge(before, after, likeness)
    (:grid(_), _) => :only_pinned_has_grid
    (_, :grid(_)) => :only_current_has_grid
    else => :neither_has_grid
  }

  Comparison { verdict, likeness }
}

fn judge(before: Lattice, after: Lattice, likeness: F64?) -> Verdict {
  change = Change {
    stretch: 100.0 * (after.spacing / before.spacing - 1.0),
    turn: lattice.turn(before.orientation, after.orientation),
  }

  is_same_shape = change.stretch.abs() <= max_stretch and change.turn.abs() <= max_turn
  if is_same_shape and likeness is some(r) and r >= min_likeness { return :holds(change) }
  if not is_beyond_chance(before, after, change, likeness) { return :unclear(change) }
  if is_same_shape { :displaced(change) } else { :reshaped(change) }
}

// Returns whether any of the three measures misses its limit, and differs more than by chance.
fn is_beyond_chance(before: Lattice, after: Lattice, change: Change, likeness: F64?) -> Bool {
  stretch_margin = before.margin.hypot(after.margin)

  // Chance moves a peak sideways as far as it does outward, and 1% sideways is 0.01 radians.
  turn_margin = (stretch_margin / 100.0).to_degrees()
  lowest_likeness = min(before.height, after.height) - likeness_margin
  change.stretch.abs() > max(max_stretch, stretch_margin)
    or change.turn.abs() > max(max_turn, turn_margin)
    or (likeness is some(r) and r < min(min_likeness, lowest_likeness))
}
