// How far one grid differs from another, and the limits within which the pattern holds.
import ./lattice { Lattice, Peak }

// These are a little more than two windows of a few minutes differ by when a cell is steady.
pub const max_stretch = 8.0
const max_axis_stretch = 10.0
pub const max_turn = 5.0
pub const min_likeness = 0.5

// `stretch` is the percentage by which the spacing grew, and `turn` is in degrees counterclockwise.
// If the spacing along any axis is past its limit, `axis_past_limit` is the largest such stretch.
pub data Change { stretch: F64, turn: F64, axis_past_limit: F64? = none }

pub spec fn is_change(change: Change, before: Lattice, after: Lattice) -> Bool {
  identical(change.stretch, 100.0 * (after.spacing / before.spacing - 1.0))
    and identical(
      change.turn,
      (after.orientation - before.orientation + 30.0).floor_mod(60.0) - 30.0,
    )
    and (change.axis_past_limit is none) == keeps_axes(before, after)
}

// The spacing along each axis is within 10% of that along the other grid's axis that's within 30°.
pub spec fn keeps_axes(before: Lattice, after: Lattice) -> Bool {
  every from in before.peaks {
    every to in after.peaks {
      if -30.0 <= (to.degrees() - from.degrees() + 90.0).floor_mod(180.0) - 90.0 <= 30.0 {
        -10.0 <= 100.0 * (to.distance() / from.distance() - 1.0) <= 10.0
      }
    }
  }
}

pub spec fn is_same_shape(change: Change) -> Bool {
  -8.0 <= change.stretch <= 8.0 and -5.0 <= change.turn <= 5.0 and change.axis_past_limit is none
}

pub fn Change.between(before: Lattice, after: Lattice) -> Change {
  Change {
    stretch: percent_growth(before.spacing, after.spacing),
    turn: lattice.turn(before.orientation, after.orientation),
    axis_past_limit: furthest_axis_past_limit(before, after),
  }
}

pub fn Change.keeps_mean_spacing(self) -> Bool { @stretch.abs() <= max_stretch }

pub fn Change.keeps_shape(self) -> Bool {
  @keeps_mean_spacing() and @axis_past_limit is none and @turn.abs() <= max_turn
}

fn percent_growth(from: F64, to: F64) -> F64 { 100.0 * (to / from - 1.0) }

// Of the axes that are past their limit, returns the stretch of the one that changed most.
fn furthest_axis_past_limit(before: Lattice, after: Lattice) -> F64? {
  claim (result is none) == keeps_axes(before, after)

  before.peaks
    .flat_map(from => after.peaks.filter_map(to => stretch_past_limit(from, to)))
    .max_by(stretch => stretch.abs())
}

// Returns the stretch from one peak to the other, if they're on matching axes and it's past the
// limit. Peaks are listed by distance, and each stands for its opposite too, so they're matched by
// direction on a half circle.
fn stretch_past_limit(from: Peak, to: Peak) -> F64? {
  angle = (to.degrees() - from.degrees() + 90.0).floor_mod(180.0) - 90.0
  stretch = percent_growth(from.distance(), to.distance())
  if angle.abs() <= 30.0 and not (stretch.abs() <= max_axis_stretch) { stretch } else { none }
}
