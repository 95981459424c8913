// What chance alone could do to a steady cell. Every result of "Too noisy to tell" or "Can't tell"
// comes from one of the first three rules here: `min_spikes`, `could_explain` and `could_hide`.
import ./arena { Arena }
import ./change { Change, max_stretch, max_turn, min_likeness }
import ./lattice { Lattice }
import ./tally { Tally }

// A grid that was found in a window.
pub data Grid { measured: Lattice, noise: Noise }

pub data Noise {
  // How far off chance may have put the spacing, as a percentage of it.
  spacing_margin: F64,
  // How far below the peaks' height chance may put the map's match with another of the same grid.
  likeness_margin: F64,
  // How much the cell makes the map vary, as a multiple of how much noise does.
  signal_to_noise: F64,
}

// "Can't tell: there are too few spikes to find a grid". A handful of spikes makes a few sharp
// fields, and those can lie like a grid's by chance.
pub const min_spikes = 100

// "Too noisy to tell". Two grids don't hold, but each measure that's past its limit is within what
// chance would give.
pub fn could_explain(change: Change, likeness: F64?, before: Grid, after: Grid) -> Bool {
  stretch_margin = before.noise.spacing_margin.hypot(after.noise.spacing_margin)

  // Chance moves a peak sideways as far as it does outward, and 1% sideways is 0.01 radians.
  turn_margin = (stretch_margin / 100.0).to_degrees()

  // The spacing is the mean of three axes, so chance moves one of them further.
  axis_margin = 3.0.sqrt() * stretch_margin
  is_beyond_chance = change.stretch.abs() > max(max_stretch, stretch_margin)
    or (change.axis_past_limit is some(stretch) and stretch.abs() > axis_margin)
    or change.turn.abs() > max(max_turn, turn_margin)
    or (likeness is some(r) and is_too_unlike(r, before) and is_too_unlike(r, after))
  not is_beyond_chance
}

// A grid that gives less of a map's variance than this is missed more often than not.
const min_clarity = 0.35

// "Can't tell: a grid was found in only one window". The grid was found in the window with the
// counts `found_in`, and the `other` window may have it too.
pub fn could_hide(grid: Grid, found_in: Tally, other: Tally, likeness: F64?) -> Bool {
  (time, other_time) = (found_in.time.mapped(), other.time.mapped())

  // The other has too few spikes to look in, and would have even at the grid's mean rate.
  if other.spikes.mapped() < min_spikes
      and i128(found_in.spikes.mapped()) * other_time < i128(min_spikes) * time {
    return true
  }

  // Or it's so short that the grid would give little of its map's variance, and noise the rest.
  signal_to_noise = F64(other_time) / F64(time) * grid.noise.signal_to_noise
  clarity = signal_to_noise / (1.0 + signal_to_noise)
  if clarity < min_clarity { return true }

  // Or the maps are as alike as two of this grid could be. A silent cell has no likeness.
  likeness is some(r) and (r >= clarity - grid.noise.likeness_margin or not is_too_unlike(r, grid))
}

// Returns whether two maps' match is below the limit, and worse than two of this grid would have.
fn is_too_unlike(likeness: F64, grid: Grid) -> Bool {
  likeness < min_likeness and likeness < grid.measured.height - grid.noise.likeness_margin
}

// The grid's map has this `contrast`. It was made from `burst_count` bursts, and has `patch_count`
// patches with noise of their own.
pub fn Noise.of(
  measured: Lattice,
  contrast: F64,
  burst_count: Int,
  patch_count: F64,
  box: Arena,
) -> Noise {
  bursts = effective_bursts(burst_count, contrast, measured.height)
  Noise {
    spacing_margin: spacing_margin(measured, bursts, box),
    likeness_margin: likeness_margin(bursts),
    signal_to_noise: max(contrast * F64(burst_count) / patch_count - 1.0, 0.0),
  }
}

// Bursts between the fields add noise, and don't say where the fields are. They flatten the map, so
// in a map with less contrast than a sharp grid's, each burst counts for that much less.
fn effective_bursts(burst_count: Int, contrast: F64, height: F64) -> F64 {
  // This was fitted to generated cells. The highest peaks are a wide grid's, whose fields the
  // smoothing flattens least.
  sharp_contrast = max(2.0 * height.powi(3), 0.5)
  F64(burst_count) * min(contrast / sharp_contrast, 1.0)
}

// A spacing is less sure with fewer bursts, lower peaks, or fewer repeats in the box. The factor
// was fitted to generated cells, so that the result is about three standard deviations.
fn spacing_margin(measured: Lattice, bursts: F64, box: Arena) -> F64 {
  repeats = (box.width * box.height).sqrt() / measured.spacing
  230.0 / (bursts.sqrt() * measured.height * repeats)
}

// This was fitted to generated cells too. With under 100 bursts, a grid is mostly found where
// chance has raised its peaks, so their height promises a better match than a second map would
// give.
fn likeness_margin(bursts: F64) -> F64 { max(0.25, 25.0 / bursts) }
