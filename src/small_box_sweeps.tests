// How well grids are found with the places that a small box gets by default.
import random
import ./analysis { Analysis }
import ./arena { Point }
import ./comparison
import ./fixtures { Waves, five_minute_windows, nonstop_recording }
import ./options { BoxSize, Options }
import ./span { Time, minute }
import ./sweeps { sweep }

// Analyzes a cell's five-minute windows, with the default options for a box of this size. The cell
// fires at 0.1 Hz more than `rate`.
fn default_windows(
  size: BoxSize,
  count: Int,
  seed: Int,
  rate: fn(Waves, Point, Time) -> F64,
) -> List<Analysis> {
  chosen = options_for(size)
  box = chosen.divided_box() else panic("the sides are in range")
  var rng = random.new(1000 + seed)
  waves = Waves.drawn(edit rng)
  recorded = nonstop_recording(box, count * 5 * minute, seed, (point, time) => {
    0.1 + rate(waves, point, time)
  })

  five_minute_windows(recorded, chosen.method())
}

fn options_for(size: BoxSize) -> Options {
  Options {
    positions: none,
    spikes: none,
    box: size,
    corner: none,
    is_round: false,
    place_size: none,
    cell: none,
    minutes: none,
    seed: none,
    window: none,
    pin: none,
    prints_table: false,
  }
}

fn has_spacing(window: Analysis, spacing: F64) -> Bool {
  window.estimate is :grid(found) and (found.measured.spacing / spacing - 1.0).abs() <= 0.1
}

const small_box = BoxSize { width: 50.0, height: 50.0 }

test "in a 50 cm box, a 35 cm grid is found nine times in ten" {
  set_time_limit(120s)
  windows = List.filled_by(30, seed => seed).flat_map(seed => {
    default_windows(small_box, 4, seed, (waves, point, _) => 12.0 * waves.grid(point, 35.0))
  })

  expect 10 * windows.count(window => has_spacing(window, 35.0)) >= 9 * windows.size
}

test "in a 50 cm box, a grid that widens from 28 to 35 cm is told so nine times in ten" {
  set_time_limit(120s)
  said = sweep(40, seed => {
    windows = default_windows(small_box, 2, seed, (waves, point, time) => {
      12.0 * waves.grid(point, if time < 5 * minute { 28.0 } else { 35.0 })
    })

    [comparison.compare(windows[0], windows[1]).verdict]
  })

  expect said.changed >= 36
}

test "in a 50 cm box, a cell that fires at random gets a spacing in at most one window in 24" {
  set_time_limit(120s)
  grids = List.filled_by(20, seed => {
    default_windows(small_box, 12, seed, (_, _, _) => 3.0)
      .count(window => window.estimate is :grid(_))
  })

  expect grids.sum() <= 10
}

test "in a small box of any shape, a strong grid of 70% of the shorter side is mostly found" {
  set_time_limit(120s)
  shortest = each(40.0, 50.0, 60.0, 70.0, 80.0, 90.0)
  var rng = random.new(0), found = 0
  for seed in 0..30 {
    shorter = shortest + 9.9 * rng.float()
    longer = min(shorter * (1.0 + rng.float().powi(2)), 99.9)
    (width, height) = if rng.chance(0.5) { (shorter, longer) } else { (longer, shorter) }
    windows = default_windows(BoxSize { width, height }, 1, seed, (waves, point, _) => {
      12.0 * waves.grid(point, 0.7 * shorter)
    })

    if has_spacing(windows[0], 0.7 * shorter) { found += 1 }
  }

  expect found >= 26
}
