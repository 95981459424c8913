// Makes up a session: a rat that forages, a tracker that sometimes loses it, and a cell.
import math { pi, tau }
import random { Rng }
import ./arena { Arena, Point }
import ./span { Time }
import ./tracking { Sample }

pub table Cell | story: Str {
  steady       | "holds steady"
  turning      | "turns halfway through"
  shifting     | "shifts halfway through"
  stretching   | "slowly stretches"
  fading       | "slowly fades"
  patternless  | "has no pattern"
}

// `spacing` and `orientation` are those at the start, in centimeters and degrees.
pub data Plan { cell: Cell, length: Time, seed: Int, spacing: F64 = 40.0, orientation: F64 = 12.0 }

pub data Generated { samples: List<Sample>, spike_times: List<Time> }

const sample_interval = span.second / 50
const tick = span.seconds(sample_interval)

pub fn generate(plan: Plan, box: Arena) -> Generated {
  var rng = random.new(plan.seed), rat = Rat { x: box.width / 2.0, y: box.height / 2.0 }
  var samples = List<Sample>(), spike_times = List<Time>(), lost_for = 0
  for time in 0..plan.length by sample_interval {
    if lost_for == 0 and rng.chance(tick / 45.0) { lost_for = rng.between(10, 120) }
    samples.push(Sample { time, point: if lost_for > 0 { none } else { rat.seen(edit rng, box) } })
    lost_for = max(lost_for - 1, 0)

    rate = firing_rate(plan, rat.x, rat.y, F64(time) / F64(plan.length))
    if rng.chance(rate * tick) { spike_times.push(time + rng.below(sample_interval)) }
    rat.advance(edit rng, box)
  }

  samples.push(Sample { time: plan.length, point: rat.seen(edit rng, box) })
  Generated { samples, spike_times }
}

// The position is from the box's corner. The heading is in radians, and `resting_for` is in ticks.
type Rat {
  x: F64,
  y: F64,
  heading: F64 = 0.0,
  turn_rate: F64 = 0.0,
  speed: F64 = 0.0,
  resting_for: Int = 0,
}

fn Rat.advance(edit self, edit rng: Rng, box: Arena) {
  if @resting_for == 0 and rng.chance(tick / 30.0) { @resting_for = rng.between(50, 350) }
  if @resting_for > 0 {
    @resting_for -= 1
    @speed = 0.0
    return
  }

  // Both wander, and are drawn back toward a straight run at 22 cm/s.
  @speed = (@speed + (22.0 - @speed) * 0.04 + rng.normal() * 1.8).abs()
  @turn_rate += -@turn_rate * 0.05 + rng.normal() * 0.6
  @heading = (@heading + @turn_rate * tick).floor_mod(tau)

  x = @x + @speed * tick * @heading.cos()
  y = @y + @speed * tick * @heading.sin()
  if 0.0 <= x <= box.width { @x = x } else { @heading = pi - @heading }
  if 0.0 <= y <= box.height { @y = y } else { @heading = -@heading }
}

// The tracker jitters, which now and then puts a rat that's by a wall outside the box.
fn Rat.seen(self, edit rng: Rng, box: Arena) -> Point {
  Point { x: box.corner.x + @x + rng.normal() * 0.2, y: box.corner.y + @y + rng.normal() * 0.2 }
}

// In spikes a second.
const background_rate = 0.1
const peak_rate = 16.0
const mean_rate = 2.5

// `progress` goes from 0 to 1 over the session.
fn firing_rate(plan: Plan, x: F64, y: F64, progress: F64) -> F64 {
  Plan { spacing, orientation, .. } = plan
  late = if progress < 0.5 { 0.0 } else { 1.0 }
  match plan.cell {
    :steady => grid_rate(x, y, spacing, orientation)
    :turning => grid_rate(x, y, spacing, orientation + 20.0 * late)
    :shifting => grid_rate(x - 0.4 * spacing * late, y, spacing, orientation)
    :stretching => grid_rate(x, y, spacing * (1.0 + 0.3 * progress), orientation)
    :fading => {
      faded = min(1.25 * progress, 1.0)
      (1.0 - faded) * grid_rate(x, y, spacing, orientation) + faded * mean_rate
    }
    :patternless => mean_rate
  }
}

// Three waves that are 60° apart have their common crests on a triangular grid, whose rows lie 30°
// from the waves' directions. One crest is at (42, 55), which the grid turns and stretches about.
fn grid_rate(x: F64, y: F64, spacing: F64, orientation: F64) -> F64 {
  wave_number = 2.0 * tau / (3.0.sqrt() * spacing)
  var height = 0.0
  for wave in [30.0, 90.0, 150.0] {
    angle = (orientation + wave).to_radians()
    height += (wave_number * ((x - 42.0) * angle.cos() + (y - 55.0) * angle.sin())).cos()
  }

  background_rate + peak_rate * ((height + 1.5) / 4.5).powi(3)
}
