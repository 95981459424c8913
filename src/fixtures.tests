// Values that several modules' tests start from.
//
// For one of the program's own cells, use `generated_recording`. For any other, choose a rat and
// give the cell's rate at each point and time:
// - In a `foraging_recording`, the rat rests and the tracker loses it, as in a real session.
// - In a `nonstop_recording`, neither happens, and the box may be any size. There's a round one
//   too.
//
// There are two ways to make that rate a grid:
// - Use `bumps` to choose its orientation. One of its fields is always near the middle of the box.
// - Use `Waves` to draw grids that lie anywhere at any angle, or to pull one out of shape.
// Their fields differ in shape, so a sweep's limits only apply to the one that it uses.
import math { tau }
import random
import ./analysis { Analysis, Method }
import ./arena { Arena, Point }
import ./chance { Grid, Noise }
import ./field { Field }
import ./generator { Plan }
import ./lattice { Lattice }
import ./recording { Recording }
import ./span { Time }
import ./tracking { Sample }

// A box of one square meter, with so many places along each side.
pub fn meter_box(side: Int) -> Arena {
  Arena.divided(Point { x: 0.0, y: 0.0 }, 100.0, 100.0, 100.0 / F64(side))
    else panic("the side is in range")
}

// The circle that just fits in that box.
pub fn meter_circle(side: Int) -> Arena { Arena { ..meter_box(side), is_round: true } }

// Allows for rounding alone.
pub fn is_about(value: F64?, expected: F64) -> Bool {
  value is some(found) and (found - expected).abs() < 1e-9
}

// A clear grid with these measures, for a test that doesn't need to find one.
pub fn grid_of(
  spacing: F64,
  orientation: F64,
  gridness: F64 = 1.0,
  height: F64 = 0.9,
  margin: F64 = 3.0,
  likeness_margin: F64 = 0.25,
) -> Grid {
  Grid {
    measured: Lattice { spacing, orientation, gridness, height, peaks: [] },
    noise: Noise { spacing_margin: margin, likeness_margin, signal_to_noise: 9.0 },
  }
}

// A generated session in a box of 20 by 20 places.
pub fn generated_recording(plan: Plan) -> Recording {
  made = generator.generate(plan, meter_box(20))
  Recording.new(meter_box(20), made.samples, made.spike_times, tracking.usual_min_speed)
}

pub type Firing =
  | singly
  // Three to five spikes, 3 to 8 ms apart. The rate is still that of the spikes.
  | in_bursts
  // The spikes that `singly` gives, each listed so many times.
  | repeated(Int)

// The generator's rat in a 1 m box, with a cell that fires at `rate` Hz.
pub fn foraging_recording(
  length: Time,
  seed: Int,
  rate: fn(Point, Time) -> F64,
  firing: Firing = :singly,
) -> Recording {
  samples = generator.generate(Plan { cell: :patternless, length, seed }, meter_box(20)).samples
  spike_times = spikes_along(samples, seed, rate, firing)
  Recording.new(meter_box(20), samples, spike_times, tracking.usual_min_speed)
}

// A `foraging_recording` of a cell that fires at 0.1 Hz more than `before` for five minutes, and
// then than `after` for another five.
pub fn changing_recording(
  seed: Int,
  before: fn(Point) -> F64,
  after: fn(Point) -> F64,
  firing: Firing = :singly,
) -> Recording {
  foraging_recording(10 * span.minute, seed, (point, time) => {
    0.1 + if time < 5 * span.minute { before(point) } else { after(point) }
  }, firing)
}

// A rat that never rests and is never lost, and goes right up to the wall of a 1 m cylinder.
pub fn nonstop_round_recording(length: Time, seed: Int, rate: fn(Point, Time) -> F64) -> Recording {
  samples = round_walk(length, seed, 50.0)
  spike_times = spikes_along(samples, seed, rate)
  Recording.new(meter_circle(20), samples, spike_times, tracking.usual_min_speed)
}

// A rat that never rests and is never lost, in a box of any size.
pub fn nonstop_recording(
  box: Arena,
  length: Time,
  seed: Int,
  rate: fn(Point, Time) -> F64,
  firing: Firing = :singly,
) -> Recording {
  middle = Point { x: box.corner.x + box.width / 2.0, y: box.corner.y + box.height / 2.0 }
  samples = walk(length, seed, middle, point => box.spot(point) is not none)
  Recording.new(box, samples, spikes_along(samples, seed, rate, firing), tracking.usual_min_speed)
}

// Analyzes each whole five minutes of the session.
pub fn five_minute_windows(recorded: Recording, method: Method = Method {}) -> List<Analysis> {
  length = 5 * span.minute
  List.filled_by(recorded.session.length() / length, at => {
    Analysis.of(recorded, recorded.session.window_at(at * length, length), method)
  })
}

pub fn raw_rates(whole: Analysis) -> Field { whole.raw_rates else panic("the analysis is whole") }

// A rat that keeps within `radius` of a 1 m box's middle.
pub fn round_walk(length: Time, seed: Int, radius: F64) -> List<Sample> {
  middle = Point { x: 50.0, y: 50.0 }
  walk(length, seed, middle, point => point.distance(middle) <= radius)
}

// A rat that runs at 20 cm/s, and turns anywhere at the wall.
fn walk(length: Time, seed: Int, start: Point, is_inside: fn(Point) -> Bool) -> List<Sample> {
  var rng = random.new(seed), point = start, heading = 0.0, samples = List<Sample>()
  for time in 0..=length by span.second / 50 {
    samples.push(Sample { time, point })
    heading += 0.1 * rng.normal()
    next = Point { x: point.x + 0.4 * heading.cos(), y: point.y + 0.4 * heading.sin() }
    if is_inside(next) { point = next } else { heading = tau * rng.float() }
  }

  samples
}

pub fn spikes_along(
  samples: [Sample],
  seed: Int,
  rate: fn(Point, Time) -> F64,
  firing: Firing = :singly,
) -> List<Time> {
  // The walk has used `seed` itself.
  var rng = random.new(-1 - seed), spike_times = List<Time>()
  mean_burst_size = if firing is :in_bursts { 4.0 } else { 1.0 }
  for at in 1..samples.size {
    (sample, gap) = (samples[at - 1], samples[at].time - samples[at - 1].time)
    point = sample.point else continue
    if not rng.chance(rate(point, sample.time) * span.seconds(gap) / mean_burst_size) { continue }

    var time = sample.time + rng.below(gap)
    match firing {
      :singly => spike_times.push(time)
      :repeated(copies) => spike_times.grow_by(copies, time)
      :in_bursts => for _ in 0..3 + rng.below(3) {
        spike_times.push(time)
        time += 3000 + rng.below(5001)
      }
    }
  }

  spike_times
}

// A round field that's 1 at its center. `width` is its standard deviation.
pub fn bump(point: Point, center: Point, width: F64) -> F64 {
  (-0.5 * (point.distance(center) / width).powi(2)).exp()
}

// Has a bump at every sum of two axes, which are `spacing` long and `between` degrees apart.
pub fn bumps(point: Point, spacing: F64, orientation: F64, between: F64 = 60.0) -> F64 {
  (first, second) = (orientation.to_radians(), (orientation + between).to_radians())
  a = Point { x: spacing * first.cos(), y: spacing * first.sin() }
  b = Point { x: spacing * second.cos(), y: spacing * second.sin() }

  // Only the four bumps around the point are near enough to count.
  (x, y, area) = (point.x - 47.0, point.y - 41.0, a.x * b.y - a.y * b.x)
  (i, j) = (((x * b.y - y * b.x) / area).floor(), ((y * a.x - x * a.y) / area).floor())
  [(i, j), (i + 1.0, j), (i, j + 1.0), (i + 1.0, j + 1.0)].sum(((m, n)) => {
    bump(Point { x, y }, Point { x: m * a.x + n * b.x, y: m * a.y + n * b.y }, spacing / 6.0)
  })
}

// Three waves whose common crests make a grid. One crest is at `origin`, and `tilt` is in radians.
pub data Waves { origin: Point, tilt: F64 }

pub fn Waves.drawn(edit rng: random.Rng) -> Waves {
  origin = Point { x: 100.0 * rng.float(), y: 100.0 * rng.float() }
  Waves { origin, tilt: tau * rng.float() }
}

// It's 1 in the middle of a field, and 0 between fields. `wide` and `tall` stretch the grid.
pub fn Waves.grid(self, point: Point, spacing: F64, wide: F64 = 1.0, tall: F64 = 1.0) -> F64 {
  (x, y) = ((point.x - @origin.x) / wide, (point.y - @origin.y) / tall)
  height = [@tilt, @tilt + tau / 6.0, @tilt + tau / 3.0].sum(angle => {
    (2.0 * tau / (3.0.sqrt() * spacing) * (x * angle.cos() + y * angle.sin())).cos()
  })

  ((height + 1.5) / 4.5).powi(3)
}
