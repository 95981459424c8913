import random { Rng }
import ./fixtures { meter_box, meter_circle }

// Samples along the middle of the box, with this many milliseconds between them.
fn along(xs: [F64?], interval: Int) -> List<Sample> {
  List.filled_by(xs.size, at => Sample {
    time: at * interval * 1000,
    point: xs[at].map(x => Point { x, y: 50.0 }),
  })
}

// Has a letter for each activity: l for lost, s for still and m for moving.
fn letters(samples: [Sample], box: Arena = meter_box(20)) -> Text {
  activities(samples, box, usual_min_speed)
    .map(activity => match activity {
      :lost => "l"
      :still(_) => "s"
      :moving(_) => "m"
    })
    .join("")
}

test "the animal is still below the minimum speed, and moving at it" {
  expect letters(along([10.0, 11.25, 12.25, 12.25], 500)) == "mss"
}

test "it's placed halfway between two samples" {
  expect activities(along([25.0, 50.0], 500), meter_box(20), usual_min_speed)
    == [:moving(Spot { x: 24_576, y: 32_768 })]
}

test "tracking is lost on both sides of a missing position, or one outside the box" {
  expect letters(along([90.0, 92.0, none, 96.0, 98.0], 100)) == "mllm"
  expect letters(along([97.0, 99.0, 101.0, 99.0, 97.0], 100)) == "mllm"
}

// Samples that are half a second apart.
fn through(points: [(F64, F64)]) -> List<Sample> {
  List.filled_by(points.size, at => Sample {
    time: at * 500_000,
    point: Point { x: points[at].0, y: points[at].1 },
  })
}

// The circle leaves out the four corner places, which are 25 cm wide.
test "moving in a place that isn't the arena's is lost tracking, and resting there isn't" {
  samples = through([(40.0, 20.0), (24.0, 20.0), (20.0, 20.0), (20.0, 20.0), (20.0, 40.0)])
  expect letters(samples, meter_circle(4)) == "mlsm" and letters(samples, meter_box(4)) == "mmsm"
}

test "the place that's halfway decides whether a step is in a round arena, and the circle doesn't" {
  expect letters(through([(26.0, 20.0), (20.0, 26.0)]), meter_circle(4)) == "l"
  expect letters(through([(26.0, 1.0), (28.0, 1.0)]), meter_circle(4)) == "m"
}

test "tracking is lost across a gap of more than half a second" {
  expect letters(along([10.0, 20.0], 500)) == "m"
  expect letters(along([10.0, 20.0], 501)) == "l"
}

test "a jump to a reflection is lost tracking, and doesn't make a resting animal move" {
  expect letters(along([10.0, 10.0, 10.0, 80.0, 10.0, 10.0, 10.0], 20)) == "ssllss"
}

test "a jump while tracking was lost isn't speed, but a step is" {
  expect letters(along([10.0, 10.0, none, 20.1, 20.1], 20)) == "slls"
  expect letters(along([10.0, 10.0, none, 15.0, 15.0], 20)) == "mllm"
}

test "jitter isn't movement" {
  xs = List.filled_by(100, at => some(if at % 2 == 0 { 10.0 } else { 10.4 }))
  expect letters(along(xs, 20)) == "s".repeat(99)
}

test "jitter isn't movement between two dropped frames either" {
  xs = List.filled_by(100, at => [some(10.0), some(10.4), none][at % 3])
  expect letters(along(xs, 20)) == "sll".repeat(33)
}

test "a start from rest is seen within a quarter of a second" {
  xs = List.filled_by(21, at => some(10.0 + 3.0 * F64(max(at - 10, 0))))
  expect letters(along(xs, 100)) == "s".repeat(8) + "m".repeat(12)
}

// Four seconds at 50 samples a second. The tracker keeps failing for up to `max_frames` at a time:
// it gives no position, one beyond the wall at x = 0, or a reflection at the top of the box.
fn badly_tracked(seed: u32, max_frames: Int, position: fn(F64, edit Rng) -> Point) -> List<Sample> {
  var rng = random.new(seed), samples = List<Sample>(), fault = 0, frames_left = 0
  chance_of_fault = 0.3 * rng.float()
  for time in 0..4 * second by 20_000 {
    point = position(span.seconds(time), edit rng)
    if frames_left > 0 {
      frames_left -= 1
      faults: [Point?] = [none, Point { ..point, x: -0.1 }, Point { ..point, y: point.y + 45.0 }]
      samples.push(Sample { time, point: faults[fault] })
    } else {
      samples.push(Sample { time, point })
      if rng.chance(chance_of_fault) {
        (fault, frames_left) = (rng.below(3), 1 + rng.below(max_frames))
      }
    }
  }

  samples
}

test "however tracking fails, a resting animal is never moving" (seed: u32) {
  samples = badly_tracked(seed, each(1, 5, 40), (_, edit rng) => {
    Point { x: 0.3 * rng.float(), y: 50.0 + 0.4 * rng.float() }
  })

  expect letters(samples).has('s') and not letters(samples).has('m')
}

test "a walking animal is never still for a failed frame, even in whole centimeters" (seed: u32) {
  samples = badly_tracked(seed, 1, (seconds, edit _rng) => {
    Point { x: 0.0, y: (5.0 + 10.0 * seconds).round() }
  })

  expect letters(samples).has('m') and not letters(samples).has('s')
}

// The rules in NOTES.md, worked out afresh for one pair of samples.
fn plain_letter(samples: [Sample], at: Int) -> Text {
  if not is_plainly_tracked(samples[at], samples[at + 1]) { return "l" }
  var first = at, last = at + 1
  while first > 0
      and is_plainly_tracked(samples[first - 1], samples[first])
      and samples[first - 1].time >= samples[at].time - 250_000 {
    first -= 1
  }

  while last < samples.size - 1
      and is_plainly_tracked(samples[last], samples[last + 1])
      and samples[last + 1].time <= samples[at + 1].time + 250_000 {
    last += 1
  }

  (some(from), some(to)) = (
    samples.first_where(s => s.time >= samples[at].time - 250_000 and is_near(s, samples[first])),
    samples.last_where(s => s.time <= samples[at + 1].time + 250_000 and is_near(s, samples[last])),
  ) else panic("a sample is near itself")
  (some(a), some(b)) = (from.point, to.point) else panic("both have a position")
  seconds = max(F64(to.time - from.time) / 1e6, 0.25)
  if (a.x - b.x).hypot(a.y - b.y) / seconds < 2.5 { "s" } else { "m" }
}

fn is_near(one: Sample, other: Sample) -> Bool {
  one.point is some(a) and other.point is some(b) and (a.x - b.x).hypot(a.y - b.y) <= 10.0
}

fn is_plainly_tracked(from: Sample, to: Sample) -> Bool {
  (some(a), some(b)) = (from.point, to.point) else return false
  seconds = F64(to.time - from.time) / 1e6
  [a.x, a.y, b.x, b.y].all(coordinate => 0.0 <= coordinate <= 100.0)
    and seconds <= 0.5
    and (a.x - b.x).hypot(a.y - b.y) <= 10.0 + 200.0 * seconds
}

test "an unevenly sampled walk with gaps and jumps agrees with the plain rules" (seed: u32) {
  var rng = random.new(seed), time = 0, point = Point { x: 50.0, y: 50.0 }
  var samples = List<Sample>()
  for _ in 0..60 {
    time += [10_000, 50_000, 50_000, 100_000, 250_000, 500_000, 500_001][rng.below(7)]
    reach = if rng.chance(0.1) { 15.0 } else { 0.5 }
    point = Point { x: point.x + reach * rng.normal(), y: point.y + reach * rng.normal() }
    samples.push(Sample { time, point: if rng.chance(0.05) { none } else { point } })
  }

  expect letters(samples) == List.filled_by(59, at => plain_letter(samples, at)).join("")
}
