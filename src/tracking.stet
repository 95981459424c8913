// Decides what the animal was doing between each position sample and the next.
import ./arena { Arena, Point, Spot }
import ./span { Time, second }

// `point` is none if the tracker had lost the animal.
pub data Sample { time: Time, point: Point? }

pub type Activity = lost | still(Spot) | moving(Spot)

// In centimeters a second.
pub const usual_min_speed = 2.5

// Between samples that are further apart than this, the animal could have been anywhere.
const max_gap = second / 2

// No rat gets further than this from one sample to the next, so the tracker has followed something
// else, such as a reflection. The leeway is for the tracker's own jitter.
const max_speed = 200.0
const jump_leeway = 10.0

// Speed is measured from this long before to this long after. Between neighboring samples, jitter
// would make a resting animal seem to run.
const speed_reach = second / 4

spec fn spot_of(activity: Activity) -> Spot? {
  match activity {
    :lost => none
    :still(spot) | :moving(spot) => spot
  }
}

pub spec fn only_moves_on_floor(activity: Activity, box: Arena) -> Bool {
  if activity is :moving(spot) { box.is_floor(box.place(spot)) } else { true }
}

// Returns the activity between each sample and the next. The samples are in order of time.
pub fn activities(samples: [Sample], box: Arena, min_speed: F64) -> List<Activity> {
  require samples.size > 0
  claim result.size == samples.size - 1

  // Tracking is lost where two samples don't say where the animal was. Otherwise it's there, unless
  // that place isn't the arena's, where it may be lost too.
  claim every at, activity in result {
    spot_of(activity) == spot_between(samples[at], samples[at + 1], box)
      or (activity is :lost
        and spot_between(samples[at], samples[at + 1], box) is some(spot)
        and not box.is_floor(box.place(spot)))
  }

  claim every activity in result { only_moves_on_floor(activity, box) }

  spots = List.filled_by(samples.size - 1, at => spot_between(samples[at], samples[at + 1], box))

  // These are the furthest samples within reach that have no lost tracking between them.
  var before = 0, after = 0, found = List<Activity>()
  for at, tracked in spots {
    spot = tracked else {
      found.push(:lost)
      before = at + 1
      continue
    }

    while samples[at].time - samples[before].time > speed_reach { before += 1 }
    after = max(after, at + 1)
    while after < spots.size
        and spots[after] is not none
        and samples[after + 1].time - samples[at + 1].time <= speed_reach {
      after += 1
    }

    first = past_lost_tracking(samples, before, -1, samples[at].time)
    last = past_lost_tracking(samples, after, 1, samples[at + 1].time)
    if speed(first, last) < min_speed {
      found.push(:still(spot))
    } else if box.is_floor(box.place(spot)) {
      found.push(:moving(spot))
    } else {
      found.push(:lost)  // The maps have no place for it, just as they have none outside the box.
    }
  }

  found
}

// Returns none if the two samples don't say where the animal was between them.
fn spot_between(from: Sample, to: Sample, box: Arena) -> Spot? {
  // No position is made up for an animal that wasn't seen.
  claim if from.point is none or to.point is none or to.time - from.time > 500_000 {
    result is none
  }

  (start, end) = (try from.point, try to.point)
  gap = to.time - from.time
  if gap > max_gap { return none }
  if start.distance(end) > jump_leeway + max_speed * span.seconds(gap) { return none }
  (try box.spot(start)).halfway_to(try box.spot(end))
}

// Goes on from the end of an unbroken stretch, and returns the furthest sample within reach of
// `time` that has the animal near where it was. So a dropped frame doesn't cut a measure of speed
// short, and a reflection doesn't get into it.
fn past_lost_tracking(samples: [Sample], end: Int, direction: Int, time: Time) -> Sample {
  last_seen = samples[end].point else panic("the stretch was tracked")
  var furthest = end, at = end + direction
  while samples.get(at) is some(sample) and (sample.time - time).abs() <= speed_reach {
    if sample.point is some(point) and point.distance(last_seen) <= jump_leeway { furthest = at }
    at += direction
  }

  samples[furthest]
}

// An animal that was only glimpsed has to get as far as it would in `speed_reach`.
fn speed(from: Sample, to: Sample) -> F64 {
  (some(start), some(end)) = (from.point, to.point) else panic("both samples have a position")
  start.distance(end) / span.seconds(max(to.time - from.time, speed_reach))
}

// How many of the positions that the tracker gave are outside the box. If many are, the box's size
// or corner is likely to be wrong.
pub fn percent_outside(samples: [Sample], box: Arena) -> Int {
  // It's over a whole percentage just when the exact share is.
  claim every limit in 0..=100 {
    (result > limit)
      == (100 * samples.count(sample => sample.point is some(point) and box.spot(point) is none)
        > limit * samples.count(sample => sample.point is not none))
  }

  outside = samples.count(sample => sample.point is some(point) and box.spot(point) is none)
  if outside == 0 {
    0
  } else {
    (100 * outside).ceil_div(samples.count(sample => sample.point is not none))
  }
}
