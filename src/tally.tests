import ./arena { Point }
import ./fixtures { meter_box }
import ./span { Time }
import ./tracking { Sample }

// The box has four places. The animal runs in the first from 0 s to 0.5 s and in the second until
// 1 s, rests until 1.5 s, and is lost until 2 s.
fn short_walk(spike_times: [Time]) -> Recording {
  xs: List<F64?> = [30.0, 50.0, 70.0, 70.0, none]
  samples = List.filled_by(xs.size, at => Sample {
    time: at * 500_000,
    point: xs[at].map(x => Point { x, y: 10.0 }),
  })

  Recording.new(meter_box(2), samples, spike_times, tracking.usual_min_speed)
}

test "each spike and each moment is mapped, still or lost" {
  recorded = short_walk([100_000, 200_000, 200_000, 600_000, 1_200_000, 1_500_000, 1_900_000])
  expect Tally.of(recorded, recorded.session) == Tally {
    spikes: Counts { by_place: [3, 1, 0, 0], still: 1, lost: 2 },
    time: Counts { by_place: [500_000, 500_000, 0, 0], still: 500_000, lost: 500_000 },
  }
}

test "a window that cuts through steps gets just its share of them" {
  recorded = short_walk([399_999, 400_000, 1_099_999, 1_100_000])
  expect Tally.of(recorded, Span { start: 400_000, end: 1_100_000 }) == Tally {
    spikes: Counts { by_place: [1, 0, 0, 0], still: 1 },
    time: Counts { by_place: [100_000, 500_000, 0, 0], still: 100_000 },
  }
}

test "still time and lost time are told apart" {
  time = Tally.of(short_walk([]), Span { start: 1_100_000, end: 1_600_000 }).time
  expect time.still == 400_000 and time.lost == 100_000
}

test "a burst ends with a gap of 10 ms" {
  recorded = short_walk([0, 9_999, 19_998, 29_998, 29_998])
  expect count_bursts(recorded, recorded.session) == 2
  expect count_bursts(short_walk([]), recorded.session) == 0
}

test "a burst goes on into another place, and begins anew in another window" {
  recorded = short_walk([498_000, 502_000, 506_000])
  expect count_bursts(recorded, recorded.session) == 1
  expect count_bursts(recorded, Span { start: 500_000, end: 1_000_000 }) == 1
}

test "spikes that aren't mapped neither begin a burst nor join two" {
  // Tracking is lost from 100 ms to 112 ms, and the animal is still from 500 ms.
  track: List<(Time, F64?)> = [
    (0, 10.0),
    (100_000, 12.0),
    (106_000, none),
    (112_000, 12.2),
    (500_000, 20.0),
    (1_000_000, 20.0),
  ]

  samples = track.map(((time, seen)) => Sample { time, point: seen.map(x => Point { x, y: 10.0 }) })
  spike_times: List<Time> = [98_000, 106_000, 114_000, 700_000]
  recorded = Recording.new(meter_box(2), samples, spike_times, tracking.usual_min_speed)
  expect count_spikes(recorded, recorded.session)
    == Counts { by_place: [2, 0, 0, 0], lost: 1, still: 1 }
  expect count_bursts(recorded, recorded.session) == 2
}

type Tenths = Int where -5 <= it <= 25

test "two windows that touch add up to the one that covers both" (spikes: List<Tenths>, cut: u16) {
  recorded = short_walk(spikes.map(tenths => tenths * 100_000))
  middle = (1 + Int(cut) % 19) * 100_000
  whole = Tally.of(recorded, recorded.session)
  early = Tally.of(recorded, Span { ..recorded.session, end: middle })
  late = Tally.of(recorded, Span { ..recorded.session, start: middle })

  expect whole.spikes.mapped() + whole.spikes.lost + whole.spikes.still == spikes.size
  expect whole.spikes == joined(early.spikes, late.spikes)
  expect whole.time == joined(early.time, late.time)
}

fn joined(a: Counts, b: Counts) -> Counts {
  by_place: List<Size> = List.filled_by(4, place => a.by_place[place] + b.by_place[place])
  Counts { by_place, lost: a.lost + b.lost, still: a.still + b.still }
}
