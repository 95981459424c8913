import ./arena { Point }
import ./fixtures { meter_box }

// The animal runs from 1 s to 1.5 s, and rests until 2 s.
fn run_and_rest(spike_times: [Time]) -> Recording {
  samples = [(1_000_000, 10.0), (1_500_000, 20.0), (2_000_000, 20.0)].map(((time, x)) => Sample {
    time,
    point: Point { x, y: 50.0 },
  })

  Recording.new(meter_box(20), samples, spike_times, tracking.usual_min_speed)
}

test "spikes are put in order, and take the activity of their moment" {
  [first, second, third] =
    run_and_rest([1_500_000, 1_499_999, 1_000_000]).spikes else panic("there are three")
  expect first.time == 1_000_000 and first.activity is :moving(_)
  expect second.time == 1_499_999 and second.activity is :moving(_)
  expect third.time == 1_500_000 and third.activity is :still(_)
}

test "the session takes in spikes from before and after the samples, as lost tracking" {
  recorded = run_and_rest([2_000_000, 400_000])
  expect recorded.session == Span { start: 400_000, end: 2_000_001 }
  expect recorded.spikes.map(spike => spike.activity) == [:lost, :lost]
}

test "a cell that never fired has a session too" {
  expect run_and_rest([]).session == Span { start: 1_000_000, end: 2_000_000 }
}

test "a window has the steps that reach into it, and no others" {
  recorded = run_and_rest([])
  expect recorded.steps_in(Span { start: 1_000_000, end: 1_500_000 }) == recorded.steps[..1]
  expect recorded.steps_in(Span { start: 1_500_000, end: 1_500_001 }) == recorded.steps[1..]
  expect recorded.steps_in(Span { start: 1_499_999, end: 1_500_001 }) == recorded.steps
}
