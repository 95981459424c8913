import ./fixtures { generated_recording }
import ./generator { Plan }
import ./recording
import ./tracking
import ./tally

test "a grid's numbers each go with their own name" {
  recorded = generated_recording(Plan { cell: :steady, length: 5 * span.minute, seed: 1 })
  shown = Analysis.of(recorded, recorded.session, Method {})
  :grid(found) = shown.estimate else panic("it's a grid cell")
  visited = shown.counted.time.by_place.count(time => time > 0) / 4
  expect pattern(shown, Method {}).split_text(" · ").list() == [
    "{visited}% visited",
    "spacing {found.measured.spacing.to_fixed(1)} cm",
    "orientation {found.measured.orientation.to_fixed(1)}°",
    "gridness {found.measured.gridness.to_fixed(2)}",
  ]
}

test "a verdict's numbers each go with their own name" {
  compared = Comparison {
    verdict: :changed(Change { stretch: 12.34, turn: -6.78 }),
    likeness: 0.256,
  }

  expect verdict(compared) == "The grid has changed: spacing +12.3% · turn -6.8° · map match 0.26"
}

test "an axis that's past its limit takes the spacing's place, unless that is too" {
  (stretch, words) = each((-8.0, "one axis -12.3%"), (-8.1, "spacing -8.1%"))
  change = Change { stretch, turn: 1.0, axis_past_limit: -12.34 }
  expect verdict(Comparison { verdict: :too_noisy(change) })
    == "Too noisy to tell: {words} · turn +1.0°"
}

test "five spikes in three bursts are five mapped spikes" {
  box = fixtures.meter_box(20)
  samples =
    generator.generate(Plan { cell: :steady, length: 5 * span.minute, seed: 1 }, box).samples
  spike_times: List<span.Time> = [10_000_000, 10_006_000, 10_012_000, 10_022_000, 11_000_000]
  recorded = recording.Recording.new(box, samples, spike_times, tracking.usual_min_speed)
  expect tally.count_bursts(recorded, recorded.session) == 3
  expect spikes(Analysis.of(recorded, recorded.session, Method {}))
    == "5 spikes: 5 mapped, 0 still, 0 lost tracking"
}

test "a window with too few spikes says so" {
  recorded = fixtures.foraging_recording(5 * span.minute, 1, (_, _) => 0.1)
  expect pattern(Analysis.of(recorded, recorded.session, Method {}), Method {})
    .ends_with("no spacing: that needs 100 mapped spikes")
}

expect verdict(Comparison { verdict: :found_in_one, likeness: 0.9 })
  == "Can't tell: a grid was found in only one window · map match 0.90"

// A grid can be there and not be found, as in a box that's barely wider than its spacing.
expect verdict(Comparison { verdict: :neither_has_grid }) == "No grid was found in either window"
