import ./fixtures { is_about, meter_box, generated_recording }
import ./tally { Tally }

test "a seed always makes the same session, and another seed doesn't" {
  plan = Plan { cell: :steady, length: span.minute, seed: 7 }
  expect generate(plan, meter_box(20)) == generate(plan, meter_box(20))
  expect generate(plan, meter_box(20)) != generate(Plan { ..plan, seed: 8 }, meter_box(20))
}

test "the rat covers the box in ten minutes, and is sometimes still or lost" {
  recorded = generated_recording(Plan { cell: :steady, length: 10 * span.minute, seed: each(1..4) })
  counted = Tally.of(recorded, recorded.session)
  expect recorded.session.length() == 10 * span.minute
  expect counted.time.by_place.count(time => time > 0) >= 380
  expect counted.time.mapped() > 8 * span.minute
  expect counted.spikes.still > 0 and counted.spikes.lost > 0
}

test "the cell fires fastest at six places around each crest, at its spacing and orientation" {
  angle = (12.0 + 60.0 * F64(each(0..6))).to_radians()
  rate = grid_rate(42.0 + 40.0 * angle.cos(), 55.0 + 40.0 * angle.sin(), 40.0, 12.0)
  expect is_about(rate, background_rate + peak_rate)
  expect grid_rate(42.0 + 20.0 * angle.cos(), 55.0 + 20.0 * angle.sin(), 40.0, 12.0) < 0.2
}
