import ./fixtures { is_about, meter_box }
import ./tally { Counts }

fn tally_of(spikes: [Size], seconds: [Size]) -> Tally {
  time: List<Size> = seconds.map(whole => whole * span.second)
  Tally { spikes: Counts { by_place: spikes }, time: Counts { by_place: time } }
}

test "a rate is spikes over time, and a silent place isn't an unvisited one" {
  expect raw(tally_of([10, 10, 0, 0], [1, 5, 2, 0]), meter_box(2)).values == [10.0, 2.0, 0.0, none]
}

test "smoothing by nothing changes nothing" {
  counted = tally_of([10, 10, 0, 0], [1, 5, 2, 0])
  expect smoothed(counted, meter_box(2), 0.0) == raw(counted, meter_box(2))
}

test "a steady rate stays steady, wherever the animal spent its time" (seconds: [u8; 9]) {
  counted = tally_of(seconds.map(time => 3 * Int(time)), seconds.map(time => Int(time)))
  for place, rate in smoothed(counted, meter_box(3), 30.0).values {
    if seconds[place] == 0 { expect rate is none } else { expect is_about(rate, 3.0) }
  }
}

test "smoothing weighs places by their distance in centimeters" {
  // The places are 10 cm wide and 20 cm tall, and only the first has a spike.
  box = Arena { ..meter_box(2), width: 20.0, height: 40.0 }
  map = smoothed(tally_of([1, 0, 0, 0], [1, 1, 1, 1]), box, 10.0)
  (beside, above) = ((-0.5).exp(), (-2.0).exp())
  total = (1.0 + beside) * (1.0 + above)
  expect is_about(map.at(0, 0), 1.0 / total)
  expect is_about(map.at(1, 0), beside / total)
  expect is_about(map.at(0, 1), above / total)
}

// Weighs every place at once by its distance in centimeters, in a box of 5 by 3 that are 4 by 7 cm.
fn plain_rate(spikes: [u8], seconds: [u8], place: Int, width: F64) -> F64 {
  var all_spikes = 0.0, all_seconds = 0.0
  for other in 0..15 {
    distance = (4.0 * F64(other % 5 - place % 5)).hypot(7.0 * F64(other / 5 - place / 5))
    share = (-distance * distance / (2.0 * width * width)).exp()
    all_spikes += share * F64(spikes[other])
    all_seconds += share * F64(seconds[other])
  }

  all_spikes / all_seconds
}

test "smoothing agrees with one round blur, in a box that isn't square" (
  spikes: [u8; 15],
  seconds: [u8; 15],
) {
  box = Arena { ..meter_box(1), width: 20.0, height: 21.0, columns: 5, rows: 3 }
  width = each(1.0, 4.0, 50.0)
  counted = tally_of(spikes.map(count => Int(count)), seconds.map(time => Int(time)))
  for place, rate in smoothed(counted, box, width).values {
    if seconds[place] > 0 {
      expect is_about(rate, plain_rate(spikes, seconds, place, width))
    }
  }
}

test "the peak is the highest rate that isn't blank" {
  expect raw(tally_of([0, 10, 4, 0], [0, 5, 1, 0]), meter_box(2)).peak() == 4.0
  expect raw(tally_of([0], [0]), meter_box(1)).peak() is none
}

test "the patch count gives the contrast of a cell that fires at random, however it's smoothed" {
  width = each(0.0, 4.0, 6.0)
  ratios = List.filled_by(30, seed => {
    recorded =
      fixtures.nonstop_recording(fixtures.meter_box(20), 5 * span.minute, seed, (_, _) => 1.0)
    counted = Tally.of(recorded, recorded.session)
    expected = patch_count(counted, recorded.box, width) / F64(counted.spikes.mapped())
    smoothed(counted, recorded.box, width).contrast() / expected
  })

  expect 0.85 < ratios.sum() / 30.0 < 1.15
}
