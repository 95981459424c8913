import ./fixtures { is_about, meter_box }
import ./tally { Counts }

fn tally_of(spikes: [Size], seconds: [Size]) -> Tally {
  time: List<Size> = seconds.map(whole => whole * span.second)
  Tally { spikes: Counts { by_place: spikes }, time: Counts { by_place: time } }
}

test "a rate is spikes over time, and a silent place isn't an unvisited one" {
  expect raw(tally_of([10, 10, 0, 0], [1, 5, 2, 0]), meter_box(2)).values == [10.0, 2.0, 0.0, none]
}

test "smoothing by nothing changes nothing" {
  counted = tally_of([10, 10, 0, 0], [1, 5, 2, 0])
  expect smoothed(counted, meter_box(2), 0.0) == raw(counted, meter_box(2))
}

test "a steady rate stays steady, wherever the animal spent its time" (seconds: [u8; 9]) {
  counted = tally_of(seconds.map(time => 3 * Int(time)), seconds.map(time => Int(time)))
  for place, rate in smoothed(counted, meter_box(3), 30.0).values {
    if seconds[place] == 0 { expect rate is none } else { expect is_about(rate, 3.0) }
  }
}

test "smoothing weighs places by their distance in centimeters" {
  // The places are 10 cm wide and 20 cm tall, and only the first has a spike.
  box = Arena { ..meter_box(2), width: 20.0, height: 40.0 }
  map = smoothed(tally_of([1, 0, 0, 0], [1, 1, 1, 1]), box, 10.0)
  (beside, above) = ((-0.5).exp(), (-2.0).exp())
  total = (1.0 + beside) * (1.0 + above)
  expect is_about(map.at(0, 0), 1.0 / total)
  expect is_about(map.at(1, 0), beside / total)
  expect is_about(map.at(0, 1), above / total)
}

test "the peak is the highest rate that isn't blank" {
  expect raw(tally_of([0, 10, 4, 0], [0, 5, 1, 0]), meter_box(2)).peak() == 4.0
  expect raw(tally_of([0], [0]), meter_box(1)).peak() is none
}
