import ./fixtures { grid_of }
import ./tally { Counts }

fn tally_of(spikes: Size, time: Size) -> Tally {
  Tally { spikes: Counts { by_place: [spikes] }, time: Counts { by_place: [time] } }
}

// The grid's window has 9,000 units of time spent moving, and both have plenty of spikes.
fn could_hide_in(other_time: Size, grid: Grid, likeness: F64?) -> Bool {
  could_hide(grid, tally_of(500, 9000), tally_of(500, other_time), likeness)
}

test "a grid could have been missed down to a match of 0.5, or 0.25 below its peaks' height" {
  (strong, weak) = (grid_of(50.0, 20.0), grid_of(50.0, 20.0, height: 0.6))
  expect could_hide_in(9000, strong, 0.5) and not could_hide_in(9000, strong, 0.49)
  expect could_hide_in(9000, weak, 0.36) and not could_hide_in(9000, weak, 0.34)
}

test "with a wider margin, it could have been missed at a lower match" {
  unsure = grid_of(50.0, 20.0, likeness_margin: 0.6)
  expect could_hide_in(9000, unsure, 0.31) and not could_hide_in(9000, unsure, 0.29)
}

test "a shorter window may match less well, and one that's too short to show the grid says nothing" {
  // In a ninth of the time, it would give half of the map's variance, and in 6% of it, 35%.
  found = grid_of(50.0, 20.0)
  expect could_hide_in(1000, found, 0.26) and not could_hide_in(1000, found, 0.24)
  likeness: F64? = each(none, some(-0.5))
  expect could_hide_in(531, found, likeness) and not could_hide_in(549, found, likeness)
}

test "under 100 spikes hide a grid only if its own rate would have given under 100 too" {
  (grid, found_in) = (grid_of(50.0, 20.0), tally_of(200, 1000))
  expect could_hide(grid, found_in, tally_of(99, 499), none)
  expect not could_hide(grid, found_in, each(tally_of(99, 500), tally_of(100, 499)), none)
}

test "the margin for a match is 0.25, and wider with under 100 bursts" {
  expect likeness_margin(each(100.0, 5000.0)) == 0.25 and likeness_margin(50.0) == 0.5
}

test "a burst counts for less in a flat map, and never for more than one" {
  expect effective_bursts(800, 0.125, 0.6) == 200.0 and effective_bursts(800, 0.5, 1.0) == 200.0
  expect effective_bursts(800, each(0.5, 3.0), 0.6) == 800.0
}
