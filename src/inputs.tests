// The files that the end-to-end tests read.
import ./fixtures
import ./span

pub data Files { positions: Text, spikes: Text }

// Each of `positions` is a time, an x and a y.
pub fn Files.of(positions: [Text], spikes: [Text]) -> Files {
  Files {
    positions: "time,x,y\n{positions.join("\n")}\n",
    spikes: spikes.map(time => "{time}\n").join(""),
  }
}

// The rat runs for a second, rests for half of one, and is then lost.
pub fn walk() -> Files {
  Files.of(
    ["100,-20,0", "100.5,-10,0", "101,0,0", "101.5,0,0", "102,,"],
    ["100.1", "100.2", "100.7", "101.2", "101.3", "101.9"],
  )
}

// The first of its 18 positions is outside a 1 m box.
pub fn stray() -> Files {
  Files { ..Files.of(List.filled_by(18, at => "{100 + at},{at - 1},0"), []), spikes: walk().spikes }
}

const five_spikes: List<Text> = ["999", "1000", "1003", "1005", "1026"]

// The rat crosses a 1 m box in 25 s, and the cell also fires a second before and after that.
pub fn crossing() -> Files {
  positions = List.filled_by(251, at => "{1000 + at / 10}.{at % 10},{1.0 + 0.36 * F64(at)},52")
  Files.of(positions, five_spikes)
}

// A table of ten-second rows would have one row too many.
pub fn long_session() -> Files { Files.of(["0,1,1", "100001,1,1"], five_spikes) }

// It's as long, but has no spikes, and one of its two positions is outside a 1 m box.
pub fn long_session_half_outside() -> Files { Files.of(["0,1,1", "100001,101,1"], []) }

// The rat runs east at 10 cm/s, with 100 positions from this x.
pub fn eastward_run(first_x: F64) -> Files {
  Files.of(List.filled_by(100, at => "{at / 10}.{at % 10},{first_x + F64(at)},52"), ["1", "9.85"])
}

// The rat takes a second from each of a 20 cm circle's twelve places to the next. `shift` is added
// to every coordinate.
pub fn round_tour(seconds: Int, shift: F64 = 0.0) -> Files {
  xs = [7.5, 12.5, 12.5, 17.5, 17.5, 12.5, 12.5, 7.5, 7.5, 2.5, 2.5, 7.5]
  ys = [2.5, 2.5, 7.5, 7.5, 12.5, 12.5, 17.5, 17.5, 12.5, 12.5, 7.5, 7.5]
  positions = List.filled_by(10 * seconds + 1, at => {
    (from, to, share) = (at / 10, at.ceil_div(10), F64(at % 10) / 10.0)
    x = shift + xs[from] + (xs[to] - xs[from]) * share
    y = shift + ys[from] + (ys[to] - ys[from]) * share
    "{at / 10}.{at % 10},{x},{y}"
  })

  Files.of(positions, ["2", "5"])
}

// Ten minutes of a steady 45 cm grid, while the rat keeps within 43.5 cm of a 1 m box's middle.
pub fn grid_in_circle() -> Files {
  samples = fixtures.round_walk(10 * span.minute, 1, 43.5)
  spike_times = fixtures.spikes_along(samples, 1, (point, _) => {
    0.1 + 12.0 * fixtures.bumps(point, 45.0, 10.0)
  })

  positions = samples.filter_map(sample => {
    sample.point.map(point => "{span.exact_seconds(sample.time)},{point.x},{point.y}")
  })

  Files.of(positions, spike_times.map(time => span.exact_seconds(time)))
}
