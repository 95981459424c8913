const two_samples = [
  Sample { time: 0, point: Point { x: 1.5, y: -2.0 } },
  Sample { time: 20_000, point: Point { x: 3.0, y: 4.0 } },
]

test "positions are read by their columns' names, as various programs write them" {
  text = each(
    "time,x,y\n0,1.5,-2\n0.02,3,4\n",
    "\u{feff}\"Time\",\"X\",\"Y\"\r\n0,1.5,-2\r\n\r\n2e-2,3,4",
    "y\tx\theading\ttime\n-2\t1.5\t90\t0\n4\t3\t91\t0.02\n",
    "time, x, y\n0, 1.5, -2\n0.02, 3, 4\n",
  )
  expect read_positions(text) == two_samples
}

test "a position that lacks either coordinate is lost" {
  samples = read_positions("time,x,y\n0,,\n1,NaN,nan\n2,5,NA\n3,,5\n")
  expect samples.size == 4 and samples.all(sample => sample.point is none)
}

test "a mistake in the positions is refused with its line" {
  expect read_positions(each("", "0,1,2\n1,1,2", "time,x\n0,1")) fails BadLine {
    line: 1,
    mistake: :no_header,
  }

  expect read_positions("time,x,y\n0,1,2\n\nNaN,1,2") fails BadLine { line: 4, mistake: :bad_time }
  expect read_positions("time,x,y\n1e300,1,2") fails BadLine { line: 2, mistake: :time_too_large }
  expect read_positions("time,x,y\n1,1,2\n{each(1, 0)},1,2") fails BadLine {
    line: 3,
    mistake: :time_not_later,
  }

  expect read_positions("time,x,y\n0,{each("inf", "3cm")},2") fails BadLine {
    line: 2,
    mistake: :bad_coordinate,
  }

  expect read_positions("time,x,y\n0,1,2") fails BadLine { mistake: :too_few_samples, .. }
  expect read_positions("time,x,y\n0,1,2\n1,1") fails csv.ParseError { line: 3, .. }
}

test "a column that's named twice is refused, however it's spelled" {
  header = each("time,X,Y,x,y", "time,x,y, x, y", "Time,x,y,time,heading")
  expect read_positions("{header}\n0,310,220,1,2\n1,320,230,3,4\n") fails csv.ParseError {
    line: 1,
    kind: :duplicate_column,
  }
}

test "spikes are read one to a line, with repeats and in any order" {
  expect read_spikes("{each("", "time\n", "\u{feff}\"Time\"\r\n")}0.5\n\n 0.25\r\n0.5")
    == [500_000, 250_000, 500_000]
  expect read_spikes("").is_empty()
}

test "a spike that can't be read isn't taken for a heading" {
  expect read_spikes(each("0.5s\n1", "NaN\n1", "1,2\n3,4")) fails BadLine {
    line: 1,
    mistake: :bad_time,
  }

  expect read_spikes("1\ntime") fails BadLine { line: 2, mistake: :bad_time }
}

test "damaged files are read or refused, and don't cause a panic" (position: u8, byte: u8?) {
  var input = copy "time,x,y\n0,1.5,-2\n0.02,NaN,\n0.04,3e1,4\n".bytes
  at = Int(position) % input.size
  if byte is some(other) { input[at] = other } else { input.truncate(at) }
  _ = read_positions(input.utf8_lossy()) catch _ { [] }
  _ = read_spikes(input.utf8_lossy()) catch _ { [] }
}
