import ./span { second }

fn between(start: Int, end: Int) -> Span { Span { start, end } }

test "the rows run both ways from the window, with a shorter one at each end" {
  expect windows(between(-5, 31), between(10, 20))
    == [between(-5, 0), between(0, 10), between(10, 20), between(20, 30), between(30, 31)]
}

test "there's no shorter row where nothing is left" {
  expect windows(between(0, 20), each(between(0, 10), between(10, 20)))
    == [between(0, 10), between(10, 20)]
  expect windows(between(0, 20), between(0, 20)) == [between(0, 20)]
}

test "10,000 rows are allowed, and the shorter ones count" {
  (day, first) = (between(0, 100_000 * second), between(0, 10 * second))
  expect windows(day, first).size == 10_000
  expect windows(between(0, day.end + 1), first) fails TooManyRows { count: 10_001 }
  expect windows(day, between(1, first.end + 1)) fails TooManyRows { count: 10_001 }
}

test "the longest session is refused before any row is made" {
  expect windows(
    between(-span.max_time, span.max_time),
    between(0, 10 * second),
  ) fails TooManyRows { count: 800_000_000 }
}
