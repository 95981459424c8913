const session = Span { start: 100, end: 200 }

test "a span has its start and not its end" {
  expect session.has(100) and session.has(199)
  expect not session.has(99) and not session.has(200)
}

test "spans that only touch have nothing in common" {
  expect session.overlap(Span { start: 200, end: 300 }) == 0
  expect session.overlap(Span { start: 170, end: 300 }) == 30
  expect session.overlap(Span { start: 0, end: 50 }) == 0
}

test "a window stops at the ends of the session, and keeps its length" {
  expect session.window_at(120, 30) == Span { start: 120, end: 150 }
  expect session.window_at(-5, 30) == Span { start: 100, end: 130 }
  expect session.window_at(190, 30) == Span { start: 170, end: 200 }
  expect session.window_at(150, 500) == session
}

test "each longer length is undone by a shorter one" {
  var length = 10 * second
  while length < 48 * hour {
    expect shorter(longer(length)) == length
    length = longer(length)
  }
}

test "an odd length goes to the next round one" {
  expect longer(150 * second) == 3 * minute
  expect shorter(150 * second) == 2 * minute
  expect shorter(10 * second) == 10 * second
  expect shorter(3 * second) == 3 * second
}

expect from_seconds(0.02) == 20_000
expect from_seconds(1_800_000_000.000_001) == 1_800_000_000_000_001
expect from_seconds(1e10) is none
expect from_seconds(4e9) is none
expect from_seconds(-4e9) == -max_time and from_seconds(-4.1e9) is none
expect exact_seconds(0) == "0.000000" and exact_seconds(-1) == "-0.000001"
expect exact_seconds(max_time - 1) == "3999999999.999999"
expect clock(245 * second + 999_999) == "4:05"
expect clock(hour + 245 * second) == "1:04:05"
