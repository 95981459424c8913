// Stretches of time, and how a window slides along a session and changes its length.

// Times are whole microseconds, so that totals are exact. The range has room for Unix times.
pub type Time = Int where -max_time <= it <= max_time

pub const max_time = 4_000_000_000 * second
pub const second = 1_000_000
pub const minute = 60 * second
pub const hour = 60 * minute

// The end isn't included, so a spike belongs to only one of two spans that touch.
pub data Span { start: Time, end: Time } where start < end

pub fn Span.length(self) -> Int { @end - @start }

pub fn Span.has(self, time: Int) -> Bool { @start <= time < @end }

pub fn Span.covers(self, other: Span) -> Bool { @start <= other.start and other.end <= @end }

// Returns how long the two spans have in common.
pub fn Span.overlap(self, other: Span) -> Int {
  max(min(@end, other.end) - max(@start, other.start), 0)
}

// Returns the window of this length that starts as near to `start` as the session allows. A window
// that's longer than the session becomes the whole session.
pub fn Span.window_at(self, start: Int, length: Int) -> Span {
  require length > 0
  claim @covers(result)
  claim result.length() == min(length, @length())
  claim if @start <= start and start + length <= @end { result.start == start }

  fitted = min(length, @length())
  first = start.clamp(@start, @end - fitted)
  Span { start: first, end: first + fitted }
}

// Returns the window between two times in microseconds, or none if the session has no such window.
pub fn Span.window_between(self, start: Int, end: Int) -> Span? {
  claim (result is not none)
    == (@start <= start
      and end <= @end
      and (end - start >= 10_000_000 or (start == @start and end == @end)))
  claim if result is some(window) { window.start == start and window.end == end }

  if not (@start <= start < end <= @end) { return none }
  if end - start < min(10 * second, @length()) { none } else { Span { start, end } }
}

// Window lengths go up and down in round steps, which grow with the length.
fn length_step(length: Int) -> Int {
  if length < minute { return 10 * second }
  if length < 10 * minute { return minute }
  if length < hour { return 5 * minute }
  if length < 4 * hour { 30 * minute } else { 2 * hour }
}

pub fn longer(length: Size) -> Int {
  claim result > length

  step = length_step(length)
  (length / step + 1) * step
}

// The shortest step is as short as a window gets, unless the session is shorter still.
pub fn shorter(length: Size) -> Int {
  require length > 0
  claim 0 < result <= length

  step = length_step(length - 1)
  if length <= step { length } else { (length - 1) / step * step }
}

pub fn seconds(length: Int) -> F64 { F64(length) / F64(second) }

pub fn microseconds(time: F64) -> Int? { (time * F64(second)).round().to_int() }

// Returns none if the time is out of range. There's always room for a span to end just after it.
pub fn from_seconds(time: F64) -> Time? {
  rounded = try microseconds(time)
  if rounded < max_time { Time.of(rounded) } else { none }
}

// Writes a time or a length in seconds, with all six decimals.
pub fn exact_seconds(time: Int) -> Text {
  "{if time < 0 { "-" } else { "" }}{time.abs() / second}.{(time.abs() % second).zero_pad(6)}"
}

// Writes a length of time as 4:05 or 1:04:05, without its fraction of a second.
pub fn clock(length: Int) -> Text {
  require length >= 0

  whole = length / second
  last = (whole % 60).zero_pad(2)
  if whole < 3600 { return "{whole / 60}:{last}" }
  "{whole / 3600}:{(whole / 60 % 60).zero_pad(2)}:{last}"
}
