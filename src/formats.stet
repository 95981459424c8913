// Reads the two files of a real recording. A line that makes no sense is refused and never skipped,
// since a skipped spike would be neither mapped nor counted as excluded.
import csv
import ./arena { Point }
import ./span { Time }
import ./tracking { Sample }

pub table Mistake | message: LogLine {
  no_header       | "expected a header that names the columns time, x and y"
  bad_time        | "expected a time in seconds"
  time_too_large  | "the time is too large to be in seconds"
  time_not_later  | "the time isn't later than the one before it"
  bad_coordinate  | "expected x and y in centimeters, or blank or NaN for lost tracking"
  too_few_samples | "expected at least two positions"
}

pub data BadLine { line: Int, mistake: Mistake }

pub BadLine is Shown {
  fn text(self) -> LogLine { "line {@line}: {@mistake.message}" }
}

// Reads a table with a header. Columns other than time, x and y are ignored.
pub fn read_positions(text: Str) -> List<Sample> {
  claim if succeeds {
    result.size >= 2 and every i in 1..result.size { result[i - 1].time < result[i].time }
  }

  var rows = csv.named_reader(text, csv.guess_separator(text)), samples = List<Sample>()
  rows.rename_columns(name => name.trim().lower_ascii())
  names = rows.names
  (some(time_at), some(x_at), some(y_at)) = (names.find("time"), names.find("x"), names.find("y"))
    else fail BadLine { line: 1, mistake: :no_header }

  while rows.next() {
    time = read_time(rows.row[time_at], rows.line)
    if samples.last() is some(previous) and time <= previous.time {
      fail BadLine { line: rows.line, mistake: :time_not_later }
    }

    x = read_coordinate(rows.row[x_at], rows.line)
    y = read_coordinate(rows.row[y_at], rows.line)
    samples.push(Sample { time, point: point_of(x, y) })
  }

  if samples.size < 2 { fail BadLine { line: rows.line, mistake: :too_few_samples } }
  samples
}

fn point_of(x: F64?, y: F64?) -> Point? { Point { x: try x, y: try y } }

// Reads a time from each line, after an optional heading of `time`.
pub fn read_spikes(text: Str) -> List<Time> {
  var times = List<Time>()
  for at, line in text.lines() {
    is_heading = at == 0 and line.trim().trim_chars("\"").equals_no_case_ascii("time")
    if not is_heading and not line.is_blank() { times.push(read_time(line, at + 1)) }
  }

  times
}

fn read_time(cell: Str, line: Int) -> Time {
  seconds = cell.trim().to_float() else fail BadLine { line, mistake: :bad_time }
  span.from_seconds(seconds) else fail BadLine { line, mistake: :time_too_large }
}

// Returns none where tracking was lost. R writes that as NA.
fn read_coordinate(cell: Str, line: Int) -> F64? {
  word = cell.trim()
  if word.is_empty() or word == "NA" or word.equals_no_case_ascii("nan") { return none }
  number = word.to_float() else fail BadLine { line, mistake: :bad_coordinate }
  number
}
