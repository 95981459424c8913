// The command line.
import cli
import ./analysis { Method, Percent }
import ./arena { Arena, Point }
import ./generator { Cell, Plan }
import ./rates
import ./span { Span }
import ./tracking

// Shows where a nerve cell fired, in a window that slides along a recording. With no files, it
// generates a recording. Lengths are in centimeters, and times in the files are in seconds.
// In the viewer, t opens a table of the whole session, with rows as long as the window, and s saves
// it in the current folder as table-1.csv, or under the lowest free number. ? lists the other keys.
// --window and --pin have to lie inside the session, and last at least 10 s or the whole session.
// Places are 5 cm wide by default. If both sides of the box are under 1 m, they're a twentieth of
// the shorter side, but at least 2.5 cm.
pub data Options {
  positions: cli.File?,  // a table with the columns time, x and y
  spikes: cli.File?,  // a firing time on each line
  box: BoxSize?,  // the box's size, as 100 or 150x100, which files need
  corner: Corner?,  // the box's bottom left corner, if it isn't 0,0
  is_round: Bool,  // the arena is the circle that just fits in a square --box (needs files)
  place_size: Positive?,  // how wide a place on the map is (default: 5, or less in a small box)
  smoothing: NotNegative = rates.usual_smoothing,  // the standard deviation of the map's blur
  min_speed: NotNegative = tracking.usual_min_speed,  // below this many cm/s, the animal is still
  min_coverage: Percent = analysis.usual_min_coverage,  // how much of the arena a spacing needs
  cell: Cell?,  // what the generated cell does (default: turning)
  minutes: Minutes?,  // how long the generated recording is (default: 60)
  seed: Int?,  // which recording to generate (default: 1)
  window: Period?,  // the first window, in seconds on the recording's own clock
  pin: Period?,  // a window to pin, on the same clock
  prints_table: Bool,  // print the table that s would save (at most 10,000 rows), and exit
}
  where (positions is none) == (spikes is none), "expected both POSITIONS and SPIKES, or neither",
    // The positions can't say how large the box is, since the animal may have kept to part of it.
    positions is none or box is not none, "files need --box, to tell how much of it was visited",
    positions is none or (cell is none and minutes is none and seed is none),
    "--cell, --minutes and --seed are for a generated recording",
    not is_round or positions is not none,
    "--round needs files, since a generated animal explores the whole box",
    not is_round or (box is some(size) and size.width == size.height),
    "--round needs a --box whose sides are equal"

pub Options is cli.Cli {
  positions as "POSITIONS",
  spikes as "SPIKES",
  box as "--box WxH",
  corner as "--corner X,Y",
  is_round as "--round",
  place_size as "--place-size CM",
  smoothing as "--smoothing CM",
  min_speed as "--min-speed SPEED",
  min_coverage as "--min-coverage PERCENT",
  cell as "--cell",
  window as "--window FROM,TO",
  pin as "--pin FROM,TO",
  prints_table as "--table"
}

pub type Positive = F64 where it > 0.0, "has to be more than 0"
pub type NotNegative = F64 where it >= 0.0, "can't be negative"
pub type Minutes = Int where 1 <= it <= 24 * 60

pub data BoxSize { width: F64, height: F64 }

pub BoxSize is Shown {
  fn text(self) -> Text { "{@width}x{@height}" }
}

pub BoxSize is FromText {
  misfit = "must be a size such as 100 or 150x100"

  fn read(text: Str) -> BoxSize? {
    (first, second) = text.cut('x')
    (width, height) = (try first.to_float(), try (second else first).to_float())
    if width > 0.0 and height > 0.0 { BoxSize { width, height } } else { none }
  }
}

// With 5 cm places, a small box has too few pairs of them to correlate at the shifts around a
// grid's peaks.
fn BoxSize.usual_place_size(self) -> F64 {
  claim if @width >= 100.0 or @height >= 100.0 { result == 5.0 }

  if @width < 100.0 and @height < 100.0 { max(min(@width, @height) / 20.0, 2.5) } else { 5.0 }
}

pub data Corner { point: Point }

pub Corner is Shown {
  fn text(self) -> Text { "{@point.x},{@point.y}" }
}

pub Corner is FromText {
  misfit = "must be a point such as -50,-50"

  fn read(text: Str) -> Corner? {
    (x, y) = text.cut(',')
    Corner { point: Point { x: try x.to_float(), y: try (try y).to_float() } }
  }
}

// In seconds. Whether it makes a window isn't known until the recording has been read.
pub data Period { from: F64, to: F64 }

pub Period is Shown {
  fn text(self) -> Text { "{@from},{@to}" }
}

pub Period is FromText {
  misfit = "must be two times in seconds, such as 0,300"

  fn read(text: Str) -> Period? {
    (from, to) = text.cut(',')
    Period { from: try from.to_float(), to: try (try to).to_float() }
  }
}

pub fn Period.window_in(self, session: Span) -> Span? {
  session.window_between(try span.microseconds(@from), try span.microseconds(@to))
}

// Returns none if the box would have no places, or too many.
pub fn Options.divided_box(self) -> Arena? {
  size = @box else BoxSize { width: 100.0, height: 100.0 }
  corner = @corner?.point else Point { x: 0.0, y: 0.0 }
  place_size = @place_size else size.usual_place_size()
  Arena { ..try Arena.divided(corner, size.width, size.height, place_size), is_round: @is_round }
}

pub fn Options.method(self) -> Method {
  Method { smoothing: @smoothing, min_coverage: @min_coverage }
}

pub fn Options.plan(self) -> Plan {
  Plan { cell: @cell else :turning, length: (@minutes else 60) * span.minute, seed: @seed else 1 }
}
