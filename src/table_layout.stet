// The session's table as lines of text, for a screen of any width.
import ./analysis { Estimate }
import ./captions
import ./comparison { Verdict }
import ./session_table { Row }
import ./span { Span }

// From left to right, with the two lines of each one's heading. `grid` has the spacing, the
// orientation and the gridness, so that the reason for having none can be written across all three.
table Column | above: Str            | below: Str {
  time       | ""                    | "Time"
  visited    | "Share"               | "visited"
  mapped     | "Mapped"              | "spikes"
  rate       | "Mean"                | "Hz"
  grid       | "Spacing Orien- Grid" | "     cm tation ness"
  likeness   | "Map"                 | "match"
  verdict    | ""                    | "Result"
}

const most_needed_first: List<Column> = [
  :time,
  :grid,
  :verdict,
  :rate,
  :likeness,
  :mapped,
  :visited,
]

// Each column is as wide as its longest cell in any row, so nothing shifts as the table scrolls.
pub type Layout { session: Span, widths: List<Int> }

pub fn Layout.of(rows: [Row], session: Span) -> Layout {
  widths = Column.all.map(column => {
    var width = max(column.above.char_count(), column.below.char_count())
    for row in rows { width = max(width, column.cell(row, session).char_count()) }
    width
  })

  Layout { session, widths }
}

// `room` is how many characters a line may have.
pub fn Layout.headings(self, room: Int) -> List<Text> {
  [@joined(room, column => column.above), @joined(room, column => column.below)]
}

pub fn Layout.line(self, room: Int, row: Row) -> Text {
  @joined(room, column => column.cell(row, @session))
}

// A column that doesn't fit is left out, since a number that was cut short would be a wrong one.
fn Layout.joined(self, room: Int, text_of: fn(Column) -> Text) -> Text {
  var shown = List<Column>(), spare = room + 1
  for column in most_needed_first {
    if @widths[Int(column)] + 1 <= spare {
      shown.push(column)
      spare -= @widths[Int(column)] + 1
    }
  }

  cells = shown.sorted_by(column => Int(column)).map(column => {
    (text, width) = (text_of(column), @widths[Int(column)])
    if column is :verdict { text.pad_end(width) } else { text.pad_start(width) }
  })

  cells.join(if spare >= shown.size - 1 { "  " } else { " " })
}

// What the row doesn't have is blank.
fn Column.cell(self, row: Row, session: Span) -> Text {
  match self {
    :time => captions.period(row.window, session)
    :visited => "{row.percent_visited}%"
    :mapped => "{row.mapped}"
    :rate => row.mean_rate.map(rate => captions.rate(rate)) else ""
    :grid => grid_cell(row.estimate)
    :likeness => row.likeness().map(r => captions.likeness(r)) else ""
    :verdict => row.compared.map(compared => short_result(compared.verdict)) else ""
  }
}

fn grid_cell(estimate: Estimate) -> Text {
  match estimate {
    :too_little_visited => "too little visited"
    :too_few_spikes => "too few spikes"
    :no_grid => "no grid found"
    :grid(found) => {
      orientation = captions.orientation(found.measured.orientation).pad_start(5)
      "{captions.spacing(found.measured.spacing)} {orientation}° {captions.gridness(found.measured.gridness)}"
    }
  }
}

// With any more than 11 characters, a long session's table wouldn't fit in 80 columns.
table short_result(verdict: Verdict) -> Text {
  :holds(_)              => "holds"
  :changed(_)            => "changed"
  :out_of_line(_)        => "out of line"
  :too_noisy(_)          => "too noisy"
  :only_pinned_has_grid  => "only pinned"
  :only_current_has_grid => "only here"
  :found_in_one          => "can't tell"
  :neither_has_grid      => "none found"
  :too_few_spikes        => "few spikes"
  :too_little_visited    => "few places"
  :overlapping           => "overlapping"
}
