// The words and numbers that describe a window.
import ./analysis { Analysis, Method }
import ./arena { Arena }
import ./chance
import ./change { Change }
import ./comparison { Comparison }
import ./span { Span }

pub fn arena_size(box: Arena) -> Text {
  if box.is_round {
    return "{box.width} cm round, {box.floor_count().with_noun("place")}"
  }

  "{box.width} × {box.height} cm, {box.columns} × {box.rows} places"
}

// Times are counted from the start of the session.
pub fn period(window: Span, session: Span) -> Text {
  "{span.clock(window.start - session.start)}–{span.clock(window.end - session.start)}"
}

pub fn table_summary(row_count: Int, pinned: Span?, session: Span) -> Text {
  rows = row_count.with_noun("row", "rows")
  pin = pinned else return "{rows} · nothing is pinned to compare with"
  "{rows} · compared with the pinned window, {period(pin, session)}"
}

pub fn spikes(shown: Analysis) -> Text {
  counts = shown.counted.spikes
  total = counts.mapped() + counts.still + counts.lost
  "{total.with_noun("spike", "spikes")}: {counts.mapped().with_commas()} mapped, "
    + "{counts.still.with_commas()} still, {counts.lost.with_commas()} lost tracking"
}

pub fn pattern(shown: Analysis, method: Method) -> Text {
  finding = match shown.estimate {
    :too_little_visited => "no spacing: that needs {method.min_coverage}% of the box"
    :too_few_spikes => "no spacing: that needs {chance.min_spikes} mapped spikes"
    :no_grid => "no spacing: no grid was found"
    :grid(found) => "spacing {spacing(found.measured.spacing)} cm · "
      + "orientation {orientation(found.measured.orientation)}° · "
      + "gridness {gridness(found.measured.gridness)}"
  }

  "{shown.percent_visited}% visited · {finding}"
}

// The viewer and the table both round their numbers by these, so that they agree.
pub fn spacing(centimeters: F64) -> Text { centimeters.to_fixed(1) }

pub fn gridness(score: F64) -> Text { score.to_fixed(2) }

pub fn likeness(r: F64) -> Text { r.to_fixed(2) }

// An angle that rounds up to 60° is the same as 0°.
pub fn orientation(degrees: F64) -> Text { degrees.round_to(1).floor_mod(60.0).to_fixed(1) }

expect orientation(59.96) == "0.0" and orientation(59.94) == "59.9"

// A row's rate, whether it's shown or saved.
pub fn rate(hertz: F64) -> Text { hertz.to_fixed(2) }

pub fn verdict(compared: Comparison) -> Text {
  finding = match compared.verdict {
    :overlapping => "Slide clear of the pinned window to compare with it"
    :too_little_visited => "Can't compare: too little of the box was visited"
    :too_few_spikes => "Can't tell: there are too few spikes to find a grid"
    :holds(change) => "The pattern holds: {difference(change)}"
    :out_of_line(change) => "Same shape, out of line: {difference(change)}"
    :changed(change) => "The grid has changed: {difference(change)}"
    :too_noisy(change) => "Too noisy to tell: {difference(change)}"
    :only_pinned_has_grid => "Only the pinned window has a grid"
    :only_current_has_grid => "This window has a grid, but the pinned one has none"
    :found_in_one => "Can't tell: a grid was found in only one window"
    :neither_has_grid => "No grid was found in either window"
  }

  if compared.likeness is some(r) { "{finding} · map match {likeness(r)}" } else { finding }
}

fn difference(change: Change) -> Text {
  (name, stretch) = if change.keeps_mean_spacing() and change.axis_past_limit is some(axis) {
    ("one axis", axis)
  } else {
    ("spacing", change.stretch)
  }

  "{name} {signed(stretch)}% · turn {signed(change.turn)}°"
}

pub fn signed(number: F64) -> Text {
  "{if number.round_to(1) < 0.0 { "-" } else { "+" }}{number.abs().to_fixed(1)}"
}

expect signed(1.26) == "+1.3" and signed(-1.26) == "-1.3" and signed(-0.01) == "+0.0"
