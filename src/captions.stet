// The words and numbers that describe a window.
import ./analysis { Analysis, Method }
import ./span { Span }

// Times are counted from the start of the session.
pub fn period(window: Span, session: Span) -> Text {
  "{span.clock(window.start - session.start)}–{span.clock(window.end - session.start)}"
}

pub fn spikes(shown: Analysis) -> Text {
  counts = shown.counted.spikes
  total = counts.mapped() + counts.still + counts.lost
  "{total.with_noun("spike", "spikes")}: {counts.mapped().with_commas()} mapped, "
    + "{counts.still.with_commas()} still, {counts.lost.with_commas()} lost tracking"
}

pub fn pattern(shown: Analysis, method: Method) -> Text {
  finding = match shown.estimate {
    :too_little_visited => "no spacing: that needs {method.min_coverage}% of the box"
    :no_grid => "no spacing: no grid was found"
    :grid(found) =>
      "spacing {found.spacing.to_fixed(1)} cm · orientation {orientation(found.orientation)} · "
        + "gridness {found.gridness.to_fixed(2)}"
  }

  "{analysis.coverage(shown.counted)}% visited · {finding}"
}

// An angle that rounds up to 60° is the same as 0°.
fn orientation(degrees: F64) -> Text { "{degrees.round_to(1).floor_mod(60.0).to_fixed(1)}°" }

expect orientation(59.96) == "0.0°" and orientation(59.94) == "59.9°"
