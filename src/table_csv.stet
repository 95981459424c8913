// The session's table as it's saved or printed.
import ./analysis { Estimate }
import ./captions
import ./comparison { Verdict }
import ./session_table { Row, SessionTable }
import ./span { Span }

const header = "start_s,end_s,spikes,mapped,still,lost,moving_s,visited_percent,mean_hz,peak_hz,"
  + "spacing_cm,orientation_deg,gridness,no_spacing,"
  + "pin_start_s,pin_end_s,match,stretch_percent,turn_deg,result"

// No cell has a comma or a quote in it, so none is quoted.
pub fn text(whole: SessionTable) -> Text {
  var lines = "{header}\n"
  for row in whole.rows {
    lines.add("{cells(row, whole.pinned).map(cell => cell else "").join(",")}\n")
  }

  lines
}

// They're in the header's order, with none for what the row doesn't have.
fn cells(row: Row, pinned: Span?) -> List<Text?> {
  (grid, change) = (row.grid(), row.change())
  [
    span.exact_seconds(row.window.start),
    span.exact_seconds(row.window.end),
    "{row.spike_count()}",
    "{row.mapped}",
    "{row.still}",
    "{row.lost}",
    span.exact_seconds(row.moving_time),
    "{row.percent_visited}",
    row.mean_rate.map(rate => captions.rate(rate)),
    row.peak_rate.map(rate => captions.rate(rate)),
    grid.map(found => captions.spacing(found.spacing)),
    grid.map(found => captions.orientation(found.orientation)),
    grid.map(found => captions.gridness(found.gridness)),
    no_spacing_word(row.estimate),
    pinned.map(pin => span.exact_seconds(pin.start)),
    pinned.map(pin => span.exact_seconds(pin.end)),
    row.likeness().map(r => captions.likeness(r)),
    change.map(found => without_plus(found.stretch)),
    change.map(found => without_plus(found.turn)),
    row.compared.map(compared => result_word(compared.verdict)),
  ]
}

fn without_plus(number: F64) -> Text { captions.signed(number).trim_prefix("+") }

// People's scripts look for these words, so they don't follow the names in the code.
table no_spacing_word(estimate: Estimate) -> Text? {
  :too_little_visited => "too_little_visited"
  :too_few_spikes     => "too_few_spikes"
  :no_grid            => "no_grid"
  :grid(_)            => none
}

table result_word(verdict: Verdict) -> Text {
  :holds(_)              => "holds"
  :changed(_)            => "changed"
  :out_of_line(_)        => "out_of_line"
  :too_noisy(_)          => "too_noisy"
  :only_pinned_has_grid  => "only_pinned_has_grid"
  :only_current_has_grid => "only_row_has_grid"
  :found_in_one          => "found_in_one"
  :neither_has_grid      => "neither_has_grid"
  :too_few_spikes        => "too_few_spikes"
  :too_little_visited    => "too_little_visited"
  :overlapping           => "overlapping"
}
