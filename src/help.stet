// The help that opens over either screen.
import extra/term_ui as ui

pub const text = """
  ← →  h l        slide by a tenth of the window
  PgUp PgDn  H L  slide by the whole window
  Home End  g G   go to the start or the end
  ↑ ↓  + -        lengthen or shorten the window
  space           play or pause
  p  u            pin this window, or unpin
  f               flip between this window's maps and the pinned ones
  r               show raw or smoothed rates
  t               open the whole session's table, or close it (or Esc)
                  ↑ ↓ PgUp PgDn Home End select a row; Enter goes there
  s               save that table here as table-1.csv, or the next free
  --table         print it instead, with --window and --pin FROM,TO

  Path             red dots are the mapped spikes
  Rate             spikes over time spent moving; blank if unvisited
  Autocorrelogram  the rate map's match with shifted copies of itself;
                   + marks the peaks that give spacing and orientation
  Orientation      counterclockwise from the x axis, from 0° to 60°
  Match            the pinned map against a window around each time;
                   blank if they overlap, too little was visited,
                   or the cell was silent
  """

pub fn show(edit is_open: Bool) {
  ui.dialog("help", "Help (Esc closes it)", width: :fixed(74), () => {
    ui.text(text)
    if ui.is_pressed(:escape) or ui.is_pressed(:char('?')) { is_open = false }
    if ui.is_pressed(:char('q')) { ui.quit() }
  })
}
