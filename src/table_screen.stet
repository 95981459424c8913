// The screen with the session's table, and its keys.
import extra/term_ui as ui
import extra/tui { Style }
import ./captions
import ./viewer { Viewer }

pub const key_summary =
  "↑↓ PgUp PgDn Home End select  Enter go there  s save  Esc close  ? help  q quit"

pub fn show(edit viewer: Viewer) {
  edit open = viewer.open_table else panic("the table is open")
  ui.label(viewer.title, style: Style { bold: true })
  ui.text(
    captions.table_summary(open.whole.rows.size, open.whole.pinned, viewer.app.recorded.session)
  )
  ui.with_size((columns, _) => {
    room = columns - 1  // A list keeps its last column for the scroll bar.
    for heading in open.layout.headings(room) { ui.label(heading, style: Style { dim: true }) }
    open.selected = ui.list("rows", open.whole.rows.size, open.selected, at => {
      ui.label(open.layout.line(room, open.whole.rows[at]))
    })
  })

  start = open.whole.rows[open.selected].window.start
  if ui.is_pressed(:char('t')) or ui.is_pressed(:escape) { viewer.open_table = none }
  if ui.is_pressed(:enter) {
    viewer.app.slide_to(start)
    (viewer.open_table, viewer.is_flipped) = (none, false)
  }
}
