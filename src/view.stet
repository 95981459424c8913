// Chooses the screen to show, and takes the keys that work on both.
import extra/term_ui as ui
import extra/tui { Style }
import ./help
import ./maps_screen
import ./saving
import ./table_screen
import ./viewer { Viewer }

// This runs again after every key or timer, so the state may only change inside a handler.
pub fn show(edit viewer: Viewer) {
  ui.intercept_keys(_ => {
    viewer.notice = none
    false
  })

  if viewer.open_table is none {
    maps_screen.show(edit viewer)
    bottom_line(viewer, maps_screen.key_summary)
  } else {
    table_screen.show(edit viewer)
    bottom_line(viewer, table_screen.key_summary)
  }

  if ui.is_pressed(:char('s')) { viewer.notice = saving.save_session(viewer.app) }
  if ui.is_pressed(:char('?')) { (viewer.shows_help, viewer.is_playing) = (true, false) }
  if ui.is_pressed(:char('q')) { ui.quit() }
  if viewer.shows_help { help.show(edit viewer.shows_help) }
}

fn bottom_line(viewer: Viewer, keys: Str) {
  notice = viewer.notice else return ui.label(keys, style: Style { dim: true })
  ui.text(notice, style: Style { bold: true })
}
