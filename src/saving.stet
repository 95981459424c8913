// Saves the session's table in the current folder.
import io
import ./app { App }
import ./session_table { SessionTable }
import ./table_csv

// Returns what to tell the user.
pub fn save_session(app: App) -> Text {
  whole = SessionTable.of(app) catch e { return "Refused: {e}" }
  name = save_table(table_csv.text(whole)) catch e { return "Couldn't save {e}" }
  "Saved {whole.rows.size.with_noun("row", "rows")} as {name}"
}

// Uses the lowest number that's free, and returns the file's name.
fn save_table(contents: Str) -> Text {
  // `save_new` writes all of a file or none, and never takes a name that's in use.
  claim never uses files except [io.save_new]
  claim if succeeds { io.save_new returned _ }

  var number = 1
  loop {
    name = "table-{number}.csv"
    io.save_new("./{name}", contents) catch io.Error { reason: :exists, .. } {
      number += 1
      continue
    }

    return name
  }
}
