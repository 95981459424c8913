// Saves a table in the current folder.
import io

// Uses the lowest number that's free, and returns the file's name.
pub fn save_table(contents: Str) -> Text {
  // `save_new` writes all of a file or none, and never takes a name that's in use.
  claim never uses files except [io.save_new]
  claim if succeeds { io.save_new returned _ }

  var number = 1
  loop {
    name = "table-{number}.csv"
    io.save_new("./{name}", contents) catch io.Error { reason: :exists, .. } {
      number += 1
      continue
    }

    return name
  }
}
