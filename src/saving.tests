import file_details
import system { FakeDisk }
import tasks

with Fs, Disk, FileInfo, FileControl = FakeDisk.new()

test "a table takes the lowest free number, and older files stay as they were" {
  io.save("table-1.csv", "first")
  io.save("table-3.csv", "")
  expect save_table("new") == "table-2.csv" and save_table("newer") == "table-4.csv"
  expect io.list_names(".").map(name => io.read_text("./{name}")) == ["first", "new", "", "newer"]
}

test "a folder or a broken link keeps its name too" {
  io.make_folders("table-1.csv")
  file_details.make_symlink("gone.csv", "table-2.csv")
  expect save_table("new") == "table-3.csv"
  expect not io.exists("gone.csv")
}

test "a full disk leaves no part of a table" {
  Fs.free_bytes = 5
  expect save_table("more than five bytes") fails io.Error { reason: :full, .. }
  expect io.list_names(".").is_empty()
}

test "whichever step of a save fails, a table is whole or absent, and the older one is untouched" {
  io.save("table-1.csv", "first")
  Fs.failing_changes = [each(0..12)]
  name = save_table("new") catch _ { "" }
  expect io.read_text("table-1.csv") == "first"
  if name != "" or io.exists("table-2.csv") { expect io.read_text("table-2.csv") == "new" }
}

test "viewers that save at the same time each get a file of their own" {
  tables: List<Text> = ["a", "b", "c"]
  names = tasks.map(tables, contents => save_table(contents))
  expect names.sorted() == ["table-1.csv", "table-2.csv", "table-3.csv"]
  expect names.map(name => io.read_text("./{name}")) == tables
}
