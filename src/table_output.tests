// These tests run the real main on a simulated machine, to print the table and to save it.
import server/scenarios { CommandResult, run_command, start_command }
import ./commands { files, header, press, printed_rows, quit, with_files, with_no_files }
import ./inputs

test "--table prints every spike and moment, even those after the last position" with scenarios {
  rows = """
    999.000000,1005.000000,3,2,0,1,5.000000,1,0.40,0.58,,,,too_little_visited,,,,,,
    1005.000000,1015.000000,1,1,0,0,10.000000,2,0.10,1.00,,,,too_little_visited,,,,,,
    1015.000000,1025.000000,0,0,0,0,10.000000,2,0.00,0.00,,,,too_little_visited,,,,,,
    1025.000000,1026.000001,1,0,0,1,0.000000,0,,,,,,too_little_visited,,,,,,
    """
  with_files(inputs.crossing(), () => {
    expect run_command("{files} --box 100 --table --window 1005,1015")
      == CommandResult { exit_code: 0, stdout: "{header}\n{rows}\n" }
    expect scenarios.read_file("table-1.csv") is none
  })
}

test "--table shows where the default hour's grid turns" with scenarios {
  with_no_files(() => {
    printed = run_command("--table --pin 0,300")
    (lines, rows) = (printed.stdout.lines(), printed_rows("--pin 0,300"))
    expect rows.size == 12
    expect lines[1].ends_with(",0.000000,300.000000,,,,overlapping")
    expect rows[1..6].all(row => row["result"] == "holds")
      and rows[6..].all(row => row["result"] == "changed")
    expect lines[8].starts_with("2100.000000,2400.000000,617,584,6,27,")
      and rows[7]["visited_percent"] == "98"
    expect lines[8].ends_with(",40.5,31.8,1.44,,0.000000,300.000000,0.05,-0.2,18.9,changed")
    expect rows.sum(row => row["spikes"].to_int() else panic("it's a count")) == 8051
  })
}

test "--table prints no rows if it's refused" with scenarios {
  with_files(inputs.long_session(), () => {
    expect run_command("{files} --box 100 --window 0,10 --table") == CommandResult {
      exit_code: 2,
      stderr: "firingmap: a table can't have 10001 rows, only 10000: lengthen the window\n",
    }
  })
}

test "--table prints no rows if the pin is refused" with scenarios {
  with_files(inputs.crossing(), () => {
    refused = run_command("{files} --box 100 --pin 0,300 --table")
    expect refused.exit_code == 2 and refused.stdout == ""
  })
}

test "s saves just what --table prints, even while raw rates are shown" with scenarios {
  with_no_files(() => {
    scenarios.write_file("table-1.csv", "first")
    scenarios.write_file("table-3.csv", "third")
    viewer = start_command("", has_terminal: true)
    press(viewer, [:pin, :raw, :save], "table-2.csv")
    press(viewer, [:save], "table-4.csv")
    quit(viewer)

    printed = run_command("--table --pin 0,300").stdout
    saved = [1, 2, 3, 4].map(number => scenarios.read_file("table-{number}.csv") else "")
    expect saved == ["first", printed, "third", printed]
  })
}

test "if the folder can't be written to, s says why and the viewer goes on" with scenarios {
  with_no_files(() => {
    scenarios.main_host().edit_disk((edit disk) => { disk.denied = ["table-1.csv"] })
    viewer = start_command("--minutes 10", has_terminal: true)
    press(viewer, [:save], `Couldn't save "./table-1.csv": access is denied`)
    press(viewer, [:step_forward], "Window 0:30–5:30")
    quit(viewer)
  })
}
