// These tests run the real main on a simulated machine, to see what it makes of its files.
import server/scenarios { CommandResult, run_command, start_command }
import ./commands { expect_row, expect_to_show, files, header, quit, screen, wait_for, with_files }
import ./inputs { Files }

test "a recording is read from its files" with scenarios {
  with_files(inputs.walk(), () => {
    real = "{files} --box 100x50 --corner -50,-25"
    expect_to_show(real, "0:00–0:02 · 6 spikes: 3 mapped, 2 still, 1 lost tracking")
    expect_to_show("{real} --min-speed 0", "6 spikes: 5 mapped, 0 still, 1 lost tracking")
    expect_to_show("{real} --place-size 10", "100 × 50 cm, 10 × 5 places")
    expect_to_show("{real} --min-coverage 90", "1% visited · no spacing: that needs 90%")
  })
}

test "the positions' columns may be separated by semicolons" with scenarios {
  positions = "time;x;y\n0;10;10\n0.5;14;10\n1;14;10\n"
  with_files(Files { positions, spikes: "0.25\n0.75\n" }, () => {
    expect_row(
      "{files} --box 100",
      "0.000000,1.000000,2,1,1,0,0.500000,0,2.00,2.00,,,,too_little_visited,,,,,,",
    )
  })
}

test "a file that can't be used is named" with scenarios {
  with_files(Files { ..inputs.walk(), spikes: "100.1\nsoon\n" }, () => {
    expect run_command("{files} --box 100") == CommandResult {
      exit_code: 1,
      stderr: "firingmap: spikes.txt: line 2: expected a time in seconds\n",
    }

    expect run_command("gone.csv spikes.txt --box 100")
      == CommandResult { exit_code: 1, stderr: "firingmap: \"gone.csv\": no such file or folder\n" }
  })
}

test "a box in the wrong place is pointed out" with scenarios {
  with_files(
    inputs.walk(),
    () => expect_to_show("{files} --box 100", "50% of positions are outside"),
  )
}

test "a box is pointed out when one position in 18 is outside it" with scenarios {
  with_files(inputs.stray(), () => expect_to_show("{files} --box 100", "of positions are outside"))
}

test "--table warns of 6% of positions outside the box" with scenarios {
  with_files(inputs.eastward_run(6.5), () => {
    expect run_command("{files} --box 100 --table") == CommandResult {
      exit_code: 0,
      stdout: "{header}\n0.000000,9.900000,2,1,0,1,9.300000,4,0.11,1.00,,,,too_little_visited,,,,,,\n",
      stderr: "firingmap: 6% of positions are outside --box and --corner\n",
    }
  })
}

test "--table doesn't warn of 5% of positions outside the box" with scenarios {
  with_files(inputs.eastward_run(5.5), () => {
    expect run_command("{files} --box 100 --table").stderr == ""
  })
}

test "whatever the box, --table gives the viewer's warning once, or neither warns" with scenarios {
  box = each("100", "95.6", "94", "70", "100x50", "70 --round", "100 --round", "100 --corner 9,0")
  arguments = "{files} --box {box}{each("", " --pin 0,9.9")}"
  with_files(inputs.eastward_run(0.5), () => {
    viewer = start_command(arguments, has_terminal: true)
    wait_for(viewer, "q quit")
    note = "{screen(viewer).lines()[0].trim_prefix("spikes.txt").trim()}"
    quit(viewer)

    printed = run_command("{arguments} --table")
    expect printed.exit_code == 0 and printed.stdout.lines().size == 2
    expect printed.stderr == if note.ends_with(" places") { "" } else { "firingmap: {note}\n" }
  })
}

test "--table warns of a wrong box even if the table is then refused" with scenarios {
  with_files(inputs.long_session_half_outside(), () => {
    expect run_command("{files} --box 100 --window 0,10 --table") == CommandResult {
      exit_code: 2,
      stderr: "firingmap: 50% of positions are outside --box and --corner\n"
        + "firingmap: a table can't have 10001 rows, only 10000: lengthen the window\n",
    }
  })
}
