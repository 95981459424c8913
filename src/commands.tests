// Runs the real main on a simulated machine, for the end-to-end tests.
import extra/tui
import server/scenarios { CommandResult, HostProcess, becomes_true, run_command, start_command }
import ./inputs { Files }
import ./keyboard { Keystroke }
import ./main

// What `with_files` calls the two files, as the start of a command line.
pub const files = "positions.csv spikes.txt"

pub fn with_files(input: Files, scene: fn()) {
  scenarios.run(
    main.main,
    autostart: false,
    files: [("positions.csv", input.positions), ("spikes.txt", input.spikes)],
    scene,
  )
}

pub fn with_no_files(scene: fn()) { scenarios.run(main.main, autostart: false, scene) }

pub fn screen(process: HostProcess) -> Text {
  var pane = tui.Pane.new(80, 24, 0)
  _ = pane.push(process.terminal_output().bytes)
  pane.frame(0).text()
}

// Types the keys, and waits for the screen to show the text.
pub fn press(viewer: HostProcess, keys: [Keystroke], text: Str) {
  viewer.type_text(keyboard.typed(keys))
  wait_for(viewer, text)
}

pub fn wait_for(viewer: HostProcess, text: Str) {
  expect becomes_true(1s, () => screen(viewer).contains(text))
}

pub fn quit(viewer: HostProcess) {
  viewer.type_text("q")
  expect viewer.wait_for_exit(1s) == 0
}

pub fn expect_to_show(arguments: Str, text: Str) {
  viewer = start_command(arguments, has_terminal: true)
  wait_for(viewer, text)
  quit(viewer)
}

pub fn expect_refusal(arguments: Str, text: Str) {
  result = run_command(arguments)
  expect result.exit_code == 2 and result.stderr.contains(text)
}

pub const header = "start_s,end_s,spikes,mapped,still,lost,moving_s,visited_percent,mean_hz,peak_hz,spacing_cm,orientation_deg,gridness,no_spacing,pin_start_s,pin_end_s,match,stretch_percent,turn_deg,result"

pub fn expect_row(arguments: Str, row: Str) {
  expect run_command("{arguments} --table")
    == CommandResult { exit_code: 0, stdout: "{header}\n{row}\n" }
}

// Returns the cells of each row that `--table` prints, by the names of their columns.
pub fn printed_rows(arguments: Str) -> List<Map<Text, Text>> {
  printed = run_command("{arguments} --table")
  (lines, names) = (printed.stdout.lines(), header.split(',').list())
  expect printed.exit_code == 0 and lines[0] == header
  lines[1..].map(line => {
    var row = Map<Text, Text>()
    for at, cell in line.split(',').list() { row[names[at]] = cell }
    row
  })
}
