// firingmap
//
// Shows where a nerve cell fired, in a window that slides along a recording.
import cli
import csv
import io
import screen_io { ScreenIo }
import system
import terminal
import extra/term_ui as ui
import ./app { App }
import ./arena { Arena }
import ./formats
import ./generator
import ./options { Options, Period }
import ./recording { Recording }
import ./session_table { SessionTable }
import ./span { Span }
import ./table_csv
import ./tracking
import ./view { Viewer }

// Nothing in the program can change a file that's already there.
claim never uses files except [io.read_text, io.save_new]

type BadFile { message: LogLine }
type BadWindow { message: LogLine }

fn read_file<T: Owned>(
  file: cli.File,
  parse: fn(Str) -> T fails csv.ParseError | formats.BadLine,
) -> T {
  text = io.read_text(file.path()) catch e { fail BadFile { message: "{e}" } }
  parse(text) catch e { fail BadFile { message: "{file}: {e}" } }
}

// Returns none if the option wasn't given.
fn chosen_window(option: LogLine, period: Period?, session: Span) -> Span? {
  if (try period).window_in(session) is some(window) { return window }
  (start, end) = (span.exact_seconds(session.start), span.exact_seconds(session.end))
  rule: LogLine = "last at least 10 s or the whole session"
  fail BadWindow {
    message: "{option} has to lie inside the session, from {start} to {end} s, and {rule}",
  }
}

fn first_app(take recorded: Recording, chosen: Options) -> App {
  window = chosen_window("--window", chosen.window, recorded.session)
  pin = chosen_window("--pin", chosen.pin, recorded.session)
  var started = App.new(recorded, chosen.method(), window)
  if pin is some(pinned) { started.pin_window(pinned) }
  started
}

fn load(chosen: Options, box: Arena) -> Viewer {
  (some(positions), some(spikes)) = (chosen.positions, chosen.spikes) else {
    made = generator.generate(chosen.plan(), box)
    recorded = Recording.new(box, made.samples, made.spike_times, chosen.min_speed)
    title = "A generated cell that {chosen.plan().cell.story}"
    return Viewer { app: first_app(recorded, chosen), title }
  }

  samples = read_file(positions, text => formats.read_positions(text))
  spike_times = read_file(spikes, text => formats.read_spikes(text))
  Viewer {
    app: first_app(Recording.new(box, samples, spike_times, chosen.min_speed), chosen),
    title: spikes.text(),
    percent_outside: tracking.percent_outside(samples, box),
  }
}

// How long the program has to finish after a signal such as SIGTERM.
const time_to_stop = 5s

// Takes over the terminal, runs the view until it ends, and then puts the terminal back.
fn run_on_screen(edit viewer: Viewer) -> ui.Ending {
  (ending, received) = terminal.full_screen(time_to_stop, screen => with ScreenIo = screen.io() {
    ui.run(edit viewer, (edit draft, edit provider) => with ui.View = edit provider {
      view.show(edit draft)
    })
  })

  // If a signal stopped the program, it exits by that signal once main has returned.
  if received is some(signal) { Signals.exit_with_signal(signal) }
  ending
}

fn print_table(viewer: Viewer) -> u8 {
  if viewer.box_warning() is some(warning) {
    Log.line("firingmap: {system.unquoted_line(warning)}")
  }

  whole = SessionTable.of(viewer.app) catch e { return io.report(2, "firingmap: {e}") }
  io.write_stdout(table_csv.text(whole)) catch e {
    if e.reason is :closed { return 141 }  // as a shell reports `| head` ending a program
    return io.report(1, "firingmap: can't print the table: {e}")
  }

  0
}

fn main() -> u8 {
  chosen = cli.read<Options>("firingmap") catch e { return cli.report(e) }
  box = chosen.divided_box() else {
    message: LogLine =
      "--place-size has to divide each side of the box into 1 to {arena.max_side} places"
    return cli.report(cli.invalid("firingmap", message))
  }

  var viewer = load(chosen, box) catch e {
    return match e {
      BadFile(bad) => io.report(1, "firingmap: {bad.message}")
      BadWindow(bad) => cli.report(cli.invalid("firingmap", bad.message))
    }
  }

  if chosen.prints_table { return print_table(viewer) }

  viewer.has_color = terminal.palette(:output) is :ansi16 | :ansi256 | :true_color
  ending = run_on_screen(edit viewer) catch e {
    return io.report(1, "firingmap: can't use the terminal: {e}")
  }

  match ending {
    :quit => 0
    :interrupted => 130  // as a shell reports Ctrl-C
  }
}
