// firingmap
//
// Shows where a nerve cell fired, in a window that slides along a recording.
import cli
import io
import screen_io { ScreenIo }
import system
import terminal
import extra/term_ui as ui
import ./arena
import ./loading { BadFile, BadWindow, Loaded }
import ./options { Options }
import ./session_table { SessionTable }
import ./table_csv
import ./view
import ./viewer { Viewer }

// Nothing in the program can change a file that's already there.
claim never uses files except [io.read_text, io.save_new]

// How long the program has to finish after a signal such as SIGTERM.
const time_to_stop = 5s

// Takes over the terminal, runs the view until it ends, and then puts the terminal back.
fn run_on_screen(edit viewer: Viewer) -> ui.Ending {
  (ending, received) = terminal.full_screen(time_to_stop, screen => with ScreenIo = screen.io() {
    ui.run(edit viewer, (edit draft, edit provider) => with ui.View = edit provider {
      view.show(edit draft)
    })
  })

  // If a signal stopped the program, it exits by that signal once main has returned.
  if received is some(signal) { Signals.exit_with_signal(signal) }
  ending
}

fn print_table(loaded: Loaded) -> u8 {
  if loaded.warning is some(warning) { Log.line("firingmap: {system.unquoted_line(warning)}") }

  whole = SessionTable.of(loaded.app) catch e { return io.report(2, "firingmap: {e}") }
  io.write_stdout(table_csv.text(whole)) catch e {
    if e.reason is :closed { return 141 }  // as a shell reports `| head` ending a program
    return io.report(1, "firingmap: can't print the table: {e}")
  }

  0
}

fn main() -> u8 {
  chosen = cli.read<Options>("firingmap") catch e { return cli.report(e) }
  box = chosen.divided_box() else {
    message: LogLine =
      "--place-size has to divide each side of the box into 1 to {arena.max_side} places"
    return cli.report(cli.invalid("firingmap", message))
  }

  loaded = loading.load(chosen, box) catch e {
    return match e {
      BadFile(bad) => io.report(1, "firingmap: {bad.message}")
      BadWindow(bad) => cli.report(cli.invalid("firingmap", bad.message))
    }
  }

  if chosen.prints_table { return print_table(loaded) }

  Loaded { app, title, warning } = take loaded
  has_color = terminal.palette(:output) is :ansi16 | :ansi256 | :true_color
  var viewer = Viewer { app, title, warning, has_color }
  ending = run_on_screen(edit viewer) catch e {
    return io.report(1, "firingmap: can't use the terminal: {e}")
  }

  match ending {
    :quit => 0
    :interrupted => 130  // as a shell reports Ctrl-C
  }
}
