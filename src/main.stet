// firingmap
//
// Shows where a nerve cell fired, in a window that slides along a recording.
import cli
import csv
import io
import screen_io { ScreenIo }
import terminal
import extra/term_ui as ui
import ./app { App }
import ./arena { Arena }
import ./formats
import ./generator
import ./options { Options }
import ./recording { Recording }
import ./tracking
import ./view { Viewer }

type BadFile { message: LogLine }

fn read_file<T: Owned>(
  file: cli.File,
  parse: fn(Str) -> T fails csv.ParseError | formats.BadLine,
) -> T {
  text = io.read_text(file.path()) catch e { fail BadFile { message: "{e}" } }
  parse(text) catch e { fail BadFile { message: "{file}: {e}" } }
}

fn load(chosen: Options, box: Arena) -> Viewer {
  (some(positions), some(spikes)) = (chosen.positions, chosen.spikes) else {
    made = generator.generate(chosen.plan(), box)
    recorded = Recording.new(box, made.samples, made.spike_times, chosen.min_speed)
    title = "A generated cell that {chosen.plan().cell.story}"
    return Viewer { app: App.new(recorded, chosen.method()), title }
  }

  samples = read_file(positions, text => formats.read_positions(text))
  spike_times = read_file(spikes, text => formats.read_spikes(text))
  Viewer {
    app: App.new(Recording.new(box, samples, spike_times, chosen.min_speed), chosen.method()),
    title: spikes.text(),
    percent_outside: tracking.percent_outside(samples, box),
  }
}

// How long the program has to finish after a signal such as SIGTERM.
const time_to_stop = 5s

// Takes over the terminal, runs the view until it ends, and then puts the terminal back.
fn run_on_screen(edit viewer: Viewer) -> ui.Ending {
  (ending, received) = terminal.full_screen(time_to_stop, screen => with ScreenIo = screen.io() {
    ui.run(edit viewer, (edit draft, edit provider) => with ui.View = edit provider {
      view.show(edit draft)
    })
  })

  // If a signal stopped the program, it exits by that signal once main has returned.
  if received is some(signal) { Signals.exit_with_signal(signal) }
  ending
}

fn main() -> u8 {
  chosen = cli.read<Options>("firingmap") catch e { return cli.report(e) }
  box = chosen.divided_box() else {
    message: LogLine =
      "--place-size has to divide each side of the box into 1 to {arena.max_side} places"
    return cli.report(cli.invalid("firingmap", message))
  }

  var viewer = load(chosen, box) catch e { return io.report(1, "firingmap: {e.message}") }
  viewer.has_color = terminal.palette(:output) is :ansi16 | :ansi256 | :true_color
  ending = run_on_screen(edit viewer) catch e {
    return io.report(1, "firingmap: can't use the terminal: {e}")
  }

  match ending {
    :quit => 0
    :interrupted => 130  // as a shell reports Ctrl-C
  }
}
