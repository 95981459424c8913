// firingmap
//
// Shows where a nerve cell fired, in a window that slides along a recording.
import cli
import io
import screen_io { ScreenIo }
import terminal
import extra/term_ui as ui
import ./analysis { Method }
import ./app { App }
import ./arena { Arena, Point }
import ./generator { Plan }
import ./recording { Recording }
import ./span
import ./tracking
import ./view { Viewer }

// Shows where a nerve cell fired, in a window that slides along a recording.
data Options is cli.Cli {}

fn generated() -> Viewer {
  box = Arena {
    corner: Point { x: 0.0, y: 0.0 },
    width: 100.0,
    height: 100.0,
    columns: 20,
    rows: 20,
  }

  plan = Plan { cell: :turning, length: span.hour, seed: 1 }
  made = generator.generate(plan, box)
  recorded = Recording.new(box, made.samples, made.spike_times, tracking.usual_min_speed)
  Viewer { app: App.new(recorded, Method {}), title: "A generated cell that {plan.cell.story}" }
}

// How long the program has to finish after a signal such as SIGTERM.
const time_to_stop = 5s

// Takes over the terminal, runs the view until it ends, and then puts the terminal back.
fn run_on_screen(edit viewer: Viewer) -> ui.Ending {
  (ending, received) = terminal.full_screen(time_to_stop, screen => with ScreenIo = screen.io() {
    ui.run(edit viewer, (edit draft, edit provider) => with ui.View = edit provider {
      view.show(edit draft)
    })
  })

  // If a signal stopped the program, it exits by that signal once main has returned.
  if received is some(signal) { Signals.exit_with_signal(signal) }
  ending
}

fn main() -> u8 {
  _ = cli.read<Options>("firingmap") catch e { return cli.report(e) }
  var viewer = generated()
  ending = run_on_screen(edit viewer) catch e {
    return io.report(1, "firingmap: can't use the terminal: {e}")
  }

  match ending {
    :quit => 0
    :interrupted => 130  // as a shell reports Ctrl-C
  }
}
