// Reads or generates the recording that the command line asks for, and sets its first windows.
import cli
import csv
import io
import ./app { App }
import ./arena { Arena }
import ./formats
import ./generator
import ./options { Options, Period }
import ./recording { Recording }
import ./span { Span }
import ./tracking { Sample }

// `title` says where the recording came from. The viewer and `--table` both give the `warning`.
pub data Loaded { app: App, title: Text, warning: Text? = none }

pub data BadFile { message: LogLine }
pub data BadWindow { message: LogLine }

pub fn load(chosen: Options, box: Arena) -> Loaded {
  (some(positions), some(spikes)) = (chosen.positions, chosen.spikes) else {
    made = generator.generate(chosen.plan(), box)
    recorded = Recording.new(box, made.samples, made.spike_times, chosen.min_speed)
    title = "A generated cell that {chosen.plan().cell.story}"
    return Loaded { app: first_app(recorded, chosen), title }
  }

  samples = read_file(positions, text => formats.read_positions(text))
  spike_times = read_file(spikes, text => formats.read_spikes(text))
  Loaded {
    app: first_app(Recording.new(box, samples, spike_times, chosen.min_speed), chosen),
    title: spikes.text(),
    warning: box_warning(samples, box),
  }
}

// A head that leans over the wall puts a few positions outside a box that's given correctly.
const usual_percent_outside = 5

// Returns none unless the box seems to be wrong.
fn box_warning(samples: [Sample], box: Arena) -> Text? {
  percent_outside = tracking.percent_outside(samples, box)
  if percent_outside <= usual_percent_outside { return none }
  "{percent_outside}% of positions are outside --box and --corner"
}

fn read_file<T: Owned>(
  file: cli.File,
  parse: fn(Str) -> T fails csv.ParseError | formats.BadLine,
) -> T {
  text = io.read_text(file.path()) catch e { fail BadFile { message: "{e}" } }
  parse(text) catch e { fail BadFile { message: "{file}: {e}" } }
}

// Returns none if the option wasn't given.
fn chosen_window(option: LogLine, period: Period?, session: Span) -> Span? {
  if (try period).window_in(session) is some(window) { return window }
  (start, end) = (span.exact_seconds(session.start), span.exact_seconds(session.end))
  rule: LogLine = "last at least 10 s or the whole session"
  fail BadWindow {
    message: "{option} has to lie inside the session, from {start} to {end} s, and {rule}",
  }
}

fn first_app(take recorded: Recording, chosen: Options) -> App {
  window = chosen_window("--window", chosen.window, recorded.session)
  pin = chosen_window("--pin", chosen.pin, recorded.session)
  var started = App.new(recorded, chosen.method(), window)
  if pin is some(pinned) { started.pin_window(pinned) }
  started
}
