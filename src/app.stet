// What the viewer is looking at, and what the user can do to it. It knows nothing about the screen.
import ./analysis { Analysis, Method }
import ./recording { Recording }
import ./span { Span, Time }
import ./survey

const first_length = 5 * span.minute

// `likenesses` says how well the pinned map is matched from the session's start to its end.
pub data Pin { analysis: Analysis, likenesses: List<F64?> }

// The state is copied for each key, so the recording is shared.
pub type App {
  pub readonly recorded: Frozen<Recording>,
  pub readonly method: Method,
  pub readonly current: Analysis,
  pub readonly pinned: Pin? = none,
}
  claim @recorded.session.covers(@current.window)
  // The maps and numbers are never left over from another window.
  claim identical(@current, Analysis.of(@recorded.value, @current.window, @method))
  claim if @pinned is some(pin) {
    identical(pin.analysis, Analysis.of(@recorded.value, pin.analysis.window, @method))
  }

  // Nor is the Match row left over from another pin.
  claim if @pinned is some(pin) {
    identical(pin.likenesses, survey.likenesses(@recorded.value, pin.analysis, @method))
  }

pub fn App.new(take recorded: Recording, method: Method, first: Span? = none) -> App {
  require if first is some(window) { recorded.session.covers(window) }
  claim if first is some(window) { result.current.window == window }

  window = first else recorded.session.window_at(recorded.session.start, first_length)
  current = Analysis.of(recorded, window, method)
  App { recorded: Frozen.of(recorded), method, current }
}

pub type Move =
  | step_back
  | step_forward
  | page_back
  | page_forward
  | to_start
  | to_end
  | lengthen
  | shorten

pub fn App.move(edit self, move: Move) {
  // Only the current window changes, and it goes where the move says.
  claim identical(@pinned, old @pinned)
  claim identical(@recorded, old @recorded) and identical(@method, old @method)
  claim @current.window == moved(old @current.window, move, @recorded.session)

  window = moved(@current.window, move, @recorded.session)
  if window != @current.window { @current = Analysis.of(@recorded.value, window, @method) }
}

// The window starts as near to `start` as the session allows.
pub fn App.slide_to(edit self, start: Time) {
  claim identical(@pinned, old @pinned)
  claim identical(@recorded, old @recorded) and identical(@method, old @method)
  spec length = (old @current.window).length()
  claim @current.window.length() == length
  claim @current.window.start
    == max(@recorded.session.start, min(start, @recorded.session.end - length))

  window = @recorded.session.window_at(start, @current.window.length())
  @current = Analysis.of(@recorded.value, window, @method)
}

fn moved(window: Span, move: Move, session: Span) -> Span {
  // Sliding never changes the window's length, even at the ends of the session.
  claim if session.covers(window) and move is not :lengthen | :shorten {
    result.length() == window.length()
  }

  length = window.length()
  step = length.ceil_div(10)
  match move {
    :step_back => session.window_at(window.start - step, length)
    :step_forward => session.window_at(window.start + step, length)
    :page_back => session.window_at(window.start - length, length)
    :page_forward => session.window_at(window.start + length, length)
    :to_start => session.window_at(session.start, length)
    :to_end => session.window_at(session.end, length)
    :lengthen => session.window_at(window.start, span.longer(length))
    :shorten => session.window_at(window.start, span.shorter(length))
  }
}

pub fn App.pin(edit self) {
  claim @pinned is some(pin) and identical(pin.analysis, old @current)

  @pinned = Pin.of(@recorded.value, @current, @method)
}

pub fn App.pin_window(edit self, window: Span) {
  require @recorded.session.covers(window)
  claim @pinned is some(pin) and pin.analysis.window == window
  claim identical(@current, old @current)

  @pinned = Pin.of(@recorded.value, Analysis.of(@recorded.value, window, @method), @method)
}

fn Pin.of(recorded: Recording, pinned: Analysis, method: Method) -> Pin {
  Pin { analysis: pinned, likenesses: survey.likenesses(recorded, pinned, method) }
}

pub fn App.unpin(edit self) { @pinned = none }
