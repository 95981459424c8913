import ./fixtures { generated_recording }
import ./generator { Plan }
import ./span { second }

fn app_of(seconds: Int) -> App {
  App.new(generated_recording(Plan { cell: :steady, length: seconds * second, seed: 1 }), Method {})
}

// Returns the window's start and end in seconds, in a session of 800.
fn window_after(moves: [Move]) -> (Int, Int) {
  var app = app_of(800)
  for move in moves { app.move(move) }
  (app.current.window.start / second, app.current.window.end / second)
}

test "the window slides by a tenth of its length, or by all of it" {
  expect window_after([]) == (0, 300)
  expect window_after([:step_forward]) == (30, 330)
  expect window_after([:page_forward, :step_back]) == (270, 570)
  expect window_after([:to_end, :page_back]) == (200, 500)
}

test "the window stops at the session's ends" {
  expect window_after([:step_back]) == (0, 300)
  expect window_after([:page_forward, :page_forward]) == (500, 800)
  expect window_after([:to_end, :to_start]) == (0, 300)
}

test "a change of length keeps the start, unless there's no room" {
  expect window_after([:step_forward, :lengthen]) == (30, 390)
  expect window_after([:step_forward, :shorten]) == (30, 270)
  expect window_after([:to_end, :lengthen]) == (440, 800)
  expect window_after(List.filled(9, Move.lengthen)) == (0, 800)
  expect window_after(List.filled(19, Move.shorten)) == (0, 10)
}

test "a short session is shown whole" {
  var app = app_of(3)
  app.move(each(Move.all))
  expect app.current.window == app.recorded.session
}
