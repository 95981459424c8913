// The keys that tests press.

// A letter or a sign is named for what it does to the maps, apart from `=`, which is another `+`.
pub table Keystroke | bytes: Str {
  left              | "\x1b[D"
  right             | "\x1b[C"
  up                | "\x1b[A"
  down              | "\x1b[B"
  page_up           | "\x1b[5~"
  page_down         | "\x1b[6~"
  home              | "\x1b[H"
  end               | "\x1b[F"
  enter             | "\r"
  escape            | "\x1b"
  space             | " "
  equals            | "="
  step_back         | "h"
  step_forward      | "l"
  page_back         | "H"
  page_forward      | "L"
  to_start          | "g"
  to_end            | "G"
  lengthen          | "+"
  shorten           | "-"
  pin               | "p"
  unpin             | "u"
  flip              | "f"
  raw               | "r"
  toggle_table      | "t"
  save              | "s"
  help              | "?"
}

// What a terminal sends for these keys.
pub fn typed(keys: [Keystroke]) -> Text { keys.map(key => key.bytes).join("") }
