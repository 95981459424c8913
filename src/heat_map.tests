const blue = Color.rgb(40, 50, 190)
const red = Color.rgb(225, 45, 35)

fn drawn(map: Field, size: (Int, Int), high: F64, has_color: Bool) -> Frame {
  var frame = Frame.new(size)
  draw(edit frame, map, Scale { low: 0.0, high, has_color })
  frame
}

test "the first row of places is at the bottom, and a silent place isn't blank" {
  map = Field { columns: 2, rows: 2, values: [0.0, 10.0, none, 5.0] }
  expect drawn(map, (4, 2), 10.0, false).text().lines() == ["  ▒▒", "··██"]
}

test "in color, a blank half of a cell is left as the background" {
  map = Field { columns: 4, rows: 2, values: [0.0, 10.0, none, none, 10.0, none, none, 0.0] }
  runs = drawn(map, (4, 1), 10.0, true).runs()[0]
  expect runs.map(run => (run.text, run.style)) == [
    ("▀", Style { color: red, background: blue }),
    ("▄", Style { color: red }),
    (" ", Style {}),
    ("▀", Style { color: blue }),
  ]
}

test "a cell that never fired is at the bottom of the scale" {
  expect drawn(Field { columns: 1, rows: 1, values: [0.0] }, (1, 1), 0.0, false).text().lines()
    == ["·"]
}

type Zoom = Int where 1 <= it <= 4

test "exactly the unvisited places are blank, at any zoom" (visited: [Bool; 12], zoom: Zoom) {
  map = Field {
    columns: 4,
    rows: 3,
    values: visited.map(is_visited => if is_visited { some(1.0) } else { none }),
  }

  for y, runs in drawn(map, (4 * zoom, 3 * zoom), 1.0, false).runs() {
    line = runs.map(run => run.text).join("").pad_end(4 * zoom).char_list()
    for x in 0..4 * zoom {
      expect (line[x] != ' ') == visited[(2 - y / zoom) * 4 + x / zoom]
    }
  }
}

type Pixels = Int where 1 <= it <= 45

test "a field's middle is drawn in the frame's middle, however small that is" (
  columns: Pixels,
  rows: Pixels,
) {
  values = List.filled_by(39 * 39, at => some(if at == 39 * 39 / 2 { 1.0 } else { 0.0 }))
  lines = drawn(Field { columns: 39, rows: 39, values }, (columns, rows), 1.0, false).text().lines()
  expect lines[rows / 2].char_list()[columns / 2] == '█'
  expect lines == lines.reversed()
  expect lines.all(line => line.char_list() == line.char_list().reversed())
}

test "every value is drawn exactly when the field is said to fit" {
  (columns, rows) = (each(1..=7), each(1..=5))
  map = Field { columns: 5, rows: 4, values: List.filled_by(20, at => some(F64(at))) }
  frame = drawn(map, (columns, rows), 19.0, true)
  scale = Scale { low: 0.0, high: 19.0, has_color: true }
  colors =
    frame.runs().flat_map(runs => runs.flat_map(run => [run.style.color, run.style.background]))
  expect fits(frame, map, true) == map.values.all(v => v is some(n) and colors.has(scale.color(n)))
}
