// A rectangle of numbers, some of which may be blank.

// The values go row by row from the bottom left, as places do.
pub data Field { columns: Size, rows: Size, values: List<F64?> } where values.size == columns * rows

// Everything outside the field is blank.
pub fn Field.at(self, column: Int, row: Int) -> F64? {
  if 0 <= column < @columns and 0 <= row < @rows { @values[row * @columns + column] } else { none }
}

// Returns none if the whole field is blank.
pub fn Field.peak(self) -> F64? { @values.filter_map(value => value).max_by(value => value) }

// The variance of the values that aren't blank, divided by the square of their mean.
pub fn Field.contrast(self) -> F64 {
  values = @values.filter_map(value => value)
  mean = values.sum() / F64(values.size)
  values.sum(value => (value / mean - 1.0).powi(2)) / F64(values.size)
}

expect Field { columns: 3, rows: 1, values: [2.0, none, 6.0] }.contrast() == 0.25
