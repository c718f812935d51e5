import ../layouts { Shape }

type Row = Int where 0 <= it <= 10

test "halving finds what a search from the start does" (ends: (Row, Row), unequal: List<Row>) {
  // Only the entries in the last column differ from their mirrors.
  var values = List.filled(12 * 12, 0.0)
  for row in unequal { values[row * 12 + 11] = 1.0 }
  view = View.of(values, :full(:by_rows), Shape { rows: 12, columns: 12 })
  found = search_by_halves(view, Span { start: ends.0, end: ends.1 })
  expect found == unequal.map(row => Int(row)).filter(row => ends.0 <= row < ends.1).min()
}
