import ../layouts { Lines, Shape, Starts }

type Row = Int where 0 <= it <= 10

test "halving finds what a search from the start does" (ends: (Row, Row), unequal: List<Row>) {
  // Only the entries in the last column differ from their mirrors.
  var values = List.filled(12 * 12, 0.0)
  for row in unequal { values[row * 12 + 11] = 1.0 }
  view = View.of(values, :full(:by_rows), Shape { rows: 12, columns: 12 })
  found = search_by_halves(view, Span { start: ends.0, end: ends.1 })
  expect found == unequal.map(row => Int(row)).filter(row => ends.0 <= row < ends.1).min()
}

// This is the last entry of a band by diagonals that's too large to build here. Its row times the
// length of a diagonal doesn't fit an Int.
test "a row far down a long band is searched without overflow" {
  last = Span { start: (1 << 32) - 1, end: 1 << 32 }
  view = View {
    values: [1.0],
    lines: Lines {
      order: :by_diagonals,
      starts: Starts { origin: -last.start, stride: -last.end },
    },
    region: Region { rows: last, columns: last, diagonals: Span { start: 0, end: 1 } },
  }

  expect search_singly(view) is none
}
