type Small = Int where -5 <= it <= 5
type Ends = (Small, Small)

fn span(ends: Ends) -> Span { Span { start: ends.0, end: ends.1 } }

fn Span.numbers(self) -> List<Int> { List.filled_by(@size(), k => @start + k) }

fn Region.cells(self) -> List<(Int, Int)> {
  all = @rows.numbers().flat_map(i => @columns.numbers().map(j => (i, j)))
  all.filter(((i, j)) => @diagonals.start <= j - i < @diagonals.end)
}

test "trimming keeps every entry, and only the lines that have one" (a: Ends, b: Ends, c: Ends) {
  region = Region { rows: span(a), columns: span(b), diagonals: span(c) }
  trimmed = region.trimmed()
  cells = region.cells()
  expect trimmed.cells() == cells
  expect Set.of(trimmed.rows.numbers()) == Set.of(cells.map(((i, _)) => i))
  expect Set.of(trimmed.columns.numbers()) == Set.of(cells.map(((_, j)) => j))
  expect Set.of(trimmed.diagonals.numbers()) == Set.of(cells.map(((i, j)) => j - i))
}
