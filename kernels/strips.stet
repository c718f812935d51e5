// Multiplies along long lines. A strip is a few lines that are taken together, and share their
// loads of x and y. Each view here has to be by rows, and have a vector's worth of columns.
import ./regions { Span }
import ./vectors { Vector, lanes, load, store }
import ./views { View }

// What a line stands for. As a row, it adds its dot product with x to one item of y. As a column,
// it's scaled by one item of x and added to y. A line of a mirrored layout is both.
pub table Role | is_row: Bool | is_column: Bool {
  row          | true         | false
  column       | false        | true
  both         | true         | true
}

// Adds the view times x to y, which has an item for each of the view's rows.
pub simd fn add_rows(view: View, x: [F64], edit y: [F64]) { add_strips(view, :row, x, edit y, 0) }

// Adds the view's transpose times x to y, which has an item for each of the view's columns.
pub simd fn add_transposed(view: View, x: [F64], edit y: [F64]) {
  add_strips(view, :column, x, edit y, 0)
}

// Does both, reading each entry once and counting the main diagonal once. The rows' sums start at
// y[rows_at].
pub simd fn add_mirrored(view: View, x: [F64], edit y: [F64], rows_at: Size) {
  add_strips(view, :both, x, edit y, rows_at)
}

inline fn add_strips(view: View, role: Role, x: [F64], edit y: [F64], rows_at: Size) {
  require view.is_in_range()

  rows = view.region.rows
  rest = rows.end - rows.size() % lanes
  for top in rows.start..rest by lanes {
    var sums = vectors.totals(strip<lanes>(view, role, top, x, edit y))
    if role.is_row {
      vectors.add(edit sums, load(y, rows_at + top - rows.start))
      store(edit y, rows_at + top - rows.start, sums)
    }
  }

  for row in rest..rows.end {
    sum = vectors.total(strip<1>(view, role, row, x, edit y)[0])
    if role.is_row { y[rows_at + row - rows.start] += sum }
  }
}

// Where column 0 is in each of a strip's rows.
data RowStarts { first: Size, step: Size, growth: Int where -1 <= it <= 1 }

inline fn RowStarts.of_row(self, r: Int) -> Int { @first + @step * r + @growth * (r * (r - 1) / 2) }

// Adds the lines to y as columns, and returns their dot products, each still spread over a vector.
inline fn strip<count>(
  view: View,
  role: Role,
  top: Int,
  x: [F64],
  edit y: [F64],
) -> [Vector; count] {
  outline = view.region.along(:by_rows)
  rows = Span { start: top, end: top + count }
  reached = outline.places_on_any(rows)
  var common = outline.places_on_all(rows)
  if role is :both {
    // The main diagonal has no mirror, so it's left to the ragged vectors.
    if outline.slant.start == 0 { common.start = max(common.start, rows.end) }
    if outline.slant.end == 1 { common.end = min(common.end, top) }
  }

  starts = RowStarts {
    first: view.lines.starts.of_line(top),
    step: view.lines.starts.step_after(top),
    growth: view.lines.starts.growth,
  }

  var dots = [[0.0; lanes]; count], scales = [[0.0; lanes]; count]
  if role.is_column {
    items = x[top..top + count]
    for r in 0..count { scales[r] = [items[r]; lanes] }
  }

  var column = reached.start
  while column < reached.end {
    if column < common.start or column + lanes > common.end {
      add_ragged<count>(view, role, starts, scales, (top, column), x, edit y, edit dots)
      column += lanes
      continue
    }

    whole = Size(common.end - column) / lanes
    first = Size(column)
    xs = if role.is_row { x[first..][..whole * lanes] } else { x }
    edit ys = if role.is_column { y[first - outline.places.start..][..whole * lanes] } else { y }
    for v in 0..whole {
      offset = v * lanes
      factors = if role.is_row { load(xs, offset) } else { [0.0; lanes] }
      var sums = if role.is_column { load(ys, offset) } else { [0.0; lanes] }
      if view.values.size > 1 << 22 {
        for r in 0..count { view.values.prefetch(starts.of_row(r) + first + offset + 64) }
      }

      for r in 0..count {
        entries = load(view.values, starts.of_row(r) + first + offset)
        if role.is_row { vectors.add_products(edit dots[r], entries, factors) }
        if role.is_column { vectors.add_products(edit sums, entries, scales[r]) }
      }

      if role.is_column { store(edit ys, offset, sums) }
    }

    column += whole * lanes
  }

  dots
}

// Takes one vector of columns, which each row may have only some of. At the last column the vector
// is moved back, and skips those that are already done.
inline fn add_ragged<count>(
  view: View,
  role: Role,
  starts: RowStarts,
  scales: [Vector; count],
  corner: (Size, Size),
  x: [F64],
  edit y: [F64],
  edit dots: [Vector; count],
) {
  (top, column) = corner
  stored = view.region.diagonals
  as_columns = if role is :both { stored.without_zero() } else { stored }
  left = Size(min(column, view.region.columns.end - lanes))
  var diagonals = vectors.counting_from(left - top)
  (done, outside) = (column - top, stored.start - 1)
  for k in 0..lanes {
    diagonals[k] = if diagonals[k] < done { outside } else { diagonals[k] }
  }

  factors = if role.is_row { load(x, left) } else { [0.0; lanes] }
  var sums = if role.is_column { load(y, left - view.region.columns.start) } else { [0.0; lanes] }
  for r in 0..count {
    entries = load(view.values, starts.of_row(r) + left)
    var moved = [0; lanes]
    for k in 0..lanes { moved[k] = diagonals[k] - r }
    if role.is_row {
      vectors.add_products_within(edit dots[r], entries, factors, moved, stored)
    }

    if role.is_column {
      vectors.add_products_within(edit sums, entries, scales[r], moved, as_columns)
    }
  }

  if role.is_column { store(edit y, left - view.region.columns.start, sums) }
}
