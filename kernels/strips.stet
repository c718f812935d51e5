// Multiplies along rows, or along the lines of a mirrored layout, which are rows and columns at
// once. A strip is a few lines that are taken together, and share their loads of x and y.
import ./regions { Outline, Span }
import ./vectors { Vector, lanes, load, store }
import ./views { View }

// Adds the view times x to y, which has an item for each of the view's rows. Here and below, the
// view has to be by rows, and have a vector's worth of columns.
pub simd fn add_rows(view: View, x: [F64], edit y: [F64]) {
  add_strips(view, x, edit y, view.region.rows.start, none)
}

// Adds the products of both the view and its mirror, reading each entry once. The sums for the
// view's rows start at y[rows_at], and those for its columns at y[columns_at].
pub simd fn add_mirrored(view: View, x: [F64], edit y: [F64], rows_at: Int, columns_at: Int) {
  region = view.region
  add_strips(view, x, edit y, region.rows.start - rows_at, region.columns.start - columns_at)
}

// An origin is the row or column whose sum would be y[0].
inline fn add_strips(view: View, x: [F64], edit y: [F64], row_origin: Int, column_origin: Int?) {
  require view.is_in_range()

  rows = view.region.rows
  is_far = view.values.size > 1 << 16
  rest = rows.end - rows.size() % lanes
  for top in rows.start..rest by lanes {
    var sums = vectors.totals(strip<lanes>(view, top, x, edit y, column_origin, is_far))
    vectors.add(edit sums, load(y, top - row_origin))
    store(edit y, top - row_origin, sums)
  }

  for row in rest..rows.end {
    sum = vectors.total(strip<1>(view, row, x, edit y, column_origin, false)[0])
    y[row - row_origin] += sum
  }
}

// Where column 0 is in each of a strip's rows.
data RowStarts { first: Size, step: Size, growth: Int where -1 <= it <= 1 }

inline fn RowStarts.of_row(self, r: Int) -> Int { @first + @step * r + @growth * (r * (r - 1) / 2) }

// Returns each row's products, still spread over a vector's lanes. Given an origin, it also adds
// the products of the rows' mirrors to y.
inline fn strip<count>(
  view: View,
  top: Int,
  x: [F64],
  edit y: [F64],
  column_origin: Int?,
  is_far: Bool,
) -> [Vector; count] {
  outline = view.region.along(:by_rows)
  rows = Span { start: top, end: top + count }
  reached = outline.places_on_any(rows)
  var common = outline.places_on_all(rows)
  if column_origin is not none {
    // The main diagonal has no mirror, so it's left to the ragged vectors.
    if outline.slant.start == 0 { common.start = max(common.start, rows.end) }
    if outline.slant.end == 1 { common.end = min(common.end, top) }
  }

  var dots = [[0.0; lanes]; count]
  starts = RowStarts {
    first: view.lines.starts.of_line(top),
    step: view.lines.starts.step_after(top),
    growth: view.lines.starts.growth,
  }

  var column = reached.start
  while column < reached.end {
    if column < common.start or column + lanes > common.end {
      add_ragged<count>(view, starts, top, column, x, edit y, column_origin, edit dots)
      column += lanes
      continue
    }

    size = Size(common.end - column) / lanes * lanes
    xs = x[column..][..size]
    edit ys = if column_origin is some(origin) { y[column - origin..][..size] } else { y[..0] }
    ahead = starts.step * count
    for offset in 0..size by lanes {
      factors = load(xs, offset)
      var sums = if column_origin is none { [0.0; lanes] } else { load(ys, offset) }
      if is_far {
        for r in 0..count {
          view.values.prefetch(starts.of_row(r) + column + offset + ahead)
        }
      }

      for r in 0..count {
        entries = load(view.values, starts.of_row(r) + column + offset)
        vectors.add_products(edit dots[r], entries, factors)
        if column_origin is not none {
          vectors.add_products(edit sums, entries, [x[top + r]; lanes])
        }
      }

      if column_origin is not none { store(edit ys, offset, sums) }
    }

    column += size
  }

  dots
}

// Takes one vector of columns, which each row may have only some of. At the last column the vector
// is moved back, and skips those that are already done.
inline fn add_ragged<count>(
  view: View,
  starts: RowStarts,
  top: Int,
  column: Int,
  x: [F64],
  edit y: [F64],
  column_origin: Int?,
  edit dots: [Vector; count],
) {
  stored = view.region.diagonals
  mirrored = stored.without_zero()
  left = min(column, view.region.columns.end - lanes)
  var diagonals = vectors.counting_from(left - top)
  (done, outside) = (column - top, stored.start - 1)
  for k in 0..lanes {
    diagonals[k] = if diagonals[k] < done { outside } else { diagonals[k] }
  }

  factors = load(x, left)
  var sums = if column_origin is some(origin) { load(y, left - origin) } else { [0.0; lanes] }
  for r in 0..count {
    entries = load(view.values, starts.of_row(r) + left)
    var moved = [0; lanes]
    for k in 0..lanes { moved[k] = diagonals[k] - r }
    vectors.add_products_within(edit dots[r], entries, factors, moved, stored)
    if column_origin is not none {
      vectors.add_products_within(edit sums, entries, [x[top + r]; lanes], moved, mirrored)
    }
  }

  if column_origin is some(origin) { store(edit y, left - origin, sums) }
}
