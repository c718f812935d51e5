// Lemmas about where a layout puts its entries.
import ./layouts { Layout, Shape, Starts, lines_of, value_count }

pub proof fn are_within_the_size(layout: Layout, shape: Shape, row: Size, column: Size) {
  require layout.size(shape) is not none

  claim if layout.stores(shape, row, column) {
    0 <= lines_of(layout, shape).at(row, column) < value_count(layout, shape)
  }

  if not layout.stores(shape, row, column) { return }
  match layout {
    :full(_) => {}
    :triangular(_, _) | :symmetric(_, _) => {
      triangle_lines_are_apart(row, shape.rows, shape.rows)
      triangle_lines_are_apart(column, shape.rows, shape.rows)
    }
    :banded(band, _) => {
      lines_are_apart(row, shape.rows, band.below + 1 + band.above)
      lines_are_apart(column, shape.columns, band.below + 1 + band.above)
      lines_are_apart(band.above + row - column, band.below + 1 + band.above, shape.columns)
    }
    :symmetric_banded(_, reach, _) => lines_are_apart(column, shape.rows, reach + 1)
    :diagonal => {}
  }
}

pub proof fn are_never_shared(layout: Layout, shape: Shape, a: (Size, Size), b: (Size, Size)) {
  spec lines = lines_of(layout, shape)

  require layout.size(shape) is not none

  claim if layout.stores(shape, a.0, a.1) and layout.stores(shape, b.0, b.1) and a != b {
    lines.at(a.0, a.1) != lines.at(b.0, b.1)
  }

  are_in_order(layout, shape, a, b)
  are_in_order(layout, shape, b, a)
}

pub proof fn are_in_order(layout: Layout, shape: Shape, a: (Size, Size), b: (Size, Size)) {
  spec lines = lines_of(layout, shape)

  require layout.size(shape) is not none

  claim if layout.stores(shape, a.0, a.1)
      and layout.stores(shape, b.0, b.1)
      and lines.comes_before(a.0, a.1, b.0, b.1) {
    lines.at(a.0, a.1) < lines.at(b.0, b.1)
  }

  if not layout.stores(shape, a.0, a.1) or not layout.stores(shape, b.0, b.1) { return }
  match layout {
    :full(_) => {}
    :triangular(_, _) | :symmetric(_, _) => {
      triangle_lines_are_apart(a.0, b.0, shape.rows)
      triangle_lines_are_apart(a.1, b.1, shape.rows)
    }
    :banded(band, _) => lines_are_apart(a.1, b.1, band.below + 1 + band.above)
    :symmetric_banded(_, reach, _) => lines_are_apart(a.1 - a.0, b.1 - b.0, shape.columns)
    :diagonal => {}
  }
}

pub proof fn only_bands_have_padding(layout: Layout, shape: Shape, at: Int) {
  spec lines = lines_of(layout, shape)

  require layout.size(shape) is not none,
    not layout.is_banded(),
    0 <= at < value_count(layout, shape)

  claim layout.has_entry_at(shape, at)

  (row, column) = match layout {
    :full(:by_rows) => (at / shape.columns, at % shape.columns)
    :full(:by_columns) => (at % shape.rows, at / shape.rows)
    :triangular(_, order) | :symmetric(_, order) => {
      line = triangle_line_at(lines.starts, shape.rows, at)
      place = at - lines.starts.at(line)
      if order is :by_rows { (line, place) } else { (place, line) }
    }
    else => (at, at)
  }

  prove layout.stores(shape, row, column) and lines.at(row, column) == at
}

// Returns the last of a packed triangle's first `count` lines whose entries start by an index.
spec fn triangle_line_at(starts: Starts, count: Int, at: Int) -> Int {
  require count >= 1, first_on(starts, 0) <= at
  decreases count
  claim 0 <= result < count and first_on(starts, result) <= at
  claim result == count - 1 or at < first_on(starts, result + 1)

  if first_on(starts, count - 1) <= at {
    count - 1
  } else {
    triangle_line_at(starts, count - 1, at)
  }
}

// A growing line starts at place 0, and a shrinking one on the main diagonal.
spec fn first_on(starts: Starts, line: Int) -> Int {
  starts.at(line) + if starts.growth < 0 { line } else { 0 }
}

// Every line can be read at every place that some line has, whether or not it stores that place.
pub proof fn near_the_band_are_within_the_size(
  layout: Layout,
  shape: Shape,
  row: Int,
  column: Int,
) {
  spec lines = lines_of(layout, shape)
  spec band = layouts.stored_band(layout, shape)
  spec has_row = 0 <= row < min(shape.rows, shape.columns + band.below)
  spec has_column = 0 <= column < min(shape.columns, shape.rows + band.above)
  spec has_diagonal =
    shape.rows > 0 and shape.columns > 0 and -band.below <= column - row <= band.above
  spec is_near = if lines.order is :by_diagonals {
    has_diagonal and (has_row or has_column)
  } else {
    has_row and has_column
  }

  require layout.size(shape) is not none

  claim if is_near { 0 <= lines.at(row, column) < value_count(layout, shape) }

  if not shape.has(0, 0) { return }
  match layout {
    :full(_) => {}
    :triangular(_, _) | :symmetric(_, _) => if shape.has(row, column) {
      are_within_the_size(layout, shape, row, row)
      are_within_the_size(layout, shape, column, column)
      triangle_lines_are_apart(row, shape.rows - 1, shape.rows)
      triangle_lines_are_apart(column, shape.rows - 1, shape.rows)
    }
    :banded(_, _) | :symmetric_banded(_, _, _) => {
      stored = layouts.stored_band(layout, shape)
      lines_are_apart(row, shape.rows, stored.below + stored.above)
      lines_are_apart(column, shape.columns, stored.below + stored.above)
      lines_are_apart(
        stored.above + row - column,
        stored.below + 1 + stored.above,
        shape.columns - 1,
      )
    }
    :diagonal => {}
  }
}

// Of two lines of the same length, the earlier one ends before the later one starts.
proof fn lines_are_apart(a: Int, b: Int, length: Int) {
  require length >= 0

  claim if a < b { a * length + length <= b * length }
  claim if b < a { b * length + length <= a * length }
}

// The same, for the lines of a packed triangle, whether they grow or shrink.
proof fn triangle_lines_are_apart(a: Int, b: Int, side: Int) {
  require 0 <= a <= side, 0 <= b <= side

  claim a * (a + 1) % 2 == 0 and b * (b + 1) % 2 == 0
  claim if a < b { a * (a + 1) + 2 * a < b * (b + 1) }
  claim if b < a { b * (b + 1) + 2 * b < a * (a + 1) }
  claim if a < b {
    2 * side * (a + 1) - a * (a + 1) <= 2 * side * b - b * (b - 1)
  }

  claim if b < a {
    2 * side * (b + 1) - b * (b + 1) <= 2 * side * a - a * (a - 1)
  }
}
