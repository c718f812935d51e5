// Laws about several calls. This file is only here for its proofs, and users can't import it.
import ./layouts { Layout, Shape }
import ./matrixstore { Matrix }
import ./structures { Structure }

pub proof fn positions_are_within_the_size(layout: Layout, shape: Shape, row: Size, column: Size) {
  require layout.size(shape) is not none, row < shape.rows, column < shape.columns

  claim if layout.position(shape, row, column) is some(at) and layout.size(shape) is some(size) {
    0 <= at < size
  }

  match layout {
    :full(_) => {}
    :triangular(_, _) | :symmetric(_, _) => {
      triangle_lines_are_apart(row, shape.rows, shape.rows)
      triangle_lines_are_apart(column, shape.rows, shape.rows)
    }
    :banded(band, _) => {
      lines_are_apart(row, shape.rows, band.below + 1 + band.above)
      lines_are_apart(column, shape.columns, band.below + 1 + band.above)
      lines_are_apart(band.above + row - column, band.below + 1 + band.above, shape.columns)
    }
    :symmetric_banded(_, reach, _) => lines_are_apart(column, shape.rows, reach + 1)
    :diagonal => {}
  }
}

pub proof fn entries_never_share_a_position(
  layout: Layout,
  shape: Shape,
  a: (Size, Size),
  b: (Size, Size),
) {
  require layout.size(shape) is not none
  require a.0 < shape.rows, a.1 < shape.columns, b.0 < shape.rows, b.1 < shape.columns

  claim if layout.position(shape, a.0, a.1) is some(at) and layout.position(shape, b.0, b.1) == at {
    a == b
  }

  match layout {
    :full(_) => {
      lines_are_apart(a.0, b.0, shape.columns)
      lines_are_apart(a.1, b.1, shape.rows)
    }
    :triangular(_, _) | :symmetric(_, _) => {
      triangle_lines_are_apart(a.0, b.0, shape.rows)
      triangle_lines_are_apart(a.1, b.1, shape.rows)
    }
    :banded(band, _) => {
      lines_are_apart(a.0, b.0, band.below + 1 + band.above)
      lines_are_apart(a.1, b.1, band.below + 1 + band.above)
      lines_are_apart(a.1 - a.0, b.1 - b.0, shape.columns)
    }
    :symmetric_banded(_, reach, _) => {
      lines_are_apart(a.0, b.0, reach + 1)
      lines_are_apart(a.1 - a.0, b.1 - b.0, shape.columns)
    }
    :diagonal => {}
  }
}

// Any entry that could be nonzero is stored, or else it equals its mirror, and that's stored.
pub proof fn a_permitted_layout_drops_nothing(
  structure: Structure,
  layout: Layout,
  row: Size,
  column: Size,
) {
  require structure.permits(layout), row < structure.shape.rows, column < structure.shape.columns
  require row - column <= structure.bandwidth.below, column - row <= structure.bandwidth.above

  claim layout.position(structure.shape, row, column) is not none
    or (structure.is_symmetric
      and layout.is_mirrored()
      and layout.position(structure.shape, column, row) is not none)
}

// The laws that return a Bool make the real calls, and are proved to return true.
pub fn permits_agrees_with_check(matrix: Matrix, layout: Layout) -> Bool {
  claim result

  matrix.inspect().permits(layout) == is_accepted(matrix, layout)
}

pub fn the_recommended_layout_is_accepted(matrix: Matrix) -> Bool {
  claim result

  structure = matrix.inspect()
  prove structure.permits(matrix.layout)
  is_accepted(matrix, structure.recommended())
}

pub fn no_accepted_layout_is_smaller(matrix: Matrix, other: Layout) -> Bool {
  claim result

  if not is_accepted(matrix, other) { return true }
  least = matrix.inspect().recommended().size(matrix.shape) else return false
  size = other.size(matrix.shape) else return false
  least <= size
}

fn is_accepted(matrix: Matrix, layout: Layout) -> Bool {
  matrix.check(layout) catch _ { return false }
  true
}

// Of two lines of the same length, the earlier one ends before the later one starts.
proof fn lines_are_apart(a: Int, b: Int, length: Int) {
  require length >= 0

  claim if a < b { a * length + length <= b * length }
  claim if b < a { b * length + length <= a * length }
}

// The same, for the lines of a packed triangle, whether they grow or shrink.
proof fn triangle_lines_are_apart(a: Int, b: Int, side: Int) {
  require 0 <= a <= side, 0 <= b <= side

  claim a * (a + 1) % 2 == 0 and b * (b + 1) % 2 == 0
  claim if a < b { a * (a + 1) + 2 * a < b * (b + 1) }
  claim if b < a { b * (b + 1) + 2 * b < a * (a + 1) }
  claim if a < b {
    2 * side * (a + 1) - a * (a + 1) <= 2 * side * b - b * (b - 1)
  }

  claim if b < a {
    2 * side * (b + 1) - b * (b + 1) <= 2 * side * a - a * (a - 1)
  }
}
