// Laws about several calls. This file is only here for its proofs, and users can't import it.
import ./floats { reads_the_same }
import ./layouts { Entry, Half, Layout, Shape }
import ./matrixstore { Matrix }
import ./positions
import ./structures { Structure }
import ./sums

pub proof fn positions_are_within_the_size(layout: Layout, shape: Shape, row: Size, column: Size) {
  require layout.size(shape) is not none, row < shape.rows, column < shape.columns

  claim if layout.position(shape, row, column) is some(at) and layout.size(shape) is some(size) {
    0 <= at < size
  }
}

pub proof fn entries_never_share_a_position(
  layout: Layout,
  shape: Shape,
  a: (Size, Size),
  b: (Size, Size),
) {
  require layout.size(shape) is not none
  require a.0 < shape.rows, a.1 < shape.columns, b.0 < shape.rows, b.1 < shape.columns

  claim if layout.position(shape, a.0, a.1) is some(at) and layout.position(shape, b.0, b.1) == at {
    a == b
  }

  positions.are_never_shared(layout, shape, a, b)
}

// Any entry that could be nonzero is stored, or else it equals its mirror, and that's stored.
pub proof fn a_permitted_layout_drops_nothing(
  structure: Structure,
  layout: Layout,
  row: Size,
  column: Size,
) {
  require structure.permits(layout), row < structure.shape.rows, column < structure.shape.columns
  require row - column <= structure.bandwidth.below, column - row <= structure.bandwidth.above

  claim layout.position(structure.shape, row, column) is not none
    or (structure.is_symmetric
      and layout.is_mirrored()
      and layout.position(structure.shape, column, row) is not none)
}

// The laws that return a Bool make the real calls, and are proved to return true.
pub fn permits_agrees_with_check(matrix: Matrix, layout: Layout) -> Bool {
  claim result

  matrix.inspect().permits(layout) == is_accepted(matrix, layout)
}

pub fn the_recommended_layout_is_accepted(matrix: Matrix) -> Bool {
  claim result

  structure = matrix.inspect()
  is_accepted(matrix, structure.recommended())
}

pub fn no_accepted_layout_is_smaller(matrix: Matrix, other: Layout) -> Bool {
  claim result

  if not is_accepted(matrix, other) { return true }
  least = matrix.inspect().recommended().size(matrix.shape) else return false
  size = other.size(matrix.shape) else return false
  least <= size
}

pub fn a_list_is_inspected_as_its_matrix_is(
  shape: Shape,
  entries: [Entry],
  half: Half?,
  layout: Layout,
) -> Bool {
  claim result

  built = Matrix.from_entries(shape, entries, layout, half) catch _ { return true }
  structure = Matrix.inspect_entries(shape, entries, half) catch _ { return false }
  structure == built.inspect()
}

pub fn a_listing_builds_the_same_matrix(
  matrix: Matrix,
  half: Half?,
  layout: Layout,
) -> ProofOnly<Bool> fails matrixstore.Problem {
  require matrix.inspect().permits(layout), half is none or matrix.is_symmetric()
  claim succeeds and result

  entries = if half is some(own) { matrix.half_entries(own) } else { matrix.entries() }
  prove every i: Int, j: Int {
    reads_the_same(sums.summed_at(entries, half, i, j), matrix.at(i, j))
  } by {
    sums.a_lone_entry_is_its_sum(entries, entries.size, i, j)
    sums.a_lone_entry_is_its_sum(entries, entries.size, j, i)
  }

  prove matrix.reads_as_sum_of(matrix.shape, entries, half)
  built = Matrix.from_entries(matrix.shape, entries, layout, half)
  proof_only(every i: Int, j: Int { reads_the_same(built.at(i, j), matrix.at(i, j)) })
}

fn is_accepted(matrix: Matrix, layout: Layout) -> Bool {
  matrix.check(layout) catch _ { return false }
  true
}
