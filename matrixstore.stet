// Moves matrices among full, triangular, symmetric, banded and diagonal storage, and finds out
// which of those their entries permit.
//
// This file has the public calls and their claims. specs.stet defines the terms in those claims.

pub module

part listing, specs

import ./assembly
import ./floats { reads_the_same, value_at }
import ./kernels/copying
import ./kernels/losses
import ./kernels/mirrors
import ./kernels/products
import ./kernels/regions { Region, Span }
import ./kernels/scaling
import ./kernels/scanning
import ./kernels/views { Source }
import ./layouts { Loss, is_in_half }
import ./structures
import ./sums { summed_at }

pub type Shape = layouts.Shape
pub type Entry = layouts.Entry
pub type Band = layouts.Band
pub type Half = layouts.Half
pub type Order = layouts.Order
pub type BandOrder = layouts.BandOrder
pub type Layout = layouts.Layout
pub type Structure = structures.Structure
pub type Choice = structures.Choice

pub type Problem =
  | nonzero(Entry)
  | unequal_mirror(Entry, Entry)  // The one that would be discarded, and then its mirror.
  | not_square(Shape)
  | too_large(Shape)
  | wrong_size(Mismatch)
  | outside_shape(Entry, Size)  // In these two, the Size is the entry's index in its list.
  | other_half(Entry, Size)
  | no_layout(Structure)  // Each layout that would hold the matrix is too large.

pub data Mismatch { expected: Size, actual: Size }

// Several calls share a refusal, and its words have to be true of each, even one with no layout.
Problem is Shown {
  fn text(self) -> Text {
    match self {
      :nonzero(entry) => "that layout would discard {entry}"
      :unequal_mirror(entry, mirror) => "keeping one half would replace {entry} with {mirror}"
      :not_square(shape) => "a triangular or symmetric layout, or a list of one half, needs a square matrix, and this one is {shape}"
      :too_large(shape) => "a {shape} matrix would take more than 2^56 values in that layout"
      :wrong_size(size) => "expected {size.expected} values, but got {size.actual}"
      :outside_shape(entry, index) => "{entry}, at index {index} of the list, is outside the shape"
      :other_half(entry, index) => "{entry}, at index {index} of the list, is in the other half"
      :no_layout(found) =>
        "that {found.shape} matrix would take more than 2^56 values in any layout"
    }
  }
}

// `values` is the array to pass to a routine that expects this layout.
pub type Matrix {
  pub readonly shape: Shape,
  pub readonly layout: Layout,
  pub readonly values: List<F64>,
} where layout.size(shape) == values.size

// Takes over values that are already in the layout. A band's padding may hold anything.
pub fn Matrix.new(shape: Shape, layout: Layout, take values: List<F64>) -> Matrix fails Problem {
  claim never panics
  claim succeeds == (layout.size(shape) == values.size)
  claim if succeeds {
    result.shape == shape and result.layout == layout and identical(result.values, values)
  }

  check_size(size_of(layout, shape), values.size)
  Matrix { shape, layout, values }
}

// Copies rows of equal length into a full matrix.
pub fn Matrix.from_rows(rows: [List<F64>]) -> Matrix fails Problem {
  claim succeeds == every row in rows { row.size == rows[0].size }
  claim if succeeds { result.shape.rows == rows.size }
  claim if succeeds {
    every row in rows { row.size == result.shape.columns }
  }

  claim if succeeds {
    every i, row in rows {
      every j, value in row { identical(result.at(i, j), value) }
    }
  }

  shape = Shape { rows: rows.size, columns: rows.first()?.size else 0 }
  for row in rows { check_size(shape.columns, row.size) }
  proof equal_rows_flatten_evenly(rows, shape.columns)
  Matrix.new(shape, :full(:by_rows), rows.flatten())
}

// Builds a matrix from entries in any order. Those at the same place are added up in the list's
// order. Pass `half` if the list is that half of a symmetric matrix, which has to be square.
//
// It fails for the first entry that's outside the shape or the half, and then as `convert` would.
pub fn Matrix.from_entries(
  shape: Shape,
  entries: [Entry],
  layout: Layout,
  half: Half? = none,
) -> Matrix fails Problem {
  claim terminates
  claim never panics
  claim if not sums.is_valid(shape, entries, half) {
    fails problem and is_list_refusal(shape, entries, half, problem)
  }

  // Otherwise it's accepted or refused just as a conversion of the sums would be.
  claim every plain: Matrix {
    if plain.reads_as_sum_of(shape, entries, half) { succeeds == plain.fits(layout) }
  }

  claim every plain: Matrix {
    if plain.is_sum_of(shape, entries, half) and fails problem { plain.is_refusal(layout, problem) }
  }

  claim if succeeds { result.shape == shape and result.layout == layout }
  claim if succeeds {
    every i: Int, j: Int {
      reads_the_same(result.at(i, j), summed_at(entries, half, i, j))
    }
  }

  // What's stored keeps even the sign of a zero.
  claim if succeeds {
    every i: Int, j: Int {
      if layout.stores(shape, i, j) { identical(result.at(i, j), summed_at(entries, half, i, j)) }
    }
  }

  claim if succeeds {
    every at, value in result.values { identical(value, 0.0) or layout.has_entry_at(shape, at) }
  }

  check_entries(shape, entries, half)
  size = size_of(layout, shape)
  pairs = assembly.add_up(entries, half)
  check_no_loss(assembly.first_loss(pairs, shape, layout), layout, shape)
  Matrix { shape, layout, values: assembly.packed(pairs, shape, layout, size) }
}

// Returns any entry, whether it's stored, mirrored or left out as a zero.
pub fn Matrix.get(self, row: Size, column: Size) -> F64 {
  require row < @shape.rows, column < @shape.columns
  claim terminates
  claim never panics
  claim identical(result, @at(row, column))

  if @layout.position(@shape, row, column) is some(at) { return @values[at] }
  if @layout.is_mirrored() and @layout.position(@shape, column, row) is some(at) {
    return @values[at]
  }

  0.0
}

// This is `get` for claims. Outside the matrix, it's 0.0.
pub spec fn Matrix.at(self, row: Int, column: Int) -> F64 {
  lines = layouts.lines_of(@layout, @shape)
  if @layout.stores(@shape, row, column) { return value_at(@values, lines.at(row, column)) }
  if @layout.is_mirrored() and @layout.stores(@shape, column, row) {
    return value_at(@values, lines.at(column, row))
  }

  0.0
}

// Gives up the values without copying them, for a routine that changes them in place.
pub fn Matrix.into_values(take self) -> List<F64> {
  Matrix { values, .. } = take self
  values
}

// Lists the nonzero entries, reading by rows. Mirrored entries and NaNs are among them.
pub fn Matrix.entries(self) -> List<Entry> {
  claim terminates
  claim never panics
  claim @is_listed_by(result, none)

  @entries_in(@source().covered())
}

// Lists the nonzero entries in one half of a symmetric matrix, with its diagonal. For any other
// matrix, it fails as converting to that half's symmetric layout would.
pub fn Matrix.half_entries(self, half: Half) -> List<Entry> fails Problem {
  claim terminates
  claim never panics
  claim succeeds == @equals_its_transpose()
  claim if fails problem {
    problem is not :too_large(_) and @is_refusal(:symmetric(half, :by_columns), problem)
  }

  claim if succeeds { @is_listed_by(result, half) }

  // This isn't `check`, since a long band can be listed though its packed half has no size.
  layout = Layout.symmetric(half, :by_rows)
  check_suits(layout, @shape)
  @check_kept_by(layout)
  @entries_in(@source().covered().within(Region.stored_by(layout, @shape)))
}

// Returns how far the nonzero entries lie from the main diagonal.
pub fn Matrix.bandwidth(self) -> Band {
  claim never panics
  claim @has_bandwidth(result)

  diagonals = scanning.nonzero_diagonals(@source().stored)
  band = Band { below: -diagonals.start, above: diagonals.end - 1 }
  if @layout.is_mirrored() { band.with_mirror() } else { band }
}

// Whether the matrix is square, and each entry equals its mirror exactly.
pub fn Matrix.is_symmetric(self) -> Bool {
  claim never panics
  claim result == @equals_its_transpose()

  if @layout.is_mirrored() { return true }
  if @shape.rows != @shape.columns { return false }
  above = Region.whole(@shape).on_diagonals(Span { start: 1, end: @shape.columns })
  mirrors.first_unequal(@source().stored, above) is none
}

// Finds the bandwidth and the symmetry, from which the permitted layouts follow.
pub fn Matrix.inspect(self) -> Structure {
  claim terminates
  claim never panics
  claim result.shape == @shape and @has_bandwidth(result.bandwidth)
  claim result.is_symmetric == @equals_its_transpose()
  claim every layout: Layout { result.permits(layout) == @fits(layout) }

  bandwidth = @bandwidth()
  is_symmetric = bandwidth.below == bandwidth.above and @is_symmetric()
  Structure { shape: @shape, bandwidth, is_symmetric }
}

// Returns what `inspect` would for the matrix that `from_entries` builds, without building it. It
// fails as that does for a list that doesn't suit the shape or the half. It also fails if no layout
// is small enough, since there would be none to recommend.
pub fn Matrix.inspect_entries(shape: Shape, entries: [Entry], half: Half? = none) -> Structure
    fails Problem {
  claim terminates
  claim never panics
  claim if not sums.is_valid(shape, entries, half) {
    fails problem and is_list_refusal(shape, entries, half, problem)
  }

  claim if sums.is_valid(shape, entries, half) and fails problem {
    problem is :no_layout(found) and every layout: Layout { not found.permits(layout) }
  }

  claim if succeeds {
    result.shape == shape and result.permits(result.recommended())
  }

  claim every plain: Matrix {
    if plain.reads_as_sum_of(shape, entries, half) {
      succeeds
        and plain.has_bandwidth(result.bandwidth)
        and result.is_symmetric == plain.equals_its_transpose()
    }
  }

  check_entries(shape, entries, half)
  structure = assembly.structure_of(shape, entries, half)
  if not structure.permits(structure.recommended()) { fail :no_layout(structure) }
  structure
}

// Fails unless the layout can hold this matrix. If it would discard entries, the failure names the
// first of them, reading by rows.
pub fn Matrix.check(self, layout: Layout) fails Problem {
  claim terminates
  claim never panics
  claim succeeds == @fits(layout)
  claim if fails problem { @is_refusal(layout, problem) }

  _ = size_of(layout, @shape)
  @check_kept_by(layout)
}

// Returns the same matrix in another layout, or fails as `check` does. It allocates little but the
// new layout's values, and leaves a band's padding as zeros.
pub fn Matrix.convert(self, layout: Layout) -> Matrix fails Problem {
  claim terminates
  claim never panics
  claim succeeds == @fits(layout)
  claim if fails problem { @is_refusal(layout, problem) }
  claim if succeeds { result.shape == @shape and result.layout == layout }
  claim if succeeds {
    every i: Int, j: Int { reads_the_same(result.at(i, j), @at(i, j)) }
  }

  // What's stored keeps even the sign of a zero.
  claim if succeeds {
    every i: Int, j: Int {
      if layout.stores(@shape, i, j) { identical(result.at(i, j), @at(i, j)) }
    }
  }

  claim if succeeds {
    every at, value in result.values { identical(value, 0.0) or layout.has_entry_at(@shape, at) }
  }

  @check(layout)

  values = copying.converted(@source(), @shape, layout, size_of(layout, @shape))
  Matrix { shape: @shape, layout, values }
}

// Returns the matrix with each nonzero entry multiplied by its row's factor, in the same layout. It
// allocates little but the new values, and leaves a band's padding as zeros.
//
// A symmetric layout can only hold a result that's still symmetric. For any other, it fails as
// converting that result to the layout would.
pub fn Matrix.scale_rows(self, factors: [F64]) -> Matrix fails Problem {
  claim terminates
  claim never panics
  claim succeeds
    == (factors.size == @shape.rows and every i: Int, j: Int { not @scaling_loses(factors, i, j) })

  claim if fails problem { @is_scaling_refusal(factors, problem) }
  claim if succeeds { result.shape == @shape and result.layout == @layout }
  claim if succeeds {
    every i: Int, j: Int { reads_the_same(result.at(i, j), @scaled_at(factors, i, j)) }
  }

  // What's stored has the product's very bits.
  claim if succeeds {
    every i: Int, j: Int {
      if @layout.stores(@shape, i, j) { identical(result.at(i, j), @scaled_at(factors, i, j)) }
    }
  }

  // No factor fills in an empty place, or changes the sign of its zero.
  claim if succeeds {
    every i: Int, j: Int {
      if @at(i, j) == 0.0 { identical(result.at(i, j), @at(i, j)) }
    }
  }

  claim if succeeds {
    every at, value in result.values { identical(value, 0.0) or @layout.has_entry_at(@shape, at) }
  }

  check_size(@shape.rows, factors.size)
  if @layout.is_mirrored() {
    mirror = @source().mirror()

    // The kernel searches just the half that's left out, which is all that scaling can lose.
    prove every i: Int, j: Int {
      scaling.becomes_unequal(mirror, factors, i, j) == @scaling_loses(factors, i, j)
    }

    check_no_loss(scaling.first_loss(mirror, factors), @layout, @shape)
  }

  values = scaling.scaled_values(@values, @shape, @layout, factors)
  Matrix { shape: @shape, layout: @layout, values }
}

// Returns the matrix times x, which needs an item for each column.
pub fn Matrix.multiply(self, x: [F64]) -> List<F64> fails Problem {
  claim terminates
  claim never panics
  claim fails == (x.size != @shape.columns)
  claim if succeeds { result.size == @shape.rows }

  check_size(@shape.columns, x.size)
  var y = List.filled(@shape.rows, 0.0)
  products.set_product(@values, @layout, @shape, x, edit y)
  y
}

// Overwrites y with the matrix times x, and allocates nothing. If it fails, y is unchanged.
pub fn Matrix.multiply_into(self, x: [F64], edit y: [F64]) fails Problem {
  claim fails == (x.size != @shape.columns or y.size != @shape.rows)
  claim if fails { identical(y, old y) }
  claim terminates
  claim never panics

  check_size(@shape.columns, x.size)
  check_size(@shape.rows, y.size)
  products.set_product(@values, @layout, @shape, x, edit y)
}

fn Matrix.source(self) -> Source {
  claim never panics
  claim result.is_valid(@shape)
  claim every i: Int, j: Int { identical(result.entry(i, j), @at(i, j)) }

  Source.of(@values, @layout, @shape)
}

fn Matrix.check_kept_by(self, layout: Layout) fails Problem {
  proved require layout.suits(@shape)

  check_no_loss(losses.first_loss(@source(), @shape, layout), layout, @shape)
}

// The layout would read a lost entry from its mirror if it covers that diagonal, or else as a zero.
fn check_no_loss(found: Loss?, layout: Layout, shape: Shape) fails Problem {
  Loss { entry, mirror } = found else return
  if layouts.covered_band(layout, shape).has(entry.column - entry.row) {
    fail :unequal_mirror(entry, Entry { row: entry.column, column: entry.row, value: mirror })
  }

  fail :nonzero(entry)
}

fn check_suits(layout: Layout, shape: Shape) fails Problem {
  if not layout.suits(shape) { fail :not_square(shape) }
}

fn size_of(layout: Layout, shape: Shape) -> Size fails Problem {
  check_suits(layout, shape)
  layout.size(shape) else fail :too_large(shape)
}

fn check_size(expected: Size, actual: Size) fails Problem {
  if actual != expected { fail :wrong_size(Mismatch { expected, actual }) }
}

fn check_entries(shape: Shape, entries: [Entry], half: Half?) fails Problem {
  claim never panics
  claim succeeds == sums.is_valid(shape, entries, half)
  claim if fails problem { is_list_refusal(shape, entries, half, problem) }

  if half is not none and shape.rows != shape.columns { fail :not_square(shape) }
  for index, entry in entries {
    if entry.row >= shape.rows or entry.column >= shape.columns {
      fail :outside_shape(entry, index)
    }

    if half is some(own) and not own.has(entry.row, entry.column) { fail :other_half(entry, index) }
  }
}
