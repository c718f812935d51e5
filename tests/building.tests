import matrixstore { Band, Entry, Half, Layout, Matrix, Shape, Structure }
import sim
import ./helpers { bits, words_and_bits }
import ./model { entries }

fn square(side: Size) -> Shape { Shape { rows: side, columns: side } }

// Expects each build to give what converting the plain sums would, and inspection to agree.
fn expect_plain_builds(shape: Shape, list: [Entry], half: Half? = none) {
  dense = model.summed(shape, list, half)
  full = dense.stored_as(:full(:by_rows))
  structure = Matrix.inspect_entries(shape, list, half)
  expect structure == full.inspect()
  expect structure.bandwidth == dense.bandwidth() and structure.is_symmetric == dense.is_symmetric()

  for layout in model.all_layouts([0, 1, 5]) {
    expect structure.permits(layout) == (dense.refusal(layout) is none)
    if dense.refusal(layout) is some(plain) {
      expect Matrix.from_entries(shape, list, layout, half) fails problem
        and words_and_bits(problem) == words_and_bits(plain)
      expect full.convert(layout) fails problem and words_and_bits(problem) == words_and_bits(plain)
      continue
    }

    built = Matrix.from_entries(shape, list, layout, half)
    expect built.shape == shape and built.layout == layout
    expect bits(built.values) == bits(dense.packed(layout, padding: 0.0))
  }
}

// These cancel, round, overflow and make NaNs, depending on their order.
const awkward: List<F64> = [
  1.0,
  -1.0,
  0.0,
  -0.0,
  1e16,
  -1e16,
  0.1,
  1e308,
  F64.infinity(),
  -F64.infinity(),
  F64.nan(),
]

type Side = Int where 1 <= it <= 4

test "any list builds as its plain sums convert" (
  rows: Side,
  columns: Side?,
  picks: List<(u8, u8, u8)>,
  is_mirrored: Bool,
) {
  shape = Shape { rows, columns: columns else rows }
  var list = List<Entry>()
  for (i, j, k) in picks {
    (row, column) = (Int(i) % shape.rows, Int(j) % shape.columns)
    value = awkward[Int(k) % awkward.size]
    list.push(Entry { row, column, value })
    if is_mirrored and columns is none { list.push(Entry { row: column, column: row, value }) }
  }

  expect_plain_builds(shape, list)
}

test "any half list builds as its plain sums convert" (
  side: Side,
  picks: List<(u8, u8)>,
  half: Half,
) {
  places = model.cells(square(side)).filter(cell => model.is_in_half(cell, half))
  list = picks.map(((at, k)) => {
    (row, column) = places[Int(at) % places.size]
    Entry { row, column, value: awkward[Int(k) % awkward.size] }
  })

  expect_plain_builds(square(side), list, half)
}

test "every two entries of a small shape build as their plain sums convert" {
  set_time_limit(120s)
  shape = each(square(3), Shape { rows: 2, columns: 3 }, Shape { rows: 3, columns: 1 })
  (a, b) = (each(model.cells(shape)), each(model.cells(shape)))
  (first, second) = each((1.0, 1.0), (1.0, -1.0), (-0.0, 2.0), (F64.nan(), F64.nan()))
  expect_plain_builds(shape, entries([(a.0, a.1, first), (b.0, b.1, second)]))
}

test "an empty list builds zeros in any shape" {
  expect_plain_builds(Shape { rows: each(0..3), columns: each(0..3) }, [])
}

test "a matrix that's listed whole or by half builds again in each layout that it permits" {
  shape = Shape { rows: each(0, 3, 4), columns: each(0, 3, 4) }
  numbered = model.numbered(shape, each(0, 1, 3), each(0, 1, 3), is_symmetric: each(true, false))
  all = model.layouts(shape, [0, 1, 5])
  for from in all {
    dense = numbered.read_back(from)
    matrix = dense.stored_as(from)
    for to in all.filter(layout => matrix.inspect().permits(layout)) {
      expect Matrix.from_entries(shape, matrix.entries(), to).values == dense.packed(to, 0.0)
      if not dense.is_symmetric() { continue }
      for half in Half.all {
        built = Matrix.from_entries(shape, matrix.half_entries(half), to, half)
        expect built.values == dense.packed(to, 0.0)
      }
    }
  }
}

test "three springs are assembled and multiplied" {
  list = entries([
    (0, 0, 1.0),
    (0, 1, -1.0),
    (1, 0, -1.0),
    (1, 1, 1.0),
    (1, 1, 2.0),
    (1, 2, -2.0),
    (2, 1, -2.0),
    (2, 2, 2.0),
    (2, 2, 3.0),
    (2, 3, -3.0),
    (3, 2, -3.0),
    (3, 3, 3.0),
  ])

  structure = Matrix.inspect_entries(square(4), list)
  expect structure.is_symmetric and structure.bandwidth == Band { below: 1, above: 1 }
  expect structure.recommended() == :symmetric_banded(:lower, 1, :by_columns)

  matrix = Matrix.from_entries(square(4), list, structure.recommended())
  expect matrix.values == [1.0, -1.0, 3.0, -2.0, 5.0, -3.0, 3.0, 0.0]
  expect matrix.multiply([1.0, 2.0, 4.0, 8.0]) == [-1.0, -3.0, -8.0, 12.0]
}

test "a sum is taken in the list's order" {
  absorbed = entries([(0, 1, 1e16), (0, 0, 5.0), (0, 1, 1.0), (0, 1, -1e16)])
  expect Matrix.inspect_entries(square(2), absorbed).recommended() == :diagonal
  expect Matrix.from_entries(square(2), absorbed, :diagonal).values == [5.0, 0.0]

  kept = entries([(0, 1, 1e16), (0, 0, 5.0), (0, 1, -1e16), (0, 1, 1.0)])
  expect Matrix.from_entries(square(2), kept, :diagonal) fails :nonzero(entry)
    and entry == Entry { row: 0, column: 1, value: 1.0 }
}

fn all_at(row: Size, column: Size, values: [F64]) -> List<Entry> {
  values.map(value => Entry { row, column, value })
}

test "only a sum of exactly zero is left out, and what rounding leaves is an entry" {
  identity = entries([(0, 0, 1.0), (1, 1, 1.0), (2, 2, 1.0)])
  rounded = identity + all_at(2, 0, [0.1, 0.2, -0.1, -0.2])
  expect Matrix.inspect_entries(square(3), rounded).bandwidth == Band { below: 2, above: 0 }
  expect Matrix.from_entries(square(3), rounded, :diagonal) fails problem
    and "{problem}" == "that layout would discard the 2.7755575615628914e-17 at row 2, column 0"

  canceled = identity + all_at(2, 0, [0.1, -0.1, 0.2, -0.2])
  expect Matrix.inspect_entries(square(3), canceled).recommended() == :diagonal
}

test "mirrored sums can differ by rounding, unless the list is a half" {
  (upper, lower) = (all_at(0, 1, [0.1, 0.2, 0.3]), all_at(1, 0, [0.3, 0.2, 0.1]))
  layout = Layout.symmetric(:lower, :by_columns)
  expect not Matrix.inspect_entries(square(2), upper + lower).is_symmetric
  expect Matrix.from_entries(square(2), upper + lower, layout) fails :unequal_mirror(entry, mirror)
    and [entry, mirror] == entries([(0, 1, 0.6000000000000001), (1, 0, 0.6)])
  expect Matrix.from_entries(square(2), upper + lower, layout) fails problem
    and "{problem}"
      == "keeping one half would replace the 0.6000000000000001 at row 0, column 1 with the 0.6 at row 1, column 0"

  expect Matrix.inspect_entries(square(2), lower, half: :lower).is_symmetric
  expect Matrix.from_entries(square(2), lower, layout, half: :lower).values == [0.0, 0.6, 0.0]
}

test "a refusal names the first lost sum, reading by rows" {
  list = entries([(2, 0, 7.0), (1, 2, 4.0), (2, 1, 6.0), (1, 2, 1.0)])
  expect Matrix.from_entries(square(3), list, :diagonal) fails problem
    and "{problem}" == "that layout would discard the 5 at row 1, column 2"

  expect Matrix.from_entries(square(3), list, :symmetric(:lower, :by_columns)) fails problem
    and "{problem}"
      == "keeping one half would replace the 0 at row 0, column 2 with the 7 at row 2, column 0"
}

fn lower_half() -> List<Entry> {
  entries([(0, 0, 4.0), (2, 0, 1.0), (1, 1, 5.0), (2, 0, 2.0)])
}

test "a half list stands for its mirror too, whatever the layout" {
  expect Matrix.from_entries(square(3), lower_half(), :full(:by_rows), half: :lower).values
    == [4.0, 0.0, 3.0, 0.0, 5.0, 0.0, 3.0, 0.0, 0.0]

  triangle = Layout.triangular(:lower, :by_columns)
  expect Matrix.from_entries(square(3), lower_half(), triangle, half: :lower) fails problem
    and "{problem}" == "that layout would discard the 3 at row 0, column 2"
}

test "a half list is refused for its shape, and then for its first misplaced entry" {
  wide = Shape { rows: 2, columns: 3 }
  expect Matrix.from_entries(wide, lower_half(), :diagonal, half: :lower) fails :not_square(_)
  expect Matrix.from_entries(square(3), lower_half(), :diagonal, half: :upper) fails problem
    and "{problem}" == "the 1 at row 2, column 0, at index 1 of the list, is in the other half"

  expect Matrix.inspect_entries(wide, lower_half(), half: :lower) fails :not_square(_)
  expect Matrix.inspect_entries(square(3), lower_half(), half: :upper) fails :other_half(_, 1)

  // The last is both outside the shape and in the other half.
  list = entries([(0, 1, 0.0), (3, 0, 1.0), (0, 1, 1.0), (0, 3, 1.0)])
  expect Matrix.from_entries(square(3), list, :diagonal, :lower) fails :other_half(_, 0)
  expect Matrix.from_entries(square(3), list[1..], :diagonal, :lower) fails :outside_shape(_, 0)
  expect Matrix.from_entries(square(3), list[3..], :diagonal, :lower) fails :outside_shape(_, 0)
}

test "the first entry outside the shape is refused before the layout is, even if it's zero" {
  shape = Shape { rows: 2, columns: 3 }
  list = entries([(0, 2, 1.0), (2, 0, 0.0), (0, 3, 9.0)])
  layout: Layout = each(:diagonal, :triangular(:lower, :by_rows))
  expect Matrix.from_entries(shape, list, layout) fails problem
    and "{problem}" == "the 0 at row 2, column 0, at index 1 of the list, is outside the shape"

  expect Matrix.inspect_entries(shape, list) fails :outside_shape(entry, 1) and entry == list[1]
  expect Matrix.from_entries(shape, list[2..], layout) fails :outside_shape(_, 0)
}

test "an empty list builds zeros, and a listed -0.0 keeps its sign" {
  shape = Shape { rows: 2, columns: 3 }
  empty = Matrix.from_entries(shape, [], :diagonal)
  expect bits(empty.values) == bits([0.0, 0.0]) and empty.entries().is_empty()
  signed = Matrix.from_entries(shape, entries([(1, 1, -0.0)]), :diagonal)
  expect bits(signed.values) == bits([0.0, -0.0])
}

test "a vast shape is inspected, and its build is refused, in the memory of its list" {
  list = entries([(999_999_999_999, 999_999_999_997, 1.0)])
  shape = square(1_000_000_000_000)
  bytes = sim.bytes_allocated(() => {
    expect Matrix.inspect_entries(shape, list)
      == Structure { shape, bandwidth: Band { below: 2, above: 0 }, is_symmetric: false }
    expect Matrix.from_entries(shape, list, :full(:by_rows)) fails :too_large(_)
    expect Matrix.from_entries(shape, list, :diagonal) fails :nonzero(entry) and entry == list[0]
  })

  expect bytes <= 4096
}

test "a vast shape is built where its layout is small" {
  shape = Shape { rows: 1 << 56, columns: 2 }
  list = entries([(2, 1, 3.0), ((1 << 56) - 1, 0, 0.0)])
  band = Layout.banded(Band { below: 1, above: 0 }, :by_columns)
  expect Matrix.from_entries(shape, list, band).values == [0.0, 0.0, 0.0, 3.0]
}

test "a list that's too large for every layout gets no recommendation" {
  side = each(1_000_000_000_000, 1 << 56)
  list = entries([(side - 1, 0, 1.0)])
  expect Matrix.inspect_entries(square(side), list) fails :no_layout(found)
    and found.bandwidth == Band { below: side - 1, above: 0 }
    and found.choices().is_empty()

  expect Matrix.inspect_entries(square(side), list, half: :lower) fails problem
    and "{problem}" == "that {side} x {side} matrix would take more than 2^56 values in any layout"

  canceled = list + entries([(side - 1, 0, -1.0)])
  expect Matrix.inspect_entries(square(side), canceled).recommended() == :diagonal
}
