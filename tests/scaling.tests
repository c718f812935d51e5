import matrixstore { Band, BandOrder, Half, Layout, Matrix, Mismatch, Shape }
import random
import sim
import ./helpers { bits, words_and_bits }
import ./model { Dense }

const three_by_three = Shape { rows: 3, columns: 3 }
const tridiagonal = Band { below: 1, above: 1 }

// Expects the plain scaled values, or the refusal that converting those to the layout would get.
fn expect_plain_scaling(original: Dense, layout: Layout, factors: [F64]) {
  dense = original.read_back(layout)
  (matrix, plain) = (dense.stored_as(layout), dense.scaled(factors))
  if plain.refusal(layout) is some(refusal) {
    expect layout.is_mirrored()
    expect matrix.scale_rows(factors) fails problem
      and words_and_bits(problem) == words_and_bits(refusal)
    return
  }

  scaled = matrix.scale_rows(factors)
  expect scaled.shape == dense.shape and scaled.layout == layout
  expect bits(scaled.values) == bits(plain.packed(layout, padding: 0.0))
}

test "a full matrix is scaled in either order, and the original is unchanged" {
  by_rows = Matrix.from_rows([[1.0, 2.0, 3.0], [4.0, 5.0, 6.0]])
  by_columns = by_rows.convert(:full(:by_columns))
  expect by_columns.scale_rows([10.0, -1.0]).values == [10.0, -4.0, 20.0, -5.0, 30.0, -6.0]
  expect by_rows.scale_rows([10.0, -1.0]).values == [10.0, 20.0, 30.0, -4.0, -5.0, -6.0]
  expect by_rows.values == [1.0, 2.0, 3.0, 4.0, 5.0, 6.0]
}

test "a band is scaled by columns or by diagonals, and its padding becomes zeros" {
  values: List<F64> = [99.0, 2.0, -1.0, -1.0, 4.0, -2.0, -2.0, 8.0, 99.0]
  band = Matrix.new(three_by_three, :banded(tridiagonal, :by_columns), values)
  factors = [0.5, 0.25, 0.125]

  scaled = band.scale_rows(factors)
  expect scaled.values == [0.0, 1.0, -0.25, -0.5, 1.0, -0.25, -0.5, 1.0, 0.0]
  expect scaled.multiply([1.0, 1.0, 1.0]) == [0.5, 0.25, 0.75]
  expect band.convert(:banded(tridiagonal, :by_diagonals)).scale_rows(factors).values
    == [0.0, -0.5, -0.5, 1.0, 1.0, 1.0, -0.25, -0.25, 0.0]
}

test "a zero is left as it is, whatever its factor" {
  upper = Matrix.new(three_by_three, :triangular(:upper, :by_rows), [1.0, 2.0, 3.0, 0.0, -0.0, 6.0])
  scaled = upper.scale_rows([2.0, F64.infinity(), F64.nan()])
  expect bits(scaled.values) == bits([2.0, 4.0, 6.0, 0.0, -0.0, F64.nan()])
  expect scaled.get(2, 0) == 0.0
}

test "scaling needs a factor for each row, even one that stores nothing" {
  diagonal = Matrix.new(Shape { rows: 3, columns: 2 }, :diagonal, [3.0, 4.0])
  expect diagonal.scale_rows([2.0, 0.0, 7.0]).values == [6.0, 0.0]
  expect diagonal.scale_rows([2.0, 0.0]) fails :wrong_size(Mismatch { expected: 3, actual: 2 })
  expect diagonal.scale_rows([1.0; 4]) fails :wrong_size(Mismatch { expected: 3, actual: 4 })

  empty = Shape { rows: 0, columns: 4 }
  expect Matrix.new(empty, :full(:by_columns), []).scale_rows([]).shape == empty
}

fn symmetric_band() -> Matrix {
  values: List<F64> = [2.0, -1.0, 4.0, -2.0, 8.0, 99.0]
  Matrix.new(three_by_three, :symmetric_banded(:lower, 1, :by_columns), values)
}

test "a change of units keeps a symmetric layout" {
  expect symmetric_band().scale_rows([1000.0, 1000.0, 1000.0]).values
    == [2000.0, -1000.0, 4000.0, -2000.0, 8000.0, 0.0]
}

test "a symmetric layout is refused a result that isn't symmetric, which a band can hold" {
  (matrix, factors) = (symmetric_band(), [0.5, 0.25, 0.125])
  expect matrix.scale_rows(factors[..2]) fails :wrong_size(Mismatch { expected: 3, actual: 2 })
  expect matrix.scale_rows(factors) fails problem
    and "{problem}"
      == "keeping one half would replace the -0.5 at row 0, column 1 with the -0.25 at row 1, column 0"

  band = matrix.convert(:banded(matrix.bandwidth(), :by_columns))
  expect band.scale_rows(factors).multiply([1.0, 1.0, 1.0]) == [0.5, 0.25, 0.75]
}

test "factors may differ in a symmetric layout, if the entries that join their rows stay equal" {
  (joining, factors) = each(
    (0.0, [2.0, F64.infinity()]),
    (F64.nan(), [2.0, 3.0]),
    (F64.infinity(), [2.0, 3.0]),
    (5e-324, [1.0, 1.25]),
    (7.0, [0.0, -0.0]),
    (7.0, [F64.nan(), F64.nan()]),
  )

  full = Matrix.from_rows([[1.0, joining], [joining, 4.0]])
  layout = Layout.symmetric(each(Half.all), :by_rows)
  expect bits(full.convert(layout).scale_rows(factors).values)
    == bits(full.scale_rows(factors).convert(layout).values)
}

test "each small matrix is scaled as the plain one is, in every layout" {
  shape = Shape { rows: each(0..6), columns: each(0..6) }
  numbered = model.numbered(shape, each(0, 1, 5), each(0, 1, 5))

  // The factors are equal up to this row, and then all differ.
  last_equal = each(0, 2, 5)
  factors = List.filled_by(shape.rows, i => -0.1 * F64(max(i, last_equal) + 1))
  for layout in model.layouts(shape, [0, 1, 7]) { expect_plain_scaling(numbered, layout, factors) }
}

type Side = Int where 0 <= it <= 50

const odd: List<F64> = [0.0, -0.0, F64.nan(), F64.infinity(), 5e-324, F64.max_value(), -0.1, 3.0]

test "odd entries and factors are scaled, or refused, as the plain ones are" (
  rows: Side,
  columns: Side?,
  reach: Side,
  strays: Side,
  seed: u16,
) {
  var rng = random.new(Int(seed))
  shape = Shape { rows, columns: columns else rows }
  dense = Dense {
    shape,
    entries: List.filled_by(rows * shape.columns, _ => odd[rng.below(odd.size)]),
  }

  var factors = List.filled(rows, odd[rng.below(odd.size)])
  for _ in 0..min(strays, rows) { factors[rng.below(rows)] = odd[rng.below(odd.size)] }
  for layout in model.layouts(shape, [reach]) { expect_plain_scaling(dense, layout, factors) }
}

test "the first unequal pair by rows is named, though an earlier line has a later one" {
  shape = Shape { rows: 9, columns: 9 }
  var dense = model.numbered(shape, 0, 0)
  for (i, j) in [(1, 8), (2, 3), (4, 7)] {
    dense = dense.with_entry(i, j, 5.0).with_entry(j, i, 5.0)
  }

  factors = List.filled_by(9, i => F64(i + 1))
  for layout in model.layouts(shape, [8]) { expect_plain_scaling(dense, layout, factors) }
}

test "a band of a million rows is scaled with no full matrix" {
  side = 1_000_000
  values = List.filled_by(3 * side, k => if k % 3 == 1 { 2.0 } else { -1.0 })
  band = Matrix.new(Shape { rows: side, columns: side }, :banded(tridiagonal, :by_rows), values)
  scaled = band.scale_rows(List.filled_by(side, i => F64(i + 1)))

  var expected = List.filled(side, 0.0)
  (expected[0], expected[side - 1]) = (1.0, 1_000_000.0)
  expect scaled.multiply(List.filled(side, 1.0)) == expected
}

test "in every kind of layout, scaling allocates only its result" {
  (rows, columns, reach) = each((40, 40, 3), (30, 90, 14), (520, 520, 260), (9000, 9000, 8))
  shape = Shape { rows, columns }
  factors = List.filled(rows, 2.0)
  for layout in model.layouts(shape, [reach]) {
    size = layout.size(shape) else panic("the layout suits the shape")
    if size > 300_000 { continue }
    matrix = Matrix.new(shape, layout, List.filled(size, 1.5))
    bytes = sim.bytes_allocated(() => { expect matrix.scale_rows(factors).get(1, 1) == 3.0 })
    expect 8 * size <= bytes <= 8 * size + 4096
  }
}

test "a vast row or band is scaled without being walked" {
  wide = Shape { rows: 1, columns: 1 << 56 }
  band = Matrix.new(wide, :banded(Band { below: 1, above: 1 }, :by_rows), [99.0, 1.0, 3.0])
  expect band.scale_rows([2.0]).values == [0.0, 2.0, 6.0]
  expect Matrix.new(Shape { ..wide, rows: 0 }, :full(:by_columns), []).scale_rows([]).values == []

  order = each(BandOrder.all)
  vast = Band { below: 1 << 56, above: 1 << 56 }
  empty = Matrix.from_rows([])
    .convert(each(:banded(vast, order), :symmetric_banded(:upper, 1 << 56, order)))
  expect empty.scale_rows([]) == empty
}

test "a factor of zero leaves signed zeros in the same layout, and they aren't entries" {
  triangle = Layout.triangular(:lower, :by_rows)
  matrix = Matrix.new(Shape { rows: 2, columns: 2 }, triangle, [2.0, -3.0, 4.0])
  scaled = matrix.scale_rows([5.0, 0.0])
  expect scaled.layout == triangle and bits(scaled.values) == bits([10.0, -0.0, 0.0])
  expect scaled.entries() == model.entries([(0, 0, 10.0)])
  expect scaled.inspect().recommended() == :diagonal
}
