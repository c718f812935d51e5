import matrixstore { Band, Layout, Matrix, Shape }
import sim
import ./helpers { bits }
import ./model { Dense }

// Expects each conversion to give the plain indexed copy, or to be refused if that loses an entry.
fn expect_plain_copies(original: Dense, layouts: [Layout]) {
  for from in layouts {
    dense = original.read_back(from)
    matrix = dense.stored_as(from)
    for to in layouts {
      if dense.first_lost(to) is not none {
        expect matrix.convert(to) fails :nonzero(_) | :unequal_mirror(_, _)
        continue
      }

      converted = matrix.convert(to)
      expect converted.shape == dense.shape and converted.layout == to
      expect converted.values == dense.packed(to, padding: 0.0)
    }
  }
}

test "small matrices match the plain copy, between every pair of layouts" {
  shape = Shape { rows: each(0..5), columns: each(0..5) }
  dense = model.numbered(shape, 4, 4, is_symmetric: each(true, false))
  expect_plain_copies(dense, model.layouts(shape, [0, 1, 5]))
}

test "matrices around the sizes of a tile and a panel match the plain copy" {
  set_time_limit(120s)
  (rows, columns, reach) = each(
    (7, 9, 8),
    (8, 8, 7),
    (17, 17, 11),
    (33, 33, 32),
    (3, 70, 69),
    (70, 3, 69),
    (73, 73, 2),
    (73, 73, 20),
    (73, 73, 72),
    (30, 137, 70),
    (137, 30, 70),
  )

  shape = Shape { rows, columns }
  dense = model.numbered(shape, reach, reach, is_symmetric: each(true, false))
  expect_plain_copies(dense, model.layouts(shape, [reach]))
}

type Side = Int where 0 <= it <= 150

test "any band converts between any two layouts that hold it" (
  rows: Side,
  columns: Side?,
  below: Side,
  above: Side?,
  spare: Side,
) {
  shape = Shape { rows, columns: columns else rows }
  band = Band { below, above: above else below }
  dense = model.numbered(shape, band.below, band.above, is_symmetric: above is none)
  all = model.layouts(shape, [band.below, band.above, max(band.below, band.above) + spare])
  holding = all.filter(layout => dense.first_lost(layout) is none)
  expect_plain_copies(dense, [sim.one_of(holding), sim.one_of(holding)])
}

test "a stored value keeps its bits, however odd it is" {
  odd = [F64.nan(), -0.0, F64.infinity(), -F64.infinity(), 5e-324, F64.max_value(), 0.1]
  shape = Shape { rows: 20, columns: 20 }
  dense = model.dense(shape, (i, j) => odd[(i * j + i + j) % odd.size])
  all = model.layouts(shape, [19]).filter(layout => dense.first_lost(layout) is none)
  for from in all {
    for to in all {
      expect bits(dense.stored_as(from).convert(to).values) == bits(dense.packed(to, padding: 0.0))
    }
  }
}

test "a conversion allocates its result, and no full matrix" {
  shape = Shape { rows: 100_000, columns: 100_000 }
  layout = Layout.symmetric_banded(:lower, each(1, 12), :by_columns)
  matrix = Matrix.new(shape, layout, List.filled(layout.size(shape) else 0, 1.5))
  target = Layout.banded(Band { below: 12, above: 12 }, each(:by_rows, :by_diagonals))

  bytes = sim.bytes_allocated(() => { expect matrix.convert(target).get(99_998, 99_999) == 1.5 })

  expect 25 * 100_000 * 8 <= bytes <= 25 * 100_000 * 8 + 4096
}

// The smaller sizes stay on one thread. Even the smallest would take over 4 KB in full.
test "between every two kinds of layout, a conversion allocates only its result" {
  set_time_limit(120s)
  (rows, columns, reach) = each((40, 40, 3), (30, 90, 14), (520, 520, 260), (9000, 8000, 8))
  shape = Shape { rows, columns }
  all = model.layouts(shape, [reach]).filter(layout => (layout.size(shape) else 0) < 300_000)
  ones = Matrix.new(shape, :diagonal, List.filled(min(rows, columns), 1.0))
  for from in all {
    matrix = ones.convert(from)
    for to in all {
      size = to.size(shape) else panic("the layout suits the shape")
      bytes = sim.bytes_allocated(() => { expect matrix.convert(to).values.size == size })
      expect 8 * size <= bytes <= 8 * size + 4096
    }
  }
}

test "a vast shape costs nothing where it stores nothing" {
  shape = Shape { rows: 1 << 56, columns: each(0, 2) }
  matrix = Matrix.new(shape, :diagonal, List.filled(shape.columns, 7.0))
  banded = matrix.convert(:banded(Band { below: 20, above: 1 }, each(:by_columns, :by_diagonals)))
  expect banded.bandwidth() == Band { below: 0, above: 0 }
  expect banded.convert(:diagonal).values == matrix.values
}

test "an empty matrix converts and multiplies, however vast its band" {
  layout = Layout.banded(Band { below: 1 << 56, above: 1 << 56 }, each(:by_rows, :by_columns))
  matrix = Matrix.from_rows([]).convert(layout)
  expect matrix.values.is_empty() and matrix.multiply([]).is_empty()
  expect matrix.convert(:diagonal).values.is_empty()
}

test "a vast row is searched for its lost entry without being walked" {
  shape = Shape { rows: 1, columns: 1 << 56 }
  matrix = Matrix.new(shape, :banded(Band { below: 0, above: 2 }, :by_rows), [1.0, 0.0, 3.0])
  expect matrix.inspect().recommended() == matrix.layout
  expect matrix.convert(:diagonal) fails :nonzero(matrixstore.Entry { row: 0, column: 2, .. })
}

test "a -0.0 may be left out, and then reads as 0.0" {
  matrix = Matrix.from_rows([[-1.0, -0.0], [-0.0, -2.0]]).convert(:diagonal)
  expect matrix.values == [-1.0, -2.0] and matrix.get(0, 1).bits() == 0
}

test "padding counts in ==, and converting to the same layout clears it" {
  shape = Shape { rows: 2, columns: 2 }
  band = Layout.banded(Band { below: 1, above: 0 }, :by_columns)
  padded = Matrix.new(shape, band, [1.0, 2.0, 3.0, 99.0])
  cleared = Matrix.new(shape, band, [1.0, 2.0, 3.0, 0.0])
  expect padded.entries() == cleared.entries() and padded != cleared
  expect padded.convert(band) == cleared
}
