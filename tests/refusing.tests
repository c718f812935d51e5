import matrixstore { Band, Entry, Layout, Matrix, Shape }
import ./helpers { refusal }
import ./model

test "each small pair of layouts is refused exactly when it would lose an entry" {
  shape = Shape { rows: each(0, 1, 3, 4), columns: each(0, 1, 3, 4) }
  all = model.layouts(shape, [0, 1, 5])
  numbered = model.numbered(shape, each(0, 3), each(0, 3), is_symmetric: each(true, false))
  for from in all {
    dense = numbered.read_back(from)
    matrix = dense.stored_as(from)
    for to in all { expect refusal(() => matrix.check(to)) == dense.refusal(to) }
  }
}

type Side = Int where 0 <= it < 40

test "the first of a few stray entries is named" (
  reach: Side,
  strays: ((Side, Side), (Side, Side)),
  from: u8,
  to: u8,
) {
  shape = Shape { rows: 40, columns: 40 }
  all = model.layouts(shape, [reach, 39])
  (source, target) = (all[Int(from) % all.size], all[Int(to) % all.size])
  dense = model.numbered(shape, reach, reach, is_symmetric: true)
    .with_entry(strays.0.0, strays.0.1, 0.5)
    .with_entry(strays.1.0, strays.1.1, 0.0)
    .read_back(source)

  expect refusal(() => dense.stored_as(source).check(target)) == dense.refusal(target)
}

test "a refusal says which entry would be lost" {
  matrix = Matrix.from_rows([[1.0, 2.0], [3.5, 4.0]])
  expect refusal(() => matrix.check(:triangular(:upper, :by_rows)))?.text()
    == "that layout would discard the 3.5 at row 1, column 0"

  expect refusal(() => matrix.check(:symmetric(:lower, :by_rows)))?.text()
    == "keeping one half would replace the 2 at row 0, column 1 with the 3.5 at row 1, column 0"
}

test "a zero whose mirror isn't one is an unequal mirror, and a NaN isn't discarded" {
  matrix = Matrix.from_rows([[1.0, 0.0], [F64.nan(), 4.0]])
  expect matrix.check(:symmetric(:lower, :by_rows)) fails :unequal_mirror(
    Entry { row: 0, column: 1, .. },
    _,
  )

  expect matrix.check(:diagonal) fails :nonzero(Entry { row: 1, column: 0, .. })
}

test "a layout that can't have the matrix's shape is refused" {
  matrix = Matrix.from_rows([[1.0, 0.0]])
  expect matrix.check(:triangular(:lower, :by_rows)) fails :not_square(_)
  expect matrix.check(:banded(Band { below: 1 << 56, above: 0 }, :by_columns)) fails :too_large(_)
}

test "a layout that's too large is refused for that, though it would also lose entries" {
  matrix = Matrix.from_rows([[1.0, 2.0, 3.0], [4.0, 5.0, 6.0]])
  band = Layout.banded(Band { below: 1 << 56, above: 0 }, :by_rows)
  words = "a 2 x 3 matrix would take more than 2^56 values in that layout"
  expect matrix.convert(band) fails problem and "{problem}" == words
  expect Matrix.from_entries(matrix.shape, matrix.entries(), band) fails problem
    and "{problem}" == words
}

test "a symmetric band discards an entry beyond its reach, and replaces one within it" {
  (reach, words): (Size, Str) = each(
    (1, "that layout would discard the 5 at row 0, column 2"),
    (2, "keeping one half would replace the 6 at row 2, column 1 with the 4 at row 1, column 2"),
  )

  shape = Shape { rows: 3, columns: 3 }
  list = model.entries([(0, 2, 5.0), (2, 0, 5.0), (1, 2, 4.0), (2, 1, 6.0)])
  band = Layout.symmetric_banded(:upper, reach, :by_columns)
  expect Matrix.from_entries(shape, list, band) fails problem and "{problem}" == words

  full = Matrix.from_entries(shape, list, :full(:by_rows))
  expect full.check(band) fails problem and "{problem}" == words
}
