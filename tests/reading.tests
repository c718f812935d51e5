import matrixstore { Band, Matrix, Mismatch, Shape }
import ./model

test "an entry reads as it's stored, as its mirror, or as zero" {
  shape = Shape { rows: each(0..5), columns: each(0..5) }
  dense = model.numbered(shape, 9, 9)
  for layout in model.layouts(shape, [0, 1, 6]) {
    matrix = dense.stored_as(layout)
    expected = dense.read_back(layout)
    for (i, j) in model.cells(shape) { expect matrix.get(i, j) == expected.at(i, j) }
  }
}

test "rows become a full matrix" {
  matrix = Matrix.from_rows([[1.0, 2.0, 3.0], [4.0, 5.0, 6.0]])
  expect matrix.shape == Shape { rows: 2, columns: 3 }
  expect matrix.get(1, 0) == 4.0
  expect matrix.into_values() == [1.0, 2.0, 3.0, 4.0, 5.0, 6.0]
  expect Matrix.from_rows([]).shape == Shape { rows: 0, columns: 0 }
}

test "ragged rows are refused, even if their total is right" {
  expect Matrix.from_rows([[1.0, 2.0], [3.0], [4.0, 5.0, 6.0]]) fails :wrong_size(Mismatch {
    expected: 2,
    actual: 1,
  })
}

test "values that don't fit the layout are refused" {
  shape = Shape { rows: 2, columns: 3 }
  expect Matrix.new(shape, :diagonal, [1.0]) fails :wrong_size(Mismatch { expected: 2, actual: 1 })
  expect Matrix.new(shape, :symmetric(:lower, :by_rows), [1.0, 2.0, 3.0]) fails :not_square(_)
  expect Matrix.new(
    shape,
    :banded(Band { below: 1 << 56, above: 0 }, :by_rows),
    [],
  ) fails :too_large(_)
}

test "two empty rows make a matrix with no columns" {
  matrix = Matrix.from_rows([[], []])
  expect matrix.shape == Shape { rows: 2, columns: 0 }
  expect not matrix.is_symmetric() and matrix.entries().is_empty()
  expect matrix.inspect().recommended() == :diagonal
  expect matrix.multiply([]) == [0.0, 0.0]
}
