import matrixstore { Band, Matrix, Mismatch, Shape }
import random
import sim
import ./model

// Sums of whole numbers of this size are exact, so the order of the additions doesn't matter.
fn expect_plain_products(shape: Shape, reaches: [Size]) {
  x = List.filled_by(shape.columns, j => F64(j * 37 % 101 + 1))
  numbered = model.numbered(shape, shape.rows, shape.columns)
  for layout in model.layouts(shape, reaches) {
    expect numbered.stored_as(layout).multiply(x) == numbered.read_back(layout).times(x)
  }
}

test "small products are the plain ones, in every layout" {
  expect_plain_products(Shape { rows: each(0..15), columns: each(0..15) }, [0, 1, 6, 14])
}

test "square products are the plain ones, on both sides of the small kernels' limit" {
  side = each(15..=34)
  expect_plain_products(Shape { rows: side, columns: side }, [2, 40])
}

test "products are the plain ones across strips and blocks" {
  (rows, columns) = each((43, 43), (261, 261), (9, 270), (270, 9), (2, 40))
  expect_plain_products(Shape { rows, columns }, [1, 11, 35])
}

test "a narrow band's product is the plain one, at each width" {
  (rows, columns) = each((150, 150), (130, 170), (170, 130))
  shape = Shape { rows, columns }
  x = List.filled_by(columns, j => F64(j * 37 % 101 + 1))
  reach = each(0, 1, 2, 3, 4, 7, 8, 9, 16, 63, 64)
  dense = model.numbered(shape, reach / 3, reach - reach / 3)
  mirrored = model.numbered(shape, reach, reach, is_symmetric: true)
  (product, mirrored_product) = (dense.times(x), mirrored.times(x))
  for order in matrixstore.BandOrder.all {
    expect dense.stored_as(:banded(dense.bandwidth(), order)).multiply(x) == product
    if rows != columns { continue }
    for half in matrixstore.Half.all {
      expect mirrored.stored_as(:symmetric_banded(half, reach, order)).multiply(x)
        == mirrored_product
    }
  }
}

test "a long band by diagonals has the plain product" {
  shape = Shape { rows: 600, columns: 600 }
  reach = each(0, 1, 13)
  dense = model.numbered(shape, reach, reach, is_symmetric: true)
  x = List.filled_by(600, j => F64(j * 37 % 101 + 1))
  product = dense.times(x)
  expect dense.stored_as(:banded(dense.bandwidth(), :by_diagonals)).multiply(x) == product
  for half in matrixstore.Half.all {
    expect dense.stored_as(:symmetric_banded(half, reach, :by_diagonals)).multiply(x) == product
  }
}

type Side = Int where 0 <= it <= 80

test "any band's product is the plain one" (rows: Side, columns: Side?, reaches: [Side; 2]) {
  expect_plain_products(Shape { rows, columns: columns else rows }, [reaches[0], reaches[1]])
}

// Whole numbers would hide a loss of precision. These sizes reach the kernels for small squares,
// long lines and narrow bands, and sharing by one panel and by several.
test "with fractions, a product differs from the plain one only by rounding" {
  (rows, columns, reaches): (Size, Size, List<Size>) = each(
    (5, 5, [2]),
    (30, 30, [2]),
    (50, 50, [2, 20]),
    (150, 150, [1, 20]),
    (370, 370, [200]),
    (4500, 32, [31, 4499]),
  )

  var rng = random.new(1)
  shape = Shape { rows, columns }
  original = model.Dense { shape, entries: List.filled_by(rows * columns, _ => rng.float()) }
  x = List.filled_by(columns, _ => rng.float())
  for layout in model.layouts(shape, reaches) {
    if layout.size(shape) is some(size) and size > 200_000 { continue }
    expected = original.read_back(layout).times(x)
    for i, item in original.stored_as(layout).multiply(x) {
      expect (item - expected[i]).abs() <= F64(columns) * F64.epsilon() * expected[i]
    }
  }
}

test "an infinity in x reaches only the rows whose band covers its column" {
  shape = Shape { rows: 60, columns: 60 }
  dense = model.numbered(shape, 15, 15, is_symmetric: true)
  order = each(matrixstore.BandOrder.all)
  matrix = dense.stored_as(
    each(:banded(Band { below: 15, above: 15 }, order), :symmetric_banded(:upper, 15, order))
  )

  y = matrix.multiply(List.filled_by(60, j => if j == 30 { F64.infinity() } else { 1.0 }))
  for i, item in y {
    expect item.is_finite() == ((i - 30).abs() > 15) and not item.is_nan()
  }
}

test "an infinity in x reaches only the rows that store or mirror its column, in every layout" {
  (rows, columns) =
    each((5, 5), (13, 13), (24, 24), (45, 45), (100, 100), (3, 40), (40, 3), (90, 130), (130, 90))
  shape = Shape { rows, columns }
  numbered = model.numbered(shape, rows, columns)
  for layout in model.layouts(shape, [1, 9, columns]) {
    (matrix, dense) = (numbered.stored_as(layout), numbered.read_back(layout))
    for column in [0, columns / 2, columns - 2, columns - 1] {
      x = List.filled_by(columns, j => if j == column { F64.infinity() } else { 1.0 })
      for i, item in matrix.multiply(x) {
        expect item.is_finite() == (dense.at(i, column) == 0.0) and not item.is_nan()
      }
    }
  }
}

test "multiply_into overwrites y, and allocates nothing" {
  matrix = Matrix.from_rows([[1.0, 2.0, 3.0], [4.0, 5.0, 6.0]])
  var y = [F64.nan(), 9.0]
  expect sim.bytes_allocated(() => matrix.multiply_into([1.0, 0.0, -2.0], edit y)) == 0
  expect y == [-5.0, -8.0]
}

test "a vector of the wrong size is refused, and y is left alone" {
  matrix = Matrix.from_rows([[1.0, 2.0, 3.0], [4.0, 5.0, 6.0]])
  expect matrix.multiply([1.0, 2.0]) fails :wrong_size(Mismatch { expected: 3, actual: 2 })

  var y: List<F64> = [7.0, 8.0]
  expect matrix.multiply_into([1.0], edit y) fails :wrong_size(Mismatch { expected: 3, actual: 1 })
  expect matrix.multiply_into([1.0, 2.0, 3.0], edit y[..1]) fails :wrong_size(Mismatch {
    expected: 2,
    actual: 1,
  })

  expect y == [7.0, 8.0]
}

test "when both vectors have the wrong size, the refusal is about x" {
  matrix = Matrix.from_rows([[1.0, 2.0, 3.0], [4.0, 5.0, 6.0]])
  var y: List<F64> = [7.0]
  expect matrix.multiply_into([1.0, 1.0], edit y) fails problem
    and "{problem}" == "expected 3 values, but got 2"
  expect y == [7.0]
}
