// Checks the built vector code on matrices that are far larger than the cache.
import matrixstore { Band, Layout, Matrix, Shape }

fn main() {
  check_chain(4099, 4098, [
    :full(:by_rows),
    :full(:by_columns),
    :symmetric(:lower, :by_rows),
    :symmetric(:lower, :by_columns),
    :full(:by_columns),
    :banded(Band { below: 4098, above: 4098 }, :by_diagonals),
  ])

  // In full, the first two would take 200 TB and 1.3 TB. The third's products take several panels.
  for (side, reach) in [(5_000_001, 1), (400_003, 20), (12_288, 800)] {
    band = Band { below: reach, above: reach }
    check_chain(side, reach, [
      :banded(band, :by_diagonals),
      :banded(band, :by_columns),
      :banded(band, :by_rows),
      :symmetric_banded(:upper, reach, :by_diagonals),
      :symmetric_banded(:lower, reach, :by_columns),
    ])
  }
}

// Converts a symmetric band to each layout in turn, and checks all that the package says of it.
fn check_chain(side: Size, reach: Size, layouts: [Layout]) {
  shape = Shape { rows: side, columns: side }
  values = List.filled_by(side * (reach + 1), k => {
    row = k / (reach + 1)
    entry(row, row + k % (reach + 1))
  })

  x = List.filled_by(side, j => F64(j % 13 + 1))
  var product = List.filled(side, 0.0)
  for i in 0..side {
    for j in max(i - reach, 0)..min(i + reach + 1, side) { product[i] += entry(i, j) * x[j] }
  }

  var matrix = Matrix.new(shape, :symmetric_banded(:upper, reach, :by_rows), values)
  for layout in layouts {
    matrix = matrix.convert(layout)
    for i in 0..side {
      for j in max(i - reach, 0)..min(i + reach + 1, side) {
        if matrix.get(i, j) != entry(i, j) { panic("an entry changed") }
      }
    }

    structure = matrix.inspect()
    if structure.bandwidth != Band { below: reach, above: reach } { panic("wrong bandwidth") }
    if not structure.is_symmetric { panic("the symmetry was missed") }
    if matrix.multiply(x) != product { panic("wrong product") }
    if not layout.is_mirrored() { check_refusal(matrix, reach) }
    check_scaling(matrix, x, product)
    Console.print("{shape} as {layout}: ok")
  }
}

// Scaling a row scales its item of a product. A symmetric layout needs equal factors.
fn check_scaling(matrix: Matrix, x: [F64], product: [F64]) {
  distinct = if matrix.layout.is_mirrored() { 1 } else { 7 }
  factors = List.filled_by(product.size, i => F64(i % distinct + 2))
  for i, item in matrix.scale_rows(factors).multiply(x) {
    if item != product[i] * factors[i] { panic("wrongly scaled") }
  }
}

// Spoils an entry near the end, where the search for it takes longest.
fn check_refusal(matrix: Matrix, reach: Size) {
  row = matrix.shape.rows - 2
  var values = matrix.values
  values[matrix.layout.position(matrix.shape, row, row + 1) else panic("it's in the band")] = 0.5
  spoiled = Matrix.new(matrix.shape, matrix.layout, values)
  _ = spoiled.convert(:symmetric_banded(:lower, reach, :by_columns)) catch problem {
    if problem is :unequal_mirror(lost, _) and (lost.row, lost.column) == (row, row + 1) { return }
    fail problem
  }

  panic("an unequal mirror was discarded")
}

// Whole numbers, so that products are exact.
fn entry(i: Int, j: Int) -> F64 { F64((min(i, j) * 4099 + max(i, j)) % 1_000_003 + 1) }
