// These matrices are large enough that their work is cut into parts, for several threads.
import matrixstore { Band, BandOrder, Half, Layout, Matrix, Shape }
import sim
import ./helpers { refusal }
import ./model { Cell }

// Returns a shape and a reach, with each layout that's just wide enough for it or has no band.
fn large_case() -> (Shape, Size, List<Layout>) {
  (rows, columns, reach) =
    each((370, 370, 369), (1100, 260, 1099), (1100, 120, 1099), (120, 1100, 1099))
  shape = Shape { rows, columns }
  band = Band { below: min(reach, rows - 1), above: min(reach, columns - 1) }
  var layouts = model.layouts(shape, [])
  layouts.push(:banded(band, if rows < columns { :by_rows } else { :by_diagonals }))
  if rows == columns {
    for k, order in BandOrder.all { layouts.push(:symmetric_banded(Half.all[k % 2], 200, order)) }
  }

  (shape, reach, layouts)
}

test "a product in parts is the plain one, and allocates nothing" {
  set_time_limit(120s)
  (shape, reach, layouts) = large_case()
  numbered = model.numbered(shape, reach, reach)
  x = List.filled_by(shape.columns, j => F64(j * 37 % 101 + 1))
  for layout in layouts {
    matrix = numbered.stored_as(layout)
    var y = List.filled(shape.rows, F64.nan())
    expect sim.bytes_allocated(() => matrix.multiply_into(x, edit y)) == 0
    expect y == numbered.read_back(layout).times(x)
  }
}

test "in a product in parts, an infinity in x reaches only the rows that store or mirror its column" {
  set_time_limit(120s)
  (rows, columns, reach) = each(
    (520, 520, 519),
    (1100, 400, 300),
    (400, 1100, 300),
    (4200, 4200, 270),
    (4300, 4300, 31),
    (66_000, 66_000, 1),
  )

  shape = Shape { rows, columns }
  var layouts = List<Layout>()
  if reach == rows - 1 { layouts = model.layouts(shape, []) }
  for k, order in BandOrder.all {
    layouts.push(:banded(Band { below: reach, above: reach }, order))
    if rows == columns {
      layouts.push(:symmetric_banded(Half.all[k % 2], reach, order))
    }
  }

  // With every entry 1, a row's sum is the number of its entries, unless one meets an infinity.
  infinite = [0, min(rows, columns) / 2 + 3, columns - 1]
  for layout in layouts {
    matrix = Matrix.new(shape, layout, List.filled(layout.size(shape) else 0, 1.0))
    (below, above) = match layout {
      :full(_) | :symmetric(_, _) | :banded(_, _) | :symmetric_banded(_, _, _) => (reach, reach)
      :triangular(half, _) => if half is :lower { (reach, 0) } else { (0, reach) }
      :diagonal => (0, 0)
    }

    for column in infinite {
      x = List.filled_by(columns, j => if j == column { F64.infinity() } else { 1.0 })
      expect matrix.multiply(x) == List.filled_by(rows, i => {
        (start, end) = (max(i - below, 0), min(i + above + 1, columns))
        if start <= column < end { F64.infinity() } else { F64(max(end - start, 0)) }
      })
    }
  }
}

test "a tall matrix by diagonals is multiplied in seconds" {
  shape = Shape { rows: 5_000_000, columns: 2 }
  layout = Layout.banded(Band { below: shape.rows - 1, above: 1 }, :by_diagonals)
  matrix = Matrix.new(shape, layout, List.filled(layout.size(shape) else 0, 1.0))
  expect matrix.multiply([2.0, 3.0]) == List.filled(shape.rows, 5.0)
}

test "a search in parts finds the plain bandwidth, symmetry and first lost entry" {
  set_time_limit(120s)
  shape = Shape { rows: 380, columns: 380 }
  strays: List<Cell> =
    each([], [(379, 378)], [(290, 7), (120, 280)], [(200, 150), (200, 3), (101, 100)], [(0, 1)])
  var dense = model.numbered(shape, 2, 2, is_symmetric: true)
  for (i, j) in strays { dense = dense.with_entry(i, j, 0.5) }
  (bandwidth, is_symmetric) = (dense.bandwidth(), dense.is_symmetric())
  targets: List<Layout> = [
    :banded(Band { below: 2, above: 2 }, :by_rows),
    :symmetric_banded(:upper, 2, :by_columns),
    :symmetric(:lower, :by_rows),
  ]

  lost = targets.map(target => dense.first_lost(target))
  widest = Band { below: 379, above: 379 }
  for layout in [
    Layout.full(:by_rows),
    Layout.full(:by_columns),
    Layout.banded(widest, :by_diagonals),
  ] {
    matrix = dense.stored_as(layout)
    expect matrix.bandwidth() == bandwidth and matrix.is_symmetric() == is_symmetric
    expect targets.map(target => named_by(matrix, target)) == lost
  }
}

fn named_by(matrix: Matrix, target: Layout) -> Cell? {
  problem = try refusal(() => matrix.check(target))
  if problem is :nonzero(entry) | :unequal_mirror(entry, _) { return (entry.row, entry.column) }
  fail problem
}

test "a conversion in parts matches the plain copy" {
  set_time_limit(120s)
  (shape, _, layouts) = large_case()
  dense = model.numbered(shape, 200, 200, is_symmetric: true)
  holding = layouts.filter(layout => layout is not :diagonal | :triangular(_, _))
  var matrix = dense.stored_as(holding[holding.size - 1])
  for layout in holding {
    matrix = matrix.convert(layout)
    expect matrix.values == dense.packed(layout, padding: 0.0)
  }
}
