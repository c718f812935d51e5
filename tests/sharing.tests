// These matrices are large enough that their work is cut into parts, for several threads.
import matrixstore { Band, BandOrder, Half, Layout, Shape }
import sim
import ./model

// Returns a shape and a reach, with each layout that's just wide enough for it or has no band.
fn large_case() -> (Shape, Size, List<Layout>) {
  (rows, columns, reach) = each((370, 370, 369), (900, 80, 899), (80, 900, 899))
  shape = Shape { rows, columns }
  band = Band { below: min(reach, rows - 1), above: min(reach, columns - 1) }
  var layouts = model.layouts(shape, [])
  layouts.push(:banded(band, if rows < columns { :by_rows } else { :by_diagonals }))
  if rows == columns {
    for k, order in BandOrder.all { layouts.push(:symmetric_banded(Half.all[k % 2], 200, order)) }
  }

  (shape, reach, layouts)
}

test "a product in parts is the plain one, and allocates nothing" {
  set_time_limit(120s)
  (shape, reach, layouts) = large_case()
  numbered = model.numbered(shape, reach, reach)
  x = List.filled_by(shape.columns, j => F64(j * 37 % 101 + 1))
  for layout in layouts {
    matrix = numbered.stored_as(layout)
    var y = List.filled(shape.rows, F64.nan())
    expect sim.bytes_allocated(() => matrix.multiply_into(x, edit y)) == 0
    expect y == numbered.read_back(layout).times(x)
  }
}
