import matrixstore { Band, Layout, Matrix, Shape }
import ./model

test "the bandwidth is the plain one, in every layout" {
  shape = Shape { rows: each(0, 1, 3, 5), columns: each(0, 1, 3, 5) }
  dense = model.numbered(shape, each(0, 1, 4), each(0, 2))
  for layout in model.layouts(shape, [0, 1, 6]) {
    expect dense.stored_as(layout).bandwidth() == dense.read_back(layout).bandwidth()
  }
}

test "one nonzero entry is found wherever it is" {
  shape = Shape { rows: 19, columns: 21 }
  layout: Layout =
    each(:full(:by_rows), :full(:by_columns), :banded(Band { below: 18, above: 20 }, :by_diagonals))

  slots = model.slots(layout, shape)
  for at, slot in slots {
    (i, j) = slot else continue
    var values = List.filled(slots.size, 0.0)
    values[at] = 5e-324
    expected = Band { below: max(i - j, 0), above: max(j - i, 0) }
    expect Matrix.new(shape, layout, values).bandwidth() == expected
  }
}

test "-0.0 is a zero, and NaN isn't" {
  shape = Shape { rows: 20, columns: 20 }
  dense = model.dense(shape, (_, _) => -0.0).with_entry(17, 2, F64.nan())
  expect dense.stored_as(:full(:by_rows)).bandwidth() == Band { below: 15, above: 0 }
}

test "symmetry is the plain one, in every layout" {
  shape = Shape { rows: each(0, 1, 4), columns: each(0, 1, 4) }
  dense = model.numbered(shape, each(0, 1, 3), each(0, 1, 3), is_symmetric: each(true, false))
  for layout in model.layouts(shape, [0, 1, 5]) {
    expect dense.stored_as(layout).is_symmetric() == dense.read_back(layout).is_symmetric()
  }
}

test "one entry that differs from its mirror is found wherever it is" {
  shape = Shape { rows: 27, columns: 27 }
  (reach, layout): (Int, Layout) = each(
    (26, :full(:by_rows)),
    (26, :full(:by_columns)),
    (18, :banded(Band { below: 18, above: 20 }, :by_rows)),
    (2, :banded(Band { below: 3, above: 2 }, :by_columns)),
    (3, :banded(Band { below: 3, above: 3 }, :by_diagonals)),
  )

  values = model.numbered(shape, reach, reach, is_symmetric: true).packed(layout, F64.nan())
  expect Matrix.new(shape, layout, values).is_symmetric()
  for at, slot in model.slots(layout, shape) {
    (i, j) = slot else continue
    var changed = values
    changed[at] = changed[at].nextafter(-1.0)
    expect Matrix.new(shape, layout, changed).is_symmetric() == (i == j)
  }
}

test "a NaN mirrors only a NaN, and a zero mirrors one of either sign" {
  shape = Shape { rows: 30, columns: 30 }
  dense = model.numbered(shape, 29, 29, is_symmetric: true)
  layout: Layout = each(:full(:by_rows), :banded(Band { below: 29, above: 29 }, :by_diagonals))
  (i, j) = each((0, 1), (2, 20))
  (upper, lower, expected) = each(
    (F64.nan(), F64.nan(), true),
    (F64.nan(), 1.0, false),
    (0.0, F64.nan(), false),
    (0.0, -0.0, true),
    (F64.infinity(), F64.infinity(), true),
    (F64.infinity(), -F64.infinity(), false),
  )

  matrix = dense.with_entry(i, j, upper).with_entry(j, i, lower).stored_as(layout)
  expect matrix.is_symmetric() == expected
}
