import matrixstore { Band, Layout, Matrix, Shape }
import ./model

test "the bandwidth is the plain one, in every layout" {
  shape = Shape { rows: each(0, 1, 3, 5), columns: each(0, 1, 3, 5) }
  dense = model.numbered(shape, each(0, 1, 4), each(0, 2))
  for layout in model.layouts(shape, [0, 1, 6]) {
    expect dense.stored_as(layout).bandwidth() == dense.read_back(layout).bandwidth()
  }
}

test "one nonzero entry is found wherever it is" {
  shape = Shape { rows: 19, columns: 21 }
  layout: Layout =
    each(:full(:by_rows), :full(:by_columns), :banded(Band { below: 18, above: 20 }, :by_diagonals))

  slots = model.slots(layout, shape)
  for at, slot in slots {
    (i, j) = slot else continue
    var values = List.filled(slots.size, 0.0)
    values[at] = 5e-324
    expected = Band { below: max(i - j, 0), above: max(j - i, 0) }
    expect Matrix.new(shape, layout, values).bandwidth() == expected
  }
}

test "-0.0 is a zero, and NaN isn't" {
  shape = Shape { rows: 20, columns: 20 }
  dense = model.dense(shape, (_, _) => -0.0).with_entry(17, 2, F64.nan())
  expect dense.stored_as(:full(:by_rows)).bandwidth() == Band { below: 15, above: 0 }
}
