import matrixstore { Band, Choice, Layout, Matrix, Shape, Structure }
import ./model

test "the recommended layout is the smallest of all that lose nothing" {
  shape = Shape { rows: each(0..6), columns: each(0..6) }
  dense = model.numbered(shape, each(0..5), each(0..5), is_symmetric: each(true, false))
  structure = dense.stored_as(:full(:by_rows)).inspect()
  all = model.layouts(shape, [0, 1, 2, 3, 4, 5])
  permitted = all.filter(layout => dense.first_lost(layout) is none)
  expect all.filter(layout => structure.permits(layout)) == permitted

  best = structure.recommended()
  expect permitted.has(best)
  expect model.slots(best, shape).size
    == permitted.map(layout => model.slots(layout, shape).size).min()

  choices = structure.choices()
  expect choices[0].layout == best and choices.is_sorted_by(choice => choice.size)
  for choice in choices {
    expect permitted.has(choice.layout) and choice.size == model.slots(choice.layout, shape).size
  }

  // Only bands that are wider than they need to be are left out.
  band = dense.bandwidth()
  for layout in permitted {
    is_narrowest = match layout {
      :banded(stored, _) => stored == band
      :symmetric_banded(_, reach, _) => reach == band.below
      else => true
    }

    expect choices.count(choice => choice.layout == layout) == Int(is_narrowest)
  }
}

fn recommended(rows: Size, columns: Size, below: Size, above: Size, is_symmetric: Bool) -> Layout {
  Structure {
    shape: Shape { rows, columns },
    bandwidth: Band { below, above },
    is_symmetric,
  }.recommended()
}

test "familiar matrices get their familiar layouts" {
  expect recommended(100, 100, 0, 0, true) == :diagonal
  expect recommended(100, 100, 1, 1, true) == :symmetric_banded(:lower, 1, :by_columns)
  expect recommended(100, 100, 1, 1, false) == :banded(Band { below: 1, above: 1 }, :by_columns)
  expect recommended(100, 100, 0, 99, false) == :triangular(:upper, :by_columns)
  expect recommended(100, 100, 99, 99, true) == :symmetric(:lower, :by_columns)
  expect recommended(100, 100, 60, 60, false) == :full(:by_columns)
}

test "a wide band is stored by rows, since most of its columns would be padding" {
  expect recommended(10, 100, 1, 2, false) == :banded(Band { below: 1, above: 2 }, :by_rows)
}

test "a tie goes to the simpler layout" {
  expect recommended(1, 1, 0, 0, true) == :diagonal
  expect recommended(3, 3, 1, 1, false) == :full(:by_columns)
  expect recommended(3, 3, 0, 1, false) == :triangular(:upper, :by_columns)
}

test "a layout that's too large to exist is neither permitted nor listed" {
  shape = Shape { rows: 1 << 40, columns: 1 << 40 }
  structure = Structure { shape, bandwidth: Band { below: 1, above: 0 }, is_symmetric: false }
  expect not structure.permits(:full(:by_rows))
  expect structure.choices().map(choice => choice.size) == [1 << 41, 1 << 41, 1 << 41]
}

test "choices of equal size are listed in the order of preference" {
  matrix = Matrix.from_rows([[2.0, 1.0, 0.0], [0.0, 3.0, 4.0], [0.0, 0.0, 5.0]])
  band = Band { below: 0, above: 1 }
  expect matrix.inspect().choices() == [
    Choice { layout: :triangular(:upper, :by_columns), size: 6 },
    Choice { layout: :triangular(:upper, :by_rows), size: 6 },
    Choice { layout: :banded(band, :by_columns), size: 6 },
    Choice { layout: :banded(band, :by_rows), size: 6 },
    Choice { layout: :banded(band, :by_diagonals), size: 6 },
    Choice { layout: :full(:by_columns), size: 9 },
    Choice { layout: :full(:by_rows), size: 9 },
  ]
}
