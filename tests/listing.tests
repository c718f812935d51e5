import matrixstore { Band, Entry, Half, Layout, Matrix, Shape }
import ./helpers { entry_bits, words_and_bits }
import ./model { Dense, entries }

fn expect_plain_lists(dense: Dense, layout: Layout) {
  matrix = dense.stored_as(layout)
  expect entry_bits(matrix.entries()) == entry_bits(dense.listed())
  for half in Half.all {
    if dense.shape.rows != dense.shape.columns {
      expect matrix.half_entries(half) fails :not_square(shape) and shape == dense.shape
    } else if dense.refusal(:symmetric(half, :by_columns)) is some(plain) {
      expect matrix.half_entries(half) fails problem
        and words_and_bits(problem) == words_and_bits(plain)
    } else {
      plain = dense.listed().filter(entry => model.is_in_half((entry.row, entry.column), half))
      expect entry_bits(matrix.half_entries(half)) == entry_bits(plain)
    }
  }
}

test "each small matrix lists its nonzero entries by rows, from every layout" {
  shape = Shape { rows: each(0..5), columns: each(0..5) }
  numbered = model.numbered(shape, each(0, 1, 4), each(0, 1, 4), is_symmetric: each(true, false))
  for layout in model.layouts(shape, [0, 1, 5]) {
    expect_plain_lists(numbered.read_back(layout), layout)
  }
}

type Side = Int where 0 <= it < 20

test "stray zeros and NaNs are listed, or stop a half from being listed" (
  reach: Side,
  zero: (Side, Side),
  nan: (Side, Side),
  is_mirrored: Bool,
  choice: u8,
) {
  shape = Shape { rows: 20, columns: 20 }
  var dense = model.numbered(shape, reach, reach, is_symmetric: true)
    .with_entry(zero.0, zero.1, -0.0)
    .with_entry(nan.0, nan.1, F64.nan())
  if is_mirrored { dense = dense.read_back(:symmetric(:lower, :by_rows)) }

  all = model.layouts(shape, [reach, 19])
  layout = all[Int(choice) % all.size]
  expect_plain_lists(dense.read_back(layout), layout)
}

test "a symmetric band lists its mirrors and NaNs, and not its padding or zeros" {
  nan = F64.nan()
  matrix = Matrix.new(Shape { rows: 3, columns: 3 }, :symmetric_banded(:upper, 1, :by_columns), [
    99.0,
    2.0,
    -1.0,
    0.0,
    nan,
    -0.0,
  ])

  whole = entries([(0, 0, 2.0), (0, 1, -1.0), (1, 0, -1.0), (1, 2, nan), (2, 1, nan)])
  expect entry_bits(matrix.entries()) == entry_bits(whole)
  expect entry_bits(matrix.half_entries(:lower))
    == entry_bits(entries([(0, 0, 2.0), (1, 0, -1.0), (2, 1, nan)]))
}

test "a vast shape is listed without being walked" {
  shape = each(Shape { rows: 1 << 56, columns: 1 }, Shape { rows: 1, columns: 1 << 56 })
  expect Matrix.new(shape, :diagonal, [7.0]).entries() == entries([(0, 0, 7.0)])

  empty = Matrix.new(Shape { rows: 1 << 56, columns: 0 }, :full(each(:by_rows, :by_columns)), [])
  expect empty.entries().is_empty()
}
