// What a refusal says has to be true of the call that gave it.
import matrixstore { Band, Entry, Half, Layout, Matrix, Problem, Shape }
import ./helpers { refusal }
import ./model { entries }

const needs_a_square = "a triangular or symmetric layout, or a list of one half, needs a square matrix, and this one is 2 x 3"

test "a half list that isn't square is refused without blaming its layout" {
  (shape, list) = (Shape { rows: 2, columns: 3 }, entries([(1, 0, 1.0)]))
  expect Matrix.inspect_entries(shape, list, half: :lower) fails problem
    and "{problem}" == needs_a_square
  expect Matrix.from_entries(shape, list, :full(:by_rows), half: :lower) fails problem
    and "{problem}" == needs_a_square

  expect Matrix.from_entries(shape, list, :full(:by_rows)).values == [0.0, 0.0, 0.0, 1.0, 0.0, 0.0]
}

test "a matrix that isn't square is refused a half and a triangle in the same words" {
  matrix = Matrix.from_rows([[1.0, 2.0, 3.0], [4.0, 5.0, 6.0]])
  expect matrix.half_entries(:lower) fails problem and "{problem}" == needs_a_square
  expect matrix.convert(:triangular(:upper, :by_columns)) fails problem
    and "{problem}" == needs_a_square
}

test "an unsymmetric matrix is refused a half and a symmetric layout in the same words" {
  matrix = Matrix.from_rows([[1.0, 2.0], [3.0, 4.0]])
  lower = "keeping one half would replace the 2 at row 0, column 1 with the 3 at row 1, column 0"
  upper = "keeping one half would replace the 3 at row 1, column 0 with the 2 at row 0, column 1"
  expect matrix.half_entries(:lower) fails problem and "{problem}" == lower
  expect matrix.convert(:symmetric(:lower, :by_columns)) fails problem and "{problem}" == lower
  expect matrix.half_entries(:upper) fails problem and "{problem}" == upper
}

test "scaling that would make a symmetric layout unsymmetric is refused in those words too" {
  matrix = Matrix.from_rows([[2.0, -1.0], [-1.0, 4.0]]).convert(:symmetric(:lower, :by_columns))
  expect matrix.scale_rows([0.5, 0.25]) fails problem
    and "{problem}"
      == "keeping one half would replace the -0.5 at row 0, column 1 with the -0.25 at row 1, column 0"
}

// Expects a refusal to name the real cause. That's the layout only if the same call is accepted
// with a full one, so it never is for a call that ignores the layout.
fn expect_true_words(shape: Shape, layout: Layout, half: Half?, call: fn(Layout) fails Problem) {
  words = refusal(() => call(layout))?.text() else return
  is_layout_the_cause = refusal(() => call(:full(:by_rows))) is none
  is_mirrored = layout is :symmetric(_, _) | :symmetric_banded(_, _, _)

  if words.contains("that layout") { expect is_layout_the_cause }
  if words.contains("keeping one half") { expect is_mirrored or half is not none }
  if words.contains("needs a square") {
    expect shape.rows != shape.columns and words.ends_with("{shape}")
    if is_layout_the_cause {
      expect words.contains(if is_mirrored { "symmetric" } else { "triangular" })
    } else {
      expect half is not none and words.contains("list of one half")
    }
  }
}

// The last is too large.
fn layouts_to_try() -> List<Layout> {
  model.all_layouts([0, 1]) + [Layout.banded(Band { below: 1 << 56, above: 0 }, :by_rows)]
}

type Side = Int where 0 <= it <= 3

test "whatever refuses a list names the real cause" (
  rows: Side,
  columns: Side?,
  places: List<(Side, Side)>,
  half: Half?,
) {
  shape = Shape { rows, columns: columns else rows }
  list = places.map(((row, column)) => Entry { row, column, value: 1.0 })
  expect_true_words(shape, :diagonal, half, _ => { _ = Matrix.inspect_entries(shape, list, half) })
  for layout in layouts_to_try() {
    expect_true_words(shape, layout, half, to => { _ = Matrix.from_entries(shape, list, to, half) })
  }
}

test "whatever refuses a matrix names the real cause" {
  shape = Shape { rows: each(0..4), columns: each(0..4) }
  numbered = model.numbered(shape, each(0, 2), each(0, 2), is_symmetric: each(true, false))
  full = numbered.stored_as(:full(:by_rows))
  for layout in layouts_to_try() {
    expect_true_words(shape, layout, none, to => full.check(to))
    expect_true_words(shape, layout, none, to => { _ = full.convert(to) })
    expect_true_words(shape, layout, none, to => { _ = Matrix.new(shape, to, full.values) })
  }

  // These calls aren't given a layout, so they can't say "that layout".
  vector = List.filled_by(each(2, 3), i => F64(i + 1))
  for layout in model.layouts(shape, [0, 1]) {
    matrix = numbered.read_back(layout).stored_as(layout)
    expect_true_words(shape, layout, none, _ => { _ = matrix.scale_rows(vector) })
    expect_true_words(shape, layout, none, _ => { _ = matrix.multiply(vector) })
    for half in Half.all {
      expect_true_words(shape, layout, half, _ => { _ = matrix.half_entries(half) })
    }
  }
}
