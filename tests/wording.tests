// What a refusal says has to be true of the call that gave it.
import matrixstore { Layout, Matrix, Shape }
import ./model { entries }

const needs_a_square = "a triangular or symmetric layout, or a list of one half, needs a square matrix, and this one is 2 x 3"

test "a half list that isn't square is refused without blaming its layout" {
  (shape, list) = (Shape { rows: 2, columns: 3 }, entries([(1, 0, 1.0)]))
  expect Matrix.inspect_entries(shape, list, half: :lower) fails problem
    and "{problem}" == needs_a_square
  expect Matrix.from_entries(shape, list, :full(:by_rows), half: :lower) fails problem
    and "{problem}" == needs_a_square

  expect Matrix.from_entries(shape, list, :full(:by_rows)).values == [0.0, 0.0, 0.0, 1.0, 0.0, 0.0]
}

test "a matrix that isn't square is refused a half and a triangle in the same words" {
  matrix = Matrix.from_rows([[1.0, 2.0, 3.0], [4.0, 5.0, 6.0]])
  expect matrix.half_entries(:lower) fails problem and "{problem}" == needs_a_square
  expect matrix.convert(:triangular(:upper, :by_columns)) fails problem
    and "{problem}" == needs_a_square
}

test "an unsymmetric matrix is refused a half and a symmetric layout in the same words" {
  matrix = Matrix.from_rows([[1.0, 2.0], [3.0, 4.0]])
  lower = "keeping one half would replace the 2 at row 0, column 1 with the 3 at row 1, column 0"
  upper = "keeping one half would replace the 3 at row 1, column 0 with the 2 at row 0, column 1"
  expect matrix.half_entries(:lower) fails problem and "{problem}" == lower
  expect matrix.convert(:symmetric(:lower, :by_columns)) fails problem and "{problem}" == lower
  expect matrix.half_entries(:upper) fails problem and "{problem}" == upper
}

test "scaling that would make a symmetric layout unsymmetric is refused in those words too" {
  matrix = Matrix.from_rows([[2.0, -1.0], [-1.0, 4.0]]).convert(:symmetric(:lower, :by_columns))
  expect matrix.scale_rows([0.5, 0.25]) fails problem
    and "{problem}"
      == "keeping one half would replace the -0.5 at row 0, column 1 with the -0.25 at row 1, column 0"
}
