// Takes the matrix of a chain of springs from one routine's layout to another's.
import matrixstore { Matrix }

fn main() {
  stiffness = Matrix.from_rows([
    [2.0, -1.0, 0.0, 0.0, 0.0],
    [-1.0, 3.0, -2.0, 0.0, 0.0],
    [0.0, -2.0, 5.0, -3.0, 0.0],
    [0.0, 0.0, -3.0, 7.0, -4.0],
    [0.0, 0.0, 0.0, -4.0, 4.0],
  ])

  structure = stiffness.inspect()
  Console.print(
    "Bandwidth: {structure.bandwidth.below} below and {structure.bandwidth.above} above"
  )
  Console.print("Symmetric: {structure.is_symmetric}")
  Console.print("Permitted layouts, and how many values each takes:")
  for choice in structure.choices() { Console.print("  {choice.size} {choice.layout}") }

  compact = stiffness.convert(structure.recommended())
  Console.print("Recommended: {compact.layout}, which holds {compact.values}")

  // A tridiagonal solver wants each diagonal as an array of its own.
  diagonals = compact.convert(:banded(structure.bandwidth, :by_diagonals))
  Console.print("By diagonals: {diagonals.values}")
  Console.print("Forces: {diagonals.multiply([1.0, 2.0, 3.0, 4.0, 5.0])}")

  _ = compact.convert(:triangular(:upper, :by_columns)) catch problem {
    Console.print("Not triangular: {problem}")
  }
}
