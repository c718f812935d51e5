// Eight values fill a cache line, and take one register with AVX-512 or two with AVX2.
pub const lanes = 8

pub type Vector = [F64; lanes]

pub inline fn load(values: [F64], at: Int) -> Vector {
  part = values[at..at + lanes]
  var vector = [0.0; lanes]
  for k in 0..lanes { vector[k] = part[k] }
  vector
}

pub inline fn store(edit values: [F64], at: Int, vector: Vector) {
  edit part = values[at..at + lanes]
  for k in 0..lanes { part[k] = vector[k] }
}

pub type Tile = [Vector; lanes]

// This compiles to eight loads and a network of shuffles.
pub inline fn load_transposed(values: [F64], starts: [Int; lanes]) -> Tile {
  var tile = [[0.0; lanes]; lanes], transposed = [[0.0; lanes]; lanes]
  for row in 0..lanes { tile[row] = load(values, starts[row]) }
  for row in 0..lanes {
    for k in 0..lanes { transposed[row][k] = tile[k][row] }
  }

  transposed
}
