// Eight values fill a cache line, and take one register with AVX-512 or two with AVX2.
pub const lanes = 8

pub type Vector = [F64; lanes]

pub inline fn load(values: [F64], at: Int) -> Vector {
  part = values[at..at + lanes]
  var vector = [0.0; lanes]
  for k in 0..lanes { vector[k] = part[k] }
  vector
}

pub inline fn store(edit values: [F64], at: Int, vector: Vector) {
  edit part = values[at..at + lanes]
  for k in 0..lanes { part[k] = vector[k] }
}

pub type Tile = [Vector; lanes]

// This compiles to eight loads and a network of shuffles.
pub inline fn load_transposed(values: [F64], starts: [Int; lanes]) -> Tile {
  var tile = [[0.0; lanes]; lanes], transposed = [[0.0; lanes]; lanes]
  for row in 0..lanes { tile[row] = load(values, starts[row]) }
  for row in 0..lanes {
    for k in 0..lanes { transposed[row][k] = tile[k][row] }
  }

  transposed
}

// A walk by tiles jumps between too many lines for the processor to predict. These two hints halve
// the time to transpose a matrix that's larger than the cache.

// Asks for the same places on the next strip of lines.
pub inline fn prefetch_across(values: [F64], starts: [Int; lanes]) {
  distance = lanes * (starts[lanes - 1] - starts[lanes - 2])
  for row in 0..lanes { values.prefetch(starts[row] + distance) }
}

// Asks for later places on the same lines.
pub inline fn prefetch_along(values: [F64], starts: [Int; lanes]) {
  for row in 0..lanes { values.prefetch(starts[row] + 2 * lanes) }
}

// Asks for what's 8 KB further on, which in a band is a few lines or blocks later.
pub inline fn prefetch_ahead(values: [F64], at: Int) { values.prefetch(at + 1024) }
