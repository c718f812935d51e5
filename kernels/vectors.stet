import ../bounds { max_term }
import ./regions { Distance, Span }

// Eight values fill a cache line, and take one register with AVX-512 or two with AVX2.
pub const lanes = 8

pub type Vector = [F64; lanes]

pub inline fn load(values: [F64], at: Int) -> Vector {
  claim 0 <= at <= values.size - lanes
  claim every k in 0..lanes { identical(result[k], values[at + k]) }

  part = values[at..at + lanes]
  var vector = [0.0; lanes]
  for k in 0..lanes { vector[k] = part[k] }
  vector
}

// Loads the first values, with zeros after them if there are too few.
pub inline fn load_up_to(values: [F64]) -> Vector {
  size = min(values.size, lanes)
  var vector = [0.0; lanes]
  vector[..size].copy_from(values[..size])
  vector
}

pub inline fn store(edit values: [F64], at: Int, vector: Vector) {
  claim 0 <= at <= values.size - lanes
  claim every n in 0..values.size {
    identical(values[n], if at <= n < at + lanes { vector[n - at] } else { (old values)[n] })
  }

  edit part = values[at..at + lanes]
  for k in 0..lanes { part[k] = vector[k] }
}

// Returns first, first + 1 and so on.
pub inline fn counting_from(first: Int) -> [Int; lanes] {
  require -max_term <= first <= max_term

  var numbers = [0; lanes]
  for k in 0..lanes { numbers[k] = first + k }
  numbers
}

pub inline fn add(edit sums: Vector, terms: Vector) {
  for k in 0..lanes { sums[k] += terms[k] }
}

pub inline fn add_products(edit sums: Vector, a: Vector, b: Vector) {
  for k in 0..lanes { sums[k] += a[k] * b[k] }
}

// Adds only in the lanes whose numbers are kept. The others may hold anything, even a NaN,
// so it wouldn't do to multiply them by zero.
pub inline fn add_products_within(
  edit sums: Vector,
  a: Vector,
  b: Vector,
  numbers: [Int; lanes],
  kept: Span,
) {
  Span { start, end } = kept
  for k in 0..lanes {
    sums[k] = if (start <= numbers[k]) & (numbers[k] < end) {
      sums[k] + a[k] * b[k]
    } else {
      sums[k]
    }
  }
}

pub inline fn total(v: Vector) -> F64 {
  ((v[0] + v[1]) + (v[2] + v[3])) + ((v[4] + v[5]) + (v[6] + v[7]))
}

// Returns each vector's total, in a lane of its own.
pub inline fn totals(tile: Tile) -> Vector {
  pair_sums(
    pair_sums(pair_sums(tile[0], tile[1]), pair_sums(tile[2], tile[3])),
    pair_sums(pair_sums(tile[4], tile[5]), pair_sums(tile[6], tile[7])),
  )
}

inline fn pair_sums(a: Vector, b: Vector) -> Vector {
  var sums = [a[0], a[2], a[4], a[6], b[0], b[2], b[4], b[6]]
  add(edit sums, [a[1], a[3], a[5], a[7], b[1], b[3], b[5], b[7]])
  sums
}

pub type Tile = [Vector; lanes]

// Where each of a tile's vectors is. The range has room for the sum of a strip's Distances.
pub type TileStarts = [TileStart; lanes]
pub type TileStart = Int where -4 * max_term <= it <= 4 * max_term

// This compiles to eight loads and a network of shuffles.
pub inline fn load_transposed(values: [F64], starts: TileStarts) -> Tile {
  claim every row in 0..lanes, k in 0..lanes {
    0 <= starts[k] + row < values.size and identical(result[row][k], values[starts[k] + row])
  }

  var tile = [[0.0; lanes]; lanes], transposed = [[0.0; lanes]; lanes]
  for row in 0..lanes { tile[row] = load(values, starts[row]) }
  for row in 0..lanes {
    for k in 0..lanes { transposed[row][k] = tile[k][row] }
  }

  transposed
}

// Tuned. How many values ahead to prefetch: two vectors along a line, and 8 KB in a band.
const ahead_on_line = 2 * lanes
const ahead_in_band = 1024

// A walk by tiles jumps between too many lines for the processor to predict. These two hints halve
// the time to transpose a matrix that's larger than the cache.

// Asks for the same places on the next strip of lines.
pub inline fn prefetch_across(values: [F64], starts: TileStarts) {
  distance = lanes * Distance(starts[lanes - 1] - starts[lanes - 2])
  for row in 0..lanes { values.prefetch(starts[row] + distance) }
}

// Asks for later places on the same lines.
pub inline fn prefetch_along(values: [F64], starts: TileStarts) {
  for row in 0..lanes { values.prefetch(starts[row] + ahead_on_line) }
}

// Asks for what's a few lines or blocks later in a band.
pub inline fn prefetch_ahead(values: [F64], at: Int) { values.prefetch(at + ahead_in_band) }
