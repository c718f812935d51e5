// Prints a digest of the bits of many products of fractions, whose sums depend on the order of
// their terms. test/rounding.sh expects the same print from every build and number of cores.
import matrixstore { Band, BandOrder, Half, Layout, Matrix, Order, Shape }
import random

// Rows, columns and a band's reach. Between them they take every product kernel, and every way of
// sharing one among threads: by rows, by one narrow or wide panel, and by several panels.
const cases: List<(Size, Size, Size)> = [
  (5, 5, 2),
  (13, 13, 4),
  (21, 21, 20),
  (32, 32, 9),
  (45, 45, 3),
  (3, 70, 69),
  (70, 3, 69),
  (261, 261, 40),
  (700, 700, 1),
  (700, 700, 20),
  (700, 700, 699),
  (2100, 2100, 300),
  (4300, 4300, 350),
  (9000, 300, 8999),
  (300, 9000, 100),
  (120, 9000, 200),
  (40_000, 40_000, 50),
  (40_000, 41_000, 12),
  (200_000, 200_000, 1),
  (200_000, 200_000, 0),
]

const most_values = 10_000_000

fn main() {
  var rng = random.new(1)
  for (rows, columns, reach) in cases {
    shape = Shape { rows, columns }
    x = List.filled_by(columns, _ => rng.float() - 0.5)
    for layout in layouts(reach) {
      size = layout.size(shape) else continue
      if size > most_values { continue }
      matrix = Matrix.new(shape, layout, List.filled_by(size, _ => rng.float() - 0.5))
      Console.print("{shape} as {layout}: {digest(matrix.multiply(x))}")
    }
  }
}

fn layouts(reach: Size) -> List<Layout> {
  var all: List<Layout> = [:diagonal]
  for order in Order.all {
    all.push(:full(order))
    for half in Half.all {
      all.extend([:triangular(half, order), :symmetric(half, order)])
    }
  }

  for order in BandOrder.all {
    all.push(:banded(Band { below: reach, above: reach }, order))
    for half in Half.all { all.push(:symmetric_banded(half, reach, order)) }
  }

  all
}

// Each step can be undone, so a change in any one item changes the digest.
fn digest(y: [F64]) -> u64 {
  var hash: u64 = 0
  for item in y {
    hash = (hash ^ item.bits()) *% 0x9e37_79b9_7f4a_7c15
    hash ^= hash >> 32
  }

  hash
}
