// Checks the built code, with its real threads and vectors, against plain loops over `get`. The
// matrices are generated: tiny, thin, large and narrow ones, in any layout, with a few stray
// entries. Some have a NaN, an infinity or a -0.0 among their entries or in their vector.
import matrixstore { Band, BandOrder, Half, Layout, Matrix, Order, Problem, Shape }
import random

// This keeps the plain loops quick, and is well over what's shared among threads.
const most_values = 1_500_000

// With these and whole numbers, a sum is the same in any order.
const strays: List<F64> = [-1.0, -0.0, F64.nan(), F64.infinity(), -F64.infinity()]

fn main() {
  count = Env.args().first()?.to_int() else 1000
  for seed in 0..count {
    if first_fault(seed) is some(fault) {
      Log.line("seed {seed}: {fault}")
      panic("a generated matrix got a wrong answer")
    }
  }

  Console.print("{count} generated matrices: ok")
}

fn first_fault(seed: Int) -> Text? {
  var rng = random.new(seed)
  rows = any_size(edit rng)
  shape = Shape { rows, columns: if rng.below(3) == 0 { any_size(edit rng) } else { rows } }
  matrix = any_matrix(edit rng, shape)
  var x = List.filled_by(shape.columns, j => F64(j % 13 + 1))
  if not x.is_empty() { x[rng.below(x.size)] = strays[rng.below(strays.size)] }

  var product = List.filled(rows, 0.0), below = 0, above = 0, is_symmetric = rows == shape.columns
  each_cell(shape, reach_of(matrix.layout, shape), (i, j) => {
    entry = matrix.get(i, j)
    if matrix.layout.is_mirrored() or matrix.layout.position(shape, i, j) is not none {
      product[i] += entry * x[j]
    }

    if entry != 0.0 { (below, above) = (max(below, i - j), max(above, j - i)) }
    if is_symmetric and not reads_the_same(entry, matrix.get(j, i)) { is_symmetric = false }
  })

  var y = List.filled(rows, F64.nan())
  matrix.multiply_into(x, edit y)
  for i, item in y {
    if not reads_the_same(item, product[i]) { return "wrong product" }
  }

  if matrix.bandwidth() != Band { below, above } { return "wrong bandwidth" }
  if matrix.is_symmetric() != is_symmetric { return "wrong symmetry" }

  fitting = matrix.inspect().choices().filter(choice => choice.size <= most_values)
  conversion_fault(matrix, fitting[rng.below(fitting.size)].layout)
    else conversion_fault(matrix, any_layout(edit rng, shape))
    else scaling_fault(matrix, any_factors(edit rng, rows))
}

fn conversion_fault(matrix: Matrix, layout: Layout) -> Text? {
  fault = try copy_fault(matrix, layout, (i, j) => matrix.get(i, j), () => matrix.convert(layout))
  "a conversion was {fault}"
}

fn scaling_fault(matrix: Matrix, factors: [F64]) -> Text? {
  fault = try copy_fault(
    matrix,
    matrix.layout,
    (i, j) => scaled_entry(matrix, factors, i, j),
    () => matrix.scale_rows(factors),
  )

  "a scaling was {fault}"
}

fn scaled_entry(matrix: Matrix, factors: [F64], i: Size, j: Size) -> F64 {
  entry = matrix.get(i, j)
  if entry != 0.0 { entry * factors[i] } else { entry }
}

// Half the time they're equal but for a few strays, so that a symmetric layout may hold the result.
fn any_factors(edit rng: random.Rng, rows: Size) -> List<F64> {
  are_equal = rng.below(2) == 0
  var factors = List.filled_by(rows, _ => if are_equal { 0.1 } else { rng.float() - 0.5 })
  for _ in 0..min(rows, rng.below(3)) { factors[rng.below(rows)] = strays[rng.below(strays.size)] }
  factors
}

// Expects the call to give the plain copy of these entries in the layout, or else to be refused for
// the first one that the copy loses. Wherever the original leaves out a zero, `entry` is zero too.
fn copy_fault(
  original: Matrix,
  layout: Layout,
  entry: fn(Size, Size) -> F64,
  call: fn() -> Matrix fails Problem,
) -> Text? {
  shape = original.shape
  plain = filled(shape, layout, 0.0, entry)
  band = reach_of(original.layout, shape)
  widest = max(band.below, band.above)
  var lost: (Size, Size)? = none
  each_cell(
    shape,
    if layout.is_mirrored() { Band { below: widest, above: widest } } else { band },
    (i, j) => {
      if lost is none and not reads_the_same(plain.get(i, j), entry(i, j)) { lost = (i, j) }
    },
  )

  answer = call() catch problem {
    if lost is some((i, j))
        and problem is :nonzero(named) | :unequal_mirror(named, _)
        and (named.row, named.column) == (i, j) {
      has_mirror = layout.is_mirrored() and layout.position(shape, j, i) is not none
      if has_mirror == (problem is :unequal_mirror(_, _)) { return none }
    }

    return "wrongly refused as {layout}: {problem}"
  }

  is_plain = answer.values.map(v => v.bits()) == plain.values.map(v => v.bits())
  if lost is none and is_plain { none } else { "wrong as {layout}" }
}

fn reads_the_same(a: F64, b: F64) -> Bool { a == b or (a.is_nan() and b.is_nan()) }

// Whole numbers, so that products are exact.
fn any_matrix(edit rng: random.Rng, shape: Shape) -> Matrix {
  layout = any_layout(edit rng, shape)
  stored = reach_of(layout, shape)
  reach = if rng.below(2) == 0 { min(stored.below, stored.above) } else { any_size(edit rng) }
  skew = rng.below(3) / 2
  has_signed_zeros = rng.below(2) == 0
  var values = filled(shape, layout, F64.nan(), (i, j) => {
    if (i - j).abs() > reach {
      return if has_signed_zeros and i % 3 == 0 { -0.0 } else { 0.0 }
    }

    F64((min(i, j) * 31 + max(i, j) + skew * i) % 997 + 1)
  }).into_values()

  for _ in 0..if values.is_empty() { 0 } else { rng.below(4) } {
    values[rng.below(values.size)] = strays[rng.below(strays.size)]
  }

  // These come in mirrored pairs, so that a matrix can have a NaN and still be symmetric.
  side = min(shape.rows, shape.columns)
  for _ in 0..if side == 0 { 0 } else { rng.below(4) } {
    i = rng.below(side)
    j = min(i + rng.below(min(stored.below, stored.above) + 1), side - 1)
    stray = strays[rng.below(strays.size)]
    for (row, column) in [(i, j), (j, i)] {
      if layout.position(shape, row, column) is some(at) { values[at] = stray }
    }
  }

  Matrix.new(shape, layout, values)
}

// The plain indexed copy.
fn filled(shape: Shape, layout: Layout, padding: F64, entry: fn(Size, Size) -> F64) -> Matrix {
  var values = List.filled(layout.size(shape) else panic("the layout suits the shape"), padding)
  each_cell(shape, reach_of(layout, shape), (i, j) => {
    if layout.position(shape, i, j) is some(at) { values[at] = entry(i, j) }
  })

  Matrix.new(shape, layout, values)
}

fn each_cell(shape: Shape, band: Band, visit: fn(Size, Size)) {
  for i in 0..shape.rows {
    for j in max(i - band.below, 0)..min(i + band.above + 1, shape.columns) { visit(i, j) }
  }
}

// Outside this band, every entry reads as zero.
fn reach_of(layout: Layout, shape: Shape) -> Band {
  match layout {
    :full(_) | :triangular(_, _) | :symmetric(_, _) => Band {
      below: shape.rows,
      above: shape.columns,
    }
    :banded(band, _) => band
    :symmetric_banded(_, reach, _) => Band { below: reach, above: reach }
    :diagonal => Band { below: 0, above: 0 }
  }
}

// Each number of bits is as likely as any other.
fn any_size(edit rng: random.Rng) -> Size { rng.below(4 << rng.below(17)) }

fn any_layout(edit rng: random.Rng, shape: Shape) -> Layout {
  for _ in 0..100 {
    (half, order) = (Half.all[rng.below(2)], Order.all[rng.below(2)])
    band_order = BandOrder.all[rng.below(3)]
    band = Band { below: any_size(edit rng), above: any_size(edit rng) }
    layout: Layout = match rng.below(8) {
      0 => :full(order)
      1 => :triangular(half, order)
      2 => :symmetric(half, order)
      3 | 4 => :symmetric_banded(half, band.below, band_order)
      else => :banded(band, band_order)
    }

    if layout.size(shape) is some(size) and size <= most_values { return layout }
  }

  :diagonal
}
