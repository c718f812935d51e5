// Times an engineer's program that hands matrices from one routine to the next. Each matrix is
// inspected, refused a layout that would lose an entry, and converted to its recommended layout and
// two others, in each of which it's multiplied by a vector 20 times.
//
// Checksums go to standard output, so that two builds can be compared, and times to the log. With
// an argument, it runs only the cases whose titles contain it.
import matrixstore { Band, BandOrder, Half, Layout, Matrix, Order, Shape, Structure }

const products = 20

type Symmetry = symmetric | unsymmetric | spoiled  // Symmetric but for one late entry.

// A case has up to six kinds of matrix, which take turns to be handed on, `count` times in all.
// Even kinds are symmetric and odd ones aren't, except for the one that's spoiled.
data Case {
  title: Text,
  shape: Shape,
  band: Band,
  is_banded: Bool = false,
  count: Size,
  spoiled_kind: Size = 5,
}

type Tally {
  inspecting: Duration = 0s,
  refusing: Duration = 0s,
  converting: Duration = 0s,
  multiplying: Duration = 0s,
  checksum: F64 = 0.0,
}

fn main() {
  wanted = Env.args().first()?.utf8_lossy() else ""
  var total = 0s
  for case in cases() {
    if not case.title.contains(wanted) { continue }
    var tally = Tally {}
    kinds = min(case.count, 6)
    for kind in 0..kinds {
      matrix = arriving(case, kind)
      for round in 0..case.count / kinds { hand_on(matrix, kind / 2 + round, edit tally) }
    }

    total += tally.report(case.title)
  }

  if "small".contains(wanted) { total += small_matrices().report("small") }
  Log.line("{total.ms()} ms in all")
}

fn cases() -> List<Case> {
  var all = List<Case>()

  // The two largest sizes only get to their first three kinds. One of them spoils its third, so
  // that the load has a large dense matrix whose symmetry fails late.
  for (side, count, spoiled_kind) in [(200, 1200, 5), (1000, 72, 5), (4000, 3, 5), (4096, 3, 2)] {
    for (name, above) in [("dense", side - 1), ("triangular", 0)] {
      band = Band { below: side - 1, above }
      all.push(Case { title: "{name} {side}", shape: square(side), band, count, spoiled_kind })
    }
  }

  all.push(Case {
    title: "dense 6000 x 500",
    shape: Shape { rows: 6000, columns: 500 },
    band: Band { below: 5999, above: 499 },
    count: 18,
  })

  for reach in [1, 60] {
    band = Band { below: reach, above: reach }
    all.push(Case {
      title: "{2 * reach + 1} diagonals in full",
      shape: square(4000),
      band,
      count: 12,
    })
  }

  for (side, below, above) in [
    (1_000_000, 1, 1),
    (1_000_000, 2, 2),
    (200_000, 5, 5),
    (200_000, 8, 8),
    (200_000, 16, 16),
    (200_000, 2, 7),
    (40_000, 300, 300),
  ] {
    title = "band of {below + 1 + above} x {side}"
    band = Band { below, above }
    all.push(Case { title, shape: square(side), band, is_banded: true, count: 6 })
  }

  all
}

fn small_matrices() -> Tally {
  matrices = List.filled_by(19 * 6, k => {
    side = 6 + k % 19
    band = Band { below: side - 1, above: side - 1 }
    arriving(Case { title: "", shape: square(side), band, count: 1 }, k % 6)
  })

  var tally = Tally {}
  for k in 0..100_000 {
    hand_on(matrices[k % matrices.size], k / matrices.size, edit tally)
  }

  tally
}

fn square(side: Size) -> Shape { Shape { rows: side, columns: side } }

// Makes one of a case's six kinds of matrix. Entries are whole numbers, so products are exact.
fn arriving(case: Case, kind: Size) -> Matrix {
  shape = case.shape
  symmetry: Symmetry = if kind == case.spoiled_kind {
    :spoiled
  } else if kind % 2 == 0 {
    :symmetric
  } else {
    :unsymmetric
  }

  is_upper = case.band.above == 0 and kind % 2 == 1
  band = if is_upper { Band { below: 0, above: case.band.below } } else { case.band }
  layout: Layout = if case.is_banded {
    :banded(band, BandOrder.all[kind % 3])
  } else {
    :full(Order.all[kind / 2 % 2])
  }

  var values = List.filled(layout.size(shape) else panic("each case fits its layout"), 0.0)
  for i in 0..shape.rows {
    for j in max(i - band.below, 0)..min(i + band.above + 1, shape.columns) {
      seed = if symmetry is :unsymmetric { i * 31 + j } else { min(i, j) * 31 + max(i, j) }
      is_spoiled = symmetry is :spoiled and i == shape.rows - 1 and j == i - 1
      at = layout.position(shape, i, j) else panic("it's in the band")
      values[at] = if is_spoiled { -1.0 } else { F64(seed % 128 + 1) }
    }
  }

  Matrix.new(shape, layout, values)
}

fn hand_on(matrix: Matrix, turn: Size, edit tally: Tally) {
  x = List.filled_by(matrix.shape.columns, j => F64(j % 8 + 1))
  start = Clock.monotonic()
  structure = matrix.inspect()
  recommended = structure.recommended()
  inspected = Clock.monotonic()
  tally.checksum += F64(lost_row(matrix, lossy_layout(structure)))
  tally.inspecting += inspected - start
  tally.refusing += Clock.monotonic() - inspected

  // The last routine gets its matrix from the one before it, or else from the original.
  (second_layout, third_layout) = other_layouts(structure, turn)
  first = use_as(matrix, recommended, x, edit tally)
  second = use_as(first, second_layout, x, edit tally)
  _ = use_as(if turn % 2 == 0 { second } else { matrix }, third_layout, x, edit tally)
}

// One routine, which needs the matrix in its own layout.
fn use_as(matrix: Matrix, layout: Layout, x: [F64], edit tally: Tally) -> Matrix {
  start = Clock.monotonic()
  converted = matrix.convert(layout)
  ready = Clock.monotonic()
  for k in 0..products {
    y = converted.multiply(x)
    tally.checksum += y[k * (y.size - 1) / (products - 1)]
  }

  tally.converting += ready - start
  tally.multiplying += Clock.monotonic() - ready
  converted
}

fn lost_row(matrix: Matrix, layout: Layout) -> Size {
  _ = matrix.convert(layout) catch problem {
    if problem is :nonzero(entry) | :unequal_mirror(entry, _) { return entry.row }
    fail problem
  }

  panic("a layout that loses an entry was accepted")
}

fn lossy_layout(structure: Structure) -> Layout {
  Band { below, above } = structure.bandwidth
  if below == above and not structure.is_symmetric {
    :symmetric_banded(:lower, below, :by_columns)
  } else {
    :banded(Band { below: max(below - 1, 0), above: max(above - 1, 0) }, :by_columns)
  }
}

// The first of the two stores both halves, and the second folds them if it can.
fn other_layouts(structure: Structure, turn: Size) -> (Layout, Layout) {
  band = structure.bandwidth
  (half, order) = (Half.all[turn / 2 % 2], Order.all[turn % 2])
  (across, back): (BandOrder, BandOrder) = if turn % 2 == 0 {
    (:by_rows, :by_diagonals)
  } else {
    (:by_diagonals, :by_rows)
  }

  match structure.recommended() {
    :symmetric(_, _) => (:full(order), :symmetric(half, :by_rows))
    :triangular(stored, _) => (:full(order), :triangular(stored, :by_rows))
    :symmetric_banded(_, reach, _) => (:banded(band, across), :symmetric_banded(half, reach, back))
    :banded(_, _) | :diagonal => (:banded(band, across), :banded(band, back))
    :full(_) => (:full(:by_rows), :banded(band, :by_diagonals))
  }
}

// Prints a case's results, and returns its time.
fn Tally.report(self, title: Str) -> Duration {
  total = @inspecting + @refusing + @converting + @multiplying
  var line = title.pad_end(22)
  for (name, time) in [
    ("inspect", @inspecting),
    ("refuse", @refusing),
    ("convert", @converting),
    ("multiply", @multiplying),
    ("in all", total),
  ] {
    line += "{(time.float_seconds() * 1e3).to_fixed(1).pad_start(8)} {name}"
  }

  Console.print("{title}: {@checksum}")
  Log.line("{line}")
  total
}
