// Times each operation on matrices that fit in the cache and on ones that don't. Times are in
// nanoseconds for each stored value, and the best of several runs.
import matrixstore { Band, Layout, Matrix, Shape }

fn main() {
  for side in [200, 4000, 4096] {
    shape = Shape { rows: side, columns: side }
    time_layouts("{shape}, dense", symmetric_band(side, side - 1), [
      ("full by rows", :full(:by_rows)),
      ("full by columns", :full(:by_columns)),
      ("lower by rows", :symmetric(:lower, :by_rows)),
      ("lower by columns", :symmetric(:lower, :by_columns)),
    ])
  }

  for (side, reach) in [
    (10_000, 1),
    (5_000_000, 1),
    (3000, 5),
    (2000, 8),
    (1000, 16),
    (500_000, 16),
    (80_000, 100),
  ] {
    band = Band { below: reach, above: reach }
    time_layouts("{side} x {side}, {2 * reach + 1} diagonals", symmetric_band(side, reach), [
      ("band by rows", :banded(band, :by_rows)),
      ("band by columns", :banded(band, :by_columns)),
      ("band by diagonals", :banded(band, :by_diagonals)),
      ("lower band by columns", :symmetric_banded(:lower, reach, :by_columns)),
    ])
  }
}

fn symmetric_band(side: Size, reach: Size) -> Matrix {
  values = List.filled_by(side * (reach + 1), k => F64(k % 1000 + 1))
  Matrix.new(
    Shape { rows: side, columns: side },
    :symmetric_banded(:lower, reach, :by_rows),
    values,
  )
}

// Prints a row for each layout, with a column for converting it to each of them in turn.
fn time_layouts(title: Str, original: Matrix, layouts: [(Str, Layout)]) {
  var heading = title.pad_end(34)
  for k in 1..=layouts.size { heading += "to {k}".pad_start(9) }
  Console.print("\n{heading}  inspect multiply    scale")

  x = List.filled(original.shape.columns, 0.5)
  factors = List.filled(original.shape.rows, 2.0)
  var y = List.filled(original.shape.rows, 0.0)
  for k, (name, layout) in layouts {
    matrix = original.convert(layout)
    size = matrix.values.size
    var line = "{k + 1} {name}".pad_end(34)
    for (_, target) in layouts {
      larger = max(size, target.size(matrix.shape) else panic("each layout suits the matrix"))
      line += timed(larger, () => matrix.convert(target).get(1, 0) != 0.0)
    }

    line += timed(size, () => matrix.inspect().is_symmetric)
    line += timed(size, () => {
      matrix.multiply_into(x, edit y)
      y[0] > 0.0
    })

    line += timed(size, () => matrix.scale_rows(factors).get(1, 0) != 0.0)
    Console.print(line)
  }
}

// The work says whether its answer looks right, so that the compiler can't drop it.
fn timed<E>(values: Size, work: fn() -> Bool fails E) -> Text fails E {
  var best = F64.infinity()
  for _ in 0..max(3, 20_000_000 / values) {
    start = Clock.monotonic()
    if not work() { panic("a timed call gave a wrong answer") }
    best = min(best, (Clock.monotonic() - start).float_seconds())
  }

  (best * 1e9 / F64(values)).to_fixed(2).pad_start(9)
}
