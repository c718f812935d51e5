import matrixstore { Band, Layout, Shape }
import ./model

test "each layout has the size and the positions that counting its slots gives" {
  shape = Shape { rows: each(0..6), columns: each(0..6) }
  for layout in model.layouts(shape, [0, 1, 2, 7]) {
    slots = model.slots(layout, shape)
    expect layout.size(shape) == slots.size
    for (i, j) in model.cells(shape) {
      expect layout.position(shape, i, j) == slots.find(some((i, j)))
    }
  }
}

test "the layouts by columns follow LAPACK's formulas, which count from 1" {
  (n, kl, ku) = (6, 2, 1)
  shape = Shape { rows: n, columns: n }
  (i, j) = (each(1..=n), each(1..=n))
  if i <= j {
    ap = i + j * (j - 1) / 2
    expect Layout.triangular(:upper, :by_columns).position(shape, i - 1, j - 1) == ap - 1
  }

  if j <= i {
    ap = i + (2 * n - j) * (j - 1) / 2
    expect Layout.symmetric(:lower, :by_columns).position(shape, i - 1, j - 1) == ap - 1
  }

  if j - ku <= i <= j + kl {
    ab = (ku + 1 + i - j) + (j - 1) * (kl + ku + 1)
    layout = Layout.banded(Band { below: kl, above: ku }, :by_columns)
    expect layout.position(shape, i - 1, j - 1) == ab - 1
  }
}

test "a band follows the formulas of LAPACK's SB, of its LU solvers and of SciPy" {
  (n, kl, ku) = (6, 2, 1)
  shape = Shape { rows: n, columns: n }
  (i, j) = (each(1..=n), each(1..=n))
  if j - kl <= i <= j {
    ab = (kl + 1 + i - j) + (j - 1) * (kl + 1)
    expect Layout.symmetric_banded(:upper, kl, :by_columns).position(shape, i - 1, j - 1) == ab - 1
  }

  if j <= i <= j + kl {
    ab = (1 + i - j) + (j - 1) * (kl + 1)
    expect Layout.symmetric_banded(:lower, kl, :by_columns).position(shape, i - 1, j - 1) == ab - 1
  }

  if j - ku <= i <= j + kl {
    // dgbsv and dgbtrf need kl more rows above the band, to fill in.
    ab = (kl + ku + 1 + i - j) + (j - 1) * (2 * kl + ku + 1)
    with_room = Layout.banded(Band { below: kl, above: kl + ku }, :by_columns)
    expect with_room.position(shape, i - 1, j - 1) == ab - 1
    expect with_room.size(shape) == (2 * kl + ku + 1) * n

    // solve_banded takes ab[ku + i - j, j], by rows and counting from 0.
    by_diagonals = Layout.banded(Band { below: kl, above: ku }, :by_diagonals)
    expect by_diagonals.position(shape, i - 1, j - 1) == (ku + i - j) * n + j - 1
  }
}

test "triangular and symmetric layouts have no size unless the matrix is square" {
  layout: Layout = each(
    :triangular(:lower, :by_rows),
    :symmetric(:upper, :by_columns),
    :symmetric_banded(:lower, 1, :by_diagonals),
  )

  expect layout.size(Shape { rows: 3, columns: 4 }) is none
}

test "a size that's too large is none, and doesn't overflow" {
  huge = Shape { rows: 1 << 56, columns: 1 << 56 }
  expect Layout.diagonal.size(huge) == 1 << 56
  expect Layout.full(:by_rows).size(huge) is none
  expect Layout.banded(Band { below: 1 << 56, above: 1 << 56 }, :by_rows).size(huge) is none
}
