// Multiplies narrow bands. Their middle rows all have every diagonal, so no time goes on finding
// where each line starts and ends, and each item of y is written just once.
import ./regions { Distance, Span }
import ./vectors { Vector, lanes, load, store }
import ./views { Source, View }

// In a band with more diagonals than this, lines are long enough for the general kernel.
const widest = 64

// The vectors of rows that are taken at a time.
const count = 4
const height = count * lanes

type Sums = [Vector; count]

// Returns the part of `rows` that set_rows can take, which may be empty.
pub fn middle_of(source: Source, rows: Span) -> Span {
  claim result.is_inside(rows) or result.end <= result.start

  region = source.stored.region
  if rows.size() < 2 * height or not is_narrow(source.stored) {
    return Span { ..rows, end: rows.start }
  }

  // A row's last vector runs on past its end, so there have to be more rows and columns after it.
  covered = source.covered().diagonals
  middle = rows.within(Span {
    start: -covered.start,
    end: min(region.rows.end, region.columns.end - covered.end) - lanes,
  })

  // Plain loops down short diagonals that are next to each other in memory are quicker.
  least = if source.stored.lines.diagonal_step() == 1 { 16 * height } else { 2 * height }
  if middle.size() < least { return Span { ..rows, end: rows.start } }
  Span { ..middle, end: middle.end - middle.size() % height }
}

pub fn is_narrow(view: View) -> Bool {
  view.lines.diagonal_step() is not none and 0 < view.region.diagonals.size() <= widest
}

// Overwrites y with the products of the rows from `top`.
pub simd fn set_rows(source: Source, x: [F64], edit y: [F64], top: Size) {
  stored = Diagonals.of(source.stored)
  mirror = if source.is_mirrored { Diagonals.of(source.mirror()) } else { stored }
  values = source.stored.values
  for block in 0..y.size / height {
    var sums = [[0.0; lanes]; count]
    row = Size(top + block * height)
    prefetch_after(values, stored, row)
    add_block(values, stored, row, x, edit sums)
    if source.is_mirrored and mirror.width > 0 { add_block(values, mirror, row, x, edit sums) }
    for v in 0..count { store(edit y, block * height + v * lanes, sums[v]) }
  }
}

// Whether add_ends suits the view. With more diagonals, masked vectors are quicker.
pub fn has_short_lines(view: View) -> Bool { is_narrow(view) and view.region.diagonals.size() < 12 }

// Adds the products of the rows from `top` to y, a diagonal at a time. It's for the rows outside
// the middle.
pub simd fn add_ends(source: Source, x: [F64], edit y: [F64], top: Size) {
  View { values, lines, region } = source.stored
  step = lines.diagonal_step() else panic("a narrow band isn't a packed triangle")
  covered = source.covered().diagonals
  for diagonal in covered.start..covered.end {
    rows = Span { start: top, end: top + y.size }.within(region.columns.shifted(-diagonal))
    if rows.is_empty() { continue }
    (row, column) = (rows.start, rows.start + diagonal)
    is_stored = region.diagonals.start <= diagonal < region.diagonals.end
    first = if is_stored { lines.position(row, column) } else { lines.position(column, row) }
    edit sums = y[row - top..rows.end - top]
    factors = x[column..][..sums.size]
    if step == 1 {
      run = values[first..][..sums.size]
      for k in 0..sums.size { sums[k] += run[k] * factors[k] }
    } else {
      for k in 0..sums.size { sums[k] += values[first + k * step] * factors[k] }
    }
  }
}

// Row i starts at column i + lowest, and its entry number n is at origin + i * down + n * across.
data Diagonals {
  lowest: Distance,
  width: Int where 0 <= it <= widest,
  origin: Distance,
  down: Size,
  across: Distance,
}

fn Diagonals.of(view: View) -> Diagonals {
  lowest = view.region.diagonals.start
  origin = view.lines.position(0, lowest)
  Diagonals {
    lowest,
    width: view.region.diagonals.size(),
    origin,
    down: view.lines.diagonal_step() else panic("a narrow band isn't a packed triangle"),
    across: view.lines.position(0, lowest + 1) - origin,
  }
}

// Asks for as many values as a block has, some blocks further on.
inline fn prefetch_after(values: [F64], band: Diagonals, top: Size) {
  first = Size(band.origin + top * band.down)
  if band.down == 1 {
    for n in 0..band.width {
      at = Size(first + n * band.across)
      for v in 0..count { values.prefetch(at + 4 * height + v * lanes) }
    }
  } else {
    for n in 0..band.width {
      for v in 0..count { values.prefetch(first + 2048 + (n * count + v) * lanes) }
    }
  }
}

inline fn add_block(values: [F64], band: Diagonals, top: Size, x: [F64], edit sums: Sums) {
  first = Size(band.origin + top * band.down)
  window = x[top + band.lowest..][..band.width + height + lanes - 1]
  match band.down {
    1 => add_diagonals<1>(values, first, band, window, edit sums)
    2 => add_diagonals<2>(values, first, band, window, edit sums)
    3 => add_diagonals<3>(values, first, band, window, edit sums)
    _ if band.across == 1 => add_rows(values[first..], band, window, edit sums)
    else => add_columns(values[first..], band, window, edit sums)
  }
}

// With a step of 2 or 3, a shuffle or two picks a diagonal's entries out of its neighbors'.
inline fn add_diagonals<step>(
  values: [F64],
  first: Size,
  band: Diagonals,
  x: [F64],
  edit sums: Sums,
) {
  for n in 0..band.width {
    run = values[first + n * band.across..][..height * step]
    for v in 0..count {
      var entries = [0.0; lanes]
      for k in 0..lanes { entries[k] = run[(v * lanes + k) * step] }
      vectors.add_products(edit sums[v], entries, load(x, n + v * lanes))
    }
  }
}

inline fn add_rows(values: [F64], band: Diagonals, x: [F64], edit sums: Sums) {
  last = max(band.width - 1, 0) / lanes * lanes
  numbers = vectors.counting_from(last)
  var totals = [0.0; height]
  for top in 0..height by lanes {
    rows = values[top * band.down..][..(lanes - 1) * band.down + last + lanes]
    window = x[top..][..last + 2 * lanes - 1]
    var dots = [[0.0; lanes]; lanes]
    for r in 0..lanes {
      (entries, factors) = (load(rows, r * band.down + last), load(window, r + last))
      for k in 0..lanes {
        dots[r][k] = if numbers[k] < band.width { entries[k] * factors[k] } else { 0.0 }
      }
    }

    for v in 0..last / lanes {
      for r in 0..lanes {
        vectors.add_products(
          edit dots[r],
          load(rows, r * band.down + v * lanes),
          load(window, r + v * lanes),
        )
      }
    }

    store(edit totals, top, vectors.totals(dots))
  }

  for v in 0..count { vectors.add(edit sums[v], load(totals, v * lanes)) }
}

// Each vector of rows meets its columns in the same pattern, so they share their masks.
inline fn add_columns(values: [F64], band: Diagonals, x: [F64], edit sums: Sums) {
  apart = lanes * band.down
  lane_numbers = vectors.counting_from(0)
  for n in 0..band.width + lanes - 1 {
    run = values[n * band.across..][..(count - 1) * apart + lanes]
    kept = Span { start: n + 1 - band.width, end: n + 1 }
    for v in 0..count {
      scale = [x[n + v * lanes]; lanes]
      vectors.add_products_within(edit sums[v], load(run, v * apart), scale, lane_numbers, kept)
    }
  }
}
