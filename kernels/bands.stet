// Multiplies narrow bands. Their middle rows all have every diagonal, so no time goes on finding
// where each line starts and ends, and each item of y is written just once.
import ../bounds { max_distance, max_items, max_size }
import ../layouts { Lines, Shape }
import ./regions { Distance, Region, Span }
import ./vectors { Vector, lanes, load, store }
import ./views { Source, View }

// Tuned. In a band with more diagonals than this, lines are long enough for the general kernel.
const widest = 64

// Tuned. With this many diagonals or more, masked vectors are quicker than `add_ends`. It's
// independent of `pairing.narrow`, which is about copying and comparing.
const fewest_masked = 12

// Tuned. A block is this many vectors of rows, whose sums stay in registers.
const count = 4
const height = count * lanes

// Tuned. A middle with fewer rows than this isn't worth setting up. Where a diagonal's entries are
// next to each other in memory, plain loops down it stay quicker for longer.
const shortest_middle = 2 * height
const shortest_middle_by_diagonals = 16 * height

// Tuned. How many values ahead to prefetch: four blocks along each diagonal, or else 16 KB.
const ahead_by_diagonals = 4 * height
const ahead = 2048

type Sums = [Vector; count]

// Returns the part of `rows` that set_middle can take, which may be empty.
pub fn middle_of(source: Source, rows: Span) -> Span {
  proved require source.stored.is_readable() and source.is_half_if_mirrored() and rows.is_moderate()
  claim never panics
  claim result.end <= result.start
    or (result.is_inside(rows)
      and result.end - result.start >= height
      and is_middle(source, result.start, result.end))

  region = source.stored.region
  if rows.size() < shortest_middle or not is_narrow(source.stored) {
    return Span { ..rows, end: rows.start }
  }

  // A row's last vector runs on past its end, so there have to be more rows and columns after it.
  covered = source.covered().diagonals
  middle = rows.within(Span {
    start: -covered.start,
    end: min(region.rows.end, region.columns.end - covered.end) - lanes,
  })

  is_by_diagonals = source.stored.lines.diagonal_step() == 1
  least = if is_by_diagonals { shortest_middle_by_diagonals } else { shortest_middle }
  if middle.size() < least { return Span { ..rows, end: rows.start } }
  Span { ..middle, end: middle.end - middle.size() % height }
}

// Whether these rows, and a vector of rows after them, have every diagonal of a narrow band.
pub spec fn is_middle(source: Source, top: Int, bottom: Int) -> Bool {
  Region { rows, columns, diagonals } = source.stored.region
  reach = max(-diagonals.start, diagonals.end - 1)
  (below, above) = if source.is_mirrored {
    (reach, reach)
  } else {
    (-diagonals.start, diagonals.end - 1)
  }

  source.stored.lines.starts.growth == 0
    and 0 < diagonals.end - diagonals.start <= widest
    and below <= top
    and bottom + lanes <= rows.end
    and bottom + lanes + above < columns.end
}

pub fn is_narrow(view: View) -> Bool {
  proved require view.is_readable()

  view.lines.diagonal_step() is not none and 0 < view.region.diagonals.size() <= widest
}

// Overwrites y with the products of the rows from `top`, which are in the middle.
pub simd fn set_middle(source: Source, x: [F64], edit y: [F64], top: Size) {
  proved require source.stored.is_readable() and source.stored.region.is_band()
  proved require source.is_half_if_mirrored() and source.stored.region.columns.end <= x.size
  proved require is_middle(source, top, top + y.size) and y.size >= height
  claim never panics

  rows: ProofOnly<Span> = proof_only(Span { start: top, end: top + y.size })
  stored = Diagonals.of(source.stored, rows)
  has_mirror = source.is_mirrored and stored.width > 1
  mirror = if has_mirror { Diagonals.of(source.mirror(), rows) } else { stored }
  values = source.stored.values
  for block in 0..y.size / height {
    prove block * height + height <= y.size
    var sums = [[0.0; lanes]; count]
    row = Size(top + block * height)
    prove stored.has_block(row, values.size) and mirror.has_block(row, values.size)
    prove 0 <= row + stored.lowest
      and row + stored.lowest + stored.width + height + lanes - 1 <= x.size
    prove 0 <= row + mirror.lowest
      and row + mirror.lowest + mirror.width + height + lanes - 1 <= x.size
    prefetch_after(values, stored, row)
    add_block(values, stored, row, x, edit sums)
    if has_mirror { add_block(values, mirror, row, x, edit sums) }
    for v in 0..count { store(edit y, block * height + v * lanes, sums[v]) }
  }
}

// Whether add_ends suits the view.
pub fn has_short_lines(view: View) -> Bool {
  proved require view.is_readable()

  is_narrow(view) and view.region.diagonals.size() < fewest_masked
}

// Adds the products of the rows from `top` to y, a diagonal at a time. It's for the rows outside
// the middle.
pub simd fn add_ends(source: Source, shape: ProofOnly<Shape>, x: [F64], edit y: [F64], top: Size) {
  proved require source.is_valid(shape) and x.size == shape.columns and top + y.size <= shape.rows
  proved require source.stored.lines.diagonal_step() is not none
  claim never panics

  View { values, lines, region } = source.stored
  step = lines.diagonal_step() else panic("a narrow band isn't a packed triangle")
  covered = source.covered().diagonals
  for diagonal in covered.start..covered.end {
    rows = Span { start: top, end: top + y.size }.within(region.columns.shifted(-diagonal))
    if rows.is_empty() { continue }
    (row, column) = (rows.start, rows.start + diagonal)
    is_stored = region.diagonals.start <= diagonal < region.diagonals.end
    (i, j) = if is_stored { (row, column) } else { (column, row) }
    first = source.stored.position(i, j)
    spec last = rows.end - 1 - row
    proof layouts.steps_along_a_diagonal(lines, step, i, j, last)
    prove source.stored.is_in_range(i + last, j + last)
    edit sums = y[row - top..rows.end - top]
    factors = x[column..][..sums.size]
    if step == 1 {
      run = values[first..][..sums.size]
      for k in 0..sums.size { sums[k] += run[k] * factors[k] }
    } else {
      for k in 0..sums.size { sums[k] += values[first + k * step] * factors[k] }
    }
  }
}

// Row i starts at column i + lowest, and its entry number n is at origin + i * down + n * across.
data Diagonals {
  lowest: Distance,
  width: Int where 0 <= it <= widest,
  origin: Distance,
  down: Size,
  across: Distance,
}

// Whether the block of rows from `top`, and a vector of rows after it, are among the values.
spec fn Diagonals.has_block(self, top: Int, size: Int) -> Bool {
  opaque
  first = @origin + top * @down
  @width > 0 and 0 <= first < size and every n in 0..@width {
    0 <= first + n * @across and first + n * @across + (height + lanes - 1) * @down < size
  }
}

// Its lines are diagonals, rows or columns.
spec fn Diagonals.has_lines(self) -> Bool {
  @down == 1 or (@down > 1 and (@across == 1 or @across == @down - 1))
}

fn Diagonals.of(view: View, rows: ProofOnly<Span>) -> Diagonals {
  spec diagonals = view.region.diagonals
  spec last = rows.end + lanes - 1

  proved require view.is_readable() and view.lines.starts.growth == 0
  proved require -widest < diagonals.start <= 1 and 0 < diagonals.end - diagonals.start <= widest
  proved require rows.end - rows.start >= height
  proved require view.region.has(rows.start, rows.start + diagonals.start)
  proved require view.region.has(last, last + diagonals.end - 1)
  claim never panics
  claim result.lowest == diagonals.start and result.width == diagonals.end - diagonals.start
  claim result.has_lines()
  claim every top in rows.start..=rows.end - height { result.has_block(top, view.values.size) }

  lowest = view.region.diagonals.start
  down = view.lines.diagonal_step() else panic("a narrow band isn't a packed triangle")
  proof first_row_is_near(view, rows.start, lowest, down)
  origin = view.lines.position(0, lowest)
  across = view.lines.position(0, lowest + 1) - origin
  band = Diagonals { lowest, width: view.region.diagonals.size(), origin, down, across }
  prove every top in rows.start..=rows.end - height { band.has_block(top, view.values.size) } by {
    blocks_are_in_range(view, band, top)
  }

  band
}

// Row 0 may not have these diagonals, but where they would be doesn't overflow.
proof fn first_row_is_near(view: View, top: Int, lowest: Int, down: Int) {
  require view.is_readable() and view.lines.has_diagonal_step(down) and -widest < lowest <= 1
  require view.region.has(top, top + lowest) and view.region.has(top + 1, top + 1 + lowest)

  claim -max_size - 2 * max_items
    <= view.lines.at(0, lowest + 1) - view.lines.at(0, lowest)
    <= 2 * max_size
  claim -max_distance <= view.lines.at(0, lowest) <= max_distance
  claim -max_distance <= view.lines.starts.stride * lowest <= max_distance
  claim -2 * max_distance <= view.lines.starts.stride * (lowest + 1) <= 2 * max_distance

  prove view.is_in_range(top, top + lowest) and view.is_in_range(top + 1, top + 1 + lowest)
}

proof fn blocks_are_in_range(view: View, band: Diagonals, top: Int) {
  spec last = top + height + lanes - 1

  require view.is_readable() and view.lines.has_diagonal_step(band.down) and band.width > 0
  require band.origin == view.lines.at(0, band.lowest)
  require band.across == view.lines.at(0, band.lowest + 1) - band.origin
  require view.region.has(top, top + band.lowest)
  require view.region.has(last, last + band.lowest + band.width - 1)

  claim band.has_block(top, view.values.size)

  prove every n in 0..band.width {
    at = band.origin + top * band.down + n * band.across
    0 <= at and at + (height + lanes - 1) * band.down < view.values.size
  } by {
    entries_are_evenly_spaced(view.lines, band.lowest, band.down, top, n)
    entries_are_evenly_spaced(view.lines, band.lowest, band.down, top + height + lanes - 1, n)
  }
}

proof fn entries_are_evenly_spaced(lines: Lines, lowest: Int, down: Int, row: Int, n: Int) {
  spec origin = lines.at(0, lowest)

  require lines.has_diagonal_step(down)

  claim lines.at(row, row + lowest + n)
    == origin + row * down + n * (lines.at(0, lowest + 1) - origin)
}

// Asks for as many values as a block has, some blocks further on.
inline fn prefetch_after(values: [F64], band: Diagonals, top: Size) {
  proved require band.has_block(top, values.size)
  claim never panics

  first = Size(band.origin + top * band.down)
  if band.down == 1 {
    for n in 0..band.width {
      at = Size(first + n * band.across)
      for v in 0..count { values.prefetch(at + ahead_by_diagonals + v * lanes) }
    }
  } else {
    for n in 0..band.width {
      for v in 0..count { values.prefetch(first + ahead + (n * count + v) * lanes) }
    }
  }
}

inline fn add_block(values: [F64], band: Diagonals, top: Size, x: [F64], edit sums: Sums) {
  proved require band.has_block(top, values.size) and band.has_lines()
  proved require 0 <= top + band.lowest
    and top + band.lowest + band.width + height + lanes - 1 <= x.size
  claim never panics

  first = Size(band.origin + top * band.down)
  prove first + (band.width - 1) * band.across + (height + lanes - 1) * band.down < values.size
  window = x[top + band.lowest..][..band.width + height + lanes - 1]
  match band.down {
    1 => add_diagonals<1>(values, first, band, window, edit sums)
    2 => add_diagonals<2>(values, first, band, window, edit sums)
    3 => add_diagonals<3>(values, first, band, window, edit sums)
    _ if band.across == 1 => add_rows(values[first..], band, window, edit sums)
    else => add_columns(values[first..], band, window, edit sums)
  }
}

// With a step of 2 or 3, a shuffle or two picks a diagonal's entries out of its neighbors'.
inline fn add_diagonals<step>(
  values: [F64],
  first: Size,
  band: Diagonals,
  x: [F64],
  edit sums: Sums,
) {
  proved require every n in 0..band.width {
    0 <= first + n * band.across <= values.size - height * step
  }

  proved require x.size == band.width + height + lanes - 1
  claim never panics

  for n in 0..band.width {
    run = values[first + n * band.across..][..height * step]
    for v in 0..count {
      var entries = [0.0; lanes]
      for k in 0..lanes { entries[k] = run[(v * lanes + k) * step] }
      vectors.add_products(edit sums[v], entries, load(x, n + v * lanes))
    }
  }
}

inline fn add_rows(values: [F64], band: Diagonals, x: [F64], edit sums: Sums) {
  proved require band.down > 0 and band.width + (height + lanes - 1) * band.down <= values.size
  proved require x.size == band.width + height + lanes - 1
  claim never panics

  last = max(band.width - 1, 0) / lanes * lanes
  numbers = vectors.counting_from(last)
  var totals = [0.0; height]
  for top in 0..height by lanes {
    rows = values[top * band.down..][..(lanes - 1) * band.down + last + lanes]
    window = x[top..][..last + 2 * lanes - 1]
    var dots = [[0.0; lanes]; lanes]
    for r in 0..lanes {
      (entries, factors) = (load(rows, r * band.down + last), load(window, r + last))
      for k in 0..lanes {
        dots[r][k] = if numbers[k] < band.width { entries[k] * factors[k] } else { 0.0 }
      }
    }

    for v in 0..last / lanes {
      for r in 0..lanes {
        vectors.add_products(
          edit dots[r],
          load(rows, r * band.down + v * lanes),
          load(window, r + v * lanes),
        )
      }
    }

    store(edit totals, top, vectors.totals(dots))
  }

  for v in 0..count { vectors.add(edit sums[v], load(totals, v * lanes)) }
}

// Each vector of rows meets its columns in the same pattern, so they share their masks.
inline fn add_columns(values: [F64], band: Diagonals, x: [F64], edit sums: Sums) {
  proved require band.width > 0 and band.down > 1 and band.across == band.down - 1
  proved require (band.width - 1) * band.across + (height + lanes - 1) * band.down < values.size
  proved require x.size == band.width + height + lanes - 1
  claim never panics

  apart = lanes * band.down
  lane_numbers = vectors.counting_from(0)
  for n in 0..band.width + lanes - 1 {
    run = values[n * band.across..][..(count - 1) * apart + lanes]
    kept = Span { start: n + 1 - band.width, end: n + 1 }
    for v in 0..count {
      scale = [x[n + v * lanes]; lanes]
      vectors.add_products_within(edit sums[v], load(run, v * apart), scale, lane_numbers, kept)
    }
  }
}
