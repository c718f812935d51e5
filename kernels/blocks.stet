// Multiplies in layouts by columns or by diagonals, where a vector holds entries of neighboring
// rows. A block is a few such vectors of rows, whose sums stay in registers from line to line.
import ../layouts { Starts }
import ./regions { Outline, Span }
import ./vectors { Vector, lanes, load, store }
import ./views { View }

// The most rows in a block.
pub const height = 4 * lanes

// Adds the view times x to y, which has an item for each of the view's rows. There have to be a
// vector's worth of those.
pub simd fn add_columns(view: View, x: [F64], edit y: [F64]) { add_groups(view, false, x, edit y) }

// The same, and x has to fill a vector too.
pub simd fn add_diagonals(view: View, x: [F64], edit y: [F64]) { add_groups(view, true, x, edit y) }

// The lines that are taken together. The processor can't follow many more streams from memory.
const group = 8

// A matrix with no more values than this is likely to be in a core's own cache.
const cached = 1 << 16

inline fn add_groups(view: View, is_by_diagonals: Bool, x: [F64], edit y: [F64]) {
  require view.is_in_range()

  region = view.region
  all = if is_by_diagonals { region.diagonals } else { region.columns }
  is_cached = view.values.size <= cached
  group_size = if is_cached { all.size() } else { group }
  var first = all.start
  while first < all.end {
    lines = Span { start: first, end: min(first + group_size, all.end) }
    reached = if is_by_diagonals {
      region.columns.minus(lines)
    } else {
      lines.minus(region.diagonals)
    }

    end = min(max(reached.end, region.rows.start + lanes), region.rows.end)
    var top = max(min(reached.start, end - lanes), region.rows.start)
    sweep = Sweep.new(view, is_by_diagonals, lines, x, ahead: if is_cached { 0 } else { group })
    while top < end {
      // The last block needs a vector's worth of rows.
      size = if height < end - top < height + lanes { 2 * lanes } else { min(end - top, height) }
      edit block = y[top - region.rows.start..][..size]
      match size.ceil_div(lanes) {
        4 => add_block<4>(sweep, top, edit block)
        3 => add_block<3>(sweep, top, edit block)
        else => add_block<2>(sweep, top, edit block)
      }

      top += size
    }

    first = lines.end
  }
}

// The last vector may overlap the one before it, and they then get the same sums for shared rows.
inline fn add_block<count>(sweep: Sweep, top: Int, edit y: [F64]) {
  var sums = [[0.0; lanes]; count], tops = [0; count]
  for r in 0..count {
    offset = if r == count - 1 { y.size - lanes } else { r * lanes }
    tops[r] = top + offset
    sums[r] = load(y, offset)
  }

  add_lines<count>(sweep, tops, edit sums)
  for r in 0..count { store(edit y, tops[r] - top, sums[r]) }
}

// Some columns or diagonals, and the x that they multiply. A line's entry in a row is at
// starts.of_line(line) + row. The outline's own lines are rows, and its places are these lines.
pub type Sweep { values: [F64], starts: Starts, outline: Outline, x: [F64], ahead: Int }

// `ahead` says how many lines further on to prefetch, if any.
pub inline fn Sweep.new(
  view: View,
  is_by_diagonals: Bool,
  lines: Span,
  x: [F64],
  ahead: Int = 0,
) -> Sweep {
  (starts, slant, slope) = if is_by_diagonals {
    (Starts { ..view.lines.starts.sheared(), growth: 0 }, view.region.columns, -1)
  } else {
    (view.lines.starts, view.region.diagonals, 1)
  }

  outline = Outline { lines: view.region.rows, places: lines, slant, slope }
  Sweep { values: view.values, starts, outline, x, ahead }
}

// Adds each line's products to the vectors of rows that start at `tops`, which are in order.
pub inline fn add_lines<count>(sweep: Sweep, tops: [Int; count], edit sums: [Vector; count]) {
  outline = sweep.outline
  rows = Span { start: tops[0], end: tops[count - 1] + lanes }
  common = outline.places_on_all(rows)
  if outline.places.start < common.start {
    for r in 0..count {
      before = Span { start: outline.places.start, end: common.start }
      add_ragged(sweep, before, tops[r], edit sums[r])
    }
  }

  size = Size(rows.end - rows.start)
  var at = sweep.starts.of_line(common.start) + rows.start
  var step = sweep.starts.step_after(common.start)
  for line in common.start..common.end {
    if sweep.ahead > 0 {
      for r in 0..count { sweep.values.prefetch(at + sweep.ahead * step + r * lanes) }
    }

    entries = sweep.values[at..][..size]
    window = if outline.slope < 0 { sweep.x[rows.start + line..][..size] } else { sweep.x }
    for r in 0..count {
      offset = if r == count - 1 { size - lanes } else { r * lanes }
      factors = if outline.slope < 0 { load(window, offset) } else { [window[line]; lanes] }
      vectors.add_products(edit sums[r], load(entries, offset), factors)
    }

    at += step
    step += sweep.starts.growth
  }

  if common.end < outline.places.end {
    for r in 0..count {
      after = Span { start: max(common.start, common.end), end: outline.places.end }
      add_ragged(sweep, after, tops[r], edit sums[r])
    }
  }
}

// Takes lines that may have only some of a vector's rows.
inline fn add_ragged(sweep: Sweep, within: Span, top: Int, edit sums: Vector) {
  outline = sweep.outline
  lines = outline.places_on_any(Span { start: top, end: top + lanes }).within(within)

  // Each lane's column, or by columns its diagonal, which has to be in the slant.
  var numbers = [0; lanes]
  for k in 0..lanes { numbers[k] = lines.start - outline.slope * (top + k) }
  var at = sweep.starts.of_line(lines.start) + top
  var step = sweep.starts.step_after(lines.start)
  for done in 0..lines.end - lines.start {
    line = lines.start + done
    factors = if outline.slope < 0 {
      load_overhanging(sweep.x, top + line)
    } else {
      [sweep.x[line]; lanes]
    }

    var moved = [0; lanes]
    for k in 0..lanes { moved[k] = numbers[k] + done }
    vectors.add_products_within(edit sums, load(sweep.values, at), factors, moved, outline.slant)
    at += step
    step += sweep.starts.growth
  }
}

// Loads a vector that may run off either end of x. The lanes that do get other items of x.
inline fn load_overhanging(x: [F64], at: Int) -> Vector {
  inside = max(min(at, x.size - lanes), 0)
  nearest = load(x, inside)
  turn = (at - inside) & (lanes - 1)
  var rotated = [0.0; lanes]
  for k in 0..lanes { rotated[k] = nearest[(k + turn) & (lanes - 1)] }
  rotated
}
