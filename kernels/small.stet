// Multiplies square matrices that are so small that all of x and y fit in registers. The general
// kernels would spend most of their time here on finding where each line starts and ends.
//
// So this kernel alone takes a layout, and not a View. Each layout that it suits gets its own copy
// of the loops, in which the lines' extent and role are constants.
import ../layouts { Band, Layout, Shape }
import ./regions { Span }
import ./strips { Role }
import ./vectors { Vector, lanes, load, load_up_to, store }

// Tuned. With longer lines, x and the sums would crowd the registers. `set_product` has an arm for
// each number up to this.
const most_vectors = 4

type Side = Int where 1 <= it <= most_vectors * lanes

// Which of its places a line stores, on either side of the main diagonal.
table Extent | has_before: Bool | has_after: Bool {
  whole      | true             | true
  growing    | true             | false
  shrinking  | false            | true
}

pub inline fn suits(layout: Layout, shape: Shape) -> Bool {
  shape.rows == shape.columns and Side.of(shape.rows) is not none and has_loops_for(layout)
}

inline fn has_loops_for(layout: Layout) -> Bool {
  layout is :full(_) | :triangular(_, _) | :symmetric(_, _) | :banded(_, :by_diagonals)
}

// Overwrites y with the product.
pub inline fn set_product(values: [F64], layout: Layout, shape: Shape, x: [F64], edit y: [F64]) {
  proved require suits(layout, shape) and layout.size(shape) == values.size
  proved require x.size == shape.columns and y.size == shape.rows
  claim never panics

  side = Side(shape.rows)
  match (side + lanes - 1) / lanes {
    1 => set_vectors<1>(values, layout, side, x, edit y)
    2 => set_vectors<2>(values, layout, side, x, edit y)
    3 => set_vectors<3>(values, layout, side, x, edit y)
    else => set_vectors<most_vectors>(values, layout, side, x, edit y)
  }
}

simd fn set_vectors<count>(values: [F64], layout: Layout, side: Side, x: [F64], edit y: [F64]) {
  require (count - 1) * lanes < side <= count * lanes, x.size == side, y.size == side
  proved require layout.size(Shape { rows: side, columns: side }) == values.size
  proved require has_loops_for(layout)
  claim never panics

  sums = match layout {
    :full(:by_rows) => along_lines<count>(values, :whole, :row, side, x)
    :full(:by_columns) => along_lines<count>(values, :whole, :column, side, x)
    :triangular(:lower, :by_rows) => along_lines<count>(values, :growing, :row, side, x)
    :triangular(:upper, :by_rows) => along_lines<count>(values, :shrinking, :row, side, x)
    :triangular(:upper, :by_columns) => along_lines<count>(values, :growing, :column, side, x)
    :triangular(:lower, :by_columns) => along_lines<count>(values, :shrinking, :column, side, x)
    :symmetric(:lower, :by_rows) | :symmetric(:upper, :by_columns) =>
      along_lines<count>(values, :growing, :folded, side, x)
    :symmetric(:upper, :by_rows) | :symmetric(:lower, :by_columns) =>
      along_lines<count>(values, :shrinking, :folded, side, x)
    :banded(band, :by_diagonals) => along_diagonals<count>(values, band, side, x)
    else => panic("has_loops_for rules out any other layout")
  }

  if count == 1 {
    y.copy_from(sums[0][..side])
  } else {
    // Where the last vector overlaps the one before it, only that one has the right sums.
    store(edit y, side - lanes, sums[count - 1])
    for v in 0..count - 1 { store(edit y, v * lanes, sums[v]) }
  }
}

// Returns the first place of a line's vector. The last one is moved back to end with the line.
inline fn place_of<count>(v: Int, side: Side) -> Int {
  if count > 1 and v == count - 1 { side - lanes } else { v * lanes }
}

inline fn load_line<count>(line: [F64]) -> [Vector; count] {
  require (count - 1) * lanes < line.size <= count * lanes

  var loaded = [[0.0; lanes]; count]
  if count == 1 {
    loaded[0] = load_up_to(line)
  } else {
    for v in 0..count { loaded[v] = load(line, place_of<count>(v, line.size)) }
  }

  loaded
}

// Returns where a line's place 0 is, or would be if the line stored it.
spec fn start_of(extent: Extent, side: Int, line: Int) -> Int {
  match extent {
    :whole => side * line
    :growing => line * (line + 1) / 2
    :shrinking => side * line - line * (line + 1) / 2
  }
}

proof fn lines_start_in_order(extent: Extent, side: Side, line: Int) {
  require 0 <= line < side

  claim 0 <= start_of(extent, side, line) <= start_of(extent, side, side - 1)
  claim start_of(extent, side, line + 1) - start_of(extent, side, line) == match extent {
    :whole => side
    :growing => line + 1
    :shrinking => side - line - 1
  }
}

inline fn along_lines<count>(
  values: [F64],
  extent: Extent,
  role: Role,
  side: Side,
  x: [F64],
) -> [Vector; count] {
  proved require (count - 1) * lanes < side <= count * lanes and x.size == side
  proved require values.size >= start_of(extent, side, side - 1) + side
  claim never panics

  factors = load_line<count>(x)
  var sums = [[0.0; lanes]; count], places = [[0; lanes]; count]
  for v in 0..count { places[v] = vectors.counting_from(place_of<count>(v, side)) }

  var start: Size = 0, dots = [[0.0; lanes]; lanes]
  for strip in 0..count {
    invariant strip == count or start == start_of(extent, side, strip * lanes)

    for line in strip * lanes..if strip == count - 1 { side } else { (strip + 1) * lanes } {
      invariant start == start_of(extent, side, line)

      proof lines_start_in_order(extent, side, line)
      run = load_line<count>(values[start..][..side])
      scale = [x[line]; lanes]
      var dot = [0.0; lanes]
      for v in 0..count {
        if v == strip or (v < strip and extent.has_before) or (v > strip and extent.has_after) {
          entries = run[v]
          for k in 0..lanes {
            is_new = if v < count - 1 { true } else { places[v][k] >= v * lanes }
            (is_stored, is_mirrored) = if v != strip or extent is :whole {
              (true, true)
            } else if extent is :growing {
              (places[v][k] <= line, places[v][k] < line)
            } else {
              (places[v][k] >= line, places[v][k] > line)
            }

            if role.has_dot {
              dot[k] = if is_new & is_stored { dot[k] + entries[k] * factors[v][k] } else { dot[k] }
            }

            if role.is_spread {
              counts = if role is :folded { is_mirrored } else { is_stored }
              sums[v][k] = if counts { sums[v][k] + entries[k] * scale[k] } else { sums[v][k] }
            }
          }
        }
      }

      if role.has_dot { dots[line - place_of<count>(strip, side)] = dot }
      start += match extent {
        :whole => side
        :growing => line + 1
        :shrinking => side - line - 1
      }
    }

    if role.has_dot { vectors.add(edit sums[strip], vectors.totals(dots)) }
  }

  sums
}

proof fn diagonals_are_apart(side: Side, above: Int, below: Int, diagonal: Int, top: Int) {
  spec at = (above - diagonal) * side + top + diagonal

  require 0 <= above, 0 <= below, -below <= diagonal <= above, 0 <= top <= side - min(side, lanes)

  claim 0 <= at and at + min(side, lanes) <= (above + 1 + below) * side
}

inline fn along_diagonals<count>(
  values: [F64],
  band: Band,
  side: Side,
  x: [F64],
) -> [Vector; count] {
  proved require (count - 1) * lanes < side <= count * lanes and x.size == side
  proved require values.size == (band.below + 1 + band.above) * side
  claim never panics

  // A vector of rows meets a diagonal at columns that may be just outside the matrix.
  var padded = [0.0; (most_vectors + 2) * lanes], sums = [[0.0; lanes]; count]
  items = load_line<count>(x)
  for v in 0..count {
    store(edit padded, lanes + place_of<count>(v, side), items[v])
  }

  (below, above) = (min(band.below, side - 1), min(band.above, side - 1))
  stored = values[(band.above - above) * side..]
  prove stored.size >= (above + 1 + below) * side
  for v in 0..count {
    top = place_of<count>(v, side)
    lowest = max(-below, 1 - top - lanes)
    first_columns = vectors.counting_from(top + lowest)
    first = (above - lowest) * side + top + lowest
    for done in 0..min(above + 1, side - top) - lowest {
      var columns = [0; lanes]
      for k in 0..lanes { columns[k] = first_columns[k] + done }
      at = first - done * (side - 1)
      prove 0 <= at and at + min(side, lanes) <= stored.size by {
        diagonals_are_apart(side, above, below, lowest + done, top)
      }

      entries = if count == 1 { load_up_to(stored[at..]) } else { load(stored, at) }
      factors = load(padded, lanes + top + lowest + done)
      vectors.add_products_within(edit sums[v], entries, factors, columns, Span {
        start: 0,
        end: side,
      })
    }
  }

  sums
}
