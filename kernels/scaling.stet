// Multiplies each row's entries by that row's factor.
import ../floats { differ, holds, reads_the_same, value_at }
import ../layouts { Entry, Layout, Loss, Shape, is_reached_by, line_of }
import ../positions
import ./regions { Cell, Span, earlier, is_found_by }
import ./views { View }

// A zero is left alone, since multiplying could flip its sign or make it a NaN.
inline fn scaled(value: F64, factor: F64) -> F64 {
  if value == 0.0 { value } else { value * factor }
}

// Returns a layout's values with each entry scaled, and with zeros for padding.
pub simd fn scaled_values(
  values: [F64],
  shape: Shape,
  layout: Layout,
  factors: [F64],
) -> List<F64> {
  proved require layout.size(shape) == values.size and factors.size == shape.rows
  claim never panics
  claim result.size == values.size
  claim every i: Int, j: Int {
    if layout.stores(shape, i, j) {
      is_scaled(result, View.of(values, layout, shape), factors, i, j)
    }
  }

  claim every at, value in result { identical(value, 0.0) or layout.has_entry_at(shape, at) }

  view = View.of(values, layout, shape)
  outline = view.region.along(view.lines.order)
  var target = List.filled(values.size, 0.0)
  for line in outline.lines.start..outline.lines.end {
    invariant every at, value in target { identical(value, 0.0) or layout.has_entry_at(shape, at) }
    invariant every i: Int, j: Int {
      if view.region.has(i, j) and line_of(view.lines.order, i, j) < line {
        is_scaled(target, view, factors, i, j)
      }
    }

    prove every i: Size, j: Size, row: Size, column: Size {
      if view.region.has(i, j) and view.region.has(row, column) and (i != row or j != column) {
        view.lines.at(i, j) != view.lines.at(row, column)
      }
    } by {
      // So writing one line leaves the others alone.
      positions.are_never_shared(layout, shape, (i, j), (row, column))
    }

    scale_line(view, line, outline.places_on(line), factors, edit target)
  }

  target
}

inline fn scale_line(view: View, line: Int, places: Span, factors: [F64], edit target: [F64]) {
  spec order = view.lines.order
  spec outline = view.region.along(order)

  proved require view.is_readable()
    and outline.lines.has(line)
    and places == outline.places_on(line)
  proved require view.region.rows.end <= factors.size and target.size == view.values.size
  claim never panics
  claim every i: Int, j: Int {
    if view.region.has(i, j) and line_of(order, i, j) == line {
      is_scaled(target, view, factors, i, j)
    }
  }

  claim every at, value in target {
    identical(value, (old target)[at]) or is_on_line(view, line, at)
  }

  run = view.run(line, places)
  (row, column) = regions.cell_at(view.lines.order, line, places.start)
  at = view.position(row, column)
  prove every n in at..at + run.size { is_on_line(view, line, n) } by {
    (i, j) = regions.cell_at(order, line, places.start + n - at)
    prove view.region.has(i, j) and view.lines.at(i, j) == n
  }

  edit written = target[at..at + run.size]
  if view.lines.order is :by_rows {
    factor = factors[row]
    for k, value in run { written[k] = scaled(value, factor) }
  } else {
    // A column or a diagonal goes down a row at each place.
    crossed = factors[row..row + run.size]
    for k, value in run { written[k] = scaled(value, crossed[k]) }
  }
}

// The view is one half of a symmetric matrix. Returns the first of its entries, reading by rows,
// that would differ from its mirror once both were scaled. The Loss has their scaled values.
pub fn first_loss(half: View, factors: [F64]) -> Loss? {
  proved require half.is_readable()
  proved require half.region.rows.end <= factors.size and half.region.columns.end <= factors.size
  claim never panics
  claim if result is some(loss) {
    Entry { row, column, value } = loss.entry
    becomes_unequal(half, factors, row, column)
      and identical(value, scaled(half.value(row, column), value_at(factors, row)))
      and identical(loss.mirror, scaled(half.value(row, column), value_at(factors, column)))
  }

  claim every i: Int, j: Int {
    if becomes_unequal(half, factors, i, j) { is_reached_by(result, i, j) }
  }

  (row, column) = try search(half, factors)
  value = half.get(row, column)
  Loss {
    entry: Entry { row, column, value: scaled(value, factors[row]) },
    mirror: scaled(value, factors[column]),
  }
}

fn search(half: View, factors: [F64]) -> Cell? {
  proved require half.is_readable()
  proved require half.region.rows.end <= factors.size and half.region.columns.end <= factors.size
  claim never panics
  claim if result is some((i, j)) { becomes_unequal(half, factors, i, j) }
  claim every i: Int, j: Int {
    if becomes_unequal(half, factors, i, j) { is_found_by(result, i, j) }
  }

  // A change of units needs no search, which would take longer than the scaling does.
  if factors.all(factor => factor == factors[0]) { return none }

  order = half.lines.order
  outline = half.region.along(order)
  var first: Cell? = none
  for line in outline.lines.start..outline.lines.end {
    invariant every i: Int, j: Int {
      if becomes_unequal(half, factors, i, j) and line_of(order, i, j) < line {
        is_found_by(first, i, j)
      }
    }

    places = outline.places_on(line)
    for k, value in half.run(line, places) {
      (row, column) = regions.cell_at(order, line, places.start + k)
      if differ(scaled(value, factors[row]), scaled(value, factors[column])) {
        first = earlier(first, (row, column))
        break
      }
    }
  }

  first
}

// Whether the target has one of the view's entries, scaled, in the same position.
pub spec fn is_scaled(target: [F64], view: View, factors: [F64], i: Int, j: Int) -> Bool {
  holds(target, view.lines.at(i, j), scaled(view.value(i, j), value_at(factors, i)))
}

// Whether a position is that of one of the line's entries.
spec fn is_on_line(view: View, line: Int, at: Int) -> Bool {
  any i: Int, j: Int {
    view.region.has(i, j) and line_of(view.lines.order, i, j) == line and view.lines.at(i, j) == at
  }
}

pub spec fn becomes_unequal(half: View, factors: [F64], i: Int, j: Int) -> Bool {
  value = half.value(i, j)
  half.region.has(i, j)
    and not reads_the_same(scaled(value, value_at(factors, i)), scaled(value, value_at(factors, j)))
}
