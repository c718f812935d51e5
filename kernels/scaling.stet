// Multiplies each row's entries by that row's factor.
import ./mirrors { differ }
import ./regions { Cell, earlier }
import ./views { View }

// A zero is left alone, since multiplying could flip its sign or make it a NaN.
pub inline fn scaled(value: F64, factor: F64) -> F64 {
  if value == 0.0 { value } else { value * factor }
}

// Returns the view's entries scaled, each in its own position, with zeros in all the others.
pub fn scaled_values(view: View, factors: [F64]) -> List<F64> {
  proved require view.is_readable()

  var values = List.filled(view.values.size, 0.0)
  scale_lines(view, factors, edit values)
  values
}

simd fn scale_lines(view: View, factors: [F64], edit target: [F64]) {
  proved require view.is_readable()

  order = view.lines.order
  outline = view.region.along(order)
  for line in outline.lines.start..outline.lines.end {
    places = outline.places_on(line)
    run = view.run(line, places)
    (row, column) = regions.cell_at(order, line, places.start)
    at = view.position(row, column)
    edit written = target[at..at + run.size]
    if order is :by_rows {
      factor = factors[row]
      for k, value in run { written[k] = scaled(value, factor) }
    } else {
      // A column or a diagonal goes down a row at each place.
      crossed = factors[row..row + run.size]
      for k, value in run { written[k] = scaled(value, crossed[k]) }
    }
  }
}

// The view is one half of a symmetric matrix. Returns the first of its entries, reading by rows,
// that would differ from its mirror once both were scaled.
pub fn first_unequal(half: View, factors: [F64]) -> Cell? {
  proved require half.is_readable()

  // A change of units needs no search, which would take longer than the scaling does.
  if factors.all(factor => factor == factors[0]) { return none }

  order = half.lines.order
  outline = half.region.along(order)
  var first: Cell? = none
  for line in outline.lines.start..outline.lines.end {
    places = outline.places_on(line)
    for k, value in half.run(line, places) {
      (row, column) = regions.cell_at(order, line, places.start + k)
      if differ(scaled(value, factors[row]), scaled(value, factors[column])) {
        first = earlier(first, (row, column))
        break
      }
    }
  }

  first
}
