// Multiplies by a vector, with the kernel that suits the layout.
import ./bands
import ./blocks
import ./regions { Span }
import ./strips
import ./vectors { lanes }
import ./views { Source, View }

// Overwrites y with the source times x.
pub fn set_product(source: Source, x: [F64], edit y: [F64]) {
  view = source.stored
  middle = bands.middle_of(source, Span { start: 0, end: y.size })
  if not middle.is_empty() {
    set_rows(source, x, edit y[..middle.start], 0)
    bands.set_rows(source, x, edit y[middle.start..middle.end], middle.start)
    set_rows(source, x, edit y[middle.end..], middle.end)
  } else if source.is_mirrored and view.lines.order is not :by_diagonals and y.size >= lanes {
    y.fill(0.0)
    strips.add_mirrored(by_rows(view), x, edit y, 0, 0)
  } else {
    set_rows(source, x, edit y, 0)
  }
}

// Overwrites y with the products of the rows from `top`.
fn set_rows(source: Source, x: [F64], edit y: [F64], top: Int) {
  y.fill(0.0)
  rows = Span { start: top, end: top + y.size }
  add_view(source.stored.on_rows(rows), x, edit y, top)
  if source.is_mirrored { add_view(source.mirror().on_rows(rows), x, edit y, top) }
}

// One half of a symmetric matrix by columns is the other half by rows.
fn by_rows(half: View) -> View {
  if half.lines.order is :by_rows { half } else { half.transposed() }
}

// Adds the view times x to y, whose first item is for the row `top`.
fn add_view(view: View, x: [F64], edit y: [F64], top: Int) {
  (rows, columns) = (view.region.rows, view.region.columns)
  if rows.is_empty() { return }
  edit sums = y[rows.start - top..rows.end - top]
  match view.lines.order {
    :by_rows if columns.size() >= lanes => strips.add_rows(view, x, edit sums)
    :by_columns if rows.size() >= lanes => blocks.add_columns(view, x, edit sums)
    :by_diagonals if min(rows.size(), x.size) >= lanes => blocks.add_diagonals(view, x, edit sums)
    else => add_singly(view, x, edit sums)
  }
}

// This is for lines that are too short for a vector.
fn add_singly(view: View, x: [F64], edit y: [F64]) {
  outline = view.region.along(view.lines.order)
  top = view.region.rows.start
  for line in outline.lines.start..outline.lines.end {
    places = outline.places_on(line)
    run = view.values[view.lines.starts.of_line(line) + places.start..][..places.size()]
    match view.lines.order {
      :by_rows => {
        var sum = y[line - top]
        for k, entry in run { sum += entry * x[places.start + k] }
        y[line - top] = sum
      }
      :by_columns => for k, entry in run { y[places.start - top + k] += entry * x[line] }
      :by_diagonals => for k, entry in run {
        y[places.start - line - top + k] += entry * x[places.start + k]
      }
    }
  }
}
