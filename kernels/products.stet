// Multiplies by a vector, with the kernel that suits the layout.
import ./bands
import ./blocks
import ./panels
import ./regions { Region, Span }
import ./sharing
import ./strips
import ./vectors { lanes }
import ./views { Source, View }

// Overwrites y with the source times x.
pub fn set_product(source: Source, x: [F64], edit y: [F64]) {
  view = source.stored
  parts = sharing.parts_for(view.values.size)
  if parts == 1 or view.region.rows.is_empty() { return set_part(source, x, edit y, 0) }

  // A part of y reads only a piece of each long line that crosses it, which is slow to fetch. And
  // if the line is folded, another part reads that piece again.
  has_long_lines =
    view.region.diagonals.size() > view.region.rows.size() / 16 and view.region.rows.size() >= lanes
  if has_long_lines and (is_folded(source) or view.lines.order is :by_columns) {
    return panels.set_product(by_rows(view), source.is_mirrored, x, edit y)
  }

  size =
    y.size.ceil_div(if has_long_lines and view.lines.order is :by_diagonals { 4 } else { parts })
  y.parallel_chunks(size.round_up(lanes), (top, edit part) => set_part(source, x, edit part, top))
}

// Whether each line is both a row and a column.
fn is_folded(source: Source) -> Bool {
  source.is_mirrored and source.stored.lines.order is not :by_diagonals
}

// Overwrites y with the products of the rows from `top`.
fn set_part(source: Source, x: [F64], edit y: [F64], top: Int) {
  middle = bands.middle_of(source, Span { start: top, end: top + y.size })
  if middle.is_empty() { return set_rows(source, x, edit y, top) }
  set_rows(source, x, edit y[..middle.start - top], top)
  bands.set_rows(source, x, edit y[middle.start - top..middle.end - top], middle.start)
  set_rows(source, x, edit y[middle.end - top..], middle.end)
}

// The same, with the general kernels.
fn set_rows(source: Source, x: [F64], edit y: [F64], top: Int) {
  if y.is_empty() { return }
  y.fill(0.0)
  rows = Span { start: top, end: top + y.size }
  all = Region { ..source.covered(), rows }
  if not is_folded(source) or y.size < lanes { return add_region(source, all, x, edit y) }

  square = by_rows(source.stored).within(Region { ..all, columns: rows })
  add_region(source, Region { ..all, columns: Span { start: 0, end: top } }, x, edit y)
  strips.add_mirrored(square, x, edit y, 0)
  add_region(source, Region { ..all, columns: Span { start: rows.end, end: x.size } }, x, edit y)
}

// Adds a region's stored and mirrored entries times x to y, which starts at its first row.
fn add_region(source: Source, region: Region, x: [F64], edit y: [F64]) {
  if region.columns.is_empty() { return }
  add_view(source.stored.within(region), x, edit y, region.rows.start)
  if source.is_mirrored {
    add_view(source.mirror().within(region), x, edit y, region.rows.start)
  }
}

// Transposes a view by columns. For half of a symmetric matrix, that gives the other half.
fn by_rows(view: View) -> View {
  if view.lines.order is :by_rows { view } else { view.transposed() }
}

// Adds the view times x to y, whose first item is for the row `top`.
fn add_view(view: View, x: [F64], edit y: [F64], top: Int) {
  (rows, columns) = (view.region.rows, view.region.columns)
  if rows.is_empty() { return }
  edit sums = y[rows.start - top..rows.end - top]
  match view.lines.order {
    :by_rows if columns.size() >= lanes => strips.add_rows(view, x, edit sums)
    :by_columns if rows.size() >= lanes => blocks.add_columns(view, x, edit sums)
    :by_diagonals if min(rows.size(), x.size) >= lanes => blocks.add_diagonals(view, x, edit sums)
    else => add_singly(view, x, edit sums)
  }
}

// This is for lines that are too short for a vector.
fn add_singly(view: View, x: [F64], edit y: [F64]) {
  outline = view.region.along(view.lines.order)
  top = view.region.rows.start
  for line in outline.lines.start..outline.lines.end {
    places = outline.places_on(line)
    run = view.values[view.lines.starts.of_line(line) + places.start..][..places.size()]
    match view.lines.order {
      :by_rows => {
        var sum = y[line - top]
        for k, entry in run { sum += entry * x[places.start + k] }
        y[line - top] = sum
      }
      :by_columns => for k, entry in run { y[places.start - top + k] += entry * x[line] }
      :by_diagonals => for k, entry in run {
        y[places.start - line - top + k] += entry * x[places.start + k]
      }
    }
  }
}
