// Multiplies by a vector, with the kernel and the division among threads that suit the layout.
//
// - small.stet takes the whole of a small square matrix.
// - panels.stet takes the whole of a large one whose lines each add to much of y.
// - Otherwise each thread owns some rows. bands.stet takes those of a narrow band, and strips.stet
//   the rest.
import ../bounds { max_items }
import ../layouts { Layout, Shape }
import ./bands
import ./panels
import ./regions { Region, Span }
import ./sharing
import ./small
import ./strips { Sheet }
import ./vectors { lanes }
import ./views { Source, View }

// Tuned. A group of mirrored diagonals has about this many values, which is 128 KB of the cache.
const grouped_values = 1 << 14

// Overwrites y with the matrix times x.
pub inline fn set_product(values: [F64], layout: Layout, shape: Shape, x: [F64], edit y: [F64]) {
  proved require layout.size(shape) == values.size
  proved require x.size == shape.columns and y.size == shape.rows
  claim never panics

  if small.suits(layout, shape) { return small.set_product(values, layout, shape, x, edit y) }
  set_in_parts(Source.of(values, layout, shape), x, edit y)
}

fn set_in_parts(source: Source, x: [F64], edit y: [F64]) {
  proved require source.is_valid(Shape { rows: y.size, columns: x.size })
  claim never panics

  shape: ProofOnly<Shape> = proof_only(Shape { rows: y.size, columns: x.size })
  parts = sharing.parts_of(source.stored.region)
  if parts == 1 { return set_part(source, shape, x, edit y, 0) }
  if sheet_for_panels(source) is some(sheet) { return panels.set_product(sheet, x, edit y) }

  size = y.size.ceil_div(parts).round_up(lanes)
  y.parallel_chunks(size, (top, edit part) => set_part(source, shape, x, edit part, top))
}

// Returns the whole matrix as a sheet, if its parts should own some lines and not some rows. A part
// that owned rows would read short pieces of the long lines that cross them, which are slow to
// fetch, and another part would read a folded line's pieces again.
inline fn sheet_for_panels(source: Source) -> Sheet? {
  proved require source.stored.is_readable()

  // Few of a narrow band's lines cross from one part's rows to another's.
  Region { rows, diagonals, .. } = source.stored.region
  if diagonals.size() <= rows.size() / sharing.most_parts { return none }

  // Mirrored diagonals can't be folded, so no one sheet has all of their entries.
  if source.is_mirrored and not is_folded(source) { return none }
  sheet = if is_folded(source) { folded(source.stored) } else { Sheet.of(source.stored) }

  // Lines that are plain rows cross no others.
  if not sheet.role.is_spread { return none }
  if sheet.outline.lines.size() < panels.fewest_lines { return none }
  sheet
}

fn is_folded(source: Source) -> Bool {
  source.is_mirrored and source.stored.lines.order is not :by_diagonals
}

fn folded(half: View) -> Sheet {
  proved require half.is_readable()

  Sheet { ..Sheet.of(half), role: :folded }
}

// Overwrites y with the products of the rows from `top`.
fn set_part(source: Source, shape: ProofOnly<Shape>, x: [F64], edit y: [F64], top: Int) {
  proved require source.is_valid(shape) and x.size == shape.columns
  proved require 0 <= top and top + y.size <= shape.rows <= max_items
  claim never panics

  middle = bands.middle_of(source, Span { start: top, end: top + y.size })
  if middle.is_empty() { return set_other_rows(source, shape, x, edit y, top) }
  set_other_rows(source, shape, x, edit y[..middle.start - top], top)
  bands.set_middle(source, x, edit y[middle.start - top..middle.end - top], middle.start)
  set_other_rows(source, shape, x, edit y[middle.end - top..], middle.end)
}

// The same, for rows that aren't the middle of a narrow band.
fn set_other_rows(source: Source, shape: ProofOnly<Shape>, x: [F64], edit y: [F64], top: Int) {
  proved require source.is_valid(shape) and x.size == shape.columns
  proved require 0 <= top and top + y.size <= shape.rows <= max_items
  claim never panics

  if y.is_empty() { return }
  y.fill(0.0)
  if bands.has_short_lines(source.stored) { return bands.add_ends(source, shape, x, edit y, top) }

  rows = Span { start: top, end: top + y.size }
  stored = source.stored.on_rows(rows)
  if not source.is_mirrored { return add_view(stored, x, edit y, top) }

  mirror = source.mirror().on_rows(rows)
  if is_folded(source) {
    // An entry whose row and column are both among these rows is read once for both.
    strips.add_product(folded(stored.on_columns(rows)), x, edit y)
    for columns in [Span { start: 0, end: top }, Span { start: rows.end, end: x.size }] {
      if columns.is_empty() { continue }
      add_view(stored.on_columns(columns), x, edit y, top)
      add_view(mirror.on_columns(columns), x, edit y, top)
    }
  } else {
    // A group of diagonals is still in the cache when it's read again as their mirrors.
    all = source.stored.region.diagonals
    group = max(grouped_values / y.size, 1).round_up(lanes)
    for k in 0..all.size().ceil_div(group) {
      diagonals = Span { start: k * group, end: (k + 1) * group }.shifted(all.start)
      add_view(stored.on_diagonals(diagonals), x, edit y, top)
      add_view(mirror.on_diagonals(diagonals.negated()), x, edit y, top)
    }
  }
}

// Adds the view times x to y, whose first item is for the row `top`.
fn add_view(view: View, x: [F64], edit y: [F64], top: Int) {
  proved require view.is_readable() and view.region.columns.end <= x.size
  proved require 0 <= top <= view.region.rows.start
    and view.region.rows.end <= top + y.size <= max_items
  claim never panics

  rows = view.region.rows
  if rows.is_empty() { return }
  strips.add_product(Sheet.of(view), x, edit y[rows.start - top..rows.end - top])
}
