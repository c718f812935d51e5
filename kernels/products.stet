// Multiplies by a vector, with the kernel and the division among threads that suit the layout.
import ../layouts { Shape }
import ./bands
import ./panels
import ./regions { Span }
import ./sharing
import ./strips { Sheet }
import ./vectors { lanes }
import ./views { Source, View }

// Overwrites y with the source times x.
pub fn set_product(source: Source, x: [F64], edit y: [F64]) {
  proved require source.is_valid(Shape { rows: y.size, columns: x.size })
  claim never panics

  view = source.stored
  shape: ProofOnly<Shape> = proof_only(Shape { rows: y.size, columns: x.size })
  parts = sharing.parts_of(view.region)
  if parts == 1 { return set_part(source, shape, x, edit y, 0) }

  // Each part could own some rows. But it would then read short pieces of the long lines that cross
  // those rows, which are slow to fetch, and another part would read a folded line's pieces again.
  sheet = if is_folded(source) { folded(view) } else { Sheet.of(view) }
  is_whole_matrix = is_folded(source) or not source.is_mirrored
  is_wide = view.region.diagonals.size() > view.region.rows.size() / sharing.most_parts
    and sheet.outline.lines.size() >= panels.fewest_lines
  if is_wide and is_whole_matrix and sheet.role.is_spread {
    return panels.set_product(sheet, x, edit y)
  }

  size = y.size.ceil_div(parts).round_up(lanes)
  y.parallel_chunks(size, (top, edit part) => set_part(source, shape, x, edit part, top))
}

fn is_folded(source: Source) -> Bool {
  source.is_mirrored and source.stored.lines.order is not :by_diagonals
}

fn folded(half: View) -> Sheet {
  proved require half.is_readable()

  Sheet { ..Sheet.of(half), role: :folded }
}

// Overwrites y with the products of the rows from `top`.
fn set_part(source: Source, shape: ProofOnly<Shape>, x: [F64], edit y: [F64], top: Int) {
  proved require source.is_valid(shape) and x.size == shape.columns
  proved require 0 <= top and top + y.size <= shape.rows <= 1 << 48
  claim never panics

  middle = bands.middle_of(source, Span { start: top, end: top + y.size })
  if middle.is_empty() { return set_other_rows(source, shape, x, edit y, top) }
  set_other_rows(source, shape, x, edit y[..middle.start - top], top)
  bands.set_middle(source, x, edit y[middle.start - top..middle.end - top], middle.start)
  set_other_rows(source, shape, x, edit y[middle.end - top..], middle.end)
}

// The same, for rows that aren't the middle of a narrow band.
fn set_other_rows(source: Source, shape: ProofOnly<Shape>, x: [F64], edit y: [F64], top: Int) {
  proved require source.is_valid(shape) and x.size == shape.columns
  proved require 0 <= top and top + y.size <= shape.rows <= 1 << 48
  claim never panics

  if y.is_empty() { return }
  y.fill(0.0)
  if bands.has_short_lines(source.stored) { return bands.add_ends(source, shape, x, edit y, top) }

  rows = Span { start: top, end: top + y.size }
  stored = source.stored.on_rows(rows)
  if not source.is_mirrored { return add_view(stored, x, edit y, top) }

  mirror = source.mirror().on_rows(rows)
  if is_folded(source) {
    // An entry whose row and column are both among these rows is read once for both.
    strips.add_product(folded(stored.on_columns(rows)), x, edit y)
    for columns in [Span { start: 0, end: top }, Span { start: rows.end, end: x.size }] {
      if columns.is_empty() { continue }
      add_view(stored.on_columns(columns), x, edit y, top)
      add_view(mirror.on_columns(columns), x, edit y, top)
    }
  } else {
    // A group of diagonals is still in the cache when it's read again as their mirrors.
    all = source.stored.region.diagonals
    group = max(grouped_values / y.size, 1).round_up(lanes)
    for k in 0..all.size().ceil_div(group) {
      diagonals = Span { start: k * group, end: (k + 1) * group }.shifted(all.start)
      add_view(stored.on_diagonals(diagonals), x, edit y, top)
      add_view(mirror.on_diagonals(diagonals.negated()), x, edit y, top)
    }
  }
}

const grouped_values = 1 << 14

// Adds the view times x to y, whose first item is for the row `top`.
fn add_view(view: View, x: [F64], edit y: [F64], top: Int) {
  proved require view.is_readable() and view.region.columns.end <= x.size
  proved require 0 <= top <= view.region.rows.start
    and view.region.rows.end <= top + y.size <= 1 << 48
  claim never panics

  rows = view.region.rows
  if rows.is_empty() { return }
  strips.add_product(Sheet.of(view), x, edit y[rows.start - top..rows.end - top])
}
