// Multiplies by a vector, in one pass over the stored entries.
import ./regions { Outline, Span }
import ./vectors { Vector, lanes, load, store }
import ./views { Source, View }

// A band with fewer diagonals than this has lines that are too short for vectors.
const narrow = 12

// The rows that are taken at a time when going down diagonals. In a layout by diagonals, only x and
// y have to stay in the cache. In any other, each diagonal comes back to the same cache lines.
const long_block = 2048
const short_block = 128

// The rows or columns that are taken together, and share their loads of x and y.
const strip = 4

// Adds the source times x to y.
pub fn add_product(source: Source, x: [F64], edit y: [F64]) {
  view = source.stored
  has_long_lines = view.lines.order is not :by_diagonals and view.region.diagonals.size() >= narrow
  if not has_long_lines and view.lines.diagonal_step() is some(step) {
    add_diagonals(source, step, x, edit y)
  } else if source.is_mirrored {
    add_mirrored_lines(view, x, edit y)
  } else if view.lines.order is :by_rows {
    add_rows(view, x, edit y)
  } else {
    add_columns(view, x, edit y)
  }
}

simd fn add_diagonals(source: Source, step: Size, x: [F64], edit y: [F64]) {
  view = source.stored
  block = if step == 1 { long_block } else { short_block }
  for top in view.region.rows.start..view.region.rows.end by block {
    part = view.region.on_rows(Span { start: top, end: top + block })
    for diagonal in part.diagonals.start..part.diagonals.end {
      rows = part.rows.within(part.columns.shifted(-diagonal))
      columns = rows.shifted(diagonal)
      entries = view.values[view.lines.position(rows.start, columns.start)..]
      add_diagonal(entries, step, x[columns.start..columns.end], edit y[rows.start..rows.end])
      if source.is_mirrored and diagonal != 0 {
        add_diagonal(entries, step, x[rows.start..rows.end], edit y[columns.start..columns.end])
      }
    }
  }
}

inline fn add_diagonal(entries: [F64], step: Size, x: [F64], edit y: [F64]) {
  require x.size == y.size

  if step == 1 {
    run = entries[..y.size]
    for k in 0..y.size { y[k] += run[k] * x[k] }
  } else {
    for k in 0..y.size {
      vectors.prefetch_ahead(entries, k * step)
      y[k] += entries[k * step] * x[k]
    }
  }
}

// What a line stands for. As a row, it adds its dot product with x to one item of y. As a column,
// it's scaled by one item of x and added to y. A line of a mirrored layout is both.
table Role | is_row: Bool | is_column: Bool {
  row      | true         | false
  column   | false        | true
  both     | true         | true
}

// Each of these gets its own copy of the loops, with no test of the role in them.
simd fn add_rows(view: View, x: [F64], edit y: [F64]) { add_lines(view, :row, x, edit y) }
simd fn add_columns(view: View, x: [F64], edit y: [F64]) { add_lines(view, :column, x, edit y) }

simd fn add_mirrored_lines(view: View, x: [F64], edit y: [F64]) {
  add_lines(view, :both, x, edit y)
}

inline fn add_lines(view: View, role: Role, x: [F64], edit y: [F64]) {
  stored = view.region.along(view.lines.order)

  // The main diagonal has no mirror, so add_strip counts it separately.
  outline = if role is :both {
    Outline { ..stored, slant: stored.slant.without_zero() }
  } else {
    stored
  }

  rest = outline.lines.end - outline.lines.size() % strip
  for top in outline.lines.start..rest by strip {
    add_strip<strip>(view, outline, top, role, x, edit y)
  }

  for line in rest..outline.lines.end { add_strip<1>(view, outline, line, role, x, edit y) }
}

// Takes the places that all of the lines have by vectors, and the ragged ends one by one.
inline fn add_strip<count>(
  view: View,
  outline: Outline,
  top: Int,
  role: Role,
  x: [F64],
  edit y: [F64],
) {
  var starts = [0; count], scales = [0.0; count]
  for r in 0..count {
    starts[r] = view.lines.starts.of_line(top + r)
    if role.is_column { scales[r] = x[top + r] }
  }

  common = outline.places_on(top).within(outline.places_on(top + count - 1))
  body = Span { start: common.start, end: common.end - common.size() % lanes }
  var dots = [[0.0; lanes]; count]
  for place in body.start..body.end by lanes {
    xs = if role.is_row { load(x, place) } else { [0.0; lanes] }
    var ys = if role.is_column { load(y, place) } else { [0.0; lanes] }
    for r in 0..count {
      vectors.prefetch_ahead(view.values, starts[r] + place)
      entries = load(view.values, starts[r] + place)
      if role.is_row {
        for k in 0..lanes { dots[r][k] += entries[k] * xs[k] }
      }

      if role.is_column {
        for k in 0..lanes { ys[k] += entries[k] * scales[r] }
      }
    }

    if role.is_column { store(edit y, place, ys) }
  }

  for r in 0..count {
    line = top + r
    var dot = total(dots[r])
    for end in outline.places_on(line).outside(body) {
      for place in end.start..end.end {
        entry = view.values[starts[r] + place]
        if role.is_row { dot += entry * x[place] }
        if role.is_column { y[place] += entry * scales[r] }
      }
    }

    if role is :both { dot += view.values[starts[r] + line] * x[line] }
    if role.is_row { y[line] += dot }
  }
}

inline fn total(v: Vector) -> F64 {
  ((v[0] + v[4]) + (v[2] + v[6])) + ((v[1] + v[5]) + (v[3] + v[7]))
}
