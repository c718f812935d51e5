// Multiplies along long lines. A strip is a few lines that are taken together, and share their
// loads of x and y.
import ../bounds { max_items }
import ../layouts { Starts }
import ./regions { Distance, Outline, Span, StripStarts }
import ./vectors { Vector, lanes, load, store }
import ./views { View }

// What a line stands for. A row adds its dot product with x to one item of y. A column is scaled by
// one item of x, or a diagonal by a run of them, and is then spread over y. A line of a mirrored
// layout is folded: it's a row and a column at once.
pub table Role | has_dot: Bool | is_spread: Bool {
  row          | true          | false
  column       | false         | true
  diagonal     | false         | true
  folded       | true          | true
}

// Lines whose entry at a place is at starts.of_line(line) + place. A diagonal's places are rows.
pub data Sheet { values: [F64], starts: Starts, outline: Outline, role: Role }

// Any of the outline's lines can be read at any of its places without leaving `values`, even where
// it stores nothing. So a ragged end is loaded as whole vectors, and the extra lanes are ignored.
pub spec fn Sheet.is_readable(self) -> Bool {
  Outline { lines, places, slant, slope } = @outline
  slope == (if @role is :diagonal { -1 } else { 1 })
    and is_small(lines)
    and is_small(places)
    and is_small(slant)
    and 0 <= places.start < places.end
    and @starts.is_moderate_on(lines.start, lines.end)
    and every line in lines.start..lines.end { @can_read_from(@starts.at(line)) }
}

spec fn Sheet.can_read_from(self, start: Int) -> Bool {
  0 <= start + @outline.places.start and start + @outline.places.end <= @values.size
}

spec fn is_small(span: Span) -> Bool { -max_items <= span.start <= span.end <= max_items }

// Whether x has an item for everything that the sheet multiplies by, and y for all that it adds to.
pub spec fn Sheet.suits(self, x_size: Int, y_size: Int, dots_at: Int) -> Bool {
  Outline { lines, places, slant, .. } = @outline
  (not @role.has_dot or (places.end <= x_size and dots_at + lines.end - lines.start <= y_size))
    and (not @role.is_spread or places.end - places.start <= y_size)
    and (@role is :row | :diagonal or (0 <= lines.start and lines.end <= x_size))
    and (@role is not :diagonal or (0 <= slant.start and slant.end <= x_size))
}

pub fn Sheet.of(view: View) -> Sheet {
  spec rows = view.region.rows

  proved require view.is_readable()
  claim never panics
  claim if rows.start < rows.end <= max_items and view.region.columns.end <= max_items {
    result.is_readable()
  }

  proof every_line_is_readable(view)
  View { values, lines, region } = view
  match lines.order {
    :by_rows => Sheet { values, starts: lines.starts, outline: region.along(:by_rows), role: :row }
    :by_columns => Sheet {
      values,
      starts: lines.starts,
      outline: region.along(:by_columns),
      role: :column,
    }
    :by_diagonals => Sheet {
      values,
      starts: lines.starts.sheared(),
      outline: Outline {
        lines: region.diagonals,
        places: region.rows,
        slant: region.columns,
        slope: -1,
      },
      role: :diagonal,
    }
  }
}

// It's enough to look at each line's first place and its last.
proof fn every_line_is_readable(view: View) {
  spec rows = view.region.rows
  spec columns = view.region.columns
  spec starts = view.lines.starts
  spec size = view.values.size

  require view.is_readable()

  claim every i in rows.start..rows.end {
    if view.lines.order is :by_rows {
      0 <= starts.at(i) + columns.start and starts.at(i) + columns.end <= size
    }
  } by {
    prove view.is_in_range(i, columns.start) and view.is_in_range(i, columns.end - 1)
  }

  claim every j in columns.start..columns.end {
    if view.lines.order is :by_columns {
      0 <= starts.at(j) + rows.start and starts.at(j) + rows.end <= size
    }
  } by {
    prove view.is_in_range(rows.start, j) and view.is_in_range(rows.end - 1, j)
  }

  claim every d in view.region.diagonals.start..view.region.diagonals.end {
    if view.lines.order is :by_diagonals {
      0 <= starts.at(d) + d + rows.start and starts.at(d) + d + rows.end <= size
    }
  } by {
    prove view.is_in_range(rows.start, rows.start + d)
      and view.is_in_range(rows.end - 1, rows.end - 1 + d)
  }
}

// Adds the sheet times x to y. The sums for its places start at y[0], and its lines' dot products
// at y[dots_at].
pub fn add_product(sheet: Sheet, x: [F64], edit y: [F64], dots_at: Size = 0) {
  proved require sheet.outline.lines.end <= sheet.outline.lines.start
    or (sheet.is_readable() and sheet.suits(x.size, y.size, dots_at))
  claim never panics

  if sheet.outline.lines.is_empty() { return }
  if sheet.outline.places.size() < lanes { return add_singly(sheet, x, edit y, dots_at) }

  // Each role gets its own copy of the loops, with no test of the role in them.
  match sheet.role {
    :row => add_rows(sheet, x, edit y, dots_at)
    :column => add_columns(sheet, x, edit y)
    :folded => add_folded(sheet, x, edit y, dots_at)
    :diagonal if x.size < lanes => add_singly(sheet, x, edit y, dots_at)
    :diagonal => add_diagonals(sheet, x, edit y)
  }
}

spec fn takes_strips(sheet: Sheet, role: Role, x_size: Int, y_size: Int, dots_at: Int) -> Bool {
  sheet.role == role
    and sheet.is_readable()
    and sheet.suits(x_size, y_size, dots_at)
    and sheet.outline.places.end - sheet.outline.places.start >= lanes
    and (role is not :diagonal or x_size >= lanes)
}

simd fn add_rows(sheet: Sheet, x: [F64], edit y: [F64], dots_at: Size) {
  proved require takes_strips(sheet, :row, x.size, y.size, dots_at)
  claim never panics

  add_strips(sheet, :row, x, edit y, dots_at)
}

simd fn add_columns(sheet: Sheet, x: [F64], edit y: [F64]) {
  proved require takes_strips(sheet, :column, x.size, y.size, 0)
  claim never panics

  add_strips(sheet, :column, x, edit y, 0)
}

simd fn add_diagonals(sheet: Sheet, x: [F64], edit y: [F64]) {
  proved require takes_strips(sheet, :diagonal, x.size, y.size, 0)
  claim never panics

  add_strips(sheet, :diagonal, x, edit y, 0)
}

simd fn add_folded(sheet: Sheet, x: [F64], edit y: [F64], dots_at: Size) {
  proved require takes_strips(sheet, :folded, x.size, y.size, dots_at)
  claim never panics

  add_strips(sheet, :folded, x, edit y, dots_at)
}

// This is for lines that are too short for a vector.
fn add_singly(sheet: Sheet, x: [F64], edit y: [F64], dots_at: Size) {
  proved require sheet.is_readable() and sheet.suits(x.size, y.size, dots_at)
  claim never panics

  Sheet { values, starts, outline, role } = sheet
  for line in outline.lines.start..outline.lines.end {
    places = outline.places_on(line)
    start = starts.of_line(line)
    var dot = 0.0
    for place in places.start..places.end {
      entry = values[start + place]
      if role.has_dot { dot += entry * x[place] }
      if role is :row or (role is :folded and place == line) { continue }
      y[place - outline.places.start] += entry
        * x[if role is :diagonal { line + place } else { line }]
    }

    if role.has_dot { y[dots_at + line - outline.lines.start] += dot }
  }
}

inline fn add_strips(sheet: Sheet, role: Role, x: [F64], edit y: [F64], dots_at: Size) {
  // These hold for any matrix, and leave fewer sums to guard.
  require sheet.outline.lines.is_within_sizes(), sheet.outline.slant.is_within_sizes()
  require sheet.outline.places.is_within_sizes(), 0 <= sheet.outline.places.start
  proved require takes_strips(sheet, role, x.size, y.size, dots_at)
  claim never panics

  lines = sheet.outline.lines
  rest = lines.end - lines.size() % lanes
  for top in lines.start..rest by lanes {
    prove top + lanes <= lines.end
    var dots = vectors.totals(strip<lanes>(sheet, role, top, x, edit y))
    if role.has_dot {
      vectors.add(edit dots, load(y, dots_at + top - lines.start))
      store(edit y, dots_at + top - lines.start, dots)
    }
  }

  for line in rest..lines.end {
    dot = vectors.total(strip<1>(sheet, role, line, x, edit y)[0])
    if role.has_dot { y[dots_at + line - lines.start] += dot }
  }
}

// Tuned. A matrix with no more values than this is likely to be in the core's own cache. In a
// larger one, each line is prefetched a few vectors ahead.
const cached = 1 << 17
const ahead = 4 * lanes

// Spreads the lines from `top` over y, and returns their dot products, each still in eight lanes.
inline fn strip<count>(
  sheet: Sheet,
  role: Role,
  top: Int,
  x: [F64],
  edit y: [F64],
) -> [Vector; count] {
  proved require takes_strips(sheet, role, x.size, y.size, 0) and count <= lanes
  proved require sheet.outline.lines.start <= top <= sheet.outline.lines.end - count
  claim never panics

  outline = Outline { ..sheet.outline, slope: if role is :diagonal { -1 } else { 1 } }
  lines = Span { start: top, end: top + count }
  reached = outline.places_on_any(lines)
  var common = outline.places_on_all(lines)
  if role is :folded {
    // The main diagonal has no mirror, so it's left to the ragged vectors.
    if outline.slant.start == 0 { common.start = max(common.start, lines.end) }
    if outline.slant.end == 1 { common.end = min(common.end, top) }
  }

  starts = StripStarts.of(sheet.starts, top)
  prove every r in 0..count { sheet.can_read_from(starts.at(r)) }
  var dots = [[0.0; lanes]; count], scales = [[0.0; lanes]; count]
  if role is :column | :folded {
    items = x[top..top + count]
    for r in 0..count { scales[r] = [items[r]; lanes] }
  }

  var place: Size = reached.start
  while place < reached.end {
    invariant outline.places.start <= place

    if place < common.start or place + lanes > common.end {
      add_ragged<count>(sheet, role, starts, scales, top, place, x, edit y, edit dots)
      place += lanes
      continue
    }

    whole = Size(common.end - place) / lanes
    xs = match role {
      :row | :folded => x[place..][..whole * lanes]
      :diagonal => x[place + top..][..whole * lanes + count - 1]
      :column => x
    }

    edit ys = if role.is_spread { y[place - outline.places.start..][..whole * lanes] } else { y }
    for v in 0..whole {
      offset = v * lanes
      factors = if role.has_dot { load(xs, offset) } else { [0.0; lanes] }
      var sums = if role.is_spread { load(ys, offset) } else { [0.0; lanes] }
      if sheet.values.size > cached {
        for r in 0..count {
          sheet.values.prefetch(starts.of_line(r) + place + offset + ahead)
        }
      }

      for r in 0..count {
        entries = load(sheet.values, starts.of_line(r) + place + offset)
        scale = if role is :diagonal { load(xs, offset + r) } else { scales[r] }
        if role.has_dot { vectors.add_products(edit dots[r], entries, factors) }
        if role.is_spread { vectors.add_products(edit sums, entries, scale) }
      }

      if role.is_spread { store(edit ys, offset, sums) }
    }

    place += whole * lanes
  }

  dots
}

// Takes one vector of places, which each line may have only some of. At the last place the vector
// is moved back, and skips those that are already done.
inline fn add_ragged<count>(
  sheet: Sheet,
  role: Role,
  starts: StripStarts,
  scales: [Vector; count],
  top: Distance,
  place: Size,
  x: [F64],
  edit y: [F64],
  edit dots: [Vector; count],
) {
  proved require takes_strips(sheet, role, x.size, y.size, 0) and count <= lanes
  proved require every r in 0..count { sheet.can_read_from(starts.at(r)) }
  proved require sheet.outline.lines.has(top) and sheet.outline.places.has(place)
  claim never panics

  Outline { places, slant, .. } = sheet.outline
  slope = if role is :diagonal { -1 } else { 1 }
  spread = if role is :folded { slant.without_zero() } else { slant }
  left = Size(min(place, places.end - lanes))

  // The first line has the lanes whose numbers are in the slant.
  var numbers = vectors.counting_from(left - slope * top)
  (done, outside) = (place - slope * top, slant.start - lanes)
  for k in 0..lanes {
    numbers[k] = if numbers[k] < done { outside } else { numbers[k] }
  }

  factors = if role.has_dot { load(x, left) } else { [0.0; lanes] }
  var sums = if role.is_spread { load(y, left - places.start) } else { [0.0; lanes] }
  for r in 0..count {
    entries = load(sheet.values, starts.of_line(r) + left)
    scale = if role is :diagonal { load_overhanging(x, left + top + r) } else { scales[r] }
    var moved = [0; lanes]
    for k in 0..lanes { moved[k] = numbers[k] - slope * r }
    if role.has_dot {
      vectors.add_products_within(edit dots[r], entries, factors, moved, slant)
    }

    if role.is_spread {
      vectors.add_products_within(edit sums, entries, scale, moved, spread)
    }
  }

  if role.is_spread { store(edit y, left - places.start, sums) }
}

// Loads a vector that may run off either end of x. The lanes that do get other items of x.
inline fn load_overhanging(x: [F64], at: Int) -> Vector {
  inside = max(min(at, x.size - lanes), 0)
  nearest = load(x, inside)
  turn = (at - inside) & (lanes - 1)
  var rotated = [0.0; lanes]
  for k in 0..lanes { rotated[k] = nearest[(k + turn) & (lanes - 1)] }
  rotated
}
