// Searches for nonzero entries, in one pass over the values.
import parallel
import ../layouts { line_of }
import ./regions { Cell, Outline, Span, earlier, is_found_by }
import ./sharing
import ./vectors { lanes }
import ./views { View }

// Returns the diagonals from the lowest with a nonzero entry to the highest, and the main one.
pub fn nonzero_diagonals(view: View) -> Span {
  proved require view.region.is_band()
  proved require view.is_readable()
  claim never panics
  claim is_tight(result, view) and covers(result, view)

  if view.lines.order is :by_columns { return search_inward(view.transposed()).negated() }
  search_inward(view)
}

// Each end of the span is the main diagonal, or one beyond it that has a nonzero entry.
pub spec fn is_tight(diagonals: Span, view: View) -> Bool {
  diagonals.has(0)
    and (diagonals.start == 0 or view.has_nonzero_on(diagonals.start))
    and (diagonals.end == 1 or view.has_nonzero_on(diagonals.end - 1))
}

pub spec fn covers(diagonals: Span, view: View) -> Bool {
  every i: Int, j: Int {
    if view.is_nonzero(i, j) { diagonals.has(j - i) }
  }
}

fn search_inward(view: View) -> Span {
  proved require view.region.is_band() and view.lines.order is not :by_columns
  proved require view.is_readable()
  claim never panics
  claim is_tight(result, view) and covers(result, view)

  var known = Span { start: 0, end: 1 }
  all = view.region.diagonals
  if all.is_empty() { return known }

  // A dense matrix, or a band that fills its layout, is known from two entries.
  if starts_with_nonzero(view, all.start) { known.start = all.start }
  if starts_with_nonzero(view, all.end - 1) { known.end = all.end }
  if known == all { return known }

  rest = view.on_diagonals(Span {
    start: if known.start == all.start { known.end } else { all.start },
    end: if known.end == all.end { known.start } else { all.end },
  })

  parts = sharing.parts_of(rest.region)
  if parts == 1 { return widened(known, rest) }
  cuts = sharing.cut(rest.region.along(:by_rows), parts)
  var found = [known; sharing.most_parts]
  parallel.each_index(parts, k => {
    invariant every n in 0..sharing.most_parts { is_widening(found[n], known, rest) }
    invariant every i: Int, j: Int {
      if rest.is_nonzero(i, j) and i < cuts[k] {
        any n in 0..k { found[n].has(j - i) }
      }
    }

    found[k] = widened(known, rest.on_rows(sharing.part_of(cuts, k)))
  })

  spec corners = known
  for k, span in found {
    invariant is_widening(known, corners, rest)
    invariant every n in 0..k { found[n].is_inside(known) }

    known = Span { start: min(known.start, span.start), end: max(known.end, span.end) }
  }

  known
}

fn starts_with_nonzero(view: View, diagonal: Int) -> Bool {
  proved require view.region.is_band() and view.region.diagonals.has(diagonal)
  proved require view.is_readable()
  claim never panics
  claim if result { view.has_nonzero_on(diagonal) }

  row = max(-diagonal, 0)
  view.values[view.position(row, row + diagonal)] != 0.0
}

// Each end has stayed where it was, or has moved out to a nonzero entry.
spec fn is_widening(span: Span, known: Span, view: View) -> Bool {
  known.is_inside(span)
    and (span.start == known.start or view.has_nonzero_on(span.start))
    and (span.end == known.end or view.has_nonzero_on(span.end - 1))
}

// Widens a span of diagonals to take in the view's nonzero entries, and reads nothing inside it.
simd fn widened(known: Span, view: View) -> Span {
  proved require view.lines.order is not :by_columns
  proved require view.is_readable() and known.is_moderate()
  claim never panics
  claim is_widening(result, known, view) and covers(result, view)

  var found = known
  all = view.region.diagonals
  outline = view.region.along(view.lines.order)
  if view.lines.order is :by_diagonals {
    for line in all.start..min(known.start, all.end) {
      invariant every i: Int, j: Int {
        if view.is_nonzero(i, j) { j - i >= line }
      }

      if not has_nonzero_on(view, outline, line) { continue }
      found.start = line
      break
    }

    for line in reverse max(known.end, all.start)..all.end {
      if not has_nonzero_on(view, outline, line) { continue }
      found.end = line + 1
      break
    }

    return found
  }

  for row in outline.lines.start..outline.lines.end {
    invariant is_widening(found, known, view)
    invariant every i: Int, j: Int {
      if view.is_nonzero(i, j) and i < row { found.has(j - i) }
    }

    columns = outline.places_on(row)
    left = Span { ..columns, end: min(columns.end, row + found.start) }
    right = Span { ..columns, start: max(columns.start, row + found.end) }
    if find_nonzero(view.run(row, left)) is some(k) {
      prove view.is_nonzero(row, left.start + k)
      found.start = left.start + k - row
    }

    if find_last_nonzero(view.run(row, right)) is some(k) {
      prove view.is_nonzero(row, right.start + k)
      found.end = right.start + k - row + 1
    }

    if found.start <= all.start and all.end <= found.end { break }
  }

  found
}

inline fn has_nonzero_on(view: View, outline: Outline, diagonal: Int) -> Bool {
  proved require view.lines.order is :by_diagonals and outline == view.region.along(:by_diagonals)
  proved require view.region.diagonals.has(diagonal)
  proved require view.is_readable()
  claim never panics
  claim result == view.has_nonzero_on(diagonal)

  columns = outline.places_on(diagonal)
  k = find_nonzero(view.run(diagonal, columns)) else return false
  prove view.is_nonzero(columns.start + k - diagonal, columns.start + k)
  true
}

// Returns the first nonzero entry, reading by rows, that isn't on one of the diagonals.
pub fn first_nonzero_outside(view: View, diagonals: Span) -> Cell? {
  proved require view.is_readable() and diagonals.is_moderate()
  claim never panics
  claim if result is some((i, j)) { view.is_nonzero(i, j) and not diagonals.has(j - i) }
  claim every i: Int, j: Int {
    if view.is_nonzero(i, j) and not diagonals.has(j - i) { is_found_by(result, i, j) }
  }

  all = view.region.diagonals
  var first: Cell? = none
  if all.start < diagonals.start {
    first = first_nonzero(view.on_diagonals(Span { ..all, end: diagonals.start }))
  }

  if all.end <= diagonals.end { return first }
  above = view.on_diagonals(Span { ..all, start: diagonals.end })
  earlier(first, first_nonzero(above.down_to(first)))
}

fn first_nonzero(view: View) -> Cell? {
  proved require view.is_readable()
  claim never panics
  claim if result is some((i, j)) { view.is_nonzero(i, j) }
  claim every i: Int, j: Int {
    if view.is_nonzero(i, j) { is_found_by(result, i, j) }
  }

  parts = sharing.parts_of(view.region)
  if parts == 1 { return search_lines(view) }

  // Most refusals are settled by the first row.
  if search_lines(view.on_row(view.region.rows.start)) is some(cell) { return cell }

  cuts = sharing.cut(view.region.along(view.lines.order), parts)
  var found: [Cell?; sharing.most_parts] = [none; sharing.most_parts], first: Cell? = none
  parallel.each_index(parts, k => {
    invariant every n in 0..sharing.most_parts {
      if found[n] is some((i, j)) { view.is_nonzero(i, j) }
    }

    invariant every i: Int, j: Int {
      if view.is_nonzero(i, j) and line_of(view.lines.order, i, j) < cuts[k] {
        any n in 0..k { is_found_by(found[n], i, j) }
      }
    }

    part = view.region.on_lines(view.lines.order, sharing.part_of(cuts, k))
    found[k] = search_lines(View { ..view, region: part })
  })

  for k, cell in found {
    invariant if first is some((i, j)) { view.is_nonzero(i, j) }
    invariant every n in 0..k {
      if found[n] is some((i, j)) { is_found_by(first, i, j) }
    }

    first = earlier(first, cell)
  }

  first
}

// Once it has found an entry, it searches the later lines only in the rows above that one.
simd fn search_lines(view: View) -> Cell? {
  proved require view.is_readable()
  claim never panics
  claim if result is some((i, j)) { view.is_nonzero(i, j) }
  claim every i: Int, j: Int {
    if view.is_nonzero(i, j) { is_found_by(result, i, j) }
  }

  var outline = view.region.along(view.lines.order), first: Cell? = none
  spec var unsearched = view.region
  lines = outline.lines
  for line in lines.start..lines.end {
    invariant if first is some((i, j)) {
      view.is_nonzero(i, j) and line_of(view.lines.order, i, j) < line
    }

    invariant every i: Int, j: Int {
      if view.is_nonzero(i, j) and line_of(view.lines.order, i, j) < line {
        is_found_by(first, i, j)
      }
    }

    invariant outline == unsearched.along(view.lines.order) and unsearched.is_inside(view.region)
    invariant unsearched.is_sound()
    invariant if first is some((row, _)) { unsearched.rows.end <= row }
    invariant every i: Int, j: Int {
      if view.region.has(i, j) and (first is none or (first is some((row, _)) and i < row)) {
        unsearched.has(i, j)
      }
    }

    if outline.lines.is_empty() or line >= outline.lines.end { break }
    places = outline.places_on(line)
    if find_nonzero(view.run(line, places)) is some(k) {
      (row, column) = regions.cell_at(view.lines.order, line, places.start + k)
      first = (row, column)
      above = view.region.on_rows(Span { ..view.region.rows, end: row })
      outline = above.along(view.lines.order)
      spec unsearched = above
    }
  }

  first
}

// Tuned. A long run is tested this many values at a time, with one branch for them all.
const block = 4 * lanes

inline fn find_nonzero(run: [F64]) -> Int? {
  claim never panics
  claim if result is some(k) { 0 <= k < run.size and run[k] != 0.0 }
  claim every k in 0..(result else run.size) { run[k] == 0.0 }

  var at: Size = 0
  while at + block <= run.size and not has_nonzero<block>(run, at) { at += block }
  while at + lanes <= run.size and not has_nonzero<lanes>(run, at) { at += lanes }
  if lanes <= run.size < at + lanes and not has_nonzero<lanes>(run, run.size - lanes) {
    return none
  }

  at + try run[at..].find_where(value => value != 0.0)
}

inline fn find_last_nonzero(run: [F64]) -> Int? {
  claim never panics
  claim if result is some(k) { 0 <= k < run.size and run[k] != 0.0 }
  claim every k in (result else -1) + 1..run.size { run[k] == 0.0 }

  // Most runs have none, and memory is quickest to read forward.
  _ = try find_nonzero(run)
  var end = run.size
  while end >= lanes and not has_nonzero<lanes>(run, end - lanes) { end -= lanes }
  run[..end].find_last_where(value => value != 0.0)
}

inline fn has_nonzero<size>(run: [F64], at: Size) -> Bool {
  require at + size <= run.size
  claim result or every k in at..at + size { run[k] == 0.0 }

  var found: u32 = 0
  for k in 0..size {
    found |= if run[at + k] != 0.0 { u32(1) << k } else { 0 }
  }

  found != 0
}
