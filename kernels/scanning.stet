// Searches for nonzero entries, in one pass over the values.
import parallel
import ./regions { Cell, Span, earlier }
import ./sharing
import ./vectors { lanes }
import ./views { View }

// Returns the diagonals from the lowest with a nonzero entry to the highest, and the main one.
pub fn nonzero_diagonals(view: View) -> Span {
  if view.lines.order is :by_columns { return search_inward(view.transposed()).negated() }
  search_inward(view)
}

fn search_inward(view: View) -> Span {
  var known = Span { start: 0, end: 1 }
  all = view.region.diagonals
  if all.is_empty() { return known }

  // A dense matrix, or a band that fills its layout, is known from two entries.
  if starts_with_nonzero(view, all.start) { known.start = all.start }
  if starts_with_nonzero(view, all.end - 1) { known.end = all.end }
  if known == all { return known }

  rest = view.on_diagonals(Span {
    start: if known.start == all.start { known.end } else { all.start },
    end: if known.end == all.end { known.start } else { all.end },
  })

  parts = sharing.parts_of(rest.region)
  if parts == 1 { return widened(known, rest) }
  cuts = sharing.cut(rest.region.along(:by_rows), parts)
  var found = [known; sharing.most_parts]
  parallel.each_index(parts, k => {
    found[k] = widened(known, rest.on_rows(sharing.part_of(cuts, k)))
  })

  for span in found {
    known = Span { start: min(known.start, span.start), end: max(known.end, span.end) }
  }

  known
}

fn starts_with_nonzero(view: View, diagonal: Int) -> Bool {
  row = max(-diagonal, 0)
  view.values[view.lines.position(row, row + diagonal)] != 0.0
}

// Widens a span of diagonals to take in the view's nonzero entries, and reads nothing inside it.
simd fn widened(known: Span, view: View) -> Span {
  var found = known
  all = view.region.diagonals
  outline = view.region.along(view.lines.order)
  if view.lines.order is :by_diagonals {
    for line in all.start..min(known.start, all.end) {
      if find_nonzero(view.run(line, outline.places_on(line))) is none { continue }
      found.start = line
      break
    }

    for line in reverse max(known.end, all.start)..all.end {
      if find_nonzero(view.run(line, outline.places_on(line))) is none { continue }
      found.end = line + 1
      break
    }

    return found
  }

  for row in outline.lines.start..outline.lines.end {
    columns = outline.places_on(row)
    left = Span { ..columns, end: min(columns.end, row + found.start) }
    right = Span { ..columns, start: max(columns.start, row + found.end) }
    if find_nonzero(view.run(row, left)) is some(k) { found.start = left.start + k - row }
    if find_last_nonzero(view.run(row, right)) is some(k) { found.end = right.start + k - row + 1 }
    if found.start <= all.start and all.end <= found.end { break }
  }

  found
}

// Returns the first nonzero entry, reading by rows, that isn't on one of the diagonals.
pub fn first_nonzero_outside(view: View, diagonals: Span) -> Cell? {
  all = view.region.diagonals
  var first: Cell? = none
  if all.start < diagonals.start {
    first = first_nonzero(view.on_diagonals(Span { ..all, end: diagonals.start }))
  }

  if all.end <= diagonals.end { return first }
  above = view.on_diagonals(Span { ..all, start: diagonals.end })
  earlier(first, first_nonzero(above.down_to(first)))
}

fn first_nonzero(view: View) -> Cell? {
  parts = sharing.parts_of(view.region)
  if parts == 1 { return search_lines(view) }

  // Most refusals are settled by the first row.
  if search_lines(view.on_row(view.region.rows.start)) is some(cell) { return cell }

  cuts = sharing.cut(view.region.along(view.lines.order), parts)
  var found: [Cell?; sharing.most_parts] = [none; sharing.most_parts], first: Cell? = none
  parallel.each_index(parts, k => {
    found[k] = search_lines(View {
      ..view,
      region: view.region.on_lines(view.lines.order, sharing.part_of(cuts, k)),
    })
  })

  for cell in found { first = earlier(first, cell) }
  first
}

// Once it has found an entry, it searches the later lines only in the rows above that one.
simd fn search_lines(view: View) -> Cell? {
  var outline = view.region.along(view.lines.order), first: Cell? = none
  lines = outline.lines
  for line in lines.start..lines.end {
    if outline.lines.is_empty() or line >= outline.lines.end { break }
    places = outline.places_on(line)
    if find_nonzero(view.run(line, places)) is some(k) {
      place = places.start + k
      (row, column) = match view.lines.order {
        :by_rows => (line, place)
        :by_columns => (place, line)
        :by_diagonals => (place - line, place)
      }

      first = (row, column)
      outline = view.region.on_rows(Span { start: 0, end: row }).along(view.lines.order)
    }
  }

  first
}

const block = 4 * lanes

inline fn find_nonzero(run: [F64]) -> Int? {
  var at: Size = 0
  while at + block <= run.size and not has_nonzero<block>(run, at) { at += block }
  while at + lanes <= run.size and not has_nonzero<lanes>(run, at) { at += lanes }
  if lanes <= run.size < at + lanes and not has_nonzero<lanes>(run, run.size - lanes) {
    return none
  }

  at + try run[at..].find_where(value => value != 0.0)
}

inline fn find_last_nonzero(run: [F64]) -> Int? {
  // Most runs have none, and memory is quickest to read forward.
  _ = try find_nonzero(run)
  var end = run.size
  while end >= lanes and not has_nonzero<lanes>(run, end - lanes) { end -= lanes }
  run[..end].find_last_where(value => value != 0.0)
}

inline fn has_nonzero<size>(run: [F64], at: Size) -> Bool {
  require at + size <= run.size

  var found: u32 = 0
  for k in 0..size {
    found |= if run[at + k] != 0.0 { u32(1) << k } else { 0 }
  }

  found != 0
}
