// Searches for an entry that differs from its mirror.
import parallel
import ../floats { differ, reads_the_same, value_at }
import ../layouts
import ./pairing { Piece }
import ./regions { Cell, Region, Span, earlier, is_found_by }
import ./scanning
import ./sharing
import ./vectors { TileStarts, Vector, lanes, load, load_transposed }
import ./views { View }

// Returns the first such entry in the window, reading by rows. What the view leaves out is zero.
pub fn first_unequal(view: View, window: Region) -> Cell? {
  spec diagonals = view.region.diagonals

  proved require view.is_readable() and window.is_moderate()
  proved require view.region.rows == view.region.columns and not window.diagonals.has(0)
  proved require view.lines.starts.growth == 0 or diagonals.start >= 0 or diagonals.end <= 1
  claim never panics
  claim if result is some((i, j)) { window.has(i, j) and differs_from_its_mirror(view, i, j) }
  claim every i: Int, j: Int {
    if window.has(i, j) and differs_from_its_mirror(view, i, j) { is_found_by(result, i, j) }
  }

  stored = view.region.diagonals
  in_both = stored.within(stored.negated())
  if in_both == stored { return first_unequal_pair(view.within(window)) }
  unpaired = earlier(
    scanning.first_nonzero_outside(view.within(window), in_both),
    scanning.first_nonzero_outside(view.transposed().within(window), in_both),
  )

  earlier(unpaired, first_unequal_pair(view.within(window).on_diagonals(in_both).down_to(unpaired)))
}

pub spec fn differs_from_its_mirror(view: View, i: Int, j: Int) -> Bool {
  not reads_the_same(view.entry(i, j), view.entry(j, i))
}

// Whether the view's values include the mirror of each entry in its region.
spec fn has_mirrors(view: View) -> Bool {
  view.is_readable() and every i: Int, j: Int {
    if view.region.has(i, j) { view.is_in_range(j, i) }
  }
}

// A packed triangle has no entry beside its mirror, except on the main diagonal.
spec fn is_unpacked(view: View) -> Bool {
  view.lines.starts.growth == 0 or every i: Int, j: Int { not view.region.has(i, j) }
}

// Tuned. Up to this many rows and columns, setting up tiles takes longer than comparing singly.
const few = 32

fn first_unequal_pair(view: View) -> Cell? {
  proved require has_mirrors(view) and is_unpacked(view)
  claim never panics
  claim if result is some((i, j)) { is_unequal(view, i, j) }
  claim every i: Int, j: Int {
    if is_unequal(view, i, j) { is_found_by(result, i, j) }
  }

  rows = view.region.rows
  if rows.is_empty() { return none }
  prove view.region.has(
    rows.start,
    max(view.region.columns.start, rows.start + view.region.diagonals.start),
  )
  if rows.size() <= few and view.region.columns.size() <= few { return search_singly(view) }

  // In a matrix that's nothing like symmetric, the first row has one.
  if search_singly(view.on_row(rows.start)) is some(cell) { return cell }
  search_singly(view.on_row(try first_unequal_row(view)))
}

// Whether the answer is the first of these rows that has an unequal entry, or none if none does.
spec fn is_first_unequal_row(found: Int?, view: View, rows: Span) -> Bool {
  row = found else return has_no_unequal_in(view, rows.start, rows.end)
  rows.has(row)
    and has_no_unequal_in(view, rows.start, row)
    and not has_no_unequal_in(view, row, row + 1)
}

fn first_unequal_row(view: View) -> Int? {
  proved require has_mirrors(view)
  claim never panics
  claim is_first_unequal_row(result, view, view.region.rows)

  parts = sharing.parts_of(view.region)
  if parts == 1 {
    return if equals_its_transpose(view) { none } else { search_by_halves(view, view.region.rows) }
  }

  cuts = sharing.cut(view.region.along(:by_rows), parts)
  var is_equal = [false; sharing.most_parts]
  parallel.each_index(parts, k => {
    invariant every n in 0..parts {
      if is_equal[n] { has_no_unequal_in(view, cuts[n], cuts[n + 1]) }
    }

    // Failing spares the later parts.
    if not are_equal(view, sharing.part_of(cuts, k)) { fail Unequal {} }
    is_equal[k] = true
  }) catch _ {}

  for k in 0..parts {
    invariant has_no_unequal_in(view, cuts[0], cuts[k])

    if is_equal[k] { continue }
    if search_by_halves(view, sharing.part_of(cuts, k)) is some(row) { return row }
  }

  none
}

// All of its comparisons together take about as long as one of all the rows.
fn search_by_halves(view: View, rows: Span) -> Int? {
  proved require has_mirrors(view) and rows.is_moderate()
  claim never panics
  claim is_first_unequal_row(result, view, rows)

  var rest = rows
  while not rest.is_empty() {
    invariant rest.is_inside(rows)
      and rest.is_moderate()
      and has_no_unequal_in(view, rows.start, rest.start)

    // Later rows are only dropped once an earlier one is known to have an unequal entry.
    invariant rest.end == rows.end or not has_no_unequal_in(view, rest.start, rest.end)

    half = Span { start: rest.start, end: rest.start + rest.size().ceil_div(2) }
    if are_equal(view, half) {
      rest.start = half.end
    } else if half.size() == 1 {
      return half.start
    } else {
      rest.end = half.end
    }
  }

  none
}

fn are_equal(view: View, rows: Span) -> Bool {
  proved require has_mirrors(view) and rows.is_moderate()
  claim never panics
  claim result == has_no_unequal_in(view, rows.start, rows.end)

  equals_its_transpose(view.on_rows(rows))
}

spec fn has_no_unequal_in(view: View, top: Int, bottom: Int) -> Bool {
  every i: Int, j: Int {
    if top <= i < bottom { not is_unequal(view, i, j) }
  }
}

fn search_singly(view: View) -> Cell? {
  proved require has_mirrors(view) and view.lines.starts.growth == 0
  claim never panics
  claim if result is some((i, j)) { is_unequal(view, i, j) }
  claim every i: Int, j: Int {
    if is_unequal(view, i, j) { is_found_by(result, i, j) }
  }

  // A layout that stores both halves isn't packed, so these distances are the same everywhere.
  origin = view.lines.position(0, 0)
  (down, across) = (view.lines.position(1, 0) - origin, view.lines.position(0, 1) - origin)
  transposed = view.lines.transposed()
  outline = view.region.along(:by_rows)
  for row in outline.lines.start..outline.lines.end {
    columns = outline.places_on(row)
    var a = view.position(row, columns.start)
    var b = view.region.position_in(transposed, row, columns.start)
    for column in columns.start..columns.end {
      invariant a == view.lines.at(row, column) and b == view.lines.at(column, row)

      prove view.region.has(row, column)
      proof layouts.unpacked_steps_are_even(view.lines, row, column)
      proof layouts.unpacked_steps_are_even(view.lines, column, row)
      (entry, mirror) = (view.values[a], view.values[b])
      if entry != mirror and differ(entry, mirror) { return (row, column) }
      a += across
      b += down
    }
  }

  none
}

type Unequal {}

// The job of comparing each entry with its mirror.
data Comparison { values: [F64], is_symmetric: ProofOnly<Bool> }

Comparison is pairing.Job {
  Failure = Unequal

  spec fn suits(self, _target: [F64]) -> Bool { true }

  spec fn allows(self, a: Int, b: Int) -> Bool {
    0 <= a < @values.size and 0 <= b < @values.size and (not @is_symmetric or @is_same(a, b))
  }

  spec fn is_done(self, _target: [F64], a: Int, b: Int) -> Bool { @is_same(a, b) }
  spec fn advances(self, _before: [F64], _after: [F64]) -> Bool { true }
  spec fn may_fail(self) -> Bool { not @is_symmetric }

  inline fn visit(self, piece: Piece, edit _target: [F64]) fails Unequal {
    is_unequal = match piece {
      :entry(a, b) => {
        vectors.prefetch_ahead(@values, a)
        differ(@values[a], @values[b])
      }
      :run(a, b, size) => runs_differ(@values[a..a + size], @values[b..b + size])
      :tile(a, b) => tiles_differ(@values, a, b)
    }

    if is_unequal { fail Unequal {} }
  }
}

spec fn Comparison.is_same(self, a: Int, b: Int) -> Bool {
  reads_the_same(value_at(@values, a), value_at(@values, b))
}

spec fn is_unequal(view: View, i: Int, j: Int) -> Bool {
  view.region.has(i, j) and not reads_the_same(view.value(i, j), view.value(j, i))
}

spec fn has_no_unequal(view: View) -> Bool {
  every i: Int, j: Int { not is_unequal(view, i, j) }
}

simd fn equals_its_transpose(view: View) -> Bool {
  proved require has_mirrors(view)
  claim never panics
  claim result == has_no_unequal(view)

  job = Comparison { values: view.values, is_symmetric: proof_only(has_no_unequal(view)) }
  var no_target = List<F64>()
  pairing.walk(view.region, view.lines, view.lines.transposed(), job, edit no_target) catch _ {
    return false
  }

  true
}

inline fn runs_differ(a: [F64], b: [F64]) -> Bool {
  proved require a.size == b.size
  claim never panics
  claim result == not every k in 0..a.size { reads_the_same(a[k], b[k]) }

  whole = a.size - a.size % lanes
  for at in 0..whole by lanes {
    if unequal_lanes(load(a, at), load(b, at)) != 0 { return true }
  }

  for at in whole..a.size {
    if differ(a[at], b[at]) { return true }
  }

  false
}

inline fn tiles_differ(values: [F64], a: TileStarts, b: TileStarts) -> Bool {
  proved require every k in 0..lanes {
    0 <= a[k] <= values.size - lanes and 0 <= b[k] <= values.size - lanes
  }

  claim never panics
  claim result == not every k in 0..lanes, r in 0..lanes {
    reads_the_same(value_at(values, a[k] + r), value_at(values, b[r] + k))
  }

  vectors.prefetch_across(values, a)
  vectors.prefetch_along(values, b)
  tile = load_transposed(values, a)
  var found: u32 = 0
  for row in 0..lanes { found |= unequal_lanes(tile[row], load(values, b[row])) }
  found != 0
}

inline fn unequal_lanes(a: Vector, b: Vector) -> u32 {
  claim (result == 0) == every k in 0..lanes { reads_the_same(a[k], b[k]) }

  var found: u32 = 0
  for k in 0..lanes {
    found |= if differ(a[k], b[k]) { u32(1) << k } else { 0 }
  }

  found
}
