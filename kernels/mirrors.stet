// Searches for an entry that differs from its mirror.
import parallel
import ./pairing { Piece }
import ./regions { Cell, Region, Span, earlier }
import ./scanning
import ./sharing
import ./vectors { TileStarts, Vector, lanes, load, load_transposed }
import ./views { View, reads_the_same, value_at }

// Returns the first such entry in the window, reading by rows. What the view leaves out is zero.
pub fn first_unequal(view: View, window: Region) -> Cell? {
  stored = view.region.diagonals
  in_both = stored.within(stored.negated())
  if in_both == stored { return first_unequal_pair(view.within(window)) }
  unpaired = earlier(
    scanning.first_nonzero_outside(view.within(window), in_both),
    scanning.first_nonzero_outside(view.transposed().within(window), in_both),
  )

  earlier(unpaired, first_unequal_pair(view.within(window).on_diagonals(in_both).down_to(unpaired)))
}

// Up to this many rows and columns, setting up tiles takes longer than comparing singly.
const few = 32

// Here and below, the view's values have to include the mirror of each entry in its region.
fn first_unequal_pair(view: View) -> Cell? {
  rows = view.region.rows
  if rows.is_empty() { return none }
  if rows.size() <= few and view.region.columns.size() <= few { return search_singly(view) }

  // In a matrix that's nothing like symmetric, the first row has one.
  if search_singly(view.on_row(rows.start)) is some(cell) { return cell }
  suspects = try first_unequal_part(view)
  row = suspects.first_wanted(some_rows => not equals_its_transpose(view.on_rows(some_rows)))
  search_singly(view.on_row(row else panic("a part that has an unequal entry has a row that does")))
}

fn first_unequal_part(view: View) -> Span? {
  parts = sharing.parts_of(view.region)
  if parts == 1 {
    return if equals_its_transpose(view) { none } else { view.region.rows }
  }

  cuts = sharing.cut(view.region.along(:by_rows), parts)
  parallel.each_index(parts, k => {
    rows = sharing.part_of(cuts, k)
    if not equals_its_transpose(view.on_rows(rows)) { fail rows }
  }) catch rows {
    return rows
  }

  none
}

fn search_singly(view: View) -> Cell? {
  // A layout that stores both halves isn't packed, so these distances are the same everywhere.
  origin = view.lines.position(0, 0)
  (down, across) = (view.lines.position(1, 0) - origin, view.lines.position(0, 1) - origin)
  outline = view.region.along(:by_rows)
  for row in outline.lines.start..outline.lines.end {
    columns = outline.places_on(row)
    var a = origin + row * down + columns.start * across
    var b = origin + columns.start * down + row * across
    for column in columns.start..columns.end {
      (entry, mirror) = (view.values[a], view.values[b])
      if entry != mirror and differ(entry, mirror) { return (row, column) }
      a += across
      b += down
    }
  }

  none
}

type Unequal {}

// The job of comparing each entry with its mirror.
data Comparison { values: [F64], is_symmetric: ProofOnly<Bool> }

Comparison is pairing.Job {
  Failure = Unequal

  spec fn allows(self, a: Int, b: Int) -> Bool { not @is_symmetric or @is_same(a, b) }
  spec fn is_done(self, _target: [F64], a: Int, b: Int) -> Bool { @is_same(a, b) }
  spec fn advances(self, _before: [F64], _after: [F64]) -> Bool { true }
  spec fn may_fail(self) -> Bool { not @is_symmetric }

  inline fn visit(self, piece: Piece, edit _target: [F64]) fails Unequal {
    is_unequal = match piece {
      :entry(a, b) => {
        vectors.prefetch_ahead(@values, a)
        differ(@values[a], @values[b])
      }
      :run(a, b, size) => runs_differ(@values[a..a + size], @values[b..b + size])
      :tile(a, b) => tiles_differ(@values, a, b)
    }

    if is_unequal { fail Unequal {} }
  }
}

spec fn Comparison.is_same(self, a: Int, b: Int) -> Bool {
  reads_the_same(value_at(@values, a), value_at(@values, b))
}

spec fn is_unequal(view: View, i: Int, j: Int) -> Bool {
  view.region.has(i, j) and not reads_the_same(view.value(i, j), view.value(j, i))
}

spec fn has_no_unequal(view: View) -> Bool {
  every i: Int, j: Int { not is_unequal(view, i, j) }
}

simd fn equals_its_transpose(view: View) -> Bool {
  claim result == has_no_unequal(view)

  job = Comparison { values: view.values, is_symmetric: proof_only(has_no_unequal(view)) }
  var no_target = List<F64>()
  pairing.walk(view.region, view.lines, view.lines.transposed(), job, edit no_target) catch _ {
    return false
  }

  true
}

// Two NaNs don't differ, since either can stand for the other.
inline fn differ(a: F64, b: F64) -> Bool { (a != b) & (not (a.is_nan() & b.is_nan())) }

inline fn runs_differ(a: [F64], b: [F64]) -> Bool {
  proved require a.size == b.size
  claim result == not every k in 0..a.size { reads_the_same(a[k], b[k]) }

  whole = a.size - a.size % lanes
  for at in 0..whole by lanes {
    if unequal_lanes(load(a, at), load(b, at)) != 0 { return true }
  }

  for at in whole..a.size {
    if differ(a[at], b[at]) { return true }
  }

  false
}

inline fn tiles_differ(values: [F64], a: TileStarts, b: TileStarts) -> Bool {
  claim result == not every k in 0..lanes, r in 0..lanes {
    reads_the_same(value_at(values, a[k] + r), value_at(values, b[r] + k))
  }

  vectors.prefetch_across(values, a)
  vectors.prefetch_along(values, b)
  tile = load_transposed(values, a)
  var found: u32 = 0
  for row in 0..lanes { found |= unequal_lanes(tile[row], load(values, b[row])) }
  found != 0
}

inline fn unequal_lanes(a: Vector, b: Vector) -> u32 {
  claim (result == 0) == every k in 0..lanes { reads_the_same(a[k], b[k]) }

  var found: u32 = 0
  for k in 0..lanes {
    found |= if differ(a[k], b[k]) { u32(1) << k } else { 0 }
  }

  found
}
