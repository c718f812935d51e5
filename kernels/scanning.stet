// Tests of a matrix's entries, which stop soon after they have the answer.
import ./pairing
import ./regions { Region, Span }
import ./vectors { Vector, lanes, load, load_transposed }
import ./views { View }

// Returns how far below the main diagonal the furthest nonzero entry is. It searches from the
// corner inward, so a dense matrix takes almost no time.
pub fn reach_below(view: View) -> Size {
  below = Span { start: view.region.diagonals.start, end: 0 }
  -(below.first_wanted(diagonals => has_nonzero(view.on_diagonals(diagonals))) else 0)
}

pub fn has_nonzero_outside(view: View, diagonals: Span) -> Bool {
  all = view.region.diagonals
  has_nonzero(view.on_diagonals(Span { start: all.start, end: diagonals.start }))
    or has_nonzero(view.on_diagonals(Span { start: diagonals.end, end: all.end }))
}

simd fn has_nonzero(view: View) -> Bool {
  outline = view.region.along(view.lines.order)
  for line in outline.lines.start..outline.lines.end {
    run = outline.places_on(line).shifted(view.lines.starts.of_line(line))
    if run_has_nonzero(view.values[run.start..run.end]) { return true }
  }

  false
}

inline fn run_has_nonzero(run: [F64]) -> Bool {
  if run.size < lanes { return run.any(value => value != 0.0) }
  for at in 0..run.size - lanes by lanes {
    if vector_has_nonzero(run, at) { return true }
  }

  vector_has_nonzero(run, run.size - lanes)
}

inline fn vector_has_nonzero(run: [F64], at: Int) -> Bool {
  vector = load(run, at)
  var found: u32 = 0
  for k in 0..lanes {
    found |= if vector[k] != 0.0 { u32(1) << k } else { 0 }
  }

  found != 0
}

// Whether any entry in the window differs from its mirror. What the view leaves out is zero.
pub fn has_unequal_mirror(view: View, window: Region) -> Bool {
  mirror = view.transposed()
  in_both = view.region.diagonals.within(mirror.region.diagonals)
  has_nonzero_outside(view.within(window), in_both)
    or has_nonzero_outside(mirror.within(window), in_both)
    or not equals_its_transpose(view.within(window).on_diagonals(in_both))
}

type Unequal {}

// The view's values have to include the mirror of each entry in its region.
simd fn equals_its_transpose(view: View) -> Bool {
  values = view.values
  pairing.walk(view.region, view.lines, view.lines.transposed(), piece => {
    is_unequal = match piece {
      :entry(a, b) => {
        vectors.prefetch_ahead(values, a)
        differ(values[a], values[b])
      }
      :run(a, b, size) => runs_differ(values[a..a + size], values[b..b + size])
      :tile(a, b) => tiles_differ(values, a, b)
    }

    if is_unequal { fail Unequal {} }
  }) catch _ {
    return false
  }

  true
}

// Two NaNs don't differ, since either can stand for the other.
inline fn differ(a: F64, b: F64) -> Bool { (a != b) & (not (a.is_nan() & b.is_nan())) }

inline fn runs_differ(a: [F64], b: [F64]) -> Bool {
  whole = a.size - a.size % lanes
  for at in 0..whole by lanes {
    if unequal_lanes(load(a, at), load(b, at)) != 0 { return true }
  }

  for at in whole..a.size {
    if differ(a[at], b[at]) { return true }
  }

  false
}

inline fn tiles_differ(values: [F64], a: [Int; lanes], b: [Int; lanes]) -> Bool {
  vectors.prefetch_across(values, a)
  vectors.prefetch_along(values, b)
  tile = load_transposed(values, a)
  var found: u32 = 0
  for row in 0..lanes { found |= unequal_lanes(tile[row], load(values, b[row])) }
  found != 0
}

inline fn unequal_lanes(a: Vector, b: Vector) -> u32 {
  var found: u32 = 0
  for k in 0..lanes {
    found |= if differ(a[k], b[k]) { u32(1) << k } else { 0 }
  }

  found
}
