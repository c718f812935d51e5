// Tests of a matrix's entries, which stop soon after they have the answer.
import ./regions { Span }
import ./vectors { lanes, load }
import ./views { View }

// Returns how far below the main diagonal the furthest nonzero entry is. It searches from the
// corner inward, so a dense matrix takes almost no time.
pub fn reach_below(view: View) -> Size {
  below = Span { start: view.region.diagonals.start, end: 0 }
  -(below.first_wanted(diagonals => has_nonzero(view.on_diagonals(diagonals))) else 0)
}

pub simd fn has_nonzero(view: View) -> Bool {
  outline = view.region.along(view.lines.order)
  for line in outline.lines.start..outline.lines.end {
    run = outline.places_on(line).shifted(view.lines.starts.of_line(line))
    if run_has_nonzero(view.values[run.start..run.end]) { return true }
  }

  false
}

inline fn run_has_nonzero(run: [F64]) -> Bool {
  if run.size < lanes { return run.any(value => value != 0.0) }
  for at in 0..run.size - lanes by lanes {
    if vector_has_nonzero(run, at) { return true }
  }

  vector_has_nonzero(run, run.size - lanes)
}

inline fn vector_has_nonzero(run: [F64], at: Int) -> Bool {
  vector = load(run, at)
  var found: u32 = 0
  for k in 0..lanes {
    found |= if vector[k] != 0.0 { u32(1) << k } else { 0 }
  }

  found != 0
}
