// Divides work among threads. How it's divided depends only on the matrix, and never on the number
// of cores, so that a product's rounding is the same on every machine.
import parallel
import ./regions { Outline, Region, Span }
import ./vectors { lanes }

pub const most_parts = 16

pub type Parts = Int where 1 <= it <= most_parts

// With fewer values than this, handing them out costs more than it saves.
const least_shared = 1 << 16

// Returns how many parts to make of a pass over some values.
pub fn parts_for(values: Int) -> Parts {
  if values < least_shared { 1 } else if values < 4 * least_shared { 4 } else { most_parts }
}

// Any two of an entry's row, column and diagonal give the third, so the two shortest spans bound
// how many entries there are.
pub fn parts_of(region: Region) -> Parts {
  (a, b, c) = (region.rows.size(), region.columns.size(), region.diagonals.size())
  (least, middle) = (min(min(a, b), c), max(min(a, b), min(max(a, b), c)))
  parts_for(least * middle)
}

// Part k is cuts[k]..cuts[k + 1]. Those after the last part are empty.
pub type Cuts = [Int; most_parts + 1]

// Cuts the lines into parts with about as many entries each, going by a sample of their lengths.
// A part may be empty.
pub fn cut(outline: Outline, parts: Parts) -> Cuts {
  lines = outline.lines
  samples = 16 * parts
  step = if lines.size() <= samples { 1 } else { lines.size().ceil_div(samples).round_up(lanes) }
  var total = 0.0
  for first in lines.start..lines.end by step { total += weight(outline, first, step) }

  var cuts = [lines.end; most_parts + 1], made = 0, passed = 0.0
  for first in lines.start..lines.end by step {
    next = weight(outline, first, step)
    if made < parts and (passed + next / 2.0) * F64(parts) >= total * F64(made) {
      cuts[made] = first
      made += 1
    }

    passed += next
  }

  cuts
}

inline fn weight(outline: Outline, first: Int, step: Int) -> F64 {
  size = min(step, outline.lines.end - first)
  F64(size) * F64(outline.places_on(first + size / 2).size())
}

pub fn part_of(cuts: Cuts, k: Int) -> Span { Span { start: cuts[k], end: cuts[k + 1] } }

// A list of more than 32 MB gets fresh pages, which are zeroed by the thread that first writes to
// each. A smaller one reuses memory, and List.filled would clear all of that on one thread.
pub inline fn zeros(size: Size) -> List<F64> {
  if least_shared <= size <= 1 << 22 { shared_zeros(size) } else { List.filled(size, 0.0) }
}

fn shared_zeros(size: Size) -> List<F64> { parallel.filled_by(size, _ => 0.0) }
