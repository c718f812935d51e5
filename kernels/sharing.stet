// Divides work among threads. How it's divided depends only on the matrix, and never on the number
// of cores, so that a product's rounding is the same on every machine.
import ./regions { Outline, Region, Span }
import ./vectors { lanes }

// Tuned. There are more parts than most machines have cores, so that a slow part holds up few.
pub const most_parts = 16

pub type Parts = Int where 1 <= it <= most_parts

// Tuned. With fewer entries than this, handing them out costs more than it saves.
const least_shared = 1 << 17

// Tuned. Until each of `most_parts` would have `least_shared` entries, there are only this many.
const fewer_parts = 8

// Tuned. `cut` weighs about this many groups of lines for each part. More would make the parts more
// even, and the cutting slower.
const samples_per_part = 16

// Returns how many parts to make of a pass over the region.
pub fn parts_of(region: Region) -> Parts {
  proved require region.is_moderate()
  claim never panics
  claim result == 1 or region.rows.start < region.rows.end

  // Any two of an entry's row, column and diagonal give the third, so the two shortest spans bound
  // how many entries there are.
  (a, b, c) = (region.rows.size(), region.columns.size(), region.diagonals.size())
  entries = i128(min(min(a, b), c)) * max(min(a, b), min(max(a, b), c))
  if entries < least_shared { return 1 }
  if entries < most_parts * least_shared { fewer_parts } else { most_parts }
}

// Part k is cuts[k]..cuts[k + 1]. Those after the last part are empty.
pub type Cuts = [Int; most_parts + 1]

// Cuts the lines into parts with about as many entries each, going by a sample of their lengths.
// A part may be empty.
pub fn cut(outline: Outline, parts: Parts) -> Cuts {
  proved require outline.is_valid() and outline.is_moderate()
  claim never panics
  claim result[0] == outline.lines.start and result[parts] == outline.lines.end
  claim every cut in result {
    cut == outline.lines.end or cut == outline.lines.start or outline.lines.has(cut)
  }

  claim if outline.lines.end < outline.lines.start {
    every k in 1..=most_parts { result[k] == outline.lines.end }
  }

  claim if outline.lines.start <= outline.lines.end {
    every n in 0..=most_parts, k in 0..=n {
      outline.lines.start <= result[k] <= result[n] <= outline.lines.end
    }
  }

  lines = outline.lines
  samples = samples_per_part * parts
  step = if lines.size() <= samples { 1 } else { lines.size().ceil_div(samples).round_up(lanes) }
  var total = 0.0
  for first in lines.start..lines.end by step { total += weight(outline, first, step) }

  var cuts = [lines.end; most_parts + 1], made = 0, passed = 0.0
  for first in lines.start..lines.end by step {
    invariant 0 <= made <= parts
    invariant every k in made..=most_parts { cuts[k] == lines.end }

    next = weight(outline, first, step)
    if made < parts and (passed + next / 2.0) * F64(parts) >= total * F64(made) {
      cuts[made] = first
      made += 1
    }

    passed += next
  }

  // The loop has put it there already, but only if its floats behaved.
  cuts[0] = lines.start
  cuts
}

inline fn weight(outline: Outline, first: Int, step: Int) -> F64 {
  size = min(step, outline.lines.end - first)
  F64(size) * F64(outline.places_on(first + size / 2).size())
}

pub fn part_of(cuts: Cuts, k: Int) -> Span { Span { start: cuts[k], end: cuts[k + 1] } }

pub proof fn earlier_lines_are_in_earlier_parts(cuts: Cuts, k: Int, line: Int) {
  require 0 <= k <= most_parts

  claim if cuts[0] <= line < cuts[k] {
    any n in 0..k { cuts[n] <= line < cuts[n + 1] }
  }
}
