// Copies entries from one layout to another.
import parallel
import ../layouts { BandOrder, Layout, Lines, Shape }
import ./goals { Goal, agrees_at, expects, expects_entries, has_entries, nears }
import ./pairing { Piece }
import ./regions { Outline, Region, Span, line_of }
import ./sharing
import ./vectors { lanes, load_transposed, store }
import ./views { Source, View, value_at }

// Returns the `size` values of a layout, with zeros wherever the source has no entry.
pub fn converted(source: Source, shape: Shape, layout: Layout, size: Size) -> List<F64> {
  proved require source.is_valid(shape) and layout.size(shape) == size
  claim result.size == size
  claim every i: Int, j: Int {
    if layout.stores(shape, i, j) {
      identical(value_at(result, layouts.lines_of(layout, shape).at(i, j)), source.entry(i, j))
    }
  }

  claim if layout is :banded(_, _) | :symmetric_banded(_, _, _) {
    every at in 0..size { identical(result[at], 0.0) or layout.has_entry_at(shape, at) }
  }

  region = Region.stored_by(layout, shape)
  lines = layouts.lines_of(layout, shape)
  is_shared = sharing.parts_of(region) > 1

  // A plain copy needn't be cleared first. A band's would keep whatever is in its padding.
  has_padding = layout is :banded(_, _) | :symmetric_banded(_, _, _)
  is_unchanged = lines == source.stored.lines
    and region == source.stored.region
    and size == source.stored.values.size
  if is_unchanged and not has_padding and not is_shared { return copy source.stored.values }

  goal: Goal = proof_only(goals.plain_copy(source, shape, layout, size))
  var values = List.filled(size, 0.0)
  if not is_shared {
    copy_region(source, region, edit values, lines, goal)
  } else {
    copy_in_parts(source, region.within(source.covered()), edit values, lines, goal)
  }

  values
}

// Each part writes some of the target's lines, which are next to each other in memory.
fn copy_in_parts(source: Source, region: Region, edit target: [F64], lines: Lines, goal: Goal) {
  proved require source.stored.is_readable() and region.is_sound()
  proved require source.is_half_if_mirrored() and expects_entries(goal, source, region, lines)
  proved require goal.size == target.size
  claim nears(goal, old target, target) and has_entries(goal, target, source, region, lines)

  outline = region.along(lines.order)
  is_by_diagonals = lines.order is :by_diagonals
  parts = parts_for(source, lines.order, outline.lines.size())
  spans = spans_in_memory_order(outline, parts, is_by_diagonals)
  var bounds = spans.map(span => {
    line = if is_by_diagonals { span.end - 1 } else { span.start }
    lines.starts.of_line(line) + outline.places_on(line).start
  })

  bounds.push(target.size)

  // allow(slow-guard): there's just one bound for each part.
  parallel.parts(edit target, bounds, (k, edit part) => {
    invariant nears(goal, old target, target)
    invariant every n in 0..k, i: Int, j: Int {
      if region.has(i, j) and source.has(i, j) and spans[n].has(line_of(lines.order, i, j)) {
        agrees_at(goal, target, lines.at(i, j))
      }
    }

    own = region.on_lines(lines.order, spans[k])
    own_goal = goals.part_of(goal, bounds[k], bounds[k + 1])
    copy_region(source, own, edit part, lines.counted_from(bounds[k]), own_goal)
  })
}

fn spans_in_memory_order(
  outline: Outline,
  parts: sharing.Parts,
  is_by_diagonals: Bool,
) -> List<Span> {
  proved require outline.is_valid() and outline.is_moderate()
  claim every span in result { span.is_moderate() }
  claim every line in outline.lines.start..outline.lines.end {
    any span in result { span.has(line) }
  }

  cuts = sharing.cut(outline, parts)
  var spans = List.filled_by(parts, k => sharing.part_of(cuts, k))
  prove every line in outline.lines.start..outline.lines.end {
    any span in spans { span.has(line) }
  } by {
    sharing.earlier_lines_are_in_earlier_parts(cuts, parts, line)
  }

  spans.retain(span => not span.is_empty())

  // The highest diagonal comes first in memory.
  if is_by_diagonals { spans.reverse() }
  spans
}

// Where the source's lines cross the target's, a part with few lines still has to fetch much of
// the source, and one with less than a tile's worth copies singly. That's only worth doing for a
// narrow band, which is often copied singly anyway.
fn parts_for(source: Source, order: BandOrder, lines: Int) -> sharing.Parts {
  if source.stored.lines.order == order and not source.is_mirrored { return sharing.most_parts }
  if order is :by_diagonals and lines < 2 * lanes { return 4 }
  if lines < 4 * lanes {
    max(lines / lanes, 1)
  } else if lines < 512 {
    4
  } else {
    sharing.most_parts
  }
}

fn copy_region(source: Source, region: Region, edit target: [F64], lines: Lines, goal: Goal) {
  proved require source.stored.is_readable() and region.is_sound()
  proved require source.is_half_if_mirrored() and expects_entries(goal, source, region, lines)
  claim nears(goal, old target, target) and has_entries(goal, target, source, region, lines)

  copy_entries(source.stored.within(region), edit target, lines, goal)
  if source.is_mirrored {
    copy_entries(source.mirror().within(region), edit target, lines, goal)
  }
}

// Copies a view's entries to their positions in the target, which has to store all of them.
simd fn copy_entries(source: View, edit target: [F64], target_lines: Lines, goal: Goal) {
  proved require every i: Int, j: Int {
    if source.region.has(i, j) { expects(goal, target_lines.at(i, j), source.value(i, j)) }
  }

  claim nears(goal, old target, target)
  claim every i: Int, j: Int {
    if source.region.has(i, j) { agrees_at(goal, target, target_lines.at(i, j)) }
  }

  job = Copier { values: source.values, goal }
  pairing.walk(source.region, source.lines, target_lines, job, edit target)
}

data Copier { values: [F64], goal: Goal }

Copier is pairing.Job {
  spec fn allows(self, from: Int, to: Int) -> Bool { expects(@goal, to, value_at(@values, from)) }
  spec fn is_done(self, target: [F64], _from: Int, to: Int) -> Bool { agrees_at(@goal, target, to) }
  spec fn advances(self, before: [F64], after: [F64]) -> Bool { nears(@goal, before, after) }
  spec fn may_fail(self) -> Bool { false }

  inline fn visit(self, piece: Piece, edit target: [F64]) {
    match piece {
      :entry(from, to) => {
        vectors.prefetch_ahead(@values, from)
        target[to] = @values[from]
      }
      :run(from, to, size) => target[to..to + size].copy_from(@values[from..from + size])
      :tile(from, to) => {
        vectors.prefetch_across(@values, from)
        vectors.prefetch_along(target, to)
        tile = load_transposed(@values, from)
        for row in 0..lanes { store(edit target, to[row], tile[row]) }
      }
    }
  }
}
