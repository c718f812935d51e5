// Copies entries from one layout to another.
import parallel
import ../floats { holds, value_at }
import ../layouts { BandOrder, Layout, Lines, Shape, line_of }
import ../positions
import ./goals { Goal, agrees_at, expects_entries, has_entries, nears }
import ./pairing { Piece }
import ./regions { Outline, Region, Span }
import ./sharing
import ./vectors { lanes, load_transposed, store }
import ./views { Source, View }

// Returns the `size` values of a layout, with zeros wherever the source has no entry.
pub fn converted(source: Source, shape: Shape, layout: Layout, size: Size) -> List<F64> {
  proved require source.is_valid(shape) and layout.size(shape) == size
  claim never panics
  claim result.size == size
  claim every i: Int, j: Int {
    if layout.stores(shape, i, j) {
      identical(value_at(result, layouts.lines_of(layout, shape).at(i, j)), source.entry(i, j))
    }
  }

  claim every at in 0..size { identical(result[at], 0.0) or layout.has_entry_at(shape, at) }

  region = Region.stored_by(layout, shape)
  lines = layouts.lines_within_size(layout, shape)
  is_shared = sharing.parts_of(region) > 1

  // A plain copy needn't be cleared first. A band's would keep whatever is in its padding.
  is_unchanged = lines == source.stored.lines
    and region == source.stored.region
    and size == source.stored.values.size
  if is_unchanged and not layout.is_banded() and not is_shared {
    prove every at in 0..size { layout.has_entry_at(shape, at) } by {
      positions.only_bands_have_padding(layout, shape, at)
    }

    return copy source.stored.values
  }

  goal: Goal = proof_only(goals.plain_copy(source, shape, layout, size))
  var values = List.filled(size, 0.0)
  prove region.has_positions(lines)
  if not is_shared {
    copy_region(source, region, edit values, lines, goal)
  } else {
    prove every i: Size, j: Size, row: Size, column: Size {
      if region.has(i, j) and region.has(row, column) and lines.comes_before(i, j, row, column) {
        lines.at(i, j) < lines.at(row, column)
      }
    } by {
      positions.are_in_order(layout, shape, (i, j), (row, column))
    }

    copy_in_parts(source, region.within(source.covered()), edit values, lines, goal)
  }

  values
}

// Each part writes some of the target's lines, which are next to each other in memory.
fn copy_in_parts(source: Source, region: Region, edit target: [F64], lines: Lines, goal: Goal) {
  proved require source.stored.is_readable() and region.has_positions(lines)
  proved require source.is_half_if_mirrored() and expects_entries(goal, source, region, lines)
  proved require goal.size == target.size
    and is_in_order(region, lines)
    and lines.starts.origin >= 0
  claim never panics
  claim nears(goal, old target, target) and has_entries(goal, target, source, region, lines)

  outline = region.along(lines.order)
  is_by_diagonals = lines.order is :by_diagonals
  parts = parts_for(source, lines.order, outline.lines.size())
  spans = spans_in_memory_order(outline, parts, is_by_diagonals)
  bounds = bounds_of(spans, region, lines, target.size)

  // allow(slow-guard): there's just one bound for each part.
  parallel.parts(edit target, bounds, (k, edit part) => {
    invariant every n in 0..k, i: Int, j: Int {
      if region.has(i, j) and source.has(i, j) and spans[n].has(line_of(lines.order, i, j)) {
        agrees_at(goal, target, lines.at(i, j))
      }
    }

    own = region.on_lines(lines.order, spans[k])
    own_goal = goals.slice_of(goal, bounds[k], bounds[k + 1])
    copy_region(source, own, edit part, lines.counted_from(bounds[k]), own_goal)
  })
}

// Whether every entry comes before all those of the lines that follow its own in memory.
spec fn is_in_order(region: Region, lines: Lines) -> Bool {
  every i: Int, j: Int, row: Int, column: Int {
    if region.has(i, j) and region.has(row, column) and lines.comes_before(i, j, row, column) {
      lines.at(i, j) < lines.at(row, column)
    }
  }
}

// Whether each span has some of the lines, and comes before the next in memory.
spec fn are_in_order(spans: [Span], lines: Span, is_by_diagonals: Bool) -> Bool {
  (every span in spans { span.start < span.end and span.is_inside(lines) })
    and every k in 1..spans.size {
      if is_by_diagonals {
        spans[k].end <= spans[k - 1].start
      } else {
        spans[k - 1].end <= spans[k].start
      }
    }
}

// Returns where each span's entries start among the values, and then where the last one's end.
fn bounds_of(spans: [Span], region: Region, lines: Lines, size: Size) -> List<Int> {
  proved require region.has_positions(lines) and is_in_order(region, lines)
  proved require every i: Int, j: Int {
    if region.has(i, j) { lines.at(i, j) < size }
  }

  proved require are_in_order(spans, region.along(lines.order).lines, lines.order is :by_diagonals)
  proved require spans.size <= sharing.most_parts
  claim never panics
  claim result.size == spans.size + 1
  claim every k in 0..spans.size { 0 <= result[k] <= result[k + 1] <= size }
  claim every k in 0..spans.size, i: Int, j: Int {
    if region.has(i, j) and spans[k].has(line_of(lines.order, i, j)) {
      result[k] <= lines.at(i, j) < result[k + 1]
    }
  }

  var bounds = List<Int>()
  for k, span in spans {
    invariant bounds.size == k
    invariant every n in 0..k { is_start_of(spans[n], region, lines, bounds[n]) }

    bounds.push(start_of(span, region, lines))
  }

  bounds.push(size)
  bounds
}

// Whether just the entries of the lines that come before the span are before this position.
spec fn is_start_of(span: Span, region: Region, lines: Lines, at: Int) -> Bool {
  0 <= at
    and (any i: Int, j: Int {
      region.has(i, j) and span.has(line_of(lines.order, i, j)) and lines.at(i, j) == at
    })
    and every i: Int, j: Int {
      is_before = if lines.order is :by_diagonals {
        j - i >= span.end
      } else {
        line_of(lines.order, i, j) < span.start
      }

      if region.has(i, j) { is_before == (lines.at(i, j) < at) }
    }
}

fn start_of(span: Span, region: Region, lines: Lines) -> Int {
  proved require region.has_positions(lines) and is_in_order(region, lines)
  proved require span.start < span.end and span.is_inside(region.along(lines.order).lines)
  claim never panics
  claim is_start_of(span, region, lines, result)

  line = if lines.order is :by_diagonals { span.end - 1 } else { span.start }
  place = region.along(lines.order).places_on(line).start
  (row, column) = regions.cell_at(lines.order, line, place)
  region.position_in(lines, row, column)
}

fn spans_in_memory_order(
  outline: Outline,
  parts: sharing.Parts,
  is_by_diagonals: Bool,
) -> List<Span> {
  proved require outline.is_valid() and outline.is_moderate()
  claim never panics
  claim result.size <= parts and are_in_order(result, outline.lines, is_by_diagonals)
  claim every line in outline.lines.start..outline.lines.end {
    any span in result { span.has(line) }
  }

  cuts = sharing.cut(outline, parts)
  var spans = List.filled_by(parts, k => sharing.part_of(cuts, k))
  prove every line in outline.lines.start..outline.lines.end {
    any span in spans { span.has(line) }
  } by {
    // The cuts run from the first line to the last, so they leave no gap.
    sharing.earlier_lines_are_in_earlier_parts(cuts, parts, line)
  }

  spans.retain(span => not span.is_empty())

  // The highest diagonal comes first in memory.
  if is_by_diagonals { spans.reverse() }
  spans
}

// Tuned. Where the source's lines cross the target's, a part with few lines still has to fetch much
// of the source. So a target with fewer than `many_lines` gets at most `few_parts`.
const many_lines = 512
const few_parts = 4

fn parts_for(source: Source, order: BandOrder, lines: Int) -> sharing.Parts {
  are_crossed = source.stored.lines.order != order or source.is_mirrored
  if not are_crossed or lines >= many_lines { return sharing.most_parts }

  // A part with less than a tile's worth of lines copies singly. That's only worth doing for a band
  // too narrow for two such parts, which is often copied singly anyway.
  if order is :by_diagonals and lines < 2 * lanes { return few_parts }
  (lines / lanes).clamp(1, few_parts)
}

fn copy_region(source: Source, region: Region, edit target: [F64], lines: Lines, goal: Goal) {
  proved require source.stored.is_readable() and region.has_positions(lines)
  proved require source.is_half_if_mirrored() and expects_entries(goal, source, region, lines)
  proved require goal.size == target.size
  claim never panics
  claim nears(goal, old target, target) and has_entries(goal, target, source, region, lines)

  copy_entries(source.stored.within(region), edit target, lines, goal)
  if source.is_mirrored {
    copy_entries(source.mirror().within(region), edit target, lines, goal)
  }
}

// Copies a view's entries to their positions in the target, which has to store all of them.
simd fn copy_entries(source: View, edit target: [F64], target_lines: Lines, goal: Goal) {
  proved require every i: Int, j: Int {
    if source.region.has(i, j) { holds(goal, target_lines.at(i, j), source.value(i, j)) }
  }

  proved require goal.size == target.size and source.is_readable()
  proved require source.region.has_positions(target_lines)
  claim never panics
  claim nears(goal, old target, target)
  claim every i: Int, j: Int {
    if source.region.has(i, j) { agrees_at(goal, target, target_lines.at(i, j)) }
  }

  job = Copier { values: source.values, goal }
  pairing.walk(source.region, source.lines, target_lines, job, edit target)
}

data Copier { values: [F64], goal: Goal }

Copier is pairing.Job {
  spec fn suits(self, target: [F64]) -> Bool { target.size == @goal.size }

  spec fn allows(self, from: Int, to: Int) -> Bool {
    0 <= from < @values.size and holds(@goal, to, @values[from])
  }

  spec fn is_done(self, target: [F64], _from: Int, to: Int) -> Bool { agrees_at(@goal, target, to) }
  spec fn advances(self, before: [F64], after: [F64]) -> Bool { nears(@goal, before, after) }
  spec fn may_fail(self) -> Bool { false }

  inline fn visit(self, piece: Piece, edit target: [F64]) {
    match piece {
      :entry(from, to) => {
        vectors.prefetch_ahead(@values, from)
        target[to] = @values[from]
      }
      :run(from, to, size) => target[to..to + size].copy_from(@values[from..from + size])
      :tile(from, to) => {
        vectors.prefetch_across(@values, from)
        vectors.prefetch_along(target, to)
        tile = load_transposed(@values, from)
        for row in 0..lanes { store(edit target, to[row], tile[row]) }
      }
    }
  }
}
