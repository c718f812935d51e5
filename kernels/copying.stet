// Copies entries from one layout to another.
import parallel
import ../layouts { BandOrder, Layout, Lines, Shape, Starts }
import ./pairing { Piece }
import ./regions { Region }
import ./sharing
import ./vectors { lanes, load_transposed, store }
import ./views { Source, View }

// Returns the `size` values of a layout, with zeros wherever the source has no entry.
pub fn converted(source: Source, shape: Shape, layout: Layout, size: Size) -> List<F64> {
  region = Region.stored_by(layout, shape)
  lines = layouts.lines_of(layout, shape)
  is_shared = sharing.parts_of(region) > 1

  // A plain copy needn't be cleared first. A band's would keep whatever is in its padding.
  has_padding = layout is :banded(_, _) | :symmetric_banded(_, _, _)
  is_unchanged = lines == source.stored.lines
    and region == source.stored.region
    and size == source.stored.values.size
  if is_unchanged and not has_padding and not is_shared { return copy source.stored.values }

  var values = List.filled(size, 0.0)
  if not is_shared {
    copy_region(source, region, edit values, lines)
  } else {
    copy_in_parts(source, region.within(source.covered()), edit values, lines)
  }

  values
}

// Each part writes some of the target's lines, which are next to each other in memory.
fn copy_in_parts(source: Source, region: Region, edit target: [F64], lines: Lines) {
  outline = region.along(lines.order)
  is_by_diagonals = lines.order is :by_diagonals
  parts = parts_for(source, lines.order, outline.lines.size())
  cuts = sharing.cut(outline, parts)
  var spans = List.filled_by(parts, k => sharing.part_of(cuts, k))
  spans.retain(span => not span.is_empty())

  // The highest diagonal comes first in memory.
  if is_by_diagonals { spans.reverse() }
  var bounds = spans.map(span => {
    line = if is_by_diagonals { span.end - 1 } else { span.start }
    lines.starts.of_line(line) + outline.places_on(line).start
  })

  bounds.push(target.size)

  // allow(slow-guard): there's just one bound for each part.
  parallel.parts(edit target, bounds, (k, edit part) => {
    starts = Starts { ..lines.starts, origin: lines.starts.origin - bounds[k] }
    copy_region(source, region.on_lines(lines.order, spans[k]), edit part, Lines {
      ..lines,
      starts,
    })
  })
}

// Where the source's lines cross the target's, a part with few lines still has to fetch much of
// the source, and one with less than a tile's worth copies singly. That's only worth doing for a
// narrow band, which is often copied singly anyway.
fn parts_for(source: Source, order: BandOrder, lines: Int) -> sharing.Parts {
  if source.stored.lines.order == order and not source.is_mirrored { return sharing.most_parts }
  if order is :by_diagonals and lines < 2 * lanes { return 4 }
  if lines < 4 * lanes {
    max(lines / lanes, 1)
  } else if lines < 512 {
    4
  } else {
    sharing.most_parts
  }
}

fn copy_region(source: Source, region: Region, edit target: [F64], lines: Lines) {
  copy_entries(source.stored.within(region), edit target, lines)
  if source.is_mirrored {
    copy_entries(source.mirror().within(region), edit target, lines)
  }
}

// Copies a view's entries to their positions in the target, which has to store all of them.
simd fn copy_entries(source: View, edit target: [F64], target_lines: Lines) {
  job = Copier { values: source.values }
  pairing.walk(source.region, source.lines, target_lines, job, edit target)
}

data Copier { values: [F64] }

// Nothing is claimed of copying yet.
Copier is pairing.Job {
  spec fn allows(self, _from: Int, _to: Int) -> Bool { true }
  spec fn is_done(self, _target: [F64], _from: Int, _to: Int) -> Bool { true }
  spec fn advances(self, _before: [F64], _after: [F64]) -> Bool { true }
  spec fn may_fail(self) -> Bool { false }

  inline fn visit(self, piece: Piece, edit target: [F64]) {
    match piece {
      :entry(from, to) => {
        vectors.prefetch_ahead(@values, from)
        target[to] = @values[from]
      }
      :run(from, to, size) => target[to..to + size].copy_from(@values[from..from + size])
      :tile(from, to) => {
        vectors.prefetch_across(@values, from)
        vectors.prefetch_along(target, to)
        tile = load_transposed(@values, from)
        for row in 0..lanes { store(edit target, to[row], tile[row]) }
      }
    }
  }
}
