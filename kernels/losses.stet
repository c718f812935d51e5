// Finds the entries that a layout would discard.
import ../floats { reads_the_same }
import ../layouts { Entry, Layout, Loss, Shape, is_reached_by }
import ./mirrors
import ./regions { Cell, Region, Span, earlier, is_found_by }
import ./scanning
import ./views { Source }

pub spec fn is_lost(source: Source, shape: Shape, target: Layout, i: Int, j: Int) -> Bool {
  if target.stores(shape, i, j) { return false }
  is_mirrored = target.is_mirrored() and target.stores(shape, j, i)
  not reads_the_same(source.entry(i, j), if is_mirrored { source.entry(j, i) } else { 0.0 })
}

// Returns the first entry, reading by rows, that wouldn't read the same in the target layout.
pub fn first_loss(source: Source, shape: Shape, target: Layout) -> Loss? {
  proved require source.is_valid(shape) and target.suits(shape)
  claim never panics
  claim if result is some(loss) {
    Entry { row, column, value } = loss.entry
    shape.has(row, column)
      and is_lost(source, shape, target, row, column)
      and identical(value, source.entry(row, column))
      and identical(loss.mirror, source.entry(column, row))
  }

  claim every i: Int, j: Int {
    if is_lost(source, shape, target, i, j) { is_reached_by(result, i, j) }
  }

  (row, column) = try search(source, shape, target)
  Loss {
    entry: Entry { row, column, value: source.get(row, column) },
    mirror: source.get(column, row),
  }
}

fn search(source: Source, shape: Shape, target: Layout) -> Cell? {
  proved require source.is_valid(shape) and target.suits(shape)
  claim never panics
  claim if result is some((i, j)) { shape.has(i, j) and is_lost(source, shape, target, i, j) }
  claim every i: Int, j: Int {
    if is_lost(source, shape, target, i, j) { is_found_by(result, i, j) }
  }

  kept = Span.of_band(layouts.covered_band(target, shape))
  first = scanning.first_nonzero_outside(source.stored, kept)
  if source.is_mirrored {
    // If the target drops the same diagonals on both sides, one search has settled both.
    if first is none and kept == kept.negated() { return none }
    return earlier(first, scanning.first_nonzero_outside(source.mirror().down_to(first), kept))
  }

  if not target.is_mirrored() { return first }
  left_out = Region.stored_by(target, shape).mirror()
  earlier(first, mirrors.first_unequal(source.stored, left_out.down_to(first)))
}
