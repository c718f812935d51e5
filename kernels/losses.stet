// Finds the entries that a layout would discard.
import ../layouts { Layout, Shape }
import ./mirrors
import ./regions { Cell, Region, Span, earlier }
import ./scanning
import ./views { Source }

// Returns the first entry, reading by rows, that wouldn't read the same in the target layout.
pub fn first_lost(source: Source, shape: Shape, target: Layout) -> Cell? {
  kept = Span.of_band(layouts.covered_band(target, shape))
  first = scanning.first_nonzero_outside(source.stored, kept)
  if source.is_mirrored {
    // If the target drops the same diagonals on both sides, one search has settled both.
    if first is none and kept == kept.negated() { return none }
    return earlier(first, scanning.first_nonzero_outside(source.mirror().down_to(first), kept))
  }

  if not target.is_mirrored() { return first }
  left_out = Region.stored_by(target, shape).mirror()
  earlier(first, mirrors.first_unequal(source.stored, left_out.down_to(first)))
}
