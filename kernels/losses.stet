// Finds the entries that a layout would discard.
import ../layouts { Layout, Shape }
import ./regions { Region, Span }
import ./scanning
import ./views { Source }

// Returns the row and column of the first entry, reading by rows, that wouldn't read the same in
// the target layout. The scans only say whether a region has one, so this narrows it by halving.
pub fn first_lost(source: Source, shape: Shape, target: Layout) -> (Int, Int)? {
  whole = Region.whole(shape)
  row = try whole.rows.first_wanted(rows => {
    loses_any(source, shape, target, Region { ..whole, rows })
  })

  rows = Span { start: row, end: row + 1 }
  column = whole.columns.first_wanted(columns => {
    loses_any(source, shape, target, Region { ..whole, rows, columns })
  })

  (row, column else panic("a row that loses an entry has a column that does"))
}

fn loses_any(source: Source, shape: Shape, target: Layout, window: Region) -> Bool {
  kept = Span.of_band(layouts.covered_band(target, shape))
  if scanning.has_nonzero_outside(source.stored.within(window), kept) { return true }
  if source.is_mirrored {
    return scanning.has_nonzero_outside(source.mirror().within(window), kept)
  }

  if not target.is_mirrored() { return false }

  left_out = Region.stored_by(target, shape).mirror()
  scanning.has_unequal_mirror(source.stored, window.within(left_out))
}
