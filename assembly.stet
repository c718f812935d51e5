// Adds up a list of entries, and works out from the sums alone which layouts would hold them.
//
// A sum is kept together with its mirror's, so nothing here needs a search, or a walk of the shape.
import parallel
import ./kernels/mirrors { differ }
import ./layouts { Band, Entry, Half, Layout, Shape }

// The sums at a place and at its mirror. One that has no entries is 0.0.
pub data Pair { row: Size, column: Size, value: F64, mirror: F64 }

pub fn Pair.entry(self) -> Entry { Entry { row: @row, column: @column, value: @value } }

pub fn Pair.flipped(self) -> Pair {
  Pair { row: @column, column: @row, value: @mirror, mirror: @value }
}

// An entry, and its index in the list.
data Term { entry: Entry, index: Size }

// Returns the entry's place or its mirror, whichever is in the upper half.
fn Term.upper_place(self) -> (Size, Size) {
  (min(@entry.row, @entry.column), max(@entry.row, @entry.column))
}

// No two keys tie, so there's just one order, however a sort is shared among threads. A nested
// tuple would take twice as long to sort by.
fn Term.key(self) -> (Size, Size, Size) {
  (row, column) = @upper_place()
  (row, column, @index)
}

// Returns a pair for each place in the upper half that has entries, or whose mirror has. If the
// entries are one half of a matrix, the other half gets the same sums.
pub fn add_up(entries: [Entry], half: Half?) -> List<Pair> {
  var terms = List.filled_by(entries.size, index => Term { entry: entries[index], index })
  parallel.sort_by(edit terms, term => term.key())

  var pairs = List<Pair>(), upper: F64? = none, lower: F64? = none
  for k, term in terms {
    entry = term.entry
    if entry.row <= entry.column { upper = plus(upper, entry.value) }
    if entry.row >= entry.column { lower = plus(lower, entry.value) }
    if k + 1 < terms.size and terms[k + 1].upper_place() == term.upper_place() { continue }

    if half == :lower { upper = lower }
    if half == :upper { lower = upper }
    (row, column) = term.upper_place()
    pairs.push(Pair { row, column, value: upper else 0.0, mirror: lower else 0.0 })
    (upper, lower) = (none, none)
  }

  pairs
}

// A sum starts from its first value, since 0.0 + -0.0 would lose the sign.
fn plus(sum: F64?, value: F64) -> F64 {
  if sum is some(before) { before + value } else { value }
}

pub fn bandwidth(pairs: [Pair]) -> Band {
  var below = 0, above = 0
  for pair in pairs {
    if pair.value != 0.0 { above = max(above, pair.column - pair.row) }
    if pair.mirror != 0.0 { below = max(below, pair.column - pair.row) }
  }

  Band { below, above }
}

pub fn is_symmetric(pairs: [Pair], shape: Shape) -> Bool {
  shape.rows == shape.columns and not pairs.any(pair => differ(pair.value, pair.mirror))
}

// Returns the first sum, reading by rows, that wouldn't read the same in the layout.
pub fn first_lost(pairs: [Pair], shape: Shape, layout: Layout) -> Pair? {
  stored = layouts.stored_band(layout, shape)
  covered = layouts.covered_band(layout, shape)
  var first: Pair? = none
  for pair in pairs {
    for side in [pair, pair.flipped()] {
      diagonal = side.column - side.row
      if stored.has(diagonal) { continue }
      if not differ(side.value, if covered.has(diagonal) { side.mirror } else { 0.0 }) { continue }
      if first is some(found) and (found.row, found.column) < (side.row, side.column) { continue }
      first = side
    }
  }

  first
}

// Returns the `size` values of a layout, with zeros wherever there's no sum.
pub fn packed(pairs: [Pair], shape: Shape, layout: Layout, size: Size) -> List<F64> {
  var values = List.filled(size, 0.0)
  for pair in pairs {
    for side in [pair, pair.flipped()] {
      // Unless the shape is square, a place's mirror may be outside it.
      if side.row >= shape.rows or side.column >= shape.columns { continue }
      if layout.position(shape, side.row, side.column) is some(at) { values[at] = side.value }
    }
  }

  values
}
