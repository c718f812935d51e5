// Adds up a list of entries, and works out from the sums alone which layouts would hold them.
//
// A sum is kept together with its mirror's, so nothing here needs a search, or a walk of the shape.
import parallel
import ./floats { differ, reads_the_same, value_at }
import ./layouts { Band, Entry, Half, Layout, Loss, Shape, is_reached_by }
import ./positions
import ./structures { Structure }
import ./sums { running_sum, summed_at }

// The sums at a place in the upper half and at its mirror. One that has no entries is 0.0.
pub data Pair { row: Size, column: Size, upper: F64, lower: F64 }

fn Pair.upper_entry(self) -> Entry { Entry { row: @row, column: @column, value: @upper } }
fn Pair.lower_entry(self) -> Entry { Entry { row: @column, column: @row, value: @lower } }

// An entry, and its index in the list.
data Term { entry: Entry, index: Size }

// Returns the entry's place or its mirror, whichever is in the upper half.
fn Term.upper_place(self) -> (Size, Size) {
  (min(@entry.row, @entry.column), max(@entry.row, @entry.column))
}

// No two keys tie, so there's just one order, however a sort is shared among threads. A nested
// tuple would take twice as long to sort by.
fn Term.key(self) -> (Size, Size, Size) {
  (row, column) = @upper_place()
  (row, column, @index)
}

fn sorted_terms(entries: [Entry]) -> List<Term> {
  claim never panics
  claim are_sorted_terms(result, entries)

  var terms = List.filled_by(entries.size, index => Term { entry: entries[index], index })
  parallel.sort_by(edit terms, term => term.key())
  terms
}

// Returns a pair for each place in the upper half that has entries, or whose mirror has. If the
// entries are one half of a matrix, the other half gets the same sums.
pub fn add_up(entries: [Entry], half: Half?) -> List<Pair> {
  claim never panics
  claim are_the_sums(result, entries, half)

  terms = sorted_terms(entries)
  var pairs = List<Pair>(), upper: F64? = none, lower: F64? = none
  for k, term in terms {
    invariant if k < terms.size {
      has_sums_before(upper, lower, entries, terms[k], terms[k].index)
    }

    invariant every pair in pairs { pair.is_summed_from(entries, half) }
    invariant every n in 0..k {
      (k < terms.size and terms[n].upper_place() == terms[k].upper_place())
        or has_pair(pairs, terms[n].entry.row, terms[n].entry.column)
    }

    entry = term.entry
    if entry.row <= entry.column { upper = plus(upper, entry.value) }
    if entry.row >= entry.column { lower = plus(lower, entry.value) }
    proof a_run_skips_nothing(terms, entries, k)
    if k + 1 < terms.size and terms[k + 1].upper_place() == term.upper_place() { continue }

    if half == :lower { upper = lower }
    if half == :upper { lower = upper }
    (row, column) = term.upper_place()
    pairs.push(Pair { row, column, upper: upper else 0.0, lower: lower else 0.0 })
    (upper, lower) = (none, none)
    proof if k + 1 < terms.size { a_run_starts_from_nothing(terms, entries, k + 1) }
  }

  pairs
}

// A sum starts from its first value, since 0.0 + -0.0 would lose the sign.
fn plus(sum: F64?, value: F64) -> F64 {
  if sum is some(before) { before + value } else { value }
}

// Returns the Structure of the matrix that the list adds up to.
pub fn structure_of(shape: Shape, entries: [Entry], half: Half?) -> Structure {
  proved require sums.is_valid(shape, entries, half)
  claim never panics
  claim result.shape == shape and sums.has_bandwidth(entries, half, result.bandwidth)
  claim result.is_symmetric == sums.is_symmetric(shape, entries, half)

  pairs = add_up(entries, half)
  band = bandwidth(pairs)
  proof pairs_have_the_bandwidth(pairs, entries, half, band)
  proof pairs_have_the_symmetry(pairs, entries, half, shape)
  Structure { shape, bandwidth: band, is_symmetric: is_symmetric(pairs, shape) }
}

fn bandwidth(pairs: [Pair]) -> Band {
  claim never panics
  claim is_bandwidth(result.below, result.above, pairs)

  var below = 0, above = 0
  for pair in pairs {
    if pair.upper != 0.0 { above = max(above, pair.column - pair.row) }
    if pair.lower != 0.0 { below = max(below, pair.column - pair.row) }
  }

  Band { below, above }
}

fn is_symmetric(pairs: [Pair], shape: Shape) -> Bool {
  shape.rows == shape.columns and not pairs.any(pair => differ(pair.upper, pair.lower))
}

// Returns the first sum, reading by rows, that wouldn't read the same in the layout.
pub fn first_loss(pairs: [Pair], shape: Shape, layout: Layout) -> Loss? {
  claim never panics
  claim if result is some(loss) {
    is_lost(loss.entry, loss.mirror, layout, shape) and any pair in pairs { pair.has_sums_of(loss) }
  }

  claim every pair in pairs {
    is_reached_if_lost(result, pair.upper_entry(), pair.lower, layout, shape)
      and is_reached_if_lost(result, pair.lower_entry(), pair.upper, layout, shape)
  }

  stored = layouts.stored_band(layout, shape)
  covered = layouts.covered_band(layout, shape)
  var first: Loss? = none
  for pair in pairs {
    for (entry, mirror) in [(pair.upper_entry(), pair.lower), (pair.lower_entry(), pair.upper)] {
      diagonal = entry.column - entry.row
      if stored.has(diagonal) { continue }
      if not differ(entry.value, if covered.has(diagonal) { mirror } else { 0.0 }) { continue }
      if first is some(found)
          and (found.entry.row, found.entry.column) < (entry.row, entry.column) {
        continue
      }

      first = Loss { entry, mirror }
    }
  }

  first
}

// Returns the `size` values of a layout, with zeros wherever there's no sum.
pub fn packed(pairs: [Pair], shape: Shape, layout: Layout, size: Size) -> List<F64> {
  proved require layout.size(shape) == size
  claim never panics
  claim result.size == size and is_packed(result, pairs, shape, layout)

  var values = List.filled(size, 0.0)
  for pair in pairs {
    store(pair.upper_entry(), shape, layout, edit values)
    store(pair.lower_entry(), shape, layout, edit values)
  }

  values
}

// Writes an entry, if the layout has a place for it.
inline fn store(entry: Entry, shape: Shape, layout: Layout, edit values: [F64]) {
  spec lines = layouts.lines_of(layout, shape)

  proved require layout.size(shape) == values.size
  claim never panics
  claim every i: Int, j: Int {
    if layout.stores(shape, i, j) {
      identical(
        value_at(values, lines.at(i, j)),
        if entry.is_at(i, j) { entry.value } else { value_at(old values, lines.at(i, j)) },
      )
    }
  } by {
    // So writing one entry leaves the others alone.
    positions.are_never_shared(layout, shape, (i, j), (entry.row, entry.column))
  }

  claim every at, value in values {
    identical(value, (old values)[at]) or layout.has_entry_at(shape, at)
  }

  // Unless the shape is square, a place's mirror may be outside it.
  if entry.row >= shape.rows or entry.column >= shape.columns { return }
  if layout.position(shape, entry.row, entry.column) is some(at) { values[at] = entry.value }
}

// Whether each pair is right, and every place that has no pair is 0.0.
pub spec fn are_the_sums(pairs: [Pair], entries: [Entry], half: Half?) -> Bool {
  (every pair in pairs { pair.is_summed_from(entries, half) }) and every i: Int, j: Int {
    has_pair(pairs, i, j) or identical(summed_at(entries, half, i, j), 0.0)
  }
}

spec fn Pair.is_summed_from(self, entries: [Entry], half: Half?) -> Bool {
  @row <= @column
    and identical(@upper, summed_at(entries, half, @row, @column))
    and identical(@lower, summed_at(entries, half, @column, @row))
}

spec fn has_pair(pairs: [Pair], i: Int, j: Int) -> Bool {
  any pair in pairs { pair.row == min(i, j) and pair.column == max(i, j) }
}

spec fn Pair.has_sums_of(self, loss: Loss) -> Bool {
  (identical(loss.entry, @upper_entry()) and identical(loss.mirror, @lower))
    or (identical(loss.entry, @lower_entry()) and identical(loss.mirror, @upper))
}

spec fn is_bandwidth(below: Int, above: Int, pairs: [Pair]) -> Bool {
  (every pair in pairs {
    (pair.lower == 0.0 or pair.column - pair.row <= below)
      and (pair.upper == 0.0 or pair.column - pair.row <= above)
  })
    and (below == 0 or any pair in pairs { pair.lower != 0.0 and pair.column - pair.row == below })
    and (above == 0 or any pair in pairs { pair.upper != 0.0 and pair.column - pair.row == above })
}

spec fn is_lost(entry: Entry, mirror: F64, layout: Layout, shape: Shape) -> Bool {
  is_covered = layouts.covered_band(layout, shape).has(entry.column - entry.row)
  not layouts.stored_band(layout, shape).has(entry.column - entry.row)
    and not reads_the_same(entry.value, if is_covered { mirror } else { 0.0 })
}

spec fn is_reached_if_lost(
  first: Loss?,
  entry: Entry,
  mirror: F64,
  layout: Layout,
  shape: Shape,
) -> Bool {
  not is_lost(entry, mirror, layout, shape) or is_reached_by(first, entry.row, entry.column)
}

// Whether each place that's stored has its pair's sum, and all the other values are 0.0.
spec fn is_packed(values: [F64], pairs: [Pair], shape: Shape, layout: Layout) -> Bool {
  (every at, value in values { identical(value, 0.0) or layout.has_entry_at(shape, at) })
    and every i: Int, j: Int {
      if layout.stores(shape, i, j) {
        is_value_from(pairs, i, j, value_at(values, layouts.lines_of(layout, shape).at(i, j)))
      }
    }
}

spec fn is_value_from(pairs: [Pair], i: Int, j: Int, value: F64) -> Bool {
  (identical(value, 0.0) and not has_pair(pairs, i, j)) or any pair in pairs {
    (pair.upper_entry().is_at(i, j) and identical(value, pair.upper))
      or (pair.lower_entry().is_at(i, j) and identical(value, pair.lower))
  }
}

// Whether there's a term for each entry, in the order of their keys.
spec fn are_sorted_terms(terms: [Term], entries: [Entry]) -> Bool {
  (every term in terms {
    term.index < entries.size and identical(term.entry, entries[term.index])
  })
    and (every index in 0..entries.size {
      any term in terms { term.index == index }
    })
    and every k in 0..terms.size, n in 0..k { terms[n].key() < terms[k].key() }
}

// Whether these are the sums of the first `count` entries, at the term's upper place and its
// mirror.
spec fn has_sums_before(
  upper: F64?,
  lower: F64?,
  entries: [Entry],
  term: Term,
  count: Int,
) -> Bool {
  (i, j) = term.upper_place()
  identical(upper, running_sum(entries, count, i, j))
    and identical(lower, running_sum(entries, count, j, i))
}

// A run is the terms of one pair. No entry of that pair comes before the run's first.
proof fn a_run_starts_from_nothing(terms: [Term], entries: [Entry], k: Int) {
  require are_sorted_terms(terms, entries), 0 <= k < terms.size
  require k == 0 or terms[k - 1].upper_place() != terms[k].upper_place()

  claim has_sums_before(none, none, entries, terms[k], terms[k].index)
}

// Nor does one come between two of its terms, or after its last.
proof fn a_run_skips_nothing(terms: [Term], entries: [Entry], k: Int) {
  spec place = terms[k].upper_place()
  spec start = terms[k].index + 1
  spec end = if k + 1 < terms.size and terms[k + 1].upper_place() == place {
    terms[k + 1].index
  } else {
    entries.size
  }

  require are_sorted_terms(terms, entries), 0 <= k < terms.size

  claim identical(
    running_sum(entries, end, place.0, place.1),
    running_sum(entries, start, place.0, place.1),
  )
  claim identical(
    running_sum(entries, end, place.1, place.0),
    running_sum(entries, start, place.1, place.0),
  )

  sums.other_places_add_nothing(entries, start, end, place.0, place.1)
  sums.other_places_add_nothing(entries, start, end, place.1, place.0)
}

proof fn pairs_have_the_bandwidth(pairs: [Pair], entries: [Entry], half: Half?, band: Band) {
  require are_the_sums(pairs, entries, half), is_bandwidth(band.below, band.above, pairs)

  claim sums.has_bandwidth(entries, half, band)
}

proof fn pairs_have_the_symmetry(pairs: [Pair], entries: [Entry], half: Half?, shape: Shape) {
  require are_the_sums(pairs, entries, half)

  claim is_symmetric(pairs, shape) == sums.is_symmetric(shape, entries, half)
}
