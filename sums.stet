// What a list of entries means. This is for claims, and assembly.stet is the code that it checks.
import ./floats { reads_the_same }
import ./layouts { Band, Entry, Half, Shape, is_in_half }

// Returns an entry of the plain full matrix that the list adds up to.
pub spec fn summed_at(entries: [Entry], half: Half?, i: Int, j: Int) -> F64 {
  (row, column) = if is_in_half(half, i, j) { (i, j) } else { (j, i) }
  running_sum(entries, entries.size, row, column) else 0.0
}

// Adds up, from left to right, those of the first `count` entries that are at a place.
pub spec fn running_sum(entries: [Entry], count: Int, i: Int, j: Int) -> F64? {
  claim (result is not none) == any k in 0..min(count, entries.size) { entries[k].is_at(i, j) }

  if count <= 0 { return none }
  before = running_sum(entries, count - 1, i, j)
  last = entries.get(count - 1) else return before
  if not last.is_at(i, j) { return before }
  if before is some(sum) { sum + last.value } else { last.value }
}

// Whether the list suits the shape and the half.
pub spec fn is_valid(shape: Shape, entries: [Entry], half: Half?) -> Bool {
  (half is none or shape.rows == shape.columns) and every entry in entries {
    shape.has(entry.row, entry.column) and is_in_half(half, entry.row, entry.column)
  }
}

// No nonzero sum is outside the band, and no narrower one would do.
pub spec fn has_bandwidth(entries: [Entry], half: Half?, band: Band) -> Bool {
  (every i: Int, j: Int {
    if summed_at(entries, half, i, j) != 0.0 { -band.below <= j - i <= band.above }
  })
    and (band.below == 0 or any i: Int, j: Int {
      i - j == band.below and summed_at(entries, half, i, j) != 0.0
    })
    and (band.above == 0 or any i: Int, j: Int {
      j - i == band.above and summed_at(entries, half, i, j) != 0.0
    })
}

pub spec fn is_symmetric(shape: Shape, entries: [Entry], half: Half?) -> Bool {
  shape.rows == shape.columns and every i: Int, j: Int {
    reads_the_same(summed_at(entries, half, i, j), summed_at(entries, half, j, i))
  }
}

pub proof fn other_places_add_nothing(entries: [Entry], start: Int, end: Int, i: Int, j: Int) {
  require 0 <= start <= end <= entries.size
  require every k in start..end { not entries[k].is_at(i, j) }
  decreases end

  claim identical(running_sum(entries, end, i, j), running_sum(entries, start, i, j))

  if start < end { other_places_add_nothing(entries, start, end - 1, i, j) }
}

pub proof fn a_lone_entry_is_its_sum(entries: [Entry], count: Int, i: Int, j: Int) {
  require 0 <= count <= entries.size
  require every k in 0..entries.size, n in 0..k {
    not entries[n].is_at(entries[k].row, entries[k].column)
  }

  decreases count

  claim every k in 0..count {
    if entries[k].is_at(i, j) {
      identical(running_sum(entries, count, i, j), some(entries[k].value))
    }
  }

  if count > 0 { a_lone_entry_is_its_sum(entries, count - 1, i, j) }
}
