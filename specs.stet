// The terms that the claims in matrixstore.stet are written in. None of this is built, and it stays
// apart from the code that it checks, even where the two look alike.
part of matrixstore

// Checking and converting.

// Whether an entry would read differently if the matrix were forced into the layout.
spec fn Matrix.loses(self, layout: Layout, i: Int, j: Int) -> Bool {
  if layout.stores(@shape, i, j) { return false }
  is_mirrored = layout.is_mirrored() and layout.stores(@shape, j, i)
  not reads_the_same(@at(i, j), if is_mirrored { @at(j, i) } else { 0.0 })
}

spec fn Matrix.fits(self, layout: Layout) -> Bool {
  layout.size(@shape) is not none and every i: Int, j: Int { not @loses(layout, i, j) }
}

// Whether the problem is the right reason to refuse the layout.
spec fn Matrix.is_refusal(self, layout: Layout, problem: Problem) -> Bool {
  match problem {
    :nonzero(entry) => @loses_first(layout, entry)
      and entry.value != 0.0
      and not (layout.is_mirrored() and layout.stores(@shape, entry.column, entry.row))
    :unequal_mirror(entry, mirror) => @loses_first(layout, entry)
      and layout.is_mirrored()
      and layout.stores(@shape, mirror.row, mirror.column)
      and (mirror.row, mirror.column) == (entry.column, entry.row)
      and identical(mirror.value, @at(mirror.row, mirror.column))
    :not_square(shape) => shape == @shape and not layout.suits(shape)
    :too_large(shape) => shape == @shape and layout.suits(shape) and layout.size(shape) is none
    :wrong_size(_) | :outside_shape(_, _) | :other_half(_, _) | :no_layout(_) => false
  }
}

// Whether this is one of the matrix's entries, and the first that the layout would lose.
spec fn Matrix.loses_first(self, layout: Layout, entry: Entry) -> Bool {
  @shape.has(entry.row, entry.column)
    and identical(entry.value, @at(entry.row, entry.column))
    and @loses(layout, entry.row, entry.column)
    and every i: Int, j: Int {
      if @loses(layout, i, j) { entry.row < i or (entry.row == i and entry.column <= j) }
    }
}

// Inspecting.

spec fn Matrix.equals_its_transpose(self) -> Bool {
  @shape.rows == @shape.columns and every i: Int, j: Int { reads_the_same(@at(i, j), @at(j, i)) }
}

// No nonzero entry is outside the band, and no narrower one would do.
spec fn Matrix.has_bandwidth(self, band: Band) -> Bool {
  (every i: Int, j: Int {
    if @at(i, j) != 0.0 { -band.below <= j - i <= band.above }
  })
    and (band.below == 0 or any i: Int, j: Int { i - j == band.below and @at(i, j) != 0.0 })
    and (band.above == 0 or any i: Int, j: Int { j - i == band.above and @at(i, j) != 0.0 })
}

// Scaling.

// What an entry should be once the rows are scaled.
spec fn Matrix.scaled_at(self, factors: [F64], i: Int, j: Int) -> F64 {
  if @at(i, j) != 0.0 { @at(i, j) * value_at(factors, i) } else { @at(i, j) }
}

// Whether the layout reads an entry from its mirror, and scaling would make the two differ.
spec fn Matrix.scaling_loses(self, factors: [F64], i: Int, j: Int) -> Bool {
  @layout.is_mirrored()
    and not @layout.stores(@shape, i, j)
    and not reads_the_same(@scaled_at(factors, i, j), @scaled_at(factors, j, i))
}

// Whether the problem is the first reason that the matrix can't be scaled in its layout.
spec fn Matrix.is_scaling_refusal(self, factors: [F64], problem: Problem) -> Bool {
  match problem {
    :wrong_size(size) =>
      size.expected == @shape.rows and size.actual == factors.size and size.actual != size.expected
    :unequal_mirror(entry, mirror) => factors.size == @shape.rows
      and mirror.is_at(entry.column, entry.row)
      and identical(entry.value, @scaled_at(factors, entry.row, entry.column))
      and identical(mirror.value, @scaled_at(factors, mirror.row, mirror.column))
      and @scaling_loses(factors, entry.row, entry.column)
      and every i: Int, j: Int {
        if @scaling_loses(factors, i, j) { (entry.row, entry.column) <= (i, j) }
      }
    else => false
  }
}

// Building from a list.

// Whether this is the plain matrix that a valid list adds up to, in whatever layout.
internal spec fn Matrix.reads_as_sum_of(self, shape: Shape, entries: [Entry], half: Half?) -> Bool {
  @shape == shape
    and sums.is_valid(shape, entries, half)
    and every i: Int, j: Int { reads_the_same(@at(i, j), summed_at(entries, half, i, j)) }
}

// The same, down to the sign of each zero, which a refusal can name.
spec fn Matrix.is_sum_of(self, shape: Shape, entries: [Entry], half: Half?) -> Bool {
  @reads_as_sum_of(shape, entries, half)
    and every i: Int, j: Int { identical(@at(i, j), summed_at(entries, half, i, j)) }
}

// Whether the problem is the first reason that a list doesn't suit its shape and half.
spec fn is_list_refusal(shape: Shape, entries: [Entry], half: Half?, problem: Problem) -> Bool {
  match problem {
    :not_square(named) => named == shape and half is not none and shape.rows != shape.columns
    :outside_shape(entry, index) | :other_half(entry, index) => index < entries.size
      and identical(entry, entries[index])
      and sums.is_valid(shape, entries[..index], half)
      and not sums.is_valid(shape, entries[..index + 1], half)
      and (problem is :other_half(_, _)) == shape.has(entry.row, entry.column)
    else => false
  }
}

// Listing.

// Whether the list has just the nonzero entries, or those in one half, each once and by rows.
internal spec fn Matrix.is_listed_by(self, entries: [Entry], half: Half?) -> Bool {
  @are_nonzero_entries(entries)
    and (every entry in entries { is_in_half(half, entry.row, entry.column) })
    and every i: Int, j: Int {
      if @at(i, j) != 0.0 and is_in_half(half, i, j) { has_place(entries, i, j) }
    }
}

// Whether these are some of the nonzero entries, each once and by rows.
spec fn Matrix.are_nonzero_entries(self, entries: [Entry]) -> Bool {
  (every entry in entries {
    entry.value != 0.0 and identical(entry.value, @at(entry.row, entry.column))
  })
    and every k in 0..entries.size, n in 0..k {
      (entries[n].row, entries[n].column) < (entries[k].row, entries[k].column)
    }
}

spec fn has_place(entries: [Entry], i: Int, j: Int) -> Bool {
  any entry in entries { entry.is_at(i, j) }
}

// Making a matrix from rows.

proof fn equal_rows_flatten_evenly(rows: [List<F64>], columns: Size) {
  spec all = rows.flat_map(row => row)

  require every row in rows { row.size == columns }
  decreases rows.size

  claim all.size == rows.size * columns
  claim every i in 0..rows.size, j in 0..columns {
    i * columns + j < all.size and identical(all[i * columns + j], rows[i][j])
  }

  if rows.is_empty() { return }
  equal_rows_flatten_evenly(rows[..rows.size - 1], columns)
}
