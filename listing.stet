// Lists a matrix's entries.
part of matrixstore

// Returns the nonzero entries in the region, reading by rows.
fn Matrix.entries_in(self, region: Region) -> List<Entry> {
  proved require region.is_moderate()
  proved require every i: Int, j: Int {
    if region.has(i, j) { @shape.has(i, j) }
  }

  claim never panics
  claim @are_nonzero_entries(result)
    and every entry in result { region.has(entry.row, entry.column) }
  claim every i: Int, j: Int {
    if region.has(i, j) and @at(i, j) != 0.0 { has_place(result, i, j) }
  }

  outline = region.along(:by_rows)
  var entries = List<Entry>()
  for row in outline.lines.start..outline.lines.end {
    columns = outline.places_on(row)
    for column in columns.start..columns.end {
      invariant @are_nonzero_entries(entries)
      invariant every entry in entries {
        region.has(entry.row, entry.column) and (entry.row, entry.column) < (row, column)
      }

      invariant every i: Int, j: Int {
        if region.has(i, j) and @at(i, j) != 0.0 and (i, j) < (row, column) {
          has_place(entries, i, j)
        }
      }

      prove region.has(row, column)
      value = @get(row, column)
      if value != 0.0 { entries.push(Entry { row, column, value }) }
    }
  }

  entries
}
