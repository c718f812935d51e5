import ../layouts { Lines }
import ./regions { Cell, Region, Span }

// Some of a matrix's stored entries. A region never includes padding, so no kernel reads any.
pub data View { values: [F64], lines: Lines, region: Region }

pub fn View.transposed(self) -> View {
  View { values: @values, lines: @lines.transposed(), region: @region.transposed() }
}

pub fn View.within(self, region: Region) -> View { View { ..self, region: @region.within(region) } }

pub fn View.on_rows(self, rows: Span) -> View { View { ..self, region: @region.on_rows(rows) } }

pub fn View.on_row(self, row: Int) -> View { @on_rows(Span { start: row, end: row + 1 }) }
pub fn View.down_to(self, found: Cell?) -> View { View { ..self, region: @region.down_to(found) } }

// Returns the values at some of a line's places.
pub inline fn View.run(self, line: Int, places: Span) -> [F64] {
  if places.is_empty() { return @values[..0] }
  start = @lines.starts.of_line(line)
  @values[start + places.start..start + places.end]
}

pub fn View.on_columns(self, columns: Span) -> View { @within(Region { ..@region, columns }) }

pub fn View.on_diagonals(self, diagonals: Span) -> View {
  View { ..self, region: @region.on_diagonals(diagonals) }
}

// A whole matrix, as the kernels see it.
pub data Source { stored: View, is_mirrored: Bool }

// Returns the entries that are read from the other side of the main diagonal.
pub fn Source.mirror(self) -> View {
  require @is_mirrored

  View { ..@stored.transposed(), region: @stored.region.mirror() }
}

// Returns the entries that are stored or mirrored.
pub fn Source.covered(self) -> Region {
  region = @stored.region
  if not @is_mirrored { return region }
  reach = max(-region.diagonals.start, region.diagonals.end - 1)
  Region { ..region, diagonals: Span { start: -reach, end: reach + 1 } }
}
