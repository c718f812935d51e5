import ../layouts { Lines }
import ./regions { Region, Span }

// Some of a matrix's stored entries. A region never includes padding, so no kernel reads any.
pub data View { values: [F64], lines: Lines, region: Region }

pub fn View.transposed(self) -> View {
  View { values: @values, lines: @lines.transposed(), region: @region.transposed() }
}

pub fn View.within(self, region: Region) -> View { View { ..self, region: @region.within(region) } }

pub fn View.on_diagonals(self, diagonals: Span) -> View {
  View { ..self, region: @region.on_diagonals(diagonals) }
}

// A whole matrix, as the kernels see it.
pub data Source { stored: View, is_mirrored: Bool }

// Returns the entries that are read from the other side of the main diagonal.
pub fn Source.mirror(self) -> View {
  require @is_mirrored

  View { ..@stored.transposed(), region: @stored.region.mirror() }
}
