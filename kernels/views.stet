import ../bounds { max_packed_side, max_size }
import ../floats { value_at }
import ../layouts { Layout, Lines, Shape }
import ../positions
import ./regions { Cell, Region, Span }

// Some of a matrix's stored entries. A region never includes padding, so no kernel reads any.
pub data View { values: [F64], lines: Lines, region: Region }

pub spec fn View.value(self, row: Int, column: Int) -> F64 {
  value_at(@values, @lines.at(row, column))
}

// What the view leaves out is zero.
pub spec fn View.entry(self, row: Int, column: Int) -> F64 {
  if @region.has(row, column) { @value(row, column) } else { 0.0 }
}

pub spec fn View.is_nonzero(self, row: Int, column: Int) -> Bool {
  @region.has(row, column) and @value(row, column) != 0.0
}

pub spec fn View.has_nonzero_on(self, diagonal: Int) -> Bool {
  any row: Int, column: Int { column - row == diagonal and @is_nonzero(row, column) }
}

// Whether the entry is on one of the region's lines, at a place that one of them has. A diagonal's
// places can be counted by rows or by columns.
pub spec fn View.spans(self, row: Int, column: Int) -> Bool {
  Region { rows, columns, diagonals } = @region
  if @lines.order is not :by_diagonals { return rows.has(row) and columns.has(column) }
  diagonals.has(column - row) and (rows.has(row) or columns.has(column))
}

pub spec fn View.is_in_range(self, row: Int, column: Int) -> Bool {
  0 <= @lines.at(row, column) < @values.size
}

// Whether all that it spans can be read without leaving its values, even where it stores nothing.
pub spec fn View.is_readable(self) -> Bool {
  @region.is_sound()
    and @lines.is_moderate()
    and (@lines.starts.growth == 0
      or (@region.rows.end < max_packed_side and @region.columns.end < max_packed_side))
    and every i: Int, j: Int {
      if @spans(i, j) { @is_in_range(i, j) }
    }
}

// Returns all that a layout stores.
pub fn View.of(values: [F64], layout: Layout, shape: Shape) -> View {
  proved require layout.size(shape) == values.size
  claim never panics
  claim identical(result.values, values) and result.lines == layouts.lines_of(layout, shape)
  claim result.region == Region.stored_by(layout, shape)
  claim result.is_readable()

  view = View {
    values,
    lines: layouts.lines_within_size(layout, shape),
    region: Region.stored_by(layout, shape),
  }

  prove every i: Int, j: Int {
    if view.spans(i, j) { view.is_in_range(i, j) }
  } by {
    positions.near_the_band_are_within_the_size(layout, shape, i, j)
  }

  view
}

pub fn View.transposed(self) -> View {
  proved require @is_readable()
  claim never panics
  claim result.is_readable()
  claim identical(result.values, @values) and result.region == @region.transposed()
  claim every i: Int, j: Int { result.lines.at(i, j) == @lines.at(j, i) }
  claim every i: Int, j: Int { result.is_nonzero(i, j) == @is_nonzero(j, i) }

  View { values: @values, lines: @lines.transposed(), region: @region.transposed() }
}

pub fn View.within(self, region: Region) -> View {
  proved require @is_readable() and region.is_moderate()
  claim never panics
  claim identical(result.values, @values) and result.lines == @lines
  claim every i: Int, j: Int {
    result.region.has(i, j) == (@region.has(i, j) and region.has(i, j))
  }

  claim result.region.is_inside(@region) and result.region.is_inside(region)
  claim result.is_readable()

  View { ..self, region: @region.within(region) }
}

pub fn View.on_rows(self, rows: Span) -> View {
  proved require @is_readable() and rows.is_moderate()

  @within(Region { ..@region, rows })
}

pub fn View.on_row(self, row: Int) -> View {
  proved require @is_readable() and 0 <= row < max_size

  @on_rows(Span { start: row, end: row + 1 })
}

pub fn View.down_to(self, found: Cell?) -> View {
  proved require @is_readable() and regions.is_moderate_if_found(found)

  if found is some((row, _)) { @on_rows(Span { ..@region.rows, end: row + 1 }) } else { self }
}

// Returns the index of one of its entries.
pub inline fn View.position(self, row: Int, column: Int) -> Int {
  proved require @is_readable() and @region.has(row, column)
  claim never panics
  claim result == @lines.at(row, column) and @is_in_range(row, column)

  @lines.position(row, column)
}

pub fn View.get(self, row: Int, column: Int) -> F64 {
  proved require @is_readable() and @region.has(row, column)
  claim never panics
  claim identical(result, @value(row, column))

  @values[@position(row, column)]
}

pub spec fn View.has_run(self, line: Int, places: Span) -> Bool {
  outline = @region.along(@lines.order)
  outline.lines.has(line) and places.is_inside(outline.places)
}

// Returns the values at some of a line's places.
pub inline fn View.run(self, line: Int, places: Span) -> [F64] {
  proved require @is_readable()
  proved require places.end <= places.start or @has_run(line, places)
  claim never panics
  claim result.size == max(places.end - places.start, 0)
  claim every place in places.start..places.end {
    identical(result[place - places.start], value_at(@values, @lines.starts.at(line) + place))
  }

  if places.is_empty() { return @values[..0] }
  prove every place in [places.start, places.end - 1] {
    match @lines.order {
      :by_rows => @is_in_range(line, place)
      :by_columns => @is_in_range(place, line)
      :by_diagonals => @is_in_range(place - line, place)
    }
  }

  start = @lines.starts.of_line(line)
  @values[start + places.start..start + places.end]
}

pub fn View.on_columns(self, columns: Span) -> View {
  proved require @is_readable() and columns.is_moderate()

  @within(Region { ..@region, columns })
}

pub fn View.on_diagonals(self, diagonals: Span) -> View {
  proved require @is_readable() and diagonals.is_moderate()

  @within(Region { ..@region, diagonals })
}

// A whole matrix, as the kernels see it.
pub data Source { stored: View, is_mirrored: Bool }

pub fn Source.of(values: [F64], layout: Layout, shape: Shape) -> Source {
  proved require layout.size(shape) == values.size
  claim never panics
  claim result.is_valid(shape)

  Source { stored: View.of(values, layout, shape), is_mirrored: layout.is_mirrored() }
}

// It stores a band of the shape. If it's mirrored or packed, that's on one side of the main
// diagonal.
pub spec fn Source.is_valid(self, shape: Shape) -> Bool {
  Region { rows, columns, diagonals } = @stored.region
  is_one_sided = diagonals.start == 0 or diagonals.end == 1
  @stored.region.is_band()
    and @stored.is_readable()
    and (diagonals.end <= diagonals.start
      or rows.end == min(shape.rows, columns.end - diagonals.start))
    and 0 <= rows.start
    and rows.end <= shape.rows
    and 0 <= columns.start
    and columns.end <= shape.columns
    and (shape.rows != shape.columns or rows == columns)
    and (not @is_mirrored
      or (shape.rows == shape.columns and rows.end == shape.rows and is_one_sided))
    and (@stored.lines.starts.growth == 0 or is_one_sided)
}

pub spec fn Source.has(self, row: Int, column: Int) -> Bool {
  @stored.region.has(row, column) or (@is_mirrored and @stored.region.has(column, row))
}

// A mirrored source stores one half of a square.
pub spec fn Source.is_half_if_mirrored(self) -> Bool {
  Region { rows, columns, diagonals } = @stored.region
  not @is_mirrored or (rows == columns and (diagonals.start == 0 or diagonals.end == 1))
}

// Returns any entry, whether it's stored, mirrored or left out as a zero.
pub spec fn Source.entry(self, row: Int, column: Int) -> F64 {
  if @stored.region.has(row, column) { return @stored.value(row, column) }
  if @is_mirrored and @stored.region.has(column, row) { return @stored.value(column, row) }
  0.0
}

// This is `entry` for code.
pub inline fn Source.get(self, row: Size, column: Size) -> F64 {
  proved require @stored.is_readable()
  claim never panics
  claim identical(result, @entry(row, column))

  if @stored.region.contains(row, column) { return @stored.get(row, column) }
  if @is_mirrored and @stored.region.contains(column, row) { return @stored.get(column, row) }
  0.0
}

// Returns the entries that are read from the other side of the main diagonal.
pub fn Source.mirror(self) -> View {
  require @is_mirrored
  proved require @stored.is_readable()
  claim never panics
  claim result.is_readable()
  claim identical(result.values, @stored.values) and result.region == @stored.region.mirror()
  claim every i: Int, j: Int { result.lines.at(i, j) == @stored.lines.at(j, i) }

  View { ..@stored.transposed(), region: @stored.region.mirror() }
}

// Returns the entries that are stored or mirrored.
pub fn Source.covered(self) -> Region {
  proved require @stored.region.is_sound()
  claim never panics
  claim result.is_moderate()
  claim if @is_half_if_mirrored() {
    every i: Int, j: Int {
      if @has(i, j) { result.has(i, j) }
    }
  }

  region = @stored.region
  if not @is_mirrored { return region }
  reach = max(-region.diagonals.start, region.diagonals.end - 1)
  Region { ..region, diagonals: Span { start: -reach, end: reach + 1 } }
}
