// The parts of a matrix that the kernels work on.
import ../bounds { max_distance, max_items, max_packed_side, max_size }
import ../layouts { Band, BandOrder, Layout, Lines, Shape, Starts }
import ./vectors { lanes }

// The numbers in start..end. It's empty unless start < end.
pub data Span { start: Int, end: Int }

pub fn Span.of_band(band: Band) -> Span { Span { start: -band.below, end: band.above + 1 } }

pub spec fn Span.has(self, n: Int) -> Bool { @start <= n < @end }

pub spec fn Span.is_inside(self, other: Span) -> Bool {
  other.start <= @start and @end <= other.end
}

pub fn Span.size(self) -> Int { max(@end - @start, 0) }
pub fn Span.is_empty(self) -> Bool { @end <= @start }

// Whether both ends are a Size or the negative of one.
pub fn Span.is_within_sizes(self) -> Bool {
  -max_size <= @start <= max_size and -max_size <= @end <= max_size
}

// Whether both ends are small enough that a few sums of them can't overflow.
pub spec fn Span.is_moderate(self) -> Bool {
  -max_distance < @start <= max_distance and -max_distance < @end <= max_distance
}

pub type Distance = Int where -max_distance <= it <= max_distance

pub fn Span.within(self, other: Span) -> Span {
  Span { start: max(@start, other.start), end: min(@end, other.end) }
}

pub fn Span.shifted(self, by: Int) -> Span { Span { start: @start + by, end: @end + by } }
pub fn Span.negated(self) -> Span { Span { start: 1 - @end, end: 1 - @start } }

// Returns one of `count` nearly equal pieces.
pub fn Span.piece(self, number: Int, count: Int) -> Span {
  proved require 0 <= number < count and @start <= @end and @is_moderate()
  claim never panics
  claim result.start == @start + (@end - @start) * number / count
  claim result.end == @start + (@end - @start) * (number + 1) / count

  size = i128(@size())
  Span {
    start: @start + Int(size * number / count),
    end: @start + Int(size * (number + 1) / count),
  }
}

pub proof fn pieces_are_even(span: Span, number: Int, count: Int, most: Int) {
  spec size = span.end - span.start
  spec start = size * number / count
  spec end = size * (number + 1) / count

  require 0 <= number < count and size >= 0

  claim 0 <= start <= end <= size
  claim if size <= most * count { end - start <= most }
}

// Drops 0 from a span that starts or ends with it.
pub fn Span.without_zero(self) -> Span {
  Span { start: if @start == 0 { 1 } else { @start }, end: if @end == 1 { 0 } else { @end } }
}

// Returns every a - b, where a is in this span and b is in the other.
pub fn Span.minus(self, other: Span) -> Span {
  if @is_empty() or other.is_empty() { return Span { start: 0, end: 0 } }
  Span { start: @start - (other.end - 1), end: @end - other.start }
}

// A row and a column.
pub type Cell = (Int, Int)

// Whether a search has found this entry, or one that comes before it, reading by rows.
pub spec fn is_found_by(found: Cell?, i: Int, j: Int) -> Bool {
  found is some((row, column)) and (row < i or (row == i and column <= j))
}

pub spec fn is_moderate_if_found(found: Cell?) -> Bool {
  if found is some((row, _)) { 0 <= row < max_size } else { true }
}

// Returns whichever comes first, reading by rows.
pub fn earlier(a: Cell?, b: Cell?) -> Cell? {
  if a is some(first) and b is some(second) and second < first { b } else { a else b }
}

// The entries that are in all three spans. Rectangles, triangles and bands all have this form.
pub data Region { rows: Span, columns: Span, diagonals: Span }

pub spec fn Region.has(self, row: Int, column: Int) -> Bool {
  @rows.has(row) and @columns.has(column) and @diagonals.has(column - row)
}

// This is `has` for code.
pub fn Region.contains(self, row: Size, column: Size) -> Bool {
  @rows.start <= row < @rows.end
    and @columns.start <= column < @columns.end
    and @diagonals.start <= column - row < @diagonals.end
}

pub spec fn Region.is_inside(self, other: Region) -> Bool {
  @rows.is_inside(other.rows)
    and @columns.is_inside(other.columns)
    and @diagonals.is_inside(other.diagonals)
}

pub spec fn Region.is_moderate(self) -> Bool {
  @rows.is_moderate() and @columns.is_moderate() and @diagonals.is_moderate()
}

// Whether each of its rows, columns and diagonals has an entry.
pub spec fn Region.is_trimmed(self) -> Bool {
  Region { rows, columns, diagonals } = self
  if rows.end <= rows.start {
    return columns.end <= columns.start and diagonals.end <= diagonals.start
  }

  columns.start < columns.end
    and diagonals.start < diagonals.end
    and columns.start - diagonals.end < rows.start
    and rows.end <= columns.end - diagonals.start
    and rows.start + diagonals.start <= columns.start
    and columns.end < rows.end + diagonals.end
    and columns.start - rows.end < diagonals.start
    and diagonals.end <= columns.end - rows.start
}

// Whether it's a trimmed part of some matrix.
pub spec fn Region.is_sound(self) -> Bool {
  @is_trimmed()
    and @is_moderate()
    and 0 <= @rows.start
    and @rows.end <= max_size
    and 0 <= @columns.start
    and @columns.end <= max_size
}

// Whether it's a band around the main diagonal, each of whose diagonals starts in row or column 0.
pub spec fn Region.is_band(self) -> Bool {
  @diagonals.end <= @diagonals.start
    or (@diagonals.has(0)
      and @rows.start == 0
      and @columns.start == 0
      and -@diagonals.start < @rows.end
      and @diagonals.end <= @columns.end)
}

inline fn Region.of_band(shape: Shape, band: Band) -> Region {
  Region {
    rows: Span { start: 0, end: shape.rows },
    columns: Span { start: 0, end: shape.columns },
    diagonals: Span.of_band(band),
  }.trimmed()
}

pub fn Region.whole(shape: Shape) -> Region {
  claim never panics
  claim every i: Int, j: Int { result.has(i, j) == shape.has(i, j) }
  claim result.is_sound()

  Region.of_band(shape, Band { below: shape.rows, above: shape.columns })
}

pub fn Region.stored_by(layout: Layout, shape: Shape) -> Region {
  claim never panics
  claim every i: Int, j: Int { result.has(i, j) == layout.stores(shape, i, j) }
  claim result.is_band() and result.is_sound()

  Region.of_band(shape, layouts.stored_band(layout, shape))
}

pub fn Region.within(self, other: Region) -> Region {
  proved require @is_moderate() and other.is_moderate()
  claim never panics
  claim every i: Int, j: Int { result.has(i, j) == (@has(i, j) and other.has(i, j)) }
  claim result.is_inside(self) and result.is_inside(other)
  claim if @is_sound() { result.is_sound() }

  Region {
    rows: @rows.within(other.rows),
    columns: @columns.within(other.columns),
    diagonals: @diagonals.within(other.diagonals),
  }.trimmed()
}

pub fn Region.on_rows(self, rows: Span) -> Region {
  proved require @is_moderate() and rows.is_moderate()

  @within(Region { ..self, rows })
}

pub fn Region.on_diagonals(self, diagonals: Span) -> Region {
  proved require @is_moderate() and diagonals.is_moderate()

  @within(Region { ..self, diagonals })
}

pub fn Region.on_lines(self, order: BandOrder, lines: Span) -> Region {
  proved require @is_moderate() and lines.is_moderate()

  match order {
    :by_rows => @on_rows(lines)
    :by_columns => @within(Region { ..self, columns: lines })
    :by_diagonals => @on_diagonals(lines)
  }
}

// Drops the rows below an entry that a search has found, since they can't have an earlier one.
pub fn Region.down_to(self, found: Cell?) -> Region {
  proved require @is_moderate() and is_moderate_if_found(found)

  if found is some((row, _)) { @on_rows(Span { ..@rows, end: row + 1 }) } else { self }
}

pub fn Region.transposed(self) -> Region {
  Region { rows: @columns, columns: @rows, diagonals: @diagonals.negated() }
}

// Reflects a region that's on one side of the main diagonal, and leaves that diagonal out.
pub fn Region.mirror(self) -> Region {
  proved require @is_sound()
  claim never panics
  claim result.is_sound()
  claim if @diagonals.start == 0 or @diagonals.end == 1 {
    not result.diagonals.has(0)
      and every i: Int, j: Int { result.has(i, j) == (i != j and @has(j, i)) }
  }

  @on_diagonals(@diagonals.without_zero()).transposed()
}

// Drops the rows, columns and diagonals that have no entry, so that no loop visits them.
fn Region.trimmed(self) -> Region {
  proved require @is_moderate()
  claim never panics
  claim every i: Int, j: Int { result.has(i, j) == @has(i, j) }
  claim result.is_inside(self) and result.is_trimmed()

  Region {
    rows: @rows.within(@columns.minus(@diagonals)),
    columns: @columns.within(@rows.minus(@diagonals.negated())),
    diagonals: @diagonals.within(@columns.minus(@rows)),
  }
}

// A region as a series of lines. Each line has the places that are also in `slant`, which moves by
// `slope`, 1 or -1, from one line to the next.
pub data Outline { lines: Span, places: Span, slant: Span, slope: Int = 1 }

pub spec fn Outline.has(self, line: Int, place: Int) -> Bool {
  @lines.has(line)
    and @places.has(place)
    and @slant.has(if @slope > 0 { place - line } else { place + line })
}

pub spec fn Outline.is_moderate(self) -> Bool {
  @lines.is_moderate() and @places.is_moderate() and @slant.is_moderate()
}

pub spec fn Outline.first_place(self, line: Int) -> Int {
  max(@places.start, @slant.start + if @slope > 0 { line } else { -line })
}

pub spec fn Outline.is_valid(self) -> Bool { @slope == 1 or @slope == -1 }

pub fn Outline.places_on(self, line: Int) -> Span { @places.within(@slant.shifted(@slope * line)) }

// Returns the places that any of the lines has. There has to be at least one line.
pub inline fn Outline.places_on_any(self, lines: Span) -> Span {
  (a, b) = (@slope * lines.start, @slope * (lines.end - 1))
  (low, high) = if @slope > 0 { (a, b) } else { (b, a) }
  @places.within(Span { start: @slant.start + low, end: @slant.end + high })
}

pub inline fn Outline.places_on_all(self, lines: Span) -> Span {
  (a, b) = (@slope * lines.start, @slope * (lines.end - 1))
  (low, high) = if @slope > 0 { (a, b) } else { (b, a) }
  @places.within(Span { start: @slant.start + high, end: @slant.end + low })
}

// Keeps only some places, and the lines that have them.
pub fn Outline.at_places(self, kept: Span) -> Outline {
  proved require @is_valid() and @is_moderate() and kept.is_moderate()
  claim never panics
  claim result.lines.is_inside(@lines) and result.slant == @slant
  claim result.slope == @slope and result.places == @places.within(kept)
  claim every line: Int, place: Int {
    result.has(line, place) == (@has(line, place) and kept.has(place))
  }

  places = @places.within(kept)
  lines = if @slope > 0 { places.minus(@slant) } else { @slant.minus(places) }
  Outline { ..self, lines: @lines.within(lines), places }
}

// Returns the entry at one of a line's places.
pub inline fn cell_at(order: BandOrder, line: Int, place: Int) -> Cell {
  match order {
    :by_rows => (line, place)
    :by_columns => (place, line)
    :by_diagonals => (place - line, place)
  }
}

pub fn Region.along(self, order: BandOrder) -> Outline {
  match order {
    :by_rows => Outline { lines: @rows, places: @columns, slant: @diagonals }
    :by_columns => Outline { lines: @columns, places: @rows, slant: @diagonals.negated() }
    :by_diagonals => Outline { lines: @diagonals, places: @columns, slant: @rows }
  }
}

// Whether all of the region's entries have positions that could be in a slice.
pub spec fn Region.has_positions(self, lines: Lines) -> Bool {
  @is_sound()
    and lines.is_moderate()
    and (lines.starts.growth == 0
      or (@rows.end < max_packed_side and @columns.end < max_packed_side))
    and every i: Int, j: Int {
      if @has(i, j) { 0 <= lines.at(i, j) < max_items }
    }
}

// Returns the index of one of the region's entries.
pub inline fn Region.position_in(self, lines: Lines, row: Int, column: Int) -> Int {
  proved require @has_positions(lines) and @has(row, column)
  claim never panics
  claim result == lines.at(row, column)

  lines.position(row, column)
}

pub spec fn are_safe(starts: Starts, lines: Span) -> Bool {
  every line in lines.start..lines.end { starts.is_safe_at(line) }
}

// Each line has an entry, so it can't start far from the values.
pub proof fn lines_start_nearby(region: Region, lines: Lines) {
  spec span = match lines.order {
    :by_rows => region.rows
    :by_columns => region.columns
    :by_diagonals => region.diagonals
  }

  require region.has_positions(lines)

  claim every line in span.start..span.end {
    lines.starts.is_safe_at(line) and -max_size <= lines.starts.at(line) <= max_items
  } by {
    Region { rows, columns, diagonals } = region
    (i, j) = match lines.order {
      :by_rows => (line, max(columns.start, line + diagonals.start))
      :by_columns => (max(rows.start, line - diagonals.end + 1), line)
      :by_diagonals =>
        (max(rows.start, columns.start - line), max(rows.start + line, columns.start))
    }

    prove region.has(i, j) and 0 <= lines.at(i, j) < max_items
  }
}

// Where place 0 is on each of a few neighboring lines, which are numbered from 0.
pub data StripStarts { first: Distance, step: Distance, growth: Int where -1 <= it <= 1 }

pub inline fn StripStarts.of(starts: Starts, top: Int) -> StripStarts {
  proved require starts.is_safe_at(top)
  claim never panics
  claim every r in 0..lanes { result.at(r) == starts.at(top + r) }

  StripStarts { first: starts.of_line(top), step: starts.step_after(top), growth: starts.growth }
}

pub spec fn StripStarts.at(self, r: Int) -> Int {
  opaque
  @first + @step * r + @growth * (r * (r - 1) / 2)
}

pub inline fn StripStarts.of_line(self, r: Int) -> Int {
  claim result == @at(r)

  @first + @step * r + @growth * (r * (r - 1) / 2)
}
