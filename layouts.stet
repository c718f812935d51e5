// The layouts: which entries each one stores, where it puts them, and how much room that takes.
//
// Rows and columns count from 0. Diagonal d holds the entries whose column - row is d, so the main
// diagonal is 0, and those above it are positive.
import ./bounds { max_distance, max_packed_side, max_size, max_term }
import ./positions

pub data Shape { rows: Size, columns: Size }

pub data Entry { row: Size, column: Size, value: F64 }

// An entry that wouldn't read the same in some layout, and the value across the main diagonal from
// it. That's 0.0 if it's outside the matrix.
pub data Loss { entry: Entry, mirror: F64 }

// A number of diagonals on each side of the main one.
pub data Band { below: Size, above: Size }

pub type Half = lower | upper

// Which entries are next to each other in memory.
pub type Order = by_rows | by_columns
pub type BandOrder = by_rows | by_columns | by_diagonals

// By columns, the first five are LAPACK's GE, TP, SP, GB and SB.
pub type Layout =
  | full(Order)
  | triangular(Half, Order)
  | symmetric(Half, Order)
  | banded(Band, BandOrder)
  | symmetric_banded(Half, Size, BandOrder)  // The Size counts the diagonals beside the main one.
  | diagonal

Shape is Shown {
  fn text(self) -> Text { "{@rows} x {@columns}" }
}

Entry is Shown {
  fn text(self) -> Text { "the {@value} at row {@row}, column {@column}" }
}

// Whether the half that's left out reads as a mirror of the stored one, and not as zeros.
pub fn Layout.is_mirrored(self) -> Bool { self is :symmetric(_, _) | :symmetric_banded(_, _, _) }

internal fn Layout.is_banded(self) -> Bool { self is :banded(_, _) | :symmetric_banded(_, _, _) }

// Triangular and symmetric layouts are only for square matrices.
pub fn Layout.suits(self, shape: Shape) -> Bool {
  shape.rows == shape.columns or not (@is_mirrored() or self is :triangular(_, _))
}

// Returns how many values the layout takes, counting a band's padding. Returns none if it doesn't
// suit the shape, or if the number is too large to be a Size.
pub fn Layout.size(self, shape: Shape) -> Size? {
  claim never panics

  if @suits(shape) { Size.of(value_count(self, shape)) } else { none }
}

pub fn value_count(layout: Layout, shape: Shape) -> i128 {
  rows = i128(shape.rows)
  columns = i128(shape.columns)
  match layout {
    :full(_) => rows * columns
    :triangular(_, _) | :symmetric(_, _) => rows * (rows + 1) / 2
    :banded(band, order) => band.width() * if order is :by_rows { rows } else { columns }
    :symmetric_banded(_, reach, _) => (reach + 1) * rows
    :diagonal => min(rows, columns)
  }
}

// Returns the index of an entry among the layout's values, or none if the layout leaves it out.
pub fn Layout.position(self, shape: Shape, row: Size, column: Size) -> Int? {
  require @size(shape) is not none, row < shape.rows, column < shape.columns
  claim never panics
  claim (result is not none) == @stores(shape, row, column)
  claim if result is some(at) { at == lines_of(self, shape).at(row, column) }
  claim if result is some(at) { 0 <= at < value_count(self, shape) }

  if not stored_band(self, shape).has(column - row) { return none }
  proof positions.are_within_the_size(self, shape, row, column)
  lines_within_size(self, shape).position(row, column)
}

pub spec fn Entry.is_at(self, row: Int, column: Int) -> Bool { @row == row and @column == column }

// Whether a search has found this entry, or one that comes before it, reading by rows.
pub spec fn is_reached_by(found: Loss?, row: Int, column: Int) -> Bool {
  found is some(loss) and (loss.entry.row, loss.entry.column) <= (row, column)
}

pub spec fn Shape.has(self, row: Int, column: Int) -> Bool {
  0 <= row < @rows and 0 <= column < @columns
}

pub spec fn Layout.stores(self, shape: Shape, row: Int, column: Int) -> Bool {
  band = stored_band(self, shape)
  shape.has(row, column) and -band.below <= column - row <= band.above
}

// Whether an index among the values is some entry's, and not padding.
pub spec fn Layout.has_entry_at(self, shape: Shape, at: Int) -> Bool {
  any i: Int, j: Int {
    @stores(shape, i, j) and lines_of(self, shape).at(i, j) == at
  }
}

fn Band.width(self) -> Int { @below + 1 + @above }
internal fn Band.has(self, diagonal: Int) -> Bool { -@below <= diagonal <= @above }

// The main diagonal is in both halves.
internal fn Half.has(self, row: Int, column: Int) -> Bool {
  match self {
    :lower => row >= column
    :upper => row <= column
  }
}

// This is `Half.has` for claims. With no half, it's true of any entry.
pub spec fn is_in_half(half: Half?, row: Int, column: Int) -> Bool {
  not (half == :lower and row < column) and not (half == :upper and column < row)
}

fn Half.band(self, reach: Size) -> Band {
  match self {
    :lower => Band { below: reach, above: 0 }
    :upper => Band { below: 0, above: reach }
  }
}

// Returns the diagonals that a layout stores. The band may reach past the matrix's corners.
pub fn stored_band(layout: Layout, shape: Shape) -> Band {
  match layout {
    :full(_) => Band { below: shape.rows, above: shape.columns }
    :triangular(half, _) | :symmetric(half, _) => half.band(shape.rows)
    :banded(band, _) => band
    :symmetric_banded(half, reach, _) => half.band(reach)
    :diagonal => Band { below: 0, above: 0 }
  }
}

// Returns the diagonals that a layout stores or mirrors. Outside them, every entry reads as zero.
pub fn covered_band(layout: Layout, shape: Shape) -> Band {
  stored = stored_band(layout, shape)
  if layout.is_mirrored() { stored.with_mirror() } else { stored }
}

internal fn Band.with_mirror(self) -> Band {
  Band { below: max(@below, @above), above: max(@below, @above) }
}

// Every layout is a series of lines, which are rows, columns or diagonals, and each line's entries
// are next to each other. An entry's place on a column is its row, and on other lines its column.
pub data Lines { order: BandOrder, starts: Starts }
  where order is not :by_diagonals or starts.growth == 0

// Where each line's place 0 is, or would be if the line stored it. The distance from one line to
// the next grows by `growth` each time, which is 1 or -1 in a packed triangle, and otherwise 0.
pub data Starts { origin: Int = 0, stride: Int = 0, growth: Int = 0 }

// This is `of_line` for claims, whose arithmetic can't overflow.
pub spec fn Starts.at(self, line: Int) -> Int {
  opaque
  @origin + @stride * line + @growth * line * (line + 1) / 2
}

pub fn Starts.of_line(self, line: Int) -> Int {
  proved require @is_safe_at(line)
  claim never panics
  claim result == @at(line)

  proof a_safe_start_fits(self, line)
  @origin + @stride * line + @growth * line * (line + 1) / 2
}

// These bounds hold for the lines of any layout whose size is a Size.
pub spec fn Starts.is_moderate_on(self, first: Int, end: Int) -> Bool {
  -2 * max_size <= @origin <= 2 * max_size
    and -3 * max_size <= @stride <= 3 * max_size
    and (@growth == 0
      or (-1 <= @growth <= 1
        and 0 <= @stride <= max_packed_side
        and 0 <= first
        and end <= max_packed_side))
}

// Whether `of_line` can't overflow.
pub spec fn Starts.is_safe_at(self, line: Int) -> Bool {
  @is_moderate_on(line, line + 1)
    and -2 * max_size <= line <= 2 * max_size
    and -max_distance <= @at(line) <= max_distance
}

pub proof fn a_safe_start_fits(starts: Starts, line: Int) {
  require starts.is_safe_at(line)

  claim -max_term <= starts.stride * line <= max_term
  claim -max_packed_side <= starts.growth * line <= max_packed_side
  claim -max_term <= starts.growth * line * (line + 1) <= max_term
  claim -max_packed_side <= starts.growth * (line + 1) <= max_packed_side
}

// Returns the distance from a line's start to the next one's.
pub fn Starts.step_after(self, line: Int) -> Int { @stride + @growth * (line + 1) }

// Shifts each line's places by the line's own number.
pub fn Starts.sheared(self) -> Starts {
  claim every line: Int { result.at(line) == @at(line) + line }

  Starts { ..self, stride: @stride + 1 }
}

// Returns the row, column or diagonal that an entry is on.
pub spec fn line_of(order: BandOrder, row: Int, column: Int) -> Int {
  match order {
    :by_rows => row
    :by_columns => column
    :by_diagonals => column - row
  }
}

// Whether the first entry's line comes before the second's. The highest diagonal is first in
// memory.
pub spec fn Lines.comes_before(self, i: Int, j: Int, row: Int, column: Int) -> Bool {
  match @order {
    :by_rows => i < row
    :by_columns => j < column
    :by_diagonals => j - i > column - row
  }
}

// These bounds hold for any layout whose size is a Size, and for its transpose.
pub spec fn Lines.is_moderate(self) -> Bool {
  Starts { origin, stride, growth } = @starts
  -2 * max_size <= origin <= 2 * max_size
    and (if @order is :by_diagonals {
      -max_size - 1 <= stride <= max_size
    } else {
      0 <= stride <= 2 * max_size
    })
    and (growth == 0 or (-1 <= growth <= 1 and stride < max_packed_side))
}

// Whether `position` can't overflow.
pub spec fn Lines.is_safe_at(self, row: Int, column: Int) -> Bool {
  -2 * max_size <= row <= 2 * max_size
    and -2 * max_size <= column <= 2 * max_size
    and @starts.is_safe_at(line_of(@order, row, column))
}

// This is `position` for claims.
pub spec fn Lines.at(self, row: Int, column: Int) -> Int {
  match @order {
    :by_rows => @starts.at(row) + column
    :by_columns => @starts.at(column) + row
    :by_diagonals => @starts.at(column - row) + column
  }
}

pub fn Lines.position(self, row: Int, column: Int) -> Int {
  proved require @is_safe_at(row, column)
  claim never panics
  claim result == @at(row, column)

  match @order {
    :by_rows => @starts.of_line(row) + column
    :by_columns => @starts.of_line(column) + row
    :by_diagonals => @starts.of_line(column - row) + column
  }
}

// Returns the distance between neighbors on a diagonal, or none in a packed triangle, where it
// varies. It's none too if it doesn't fit a Size, which can happen in a matrix with no entries.
pub fn Lines.diagonal_step(self) -> Size? {
  proved require @is_moderate()
  claim never panics
  claim if result is some(step) { @has_diagonal_step(step) }

  if @starts.growth != 0 { return none }
  if @order is :by_diagonals { 1 } else { Size.of(@starts.stride + 1) }
}

pub spec fn Lines.has_diagonal_step(self, step: Int) -> Bool {
  @starts.growth == 0 and step == if @order is :by_diagonals { 1 } else { @starts.stride + 1 }
}

pub proof fn steps_along_a_diagonal(lines: Lines, step: Int, row: Int, column: Int, count: Int) {
  require lines.has_diagonal_step(step)

  claim lines.at(row + count, column + count) == lines.at(row, column) + count * step
}

pub proof fn unpacked_steps_are_even(lines: Lines, row: Int, column: Int) {
  require lines.starts.growth == 0

  claim lines.at(row + 1, column) - lines.at(row, column) == lines.at(1, 0) - lines.at(0, 0)
  claim lines.at(row, column + 1) - lines.at(row, column) == lines.at(0, 1) - lines.at(0, 0)
}

// Returns the lines of the values that start at an index.
pub fn Lines.counted_from(self, at: Int) -> Lines {
  proved require @is_moderate() and 0 <= @starts.origin and 0 <= at <= max_size
  claim never panics
  claim every i: Int, j: Int { result.at(i, j) == @at(i, j) - at }

  Lines { ..self, starts: Starts { ..@starts, origin: @starts.origin - at } }
}

// Reads the same values as the matrix's transpose.
pub fn Lines.transposed(self) -> Lines {
  proved require @is_moderate()
  claim never panics
  claim result.is_moderate() and result.starts.growth == @starts.growth
  claim every i: Int, j: Int { result.at(i, j) == @at(j, i) }

  match @order {
    :by_rows => Lines { ..self, order: :by_columns }
    :by_columns => Lines { ..self, order: :by_rows }
    // Diagonal d becomes -d, and its places shift by d, as rows and columns change roles.
    :by_diagonals => Lines { ..self, starts: Starts { ..@starts, stride: -@starts.stride - 1 } }
  }
}

// Code calls this in place of `lines_of`, which can overflow if the layout is too large.
pub inline fn lines_within_size(layout: Layout, shape: Shape) -> Lines {
  proved require layout.size(shape) is not none
  claim never panics
  claim result == lines_of(layout, shape)
  claim result.is_moderate() and result.starts.origin >= 0
  claim result.starts.growth == 0
    or (shape.rows < max_packed_side and shape.columns < max_packed_side)

  lines_of(layout, shape)
}

pub fn lines_of(layout: Layout, shape: Shape) -> Lines {
  match layout {
    :full(:by_rows) => Lines { order: :by_rows, starts: Starts { stride: shape.columns } }
    :full(:by_columns) => Lines { order: :by_columns, starts: Starts { stride: shape.rows } }
    :triangular(half, order) | :symmetric(half, order) => packed_lines(half, order, shape.rows)
    :banded(band, order) => band_lines(band, order, shape.columns)
    :symmetric_banded(half, reach, order) => band_lines(half.band(reach), order, shape.columns)
    :diagonal => Lines { order: :by_diagonals, starts: Starts {} }
  }
}

fn packed_lines(half: Half, order: Order, side: Size) -> Lines {
  growing = Starts { growth: 1 }
  shrinking = Starts { stride: side, growth: -1 }
  match order {
    :by_rows => Lines { order: :by_rows, starts: if half is :lower { growing } else { shrinking } }
    :by_columns => Lines {
      order: :by_columns,
      starts: if half is :upper { growing } else { shrinking },
    }
  }
}

inline fn band_lines(band: Band, order: BandOrder, columns: Size) -> Lines {
  starts = match order {
    :by_rows => Starts { origin: band.below, stride: band.width() - 1 }
    :by_columns => Starts { origin: band.above, stride: band.width() - 1 }
    :by_diagonals => Starts { origin: band.above * columns, stride: -columns }
  }

  Lines { order, starts }
}
