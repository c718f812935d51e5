// The plain version that the package is tested against. It uses the package's types, but none of
// its functions except for Matrix.new.
import matrixstore { Band, BandOrder, Entry, Half, Layout, Matrix, Order, Problem, Shape }

// A row and a column.
pub type Cell = (Int, Int)

// Lists what each of a layout's values holds, in order. It's none for padding.
pub fn slots(layout: Layout, shape: Shape) -> List<Cell?> {
  match layout {
    :full(order) => cells(shape, order).map(cell => some(cell))
    :triangular(half, order) | :symmetric(half, order) =>
      cells(shape, order).filter(cell => is_in_half(cell, half)).map(cell => some(cell))
    :banded(band, order) => band_slots(shape, band.below, band.above, order)
    :symmetric_banded(:lower, reach, order) => band_slots(shape, reach, 0, order)
    :symmetric_banded(:upper, reach, order) => band_slots(shape, 0, reach, order)
    :diagonal => List.filled_by(min(shape.rows, shape.columns), i => some((i, i)))
  }
}

pub fn cells(shape: Shape, order: Order = :by_rows) -> List<Cell> {
  List.filled_by(shape.rows * shape.columns, k => match order {
    :by_rows => (k / shape.columns, k % shape.columns)
    :by_columns => (k % shape.rows, k / shape.rows)
  })
}

pub fn is_in_half(cell: Cell, half: Half) -> Bool {
  if half is :lower { cell.0 >= cell.1 } else { cell.0 <= cell.1 }
}

fn band_slots(shape: Shape, below: Int, above: Int, order: BandOrder) -> List<Cell?> {
  var all = List<Cell>()
  match order {
    :by_rows => for i in 0..shape.rows {
      for j in i - below..=i + above { all.push((i, j)) }
    }
    :by_columns => for j in 0..shape.columns {
      for i in j - above..=j + below { all.push((i, j)) }
    }
    :by_diagonals => for down in -above..=below {
      for j in 0..shape.columns { all.push((j + down, j)) }
    }
  }

  all.map(((i, j)) => if 0 <= i < shape.rows and 0 <= j < shape.columns {
    some((i, j))
  } else {
    none
  })
}

// Lists every layout, with each of the given numbers as a side of a band.
pub fn all_layouts(reaches: [Size]) -> List<Layout> {
  var all: List<Layout> = [:diagonal, :full(:by_rows), :full(:by_columns)]
  for order in BandOrder.all {
    for below in reaches {
      for above in reaches { all.push(:banded(Band { below, above }, order)) }
    }
  }

  for half in Half.all {
    for order in Order.all {
      all.extend([:triangular(half, order), :symmetric(half, order)])
    }

    for order in BandOrder.all {
      for reach in reaches { all.push(:symmetric_banded(half, reach, order)) }
    }
  }

  all
}

// Lists those that suit the shape.
pub fn layouts(shape: Shape, reaches: [Size]) -> List<Layout> {
  all_layouts(reaches).filter(layout => suits(layout, shape))
}

fn suits(layout: Layout, shape: Shape) -> Bool {
  needs_square = layout is :triangular(_, _) | :symmetric(_, _) | :symmetric_banded(_, _, _)
  shape.rows == shape.columns or not needs_square
}

// A matrix with all of its entries written out, by rows.
pub data Dense { shape: Shape, entries: List<F64> }

pub fn Dense.at(self, i: Int, j: Int) -> F64 { @entries[i * @shape.columns + j] }

pub fn dense(shape: Shape, entry: fn(Int, Int) -> F64) -> Dense {
  Dense { shape, entries: cells(shape).map(((i, j)) => entry(i, j)) }
}

// Fills a band with whole numbers that aren't zero, and that all differ unless they're mirrored.
pub fn numbered(shape: Shape, below: Int, above: Int, is_symmetric: Bool = false) -> Dense {
  dense(shape, (i, j) => {
    if i - j > below or j - i > above { return 0.0 }
    if is_symmetric { F64(1 + min(i, j) * 1000 + max(i, j)) } else { F64(1 + i * 1000 + j) }
  })
}

// Adds up a list in a full matrix.
pub fn summed(shape: Shape, list: [Entry], half: Half?) -> Dense {
  dense(shape, (i, j) => {
    place = if half is some(own) and not is_in_half((i, j), own) { (j, i) } else { (i, j) }
    terms = list.filter(entry => (entry.row, entry.column) == place)
    var sum = terms.first()?.value else return 0.0
    for term in terms[1..] { sum += term.value }
    sum
  })
}

// The plain indexed copy.
pub fn Dense.packed(self, layout: Layout, padding: F64) -> List<F64> {
  slots(layout, @shape).map(slot => if slot is some((i, j)) { @at(i, j) } else { padding })
}

// The padding is NaN, so that code which reads it gives a wrong answer.
pub fn Dense.stored_as(self, layout: Layout) -> Matrix {
  Matrix.new(@shape, layout, @packed(layout, F64.nan()))
}

// Returns what the matrix would read as, if it were forced into the layout.
pub fn Dense.read_back(self, layout: Layout) -> Dense {
  var entries = List.filled(@entries.size, 0.0)
  for slot in slots(layout, @shape) {
    (i, j) = slot else continue
    entries[i * @shape.columns + j] = @at(i, j)
    if layout is :symmetric(_, _) | :symmetric_banded(_, _, _) {
      entries[j * @shape.columns + i] = @at(i, j)
    }
  }

  Dense { shape: @shape, entries }
}

pub fn Dense.with_entry(self, i: Int, j: Int, value: F64) -> Dense {
  var changed = self
  changed.entries[i * @shape.columns + j] = value
  changed
}

pub fn Dense.bandwidth(self) -> Band {
  var below = 0, above = 0
  for (i, j) in cells(@shape) {
    if @at(i, j) != 0.0 { (below, above) = (max(below, i - j), max(above, j - i)) }
  }

  Band { below, above }
}

pub fn reads_the_same(a: F64, b: F64) -> Bool { a == b or (a.is_nan() and b.is_nan()) }

pub fn Dense.is_symmetric(self) -> Bool {
  @shape.rows == @shape.columns
    and cells(@shape).all(((i, j)) => reads_the_same(@at(i, j), @at(j, i)))
}

// Returns the first entry, reading by rows, that the layout would change.
pub fn Dense.first_lost(self, layout: Layout) -> Cell? {
  after = @read_back(layout)
  cells(@shape).first_where(((i, j)) => not reads_the_same(after.at(i, j), @at(i, j)))
}

pub fn Dense.refusal(self, layout: Layout) -> Problem? {
  if not suits(layout, @shape) { return :not_square(@shape) }
  (i, j) = try @first_lost(layout)
  entry = Entry { row: i, column: j, value: @at(i, j) }
  ones = dense(@shape, (_, _) => 1.0)
  if ones.read_back(layout).at(i, j) == 0.0 { return :nonzero(entry) }
  :unequal_mirror(entry, Entry { row: j, column: i, value: @at(j, i) })
}

pub fn Dense.listed(self) -> List<Entry> {
  cells(@shape)
    .map(((i, j)) => Entry { row: i, column: j, value: @at(i, j) })
    .filter(entry => entry.value != 0.0)
}

pub fn entries(triples: [(Size, Size, F64)]) -> List<Entry> {
  triples.map(((row, column, value)) => Entry { row, column, value })
}

pub fn Dense.times(self, x: [F64]) -> List<F64> {
  var y = List.filled(@shape.rows, 0.0)
  for (i, j) in cells(@shape) { y[i] += @at(i, j) * x[j] }
  y
}

pub fn Dense.scaled(self, factors: [F64]) -> Dense {
  dense(@shape, (i, j) => if @at(i, j) != 0.0 { factors[i] * @at(i, j) } else { @at(i, j) })
}
