// Terms for the proof of copying. None of this is built.
import ../floats { holds }
import ../layouts { Layout, Lines, Shape, lines_of }
import ../positions
import ./regions { Region }
import ./views { Source }

// What a target should hold in the end. Every write puts one of these values in its place, so
// neither the order of the writes nor a repeated one matters.
pub type Goal = ProofOnly<List<F64>>

pub inline fn slice_of(goal: Goal, start: Int, end: Int) -> Goal {
  proved require 0 <= start <= end <= goal.size
  claim identical(result, goal[start..end])

  proof_only(goal[start..end])
}

// The goal of a whole conversion.
pub spec fn plain_copy(source: Source, shape: Shape, layout: Layout, size: Size) -> List<F64> {
  opaque

  require layout.size(shape) == size
  claim result.size == size
  claim every i: Int, j: Int {
    if layout.stores(shape, i, j) {
      holds(result, lines_of(layout, shape).at(i, j), source.entry(i, j))
    }
  }

  claim every at in 0..size { identical(result[at], 0.0) or layout.has_entry_at(shape, at) }

  lines = lines_of(layout, shape)
  var values = range_list(0, size).map(_ => 0.0)
  for row in 0..shape.rows {
    invariant values.size == size
    invariant every at in 0..size { identical(values[at], 0.0) or layout.has_entry_at(shape, at) }
    invariant every i: Int, j: Int {
      if layout.stores(shape, i, j) and i < row {
        holds(values, lines.at(i, j), source.entry(i, j))
      }
    }

    for column in 0..shape.columns {
      invariant values.size == size
      invariant every at in 0..size { identical(values[at], 0.0) or layout.has_entry_at(shape, at) }
      invariant every i: Int, j: Int {
        if layout.stores(shape, i, j) and (i < row or (i == row and j < column)) {
          holds(values, lines.at(i, j), source.entry(i, j))
        }
      }

      if layout.stores(shape, row, column) {
        proof positions.are_within_the_size(layout, shape, row, column)
        prove every i: Size, j: Size {
          if layout.stores(shape, i, j) and (i != row or j != column) {
            lines.at(i, j) != lines.at(row, column)
          }
        } by {
          positions.are_never_shared(layout, shape, (i, j), (row, column))
        }

        values[lines.at(row, column)] = source.entry(row, column)
      }
    }
  }

  values
}

pub spec fn agrees_at(goal: [F64], target: [F64], at: Int) -> Bool {
  0 <= at < target.size and holds(goal, at, target[at])
}

// Each value is as it was, or else is now the goal's.
pub spec fn nears(goal: [F64], before: [F64], after: [F64]) -> Bool {
  after.size == before.size and every at in 0..after.size {
    identical(after[at], before[at]) or agrees_at(goal, after, at)
  }
}

pub spec fn expects_entries(goal: [F64], source: Source, region: Region, lines: Lines) -> Bool {
  every i: Int, j: Int {
    if region.has(i, j) { holds(goal, lines.at(i, j), source.entry(i, j)) }
  }
}

// Whether the target has what the source stores or mirrors in the region.
pub spec fn has_entries(
  goal: [F64],
  target: [F64],
  source: Source,
  region: Region,
  lines: Lines,
) -> Bool {
  every i: Int, j: Int {
    if region.has(i, j) and source.has(i, j) { agrees_at(goal, target, lines.at(i, j)) }
  }
}
