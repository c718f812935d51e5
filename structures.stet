// Decides which layouts a matrix permits, from what inspecting it found.
import ./layouts { Band, Layout, Shape, value_count }

pub data Structure { shape: Shape, bandwidth: Band, is_symmetric: Bool }
  where bandwidth.below <= shape.rows, bandwidth.above <= shape.columns

pub data Choice { layout: Layout, size: Size }

// Whether a conversion to the layout would be accepted.
pub fn Structure.permits(self, layout: Layout) -> Bool {
  claim never panics

  layout.size(@shape) is not none and @is_kept_by(layout)
}

fn Structure.is_kept_by(self, layout: Layout) -> Bool {
  covered = layouts.covered_band(layout, @shape)
  layout.suits(@shape)
    and @bandwidth.below <= covered.below
    and @bandwidth.above <= covered.above
    and (@is_symmetric or not layout.is_mirrored())
}

// Lists the permitted layouts with their sizes, smallest first. Each band is as narrow as it can
// be.
pub fn Structure.choices(self) -> List<Choice> {
  claim never panics
  claim every choice in result {
    @permits(choice.layout) and choice.layout.size(@shape) == choice.size
  }

  claim every k in 1..result.size { result[k - 1].size <= result[k].size }

  // None is left out, except for bands that are wider than they need to be.
  claim every layout: Layout {
    if @permits(layout) {
      any choice in result { choice.layout == @narrowed(layout) }
    }
  } by {
    narrowing_never_hurts(self, layout)
  }

  kept = @candidates().filter(layout => @is_kept_by(layout))
  kept
    .filter_map(layout => Choice { layout, size: try layout.size(@shape) })
    .sorted_by(choice => choice.size)
}

// Returns the smallest permitted layout.
pub fn Structure.recommended(self) -> Layout {
  claim never panics
  claim @is_kept_by(result)
  claim every other: Layout {
    if @permits(other) {
      @permits(result) and value_count(result, @shape) <= value_count(other, @shape)
    }
  }

  kept = @candidates().filter(layout => @is_kept_by(layout))
  best =
    kept.min_by(layout => value_count(layout, @shape)) else panic("a full layout keeps any matrix")

  prove every other: Layout {
    if @is_kept_by(other) { value_count(best, @shape) <= value_count(other, @shape) }
  } by {
    narrowing_never_hurts(self, other)
  }

  best
}

// Of two with the same size, the earlier is preferred: it's the simpler one, or has LAPACK's order.
fn Structure.candidates(self) -> List<Layout> {
  reach = max(@bandwidth.below, @bandwidth.above)
  [
    :diagonal,
    :full(:by_columns),
    :full(:by_rows),
    :triangular(:lower, :by_columns),
    :triangular(:upper, :by_columns),
    :triangular(:lower, :by_rows),
    :triangular(:upper, :by_rows),
    :symmetric(:lower, :by_columns),
    :symmetric(:upper, :by_columns),
    :symmetric(:lower, :by_rows),
    :symmetric(:upper, :by_rows),
    :banded(@bandwidth, :by_columns),
    :banded(@bandwidth, :by_rows),
    :banded(@bandwidth, :by_diagonals),
    :symmetric_banded(:lower, reach, :by_columns),
    :symmetric_banded(:upper, reach, :by_columns),
    :symmetric_banded(:lower, reach, :by_rows),
    :symmetric_banded(:upper, reach, :by_rows),
    :symmetric_banded(:lower, reach, :by_diagonals),
    :symmetric_banded(:upper, reach, :by_diagonals),
  ]
}

spec fn Structure.narrowed(self, layout: Layout) -> Layout {
  match layout {
    :banded(_, order) => :banded(@bandwidth, order)
    :symmetric_banded(half, _, order) =>
      :symmetric_banded(half, max(@bandwidth.below, @bandwidth.above), order)
    else => layout
  }
}

// This is why it's enough to compare the candidates, though bands come in every width.
proof fn narrowing_never_hurts(structure: Structure, layout: Layout) {
  spec narrowed = structure.narrowed(layout)

  claim structure.candidates().has(narrowed)
  claim if structure.is_kept_by(layout) { structure.is_kept_by(narrowed) }
  claim if structure.is_kept_by(layout) {
    value_count(narrowed, structure.shape) <= value_count(layout, structure.shape)
  }
}
