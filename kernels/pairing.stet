// Walks a region in two layouts at once, in pieces that suit vector instructions. Copying and
// comparing both use it.
import ../layouts { Lines, Starts }
import ./regions { Distance, Outline, Region, Span, StripStarts }
import ./vectors { TileStarts, lanes }

// Each case has positions in the first layout, and then those of the same entries in the second.
pub type Piece =
  | entry(Int, Int)
  | run(Int, Int, Size)
  // Where each vector of a square tile starts. One layout has the other's tile transposed.
  | tile(TileStarts, TileStarts)

// A band with fewer diagonals than this has little room for runs or tiles.
const narrow = 12

// How much of each line is taken at a time, so that both layouts' parts stay in the cache.
const panel = 256

// The same, for the diagonals of a narrow band, which all come back to the same cache lines.
const diagonal_panel = 128

// Visits every entry of the region. Tiles overlap at the edges, so it may visit one twice.
pub inline fn walk<E>(region: Region, first: Lines, second: Lines, visit: fn(Piece) fails E)
    fails E {
  // Transposing both sides keeps the same pairs, and leaves fewer cases.
  is_flipped =
    first.order is :by_columns or (first.order is :by_diagonals and second.order is :by_columns)
  (area, from, to) = if is_flipped {
    (region.transposed(), first.transposed(), second.transposed())
  } else {
    (region, first, second)
  }

  are_both_diagonals = from.order is :by_diagonals and to.order is :by_diagonals
  has_diagonals = from.order is :by_diagonals or to.order is :by_diagonals

  // Between rows and diagonals, a band has no ragged ends, so a tile's width is enough.
  is_narrow =
    area.diagonals.size() < (if has_diagonals { lanes } else { narrow }) and not are_both_diagonals
  if is_narrow and from.diagonal_step() is some(a) and to.diagonal_step() is some(b) {
    walk_diagonals(area, from, to, (a, b), visit)
  } else if from.order == to.order {
    walk_runs(area.along(from.order), from.starts, to.starts, visit)
  } else {
    walk_tiles(crossing(area, from, to), visit)
  }
}

inline fn walk_diagonals<E>(
  region: Region,
  first: Lines,
  second: Lines,
  steps: (Size, Size),
  visit: fn(Piece) fails E,
) fails E {
  for top in region.rows.start..region.rows.end by diagonal_panel {
    rows = region.rows.within(Span { start: top, end: top + diagonal_panel })
    for diagonal in region.diagonals.start..region.diagonals.end {
      part = rows.within(region.columns.shifted(-diagonal))
      if part.is_empty() { continue }
      a = first.position(part.start, part.start + diagonal)
      b = second.position(part.start, part.start + diagonal)
      for k in 0..part.size() { visit(:entry(a + k * steps.0, b + k * steps.1)) }
    }
  }
}

inline fn walk_runs<E>(outline: Outline, first: Starts, second: Starts, visit: fn(Piece) fails E)
    fails E {
  for line in outline.lines.start..outline.lines.end {
    places = outline.places_on(line)
    visit(
      :run(first.of_line(line) + places.start, second.of_line(line) + places.start, places.size())
    )
  }
}

// Two layouts whose lines cross. The entry at `place` on the first's `line` is at
// first.of_line(line) + place, and at second.of_line(place) + line.
data Crossing { outline: Outline, first: Starts, second: Starts }

// Shifting row i by i places puts each diagonal in a lane of its own, and shifting diagonal d by d
// does the same for rows. That costs nothing, as it only moves where a vector is loaded or stored.
fn crossing(region: Region, first: Lines, second: Lines) -> Crossing {
  if second.order is :by_columns {
    return Crossing { outline: region.along(:by_rows), first: first.starts, second: second.starts }
  }

  (lines, places) = if first.order is :by_rows {
    (region.rows, region.diagonals)
  } else {
    (region.diagonals, region.rows)
  }

  Crossing {
    outline: Outline { lines, places, slant: region.columns, slope: -1 },
    first: first.starts.sheared(),
    second: second.starts.sheared(),
  }
}

inline fn walk_tiles<E>(crossing: Crossing, visit: fn(Piece) fails E) fails E {
  places = crossing.outline.places
  var second_starts: [Distance; panel] = [0; panel]
  for left in places.start..places.end by panel {
    part = crossing.outline.at_places(Span { start: left, end: left + panel })
    for k in 0..part.places.size() { second_starts[k] = crossing.second.of_line(left + k) }
    for top in part.lines.start..part.lines.end by lanes {
      strip = part.lines.within(Span { start: min(top, part.lines.end - lanes), end: top + lanes })
      walk_strip(part, strip, crossing.first, second_starts, visit)
    }
  }
}

// Covers the places that all of a strip's lines have with tiles, and its ragged ends one by one.
inline fn walk_strip<E>(
  part: Outline,
  strip: Span,
  first: Starts,
  second_starts: [Distance; panel],
  visit: fn(Piece) fails E,
) fails E {
  left = part.places.start
  common = part.places_on(strip.start).within(part.places_on(strip.end - 1))
  has_tiles = strip.size() == lanes and common.size() >= lanes
  if has_tiles {
    starts = StripStarts.of(first, strip.start)
    top = Distance(strip.start)
    for next in common.start..common.end by lanes {
      place = Distance(min(next, common.end - lanes))
      crossed = second_starts[place - left..][..lanes]
      var a: TileStarts = [0; lanes], b: TileStarts = [0; lanes]
      for k in 0..lanes {
        a[k] = starts.of_line(k) + place
        b[k] = crossed[k] + top
      }

      visit(:tile(a, b))
    }

    if common == part.places { return }
  }

  for line in strip.start..strip.end {
    places = part.places_on(line)
    start = first.of_line(line)
    tiled = if has_tiles { common } else { Span { start: places.end, end: places.end } }
    for place in places.start..tiled.start {
      visit(:entry(start + place, second_starts[place - left] + line))
    }

    for place in tiled.end..places.end {
      visit(:entry(start + place, second_starts[place - left] + line))
    }
  }
}
