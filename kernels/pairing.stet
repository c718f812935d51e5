// Walks a region in two layouts at once, in pieces that suit vector instructions. Copying and
// comparing both use it.
import ../bounds { max_size }
import ../layouts { Lines, Starts, line_of }
import ./regions { Distance, Outline, Region, Span, StripStarts, are_safe }
import ./vectors { TileStarts, lanes }

// Each case has positions in the first layout, and then those of the same entries in the second.
pub type Piece =
  | entry(Int, Int)
  | run(Int, Int, Size)
  // Where each vector of a square tile starts. One layout has the other's tile transposed.
  | tile(TileStarts, TileStarts)

// What a walk does with each piece. A job's target holds the second layout's values, if it writes
// them.
pub trait Job {
  type Failure

  spec suits(self, target: [F64]) -> Bool

  // Whether it may be given this pair of positions, one in each layout.
  spec allows(self, a: Int, b: Int) -> Bool

  // Whether it has nothing left to do for the pair.
  spec is_done(self, target: [F64], a: Int, b: Int) -> Bool

  // Whether it may change the target in this way, which never undoes a pair.
  spec advances(self, before: [F64], after: [F64]) -> Bool

  spec may_fail(self) -> Bool

  visit(self, piece: Piece, edit target: [F64]) fails Self.Failure
    proved require @suits(target)
    proved require piece.all_pairs((a, b) => @allows(a, b))
    proved require piece.end_pairs((a, b) => @allows(a, b))
    claim never panics
    claim @advances(old target, target)
    claim if succeeds { piece.all_pairs((a, b) => @is_done(target, a, b)) } else { @may_fail() }
}

pub spec fn Piece.all_pairs(self, holds: fn(Int, Int) -> Bool) -> Bool {
  match self {
    :entry(a, b) => holds(a, b)
    :run(a, b, size) => every k in 0..size { holds(a + k, b + k) }
    :tile(a, b) => every k in 0..lanes, r in 0..lanes { holds(a[k] + r, b[r] + k) }
  }
}

// The same, for just the pairs at the ends of its run or its vectors, which show that it's in
// range.
pub spec fn Piece.end_pairs(self, holds: fn(Int, Int) -> Bool) -> Bool {
  match self {
    :entry(a, b) => holds(a, b)
    :run(a, b, size) => holds(a, b) and holds(a + size - 1, b + size - 1)
    :tile(a, b) => every k in 0..lanes {
      holds(a[k], b[0] + k)
        and holds(a[k] + lanes - 1, b[lanes - 1] + k)
        and holds(a[0] + k, b[k])
        and holds(a[lanes - 1] + k, b[k] + lanes - 1)
    }
  }
}

// Tuned. A band with fewer diagonals than this has little room for runs or tiles.
const narrow = 12

// Tuned. How much of each line is taken at a time, so that both layouts' parts stay in the cache.
const panel = 256

// Tuned. The same, for the diagonals of a narrow band, which all come back to the same cache lines.
const diagonal_panel = 128

// Visits every entry of the region. Tiles overlap at the edges, so it may visit one twice.
pub inline fn walk<J: Job>(region: Region, first: Lines, second: Lines, job: J, edit target: [F64])
    fails J.Failure {
  proved require job.suits(target) and region.has_positions(first) and region.has_positions(second)
  proved require every i: Int, j: Int {
    if region.has(i, j) { job.allows(first.at(i, j), second.at(i, j)) }
  }

  claim never panics
  claim job.advances(old target, target)
  claim if fails { job.may_fail() }
  claim if succeeds {
    every i: Int, j: Int {
      if region.has(i, j) { job.is_done(target, first.at(i, j), second.at(i, j)) }
    }
  }

  // Transposing both sides keeps the same pairs, and leaves fewer cases.
  is_flipped =
    first.order is :by_columns or (first.order is :by_diagonals and second.order is :by_columns)
  (area, from, to) = if is_flipped {
    (region.transposed(), first.transposed(), second.transposed())
  } else {
    (region, first, second)
  }

  prove area.has_positions(from) and area.has_positions(to)
  proof regions.lines_start_nearby(area, from)
  proof regions.lines_start_nearby(area, to)
  are_both_diagonals = from.order is :by_diagonals and to.order is :by_diagonals
  has_diagonals = from.order is :by_diagonals or to.order is :by_diagonals

  // Between rows and diagonals, a band has no ragged ends, so a tile's width is enough.
  is_narrow =
    area.diagonals.size() < (if has_diagonals { lanes } else { narrow }) and not are_both_diagonals
  if is_narrow and from.diagonal_step() is some(a) and to.diagonal_step() is some(b) {
    walk_diagonals(area, from, to, (a, b), job, edit target)
  } else if from.order == to.order {
    walk_runs(area.along(from.order), from.starts, to.starts, job, edit target)
  } else {
    walk_tiles(crossing(area, from, to), job, edit target)
  }
}

inline fn walk_diagonals<J: Job>(
  region: Region,
  first: Lines,
  second: Lines,
  steps: (Size, Size),
  job: J,
  edit target: [F64],
) fails J.Failure {
  proved require first.has_diagonal_step(steps.0) and second.has_diagonal_step(steps.1)
  proved require job.suits(target) and region.has_positions(first) and region.has_positions(second)
  proved require every i: Int, j: Int {
    if region.has(i, j) { job.allows(first.at(i, j), second.at(i, j)) }
  }

  claim never panics
  claim job.advances(old target, target)
  claim if fails { job.may_fail() }
  claim if succeeds {
    every i: Int, j: Int {
      if region.has(i, j) { job.is_done(target, first.at(i, j), second.at(i, j)) }
    }
  }

  for top in region.rows.start..region.rows.end by diagonal_panel {
    // The panels above are done, on every diagonal.
    invariant every i: Int, j: Int {
      if region.has(i, j) and i < top { job.is_done(target, first.at(i, j), second.at(i, j)) }
    }

    rows = region.rows.within(Span { start: top, end: top + diagonal_panel })
    for diagonal in region.diagonals.start..region.diagonals.end {
      part = rows.within(region.columns.shifted(-diagonal))
      if part.is_empty() { continue }
      a = region.position_in(first, part.start, part.start + diagonal)
      b = region.position_in(second, part.start, part.start + diagonal)
      for k in 0..part.size() {
        invariant every i: Int, j: Int {
          if region.has(i, j)
              and (i < top
                or (i < rows.end and j - i < diagonal)
                or (j - i == diagonal and i < part.start + k)) {
            job.is_done(target, first.at(i, j), second.at(i, j))
          }
        }

        proof layouts.steps_along_a_diagonal(first, steps.0, part.start, part.start + diagonal, k)
        proof layouts.steps_along_a_diagonal(second, steps.1, part.start, part.start + diagonal, k)
        prove region.has(part.start + k, part.start + diagonal + k)
        job.visit(:entry(a + k * steps.0, b + k * steps.1), edit target)
      }
    }
  }
}

inline fn walk_runs<J: Job>(
  outline: Outline,
  first: Starts,
  second: Starts,
  job: J,
  edit target: [F64],
) fails J.Failure {
  proved require job.suits(target) and outline.is_valid() and outline.is_moderate()
  proved require are_safe(first, outline.lines) and are_safe(second, outline.lines)
  proved require every l in outline.lines.start..outline.lines.end {
    outline.has(l, outline.first_place(l))
  }

  proved require 0 <= outline.places.start and outline.places.end <= max_size
  proved require every l: Int, p: Int {
    if outline.has(l, p) { job.allows(first.at(l) + p, second.at(l) + p) }
  }

  claim never panics
  claim job.advances(old target, target)
  claim if fails { job.may_fail() }
  claim if succeeds {
    every l: Int, p: Int {
      if outline.has(l, p) { job.is_done(target, first.at(l) + p, second.at(l) + p) }
    }
  }

  for line in outline.lines.start..outline.lines.end {
    places = outline.places_on(line)
    prove outline.has(line, places.start) and outline.has(line, places.end - 1)
    (a, b) = (first.of_line(line) + places.start, second.of_line(line) + places.start)

    job.visit(:run(a, b, places.size()), edit target)
  }
}

// Two layouts whose lines cross. The entry at `place` on the first's `line` is at
// first.of_line(line) + place, and at second.of_line(place) + line.
data Crossing { outline: Outline, first: Starts, second: Starts }

spec fn Crossing.is_safe(self) -> Bool {
  @outline.is_valid()
    and @outline.is_moderate()
    and are_safe(@first, @outline.lines)
    and are_safe(@second, @outline.places)
}

spec fn Crossing.pairs(self, line: Int, place: Int, a: Int, b: Int) -> Bool {
  @outline.has(line, place) and a == @first.at(line) + place and b == @second.at(place) + line
}

// Shifting row i by i places puts each diagonal in a lane of its own, and shifting diagonal d by d
// does the same for rows. That costs nothing, as it only moves where a vector is loaded or stored.
fn crossing(region: Region, first: Lines, second: Lines) -> Crossing {
  proved require first.order != second.order
  proved require first.order is :by_rows
    or (first.order is :by_diagonals and second.order is :by_rows)
  proved require region.has_positions(first) and region.has_positions(second)
  claim never panics
  claim result.is_safe()
  claim every i: Int, j: Int {
    (line, place) = (line_of(first.order, i, j), line_of(second.order, i, j))
    if region.has(i, j) { result.pairs(line, place, first.at(i, j), second.at(i, j)) }
  }

  claim every line: Int, place: Int {
    i = if first.order is :by_rows { line } else { place }
    j = if second.order is :by_columns { place } else { line + place }
    if result.outline.has(line, place) {
      region.has(i, j) and result.pairs(line, place, first.at(i, j), second.at(i, j))
    }
  }

  proof regions.lines_start_nearby(region, first)
  proof regions.lines_start_nearby(region, second)
  if second.order is :by_columns {
    return Crossing { outline: region.along(:by_rows), first: first.starts, second: second.starts }
  }

  (lines, places) = if first.order is :by_rows {
    (region.rows, region.diagonals)
  } else {
    (region.diagonals, region.rows)
  }

  Crossing {
    outline: Outline { lines, places, slant: region.columns, slope: -1 },
    first: first.starts.sheared(),
    second: second.starts.sheared(),
  }
}

inline fn walk_tiles<J: Job>(crossing: Crossing, job: J, edit target: [F64]) fails J.Failure {
  proved require job.suits(target) and crossing.is_safe()
  proved require every l: Int, p: Int {
    if crossing.outline.has(l, p) {
      job.allows(crossing.first.at(l) + p, crossing.second.at(p) + l)
    }
  }

  claim never panics
  claim job.advances(old target, target)
  claim if fails { job.may_fail() }
  claim if succeeds {
    every l: Int, p: Int {
      if crossing.outline.has(l, p) {
        job.is_done(target, crossing.first.at(l) + p, crossing.second.at(p) + l)
      }
    }
  }

  places = crossing.outline.places
  var second_starts: [Distance; panel] = [0; panel]
  for left in places.start..places.end by panel {
    // The panels to the left are done, on every line.
    invariant every l: Int, p: Int {
      if crossing.outline.has(l, p) and p < left {
        job.is_done(target, crossing.first.at(l) + p, crossing.second.at(p) + l)
      }
    }

    part = crossing.outline.at_places(Span { start: left, end: left + panel })
    for k in 0..part.places.size() {
      invariant every p in left..left + k { second_starts[p - left] == crossing.second.at(p) }

      second_starts[k] = crossing.second.of_line(left + k)
    }

    for top in part.lines.start..part.lines.end by lanes {
      invariant every l: Int, p: Int {
        if crossing.outline.has(l, p) and (p < left or (p < left + panel and l < top)) {
          job.is_done(target, crossing.first.at(l) + p, crossing.second.at(p) + l)
        }
      }

      strip = part.lines.within(Span { start: min(top, part.lines.end - lanes), end: top + lanes })
      walk_strip(
        part,
        strip,
        crossing.first,
        proof_only(crossing.second),
        second_starts,
        job,
        edit target,
      )
    }
  }
}

// Covers the places that all of a strip's lines have with tiles, and its ragged ends one by one.
inline fn walk_strip<J: Job>(
  part: Outline,
  strip: Span,
  first: Starts,
  second: ProofOnly<Starts>,
  second_starts: [Distance; panel],
  job: J,
  edit target: [F64],
) fails J.Failure {
  proved require job.suits(target) and part.is_valid() and strip.is_inside(part.lines)
  proved require part.is_moderate() and strip.start < strip.end and are_safe(first, strip)
  proved require part.places.end - part.places.start <= panel
  proved require every p in part.places.start..part.places.end {
    second_starts[p - part.places.start] == second.at(p)
  }

  proved require every l: Int, p: Int {
    if part.has(l, p) and strip.has(l) { job.allows(first.at(l) + p, second.at(p) + l) }
  }

  claim never panics
  claim job.advances(old target, target)
  claim if fails { job.may_fail() }
  claim if succeeds {
    every l: Int, p: Int {
      if part.has(l, p) and strip.has(l) { job.is_done(target, first.at(l) + p, second.at(p) + l) }
    }
  }

  left = part.places.start
  common = part.places_on(strip.start).within(part.places_on(strip.end - 1))
  has_tiles = strip.size() == lanes and common.size() >= lanes
  if has_tiles {
    starts = StripStarts.of(first, strip.start)
    top = Distance(strip.start)
    for next in common.start..common.end by lanes {
      invariant job.advances(old target, target)
      invariant every l: Int, p: Int {
        if strip.has(l) and common.has(p) and p < next {
          job.is_done(target, first.at(l) + p, second.at(p) + l)
        }
      }

      place = Distance(min(next, common.end - lanes))
      crossed = second_starts[place - left..][..lanes]
      var a: TileStarts = [0; lanes], b: TileStarts = [0; lanes]
      for k in 0..lanes {
        invariant every n in 0..k {
          a[n] == first.at(top + n) + place and b[n] == second.at(place + n) + top
        }

        a[k] = starts.of_line(k) + place
        b[k] = crossed[k] + top
      }

      prove every k in 0..lanes, r in 0..lanes { part.has(top + k, place + r) }
      job.visit(:tile(a, b), edit target)
    }

    if common == part.places { return }
  }

  for line in strip.start..strip.end {
    // In these three loops, a later piece never undoes what an earlier one did.
    invariant job.advances(old target, target)
    invariant every l: Int, p: Int {
      if part.has(l, p) and strip.has(l) and (l < line or (has_tiles and common.has(p))) {
        job.is_done(target, first.at(l) + p, second.at(p) + l)
      }
    }

    places = part.places_on(line)
    start = first.of_line(line)
    tiled = if has_tiles { common } else { Span { start: places.end, end: places.end } }
    for place in places.start..tiled.start {
      invariant job.advances(old target, target)
      invariant every l: Int, p: Int {
        if part.has(l, p)
            and strip.has(l)
            and (l < line or (has_tiles and common.has(p)) or (l == line and p < place)) {
          job.is_done(target, first.at(l) + p, second.at(p) + l)
        }
      }

      prove part.has(line, place)
      job.visit(:entry(start + place, second_starts[place - left] + line), edit target)
    }

    for place in tiled.end..places.end {
      invariant job.advances(old target, target)
      invariant every l: Int, p: Int {
        if part.has(l, p)
            and strip.has(l)
            and (l < line or (has_tiles and common.has(p)) or (l == line and p < place)) {
          job.is_done(target, first.at(l) + p, second.at(p) + l)
        }
      }

      prove part.has(line, place)
      job.visit(:entry(start + place, second_starts[place - left] + line), edit target)
    }
  }
}
