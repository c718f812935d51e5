// Shares a product among threads when each line adds to much of y, so each part has to sum into a
// copy of its own. The copies are on the stack, since a product mustn't allocate, and so a large
// matrix is taken a panel at a time.
import parallel
import ./regions { Outline }
import ./sharing
import ./strips { Sheet }

// Tuned. The most places in a panel, which sets how much stack a product takes.
const widest = 4096

// Tuned. With fewer lines than this, clearing and adding up the copies costs more than it saves.
pub const fewest_lines = 256

// Tuned. Every part has a copy to clear and add up, so there are fewer than `sharing.most_parts`.
// A sheet that's narrow enough has fewer still, whose copies all fit in the room of one.
const wide_parts = 8
const narrow_parts = 4

// Each part needs a sum for each of the panel's places, and for its own share of the lines.
const wide_room = wide_parts * widest + widest

spec fn is_panel(sheet: Sheet, x_size: Int, y_size: Int) -> Bool {
  sheet.is_readable()
    and sheet.role.is_spread
    and sheet.suits(x_size, y_size, 0)
    and sheet.outline.places.end <= y_size
    and (not sheet.role.has_dot or sheet.outline.lines.end <= y_size)
}

// Overwrites y with the product of a sheet whose lines are spread over it.
pub fn set_product(sheet: Sheet, x: [F64], edit y: [F64]) {
  proved require is_panel(sheet, x.size, y.size)
  proved require sheet.role is not :folded or sheet.outline.lines == sheet.outline.places
  claim never panics

  y.fill(0.0)
  Outline { lines, places, .. } = sheet.outline
  if places.size() <= widest / narrow_parts {
    return add_panel<narrow_parts, widest>(sheet, x, edit y)
  }

  // A folded sheet is square, and its panels are too, which bounds the room for dot products.
  across = places.size().ceil_div(widest)
  down = if sheet.role is :folded { across } else { 1 }
  for i in 0..down {
    for j in 0..across {
      // A tall matrix has a diagonal for nearly every row, and few of them meet any one panel.
      some_lines = Outline { ..sheet.outline, lines: lines.piece(i, down) }
      outline = some_lines.at_places(places.piece(j, across))

      proof regions.pieces_are_even(lines, i, down, widest)
      proof regions.pieces_are_even(places, j, across, widest)
      if outline.lines.is_empty() { continue }
      add_panel<wide_parts, wide_room>(Sheet { ..sheet, outline }, x, edit y)
    }
  }
}

// A simd function is never inlined, so only the products that come here take this much stack.
simd fn add_panel<parts, room>(panel: Sheet, x: [F64], edit y: [F64]) {
  spec width = panel.outline.places.end - panel.outline.places.start
  spec height = panel.outline.lines.end - panel.outline.lines.start

  proved require is_panel(panel, x.size, y.size)
  proved require if panel.role.has_dot and panel.outline.lines != panel.outline.places {
    width + height.ceil_div(parts) <= room / parts
  } else {
    width <= room / parts
  }

  claim never panics

  Outline { lines, places, .. } = panel.outline

  // On the main diagonal, a line's dot product goes to the sum of the place with the same number.
  are_dots_apart = panel.role.has_dot and lines != places
  var cuts = sharing.cut(panel.outline, parts)
  if are_dots_apart {
    for k in 0..parts {
      invariant every n in 0..k {
        cuts[n] == lines.start + (lines.end - lines.start) * n / parts
      }

      invariant cuts[parts] == lines.end

      cuts[k] = lines.piece(k, parts).start
    }
  }

  prove every k in 0..parts { lines.start <= cuts[k] <= cuts[k + 1] <= lines.end }
  prove if are_dots_apart {
    every k in 0..parts {
      places.end - places.start + cuts[k + 1] - cuts[k] <= room / parts
    }
  }

  var all_sums = [0.0; room]
  parallel.each_index(parts, k => {
    own = sharing.part_of(cuts, k)
    part = Sheet { ..panel, outline: Outline { ..panel.outline, lines: own } }
    dots_at = if are_dots_apart { places.size() } else { own.start - lines.start }
    strips.add_product(part, x, edit all_sums.chunk(k, room / parts), dots_at)
  })

  for k in 0..parts {
    sums = all_sums.chunk(k, room / parts)
    own = sharing.part_of(cuts, k)
    if own.is_empty() { continue }
    reached = panel.outline.places_on_any(own)
    if reached.is_empty() { continue }
    add_sums(sums[reached.start - places.start..], edit y[reached.start..reached.end])
    if are_dots_apart { add_sums(sums[places.size()..], edit y[own.start..own.end]) }
  }
}

inline fn add_sums(sums: [F64], edit y: [F64]) {
  require y.size <= sums.size

  for k in 0..y.size { y[k] += sums[k] }
}
