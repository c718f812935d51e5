// Shares a product among threads when each line adds to much of y, so each part has to sum into a
// copy of its own. The copies are on the stack, since a product mustn't allocate, and so a large
// matrix is taken a panel at a time.
import hint
import parallel
import ./regions { Region, Span }
import ./sharing
import ./strips
import ./views { View }

// Overwrites y with the product of a view's transpose, and if it's mirrored, of the view as well.
// The view has to be by rows, and have a vector's worth of columns.
pub fn set_product(view: View, is_mirrored: Bool, x: [F64], edit y: [F64]) {
  y.fill(0.0)
  Region { rows, columns, .. } = view.region
  if columns.size() <= 1024 { return add_panel<4, 4096>(view, is_mirrored, x, edit y) }

  across = columns.size().ceil_div(widest)
  down = if is_mirrored { across } else { 1 }
  for i in 0..down {
    for j in 0..across {
      region = Region {
        ..view.region,
        rows: rows.piece(i, down),
        columns: columns.piece(j, across),
      }

      if view.region.within(region).rows.is_empty() { continue }
      add_panel<8, room_for_8>(View { ..view, region }, is_mirrored, x, edit y)
    }
  }
}

const widest = 4096

// Each part needs a sum for each of the panel's columns, and for its own share of the rows.
const room_for_8 = 8 * widest + widest

fn add_panel<parts, room>(panel: View, is_mirrored: Bool, x: [F64], edit y: [F64]) {
  hint.no_inline()  // Otherwise every product would take this much stack.
  Region { rows, columns, .. } = panel.region
  has_row_sums = is_mirrored and rows != columns
  var cuts = sharing.cut(panel.region.along(:by_rows), parts)
  if has_row_sums {
    for k in 0..parts { cuts[k] = rows.piece(k, parts).start }
  }

  var all_sums = [0.0; room]
  parallel.each_index(parts, k => {
    edit sums = all_sums.chunk(k, room / parts)
    own = sharing.part_of(cuts, k)
    if own.is_empty() { return }
    part = View { ..panel, region: Region { ..panel.region, rows: own } }
    if is_mirrored {
      strips.add_mirrored(
        part,
        x,
        edit sums,
        if has_row_sums { columns.size() } else { own.start - rows.start },
      )
    } else {
      strips.add_transposed(part, x, edit sums)
    }
  })

  for k in 0..parts {
    sums = all_sums.chunk(k, room / parts)
    own = sharing.part_of(cuts, k)
    reached = panel.region.on_rows(own).columns
    if reached.is_empty() { continue }
    add_sums(sums[reached.start - columns.start..], edit y[reached.start..reached.end])
    if has_row_sums { add_sums(sums[columns.size()..], edit y[own.start..own.end]) }
  }
}

simd fn add_sums(sums: [F64], edit y: [F64]) {
  require y.size <= sums.size

  for k in 0..y.size { y[k] += sums[k] }
}
