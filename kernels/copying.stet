import ../layouts { Lines }
import ./pairing
import ./vectors { lanes, load_transposed, store }
import ./views { View }

// Copies a view's entries to their positions in the target, which has to store all of them.
pub simd fn copy_entries(source: View, edit target: [F64], target_lines: Lines) {
  values = source.values
  pairing.walk(source.region, source.lines, target_lines, piece => match piece {
    :entry(from, to) => {
      vectors.prefetch_ahead(values, from)
      target[to] = values[from]
    }
    :run(from, to, size) => target[to..to + size].copy_from(values[from..from + size])
    :tile(from, to) => {
      vectors.prefetch_across(values, from)
      vectors.prefetch_along(target, to)
      tile = load_transposed(values, from)
      for row in 0..lanes { store(edit target, to[row], tile[row]) }
    }
  })
}
