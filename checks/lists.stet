// Checks and times the built code on lists of millions of entries, which are sorted on real
// threads.
import matrixstore { Entry, Layout, Matrix, Shape }
import random

fn main() {
  check_chain(1_000_000)
  check_sums(700, 4_000_000)
  check_long_half(400_000_000)
}

// A chain of unit springs, in no order, and then the same chain closed into a ring.
fn check_chain(side: Size) {
  shape = Shape { rows: side, columns: side }
  var list = List<Entry>()
  for i in 0..side - 1 {
    for (row, column) in [(i, i), (i, i + 1), (i + 1, i), (i + 1, i + 1)] {
      list.push(Entry { row, column, value: if row == column { 1.0 } else { -1.0 } })
    }
  }

  var rng = random.new(1)
  rng.shuffle(edit list)
  layout = timed("inspect a chain", () => Matrix.inspect_entries(shape, list)).recommended()
  chain = timed("build it", () => Matrix.from_entries(shape, list, layout))
  if chain.values.size != 2 * side { panic("wrong recommendation") }
  if chain.multiply(List.filled(side, 1.0)).any(force => force != 0.0) { panic("wrong product") }
  if timed("list it", () => chain.entries()).size != 3 * side - 2 { panic("wrong listing") }

  upper = timed("list its upper half", () => chain.half_entries(:upper))
  if Matrix.from_entries(shape, upper, layout, half: :upper) != chain { panic("wrong half") }

  list.push(Entry { row: 0, column: side - 1, value: -1.0 })
  list.push(Entry { row: side - 1, column: 0, value: -1.0 })
  ring = Matrix.inspect_entries(shape, list).recommended()
  if ring != :symmetric(:lower, :by_columns) or ring.size(shape) != side * (side + 1) / 2 {
    panic("wrong recommendation for a ring")
  }

  _ = Matrix.from_entries(shape, list, :triangular(:lower, :by_columns)) catch problem {
    if problem == :nonzero(Entry { row: 0, column: 1, value: -1.0 }) { return }
    fail problem
  }

  panic("a nonzero sum was discarded")
}

// The values are of such different sizes that a sum in another order would round differently.
fn check_sums(side: Size, count: Size) {
  shape = Shape { rows: side, columns: side }
  var rng = random.new(2)
  var list = List<Entry>(), plain = List.filled(side * side, 0.0)
  for _ in 0..count {
    (row, column) = (rng.below(side), rng.below(side))
    value = (rng.float() - 0.5) * F64(1 << rng.below(30))
    list.push(Entry { row, column, value })
    plain[row * side + column] += value
  }

  built = timed("add up fractions", () => Matrix.from_entries(shape, list, :full(:by_rows)))
  if built.values != plain { panic("a sum wasn't taken in the list's order") }
}

// A packed half of this matrix would be too large. Its zeros take no memory until they're written.
fn check_long_half(side: Size) {
  shape = Shape { rows: side, columns: side }
  if Layout.symmetric(:lower, :by_rows).size(shape) is not none { panic("the side is too short") }
  var values = List.filled(side, 0.0)
  values[side - 1] = 7.0
  matrix = Matrix.new(shape, :diagonal, values)
  half = timed("list half of a long diagonal", () => matrix.half_entries(:lower))
  if half != [Entry { row: side - 1, column: side - 1, value: 7.0 }] { panic("wrong long half") }
}

fn timed<T, E>(name: Str, work: fn() -> T fails E) -> T fails E {
  start = Clock.monotonic()
  answer = work()
  Console.print("{name}: {(Clock.monotonic() - start).ms()} ms")
  answer
}
