# matrixstore
Numerical routines each expect their own way of leaving out a matrix's zeros or mirrored entries. This Stet package moves a matrix of `F64` among those layouts, which are full, triangular, symmetric, banded and diagonal. It finds which of them the entries permit, recommends the smallest, and refuses any that would lose an entry. A conversion goes straight from one layout to the other, with no full matrix in between.

It can also multiply by a vector in any layout, build a matrix from a list of entries, list them again, and scale rows.

## Converting a matrix
In your own Stet project, run `stet add PATH/TO/THIS/FOLDER local/matrixstore`. Then put this in src/main.stet, and run `stet run`. It stores a matrix in its smallest layout, converts that to a band and multiplies by it, and then asks for a layout that can't hold it. The comments show what it prints.

```stet
import local/matrixstore { Matrix }

fn main() {
  matrix = Matrix.from_rows([[2.0, -1.0, 0.0], [-1.0, 2.0, -1.0], [0.0, -1.0, 2.0]])
  structure = matrix.inspect()
  compact = matrix.convert(structure.recommended())
  Console.print("{compact.values}")  // [2, -1, 0, 2, -1, 2]

  band = compact.convert(:banded(structure.bandwidth, :by_diagonals))
  Console.print("{band.multiply([1.0, 2.0, 3.0])}")  // [0, 0, 4]

  _ = band.convert(:diagonal) catch problem {
    Console.print("{problem}")  // that layout would discard the -1 at row 0, column 1
  }
}
```

`compact.values` is the array to hand to a routine that expects that layout. Here it's the lower half of the symmetric matrix, a column at a time.

No call takes a limit on memory, and running out of it panics. A layout can be far larger than the one that a matrix is in, so if yours may be large, ask `layout.size(shape)` before you convert.

For a longer tour, run `stet build demo/main.stet -o tmp/demo && tmp/demo` in this folder.

## Layouts
A layout says which entries are stored, and in what order. An entry that it leaves out reads as zero, or in a symmetric layout as its mirror across the main diagonal.

| Layout | What it stores | Values for an m x n matrix | By columns, it's LAPACK's |
|-|-|-|-|
| `:full(order)` | Every entry | m n | GE |
| `:triangular(half, order)` | One half, when the other is zeros | n (n + 1) / 2 | TP |
| `:symmetric(half, order)` | One half, when the other mirrors it | n (n + 1) / 2 | SP |
| `:banded(Band { below, above }, order)` | The main diagonal, and that many on each side | (below + 1 + above) n, or m in place of n by rows | GB, or TB if one side is 0 |
| `:symmetric_banded(half, k, order)` | The main diagonal, and k on one side that the other mirrors | (k + 1) n | SB |
| `:diagonal` | The main diagonal | min(m, n) | |

`half` is `:lower` or `:upper`, and `order` is `:by_rows` or `:by_columns`. A band can also be `:by_diagonals`, which puts the highest diagonal first and lines entries up by column, as SciPy's `solve_banded` does. Triangular and symmetric layouts need a square matrix. Rows and columns count from 0.

LAPACK's band LU routines, `dgbsv` and `dgbtrf`, need `below` more diagonals on top to fill in. For those, convert to `:banded(Band { below, above: below + above }, :by_columns)`.

A band has padding where it runs off the matrix. Padding may hold anything when it comes in, and a conversion, a build or a scaling writes zeros there.

## Calls
| Call | What it does |
|-|-|
| `Matrix.new(shape, layout, values)` | Takes over values that are already in a layout. |
| `Matrix.from_rows(rows)` | Makes a full matrix. |
| `Matrix.from_entries(shape, entries, layout, half)` | Adds up a list of entries in any layout. `half` is optional. |
| `Matrix.inspect_entries(shape, entries, half)` | Returns the Structure of that matrix, without building it. |
| `matrix.entries()` | Lists the nonzero entries by rows, with the mirrored ones and NaNs. |
| `matrix.half_entries(half)` | Lists one half of a symmetric matrix, or fails with `:not_square` or `:unequal_mirror(entry, mirror)`. |
| `matrix.get(row, column)` | Reads any entry, stored or not. It panics outside the matrix. |
| `matrix.values`, `matrix.into_values()` | Lends or gives up the stored values. |
| `matrix.inspect()` | Returns a Structure, with the results of `matrix.bandwidth()` and `matrix.is_symmetric()`. |
| `structure.recommended()` | Returns the smallest permitted layout. |
| `structure.choices()` | Lists the permitted layouts with their sizes, smallest first, with each band at its narrowest. |
| `structure.permits(layout)` | Says whether a conversion would be accepted. |
| `matrix.convert(layout)` | Converts, or fails with `:nonzero(entry)`, `:unequal_mirror(entry, mirror)`, `:not_square`, or `:too_large` for more than 2^56 values. |
| `matrix.check(layout)` | Fails as `convert` would, without converting. |
| `matrix.scale_rows(factors)` | Multiplies each row by its factor, in the same layout. It fails with `:wrong_size`, or with `:unequal_mirror(entry, mirror)` if a symmetric layout can't hold the result. |
| `matrix.multiply(x)`, `matrix.multiply_into(x, edit y)` | Multiplies by a vector. The second allocates nothing. |
| `layout.size(shape)` | Counts the layout's values, of 8 bytes each. Ask before building from a list or expanding a large band, as running out of memory panics. |
| `layout.position(shape, row, column)` | Returns an entry's index among the values, if it's stored. |

Entries are compared exactly. -0.0 counts as a zero, and a NaN as a nonzero that mirrors only another NaN. `==` on two matrices compares their layouts and stored values, padding included, so use `get` to ask whether their entries are the same.

Each layout adds a product's terms in its own order, so products in two layouts can differ by rounding, and widely where large terms cancel or overflow. As in BLAS, a product skips the zeros that its layout leaves out.

## Assembling from a list
Finite-element codes and Matrix Market files give a matrix as (row, column, value) entries. One far entry, such as a mistyped index, can make even the recommended layout larger than memory. The calls take no limit, and running out of memory panics, so compare the layout's size with a limit of your own before you build. This assembles a chain of three springs:

```stet
import local/matrixstore { Entry, Matrix, Shape }

const max_values = 100_000_000  // That's 800 MB. Choose what you can spare.

fn main() {
  var list = List<Entry>()
  for i, stiffness in [1.0, 2.0, 3.0] {
    list.push(Entry { row: i, column: i, value: stiffness })
    list.push(Entry { row: i + 1, column: i, value: -stiffness })
    list.push(Entry { row: i + 1, column: i + 1, value: stiffness })
  }

  // Leave out `half` if the list has both halves.
  shape = Shape { rows: 4, columns: 4 }
  structure = Matrix.inspect_entries(shape, list, half: :lower)
  layout = structure.recommended()
  size = layout.size(shape) else panic("inspection fails if no layout has a size")
  if size > max_values {
    below = structure.bandwidth.below.with_commas()
    above = structure.bandwidth.above.with_commas()
    Console.print("Not built: {size.with_commas()} values are too many.")
    Console.print("The entries reach {below} below the diagonal and {above} above.")
    return
  }

  matrix = Matrix.from_entries(shape, list, layout, half: :lower)
  Console.print("{layout}")  // symmetric_banded(lower, 1, by_columns)
  Console.print("{matrix.multiply([1.0, 2.0, 4.0, 8.0])}")  // [-1, -3, -8, 12]
  Console.print("{matrix.entries()[1]}")  // the -1 at row 0, column 1
}
```

Entries come in any order, and a place with none is zero. Those at the same place are added from left to right, and only the sums count. They're compared exactly, with no tolerance, so the order at one place can matter:
- **Only a sum of exactly zero is left out.** Whatever rounding leaves is an entry, and can widen the band. 0.1, -0.1, 0.2 and -0.2 add up to zero, but 0.1, 0.2, -0.1 and -0.2 leave 2.8e-17. In the far corner of a 100,000 x 100,000 identity, that turns the recommendation from a diagonal into a triangle of 40 GB. So to remove an element, take its entries out of the list, and don't add their negatives.
- **Mirrored sums may differ by rounding, unless the list is a half.** 0.1, 0.2 and 0.3 add up to 0.6000000000000001, but 0.3, 0.2 and 0.1 to 0.6, and a matrix with those two as mirrors isn't symmetric. If yours should be, give just one half, and pass `half`.

If you pass `half`, each sum off the diagonal stands for its mirror too, whatever the layout. The diagonal is in both halves, and counts once.

A build fails with the first of these that applies:
1. `:not_square`, for a half list whose shape isn't square.
2. `:outside_shape(entry, index)` or `:other_half(entry, index)`, for the first such entry in the list, even if it's zero.
3. Whatever converting the summed matrix to that layout would fail with.

Inspecting a list fails for the first two. If the matrix would take over 2^56 values in every layout, there's none to recommend, and it fails with `:no_layout(structure)`, which still gives the bandwidth and the symmetry.

## Scaling rows
`matrix.scale_rows(factors)` multiplies each nonzero entry by its row's factor, and returns a new matrix in the same layout. A zero is left as it is, so an empty row stays empty even if its factor is an infinity.

A symmetric layout keeps one value for an entry and its mirror, so it can only hold a result that's still symmetric, as after a change of units. Otherwise scaling fails with `:unequal_mirror(entry, mirror)`, which gives the first such pair with its scaled values. To give each row its own factor, convert to a full or banded layout first:

```stet
import local/matrixstore { Matrix }

fn main() {
  stiffness = Matrix.from_rows([[2.0, -1.0], [-1.0, 4.0]]).convert(:symmetric(:lower, :by_columns))
  Console.print("{stiffness.scale_rows([1000.0, 1000.0]).values}")  // [2000, -1000, 4000]

  band = stiffness.convert(:banded(stiffness.bandwidth(), :by_columns))
  Console.print("{band.scale_rows([0.5, 0.25]).values}")  // [0, 1, -0.25, -0.5, 1, 0]
}
```

## Speed
Converting, inspecting or multiplying a large matrix takes under a nanosecond for each stored value. The table gives those times in nanoseconds, on four cores of a shared AMD EPYC with AVX-512. The large cases are limited by the speed of memory, and take about three times as long on one core. To measure yours, run `stet build bench/main.stet -o tmp/bench && tmp/bench`.

| Matrix | Convert | Inspect | Multiply |
|-|-|-|-|
| 200 x 200, dense | 0.05 to 0.4 | up to 0.2 | 0.03 to 0.08 |
| 4,000 x 4,000, dense | 0.3 to 0.6 | up to 0.15 | 0.1 to 0.2 |
| 500,000 rows, 33 diagonals | 0.3 to 0.9 | up to 0.25 | 0.1 to 0.2 |
| 5,000,000 rows, 3 diagonals | 0.3 to 0.9 | up to 0.15 | 0.2 to 0.3 |

From about 130,000 entries, inspection, conversion and products use several cores. Set `STET_CORES` to limit them. How the work is divided depends only on the matrix, so the number of cores never changes an answer. A large product takes up to 300 KB of the caller's stack.

In a loop over a long, narrow band, prefer `multiply_into`, since `multiply` has to clear each new vector on one thread. bench/load.stet times a whole program that hands matrices from one routine to the next.

Scaling runs on one core. It takes about 0.8 ns for each value of a large matrix, and up to 2.5 ns in a band of two or three diagonals. In a symmetric layout, factors that aren't all equal add about 2 ns, to compare each entry with its mirror.

Inspecting or building from a list sorts a copy of it on several cores, and takes about 64 bytes for each entry, however vast the shape. A build that's accepted also takes 8 bytes for each of its layout's values, however short the list. For 4 million shuffled entries, each takes about 0.2 s, and listing the 3 million sums takes 0.02 s. test/lists.sh prints those times.

The speed comes from vector instructions. Conversions copy whole runs where two layouts go the same way, and transpose 8 x 8 tiles in vector registers where they cross. Rows and columns become diagonals by shifting each line's vectors one place further than the last before the transpose. A band that's too narrow for tiles is copied a diagonal at a time. Products have three kernels: one for square matrices of up to 32 rows, one for bands of up to 64 diagonals, and one for long lines.

## What's proved, and what's tested
In short, it's proved that converting, building, listing and scaling give the right entries, and refuse what they should. It's also proved that inspection is exact, and that the recommendation is the smallest permitted layout. A product's values are only tested. So are the time and memory that calls take, the words of a refusal, and that the layouts match LAPACK's and SciPy's. The details and the exceptions follow.

To check all of it, run `stet prove --thorough` and then `stet test --thorough --scripts`.

### Proved
These are proved of the code that a caller runs, with its vectors and threads, for every matrix and layout. Two entries "read the same" if they're equal, or both NaN, so -0.0 reads the same as 0.0.
- **Every entry reads the same after a conversion.** An entry that the new layout stores keeps even the sign of its zero, and padding is zeros.
- **A layout is refused exactly when it would lose an entry,** needs a square matrix that it wasn't given, or is too large. That's true of both `convert` and `check`. The refusal gives the right reason, and names the first lost entry, reading by rows, with its value.
- **Inspection is exact.** No nonzero entry is outside the bandwidth, and no narrower band would do. A matrix is called symmetric just when it is, and its Structure permits just the layouts that `check` accepts.
- **The recommended layout is accepted,** and no accepted layout is smaller. `choices()` lists the permitted layouts with their sizes, in order of size, and leaves out only bands that are wider than they need to be.
- **Each entry that a layout stores has a position within the layout's size,** and no two share one.
- **`from_rows` puts each entry in its place,** and refuses only rows of unequal length.
- **A matrix built from a list has the list's sums,** each added from left to right, and mirrored if the list is a half. A sum that the layout stores keeps even the sign of its zero, and padding is zeros.
- **A list that doesn't suit its shape or half is refused,** by a build and by inspection, for the first reason and with the first such entry.
- **Any other list is treated as the matrix that it adds up to.** A build is accepted or refused just as converting that matrix would be, and inspecting the list gives that matrix's Structure. This is only tested for a matrix that takes over 2^48 values in every layout. At any size, an inspection that succeeds recommends a permitted layout.
- **A listing has just the nonzero entries,** each once and by rows. Building from it succeeds in every permitted layout, and every entry reads the same. That's true of a half too, which is refused exactly when the matrix isn't symmetric, naming the first unequal pair if it's square.
- **Scaling multiplies each nonzero entry once by its row's factor,** and leaves a zero as it was, sign included. The shape and the layout are the same, and padding is zeros. If a mirrored entry becomes a zero, it may have the other sign.
- **Scaling is refused exactly when the vector has the wrong size, or a symmetric layout would lose an entry.** The refusal gives the two sizes, or else the first lost entry, reading by rows, and its mirror, both scaled.
- **A product is refused exactly when a vector has the wrong size,** and `multiply_into` then leaves y alone. A product's values are only tested.
- **These calls don't panic, unless memory or stack runs out:** `Matrix.new`, `inspect`, `check`, `convert`, `multiply`, `multiply_into`, `scale_rows`, `from_entries`, `inspect_entries`, `entries`, `half_entries`, and `get` for an entry inside the matrix. All but `Matrix.new` are also proved to end.

A caller's own mistakes are checked at run time, and panic: an entry outside the matrix for `get` or `position`, a layout that has no size for `position`, and a hand-made Structure whose bandwidth exceeds its shape.

The proofs stop short in three ways:
- They take the layouts as the package defines them. They don't show that a layout has the size or the positions that LAPACK or SciPy expects, or that only triangular and symmetric layouts need a square matrix.
- Arithmetic is ordinary floating point. A list's sum, a scaled entry or a product can round, or overflow to an infinity, with no failure.
- They assume that the compiler's vector code and parallel loops do what plain loops would, and that the formulas in the claims always have a value. `stet prove` lists where it assumes the second.

### Only tested
The rest is only tested, mostly against the plain indexed version in tests/model.tests:
- **A product's values.** Small whole numbers give exactly the plain product in every layout, and fractions differ from it only by rounding. An infinity or a NaN in the vector reaches only the rows that store or mirror its column.
- The sizes and positions are the conventional ones, and only triangular and symmetric layouts need a square matrix.
- A conversion allocates its result and at most 4 KB more, between every two kinds of layout. So does scaling, in every kind. `multiply_into` allocates nothing.
- A call's work grows in step with its matrix. test/growth.sh counts it at two sizes, for square, tall and wide matrices in each layout, and for lists. A vast shape adds no memory to inspecting a list, or to a refused build.
- A tie for the recommendation goes to the simpler layout.
- A refusal's words blame a layout only where the layout is the cause.

Four scripts build the programs in checks/ and run them on real threads, the first three with and without AVX-512:
- test/large.sh tries matrices of up to 34 million values.
- test/generated.sh tries generated ones of every layout, with NaNs, infinities and -0.0 among their entries and in their vectors.
- test/rounding.sh expects products of fractions to have the same bits with `STET_CORES` at 1, 2, 3 and 8, and in a build with no vector code. It only tries the processor that it runs on.
- test/lists.sh assembles lists of 4 million entries, and expects the plain sums with `STET_CORES` at 1, 2, 3 and 8.

test/readme.sh runs this page's examples in a program that adds the package, and expects the lines that their comments show. It also gives the assembly far entries and vast shapes, and expects it to build nothing beyond its limit.
