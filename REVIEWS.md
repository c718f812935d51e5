# Reviews
The owner has since settled each question below. README.md and NOTES.md say what holds today.

## 2027-01-09, at e5a0d96
**No bug found.**

### What was tried
All of it ran in built programs that add the package as a user would.
- **Products,** against index formulas written for this review, in every layout: 640,000 matrices of up to 140 rows, and 50,000 of up to 90 million values, with most sizes near where a kernel or the sharing changes. They had NaN in the padding, often an infinity in x, and y inside a larger list. All were exact, with and without AVX-512, and with `STET_CORES` at 1, 3 and 64. Some were also scaled, converted, listed, shuffled and built again.
- **Extremes:** shapes and bands with sides from 0 to 2^56, in each layout of at most 1,000 values. Nothing panicked, and `inspect`, `inspect_entries`, `check`, `convert` and `from_entries` agreed.
- **Time:** each call that takes a matrix, on 3,400 odd shapes and layouts of up to 40 million values. None took over 1.4 s, and the worst cases for their size took milliseconds when repeated.
- **Lists** of 4 and 34 million entries: sorted, reversed, rising and then falling, repeating, random and all at one place. Inspecting them took at most 3 s, and 65 bytes an entry.
- **Large products at the same time,** from `tasks.map` and `parallel.map`, and inside `tasks.isolated`. The stack sufficed, and the answers were the same.
- README.md's three programs, and the ticket's cases 3 and 6.

### For the owner to decide
README.md or NOTES.md names each of these, and each could hurt a user.
1. **Whether scaling succeeds depends on the layout.** [2, -1], [-1, 4] with the factors [0.5, 0.25] is scaled when it's full, and refused as `:unequal_mirror` in its recommended layout. So the ticket's own example, a stiffness matrix divided by its masses, fails for a caller who took the recommendation. No wrong answer is given. Should it come back in a full or banded layout? This is NOTES.md's open question.
2. **Two entries can end the caller's program.** Take a 1,000,000 x 1,000,000 shape, with entries at (0, 0) and (999,999, 0), as one mistyped index in a file would give. `inspect_entries` recommends a triangle of 500,000,500,000 values, and building that stops the program with "ran out of memory". README.md says to look at the size first, but its example doesn't. Should a build and a conversion take a limit, and fail beyond it?
3. **A product can change by more than its last digits when the layout does.** Take a 4 x 4 matrix times a vector of ones. The row [1e16, 1, -1e16, 1] gives 0 by rows and 1 by columns, and [0, -1e308, 1e308, 1e308] gives an infinity and 1e308. The 2 x 2 identity times [infinity, 1] is [infinity, NaN] when full, and [infinity, 1] when diagonal. BLAS allows the same. Is that acceptable?

## 2027-01-09, second review, at 31fc7c3
**No bug found.** This one looked where the first didn't, and its three questions still stand.

### What was tried
- **Chains of calls,** each on the last one's result: 212,000 calls on 17,500 matrices of under 80 rows, against a Python model that finds positions by walking each layout in memory order. They had fractions, subnormals, huge values, infinities, NaNs and -0.0. Values, refusals and the order of `choices()` matched exactly, and products were within the rounding bound, leaving aside rows that could overflow. Neither LAPACK nor SciPy was at hand to compare with.
- **Other targets:** 194,000 of those calls gave the same answers in JavaScript, Wasm, a development build and without AVX-512. Eight large matrices gave the same bits in JavaScript, Wasm and four Python threads at once. `stet release` passes.
- **Interruptions:** large calls in a canceled task, and under 200 limits on time or memory. Each was stopped or gave the right answer, and so did the call after them.
- **Time:** 12,000 timings, mostly of conversions between pairs of layouts, with sides of a power of two, subnormals, NaNs and late refusals. None took over 2.2 ns a value. 100,000 shared products took about twice as long on a busy machine, and no more. bench/load.stet's answers are as they were before scaling was added, and so is its time, within the noise.
- **Memory:** scaling or converting 60 million values, ten times over, took only one result's room. `Matrix.new` and `into_values` made no copy.
- **A caller's slips:** one list as both x and y, or a matrix's own values as x or as the factors, gives the right answer. Changing `values` or `shape` doesn't compile.

### For the owner to decide
1. **What rounding leaves of a list's sum counts as an entry.** Take the 100,000 x 100,000 identity, and add 0.1, 0.2, -0.1 and -0.2 at (99,999, 0), as adding two elements and then removing them would. They leave 2.8e-17, so `:diagonal` is refused, and the recommendation is a triangle of 5,000,050,000 values (40 GB). In the order 0.1, -0.1, 0.2, -0.2, it's the diagonal. Likewise, 0.1, 0.2 and 0.3 at (0, 1), with the same three reversed at (1, 0), aren't symmetric. Rule 10 in NOTES.md asks for this, but README.md's "entries that cancel never widen the band" promises more than a user gets. Should that sentence warn of it, or should a build take a tolerance?
