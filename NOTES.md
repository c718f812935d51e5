# Notes

## Open questions
- **Is -0.0 a zero?** SPEC.md says that entries read the same, and that only a nonzero entry stops a conversion. Negating a triangular matrix fills it with -0.0, so we count that as zero, and as equal to a mirrored 0.0. An entry that a layout leaves out can therefore lose the sign of its zero.
- **Is a NaN equal to its mirror?** We say yes if both are NaN, since the entry then reads the same. A NaN is never a zero.
- **May a product depend on the layout when the vector has an infinity or a NaN?** We say yes. As in BLAS, a product skips the zeros that a layout leaves out, so such an item reaches only the rows that store or mirror its column. The 2 x 2 identity times [Infinity, 1] is [Infinity, NaN] in full, and [Infinity, 1] as `:diagonal`. Making them agree would take a pass over the vector in every product.
- **Should a conversion that's too large for memory be refused?** It panics, as any allocation does. Only a layout of over 2^56 values is refused, so a caller has to ask `layout.size` first. The alternative is a limit that the caller passes.
- **Does "diagonal storage" mean the main diagonal, or storage by diagonals?** Both are offered: `:diagonal`, and a band in the order `:by_diagonals`.

## Rules that must always hold
1. Every entry reads the same before and after a conversion.
2. A layout that would discard a nonzero or an unequal mirrored entry is refused, with that entry named. A layout that would lose nothing isn't.
3. The recommended layout is permitted, and no permitted layout is smaller.
4. A layout takes the size that it reports, and each entry that it stores has a place of its own.
5. Multiplying by a vector gives the matrix's product, whichever layout it's in.
6. A conversion never builds the full matrix in between.
7. Neither the processor nor the number of cores changes a product, even by rounding.
8. No matrix, layout or vector makes an inspection, a conversion or a product panic, unless memory runs out.
9. A call's work grows in step with the values that it reads and writes, whatever the matrix's shape.

## Other rules
- If a layout would lose several entries, the refusal names the first one reading by rows, whichever layout the matrix is in.
- For an unequal pair, the named entry is the one that the layout leaves out, even if it's the zero of the pair.
- A layout's size counts a band's padding. A band may be wider than its matrix.
- Among layouts of equal size, the recommendation prefers diagonal, full, triangular, symmetric, banded and then symmetric banded. Within a kind, it prefers columns to rows to diagonals, and the lower half to the upper.
- A layout of more than 2^56 values, which is the most that a Size can count, is refused as `:too_large`.
- A matrix may have no rows or no columns.
- Each layout adds a product's terms in its own order, so results can differ by rounding. The order may change from one version of the package to the next.
