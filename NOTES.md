# Notes

## Open questions
- **Is -0.0 a zero?** SPEC.md says that entries read the same, and that only a nonzero entry stops a conversion. Negating a triangular matrix fills it with -0.0, so we count that as zero, and as equal to a mirrored 0.0. An entry that a layout leaves out can therefore lose the sign of its zero.
- **Is a NaN equal to its mirror?** We say yes if both are NaN, since the entry then reads the same. A NaN is never a zero.
- **Does "diagonal storage" mean the main diagonal, or storage by diagonals?** Both are offered: `:diagonal`, and a band in the order `:by_diagonals`.

## Rules that must always hold
1. Every entry reads the same before and after a conversion.
2. A layout that would discard a nonzero or an unequal mirrored entry is refused, with that entry named. A layout that would lose nothing isn't.
3. The recommended layout is permitted, and no permitted layout is smaller.
4. A layout takes the size that it reports, and each entry that it stores has a place of its own.
5. Multiplying by a vector gives the matrix's product, whichever layout it's in.
6. A conversion never builds the full matrix in between.
