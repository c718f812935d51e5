# Notes

## Rules that must always hold
1. Every entry reads the same after a conversion, and after the matrix is listed, whole or half, and built again in any permitted layout.
2. A layout that would discard a nonzero or an unequal mirrored entry is refused, with that entry named. A layout that would lose nothing isn't.
3. A refusal's words are true of the call that gave it, and blame a layout only where the layout is the cause.
4. The recommended layout is permitted, and no permitted layout is smaller.
5. A layout takes the size that it reports, and each entry that it stores has a place of its own.
6. Multiplying by a vector gives the matrix's product, whichever layout it's in.
7. Building from a list gives the same entries, or the same refusal, as adding it up in a plain full matrix and converting that. Inspecting the list agrees with both.
8. Every entry of a scaled matrix reads as the original's entry times its row's factor, and a zero stays a zero. Scaling never changes the layout, so an unsymmetric result in a symmetric layout is refused.
9. Neither the processor nor the number of cores changes a product or a list's sums, even by rounding.
10. No matrix, list, layout or vector makes an inspection, a conversion, a build, a listing, a scaling or a product panic, unless memory runs out.
11. Whatever the matrix's shape, a call's work grows in step with the values and entries that it reads and writes, apart from sorting a list. No call builds the full matrix in between, and inspecting a list, or a refused build, takes memory in step with the list.
12. README.md promises only what a user gets, and its examples run as shown.

## Other rules
- A matrix may have no rows or no columns, and a band may be wider than its matrix.
- A -0.0 that a layout or a listing leaves out can lose its sign.
- A layout is refused for its shape or its size before it's refused for an entry that it would lose.
- For an unequal pair, the named entry is the one that the layout leaves out, even if it's the zero of the pair.
- Among layouts of equal size, the recommendation prefers diagonal, full, triangular, symmetric, banded and then symmetric banded. Within a kind, it prefers columns to rows to diagonals, and the lower half to the upper.
- The order in which a product's terms are added may change from one version of the package to the next.
- A list's sum starts from its first entry's value, so a lone -0.0 keeps its sign.
- An entry that's both outside the shape and in the other half is refused as outside the shape.
- A symmetric matrix's half can be listed even if a packed symmetric layout would be too large for it.
- Scaling refuses a vector of the wrong length before it looks at any entry. After that, only the scaled entries count, so a symmetric layout's factors may differ where the entries that join their rows are zeros, or come out the same.
