# Notes

## Open questions
None.

## Rules that must always hold
1. Every entry reads the same before and after a conversion.
2. A layout that would discard a nonzero or an unequal mirrored entry is refused, with that entry named. A layout that would lose nothing isn't.
3. The recommended layout is permitted, and no permitted layout is smaller.
4. A layout takes the size that it reports, and each entry that it stores has a place of its own.
5. Multiplying by a vector gives the matrix's product, whichever layout it's in.
6. No conversion or scaling, and no call that takes or gives a list of entries, builds the full matrix in between.
7. Neither the processor nor the number of cores changes a product or a list's sums, even by rounding.
8. No matrix, list, layout or vector makes an inspection, a conversion, a build, a listing, a scaling or a product panic, unless memory runs out.
9. A call's work grows in step with the values and entries that it reads and writes, apart from sorting a list, whatever the matrix's shape. Inspecting a list, or a refused build, takes memory in step with the list.
10. Building from a list gives the same entries, or the same refusal, as adding it up in a plain full matrix and converting that. Inspecting the list agrees with both.
11. Listing a matrix, whole or half, and building from that list in any permitted layout gives a matrix whose every entry reads the same.
12. Every entry of a scaled matrix reads as the original's entry times its row's factor, and a zero stays a zero. Scaling never changes the layout, so an unsymmetric result in a symmetric layout is refused.
13. A refusal's words are true of the call that gave it, and blame a layout only where the layout is the cause.
14. README.md promises only what a user gets, and its examples run as shown.

## Other rules
- -0.0 is a zero, and equals a mirrored 0.0. An entry that a layout or a listing leaves out can therefore lose the sign of its zero.
- A NaN mirrors a NaN, and is never a zero.
- A product may depend on the layout when the vector has an infinity or a NaN. As in BLAS, it skips the zeros that a layout leaves out, so such an item reaches only the rows that store or mirror its column.
- No call takes a limit on memory, and a result that's too large for memory panics. Only a layout of more than 2^56 values, which is the most that a Size can count, is refused as `:too_large`.
- Diagonal storage is offered in both senses: `:diagonal`, and a band in the order `:by_diagonals`.
- If a layout would lose several entries, the refusal names the first one reading by rows, whichever layout the matrix is in.
- For an unequal pair, the named entry is the one that the layout leaves out, even if it's the zero of the pair.
- A layout's size counts a band's padding. A band may be wider than its matrix.
- Among layouts of equal size, the recommendation prefers diagonal, full, triangular, symmetric, banded and then symmetric banded. Within a kind, it prefers columns to rows to diagonals, and the lower half to the upper.
- A matrix may have no rows or no columns.
- Each layout adds a product's terms in its own order, so results can differ by rounding. The order may change from one version of the package to the next.
- A list's entries at one place are added from left to right, starting from the first one's value, so a lone -0.0 keeps its sign. Only the sums count toward the band or a layout's refusal.
- In a half list, each sum off the diagonal stands for its mirror too, whatever the layout. The diagonal is in both halves, and counts once.
- A build refuses first a half list whose shape isn't square, then the first entry that's outside the shape or in the other half, even if it's zero, and then whatever a conversion would. Inspecting a list refuses for the first two.
- Inspecting a list is also refused when every layout would be too large, as `:no_layout`, which gives the bandwidth and the symmetry.
- An entry that's both outside the shape and in the other half is refused as outside the shape.
- A listing has each nonzero entry once, reading by rows. A half is listed only if the matrix is symmetric, even if a packed symmetric layout would be too large for it.
- Scaling keeps the shape, and writes zeros in the padding. A zero keeps its sign whatever the factor, and any other entry is multiplied once, so it may become a zero, an infinity or a NaN.
- Scaling refuses first a vector of the wrong length, and then a result that its symmetric layout can't hold, as converting that result would. Only the scaled entries count, so factors may differ where the entries that join their rows are zeros, or come out the same.
