# Notes

## Open questions about the spec
- **Where are allowances declared?** On a piece's width or height, where they make the flat piece
  longer. A crease never adds length by itself, so the designer decides which piece takes up a fold.
- **How close is "match"?** Exact. All arithmetic is done in fractions, so there's no tolerance. An
  edge that's meant to be longer, such as a lid's over a narrower tuck, says so with `inset`.
- **Which are "both declarations" when edges don't match?** The two pieces. The crease is named too.
- **May a file hold loose pieces?** No. One file is one carton, and a piece that no chain of creases
  joins to the first panel is an error, since it would drop out of the sheet.

## Rules that must always hold
1. A crease never comes out as a cut, not even in part.
2. The edges that a crease joins are the same length, once their allowances are counted.
3. Pieces never overlap in a drawing, and pieces that only touch are never refused.
4. A faulty carton gives no drawing, and its error gives the line and column of both declarations.
5. Every edge that isn't a crease is cut, and cut only once.
6. The drawing has the sizes that I asked for, with my allowances added.
