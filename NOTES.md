# Notes

## Open questions about the spec
- **Where are allowances declared?** On a piece's width or height, where they make the flat piece
  longer. A crease never adds length by itself, so the designer decides which piece takes up a fold.
- **How close is "match"?** Exact. All arithmetic is done in fractions, so there's no tolerance. An
  edge that's meant to be longer, such as a lid's over a narrower tuck, says so with `inset`.
- **Which are "both declarations" when edges don't match?** The two pieces. The crease is named too.
- **May a file hold loose pieces?** No. One file is one carton, and a piece that no chain of creases
  joins to the first panel is an error, since it would drop out of the sheet.
- **Should something unused be an error?** It isn't. So if I forget to `use` a part, or no formula
  reads `thickness`, the carton is drawn without that part or any allowance, and with no warning.
  Refusing would catch that, but a file couldn't then keep spare parts.
- **Should a fault remove an earlier drawing at `--out`?** It doesn't, so someone who misses the
  error could cut the old size. Removing it would lose the last good drawing to a typing mistake.

## Rules that must always hold
1. A crease never comes out as a cut, not even in part.
2. The edges that a crease joins are the same length, once their allowances are counted.
3. Pieces never overlap in a drawing, and pieces that only touch are never refused.
4. A faulty carton gives no drawing, and its error gives the line and column of both declarations.
5. Every edge that isn't a crease is cut, and cut only once.
6. The drawing has the sizes that I asked for, with my allowances added.

## Other rules
- Only the first fault is reported, and an earlier drawing at `--out` is then left as it was.
- `--out` is refused if it's the carton's own file, and `--set` if it names no `param` or one twice.
- A width or a height is more than zero before its allowances. An allowance, an inset, a corner's
  size and any value named `thickness` can't be negative. To shorten a piece, subtract in its formula.
- Only an allowance may follow `allow`. One that's passed to a part by its bare name is still one.
- Panels and flaps take the same properties, but a carton needs at least one panel.
- Creases may form a loop only if it closes on the flat sheet, so a glue seam isn't a crease.
- Two pieces may share several creases, but no two creases may run along each other.
- Pieces that touch without a crease between them are parted by a single cut.
- A part's body is only evaluated when it's used, so an unused one is checked for syntax alone.
- A line ends with LF, CR LF or a lone CR. A comment also ends at Unicode's other line breaks, so it
  never hides a declaration. Of those, a form feed counts as a space, and the rest are refused.
- Uses of parts may nest 1,000 deep, and a formula's parentheses and minus signs 999 deep.
- The page has a margin of 5 mm, and lists the creases before the cuts. Its numbers are rounded to
  six places, or to more if the carton's sizes are finer, so that different points never look alike.
