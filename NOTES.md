# Notes

## Rules that must always hold
1. A crease never comes out as a cut, not even in part. Every border of the remaining board that
   isn't a crease is cut once, even where two pieces touch. So is every slit through the board, and
   nothing else is cut.
2. The edges that a crease joins are exactly the same length, once their allowances are counted.
3. Pieces never overlap in a drawing, and pieces that only touch are never refused.
4. A faulty carton gives no drawing, and its error gives the line and column of both declarations.
   When a piece falls into bits, the error points to the break.
5. The drawing has the sizes that I asked for, with my allowances added.
6. Only what I cut out falls away: every piece in a drawing is still one bit of board, and all its
   creases are whole.
7. In a drawing, each crease inside a piece is scored once, just where I put it, and never beyond
   that piece's outline.
8. In a written drawing, different points never look alike, and one point always has the same
   numbers.

## Other rules
- A width or a height is more than zero before its allowances. An allowance, an inset, a corner's
  size and any value named `thickness` can't be negative. To shorten a piece, subtract in its
  formula.
- A crease never adds length by itself. Only `allow` does, and only an allowance may follow it. One
  that's passed to a part by its bare name is still one.
- A piece can't read its own `width` or `height`, and a part can't read those of a piece outside it.
- A number that's written out or set may have any number of digits, until a formula computes with
  it.
- Something unused, such as a part or `thickness`, is no error and gets no warning. An unused part
  is checked for syntax alone.
- One file is one carton. It needs at least one panel, and a chain of creases has to join every
  other piece to the first panel.
- Creases may form a loop only if it closes on the flat sheet, so a glue seam isn't a crease. Two
  pieces may share several creases, so long as none runs along another.
- A cutout or a slit that lies wholly in another's waste is no error, and cuts nothing.
- Board that's held only through a crease to another piece counts as apart. A bit that comes loose
  is no fault if other cutouts remove all of it.
- A crease that joins pieces is part of their outlines. So an opening or a slit that touches one
  isn't among the cuts that come first. Touching a crease inside a piece makes no difference.
- A crease inside a piece that only follows its outline, even along a crease there, never reaches
  inside it.
- Only the first fault is reported. A use that passes the limit on declarations is refused before
  it's expanded, so that's the error even if there's another fault inside it.
- After a fault, an earlier drawing at `--out` is left as it was.
- `--out` is refused if it's the carton's own file, and `--set` if it names no `param` or one twice.
- A line ends with LF, CR LF or a lone CR. A comment also ends at Unicode's other line breaks, so it
  never hides a declaration. Of those, a form feed counts as a space, and the rest are refused.
- The page has a margin of 5 mm, and lists the creases before the cuts.
