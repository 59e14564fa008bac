# Notes

## Open questions about the spec
- **Should the page get more places if a slanted crease would still be written on a cut?** Yes. The
  ticket gives the number of places, but at that number both ends of a crease can be rounded onto a
  slanted cut, against rule 1. Just those pages get more, and as few more as part the two.
- **Should the carton's common denominator have a limit too?** It has none, since the ticket gives
  none. So a short file whose sizes have hundreds of different, very long denominators is within both
  limits, and can still take minutes and gigabytes. README.md has figures.

## Rules that must always hold
1. A crease never comes out as a cut, not even in part.
2. The edges that a crease joins are the same length, once their allowances are counted.
3. Pieces never overlap in a drawing, and pieces that only touch are never refused.
4. A faulty carton gives no drawing, and its error gives the line and column of both declarations.
5. Every border of the remaining board that isn't a crease is cut once, as is every slit through it,
   and nothing else is cut.
6. The drawing has the sizes that I asked for, with my allowances added.
7. Only what I cut out falls away: every piece in a drawing is still one bit of board, and all its
   creases are whole.
8. In a drawing, each crease inside a piece is scored once, just where I put it, and never beyond
   that piece's outline.
9. In a written drawing, different points never look alike, and one point always has the same
   numbers.
10. When a piece falls into bits, the error points to the break.

## Other rules
- Allowances are declared on a piece's width or height. A crease never adds length by itself.
- Edges match exactly, with no tolerance. One that's meant to be longer says so with `inset`.
- When edges don't match, the error gives the two pieces, and the crease too.
- One file is one carton, so a piece that no chain of creases joins to the first panel is an error.
- Something unused, such as a part or `thickness`, is no error and gets no warning.
- Only the first fault is reported, and an earlier drawing at `--out` is then left as it was.
- `--out` is refused if it's the carton's own file, and `--set` if it names no `param` or one twice.
- A width or a height is more than zero before its allowances. An allowance, an inset, a corner's
  size and any value named `thickness` can't be negative. To shorten a piece, subtract in its formula.
- Only an allowance may follow `allow`. One that's passed to a part by its bare name is still one.
- Panels and flaps take the same properties, but a carton needs at least one panel.
- Creases may form a loop only if it closes on the flat sheet, so a glue seam isn't a crease.
- Two pieces may share several creases, but no two creases may run along each other.
- Pieces that touch without a crease between them are parted by a single cut.
- A cutout or a slit that lies wholly in another's waste is no error, and cuts nothing.
- A slit may cross its piece's crease, since what's beyond is ignored, so it only touches at a point.
- Board that's held only through a crease to another piece counts as apart. A bit that comes loose
  is no fault if other cutouts remove all of it.
- A crease that joins pieces is part of their outlines, so an opening or a slit that touches one
  isn't among the cuts that come first. Touching a crease inside a piece makes no difference.
- A crease inside a piece may not cross a cutout or run along a slit. To fold across a window,
  declare a crease on each side.
- A crease inside a piece that only follows its outline, even along a crease there, never reaches
  inside it.
- A piece can't read its own `width` or `height`, and a part can't read those of a piece outside it.
- A part's body is only evaluated when it's used, so an unused one is checked for syntax alone.
- A line ends with LF, CR LF or a lone CR. A comment also ends at Unicode's other line breaks, so it
  never hides a declaration. Of those, a form feed counts as a space, and the rest are refused.
- Uses of parts may nest 1,000 deep, and a formula's parentheses and minus signs 999 deep.
- A use that passes the limit on declarations is refused before it's expanded, so that's the error
  even if there's another fault inside it.
- A number that's written out or set may have any number of digits, until a formula computes with it.
- The page has a margin of 5 mm, and lists the creases before the cuts.
