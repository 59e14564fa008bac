# carton

This program turns a description of a folding carton into a flat outline for cutting from cardboard.
You describe the walls, the flaps and the creases that join them, with sizes as formulas that can
allow for the board's thickness, so one file makes a family of boxes. If two edges that fold
together differ in length, or two pieces overlap, you get an error that points to both, and no
drawing.

## Running it

Run these commands in this folder. They build the program as tmp/main, draw a tuck end box into
tmp/box.svg, and draw a longer tray for thicker board into tmp/tray.svg.

    stet build
    tmp/main examples/tuck-end.carton -o tmp/box.svg
    tmp/main examples/tray.carton --set length=200 --set thickness=1.5 > tmp/tray.svg

`-o` or `--out` names the drawing's file, and without it the drawing goes to standard output.
`--set` gives one of the carton's parameters another value.

The drawing is an SVG at full size, in millimeters. Cuts are solid red, in the group `cuts`, and
creases are dashed blue, in the group `creases`. The program exits with 1 for a fault in the carton,
2 for a bad command line or a file that can't be read, and 3 if the drawing can't be written.

## The language

This is a whole carton. If you save it as box.carton, `tmp/main box.carton` prints its drawing.

    # A wall with a lid, which tucks in.
    param length = 80
    param thickness = 0.5
    allowance fold = thickness / 2

    part closure(depth) {
      panel lid { width: length allow fold + fold, height: depth allow fold }
      flap tuck { width: length - thickness, height: 15, round: 6 }
      crease lid.top inset thickness to tuck.bottom
    }

    panel back { width: length allow fold + fold, height: 120 }
    use top = closure(50)
    crease back.top to top.lid.bottom

| Declaration | Meaning |
|-|-|
| `param NAME = FORMULA` | A number that `--set NAME=NUMBER` can replace. |
| `let NAME = FORMULA` | A number that follows from others. |
| `allowance NAME = FORMULA` | Extra length for a fold, usually a formula in `thickness`. |
| `panel NAME { … }`, `flap NAME { … }` | A wall or a tab, with the properties below. |
| `crease EDGE to EDGE` | A fold that joins two pieces. |
| `crease in PIECE { … }` | A fold inside one piece, as described below. |
| `cutout in PIECE { … }`, `slit in PIECE { … }` | An opening or a single cut, as described below. |
| `part NAME(A, B) { … }` | Declarations to reuse, of any kind but `param` and `part`. |
| `use NAME = PART(1, 2)` | One copy of a part. Its pieces are called `NAME.piece`. |

A **formula** has decimals, names, `+ - * /`, parentheses, `min(…)` and `max(…)`, and is worked out
exactly. Lengths are in millimeters. Declare each name before you use it. A part sees its own
parameters, and the values and parts above it. Line breaks count as spaces, and `#` starts a
comment. `lid.width` and `top.lid.height` are a piece's size with its allowances, wherever a crease
could name that piece.

| Property | Meaning |
|-|-|
| `width`, `height` | Required. `80 allow fold + cover` is 80, and those two allowances on top. |
| `taper` | Slants a side, so that the top is this much shorter at that end. |
| `chamfer` | Cuts a top corner off at 45°, this far from its tip. |
| `round` | Rounds a top corner to this radius, as 16 straight cuts. |

The last three take one formula for both top corners, or `[left, right]`, where 0 leaves a corner
alone. So `taper: [3, 0], round: [0, 5]` shapes each differently. A shaped flap usually folds at its
bottom. Commas between properties are optional.

An **edge** is `piece.top`, `.bottom`, `.left` or `.right`, as the piece is described and before
it's turned. It's the straight part of that side, so a tapered side can't fold. `lid.top inset 2`
leaves 2 mm at each end out of the crease, and `inset [2, 5]` gives each end its own, starting with
the left or the bottom one. The first panel lies upright, and every other piece is turned to meet
its crease.

## Cutouts and slits

    # A window, a thumb notch and a slit, for the carton above.
    cutout in back { center: [back.width / 2, 70], width: 40, height: 30, round: 4 }
    cutout in back { center: [back.width / 2, 0], width: 20, height: 20, round: 10 }
    slit in top.lid { from: [10, 20], to: [20, 30] }

A point is measured right and up from the piece's bottom left corner, allowances included, and turns
with the piece. It may be negative. A **cutout** removes a rectangle, whose width and height are
above zero. `round` is optional, and rounds all four corners, by up to half of the shorter side. A
**slit** is one straight cut of some length, at any slope.

Each acts on its own piece alone, and whatever lies beyond that outline is ignored, so a cutout
across an edge makes a notch. The knife follows the border of the board that's left, and the slits
through it, once. So cutouts that overlap or share an edge make one opening, and a notch's mouth is
cut only where another piece's board touches it. Openings and slits that meet no outline, even
through each other, come first in `cuts`, while the sheet still holds the blank. The page fits
what's left.

## Creases inside a piece

    # A diagonal fold for the carton above. It stops where it leaves the lid.
    crease in top.lid { from: [0, 0], to: [100, 100] }

This is one straight crease, at any slope. Its piece and its points are given as for a slit, and
whatever lies beyond that outline is ignored. It joins no pieces, adds no allowance and moves
nothing, though the page may need more places for it.

Each is one path in `creases`, which starts at the end nearer `from`. They follow the creases that
join pieces, in the order declared, with a part's where it's used. They may cross or meet other
creases, and two that meet end to end stay two paths.

## Rounding

Nothing is rounded until the drawing is written. Then the whole page gets one number of places, less
any trailing zeros. That's six, or more if the carton's sizes are finer or its lines end closer
together, counting creases inside pieces. So different points never look alike, and one point always
has the same numbers. If a slanted crease would still be written along a cut, the page gets as many
more places as it takes to part them.

Rounding shifts a point by at most half of the last place, across and up. That's never more than
0.0000005 mm each way. A line that ends on a slanted one may be written a hair short of it or past
it, since the ends of both can shift.

## Faults

A crease's two edges have to be exactly as long as each other, with no tolerance, so one that's
meant to be longer needs an `inset`. If they differ, the error gives the crease and both pieces.
Pieces may touch but not overlap. If the example is saved as box.carton, and `back` loses one
`fold`, there's no drawing:

    box.carton:14:1: error: this crease joins edges of different lengths, 80.25 mm and 80.5 mm
      | crease back.top to top.lid.bottom
      | ^
    box.carton:12:1: note: back.top is 80.25 mm: width 80 + fold 0.25
      | panel back { width: length allow fold, height: 120 }
      | ^
    box.carton:7:3: note: top.lid.bottom is 80.5 mm: width 80 + fold 0.25 + fold 0.25
      |   panel lid { width: length allow fold + fold, height: depth allow fold }
      |   ^
    box.carton:13:1: note: 'top' is this use of part 'closure'
      | use top = closure(50)
      | ^

Those two rules are judged on whole pieces, before anything is cut out. Then it's also a fault if:
- A cutout or a slit covers or runs along a stretch of one of its piece's creases, including one
  inside it. It may touch one at a point, so a slit may cross one. The error gives it and the
  crease. To fold across a window, declare a crease on each side.
- It never reaches inside its piece's outline. The error gives it and the piece.
- Together they leave a piece in several bits, or leave nothing of it. Board that's held only at a
  point counts as apart. The error gives the piece. For several bits, it also gives a slit with
  different bits on its two sides, or a cutout whose opening borders two bits. There, an opening is
  the cutouts that overlap or touch within the piece, even through each other, but not through
  slits.

A crease inside a piece has three faults of its own:
- It has no length.
- It never reaches inside its piece's outline. The error gives it and the piece.
- It runs along another for a stretch inside their piece. The error gives both.

If a character that isn't ASCII is found where something else was expected, the error also gives its
code, as in `U+00A0` for a no-break space. If one cuts a word short, a note gives its place and
code.

## Limits

Passing any of these is a fault:
- Parts may expand to 100,000 declarations in the whole carton. Each declaration in a part,
  including a `use`, counts every time that the part is used. Those outside parts don't count. The
  error gives the `use`, outside any part, that passes the limit.
- Each sum, difference, product or quotient in a formula may have 1,000 digits in its numerator and
  1,000 in its denominator, in lowest terms. The error gives its operator.
- Uses of parts may nest 1,000 deep, and a formula's parentheses and minus signs 999 deep.

Nothing else is limited, so a large pattern, or even a short file, can take a lot of time and
memory. These figures are rough.
- **Pieces.** Time grows with the square of their number. 1,000 take about half a second. 4,000 take
  4 to 10 seconds if half of them are rounded, or 20 if all are.
- **Parts.** 100,000 declarations expand in under a second, however deep they nest, but 32,768
  joined panels then take 26 seconds to draw.
- **Holes.** A panel with 900 round holes takes under a second, and one with 10,000 takes 10 seconds
  and 1.2 GB. Round cutouts that all overlap each other are slower: 100 take 3 seconds, and 300 take
  27.
- **Slanted lines.** Those that cross make every number longer, so 500 flaps that each have a
  different round notch in a taper take 400 MB. A panel with 10,000 creases inside it, all at
  different slopes, takes about a second. With 50,000, it takes 24 seconds and 1.9 GB.
- **Holes and slanted lines together.** Many holes with slanted slits or creases cost far more than
  either alone. 900 round holes, each with a slit at its own angle, take 3 seconds and 1.6 GB.
- **Denominators.** Different ones multiply, and their common denominator has no limit. 128 widths
  that each have their own, of nearly 1,000 digits, take 15 seconds and 570 MB, and that grows with
  more than the square of their number.

## What's proved, and what's tested

The proofs start from the declarations that were read from the file, with their formulas worked out
and their names looked up. That those are the ones you wrote is only tested. The proofs end at the
lists of lines, the cuts and creases, that are handed to the SVG writer. They say what's true of any
carton that's drawn, and not that a good one always is, or that nothing crashes.

**Proved:**
- A crease's two edges count as matching just when they're equally long and have something left to
  fold. An edge's length is its declared size and its allowances, less corners and insets.
- The drawing has one line for each crease that joins pieces, of just that length. It lies on the
  outlines of the two different pieces that the crease names, on the sides that it names, between
  its insets. That holds for a crease that closes a loop too.
- The drawing has one line for each crease inside a piece, in order. It's just the part of the
  declared line that's within the piece's outline. It turns with the piece, and starts at the end
  nearer `from`.
- The straight part of each side of a piece is an edge of its outline, at its declared size with its
  allowances. Those edges are only ever turned and shifted, all together.
- No two pieces' outlines overlap.
- The cuts are the borders of the pieces, less the creases that join them. So no part of such a
  crease is cut, the rest of every border is, and nothing else is.
- The border of a piece with no cutout or slit is its whole outline. Any other piece's border is
  only tested, both its outer edge and its openings.
- A cutout or a slit touches each of its piece's creases, of either kind, at one point at most.
- No stretch is cut twice. No two creases of the same kind run along each other.
- Adding, subtracting, multiplying, dividing and comparing two numbers is exact, and no declared
  length is rounded when the pieces are laid out, however fine its fractions are.
- A drawing is written only after the whole carton has been drawn without a fault.

**Checked on every run:**
- A crease inside a piece never runs along a cut, or along a crease that joins pieces. The program
  would stop with no drawing. With that check, no crease of either kind is cut or scored twice.
- A slanted crease doesn't run along a cut once both are rounded. The page gets more places if so.
- A piece with cutouts or slits is drawn only if it's counted as one bit of board.
- The proofs rely on some divisions leaving no remainder, and on one list being sorted. The program
  stops if that isn't so.

**Only tested:**
- The file and `--set` are read, formulas are worked out and parts are expanded as described above,
  and the limits hold.
- No piece, crease, cutout, slit, allowance, corner or inset is lost on the way, and each gets the
  pieces and sides that you named.
- An outline has the right slanted and rounded edges and no others, and it's convex.
- The first panel lies upright.
- Each cutout and slit has the size and place that you gave it, and reaches inside its piece.
- Only what you cut out falls away. That covers tracing the border that's left, and counting its
  bits.
- A crease inside a piece has some length and reaches inside it. It moves no cut, and doesn't resize
  the page.
- A good carton is accepted, such as one whose pieces only touch, and one with a loose piece isn't.
- Errors have the right words, lines and columns, and blame the right cutout or slit for a break.
- The SVG has each line in the right group, with the cuts joined into paths and the inner ones
  first. Its page is the right size, and its decimals keep different points apart.

Besides fixed cases, the tests compare the program with five models, on generated input. Each model
has geometry of its own. The first four follow a carton from its text to the SVG or the error.
- src/rectangle_model.tests draws rectangles on squared paper.
- src/shaped_model.tests adds tapers, chamfers, rounds, parts, loops and fractions of a millimeter.
  It checks the declarations that are named for an overlap, a mismatch, a loop that doesn't close
  and a repeated crease.
- src/feature_model.tests has cutouts without rounds, and level, upright and diagonal slits, with
  their faults and the order of the cuts.
- src/score_model.tests has creases at any slope inside a tapered flap, with their faults.
- src/slanted_model.tests checks one piece's border and bits, for cutouts and slits at any slope.

src/rounding.tests reads generated drawings back, and compares them with their exact lines. The
scripts in test/ run the built program, mostly on very large cartons.

`stet prove` checks the proofs, and `stet test --scripts` runs the tests. To read the source, start
at src/carton.stet, which says what it calls each kind of crease and point. The terms that the
claims use are mostly in src/measures.stet, src/step.stet, src/layout.stet, src/incidence.stet,
src/clip.stet and src/clearance.stet, and the lemmas are in src/proofs/.
