# Reviews

## 2027-01-06, at d9ab9df

One small bug, in an error. I saw no wrong drawing, no good carton refused and no crash.

### Bug: a piece that falls apart can be blamed on a harmless window

    panel a { width: 100, height: 100 }
    cutout in a { center: [10, 50], width: 6, height: 6 }
    slit in a { from: [10, 50], to: [88, 50] }
    cutout in a { center: [80, 50], width: 10, height: 120 }
    cutout in a { center: [88, 50], width: 10, height: 120 }

**The right answer** is to refuse it, and give the panel and line 4 or 5. README.md says that the
error gives "a cutout or a slit that borders the break". The break is the strip from x = 75 to 93,
which those two remove. The window on line 2 is 62 mm from it, and has the same bit of board all
around it. The panel still falls apart without line 2, and it's drawn without lines 4 and 5.

**The program** refuses it, but gives the window, and neither of the cutouts that part the panel:

    t.carton:1:1: error: panel 'a' would fall into 2 bits
    t.carton:2:1: note: this cutout borders the break

It gives a right cutout if lines 4 and 5 come before the window, if they're one cutout, or if the
slit ends at x = 77.

### For the owner to decide

README.md or NOTES.md already names each of these gaps.
- **A crease inside a piece can't cross a window.** A diagonal crease through a 10 mm window is
  refused, though the ticket lists no such fault. Declaring a crease on each side means working out
  where it meets the window, at every size. Should it stop at the window, as it does at the outline?
- **Many slanted crossings take a lot of memory.** 900 round holes, each with a short slit that
  leaves it at a random angle, took 4 seconds and 2.3 GB, and 400 took 430 MB. With the slits all at
  one angle, 900 took 120 MB. A small machine could run out on such a pattern.
- **Round cutouts that all overlap are slow.** 300 took 31 seconds. A chain of 800, where each only
  overlaps its neighbors, took about one.

### What I tried

- 26,837 random cartons against an exact model of my own, which isn't committed. They had up to six
  turned pieces, with insets, all three kinds of corner, cutouts, slits and creases inside pieces, on
  a coarse grid so that many just touched. The 8,437 drawings had the right cuts, creases and page,
  and creases inside pieces changed no cut. The rest had a right fault, with its lines. The model
  didn't judge the order of the cuts, or which of a piece's cutouts and slits is blamed for a break.
- The tuck end cut short at every byte, and 4,000 copies of it with one word changed. Each gave a
  drawing, or an error with a line and column.
- By hand: loops, repeated creases of both kinds, a mismatch of 0.000000001 mm, huge and tiny sizes,
  minus zero, names that shadow, a piece named `in`, two uses of one part that overlap, odd bytes
  and bad settings.
- `--out` through links, onto the carton's own file and into a missing folder, a full disk on
  standard output, and the program piped into itself.
- Parts and parentheses at their limits and one deeper, 4,000 pieces, 2,000 slits along a curve, and
  10,000 creases in one panel.

## 2027-01-07, at af28cb9

A second look at the same code, where the review above didn't go. One new bug, which is very small
and unlikely to spoil any board. The bug above is still there. I saw no good carton refused and no
crash.

### Bug: a crease inside a piece can be written exactly on a cut

    panel a { width: 100 / 3, height: 20 }
    crease in a { from: [33.333333, 0], to: [33.333333, 20] }

**The right answer** is a drawing where the crease and the right edge have different numbers. The
crease is inside the panel, if only by a third of a millionth of a millimeter, and NOTES.md says that
the page is rounded "so that different points never look alike". With a slit at that x, the two are
told apart. The ticket also says that a crease changes no cut, so the owner may prefer to reword
NOTES.md.

**The program** exits with 0, and writes the whole crease on the cut, at x = 38.333333:

    <path d="M 38.333333 25 L 38.333333 5"/>
    <path d="M 5 25 L 5 5 L 38.333333 5 L 38.333333 25 Z"/>

A crease can also be written as far beyond the outline, against rule 8. In the same panel, one from
`[0, 0]` to `[86.602540378, 50]` ends at x = 38.3333333333, and the edge is at 38.333333.

### More on the bug above: a harmless slit can be blamed too

    panel a { width: 100, height: 100 }
    slit in a { from: [13, 47], to: [13, 60] }
    cutout in a { center: [10, 50], width: 6, height: 6 }
    slit in a { from: [10, 60], to: [88, 60] }
    cutout in a { center: [80, 50], width: 10, height: 120 }
    cutout in a { center: [88, 50], width: 10, height: 120 }

The error should give line 5 or 6, since the panel is drawn without them. It says of line 2, which is
62 mm from the break, "this slit borders the break".

### For the owner to decide

- **Creases inside one piece can multiply the memory that holes take.** README.md names this gap for
  slanted lines, but its figures for holes and for creases don't show what they cost together. I
  fanned 180 creases out through a panel's outline, clear of its round holes, with their far ends
  given to 12 places. They take 14 MB alone. With them, 900 holes go from 113 MB to 1.1 GB, and 3,000
  go from 374 MB and 3 seconds to 3.8 GB and 15 seconds. With ends to 3 places, 900 take 366 MB.
- **Refusing a broken piece can take far longer than drawing it.** I tried a comb: one long slit,
  with short slits that lead from it to round holes. Two overlapping cutouts, declared last, part the
  panel beyond its end. That's refused in 2 seconds with 300 teeth, 12 with 600, and 104 with 1,500.
  With one cutout in place of the two, 1,500 take a second. I doubt that a real carton has so many.

### What I tried

None of these scripts is committed.
- **The order of the cuts,** in 29,335 drawings from 89,257 random cartons. They had turned and shaped
  flaps, round cutouts, slits at any slope and fractions of a millimeter. The cuts that meet no
  outline always came first. Shuffling the cutouts and slits, and repeating one, never changed
  whether it drew, or the length of the cuts. Adding creases inside pieces changed no other byte.
- **That older cartons keep their drawings.** All 89,257 gave the same drawing or error, byte for
  byte, as the program did before this ticket, at 097f2e8.
- **Who's blamed for a break,** in 60,000 panels with square-cornered cutouts and level or upright
  slits, against a model on squared paper. The count of bits was always right. Seven blamed something
  harmless, and all seven had slits. The four that I read were the bug above.
- **Lines and columns,** in 3,000 copies of the tuck end with one word changed. Between the words
  were tabs, form feeds, each kind of line ending and comments with non-ASCII text, and half had a
  byte order mark. Each place in an error followed its word, and no drawing changed.
- **Formulas:** 10,000 against exact fractions, with numbers around the limits of 32, 64 and 128 bits.
- **Both examples,** at 1,500 sizes each. All drew but eight tuck ends, whose tucks were too narrow
  for their corners.
- **Files:** `--out` onto a pipe, a device, a folder, a dangling link and a file with a hard link, the
  carton read from standard input and named by `--out`, names that aren't UTF-8, and 20 runs that
  write one file at once.
- **Large patterns:** a vent that runs off rounded corners, 3,000 holes of many sizes, a hinge of
  3,250 slits, 200,000 values, 3,000 parts, and parts nested 1,000 deep with a wall in each. Each
  took under 3 seconds, though the last two took about 800 MB.
