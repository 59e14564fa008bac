# Reviews

## 2027-01-06, at d9ab9df

One small bug, in an error. I saw no wrong drawing, no good carton refused and no crash.

### Bug: a piece that falls apart can be blamed on a harmless window

    panel a { width: 100, height: 100 }
    cutout in a { center: [10, 50], width: 6, height: 6 }
    slit in a { from: [10, 50], to: [88, 50] }
    cutout in a { center: [80, 50], width: 10, height: 120 }
    cutout in a { center: [88, 50], width: 10, height: 120 }

**The right answer** is to refuse it, and give the panel and line 4 or 5. README.md says that the
error gives "a cutout or a slit that borders the break". The break is the strip from x = 75 to 93,
which those two remove. The window on line 2 is 62 mm from it, and has the same bit of board all
around it. The panel still falls apart without line 2, and it's drawn without lines 4 and 5.

**The program** refuses it, but gives the window, and neither of the cutouts that part the panel:

    t.carton:1:1: error: panel 'a' would fall into 2 bits
    t.carton:2:1: note: this cutout borders the break

It gives a right cutout if lines 4 and 5 come before the window, if they're one cutout, or if the
slit ends at x = 77.

### For the owner to decide

README.md or NOTES.md already names each of these gaps.
- **A crease inside a piece can't cross a window.** A diagonal crease through a 10 mm window is
  refused, though the ticket lists no such fault. Declaring a crease on each side means working out
  where it meets the window, at every size. Should it stop at the window, as it does at the outline?
- **Many slanted crossings take a lot of memory.** 900 round holes, each with a short slit that
  leaves it at a random angle, took 4 seconds and 2.3 GB, and 400 took 430 MB. With the slits all at
  one angle, 900 took 120 MB. A small machine could run out on such a pattern.
- **Round cutouts that all overlap are slow.** 300 took 31 seconds. A chain of 800, where each only
  overlaps its neighbors, took about one.

### What I tried

- 26,837 random cartons against an exact model of my own, which isn't committed. They had up to six
  turned pieces, with insets, all three kinds of corner, cutouts, slits and creases inside pieces, on
  a coarse grid so that many just touched. The 8,437 drawings had the right cuts, creases and page,
  and creases inside pieces changed no cut. The rest had a right fault, with its lines. The model
  didn't judge the order of the cuts, or which of a piece's cutouts and slits is blamed for a break.
- The tuck end cut short at every byte, and 4,000 copies of it with one word changed. Each gave a
  drawing, or an error with a line and column.
- By hand: loops, repeated creases of both kinds, a mismatch of 0.000000001 mm, huge and tiny sizes,
  minus zero, names that shadow, a piece named `in`, two uses of one part that overlap, odd bytes
  and bad settings.
- `--out` through links, onto the carton's own file and into a missing folder, a full disk on
  standard output, and the program piped into itself.
- Parts and parentheses at their limits and one deeper, 4,000 pieces, 2,000 slits along a curve, and
  10,000 creases in one panel.
