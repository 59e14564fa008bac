#!/bin/sh
# Runs the built program, $PROGRAM, on far larger and deeper files than any real carton has.
set -eu

# A strip of 500 walls, each with a rounded flap that touches its neighbors.
awk 'BEGIN {
  print "part cell() {"
  print "  panel wall { width: 100 / 3, height: 40 }"
  print "  flap tab { width: 100 / 3, height: 15, round: 5 }"
  print "  crease wall.top to tab.bottom"
  print "}"
  for (i = 0; i < 500; i++) {
    print "use c" i " = cell()"
    if (i > 0) print "crease c" i - 1 ".wall.right to c" i ".wall.left"
  }
}' > strip.carton
"$PROGRAM" strip.carton -o strip.svg
grep -qF 'width="16676.666667mm" height="65mm"' strip.svg
test "$(sed '/id="cuts"/q' strip.svg | grep -c '<path')" = 999

# The deepest formula that's allowed, inside the deepest parts that are.
awk 'BEGIN {
  for (i = 0; i < 999; i++) { opening = opening "max(1, 0 + 1 * "; closing = closing ")" }
  print "part p1() { panel a { width: " opening 7 closing ", height: 1 } }"
  for (i = 2; i <= 1000; i++) print "part p" i "() { use u = p" i - 1 "() }"
  print "use u = p1000()"
}' > deep.carton
"$PROGRAM" deep.carton -o deep.svg
grep -qF 'width="17mm" height="11mm"' deep.svg
