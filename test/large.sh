#!/bin/sh
# Runs the built program, $PROGRAM, on far larger and deeper files than any real carton has.
set -eu

# A strip of 500 walls, each with a rounded flap that touches its neighbors.
awk 'BEGIN {
  print "part cell() {"
  print "  panel wall { width: 100 / 3, height: 40 }"
  print "  flap tab { width: 100 / 3, height: 15, round: 5 }"
  print "  crease wall.top to tab.bottom"
  print "}"
  for (i = 0; i < 500; i++) {
    print "use c" i " = cell()"
    if (i > 0) print "crease c" i - 1 ".wall.right to c" i ".wall.left"
  }
}' > strip.carton
"$PROGRAM" strip.carton -o strip.svg
grep -qF 'width="16676.666667mm" height="65mm"' strip.svg
test "$(sed '/id="cuts"/q' strip.svg | grep -c '<path')" = 999

# The deepest formula that's allowed, inside the deepest parts that are.
awk 'BEGIN {
  for (i = 0; i < 999; i++) { opening = opening "max(1, 0 + 1 * "; closing = closing ")" }
  print "part p1() { panel a { width: " opening 7 closing ", height: 1 } }"
  for (i = 2; i <= 1000; i++) print "part p" i "() { use u = p" i - 1 "() }"
  print "use u = p1000()"
}' > deep.carton
"$PROGRAM" deep.carton -o deep.svg
grep -qF 'width="17mm" height="11mm"' deep.svg

# A panel with 900 round holes. Each is one closed cut, and the outline comes after them all.
awk 'BEGIN {
  print "panel vent { width: 120, height: 120 }"
  for (x = 2; x < 120; x += 4) for (y = 2; y < 120; y += 4)
    print "cutout in vent { center: [" x ", " y "], width: 2, height: 2, round: 1 }"
}' > vent.carton
"$PROGRAM" vent.carton -o vent.svg
test "$(grep -c ' Z"' vent.svg)" = 901
grep '<path' vent.svg | tail -n 1 | grep -qF '"M 5 125 L 5 5 L 125 5 L 125 125 Z"'

# 1,000 slits, which each cross the bottom edge at a fraction with a different denominator.
awk 'BEGIN {
  print "panel comb { width: 3000, height: 2000 }"
  for (i = 0; i < 1000; i++)
    print "slit in comb { from: [" 3 * i + 1 ", -1], to: [" 3 * i + 2 ", " i + 2 "] }"
}' > comb.carton
"$PROGRAM" comb.carton -o comb.svg
test "$(grep -c '<path' comb.svg)" = 1001
grep -qF '"M 6.333333 2005 L 7 2003"' comb.svg

# One more slit meets all but the first eight, and cuts off a bit to the left of each that it meets.
echo 'slit in comb { from: [0, 10], to: [2999, 10] }' >> comb.carton
code=0
"$PROGRAM" comb.carton -o broken.svg 2> err || code=$?
test "$code" = 1
grep -qF "comb.carton:1:1: error: panel 'comb' would fall into 993 bits" err
test ! -e broken.svg

# 10,000 creases fan out from a corner, and each leaves the top at a different fraction.
awk 'BEGIN {
  print "panel fan { width: 3000, height: 2000 }"
  for (i = 1; i <= 10000; i++) print "crease in fan { from: [0, 0], to: [3000, " 2000 + i "] }"
}' > fan.carton
"$PROGRAM" fan.carton -o fan.svg
test "$(grep -c '"M 5 2005 L [0-9.]* 5"' fan.svg)" = 10000
grep -qF '"M 5 2005 L 862.142857 5"' fan.svg
grep '<path' fan.svg | tail -n 1 | grep -qF '"M 5 2005 L 5 5 L 3005 5 L 3005 2005 Z"'

# One more runs along the last of them.
echo 'crease in fan { from: [2, 8], to: [1, 4] }' >> fan.carton
code=0
"$PROGRAM" fan.carton -o twice.svg 2> err || code=$?
test "$code" = 1
grep -qF 'fan.carton:10002:1: error: this crease runs along another one' err
grep -qF 'fan.carton:10001:1: note: that one is declared here' err
test ! -e twice.svg

# Just 100,000 declarations from parts, with 32,768 flaps that are as deep as parts may nest. The
# error has a note for each use around the first flap. It takes under a second, and 10 is the most.
awk 'BEGIN {
  print "part p1() { flap f { width: 1, height: 1 } }"
  for (i = 2; i <= 16; i++) print "part p" i "() { use a = p" i - 1 "() use b = p" i - 1 "() }"
  for (i = 17; i <= 1000; i++) print "part p" i "() { use a = p" i - 1 "() }"
  print "part rest() {"
  for (i = 0; i < 714; i++) print "let v" i " = 1"
  print "}"
  print "panel w { width: 1, height: 1 } use u = p1000() use r = rest()"
}' > wide.carton
code=0
(ulimit -t 10; "$PROGRAM" wide.carton 2> err) || code=$?
test "$code" = 1
grep -qF 'wide.carton:1:13: error: no creases join flap' err
test "$(grep -c 'is this use of part' err)" = 1000

# One more is too many.
echo 'use last = p1()' >> wide.carton
code=0
"$PROGRAM" wide.carton 2> err || code=$?
test "$code" = 1
grep -qF "wide.carton:1718:1: error: this use takes the carton's parts past the limit" err
