#!/bin/sh
# Checks that the built program, $PROGRAM, refuses a break that's two cutouts wide about as quickly
# as one that's a single cutout. It counts processor time, which a busy machine hardly changes.
set -eu

# Prints the seconds that it takes to refuse a file, and leaves the error in err.
seconds_to_refuse() (
  code=0
  "$PROGRAM" "$1" 2> err || code=$?
  test "$code" = 1
  times > used
  awk -F '[ms ]' 'NR == 2 { print 60 * ($1 + $4) + $2 + $5 }' used
)

# Takes a name, and what to print for each x of 600 along a panel. The break is beyond them all.
check() {
  awk 'function cutout(x, y, width, height, round) {
    print "cutout in a { center: [" x ", " y "], width: " width ", height: " height \
      ", round: " round " }"
  }
  function slit(x1, y1, x2, y2) {
    print "slit in a { from: [" x1 ", " y1 "], to: [" x2 ", " y2 "] }"
  }
  BEGIN {
    print "panel a { width: 2500, height: 100 }"
    for (x = 4; x <= 2400; x += 4) { '"$2"' }
    cutout(2450, 50, 10, 120, 0)
  }' > one.carton
  { cat one.carton; echo 'cutout in a { center: [2458, 50], width: 10, height: 120 }'; } > two.carton

  one=$(seconds_to_refuse one.carton)
  two=$(seconds_to_refuse two.carton)
  echo "$1: $one s with one cutout, and $two s with two"
  grep -qF "two.carton:1:1: error: panel 'a' would fall into 2 bits" err
  grep -qF 'height: 120' err
  awk "BEGIN { exit !($two <= 2 * $one + 0.5) }"
}

check 'holes joined by slits' \
  'cutout(x, 60, 2, 2, 1); slit(x, 50, x, 60); if (x == 2400) slit(2, 50, 2410, 50)'
check 'holes by themselves' 'cutout(x, 60, 2, 2, 1)'
check 'holes that overlap in a chain' 'cutout(x, 60, 5, 5, 2.5)'
check 'holes along a slot, which has cutouts buried in it' \
  'cutout(x, 52, 2, 6, 1); cutout(x, 50, 5, 2, 0); if (x == 2400) cutout(1205, 50, 2410, 4, 0)'
check 'holes buried in a window' \
  'cutout(x, 50, 5, 5, 2.5); if (x == 2400) cutout(1205, 50, 2409, 20, 0)'
check 'holes joined by slits to the break' \
  'cutout(x, 60, 2, 2, 1); slit(x, 50, x, 60); if (x == 2400) slit(2, 50, 2458, 50)'
