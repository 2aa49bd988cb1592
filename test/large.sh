#!/bin/sh
# Runs the built program, $PROGRAM, on designs far larger than any press could print.
set -e

work=$(mktemp -d)
trap 'rm -rf "$work"' EXIT
cd "$work"

# 100,000 inks, each over the last, which is too deep for a recursive search.
awk 'BEGIN {
  for (i = 100000; i >= 1; i--) {
    print "ink i" i " opaque"
    print "region r" i " i" i
    if (i > 1) print "overlap r" i " over r" (i - 1)
  }
}' > chain.ink
"$PROGRAM" chain.ink > out
test "$(head -n 1 out)" = '1. screen i1: r1'
test "$(tail -n 1 out)" = '100,000 screens, 99,999 flashes'

# The same chain, all printed wet, so that it's one stretch.
sed 's/opaque$/opaque onto-wet opaque/' chain.ink > wet.ink
"$PROGRAM" wet.ink > out
awk 'BEGIN {
  for (i = 1; i <= 100000; i++) print i ". screen i" i ": r" i
  print "100,000 screens, 0 flashes"
}' | cmp - out

# The same chain, closed into one cycle.
{ cat chain.ink; echo 'overlap r1 over r100000'; } > closed.ink
code=0
"$PROGRAM" closed.ink 2> err || code=$?
test "$code" = 1
test "$(grep -c 'prints over' err)" = 100000

# A cycle through 20 inks and 200,000 splittable regions, of which only a20 and b1 can resolve it.
awk 'BEGIN {
  for (i = 1; i <= 20; i++) {
    print "ink i" i " opaque"
    for (j = 1; j <= 10000; j++) {
      print "region r" i "_" j " i" i " splittable"
      if (i < 20) print "overlap r" i "_" j " over r" (i + 1) "_" j
    }
  }
  print "region a20 i20 splittable\nregion b1 i1 splittable\noverlap a20 over b1"
}' > ring.ink
"$PROGRAM" ring.ink > out
test "$(grep 'extra screen' out)" = '41. extra screen i20: a20'
test "$(tail -n 1 out)" = '21 screens, 20 flashes'
