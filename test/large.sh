#!/bin/sh
# Runs large scenes through the built program, $PROGRAM. It runs in an empty folder.
set -eu

# A staircase with a landing on each of its 500 steps. Each gets a later frame than the one before.
awk 'BEGIN {
  for (i = 0; i < 500; i++) {
    print "floor", i * 50, -i * 30, i * 50 + 50, -i * 30, i * 50 + 50, -i * 30 - 30
    print "land", i * 50 + 30
  }
}' > stairs.scene
"$PROGRAM" stairs.scene stairs > out
awk '/^landing/ { if ($2 + 0 != ++count || $4 + 0 <= frame) bad = 1; frame = $4 + 0 }
  END { exit bad || count != 500 }' out

# The smallest ball, from the top of the largest scene, at the highest frame rate.
cat > drop.scene <<END
radius 0.5
fps 240
floor -100000 -100000 100000 -100000
start -100000 100000
land -99000
END
"$PROGRAM" drop.scene drop > out
grep -q 'comes to rest' out
test "$(grep -c '<ellipse' drop/animation.svg)" = "$(grep -c '<ellipse' drop/sheet.svg)"
