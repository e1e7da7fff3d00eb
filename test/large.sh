#!/bin/sh
# Runs large scenes through the built program, $PROGRAM. It runs in an empty folder.
set -eu

# A staircase with a landing on each of its 500 steps. Each gets a later frame than the one before.
awk 'BEGIN {
  for (i = 0; i < 500; i++) {
    print "floor", i * 50, -i * 30, i * 50 + 50, -i * 30, i * 50 + 50, -i * 30 - 30
    print "land", i * 50 + 30
  }
}' > stairs.scene
"$PROGRAM" stairs.scene stairs > out
awk '/^landing/ { if ($2 + 0 != ++count || $4 + 0 <= frame) bad = 1; frame = $4 + 0 }
  END { exit bad || count != 500 }' out

# The smallest ball, from the top of the largest scene, at the highest frame rate.
cat > drop.scene <<END
radius 0.5
fps 240
floor -100000 -100000 100000 -100000
start -100000 100000
land -99000
END
"$PROGRAM" drop.scene drop > out
grep -q 'comes to rest' out
test "$(grep -c '<ellipse' drop/animation.svg)" = "$(grep -c '<ellipse' drop/sheet.svg)"

# On twos it has the same timing, and its sheet has the drawings that the summary counts.
echo 'on twos' >> drop.scene
"$PROGRAM" drop.scene twos > twos.out
sed "s/, $(grep -c '<ellipse' twos/sheet.svg) drawings on twos//" twos.out | cmp - out
grep -q 'drawings on twos' twos.out

# Each of these scenes has 100 landings at 24 fps, and has to be drawn or refused within 10 seconds.
expect_in_time() {
  code=0
  timeout 10 "$PROGRAM" hundred.scene hundred > out 2>&1 || code=$?
  [ "$code" = "$1" ] && grep -q "$2" out || { echo "expected '$2', got $code: $(cat out)"; exit 1; }
}

# A lively ball on a staircase. $1 is any other lines, and $2 ends the last landing's line.
stairs() {
  awk -v first="$1" -v last="$2" 'BEGIN {
    print "ball 0.9\n" first
    for (i = 0; i < 100; i++) {
      print "floor", i * 50, -i * 30, i * 50 + 50, -i * 30, i * 50 + 50, -i * 30 - 30
      print "land", i * 50 + 25, (i == 99 ? last : "")
    }
  }' > hundred.scene
}

# The latest frame that works takes the most raising.
for start in 'start 0 200' ''; do
  stairs "$start" 'frame 1000000'
  expect_in_time 1 'landing 100 is out of reach on frame 1000000'
  latest=$(sed 's/.* //' out)
  stairs "$start" "frame $latest"
  expect_in_time 0 "landing 100: frame $latest, pinned"
done

# From wall to wall in a shaft 2 km tall. Almost any of a thousand arcs can follow any other.
awk 'BEGIN {
  print "ball 0.99\nwall 0 -100000 0 100000\nwall 4000 -100000 4000 100000\nstart 2000 100000"
  for (i = 0; i < 100; i++) print "land", i % 2 * 4000, -50000 - i * 400, (i == 99 ? "frame 999999" : "")
}' > hundred.scene
expect_in_time 1 'the nearest frame that works'

# The first mark is just under a roof, so the start is sought a second time, on the open side.
sheltered_stairs() {
  stairs 'wall 0 0 0 200 300 200\nland 0 180' "$1"
  grep -v '^land 25 ' hundred.scene > sheltered.scene
  mv sheltered.scene hundred.scene
}

sheltered_stairs ''
expect_in_time 0 'landing 100: frame'
sheltered_stairs 'frame 1000000'
expect_in_time 1 'landing 100 is out of reach on frame 1000000'
