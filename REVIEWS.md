# Reviews

## 2027-01-07, at e592aa4

In the scenes below, `;` separates the lines.

### What I tried
- 26,000 random scenes (bowls, waves, stairs, slots, wedges, rooms and pins), each on ones and on twos, with the 14,190 that were drawn read back from their SVG. None crashed, cut into scenery, stopped on an open slope or hid a marked contact. Twos changed no timing, and the sheet had just the animation's drawings.
- Pinning a landing to the frame that its refusal offered, which worked each time in 20,000 of those scenes. 360 scenes of 100 landings, none of which took over 5 seconds.
- Odd titles, numbers and `on` lines, a scene cut short or piped in, links, a full or closed output, two runs at once and a run that's killed.
- Marks on steps, corners and the tops of walls, and curved ramps. I looked at four pictures in Chromium.

### Bugs
**1. Without a `start`, the ball can begin underground, and hit a step from the inside.**

    floor 0,0 300,0 300,100 800,100
    land 300,40

The ball should come from the open air on the left, hit the face of the step and die into a roll on the lower floor. README.md says that a floor can have steps and is landed on from the top, and rule 5 asks for a roll if there's floor to roll on. Adding `start 228,196` gives just that, in 157 frames.

The program starts the ball at 372,66, which is under the upper floor, on its hatched side. It hits the back of the step on frame 7 and drops out of the picture. It exits with 0, and says `13 frames` and `the ball falls out of the scene at x = 357`. A step down does the same: `floor 0,250 500,250 500,0 800,0; land 500,60`. With a box, `floor 0,0 800,0; floor 200,0 200,250 400,250 400,0; land 200,60`, the whole animation is shut inside the box, and the summary looks normal.

**2. After the last mark, the ball crawls round a curved ramp, and then leaves it at over twice the speed.**

    start 13,300
    floor 0,300 0,60 0.5,52.2 2,44.5 4.6,37 8,30 12.4,23.5 17.6,17.6 23.5,12.4 30,8 37,4.6 44.5,2 52.2,0.5 60,0 900,0
    land 0,80

The ball should sweep round the curve in about 4 frames, with spacing no tighter than that of the roll that follows. Rule 4 says that it never leaves a bounce faster than it arrived, and spacing is the only speed that a student sees. NOTES.md lets such moves be retimed, but makes no exception to that rule.

The program takes 11 frames, each of them a contact. In both pictures, the ball's center moves this many centimeters to reach each frame:

| Frame | 17 | 18 | 19 | 20 | 21 | 22 | 23 | 24 | 25 | 26 | 27 | 28 | 29 | 30 | 31 |
|-|-|-|-|-|-|-|-|-|-|-|-|-|-|-|-|
| cm | 27 | 21 | 10 | 5 | 9 | 3 | 12 | 1 | 10 | 5 | 7 | 5 | 9 | 19 | 19 |

So it arrives at its last contact, on frame 29, at 9 cm a frame, and rolls away on level ground at 19. A plain wall near the last mark shows a little of the same. In `ball superball; floor -600,0 238,0; wall 238,0 238,300; start 0,150; land 200`, the ball goes toward the wall at 8.7 cm a frame sideways, and comes back at 10.4.

### For the owner to decide
These follow the rules as they're written, but could let a teacher down.

- **The top of a fence can't be bounced on.** In `floor 0,0 800,0; wall 200,0 200,100; start 150,250; land 200,100`, the ball brushes the side of the fence's tip and falls on past it, which counts as the landing. Adding `land 300` is refused, with the fence "in the way". Drawing a short floor in its place works.
- **The bottom of a dip can't be marked.** `floor 0,60 100,10 200,0 300,10 400,60; land 200` is refused with "leaves no room", and so is `land 201`, since a round ball can't quite touch the joint. Should such a mark move to where the ball can touch?
- **Without a `start`, a refusal can mislead.** `floor 0,0 800,0; land 100 frame 73` says that the nearest frame that works is 65, with no hint that a start would help. With `start 50,1500`, it lands on 73.
- **Without a `start`, removing a later mark can break an earlier pin.** `ball bowling; radius 3.3; floor 0,11 80,14 160,106 240,0 320,8 400,80; land 44 frame 24; land 94 frame 45; land 134` is drawn. Without its last line, landing 2 is refused on frame 45.
- **The marks can turn the ball back on a level floor,** with no warning: `floor 0,0 800,0; start 0,150; land 200; land 50`.
- **On twos, a two-frame hop is two squashes in a row,** so the ball seems to slide. NOTES.md already asks about that. It isn't rare: scenes/twos.scene has one, on frames 94 to 96.
- **Ctrl-C during the save can leave the new pictures,** with the old ones as `.bounce-old-*` until the next save. I saw it with the output held up by a full pipe. README.md says as much of a kill.
- **A comment on a `title` line becomes part of the title,** as in `title Lesson 1  # for Monday`. Neither README.md nor NOTES.md says so.

## 2027-01-07, a second review, at f880b9f

The code is the same as above, so both of those bugs are still open.

### What I tried
- 3,000 random scenes, with radii from 0.5 to 60 and up to 240 fps, against builds of earlier commits. All kept rule 14, and the 1,408 that rule 11 covers kept that too.
- The same scenes mirrored, moved 800 m away, and with their scenery drawn backward, drawn twice or cut into halves. No landing's frame changed, nor whether it was refused or the ball came to rest. No landing was refused only because of the marks after it.
- 1,424 closed rooms of random clutter, with radii up to 1000 and balls up to 0.99. Each animation ended, with the ball at rest.
- About 500 scenes of 100 or 101 landings, on curved ground of up to 2,000 pieces. At 24 fps the slowest took 8 seconds. Another 120 were at 60 or 240 fps, where no time is promised, and the slowest took 50.
- Three animations stepped through two loops in Chromium, at 7, 24 (on twos) and 240 fps. Each showed just the right frame, near its start, middle and end.
- A save that's cut short by a limit on file size, a picture's permissions and hard links, odd folder names, and scenes in other encodings or with other line endings.
- Marks on the walls of rooms, and on boxes and shelves.

### Bugs
**1. Without a `start`, the ball can begin outside a closed room, and never enter it.** It's like bug 1 above, but the ball is in the open air, so keeping it above ground wouldn't mend this.

    floor 0,0 800,0
    wall 0,0 0,300 800,300 800,0
    land 0,270

The ball should hit the wall from inside the room, where the only floor is, and die into a roll (rule 5). It does that with `land 0,250`, or with `start 60,240` added, in 217 frames.

The program starts the ball above the roof and to its left. It hits the outside of the wall and drops out of the picture, and the room stays empty. It exits with 0, and says `26 frames` and `the ball falls out of the scene at x = -48`. So do all marks from 13 to 38 cm below the ceiling. In a room 100 cm high with `radius 20`, that's every mark from 37 to 79 cm up.

- Adding `land 150` is refused, with the room's own wall "in the way". With `start 60,240`, both landings are reached.
- A pin does the same to a mark that's far from the ceiling. `land 0,100 frame 29` is drawn inside the room, and `frame 30` outside it. That pin should be kept from inside, or refused with a frame that works there.

**More on bug 2 above.** It also happens in a narrow dip, and for much longer. In `ball 0.99; floor 0,300 50,0 100,300; land 20`, frames 336 to 992 are 656 moves of one frame, each with a chart. The ball hangs between the two sides, and takes 27 seconds to sink about 16 cm.

### For the owner to decide
- **The liveliest balls all bounce alike after the last mark,** since each hop has to be a whole frame shorter than the one before. In `floor 0,0 800,0; start 100,112; land 100`, balls of 0.9, 0.95 and 0.99 all rise 94, 85, 77, 69 cm and so on, and stop on frame 254. README.md says that 0.99 gives back 99% of the height, and the pictures say `liveliness 99%`. With `fps 240`, that ball does rise 99, 98, 97 cm, and bounces for 98 seconds instead of 11.
- **The top of a box that's drawn with `wall` can't be reached from the floor.** `floor 0,0 800,0; wall 200,0 200,40 300,40 300,0; start 20,200; land 100; land 250,40` is refused, with the box "in the way" and "no higher bounce gets there". The ball comes from below the lid, so only its underside counts. That's the far side that README.md leaves out of its proof. Drawing the box with `floor` works, but the refusal gives no hint of it.
- **A thousands comma moves a mark, with no warning.** `floor 0,0 2000,0; start 900,200; land 1,000` is read as X and Y, so the ball lands at x = 1.
- **A chart can seem to be a tick short.** If a marked hop on level ground takes an odd number of frames, its two highest ticks are in the same place. In `floor 0,0 800,0; land 100; land 220`, the second chart has 22 drawings, and 21 ticks that can be seen.
- **A title of about 95 characters runs into the animation's frame counter.** It's neither wrapped nor made smaller.
