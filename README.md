# The Bouncing Ball Lesson

Draw some floors and walls, mark where a ball must land, and `bounce` works out the animation: arcs on whole frames, squash and stretch, and bounces that die into a roll.

    stet build -o tmp/bounce
    tmp/bounce scenes/yard.scene tmp/yard

It prints the frame of each landing, and saves two pictures in the folder, to open in a browser:

- **animation.svg** plays in a loop, with a frame counter.
- **sheet.svg** has all the poses overlaid, with numbered keys, and a spacing chart for each arc and roll.

It exits with 1 if a landing is out of reach, and says which and why. A mistake in the scene or the command exits with 2, and a picture that can't be saved with 3.

A run that fails leaves both pictures as they were, or absent, and no stray file. That includes one that can't print its summary, which exits with 101, or with 141 if the pipe is closed. A folder that it made stays. There are two limits:

- If the command is killed or the power fails while it saves, one picture can be new and the other old, and hidden `.bounce-*` files can be left. A power cut just after a failed save can do the same. The next save removes those files.
- If the disk also fails while the old pictures are put back, the command says so, and leaves them as `.bounce-old-*`. A disk that won't remove files can leave hidden ones too.

## Writing a scene

Lengths are in centimeters, and y points up. There are more samples in scenes/.

    title Over the fence
    ball rubber
    floor 0,0 800,0
    wall 160,0 160,100   # the second arc is raised to clear this
    land 100
    land 220
    land 320

| Line | What it does |
|-|-|
| `floor X,Y X,Y ...` | Draws a floor through the points. It can slope or have steps. Landings are on its top. |
| `wall X,Y X,Y ...` | Draws a wall or a ceiling. Landings are on the side that the ball comes from. |
| `land X` | Marks the next landing, on the highest floor at X. |
| `land X,Y` | Marks the next landing, on the floor or wall at that point. |
| `ball KIND` | How lively it is: the share of its height that a bounce gives back, from 0 to 0.99, or `bowling` (0.15), `tennis` (0.55), `rubber` (0.65, the default), `pingpong` (0.75) or `superball` (0.85). A livelier ball also squashes more. |
| `radius R` | The ball's size, from 0.5 to 10000. The default is 12. |
| `start X,Y` | The ball's center on frame 1. Without it, a place above the first landing is chosen. If the first mark is on a piece of `wall` that's flatter than 45 degrees, such as a ceiling, you have to give one, on the side that the ball comes from. |
| `fps N` | Frames a second, from 1 to 240. The default is 24. |
| `title TEXT` | The heading of both pictures. |

Marks look most natural when the gaps between them shrink. If one is out of reach, move it closer, start higher or pick a livelier ball.

## What's proved and what's tested

The proofs begin with the scene as it was read and the start that was chosen. They end at the frames, before anything is drawn.

Proved, for every scene that gets an animation:

- Each marked landing has exactly one contact frame, which no other landing shares, in the order given.
- On that frame the ball is against its mark, on top of the floor or on the side of the wall that it came from, and any squash is straight onto it.
- On every frame, the ball's shape has the round ball's area, to 12 digits.
- The first arc begins at the start, and each other begins where the last one ended. Each lasts its number of frames, and every frame up to the last mark lies on its arc, at its time.
- An arc is a free flight under Earth's gravity between its two ends, to a micron. That covers flights of up to 1000 seconds.
- The ball never leaves one mark for the next faster than it arrived.
- Every arc to a mark, and every pose that isn't round, has passed a clearance check against all of the scenery. The geometry of those checks is only tested.

Proved, for every landing that's refused as out of reach:

- The landings before it can be reached by those rules, and the reason is true of some such route. The scenery that's named leaves no room, or the ball is too slow to get that high, or no flight on whole frames is within its speed, or the natural arc hits the scenery that's named and every higher one hits something.
- That takes as given which arc is the natural one, the ball's top speed, its longest time in the air and the clearance checks. Those are only tested.
- It doesn't say that there's no way to get there. A lower arc, another start or a higher bounce earlier on might do it.

Checked as the program runs: each surface is long enough to have a direction, and friction is never negative.

Only tested, on examples and on random scenes, which include steps, ceilings, funnels, marks on edges and frame rates from 1 to 60:

- Each arc is the lowest that's clear, from the natural one upward, and each refusal is right. A separate, plain version of the rules judges 2,000 scenes.
- A mark on a ceiling or a leaning wall is reached, if the ball has the speed and nothing else is in the way. So is the next mark on the same side.
- When the start is chosen for you, a landing isn't refused because of the marks that follow it.
- The ball does squash and stretch, and no pose cuts into scenery.
- After the last mark, the ball gains no speed from a bounce and passes through nothing, even between two frames. It ends resting on a slope of 1 in 20 or less, caught between pieces of scenery, or falling below all of it. Each bounce costs it some height, even in a tight shaft, but nothing proves that it always ends.
- The pictures, which are read back from their SVG. Each ball has its frame's place, shape, tilt and spin, and shows at the right time. As drawn, it touches its mark and stays out of the scenery. The numbers, ticks and captions belong to the frames that they're beside, and no number in the scene covers another.
- A failed run leaves the folder's files as they were, whichever one call to the disk fails. Two runs at once leave the pictures of one scene, on a disk that has locks.
- The scene file is read as described, a mark is put on its surface, and the messages name the right landing, frame and line.

No test opens the pictures in a browser, so their colors and fonts aren't checked.
