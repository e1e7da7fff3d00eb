# The Bouncing Ball Lesson

Draw some floors and walls, mark where a ball must land, and `bounce` works out the animation: arcs on whole frames, squash and stretch, and bounces that die into a roll.

    stet build -o tmp/bounce
    tmp/bounce scenes/yard.scene tmp/yard

It prints the frame of each landing, and saves two pictures in the folder, to open in a browser:

- **animation.svg** plays in a loop, with a frame counter.
- **sheet.svg** has all the poses overlaid, with numbered keys, and a spacing chart for each arc and roll.

It exits with 1 if a landing is out of reach, and says which and why. A mistake in the scene or the command exits with 2, and a picture that can't be saved with 3.

## Writing a scene

Lengths are in centimeters, and y points up. There are more samples in scenes/.

    title Over the fence
    ball rubber
    floor 0,0 800,0
    wall 160,0 160,100   # the second arc is raised to clear this
    land 100
    land 220
    land 320

| Line | What it does |
|-|-|
| `floor X,Y X,Y ...` | Draws a floor through the points. It can slope or have steps. Landings are on its top. |
| `wall X,Y X,Y ...` | Draws a wall or a ceiling. Landings are on the side that the ball comes from. |
| `land X` | Marks the next landing, on the highest floor at X. |
| `land X,Y` | Marks the next landing, on the floor or wall at that point. |
| `ball KIND` | How lively it is: the share of its height that a bounce gives back, from 0 to 0.99, or `bowling` (0.15), `tennis` (0.55), `rubber` (0.65, the default), `pingpong` (0.75) or `superball` (0.85). A livelier ball also squashes more. |
| `radius R` | The ball's size, from 0.5 to 10000. The default is 12. |
| `start X,Y` | The ball's center on frame 1. Without it, a place above the first landing is chosen. |
| `fps N` | Frames a second, from 1 to 240. The default is 24. |
| `title TEXT` | The heading of both pictures. |

Marks look most natural when the gaps between them shrink. If one is out of reach, move it closer, start higher or pick a livelier ball.

## What's proved and what's tested

Proved, for every scene that gets an animation:

- Each marked landing has exactly one contact frame, which no other landing shares, in the order given.
- On every frame, the ball's shape has the round ball's area, to 12 digits.
- The ball never leaves one mark for the next faster than it arrived.
- Every arc to a mark has passed the clearance check against all of the scenery. That check's geometry is only tested.

Only tested, on examples or on 300 random scenes:

- Ordinary scenes do get an animation, and an arc is raised no more than it needs.
- The squashed ball touches its mark, and no pose cuts into scenery.
- After the last mark, the bounces lose energy and end.
- The scene file is read as described, and the pictures and charts show the frames that were worked out.
