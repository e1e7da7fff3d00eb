# The Bouncing Ball Lesson

`bounce` makes reference for the first lesson in animation, the bouncing ball. You draw some floors and walls in a text file, and mark where the ball must land. It works out arcs that end on whole frames, adds squash and stretch, and lets the bounces die into a roll.

## An example

The scene in scenes/fence.scene has a floor, a fence and three landings:

    title Over the fence
    ball rubber
    floor 0,0 800,0
    wall 160,0 160,100   # the fence
    land 100
    land 220
    land 320

From the top of this project, build the command, and give it the scene and a folder for the pictures:

    stet build -o tmp/bounce
    tmp/bounce scenes/fence.scene tmp/fence

The second command prints the frame of each landing:

    Over the fence: 186 frames at 24 fps (7.8 s)
    landing 1: frame 14
    landing 2: frame 36, arc raised by 1 frame to clear the scenery on line 4
    landing 3: frame 54
    the ball comes to rest at x = 736

It also saves two pictures in tmp/fence, which you can open in a browser:

- **animation.svg** plays in a loop, with a frame counter.
- **sheet.svg** has all the drawings overlaid, with numbered keys, and a spacing chart for each arc, roll and run of quick touches. A contact's frame number is behind the surface, where it hides none of that bounce's poses.

## Writing a scene

Each line of a scene draws some scenery, marks a landing or changes a setting, and a `#` begins a comment. Lengths are in centimeters, and y points up. Gravity is Earth's, so a scene's size sets its timing. There are more samples in scenes/.

| Line | What it does |
|-|-|
| `floor X,Y X,Y ...` | Draws a floor through the points. It can slope or have steps. Landings are on its top. |
| `wall X,Y X,Y ...` | Draws a wall or a ceiling. Landings are on the side that the ball comes from. |
| `land X` | Marks the next landing, on the highest floor at X. |
| `land X,Y` | Marks the next landing, on the floor or wall at that point. |
| `land X frame N`, `land X,Y frame N` | Marks the next landing, and pins its contact to frame N. |
| `ball KIND` | Sets how lively the ball is. That's the share of its height that a bounce gives back, from 0 to 0.99, or `bowling` (0.15), `tennis` (0.55), `rubber` (0.65, the default), `pingpong` (0.75) or `superball` (0.85). A livelier ball also squashes more. |
| `radius R` | Sets the ball's size, from 0.5 to 10000. The default is 12. |
| `start X,Y` | Places the ball's center on frame 1. Without it, a place near the first landing is chosen, and usually above it. If the first mark is on a piece of `wall` that's flatter than 45 degrees, such as a ceiling, you have to give one, on the side that the ball comes from. |
| `fps N` | Sets the frames a second, from 1 to 240. The default is 24. |
| `on twos`, `on ones` | Says whether a drawing is held for two frames, or every frame has its own. The default is `on ones`. |
| `title TEXT` | Sets the heading of both pictures. |

Marks look most natural when the gaps between them shrink. If one is out of reach, move it closer, start higher or pick a livelier ball.

## Which side of a wall is hit

A `start` picks the side: the ball hits a wall, or an upright piece of floor, on the side that it comes from. Without one, a first mark there is hit from its open side. Picture the ball against the mark on each side:

1. A side with floor somewhere straight below the ball's center beats one with none.
2. If that's a tie, a side with no floor straight above beats one with some.
3. If that's a tie too, either side will do.

So a step or a box is hit from the open air, and a room's wall from inside, if that's where the floor is. The other side is used only if it reaches landing 2, and gets further than the open side does. If both sides are refused at the same later pin, and only the other side has a frame that works, you're offered that frame.

## Planning

The whole route is planned. Each arc is the natural one, given how the ball arrived, or a higher one. It's raised to clear scenery, or to leave the ball enough bounce or time for a later landing:

    landing 2: frame 40, arc raised by 2 frames to reach landing 3
    landing 3: frame 62, arc raised by 2 frames to clear the scenery on line 2

The frames are counted from the natural arc. The landing that's named is the first that couldn't be reached if this arc were any lower. Of all the routes that work, you get the one whose landing 1 is earliest, then whose landing 2 is earliest, and so on.

If a landing is out of reach, the scene is refused and nothing is drawn. The refusal names the first landing that no route reaches, and says why.

## Pins

To make a contact fall on a beat, pin it to a frame, as scenes/beat.scene does:

    land 100 frame 13
    land 235
    land 360 frame 61

The summary says `landing 3: frame 61, pinned`, and that arc's chart says so too. Earlier arcs are raised if the pin needs it. A pinned arc may also be lower than the natural one, so it can pass under scenery, but it still has to be clear and within the ball's speed.

N is a whole number up to 1000000, and has to leave two frames for each arc since the previous pin, or since frame 1. Anything else is a mistake in the scene. If a pin can't be kept and another frame would work, you're given the nearest, or the earlier of two:

    landing 3 is out of reach on frame 30: the nearest frame that works is 46

## After the last mark

The ball bounces and rolls on by itself, and each move is fitted to whole frames. It never really leaves a bounce faster than it arrived, but fitting may still lengthen or shorten a move by under a frame, so a short move can look slower or faster than it is.

Wherever touches come less than a frame apart, as round a curved ramp or in a narrow dip, that whole run of them is one move. It takes its real time, fitted in the same way, and only its first and last touches get contact frames. Its chart is measured along the ball's path, from frame to frame, and has a caption such as `Quick touches over 92 cm · 4 frames`.

## On twos

With `on twos`, as in scenes/twos.scene, each drawing normally stays on screen for two frames, which about halves the work. The timing is the same as on ones, and the summary and both pictures count the drawings:

    On twos: 160 frames at 24 fps (6.7 s), 84 drawings on twos

The first drawing comes on frame 1. A drawing is the ball's pose on the frame where it first shows, and has that frame's number. The animation's counter still counts every frame. The sheet overlays only the drawings, and its charts have a tick for each, while their captions give lengths in frames. The key at the top of an arc is its highest drawing.

A contact frame is never skipped, whether you marked it or not. If it would fall on a held frame, the drawing before it shows for just one, and the twos go on from the contact. So with a contact on frame 16, the drawings are 1, 3 … 13, 15, 16, 18, 20. The same goes for the frame where a roll begins or ends, and for the very last frame if the ball wouldn't otherwise be seen to finish. A hop of just two frames has a drawing in the air, between its two contacts. No drawing is held for more than two frames.

## When a run fails

The command says what went wrong, and its exit code tells you the kind of trouble:

| Code | What happened |
|-|-|
| 1 | A landing is out of reach. |
| 2 | There's a mistake in the scene or the command, or no place that was tried has room for the ball to start. |
| 3 | A picture couldn't be saved. |
| 101 | The summary couldn't be printed. |
| 141 | The summary went to a pipe that was closed. |

A run that fails leaves both pictures as they were, or absent, and leaves no stray file. A folder that it made stays.

## Limits

### The scene file
- Coordinates run from -100000 to 100000.
- A `#` stays in a title, so a `title` line can't have a comment.
- A comma always separates two numbers, so `land 1,000` is read as X and Y. Write `land 1000`.

### Where the ball can land
- A fence's tip is hit from the side. To bounce on top of it, draw a short `floor` there.
- The very bottom of a dip can't be marked, since a round ball can't touch it. Put the mark a little way up one side.
- A ball that comes from beneath a piece of `wall` can only hit its underside. If that piece is flatter than 45 degrees, and scenery is in the way or leaves no room, the refusal ends with ``; to land on top of this wall, draw it with `floor` ``.

### Without a `start`
- Only a few dozen likely places are tried, so a landing that's refused may still be reached from a start of your own.
- An offered frame is only the nearest from the places that were tried, on the side of the first mark that's used. A start of your own may keep your pin as it is.
- A first mark just under a roof with eaves can be refused, and then needs a `start`.

### Timing
- An offered frame takes no account of the landings and pins after it, which may have to move too.
- At 24 fps, balls of 0.9 to 0.99 can die away alike. After the last mark, each hop on a level floor has to be a whole frame shorter than the one before, so it takes a higher `fps` to tell them apart.

### How long a run takes
- A scene of 100 landings at 24 fps is drawn or refused within 10 seconds, and usually within one. One kind of scene is known to miss that: 100 marks down one side of a wall that's hundreds of meters tall, with a late pin, can take over 30 seconds.
- That time leaves out the bounces after the last mark. They can take longer to follow, if a ball of about 0.99 goes on bouncing against a wall for hours of animation.

### Saving the pictures
- If the command is killed or the power fails while it saves, one picture can be new and the other old, and hidden `.bounce-*` files can be left. A power cut just after a failed save can do the same. The next save removes those files.
- If the disk also fails while the old pictures are put back, the command says so, and leaves them as `.bounce-old-*`. A disk that won't remove files can leave hidden ones too.

## What's proved and what's tested

A rule that's proved has been shown by the compiler to hold for every scene, and one that's tested has been tried on many. `stet prove --thorough` checks the proofs, and `stet test --thorough --scripts` runs the tests.

The proofs are about the frames and the choice of drawings. They all leave these jobs out:

- Reading the scene, printing the summary and making the pictures are only tested.
- The proofs take the start as given, and say nothing about other starts. Choosing one for you is only tested.
- Working out the natural arc, the ball's top speed, its longest time in the air and whether it clears the scenery is only tested. The proofs take those answers as right.
- The ball's path and speed after the last mark are only tested.

These are proved for every scene that gets an animation:

- A `start` of your own is the one that's used.
- Each marked landing has exactly one contact frame, which no other landing shares, in the order given.
- A pinned landing's contact is on exactly its frame.
- Every contact frame, marked or not, has a drawing of its own. On ones, so does every other frame.
- On twos, a frame shows its own pose or the one from the frame before, and no drawing is held for more than two frames.
- A ball that's in the air on the frame after a contact is drawn again before the next contact, so no hop goes unseen.
- On its contact frame the ball is against its mark, and any squash is straight onto it. On a level or sloping floor, it's on top. On a wall or the upright part of a step, it's on the side where its arc began.
- On every frame, the ball's shape has the round ball's area, to 12 digits.
- The first arc begins at the start, and each other begins where the last one ended. Each lasts its number of frames, and every frame up to the last mark lies on its arc, at its time.
- An arc is a free flight under Earth's gravity between its two ends, to a micron. That covers flights of up to 1000 seconds.
- The ball never leaves one mark for the next faster than it arrived.
- Every arc to a mark is within the ball's top speed, and only a pinned one is lower than the natural one.
- Every arc to a mark, and every pose that isn't round, has passed a clearance check against all of the scenery.

These are proved for every landing that's refused as out of reach:

- No route from that start reaches it while keeping its own pin and the earlier ones. That covers every choice of arcs of two or more whole frames that are clear, within the ball's speed and, unless pinned, no lower than the natural one. It leaves out an arc that goes over a wall to hit a mark on its far side.
- It's the first such landing: some route reaches all of those before it, on their pins.
- If it's pinned and any other frame would work, a frame is offered. None that works is nearer, or as near and earlier, apart from frames that are too late to pin. That the offered frame itself works is only tested.
- If no frame is offered, the reason that you're given is true of at least one route up to that landing. Another route may fail for a different reason.

The program checks as it runs that each surface is long enough to have a direction, and that friction is never negative. It isn't proved that planning always gives a good route, so each planned route is checked for its speed, its clearance and how far it gets. If a check failed, the command would stop with 101.

The rest is only tested, on examples and on random scenes. Those include steps, ceilings, funnels, marks on edges and frame rates from 1 to 60:

- The route is the earliest that works, a raised arc names the right landing or scenery, and the frame that a refusal offers does work. A separate, plain version of the rules judges 2,900 scenes, of which 600 are given random pins.
- A mark on a ceiling or a leaning wall is reached, if the ball has the speed and nothing else is in the way. So is the next mark on the same side.
- When the start is chosen for you, a first mark on a wall is hit from its open side, unless only the other leads further. In a closed room, that's from inside, even just under the ceiling.
- When the start is chosen for you, a landing isn't refused because of the marks or pins that follow it, and it's reached if you pin it to the frame that's offered.
- The ball does squash and stretch, and no pose cuts into scenery.
- After the last mark, the ball gains no speed from a bounce, before its moves are fitted to whole frames. Each move takes its real time to within a frame, and a touch lacks a contact frame only in the middle of a run.
- After the last mark, the ball passes through nothing, even between two frames. It ends resting on a slope of 1 in 20 or less, caught between pieces of scenery, or falling below all of it. Each bounce costs it some height, even in a tight shaft, but nothing proves that it always ends.
- Going on twos changes neither the frames nor the refusal, and adds only the count to the summary. No drawing is cut short in the middle of a flight or a roll, and a ball that comes to rest is last drawn within 1 cm of there.
- The pictures are right on ones and on twos, when they're read back from their SVG. Each ball has its drawing's place, shape, tilt and spin, and shows at the right time. As drawn, it touches its mark and stays out of the scenery. The numbers, ticks and captions belong to the frames that they're beside, a contact's number is behind its surface, and no number covers another.
- A failed run leaves the folder's files as they were, whichever one call to the disk fails. Two runs at once leave the pictures of one scene, on a disk that has locks.
- A few scenes of 100 landings are drawn or refused within 10 seconds.
- The scene file is read as described, a mark is put on its surface, and the messages name the right landing, frame and line. The hint to use `floor` comes just when it should.

No test opens the pictures in a browser, so their colors and fonts aren't checked.
