# Notes

## Rules that must always hold
1. Every landing that I marked gets a contact frame of its own, on its mark, in the order that I gave. On twos, that frame is always a drawing.
2. The ball keeps its area, however it squashes or stretches.
3. The ball never goes through a floor or a wall. The arc is raised, or I'm told which landing is out of reach. Squash and stretch are eased off where they would push the ball into scenery.
4. The ball never leaves a bounce faster than it arrived. That's its real speed, before a move is fitted to whole frames.
5. The bounces die away into a roll, if there's floor to roll on, and the animation ends.
6. The animation, the sheet and the spacing charts show the same frames. On twos, those are the drawings.
7. The ball comes to rest only on a slope of 1 in 20 or less, or where it's caught between pieces of scenery, as in a dip or against a wall. Scenery that it's free to roll away from doesn't catch it. On a corner, the slope is that of the ball's outline where it touches, so it can balance on a post, but can't hang over an edge.
8. A run that reports a failure leaves both of my pictures as they were.
9. A `start` of my own is always obeyed. From it, a landing is refused only if no route that these rules and README.md allow reaches it.
10. A pinned landing's contact is on exactly its frame, in the summary and both pictures, or the scene is refused.
11. Going on twos changes no timing. Apart from the count of drawings, the summary or the refusal is the same as on ones.
12. No drawing is held for more than two frames.
13. After the last mark, the ball never crawls where it's really fast.

## Other rules
These are the ones that neither SPEC.md nor README.md gives.

### Marks and the start
- A mark moves to the nearest surface by up to the ball's radius, and is a mistake if it's further off. On a corner it belongs to the flattest floor there. Between two walls, or two floors that are just as steep, it belongs to the one that was drawn first.
- Brushing a mark on the very end of a surface counts as landing on it, even if the ball is already moving slightly away.
- Without a `start`, the places that are tried are above the first mark. Places beside and below it are tried too, if those above get to it only from the wrong side. A scene with no pins takes a place that needs no planning, if there is one. Otherwise it takes the first place that gets furthest, and prefers one whose first arc isn't raised. A pinned first arc doesn't count as raised.

### Arcs to the marks
- The marks decide the ball's direction, even if it has to turn back or hurry sideways. There's at least one frame in the air before each.
- The first arc begins at its top, unless it's lobbed to a far mark, raised or pinned. The thrower has enough to spare to lift the ball by the scene's height.
- The natural arc is the nearest to the ball's own bounce of those that don't go through a ceiling or an overhang that it leaves or lands on. So a ceiling is hit on the way up.
- A marked bounce leaves no faster than a ball whose liveliness was the square root of this one's. So a raised bounce must still lose energy, or the landing is out of reach.
- A refusal's reason is that of the earliest route up to its landing, unless it offers another frame. If only frames past 1000000 work, it gives the first, and says that it's too late to pin.

### After the last mark
- The floor grips as little as brings the ball to rest where it may (rule 7). If no grip does, the ball falls out of the scene with the least grip, the command says so, and it still exits with 0.
- A hop onto the same slope is nudged in height to fit whole frames. Other moves, such as one into a wall, keep their path and are retimed.
- A run of quick touches counts only those that are hard enough to bounce the ball, so a roll of a frame or more ends it. In the middle of a run, the ball counts as being in the air: it stretches and spins as it does there, and on twos the middle frame of a two-frame run is drawn.
- On level ground, a ball with no sideways speed stops where it is. A ball that has stopped is held for up to half a second. One that's still rolling at over 1 cm a second hasn't stopped, unless it's only rattling in a gap.

### Numbers in the pictures
- A landing's number moves along its surface to keep clear of the others. If the page has no room left that way, its mark gets a stalk with no number.
- A marked contact's frame number goes behind its landing's number if it can, and is left out only if there's no room behind the surface within 100 pixels of its mark. Any other frame number is left out of the scene if its own place is taken. The charts number every key.

### On twos
- A drawing is cut to one frame only in the cases that README.md lists. The very last frame has to be seen if the last move is just that frame, or if the ball comes to rest there and was over 1 cm away on the frame before (rules 5 and 7).
- The last key is the last drawing. A chart's ruler ends at its last drawing, and its caption is the same as on ones.
- Both pictures are framed as on ones, and have the same line of action. It has a dot for each drawing.
