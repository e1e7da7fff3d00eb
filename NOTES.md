# Notes

## Rules that must always hold
1. Every landing that I marked gets a contact frame of its own, on its mark, in the order that I gave. On twos, that frame is always a drawing.
2. The ball keeps its area, however it squashes or stretches.
3. The ball never goes through a floor or a wall. The arc is raised, or I'm told which landing is out of reach.
4. The ball never leaves a bounce faster than it arrived. That's its real speed, before a move is fitted to whole frames.
5. The bounces die away into a roll, if there's floor to roll on, and the animation ends.
6. The animation, the sheet and the spacing charts show the same frames. On twos, those are the drawings.
7. The ball never comes to rest on an open slope that's steeper than 1 in 20.
8. A run that reports a failure leaves both of my pictures as they were.
9. From my `start`, a landing is refused only if no route that these rules allow reaches it.
10. A pinned landing's contact is on exactly its frame, in the summary and both pictures, or the scene is refused.
11. Going on twos changes no timing. Apart from the count of drawings, the summary or the refusal is the same as on ones.
12. No drawing is held for more than two frames.
13. A `start` of my own is always obeyed.
14. After the last mark, the ball never crawls where it's really fast.

## Other rules
- I draw the scene by writing a text file of coordinates.
- Gravity is Earth's, so a scene's size sets its timing. Coordinates run from -100000 to 100000.
- A mark moves to the nearest surface by up to the ball's radius, and is a mistake if it's further off.
- A mark on a corner belongs to the flattest floor there. Between two walls, or two floors that are just as steep, it belongs to the one that was drawn first.
- Brushing a mark on the very end of a surface counts as landing on it, even if the ball is already moving slightly away.
- The marks decide the ball's direction, even if it has to turn back or hurry sideways.
- There's at least one frame in the air before each marked landing.
- A marked bounce leaves no faster than a ball whose liveliness was the square root of this one's. So a raised bounce must still lose energy, or the landing is out of reach.
- A refusal draws nothing, and never removes an earlier run's pictures.
- Without a `start`, only a few dozen places are tried, so a landing that's refused may still be reached from a start that I give. It's never refused only because of the marks or pins that follow it.
- Without a `start`, a first mark's other side "gets past landing 1" only if it reaches landing 2. If both sides are refused at the same later pin, and only the other side has a frame to offer, that frame is offered.
- Without a `start`, the places that are tried are above the first mark. Places beside and below it are tried too, if those above it get to it only from the wrong side. So a mark just under a roof with eaves, which they get to from neither side, is refused.
- Without a `start`, a scene with no pins takes a place that needs no planning, if there is one. Otherwise it takes the first place that gets furthest, and prefers one whose first arc isn't raised. A pinned first arc doesn't count as raised.
- Without a `start`, the frame that a refusal offers is the nearest from any of the places that are tried on the side that's used. Pinned to that frame, the landing is reached.
- The first arc begins at its top, unless it's lobbed to a far mark, raised or pinned. The thrower has enough to spare to lift the ball by the scene's height.
- The natural arc is the nearest to the ball's own bounce of those that don't go through a ceiling or an overhang that it leaves or lands on. So a ceiling is hit on the way up.
- An unpinned arc is the natural one, given how the ball really arrived, or a higher one. It may be raised to help a later landing, and is never lowered. Only a pinned arc may be lower.
- Of the routes that reach every landing and keep every pin, the one whose landing 1 is earliest is taken, then the one whose landing 2 is, and so on.
- A refusal names the first landing that no route reaches while keeping its own pin and the earlier ones. Unless it offers another frame, its reason is that of the earliest route up to that landing.
- The frame that a refusal offers comes with no warning about later pins. If only frames past 1000000 work, the refusal gives the first, and says that it's too late to pin.
- The 10 seconds for 100 landings leave out the bounces after the last mark.
- Squash and stretch are eased off where they would push the ball into scenery.
- The ball may rest only on a slope of 1 in 20 or less, or where it's caught between pieces of scenery, as in a dip or against a wall. Scenery that it's free to roll away from doesn't catch it.
- On a corner, the slope is that of the ball's outline where it touches. So it can balance on a post, but can't hang over an edge.
- After the last mark, the floor grips as little as brings the ball to rest where it may. If no grip does, the ball falls out of the scene with the least grip, the command says so, and it still exits with 0.
- After the last mark, a hop onto the same slope is nudged in height to fit whole frames. Other moves, such as one into a wall, keep their path and are retimed.
- A run of quick touches counts only those that are hard enough to bounce the ball, so a roll of a frame or more ends it. In the middle of a run, the ball stretches and spins as it does in the air.
- On level ground, a ball with no sideways speed stops where it is. A ball that has stopped is held for up to half a second. One that's still rolling at over 1 cm a second hasn't stopped, unless it's only rattling in a gap.
- A landing's number moves along its surface to keep clear of the others. If the page has no room left that way, its mark gets a pin with no number.
- On the sheet, a contact's frame number goes behind the surface, and no number covers another. A marked contact's goes behind its landing's number if it can, and is left out only if there's no room behind the surface within 100 pixels of its mark. Any other frame number is left out if its own place is taken. The charts number every key.
- On twos, a drawing is cut to one frame only if the next frame is a contact, marked or not, is the only frame in the air between two contacts, is where a roll begins or ends, or is a last frame that has to be seen. The last frame has to be seen if the last move is just that frame, or if the ball comes to rest there and was over 1 cm away on the frame before (rules 5 and 7).
- On twos, the middle frame of a two-frame run of quick touches counts as being in the air.
- On twos, the key at the top of an arc is its highest drawing, and the last key is the last drawing. A chart's ruler ends at its last drawing, and its caption is the same as on ones.
- On twos, both pictures are framed as on ones, and have the same line of action. It has a dot for each drawing.
