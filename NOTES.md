# Notes

## Open questions
None.

## Rules that must always hold
1. Every landing that I marked gets a contact frame of its own, on its mark, in the order that I gave.
2. The ball keeps its area, however it squashes or stretches.
3. The ball never goes through a floor or a wall. The arc is raised, or I'm told which landing is out of reach.
4. The ball never leaves a bounce faster than it arrived.
5. The bounces die away into a roll, if there's floor to roll on, and the animation ends.
6. The animation, the sheet and the spacing charts show the same frames.
7. The ball never comes to rest on an open slope that's steeper than 1 in 20.
8. A run that reports a failure leaves both of my pictures as they were.

## Other rules
- I draw the scene by writing a text file of coordinates.
- Gravity is Earth's, so a scene's size sets its timing. Coordinates run from -100000 to 100000.
- A mark moves to the nearest surface by up to the ball's radius, and is a mistake if it's further off.
- A mark on a corner belongs to the flattest floor there. Between two walls, or two floors that are just as steep, it belongs to the one that was drawn first.
- Brushing a mark on the very end of a surface counts as landing on it, even if the ball is already moving slightly away.
- The marks decide the ball's direction, even if it has to turn back or hurry sideways.
- There's at least one frame in the air before each marked landing.
- A marked bounce leaves no faster than a ball whose liveliness was the square root of this one's. So a raised bounce must still lose energy, or the landing is out of reach.
- A refusal draws nothing, and never removes an earlier run's pictures.
- Without a `start`, only a few dozen places are tried, so a landing that's refused may still be reached from a start that I give. It's never refused only because of the marks that follow it.
- The first arc begins at its top, unless it's lobbed to a far mark or raised. The thrower has enough to spare to lift the ball by the scene's height.
- The natural arc is the nearest to the ball's own bounce of those that don't go through a ceiling or an overhang that it leaves or lands on. So a ceiling is hit on the way up.
- Arcs are settled in order. None is raised to help a later one.
- An arc isn't lowered to pass under scenery. It's raised, or the landing is refused.
- Squash and stretch are eased off where they would push the ball into scenery.
- The ball may rest only on a slope of 1 in 20 or less, or where it's caught between pieces of scenery, as in a dip or against a wall. Scenery that it's free to roll away from doesn't catch it.
- On a corner, the slope is that of the ball's outline where it touches. So it can balance on a post, but can't hang over an edge.
- After the last mark, the floor grips as little as brings the ball to rest where it may. If no grip does, the ball falls out of the scene with the least grip, the command says so, and it still exits with 0.
- After the last mark, a hop onto the same slope is nudged in height to fit whole frames. Other moves, such as one into a wall, keep their path and are retimed.
- On level ground, a ball with no sideways speed stops where it is. A ball that has stopped is held for up to half a second. One that's still rolling at over 1 cm a second hasn't stopped, unless it's only rattling in a gap.
- A landing's number moves along its surface to keep clear of the others. If the page has no room left that way, its mark gets a pin with no number.
- On the sheet, a frame number that would cover any other number is left out. The charts number every key.
