# Notes

## Open questions
- The spec doesn't say how the teacher "draws". Here she writes a short text file of coordinates.
- It doesn't say how far an arc may be raised. Here a raised bounce still has to lose energy, and a dull ball more than a lively one. Beyond that, the landing is out of reach.
- It doesn't say what's drawn when a landing is out of reach. Here nothing is, since a picture that skipped a mark would break rule 1.

## Rules that must always hold
1. Every landing that I marked gets a contact frame of its own, on its mark, in the order that I gave.
2. The ball keeps its area, however it squashes or stretches.
3. The ball never goes through a floor or a wall. The arc is raised, or I'm told which landing is out of reach.
4. The ball never leaves a bounce faster than it arrived.
5. The bounces die away into a roll, and the animation ends.
6. The animation, the sheet and the spacing charts show the same frames.
