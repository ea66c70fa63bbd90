# Notes

## Open questions about the spec
- **Does "sixteen bytes" cover the screen?** I took it to mean the game alone: lives, score, dice, beat timer and the designer's cells. How dark each crystal is belongs to the glass, which the game can't read.
- **What do the pins count?** I took them to be row wires and column wires together, one pin each. Buttons and power use none of them.
- **Is the game played live?** I took "some button presses" to be a file of timed presses, so a run always comes out the same.

## Rules that must always hold
1. Every shape gets a wire crossing of its own, on pins that the design has.
2. A design with too many shapes for its pins is refused, and a design that fits never is.
3. A fading ghost never costs a life: catches and misses are the same on any glass.
4. A life is lost only by a `miss` in the table, and once the last is gone the game stands still.
5. The game's whole state is sixteen bytes.
6. The scan drives every lit shape harder than any unlit one, and leaves no net voltage on a crystal.
7. A crystal only moves toward the shade that its voltage calls for, and gets there in the end.
