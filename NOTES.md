# Notes

## Open questions about the spec
None.

## Rules that must always hold
1. Every shape gets a wire crossing of its own, on pins that the design has, and never a spare one.
2. A design with too many shapes and spares for its pins is refused, and a design that fits never is.
3. A life is lost only by a `miss` in the table, and never to a fading ghost. Once the last is gone, the game stands still.
4. The same design and presses always give the same game, whatever the glass is like. Its whole state is sixteen bytes, and it can't read how dark a crystal is.
5. Subtracting from the pace never raises it, and adding to it or shifting it left never lowers it.
6. The scan drives every lit shape harder than any unlit one, and leaves no net voltage on a crystal.
7. A crystal only moves toward the shade that its voltage calls for, and gets there in the end.
8. No shape's line shows a darker ghost than `Ghost` does, and none falls over 10.0 points short of its lit shade without a `Faint` line.
9. A rating is exactly the worst that can happen. On that wiring, with any presses and any supply that it covers, `play` never reports a lighter lit shade, a darker ghost or a lower contrast for any shape. And some shape, pictures and covered supply give each of its figures.
10. No allowed supply rates better than the one in the table.
11. No outcome of up to three rolls in a row, each with the same N of 16 or less, is impossible: some seed gives it. That's counted over all seeds, and not within one game.
12. Whatever the presses, Drip lights a splash only for a drop that was caught.

## Other rules that a user would notice
- Buttons and power use none of a design's pins.
- A supply that's too weak to tell lit from unlit is played, and the report shows its poor contrast. A `supply` below the bias's divisor drives nothing.
- The bias is 1 over 1 + the square root of the rows, to the nearest. A `supply` is rounded down to a multiple of that divisor.
- A time counts as the 20 ms tick that holds it, and a run includes the tick of its `end`.
- The tick at 0 ms counts toward the first beat, so with `pace 25` the beats are at 480 ms, 980 ms and so on.
- In a tick, the presses come first and then the beat, so a press on the beat's own tick is in time. The picture follows both.
- The score wraps around at 10,000.
- The last life ends the game at once, even partway through a move. The glass is still scanned until the run ends.
- `Worst` leaves out shapes that were always lit or never.
- Shades are rounded down to 0.1% for printing.
- A sag starts from the rounded supply, which `Scan` prints. With 1/3 bias, `--supply 3005 --sag 10` covers 3003 mV down to 2700.
- A trimmed supply can be over 65,535 mV. `Rated` rates it as it is, though `--supply` and the table stop at 65,535.
- `--want` is written in digits, with one or two more after a point if it has one. So `5.`, `5.370` and `1e1` are malformed.
- `Fewest` groups thousands as `Wiring` does, as in `1,000 pins`. The table's numbers have no commas.
- Shapes may overlap, and the darkest shows. Whatever is off the screen isn't drawn, but still takes a crossing.
- A `fill` that crosses itself leaves a hole where it overlaps, and a `digit` is blank for a value above 9.
- Where prints overlap, the later one shows, except where its soft edge is fainter than the ink below.
- Frames have 36 shades, and the film loops. It has to go to a file that isn't one of the inputs.
- Both files are UTF-8, and their lines may end with LF, CR LF or CR.
- A number outside its range is refused, with the range in the message. Pins, millivolts and time constants go up to 65,535, sizes and coordinates to 32,767, pens, digit heights and one line's spares to 255, and the time of a press to 2^32 - 1 ms.
