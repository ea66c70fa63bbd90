# Segment Screen Handheld

Simulates a pocket game with fixed liquid-crystal shapes. You give it the shapes, a table of moves and some button presses. It wires each shape to a crossing of shared row and column wires, and runs the game, the scanning driver and the slow crystals together, all in integers. Out come shaded frames and a contrast report.

    stet build -o tmp/handheld
    tmp/handheld wire examples/drip.design
    tmp/handheld play examples/drip.design examples/drip.presses --film tmp/drip.gif
    tmp/handheld play examples/drip.design examples/drip.presses --still 9000 --log
    tmp/handheld play examples/drip.design examples/drip.presses --pins 15 --film tmp/murky.gif
    tmp/handheld rate examples/drip.design --sag 10 --ghost 25 --want 6

`wire` prints the crossing that each shape gets, `play` prints the report, and `rate` [finds the best supply and the fewest pins](#rating-a-design). `--film` saves the frames as an animated GIF, `--still` prints the screen at a time in milliseconds, and `--log` prints each catch and miss with the state's sixteen bytes. `--pins` overrides the design: Drip has 18, is murky on 15, and is refused on 14. For `play` and `rate`, `--supply` likewise takes the place of the design's or the trimmed supply, from 0 to 65,535 mV.

It exits with 1 if the design or the presses are refused, 2 for a wrong option or a file that can't be read, and 3 if the output can't be written. A film is saved even if the text can't be printed. With no film, a closed pipe, as after `| head`, ends it quietly with 141.

## The report

    Game    25 catches and 3 misses in 21000 ms: score 25, game over
    State   00 19 00 da cd 00 09 02 00 18 e0 00 03 03 05 00
    Wiring  56 shapes on 4 rows and 14 columns, using 18 pins
    Scan    1/4 duty and 1/3 bias, from 3294 mV
    Worst   drop1b, with a contrast of 5.37:1
    Ghost   drop1b, at 9.4%

    shape       row  column  lit mV    lit  ghost mV  ghost  contrast  reached  trail ms
    drop1a      R1   C1        1861  94.7%      1138   5.1%    6.46:1    94.7%       240
    drop1b      R2   C1        1829  92.2%      1190   9.4%    5.37:1    96.8%       240

- **lit** is the weakest RMS voltage that the shape had while it was on, and the darkness that it would settle at. **ghost** is the same for the strongest while it was off.
- **contrast** compares the light that those two return. The best is 10:1.
- **reached** is the darkest that it really got, and **trail** the longest that it was off but over 10 points darker than the shade that it was fading to. That shade depends on the shape above it in its column, so it may be lighter than **ghost**, and a shape that was never lit can have a trail.

The summary picks from those lines by their figures as printed, and the first shape wins a tie.

- `Worst` names the shape with the lowest **contrast**.
- `Ghost` names the one with the darkest **ghost**, even if that's 0.0% or the shape was never lit. It's left out if no shape was ever unlit.
- `Faint` comes last, and only if some shape's **reached** is over 10.0 points below its **lit**. It names the one that's furthest below, whether the crystal is too slow or the run just ended too soon. Drip with `rise 3000` gets `Faint   plink3, which reached 12.5% and not 96.8%`.

An unlit shape shows because it shares wires with lit ones, and more so with more rows. Column wires are also slow, so a lit shape leaks into the next row of its column.

## Rating a design

The report covers only the pictures that some presses reached, on a fresh battery. `rate DESIGN [--pins N] [--supply MV] [--sag P] [--ghost P] [--want R]` needs no presses. It covers every picture, with any shapes lit and the rest unlit, whatever their conditions say.

    tmp/handheld rate examples/drip.design --sag 10 --ghost 25 --want 6

    Wiring  56 shapes on 4 rows and 14 columns, using 18 pins
    Scan    1/4 duty and 1/3 bias, from 3294 mV
    Rated   lit 71.1%, ghost 9.4%, contrast 2.74:1
    Fewest  22 pins, from 3498 mV

    pins  rows  columns  supply mV     lit  ghost  contrast
      15     7        8       4212   68.7%  24.8%    2.39:1
      16     6       10       3765   74.2%  24.9%    2.75:1
      17     5       12       3726   82.8%  24.9%    3.59:1
      18     4       14       3672   92.6%  24.9%    5.48:1
      22     3       19       3498   98.3%  20.8%    8.12:1
      30     2       28       2892   99.3%   7.2%    9.34:1
      57     1       56       2312  100.0%   0.0%   10.00:1

`Wiring` and `Scan` are as `play` prints them, and `Rated` rates that wiring and supply, with the design's crystal and lag. A battery sags, so with `--sag P` (0 to 50, default 0) a rating covers every supply from its own down to (100 − P)% of that. Each is rounded down to a multiple of the bias's divisor.

- **lit** is the lightest that a lit shape settles at, on any of those supplies, and **ghost** is the darkest that an unlit one does.
- **contrast** is the lowest that any shape has on any one of them. With a sag, **lit** and **ghost** come from different supplies, and with spares they may come from different shapes, so it can be better than those two suggest.

On that wiring and those supplies, `play` never reports worse, whatever the presses. And some shape, pictures and supply give each figure, though the game may never show them. Spares are never lit and aren't rated, so a wiring in which no shape is just below another can rate better.

**Ratings ignore `rise` and `fall`.** They're of the shades that crystals settle at, so a crystal that's too slow for the game rates as well as a quick one. To catch that, `play` the design and look for a `Faint` line in [the report](#the-report). A slow `fall` shows in its **trail**.

The table has a line for each different wiring that 2 to 65,535 pins would give these shapes and spares, with the pins that it uses, its best supply and the rating of that. Of the multiples of the bias's divisor from 0 to 65,535 mV whose rated ghost is at most `--ghost P` percent (0 to 100, default 10), the best has the highest rated contrast. Ghosts are compared before they're rounded for printing, and contrasts as printed. A tie goes to the lowest supply, so 0 means that no allowed supply beats 1.00:1. The table doesn't depend on `--pins`, `--supply`, or the design's own pins and supply.

`--want R` is a contrast from 1 to 10, with up to two decimals. It adds the `Fewest` line, which names the table's first line with at least that contrast, or says `none`, still with exit 0. To film a line, give `play` its pins and supply:

    tmp/handheld play examples/drip.design examples/drip.presses --pins 22 --supply 3498 --film tmp/best.gif

Percentages are whole numbers. `rate` refuses whatever `wire` does, and also a design with no shapes, even if it has spares, with exit 1.

## A design

    screen 60 30
    pins 4
    button swap
    cell hand
    cell ball

    move swap |             | hand += 1, hand and= 1
    move beat |             | ball roll 2
    move beat | ball = hand | catch, stop
    move beat |             | miss

    art ball
      line 10  0 0
    art cup
      line 3  -8 0  -5 6  5 6  8 0
    shape ball0 ball 15 9 | ball = 0
    shape ball1 ball 45 9 | ball = 1
    shape hand0 cup 15 17 | hand = 0
    shape hand1 cup 45 17 | hand = 1

Words are separated by spaces, `#` starts a comment, and a name is declared before it's used. Only `screen` and `pins` are required.

| Line | Meaning |
|-|-|
| `screen WIDTH HEIGHT` | The size in pixels |
| `pins N` | The row and column wires together |
| `crystal 1000 2000` | The millivolts at which a crystal starts to darken, and is black |
| `rise 40`, `fall 100` | How slowly a crystal darkens and fades, in milliseconds. In each tick it goes 20 / (20 + `rise` or `fall`) of its way, rounded up to 0.01%, so they aren't exact time constants. That fraction is kept in 65,536ths, rounded down, so a step can be 0.01% shorter |
| `lag 10` | The percentage of each row's turn for which a column keeps its last level |
| `supply MV` | The peak voltage across a lit shape. Without it, it's trimmed to suit the crystal |
| `lives 3`, `seed 1` | The lives, and where the dice start |
| `pace 25` | The ticks from one beat to the next. A tick is 20 ms |
| `button NAME` | A button |
| `cell NAME [VALUE]` | A byte of state. There's room for nine, beside the lives, score, dice, timer and pace |
| `move EVENT \| CONDITIONS \| ACTIONS` | A row of the table, for `beat` or a button |
| `art NAME` | A drawing, made of the strokes on the next lines |
| `line WIDTH X Y…`, `fill X Y…`, `cut WIDTH X Y…` | A stroke of a round pen, a polygon, or a stroke that erases |
| `shape NAME ART X Y [flip] [\| CONDITIONS]` | A shape, which is lit while its conditions hold |
| `digit NAME VALUE X Y HEIGHT [\| CONDITIONS]` | Seven shapes that show a value from 0 to 9 |
| `spare [N]` | Skips the next N crossings, from 1 to 255, or just one without N |
| `print red\|green ART X Y [flip]` | Scenery behind the glass, which takes no wires |

The numbers shown are the defaults. Conditions and actions are separated by commas.

- A **value** is a number from 0 to 255, a cell, `pace`, `lives`, or the score's `ones`, `tens`, `hundreds` or `thousands`.
- A **condition** compares two values by `=`, `!=`, `<`, `<=`, `>` or `>=`, tests a bit as in `tap has 3`, or lists choices as in `ones in 0 5`.
- An **action** is `catch`, which scores a point, `miss`, which costs a life, or `stop`. Or it changes a cell or `pace` by `=`, `+=`, `-=`, `or=`, `and=`, `<<=` or `>>=`, or to a random number below N by `roll N`, as [The dice](#the-dice) describes.
- Your own cells wrap around at 256, but `pace` never wraps. Where `+=`, `-=` or `<<=` would take it below 0 or above 255, it stops at that end, and later actions and conditions see that value. So `pace <<= 255` takes 1 to 255, and leaves 0 as 0. A pace of 0 acts as 1.
- An event's moves are tried from the top until a `stop`, and each sees what those above it did.

Shapes take the crossings in the order of the design, down each column in turn. `spare` skips some, so that a digit can start at the top of a column, and it can be given any number of times. A spare has no crystal, is never drawn and has no line in the report. `wire` shows it as `-`, and the driver scans it as unlit. Spares count along with shapes in choosing the rows and columns, even at the end of a design, so two digits that are each followed by `spare` give:

    14 shapes and 2 spares on 4 rows and 4 columns, using 8 pins

        R1      R2      R3      R4
    C1  tens.a  tens.b  tens.c  tens.d
    C2  tens.e  tens.f  tens.g  -
    C3  ones.a  ones.b  ones.c  ones.d
    C4  ones.e  ones.f  ones.g  -

The presses are a line each, in order, such as `1500 swap` for a press at 1500 ms. The run lasts until a line such as `9000 end`, or else for a second after the last press.

## The dice

The dice are a 16-bit number in bytes 3 and 4 of the state, counting from 0, with the low byte first. They start at the `seed`, and each `roll N` takes them one step, even `roll 1`. In unsigned numbers, where `^` is exclusive or:

    dice ^= (dice << 7) & 0xffff
    dice ^= dice >> 9
    dice ^= (dice << 8) & 0xffff
    scrambled = (dice * 40503) & 0xffff
    roll = (scrambled * N) >> 16

The state keeps `dice`, and not `scrambled`. The last product needs 24 bits. From `seed 1`, the dice go to 0x8181, which scrambles to 0x70b7, so `roll 100` gives 44. The next five give 1, 61, 68, 53 and 35.

Counted over all 65,535 seeds, with the same N for each roll:

- For one roll, any two numbers below N come up equally often, or within one of that.
- For two rolls in a row with N up to 16, and three with N up to 8, each outcome comes up within a third of its fair share.
- For three rolls in a row with N up to 16, every outcome comes up.

**Two bytes can't make every long run of rolls possible.** The dice visit every seed in 65,535 rolls and then repeat, so a run has at most that many outcomes. Four rolls of 16 have more, and gaps begin sooner than that: some outcomes of five rolls of 8, three of 20 or two of 100 never come up.

One game may see fewer still. If every spin takes three rolls, its spins start from only a third of the seeds, since 65,535 divides by 3. On any seed, three reels of up to 13 still show every outcome, and those of up to 16 show three of each number. But reels of 14 to 16 miss a few other outcomes, at most 28 of 4,096, and which ones depends on the seed. An extra `roll 1` in each spin cures that, as does any count of rolls that doesn't divide by 3, 5, 17 or 257.

## What's proved

**The wiring**
- No two shapes get the same crossing, and the rows and columns fit the pins.
- A crossing that's left spare is never given to a shape, whatever follows it.
- A design is refused as too big exactly when no split of its pins has enough crossings for its shapes and spares. Otherwise it gets the fewest rows that will do.

**The game**
- A ghost can't cost a life. Every tick leaves the same state, catches and misses as it would with no screen at all, and those are what the log and the `Game` and `State` lines are made from.
- Each tick gets all of its own presses, in order.
- The state is sixteen bytes and nothing else.
- Each miss costs one life, and nothing else takes or gives one. With no lives left, the state never changes.
- A tick has no miss unless the table has a `miss` for the beat, or for a button pressed in that tick.
- A move that changes the pace only by `-=` never raises it, and one that changes it only by `+=` and `<<=` never lowers it. The exact pace that a move leaves is only tested.
- A move is only made when its conditions hold. That every move which is due does get made, and when a beat falls, are only tested.

**The glass**
- On every tick, the lit shapes are just those whose conditions hold after that tick's moves.
- Each crystal has the RMS voltage that its own crossing gets in a scan of that picture, rounded down to a millivolt. Spares are scanned as unlit.
- The scan leaves no net voltage on any crystal. That its row and column levels are the textbook ones is only tested.
- A lit shape never gets fewer millivolts than any unlit one, nor heads for a lighter shade.
- The scan drives every lit shape harder than any unlit one, but a weak supply can make them tie in whole millivolts. They never tie if `supply × (50 - lag) >= 50 × divisor²`, with the supply and the bias's divisor that `Scan` prints. That the default glass meets this is tested, on every number of rows.
- On every tick, each crystal gets at least 0.01% nearer to the shade that its voltage calls for, until it's there, and never passes it. How fast it moves is only tested.
- More voltage never calls for a lighter shade.

**The report**
- Of the shapes that have a contrast, `Worst` is the first with the lowest.
- No shape has a darker ghost than `Ghost` gives, to the printed tenth of a point. It names the first with that ghost, and is left out just when no shape has one.
- There's a `Faint` line just when some shape's **reached** is over 10.0 points below its **lit**, and it names the first of those that are furthest below.
- A trail only grows while its shape is off and still too dark.
- Measuring a run for the report is otherwise only tested, including the figures that those lines pick from, their rounding, and each shape's longest trail.

**Ratings**

These are about the shades that crystals settle at. A slow crystal may never reach them in a game, which only the report's `Faint`, **reached** and **trail** show.

- In any picture, on any supply that a rating covers, no lit shape settles lighter than its **lit**, and no unlit one darker than its **ghost**. In any two pictures on one such supply, no shape has less than its **contrast**.
- A rating is no gloomier than the truth. Wherever the spares are, some shape gets each figure in its worst pictures, on some covered supply.
- A wiring's best supply is at most 65,535 mV and keeps to the ghost limit. No other supply that does so rates a higher contrast, and no lower one ties with it. That the table lists every wiring, and that `Fewest` picks the right line, are only tested.

**What all of these rely on, which is only tested**
- Reading the design, the presses and the options, and handing them to the proved code.
- What each condition and action means, the crystal's exact curve, and the formula for contrast. The proofs use the program's own versions of these.
- Converting a supply between millivolts and the driver's steps, each of which is the supply over the bias's divisor. The proofs count supplies in steps, so they don't cover the millivolts printed for a supply.
- Printing the chart, the log, the report and the ratings, and drawing the frames.

It isn't proved that the program always finishes. Where the compiler can't rule out an overflow or a bad index, that's checked as the program runs, and would stop it.

## What's only tested

- Reading designs and presses, including damaged ones, each default, and both ends of the ranges of a design's numbers.
- The table of moves, against a plain version on generated tables.
- That Drip lights a splash only where a drop was caught, and a puddle only where one was missed, on generated seeds and presses.
- The dice. How a roll is worked out is tried on every seed, and the three promises are counted over every seed for every N that they cover.
- That a design's settings reach the glass, that a trimmed supply is the nearest to the exact one, and that each shape's darkness on each tick matches a plain simulation that skips no work.
- The report's readings, against a plain version that keeps every tick.
- The summary's lines after `Worst`, against the shapes' printed lines, on generated readings.
- Ratings, against every picture on small glasses with and without spares, and the best supply, against rating each supply in full.
- The drawing, against a plain version that tries every sample, and how prints overlap.
- What the commands print and refuse, and the GIF, which a separate reader decodes.
- The built program, on a run of 49 days, on 250,000 shapes, which it rates within ten seconds, on a billion spares, on detailed art, and with its output cut off during a film.
