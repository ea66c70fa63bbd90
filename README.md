# Segment Screen Handheld

Early pocket games could only switch printed liquid-crystal shapes on and off. This command lets you design such a game, and see how clear its screen would be. You give it the shapes, a table of moves and a file of button presses. It wires up the shapes, plays the game, and gives you shaded frames and a contrast report.

A chip has too few pins to give each shape a wire, so each shape sits where a shared row wire crosses a shared column wire. That puts some voltage on unlit shapes too, and the faint shade that one shows is its *ghost*. Fewer pins take more rows, and more rows make it harder to tell a lit shape from a ghost.

## A first game

Build the program with `stet build -o tmp/handheld`, and run these commands from the project's folder.

In this design, a ball appears on the left or the right at each *beat*, which comes twice a second. It's caught if the hand is on the same side, and a button moves the hand. The player presses that once, at 1200 ms, and the run ends at 3200 ms.

```console
$ cat examples/cups.design
screen 60 30
pins 4
button swap
cell hand
cell ball

move swap |             | hand += 1, hand and= 1
move beat |             | ball roll 2
move beat | ball = hand | catch, stop
move beat |             | miss

art ball
  line 10  0 0
art cup
  line 3  -8 0  -5 6  5 6  8 0
shape ball0 ball 15 9 | ball = 0
shape ball1 ball 45 9 | ball = 1
shape hand0 cup 15 17 | hand = 0
shape hand1 cup 45 17 | hand = 1
$ cat examples/cups.presses
1200 swap
3200 end
```

`wire` prints the crossing that each shape gets.

```console
$ tmp/handheld wire examples/cups.design
4 shapes on 2 rows and 2 columns, using 4 pins

    R1     R2
C1  ball0  ball1
C2  hand0  hand1
```

`play` runs the game and prints its report. Here it also saves the frames as an animated GIF.

```console
$ tmp/handheld play examples/cups.design examples/cups.presses --film tmp/cups.gif
Game    5 catches and 1 miss in 3200 ms: score 5, 2 lives left
State   02 05 00 a3 d9 0b 19 01 00 00 00 00 00 00 00 00
Wiring  4 shapes on 2 rows and 2 columns, using 4 pins
Scan    1/2 duty and 1/2 bias, from 2622 mV
Worst   ball1, with a contrast of 9.62:1
Ghost   ball1, at 0.9%

shape  row  column  lit mV     lit  ghost mV  ghost  contrast  reached  trail ms
ball0  R1   C1        2009  100.0%       972   0.0%   10.00:1   100.0%       240
ball1  R2   C1        1966   99.6%      1056   0.9%    9.62:1    99.6%       240
hand0  R1   C2        2009  100.0%       972   0.0%   10.00:1   100.0%       240
hand1  R2   C2        1966   99.6%      1056   0.9%    9.62:1    99.6%         0
```

The player caught five balls and missed one, and `State` shows the sixteen bytes that hold the whole game. No ghost was darker than 0.9% of black, and every shape came close to the best contrast, which is 10:1.

`Scan` describes the *driver*, which selects one row at a time. The *duty* is the share of the time that each row gets. The *bias* is the share of the supply's voltage that a shape still gets while other rows are selected.

## Commands

| Command | What it prints |
|-|-|
| `wire DESIGN` | The crossing that each shape gets |
| `play DESIGN PRESSES` | [The report](#the-report) on one run |
| `rate DESIGN` | [A rating](#rating-a-design) of every picture, with the best supply for each count of pins |

| Option | For | What it does |
|-|-|-|
| `--pins N` | all | Takes the place of the design's pins |
| `--supply MV` | `play`, `rate` | Takes the place of the design's or the trimmed supply, from 0 to 65,535 mV |
| `--film FILE` | `play` | Saves the frames as an animated GIF |
| `--still MS` | `play` | Prints the screen at a time in milliseconds |
| `--log` | `play` | Prints each catch and miss, with the state's sixteen bytes |
| `--sag P`, `--ghost P`, `--want R` | `rate` | See [Rating a design](#rating-a-design) |

A command exits with 1 if the design or the presses are refused, 2 for a wrong option or a file that can't be read, and 3 if the output can't be written. A film is saved even if the text can't be printed. With no film, a closed pipe, as after `| head`, ends it quietly with 141.

## A design

Words are separated by spaces, `#` starts a comment, and a name is declared before it's used. Only `screen` and `pins` are required.

| Line | Meaning |
|-|-|
| `screen WIDTH HEIGHT` | The size in pixels |
| `pins N` | The row and column wires together |
| `crystal 1000 2000` | The millivolts at which a crystal starts to darken, and is black |
| `rise 40`, `fall 100` | How slowly a crystal darkens and fades, in milliseconds. In each tick it goes 20 / (20 + `rise` or `fall`) of its way, rounded up to 0.01%, so they aren't exact time constants. That fraction is kept in 65,536ths, rounded down, so a step can be 0.01% shorter |
| `lag 10` | The percentage of each row's turn for which a column keeps its last level |
| `supply MV` | The peak voltage across a lit shape. Without it, it's trimmed to suit the crystal |
| `lives 3`, `seed 1` | The lives, and where the dice start |
| `pace 25` | The ticks from one beat to the next. A tick is 20 ms |
| `button NAME` | A button |
| `cell NAME [VALUE]` | A byte of state. There's room for nine, beside the lives, score, dice, timer and pace |
| `move EVENT \| CONDITIONS \| ACTIONS` | A row of the table, for `beat` or a button |
| `art NAME` | A drawing, made of the strokes on the next lines |
| `line WIDTH X Y…`, `fill X Y…`, `cut WIDTH X Y…` | A stroke of a round pen, a polygon, or a stroke that erases |
| `shape NAME ART X Y [flip] [\| CONDITIONS]` | A shape, which is lit while its conditions hold |
| `digit NAME VALUE X Y HEIGHT [\| CONDITIONS]` | Seven shapes that show a value from 0 to 9 |
| `spare [N]` | Skips the next N crossings, from 1 to 255, or just one without N |
| `print red\|green ART X Y [flip]` | Scenery behind the glass, which takes no wires |

The numbers shown are the defaults. Conditions and actions are separated by commas.

- A **value** is a number from 0 to 255, a cell, `pace`, `lives`, or the score's `ones`, `tens`, `hundreds` or `thousands`.
- A **condition** compares two values by `=`, `!=`, `<`, `<=`, `>` or `>=`, tests a bit as in `tap has 3`, or lists choices as in `ones in 0 5`.
- An **action** is `catch`, which scores a point, `miss`, which costs a life, or `stop`. Or it changes a cell or `pace` by `=`, `+=`, `-=`, `or=`, `and=`, `<<=` or `>>=`, or to a random number below N by `roll N`, as [The dice](#the-dice) describes.
- Your own cells wrap around at 256, but `pace` never wraps. Where `+=`, `-=` or `<<=` would take it below 0 or above 255, it stops at that end, and later actions and conditions see that value. So `pace <<= 255` takes 1 to 255, and leaves 0 as 0. A pace of 0 acts as 1.
- An event's moves are tried from the top until a `stop`, and each sees what those above it did.

Shapes take the crossings in the order of the design, down each column in turn. `spare` skips some, so that a digit can start at the top of a column, and it can be given any number of times. A spare has no crystal, is never drawn and has no line in the report. `wire` shows it as `-`, and the driver scans it as unlit. Spares count along with shapes in choosing the rows and columns, even at the end of a design.

```console
$ cat examples/score.design
screen 60 40
pins 8
digit tens tens 5 5 24
spare
digit ones ones 25 5 24
spare
$ tmp/handheld wire examples/score.design
14 shapes and 2 spares on 4 rows and 4 columns, using 8 pins

    R1      R2      R3      R4
C1  tens.a  tens.b  tens.c  tens.d
C2  tens.e  tens.f  tens.g  -
C3  ones.a  ones.b  ones.c  ones.d
C4  ones.e  ones.f  ones.g  -
```

The presses are a line each, in order, such as `1500 swap` for a press at 1500 ms. The run lasts until a line such as `9000 end`, or else for a second after the last press.

## The report

Drip is a larger game, in which a plumber catches drops from four taps. It has 18 pins, is murky on 15, and is refused on 14.

```console
$ tmp/handheld play examples/drip.design examples/drip.presses | head -n 10
Game    25 catches and 3 misses in 21000 ms: score 25, game over
State   00 19 00 da cd 00 09 02 00 18 e0 00 03 03 05 00
Wiring  56 shapes on 4 rows and 14 columns, using 18 pins
Scan    1/4 duty and 1/3 bias, from 3294 mV
Worst   drop1b, with a contrast of 5.37:1
Ghost   drop1b, at 9.4%

shape       row  column  lit mV    lit  ghost mV  ghost  contrast  reached  trail ms
drop1a      R1   C1        1861  94.7%      1138   5.1%    6.46:1    94.7%       240
drop1b      R2   C1        1829  92.2%      1190   9.4%    5.37:1    96.8%       240
```

- **lit** is the weakest RMS voltage that the shape had while it was on, and the darkness that it would settle at. **ghost** is the same for the strongest while it was off.
- **contrast** compares the light that those two return. The best is 10:1.
- **reached** is the darkest that it really got, and **trail** the longest that it was off but over 10 points darker than the shade that it was fading to. That shade depends on the shape above it in its column, so it may be lighter than **ghost**, and a shape that was never lit can have a trail.

The summary picks from those lines by their figures as printed, and the first shape wins a tie.

- `Worst` names the shape with the lowest **contrast**.
- `Ghost` names the one with the darkest **ghost**, even if that's 0.0% or the shape was never lit. It's left out if no shape was ever unlit.
- `Faint` comes last, and only if some shape's **reached** is over 10.0 points below its **lit**. It names the one that's furthest below, whether the crystal is too slow or the run just ended too soon.

```console
$ (cat examples/drip.design; echo 'rise 3000') > tmp/slow.design
$ tmp/handheld play tmp/slow.design examples/drip.presses | grep Faint
Faint   plink3, which reached 12.5% and not 96.8%
```

Column wires are slow, so a lit shape leaks into the next row of its column. The order of a design's shapes and spares therefore decides which shape leaks into which.

## Rating a design

The report covers only the pictures that some presses reached, on a fresh battery. `rate` needs no presses. It covers every picture, with any shapes lit and the rest unlit, whatever their conditions say.

```console
$ tmp/handheld rate examples/drip.design --sag 10 --ghost 25 --want 6
Wiring  56 shapes on 4 rows and 14 columns, using 18 pins
Scan    1/4 duty and 1/3 bias, from 3294 mV
Rated   lit 71.1%, ghost 9.4%, contrast 2.74:1
Fewest  22 pins, from 3498 mV

pins  rows  columns  supply mV     lit  ghost  contrast
  15     7        8       4212   68.7%  24.8%    2.39:1
  16     6       10       3765   74.2%  24.9%    2.75:1
  17     5       12       3726   82.8%  24.9%    3.59:1
  18     4       14       3672   92.6%  24.9%    5.48:1
  22     3       19       3498   98.3%  20.8%    8.12:1
  30     2       28       2892   99.3%   7.2%    9.34:1
  57     1       56       2312  100.0%   0.0%   10.00:1
```

`Wiring` and `Scan` are as `play` prints them, and `Rated` rates that wiring and supply, with the design's crystal and lag. A battery sags, so with `--sag P` (0 to 50, default 0) a rating covers every supply from its own down to (100 − P)% of that. Each is rounded down to a multiple of the bias's divisor.

- **lit** is the lightest that a lit shape settles at, on any of those supplies, and **ghost** is the darkest that an unlit one does.
- **contrast** is the lowest that any shape has on any one of them. With a sag, **lit** and **ghost** come from different supplies, and with spares they may come from different shapes, so it can be better than those two suggest.

On that wiring and those supplies, `play` never reports worse, whatever the presses. And some shape, pictures and supply give each figure, though the game may never show them. Spares are never lit and aren't rated, so a wiring in which no shape is just below another can rate better, and have another best supply.

**Ratings ignore `rise` and `fall`.** They're of the shades that crystals settle at, so a crystal that's too slow for the game rates as well as a quick one. To catch that, `play` the design and look for a `Faint` line in [the report](#the-report). A slow `fall` shows in its **trail**.

The table has a line for each different wiring that 2 to 65,535 pins would give these shapes and spares, with the pins that it uses, its best supply and the rating of that. Of the multiples of the bias's divisor from 0 to 65,535 mV whose rated ghost is at most `--ghost P` percent (0 to 100, default 10), the best has the highest rated contrast. Ghosts are compared before they're rounded for printing, and contrasts as printed. A tie goes to the lowest supply, so 0 means that no allowed supply beats 1.00:1. The table doesn't depend on `--pins`, `--supply`, or the design's own pins and supply.

`--want R` is a contrast from 1 to 10, with up to two decimals. It adds the `Fewest` line, which names the table's first line with at least that contrast, or says `none`, still with exit 0. To film a line, give `play` its pins and supply:

```console
$ tmp/handheld play examples/drip.design examples/drip.presses --pins 22 --supply 3498 --film tmp/best.gif | grep Worst
Worst   drop1b, with a contrast of 8.12:1
```

Percentages are whole numbers. `rate` refuses whatever `wire` does, and also a design with no shapes, even if it has spares, with exit 1.

## The dice

The dice are a 16-bit number in bytes 3 and 4 of the state, counting from 0, with the low byte first. They start at the `seed`, and each `roll N` takes them one step, even `roll 1`. In unsigned numbers, where `^` is exclusive or:

    dice ^= (dice << 7) & 0xffff
    dice ^= dice >> 9
    dice ^= (dice << 8) & 0xffff
    scrambled = (dice * 40503) & 0xffff
    roll = (scrambled * N) >> 16

The state keeps `dice`, and not `scrambled`. The last product needs 24 bits. From `seed 1`, the dice go to 0x8181, which scrambles to 0x70b7, so `roll 100` gives 44. The next five give 1, 61, 68, 53 and 35.

Counted over all 65,535 seeds, with the same N for each roll:

- For one roll, any two numbers below N come up equally often, or within one of that.
- For two rolls in a row with N up to 16, and three with N up to 8, each outcome comes up within a third of its fair share.
- For three rolls in a row with N up to 16, every outcome comes up.

**Two bytes can't make every long run of rolls possible.** The dice visit every seed in 65,535 rolls and then repeat, so a run has at most that many outcomes. Four rolls of 16 have more, and gaps begin sooner than that: some outcomes of five rolls of 8, three of 20 or two of 100 never come up.

One game may see fewer still. If every spin takes three rolls, its spins start from only a third of the seeds, since 65,535 divides by 3. On any seed, three reels of up to 13 still show every outcome, and those of up to 16 show three of each number. But reels of 14 to 16 miss a few other outcomes, at most 28 of 4,096, and which ones depends on the seed. An extra `roll 1` in each spin cures that, as does any count of rolls that doesn't divide by 3, 5, 17 or 257.

## What's proved

**The wiring**
- No two shapes get the same crossing, and the rows and columns fit the pins.
- A crossing that's left spare is never given to a shape, whatever follows it.
- A design is refused as too big exactly when no split of its pins has enough crossings for its shapes and spares. Otherwise it gets the fewest rows that will do.

**The game**
- A ghost can't cost a life. Every tick leaves the same state, catches and misses as it would with no screen at all, and those are what the log and the `Game` and `State` lines are made from.
- Each tick gets all of its own presses, in order.
- The state is sixteen bytes and nothing else.
- Each miss costs one life, and nothing else takes or gives one. With no lives left, the state never changes.
- A tick has no miss unless the table has a `miss` for the beat, or for a button pressed in that tick.
- A move that changes the pace only by `-=` never raises it, and one that changes it only by `+=` and `<<=` never lowers it.
- A move is only made when its conditions hold.

**The glass**
- On every tick, the lit shapes are just those whose conditions hold after that tick's moves.
- Each crystal has the RMS voltage that its own crossing gets in a scan of that picture, rounded down to a millivolt. Spares are scanned as unlit.
- The scan leaves no net voltage on any crystal.
- A lit shape never gets fewer millivolts than any unlit one, nor heads for a lighter shade.
- The scan drives every lit shape harder than any unlit one, but a weak supply can make them tie in whole millivolts. They never tie if `supply × (50 - lag) >= 50 × divisor²`, with the supply and the bias's divisor that `Scan` prints.
- On every tick, each crystal gets at least 0.01% nearer to the shade that its voltage calls for, until it's there, and never passes it.
- More voltage never calls for a lighter shade.

**The report**
- Of the shapes that have a contrast, `Worst` is the first with the lowest.
- No shape has a darker ghost than `Ghost` gives, to the printed tenth of a point. It names the first with that ghost, and is left out just when no shape has one.
- There's a `Faint` line just when some shape's **reached** is over 10.0 points below its **lit**, and it names the first of those that are furthest below.
- A trail only grows while its shape is off and still too dark.

**Ratings, which are of settled shades**
- In any picture, on any supply that a rating covers, no lit shape settles lighter than its **lit**, and no unlit one darker than its **ghost**. In any two pictures on one such supply, no shape has less than its **contrast**.
- A rating is no gloomier than the truth. Wherever the spares are, some shape gets each figure in its worst pictures, on some covered supply.
- A wiring's best supply is at most 65,535 mV and keeps to the ghost limit. No other supply that does so rates a higher contrast, and no lower one ties with it.

It isn't proved that the program always finishes. Where the compiler can't rule out an overflow or a bad index, that's checked as the program runs, and would stop it.

## What's only tested

The proofs rely on the first three of these, and use the program's own versions of them.

- **The inputs.** Tests cover reading designs, presses and options, and handing them to the proved code. They include damaged files, each default, and both ends of the ranges of a design's numbers.
- **The definitions.** Tests check what each condition and action means, including the exact pace that it leaves, and the crystal's exact curve and the formula for contrast.
- **The supply.** The proofs count a supply in the driver's steps, each of which is the supply over the bias's divisor. Tests check the conversion to and from millivolts, and that a trimmed supply is the nearest to the exact one.
- **The moves.** Generated tables are compared with a plain version, to check that every move which is due gets made, and when a beat falls.
- **The dice.** The formula is tried on every seed, and the three promises are counted over every seed for every N that they cover.
- **Drip.** On generated seeds and presses, it lights a splash only where a drop was caught, and a puddle only where one was missed.
- **The glass.** Tests check that the scan's row and column levels are the textbook ones, and that the default glass meets the condition for no ties on every number of rows. How fast each crystal moves is compared, tick by tick, with a plain simulation that skips no work.
- **The report's figures.** Each shape's readings, including its longest trail, are compared with a plain version that keeps every tick. To check their rounding, `Ghost` and `Faint` are compared with the shapes' printed lines.
- **The table of ratings.** Tests check that it lists every wiring, and that `Fewest` picks the right line.
- **The output.** Tests check what each command prints and refuses. The drawing is compared with a plain version that tries every sample, overlapping prints are tried, and a separate reader decodes the GIF.
- **The built program.** Scripts run it on a game of 49 days, on 250,000 shapes, which it rates within ten seconds, on a billion spares, on detailed art, and with its output cut off during a film. One runs each sample on this page, and compares what it prints.
