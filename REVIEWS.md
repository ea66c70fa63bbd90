# Reviews

## 2027-01-06, at cfabba2

**No bug found.**

### What was tried
- 1,200 random designs and presses, with and without spares, against a separate model in Python that adds up the waveform on every tick. Refusals, the chart, the log, the state and the report's figures all matched. On about two thirds of them, `Rated` and the table were also compared with trying every picture of each column and each supply in turn, and matched.
- 250 films of random art, flipped, cut and far off the screen, decoded by Go's GIF reader. Each had the right length, and its last frame matched a plain drawing. A film of 67 minutes had the right length too.
- README.md's figures for the dice, counted again over every seed.
- Bad and odd `spare` counts, keywords used as names, all three line endings, empty files, text that isn't UTF-8, and options just outside their ranges.
- Inputs from pipes, a film aimed at an input by a soft or hard link, two runs saving one film at once, and a run interrupted while saving. No input or earlier film was damaged.
- 250,000 shapes with up to 2,040 spares after each, a screen of 32,767 by 32,767, and the highest crystal voltages. Nothing panicked.

### Gaps for the owner to decide
README.md or NOTES.md allows each of the first two, but they could hurt a designer.

1. **A fruit machine with five reels can be unwinnable, with no warning.** With cells `a` to `e`, `pace 1`, the default seed and the presses `1310680 end`, these moves give 0 catches in 65,535 spins, where fair dice would give about 16:

       move beat |                            | a roll 8, b roll 8, c roll 8, d roll 8, e roll 8
       move beat | a = b, b = c, c = d, d = e | catch

   Two seeds in five never pay, and no seed gives five 0s, 1s, 2s, 5s or 6s. README.md promises only three rolls, and says that some runs of five never come up. Should a move that rolls more than that get a warning?
2. **A rating ignores how slow the crystal is.** Drip with `rise 3000` is rated just as Drip is, at `lit 92.2%, ghost 9.4%, contrast 5.37:1`, and meets `--want 5` on 18 pins. Played with its own presses, `drop1b` never gets darker than 28.2%, yet `Worst` still gives it 5.37:1. Only the `reached` column shows it. `fall 3000` likewise changes only `trail ms`, from 240 to 6540. Ratings are of settled shades, as was asked, but someone who orders glass from `rate` alone wouldn't see this. Should `rate` say so?
3. **Enough spares take `rate` past ten seconds.** The ticket for `rate` allowed 250,000 shapes ten seconds, before there were spares. With `pins 65535`, `crystal 5000 20000` and `lag 0`, they took 0.5 s with no spares, 1 s with one after each, 6 s with 255 and 16 s with 2,040. That last is 510 million spares, which no real design has, so it isn't counted as a bug. Should the ten seconds cover any number of spares?

## 2027-01-06, at 29e3a70

**One small bug, in the example game. None found in the command itself.** This review looked where the one above didn't.

### Bugs
1. **Drip shows the splash of a catch for a drop that was missed.** Play examples/drip.design with `--log --still 3300` and these presses:

       2900 left
       3600 end

   The drop under tap 1 is missed at 2860 ms, and the bucket gets there 40 ms late. `plink1`, the splash over the bucket, should stay unlit, as it does with no press, since nothing was caught. The run reports `0 catches and 1 miss`, but `plink1` is lit and reaches 96.8%, just as in a real catch with `2860 left`. The still has the splash and the puddle together, so the player sees a catch and loses a life. The score and lives are right. Drip's own presses don't show it.

### What was tried
- 600 random films, compared with a separate model on every tick and not just the last, through a strict GIF decoder of my own. That's 18,000 ticks, with overlapping rectangles, shadows, scenery, spares, slow crystals and screens from 1 pixel wide. Their 2,000 stills matched too, and were the same with and without `--film`.
- A film with standard output closed, and one aimed at a pipe, a folder, /dev/stdout, a dangling or looping link, a name of 255 bytes, or the file that standard input came from. Each was saved whole or refused, and a file size limit left the earlier film as it was.
- Inputs that were swapped, doubled, cut short or replaced during a run, and the program's own report and film as inputs. A file cut at the end of a line is just a shorter file, and is played with no warning.
- Repeated options, odd `--want` and `--still` values, `--sag 50`, and `--ghost` at 0 and 100.
- Three reels of up to 8 that are 2 to 6 rolls apart, as on a fruit machine with a grid, and two rolls up to 299 apart. Over all seeds, no outcome was missing or far from its share.
- A million presses (4 s), an hour's film of Drip without its misses (18 s), 250,000 shapes with detailed art (rated in 1 s, in up to 900 MB), and a line of 4,000 points with the widest pen (9 s).

### Gaps for the owner to decide
The three above are still open.

4. **`Worst` can miss the worst ghost on the screen.** NOTES.md says that it leaves out shapes that were always lit or never, but a warning sign that stays off is just where a ghost misleads. With the presses `3000 end`, this design gets `Worst   ball, with a contrast of 7.20:1`, whose ghost is 0.9%, while `alarm` ghosts at 18.7%. Its own line shows that, and `rate` gives 3.23:1. Should the summary also name the darkest ghost?

       screen 40 20
       pins 4
       lag 30
       cell a
       move beat | | a += 1
       art dot
         line 9 0 0
       shape ball dot 5 10 | a has 0
       shape alarm dot 15 10 | lives = 0
       shape hand dot 25 10 | a has 1
       shape logo dot 35 10

5. **A game that speeds up can suddenly crawl.** Cells wrap around, and so does `pace`. With `pace 10` and `move beat | | catch, pace -= 3`, the beats come at 180, 320, 400 and 420 ms, and then at 5500, since the pace has gone from 1 to 254. Drip guards against it with `pace > 10`. Should `pace` stop at 0, or README.md warn of this?
6. **A long run of a dot matrix takes over a minute, even if its picture never changes.** An hour of 160 by 144 shapes took 101 s with a new picture every 60 ms. It took 69 s with a fixed picture and a counter, which no shape reads, going up on every tick. That's far faster than real time, and far more shapes than a pocket game has, so it isn't counted as a bug. Does that size matter?
