# Reviews

## 2027-01-06, at cfabba2

**No bug found.**

### What was tried
- 1,200 random designs and presses, with and without spares, against a separate model in Python that adds up the waveform on every tick. Refusals, the chart, the log, the state and the report's figures all matched. On about two thirds of them, `Rated` and the table were also compared with trying every picture of each column and each supply in turn, and matched.
- 250 films of random art, flipped, cut and far off the screen, decoded by Go's GIF reader. Each had the right length, and its last frame matched a plain drawing. A film of 67 minutes had the right length too.
- README.md's figures for the dice, counted again over every seed.
- Bad and odd `spare` counts, keywords used as names, all three line endings, empty files, text that isn't UTF-8, and options just outside their ranges.
- Inputs from pipes, a film aimed at an input by a soft or hard link, two runs saving one film at once, and a run interrupted while saving. No input or earlier film was damaged.
- 250,000 shapes with up to 2,040 spares after each, a screen of 32,767 by 32,767, and the highest crystal voltages. Nothing panicked.

### Gaps for the owner to decide
README.md or NOTES.md allows each of the first two, but they could hurt a designer.

1. **A fruit machine with five reels can be unwinnable, with no warning.** With cells `a` to `e`, `pace 1`, the default seed and the presses `1310680 end`, these moves give 0 catches in 65,535 spins, where fair dice would give about 16:

       move beat |                            | a roll 8, b roll 8, c roll 8, d roll 8, e roll 8
       move beat | a = b, b = c, c = d, d = e | catch

   Two seeds in five never pay, and no seed gives five 0s, 1s, 2s, 5s or 6s. README.md promises only three rolls, and says that some runs of five never come up. Should a move that rolls more than that get a warning?
2. **A rating ignores how slow the crystal is.** Drip with `rise 3000` is rated just as Drip is, at `lit 92.2%, ghost 9.4%, contrast 5.37:1`, and meets `--want 5` on 18 pins. Played with its own presses, `drop1b` never gets darker than 28.2%, yet `Worst` still gives it 5.37:1. Only the `reached` column shows it. `fall 3000` likewise changes only `trail ms`, from 240 to 6540. Ratings are of settled shades, as was asked, but someone who orders glass from `rate` alone wouldn't see this. Should `rate` say so?
3. **Enough spares take `rate` past ten seconds.** The ticket for `rate` allowed 250,000 shapes ten seconds, before there were spares. With `pins 65535`, `crystal 5000 20000` and `lag 0`, they took 0.5 s with no spares, 1 s with one after each, 6 s with 255 and 16 s with 2,040. That last is 510 million spares, which no real design has, so it isn't counted as a bug. Should the ten seconds cover any number of spares?
