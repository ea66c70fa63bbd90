#!/bin/sh
# Runs the built program, $PROGRAM, on the longest run and on a very large design.
set -eu
examples=$(dirname "$0")/../examples

# The latest time that a press can have is 49 days in.
echo '4294967295 end' > longest
"$PROGRAM" play "$examples/drip.design" longest > out
grep -q '3 misses in 4294967280 ms' out

# A quarter of a million shapes fill every crossing of 1,000 pins.
awk 'BEGIN {
  print "screen 2000 2000\npins 1000\npace 5\ncell a\nmove beat || a roll 256\nart dot\nline 3 0 0"
  for (i = 0; i < 250000; i++)
    print "shape s" i, "dot", i % 500 * 4 + 2, int(i / 500) * 4 + 2, "| a has", i % 7
}' > crowded
echo '500 end' > brief
"$PROGRAM" play crowded brief --film crowded.gif > out
grep -q '250,000 shapes on 500 rows and 500 columns' out
[ "$(head -c 6 crowded.gif)" = GIF89a ]

# The chart names each of them once.
"$PROGRAM" wire crowded | tr -s ' ' '\n' | grep '^s[0-9]' > names
[ "$(wc -l < names)" -eq 250000 ]
[ "$(sort -u names | wc -l)" -eq 250000 ]

# They're rated within ten seconds. With the wide curve, contrast keeps rising with the supply.
{ cat crowded; printf 'crystal 5000 20000\nlag 0\n'; } > wide
for arguments in 'crowded' 'wide --sag 2' 'wide --sag 50 --supply 65535'; do
  timeout 10 "$PROGRAM" rate $arguments --ghost 100 --want 1 > out
  grep -q '^Fewest  1,000 pins' out
  tail -n 1 out | grep -q '^62504     4    62500 '
done

# With a spare after each, no shape is below another, so a rating has to look at them all.
awk '/^pins/ { $2 = 1415 } { print } /^shape/ { print "spare" }' crowded > spaced
timeout 10 "$PROGRAM" rate spaced --ghost 100 --sag 2 > out
grep -q '250,000 shapes and 250,000 spares on 684 rows and 731 columns' out
"$PROGRAM" play spaced brief > out
grep -q '^s249999  *R679  *C731 ' out

# One shape and a billion spares fill every crossing of the most pins.
awk 'BEGIN {
  print "screen 9 9\npins 65535\nart dot\nline 3 0 0"
  for (left = 32767 * 32768 - 1; left > 0; left -= 255) print "spare", (left < 255 ? left : 255)
  print "shape last dot 4 4"
}' > sparse
"$PROGRAM" play sparse brief > out
grep -q '^last  *R32767  *C32768 ' out

echo 'shape extra dot 0 0' >> crowded
code=0
"$PROGRAM" wire crowded 2> err || code=$?
[ "$code" = 1 ]
grep -q '250,001 shapes are too many for 1,000 pins' err

# A traced outline of 4,000 corners, and 600 lines of hatching, on a full HD screen.
awk 'BEGIN {
  print "screen 1920 1080\npins 2\nart backdrop"
  printf "fill"
  for (i = 0; i < 4000; i++) printf " %d %d", 960 + 950 * cos(i / 636.6), 540 + 530 * sin(i / 636.6)
  print ""
  for (x = -1080; x < 1920; x += 5) print "cut 1", x, 0, x + 1080, 1080
  print "print green backdrop 0 0"
}' > traced
timeout 20 "$PROGRAM" play traced brief --film traced.gif > out
