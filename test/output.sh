#!/bin/sh
# Tests the built program, $PROGRAM, when its standard output stops taking text.
set -eu

# Each tick of `busy` is a catch, and `crowded` has a long report. So each run below prints far more
# than a pipe can hold.
printf 'screen 99 99\npins 400\nart dot\nline 90 50 50\nshape big dot 0 0\n' > plain
{ cat plain; printf 'pace 1\nmove beat || catch\n'; } > busy
{ cat plain; seq -f 'shape s%g dot 900 0' 20000; } > crowded
echo '600000 end' > long
echo '9000 end' > short
stills=$(seq -f '--still %g' 0 20 9000)

# Runs `play` with a film, over an earlier one, and saves the exit code.
play() {
  echo 'an earlier film' > out.gif
  code=0
  "$PROGRAM" play "$@" --film out.gif 2> err || code=$?
  echo "$code" > code
}

expect_film_and_complaint() {
  cmp whole.gif out.gif
  [ "$(cat code)" = 3 ]
  grep -q '^handheld: standard output' err
}

# Whatever is being printed, and whenever that fails, the film is the same and the loss is reported.
for arguments in 'busy long --log' "plain short $stills" 'crowded short'; do
  play $arguments > /dev/null
  [ "$(cat code)" = 0 ]
  mv out.gif whole.gif

  for bytes in 0 1 100000; do
    play $arguments | head -c "$bytes" > /dev/null
    expect_film_and_complaint
  done

  if [ -c /dev/full ]; then
    play $arguments > /dev/full
    expect_film_and_complaint
  fi
done
