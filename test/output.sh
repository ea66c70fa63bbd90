#!/bin/sh
# Tests the built program, $PROGRAM, when its standard output stops taking text.
set -eu

# Each tick is a catch, so the log is far longer than a pipe can hold.
printf 'screen 9 9\npins 2\npace 1\nmove beat || catch\n' > busy
echo '600000 end' > presses

"$PROGRAM" play busy presses --log --film whole.gif > /dev/null
echo 'an earlier film' > out.gif
"$PROGRAM" play busy presses --log --film out.gif 2> err | head -n 1 > /dev/null
cmp whole.gif out.gif
