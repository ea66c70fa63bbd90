#!/bin/sh
# Runs each command in README.md's `console` blocks with the built program, $PROGRAM, and checks that
# it prints just what's shown. It runs in an empty folder, which it makes look like the project's.
set -eu
project=$(dirname "$0")/..
mkdir examples tmp
cp "$project"/examples/* examples
ln -s "$PROGRAM" tmp/handheld

awk '/^```/ { is_sample = $0 == "```console"; next } is_sample' "$project/README.md" > shown
sed -n 's/^\$ //p' shown > commands
[ -s commands ]

while IFS= read -r command; do
  printf '$ %s\n' "$command"
  sh -c "$command" < /dev/null 2>&1 || { echo "failed: $command" >&2; exit 1; }
done < commands > printed

diff shown printed
