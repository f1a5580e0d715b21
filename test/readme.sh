#!/bin/sh
# Runs the session in README.md with the built program, $PROGRAM, and compares what it prints.
set -eu

project=$(dirname "$0")/..
mkdir demo
cp "$project"/demo/*.txt demo
sed -n '/^    \$ roster /,/^$/s/^    //p' "$project/README.md" > expected
[ -s expected ]

sed -n 's/^\$ roster //p' expected | while read -r arguments; do
  echo "\$ roster $arguments"
  "$PROGRAM" $arguments
done > actual

diff expected actual
