#!/bin/sh
# Plays the built program, $PROGRAM, through a pipe.
set -eu

for _ in $(seq 100); do printf '1\nnext\n'; done > moves
"$PROGRAM" --seed 7 < moves > first
"$PROGRAM" --seed 7 < moves > second
cmp first second
grep -q '^RULING 1: ' first
grep -q ' wins under ruling' first

if grep '.\{80\}' first; then
  echo "those lines are too wide for a terminal"
  exit 1
fi
