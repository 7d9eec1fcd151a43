#!/bin/sh
# Gives the built program, $PROGRAM, far more than a person would type.
set -eu

# A whole game, and then every question about it.
{
  for _ in $(seq 3000); do printf '1\nnext\n'; done
  echo fly
  for number in $(seq 500); do printf 'why %s\nwhy ruling %s\n' "$number" "$number"; done
  printf 'why v\nwhy beryl\nwhy winifred\nlaws\nflock\ngrudges\nquit\n'
} | "$PROGRAM" --seed 7 > game
grep -q '^> Flying would leave ' game
grep -q '^THE END' game
grep -q '^That leaves out ' game
grep -q '^Among the rest:' game
tail -n 1 game | grep -q '^The court rises'

# A judge who changes her mind a thousand times about the first case.
for _ in $(seq 1000); do printf 'older\noverturn older\nyes\n'; done | "$PROGRAM" --seed 7 > dither
test "$(grep -c '^OVERTURNED' dither)" = 1000

# The same in one moot, with counsel each time. Once it's dropped, the game is as if she'd never asked.
{
  echo older
  for _ in $(seq 1000); do printf 'moot older\nolder\ncounsel\n'; done
  echo drop
  for _ in $(seq 100); do printf '1\nnext\n'; done
} | "$PROGRAM" --seed 7 > mooted
{
  printf 'older\nlook\n'
  for _ in $(seq 100); do printf '1\nnext\n'; done
} | "$PROGRAM" --seed 7 > plain
test "$(grep -c '^COUNSEL' mooted)" = 1000
sed '1,/^DROPPED/d' mooted > after_drop
tail -n "$(wc -l < after_drop)" plain | cmp - after_drop

# A judge who names a leader at every turn lasts just as long as the first one did.
{
  for _ in $(seq 1000); do printf 'lead %s\n1\nnext\n' maud beryl winifred; done
  printf 'fly\nlead\nwhy v\n'
} | "$PROGRAM" --seed 7 > fond
grep -q "can't lead today" fond
test "$(grep '^THE END' fond)" = "$(grep '^THE END' game)"

# So does one who asks about every move before she makes it.
{
  for _ in $(seq 1000); do printf '1?\n1\nfly?\nquit?\nnext?\nnext\n'; done
  echo fly
} | "$PROGRAM" --seed 7 > unsure
grep -q '^The clerk has done nothing' unsure
test "$(grep -e '^RULING' -e '^THE END' unsure)" = "$(grep -e '^RULING' -e '^THE END' game)"

# A name of ten megabytes.
{ printf 'lead '; head -c 10000000 /dev/zero | tr '\0' h; } | "$PROGRAM" > nominee
grep -q '^The pond has never had a bird of that name' nominee

# One line of ten megabytes.
head -c 10000000 /dev/zero | tr '\0' h | "$PROGRAM" > honk
grep -q "The clerk didn't follow that" honk
