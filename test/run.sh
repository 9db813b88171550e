#!/bin/sh
# Tests the output and exit codes of the built program, $PROGRAM. It runs in an empty folder.
set -eu

# Runs a command, saves what it prints in the files out and err, and checks its exit code.
expect_exit() {
  expected_code=$1
  shift
  code=0
  "$@" > out 2> err || code=$?
  if [ "$code" != "$expected_code" ]; then
    echo "$*: expected exit code $expected_code, but got $code: $(cat err)"
    exit 1
  fi
}

expect_text() {
  grep -qF -- "$2" "$1" || { echo "expected '$2' in $1, but got: $(cat "$1")"; exit 1; }
}

# Prints the indented block of README.md that starts with some text.
shown() {
  sed -n "/^    $1/,/^[A-Z]/p" "$(dirname "$0")/../README.md" | sed '$d' | sed '$d; s/^    //'
}

# Prints a puzzle, and then the wins in the file out as its solutions.
with_listed_wins() {
  cat "$1"
  sed -n 's/^Win .*/solution:/p; /, life [0-9]*$/p' out
}

puzzles=$(dirname "$0")/../puzzles

# Millions of tables, searched to the end.
expect_exit 1 "$PROGRAM" "$puzzles/siege.txt"
expect_text out 'Tables searched: 15,917,721.'
expect_text out 'Verdict: not unique. There are 2 wins.'

with_listed_wins "$puzzles/siege.txt" > solved
expect_exit 0 "$PROGRAM" solved --max-wins 1
expect_text out 'Tables searched: 15,917,721.'
expect_text out 'Verdict: as intended. There are 2 wins.'

# These counts are the ones that a survey gave when it went one table at a time. With less life,
# millions of tables are alive.
sed 's/^life: 41/life: 20/' "$puzzles/siege.txt" > easy
expect_exit 1 "$PROGRAM" easy
expect_text out 'Tables searched: 15,662,021. Actions made: 68,733,964. Reorderings skipped: 21,588,504.'
expect_text out 'Verdict: not unique. There are at least 11 wins.'

# A card that returns an ally needs a second survey, and the limit stops both.
cat "$puzzles/siege.txt" > retreat
printf 'hand: Retreat\nspell Retreat: cost 1\nplay at ally: return target\n' >> retreat
expect_exit 1 "$PROGRAM" retreat --max-states 3000000
expect_text out 'Tables searched: 6,000,000. Actions made: 18,617,181. Reorderings skipped: 9,185,897.'
expect_text out 'The search was stopped by --max-states 3000000.'

# The largest puzzle that fits: 15 units, 17 spells, and the most mana and life. Its loops make the
# search very deep.
{
  echo 'mana: 30'
  echo 'life: 999'
  echo 'unit Imp: cost 0, 1/9'
  echo '  power 1 at any: damage target 1'
  for _ in $(seq 10); do echo 'board: Imp'; done
  for _ in $(seq 5); do echo 'enemy board: Imp'; done
  for n in $(seq 17); do
    echo "spell Charm $n: cost 0"
    echo "  play at unit: boost target 0/1, damage target $((n % 2 + 1)), return self"
    echo "hand: Charm $n"
  done
} > largest
expect_exit 3 "$PROGRAM" largest --max-states 50000
expect_text out 'Endless combination:'
expect_text out 'The search was stopped by --max-states 50000.'

# If the Charms that dealt 1 deal the mana instead, they loop with 1 mana. With 30 they can't, since
# the Imps can spend only 10 of it.
sed 's/damage target 1/damage target mana/' largest > measured
expect_exit 3 "$PROGRAM" measured --max-states 50000
expect_text out 'The search was stopped by --max-states 50000.'
if grep -F 'Endless combination:' out; then exit 1; fi

sed 's/^mana: 30/mana: 1/' measured > frugal
expect_exit 3 "$PROGRAM" frugal --max-states 50000
expect_text out 'Endless combination:'
expect_text out 'The search was stopped by --max-states 50000.'

# With damage equal to the mana, skipping changes nothing but the counts of actions.
sed 's/damage target 3/damage target mana/' "$puzzles/siege.txt" > measured
expect_exit 1 "$PROGRAM" measured --max-states 30000000 --no-skip
sed 's/ Actions made: .*//' out > unskipped
expect_exit 1 "$PROGRAM" measured --max-states 30000000
expect_text out 'Tables searched: 25,720,450.'
sed 's/ Actions made: .*//' out | diff unskipped -

# The longest win.
printf 'mana: 0\nlife: 999\nhand: Drip\nspell Drip: cost 0\nplay: damage foe 1, return self\n' > drip
expect_exit 0 "$PROGRAM" < drip
expect_text out 'Win 1, in 999 actions:'

with_listed_wins drip > solved
expect_exit 0 "$PROGRAM" solved
expect_text out 'Solution 1 wins against up to 999 life.'

# README.md shows this puzzle and its whole report.
shown '# The player has to hatch' | diff "$puzzles/egg.txt" -
expect_exit 1 "$PROGRAM" "$puzzles/egg.txt"
shown 'Win 1, in 5 actions' | diff out -

# README.md's example of a solution.
expect_exit 1 "$PROGRAM" "$puzzles/berserker.txt"
expect_text out 'Shortcut of solution 1. Steps left out: 2, 4'

# A verdict that nobody could read mustn't look like "unique".
if [ -w /dev/full ]; then
  expect_exit 4 sh -c '"$PROGRAM" drip > /dev/full'
  expect_text err 'the report was lost'
fi

expect_exit 2 "$PROGRAM" missing
expect_text err 'no such file or folder'

expect_exit 0 "$PROGRAM" --help
expect_text out usage
