#!/bin/sh
# Checks that small puzzles take little time. The limit on tables bounds a survey, and
# what's done with its tables afterward mustn't grow much faster than they do.
set -eu

failures=0

# Runs the file `puzzle` under a limit on tables, and looks for some text in the report. Each run
# needs at most about a tenth of the time that it's given.
expect_promptly() {
  code=0
  timeout 10 "$PROGRAM" puzzle --max-states "$2" > out 2> err || code=$?
  if ! grep -qF -- "$3" out; then
    echo "$1: expected '$3', but it ended with exit code $code"
    failures=$((failures + 1))
  fi
}

start() { printf 'mana: 0\nlife: %s\n' "$1"; }

# Each Quake hurts the Phoenixes, which have these healths, and each is reborn when it dies. So
# while they're there, the table comes back only after a multiple of them all. The Gust removes
# them.
phoenixes() {
  echo 'hand: Gust, Quake'
  printf 'spell Gust: cost 0\nplay: return enemies\n'
  printf 'spell Quake: cost 0\nplay: damage enemies 1, return self\n'
  n=0
  for health in "$@"; do
    n=$((n + 1))
    printf 'enemy board: P%s\nunit P%s: cost 0, 0/%s\nwhen dies: summon P%s\n' $n $n "$health" $n
  done
}

# The Tremor starts a chain among the Trolls that the Charm has left, so there's one for each set.
trolls() {
  echo 'hand: Tremor, Charm'
  printf 'spell Tremor: cost 0\nplay: damage enemies 1\n'
  printf 'spell Charm: cost 0\nplay at enemy: return target, return self\n'
  printf 'unit Troll: cost 0, 0/2\nwhen hurt: boost self 0/1, damage self 1\n'
  for _ in $(seq "$1"); do echo 'enemy board: Troll'; done
}

# A win takes two actions for each point of life, and a stopped survey finds it with many more.
bats() {
  printf 'board: Ant, Ant, Elk\nhand: Ant, Ant, Bat\n'
  printf 'unit Ant: cost 1, 2/2\nunit Elk: cost 1, 2/1\nunit Bat: cost 0, 2/4, swift\n'
  printf 'power 1 at any: return allies\nwhen attacks: mana 2\nwhen ally enters: return self\n'
}

{ start 1; phoenixes 30 29 23 19 17 13 11 7; } > puzzle
expect_promptly 'a round that takes ages to come back' 100 'Step 2 can be repeated forever.'

{ start 1; trolls 14; } > puzzle
expect_promptly 'thousands of chains' 100000 'Verdict: impossible.'

{ start 999; bats; } > puzzle
expect_promptly 'a win of thousands of moves' 12000 'Win 10, in '

# Sets `drawn` to a number below $1. The numbers are the same in every run.
seed=1
draw() {
  seed=$(((seed * 75 + 74) % 65537))
  drawn=$((seed % $1))
}

# Puzzles with long cycles, many chains and long wins, in any mix, at any small limit.
for number in $(seq 40); do
  draw 999
  start $((1 + drawn)) > puzzle
  draw 2
  free_units=$((15 - 6 * drawn))
  if [ $drawn = 1 ]; then bats >> puzzle; fi

  healths=
  draw 9
  for _ in $(seq $drawn); do
    draw 30
    healths="$healths $((1 + drawn))"
    free_units=$((free_units - 1))
  done

  if [ -n "$healths" ]; then phoenixes $healths >> puzzle; fi
  draw 2
  if [ $drawn = 1 ]; then trolls $free_units >> puzzle; fi
  draw 10000
  expect_promptly "drawn puzzle $number" $((1 + drawn)) 'Verdict: '
done

[ "$failures" = 0 ]
