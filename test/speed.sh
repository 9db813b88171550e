#!/bin/sh
# Checks that one card doesn't turn a search of seconds into one of minutes. The limits are on the
# processors' time, which other work on the machine doesn't add to.
set -eu

failures=0

# Runs the file `puzzle` for at most $2 seconds, and checks that its report ends with the input.
expect_within() {
  cat > expected
  (ulimit -t "$2"; "$PROGRAM" puzzle > out) 2> err || true
  if ! tail -n "$(wc -l < expected)" out | diff expected -; then
    echo "$1: the report was wrong, or took over $2 seconds"
    failures=$((failures + 1))
  fi
}

cat > puzzle <<END
mana: 3
life: 9
hand: Spark, Spark, Spark
board: Imp, Imp, Imp, Imp, Imp, Imp
enemy board: Ox, Ox, Ox, Troll, Troll
unit Imp: cost 1, 1/3
unit Ox: cost 1, 1/3
unit Troll: cost 1, 1/3
  when hurt: boost allies +0/+1, damage allies 1
spell Spark: cost 1
  play at any: damage target 1
END
expect_within 'two Trolls' 10 <<END
Win 1, in 9 actions:
  1. play Spark at the foe        mana 2, life 8
  2. play Spark at the foe        mana 1, life 7
  3. play Spark at the foe        mana 0, life 6
  4. attack the foe with Imp #1   mana 0, life 5
  5. attack the foe with Imp #2   mana 0, life 4
  6. attack the foe with Imp #3   mana 0, life 3
  7. attack the foe with Imp #4   mana 0, life 2
  8. attack the foe with Imp #5   mana 0, life 1
  9. attack the foe with Imp #6   mana 0, life 0
  Unused: none

Perhaps endless:
  1. attack enemy Troll #2 with Imp #6
  The triggers were still firing at the limit.

Tables searched: 1,175,731. Actions made: 8,533,616. Reorderings skipped: 8,523,928.
A chain of triggers was stopped by --max-triggers 1000.
Verdict: unknown. The search found one win, but didn't finish.
END

# Any number of Trolls on either side, whoever they help and hurt. Each chain reaches the limit.
for trolls in 'enemy board: Troll, Troll, Troll' 'board: Troll, Troll'; do
  for effects in \
    'boost allies +1/+2, damage allies 1' \
    'boost self +0/+3, damage allies 1' \
    'boost all +0/+1, damage all 1'
  do
    cat > puzzle <<END
mana: 3
life: 99
hand: Spark, Spark, Spark
board: Imp, Imp, Imp, Imp
enemy board: Imp, Imp, Imp
$trolls
unit Imp: cost 1, 1/3
unit Troll: cost 1, 1/3
  when hurt: $effects
spell Spark: cost 1
  play at any: damage target 1
END
    expect_within "$trolls, $effects" 10 <<END
A chain of triggers was stopped by --max-triggers 1000.
Verdict: unknown. The search found no win, but didn't finish.
END
  done
done

# A card that wins outright leaves a win open on every table. Ten seconds on four cores is 40.
cat > doom <<END
mana: 4
life: 60
hand: Doom, Spark, Spark, Spark, Spark
board: Imp, Imp, Imp, Imp, Imp, Imp, Imp
enemy board: Ox, Ox, Ox, Ox
unit Imp: cost 1, 1/3
unit Ox: cost 1, 1/3
spell Spark: cost 1
  play at any: damage target 1
spell Doom: cost 0
  play: damage foe 60
END
cp doom puzzle
expect_within 'Doom' 40 <<END
Win 1, in 1 action:
  1. play Doom   mana 4, life 0
  Unused: Imp #1, Imp #2, Imp #3, Imp #4, Imp #5, Imp #6, Imp #7, Spark #1, Spark #2, Spark #3, Spark #4

Tables searched: 17,480,554. Actions made: 262,428,409. Reorderings skipped: 0.
Verdict: unique. There is exactly one win.
END

sed 's/Doom, Spark/Doom, Doom/; s/damage foe 60/damage foe 30/' doom > puzzle
expect_within 'two Dooms' 40 <<END
Win 1, in 2 actions:
  1. play Doom   mana 4, life 30
  2. play Doom   mana 4, life 0
  Unused: Imp #1, Imp #2, Imp #3, Imp #4, Imp #5, Imp #6, Imp #7, Spark #1, Spark #2, Spark #3

Tables searched: 11,626,274. Actions made: 163,877,976. Reorderings skipped: 0.
Verdict: unique. There is exactly one win.
END

siege=$(dirname "$0")/../puzzles/siege.txt
{ sed 's/^life: 41/life: 60/' "$siege"; echo 'hand: Doom'; tail -n 2 doom; } > puzzle
expect_within 'the siege with Doom' 40 <<END
Win 1, in 1 action:
  1. play Doom   mana 8, life 0
  Unused: Knight, Berserker, Egg, Acolyte, Archer, Fire Bolt, Rally, Second Wind, Blood Pact, Whirlwind, Ritual

Tables searched: 15,917,725. Actions made: 106,749,475. Reorderings skipped: 0.
Verdict: unique. There is exactly one win.
END

# Other kinds of shortcut, with one Imp fewer. The counts are those of a search that made one move
# at a time.
sed 's/^board: Imp, /board: /' doom > smaller
{
  sed 's/Doom, Spark/Doom, Gloom/; s/damage foe 60/damage foe 30/' smaller
  printf 'spell Gloom: cost 0\nplay: damage foe 30\n'
} > puzzle
expect_within 'a shortcut of two different cards' 20 <<END
Tables searched: 3,934,608. Actions made: 50,297,435. Reorderings skipped: 0.
Verdict: unique. There is exactly one win.
END

sed 's/^life: 60/life: 10/' smaller > puzzle
expect_within 'a shortcut beside a win that takes every other card' 20 <<END
Tables searched: 3,742,534. Actions made: 49,832,450. Reorderings skipped: 0.
Verdict: not unique. There are 2 wins.
END

[ "$failures" = 0 ]
