// Puzzles with damage that's equal to the mana.
import server/scenarios
import ../main { expect_report }

with scenarios

test "damage equal to the mana is dealt after the spell is paid for" {
  puzzle = """
    mana: 6
    life: 3
    hand: Fireball
    spell Fireball: cost 2
      play at any: damage target mana
    solution:
      play Fireball at the foe
    """

  report = """
    Win 1, in 1 action:
      1. play Fireball at the foe   mana 4, life 0
      Unused: none
      Intended: solution 1

    Solution 1 wins against up to 4 life.

    Tables searched: 1. Actions made: 1. Reorderings skipped: 0.
    Verdict: as intended. There is exactly one win.
    """

  expect_report(puzzle, 0, report)
}

test "a power's cost is paid first too, so a solution can fall short" {
  puzzle = """
    mana: 5
    life: 5
    board: Mage
    unit Mage: cost 2, 0/2
      power 1: damage foe mana
    solution:
      use the power of Mage
    """

  report = """
    Solution 1 fails: the foe is left with 1 life.

    Tables searched: 2. Actions made: 1. Reorderings skipped: 0.
    Verdict: not as intended. There is no win.
    """

  expect_report(puzzle, 1, report)
}

test "each effect takes the mana as it is by then, up to 30" {
  puzzle = """
    mana: 29
    life: 50
    hand: Surge
    spell Surge: cost 1
      play: damage foe mana, mana 3, damage foe mana
    solution:
      play Surge
    """

  report = """
    Win 1, in 1 action:
      1. play Surge   mana 30, life 0
      Unused: none
      Intended: solution 1

    Solution 1 wins against up to 58 life.

    Tables searched: 1. Actions made: 1. Reorderings skipped: 0.
    Verdict: as intended. There is exactly one win.
    """

  expect_report(puzzle, 0, report)
}

test "a trigger's damage counts the mana that an earlier trigger gave" {
  puzzle = """
    mana: 3
    life: 6
    hand: Spark
    board: Well, Totem
    unit Well: cost 1, 0/1
      when spell played: mana 2
    unit Totem: cost 1, 0/1
      when spell played: damage foe mana
    spell Spark: cost 1
      play: damage foe mana
    solution:
      play Spark
    """

  report = """
    Win 1, in 1 action:
      1. play Spark   mana 4, life 0
      Unused: none
      Intended: solution 1

    Solution 1 wins against up to 6 life.

    Tables searched: 1. Actions made: 1. Reorderings skipped: 0.
    Verdict: as intended. There is exactly one win.
    """

  expect_report(puzzle, 0, report)
}

test "damage with no mana sets off no trigger" {
  puzzle = """
    mana: 1
    life: 3
    hand: Quake
    board: Bell
    unit Bell: cost 1, 0/3
      when hurt: damage foe 3
    spell Quake: cost 1
      play: damage all mana
    """

  report = """
    Tables searched: 2. Actions made: 1. Reorderings skipped: 0.
    Verdict: impossible. There is no win.
    """

  expect_report(puzzle, 1, report)
}

test "an enemy's damage is equal to the player's mana" {
  puzzle = """
    mana: 3
    life: 4
    board: Knight, Egg
    enemy board: Bomb
    unit Knight: cost 3, 2/5
    unit Egg: cost 1, 0/3
      when dies: damage foe 4
    unit Bomb: cost 2, 0/2, guard
      when dies: damage enemies mana
    """

  report = """
    Win 1, in 1 action:
      1. attack enemy Bomb with Knight   mana 3, life 0
      Unused: none

    Tables searched: 1. Actions made: 1. Reorderings skipped: 0.
    Verdict: unique. There is exactly one win.
    """

  expect_report(puzzle, 0, report)
}

test "a win can gain mana first, to deal more" {
  puzzle = """
    mana: 1
    life: 2
    hand: Ritual, Fireball
    spell Ritual: cost 0
      play: mana 3
    spell Fireball: cost 2
      play at any: damage target mana
    """

  report = """
    Win 1, in 2 actions:
      1. play Ritual                mana 4, life 2
      2. play Fireball at the foe   mana 2, life 0
      Unused: none

    Tables searched: 2. Actions made: 2. Reorderings skipped: 0.
    Verdict: unique. There is exactly one win.
    """

  expect_report(puzzle, 0, report)
}
