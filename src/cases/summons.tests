// Which unit a summon brings in, and which it misses because it's gone.
import server/scenarios
import ../main { expect_report }

with scenarios

test "an enemy that's been removed isn't summoned back" {
  puzzle = """
    mana: 0
    life: 3
    hand: Banish
    board: Knight
    enemy board: Wall, Mason
    unit Knight: cost 3, 3/4
    unit Wall: cost 3, 0/9, guard
    unit Mason: cost 2, 0/9
      when spell played: summon Wall
    spell Banish: cost 0
      play at enemy: return target
    """

  report = """
    Win 1, in 2 actions:
      1. play Banish at enemy Wall    mana 0, life 3
      2. attack the foe with Knight   mana 0, life 0
      Unused: none

    Tables searched: 14. Actions made: 16. Reorderings skipped: 0.
    Verdict: unique. There is exactly one win.
    """

  expect_report(puzzle, 0, report, options: "--no-skip")
}

test "a removed enemy's copy in reserve is summoned in its place" {
  puzzle = """
    mana: 0
    life: 3
    hand: Banish
    board: Knight
    enemy board: Wall, Mason
    enemy reserve: Wall
    unit Knight: cost 3, 3/4
    unit Wall: cost 3, 0/9, guard
    unit Mason: cost 2, 0/9
      when spell played: summon Wall
    spell Banish: cost 0
      play at enemy: return target
    solution:
      play Banish at enemy Wall #1
      attack the foe with Knight
    """

  report = """
    Solution 1 fails at step 2: enemy Wall #2 is a guard, so the attack has to go to a guard.

    Tables searched: 16. Actions made: 16. Reorderings skipped: 0.
    Verdict: not as intended. There is no win.
    """

  expect_report(puzzle, 1, report, options: "--no-skip")
}

test "a gone enemy adds no tables if no line has a summon miss it" {
  puzzle = """
    mana: 0
    life: 9
    hand: Banish, Quake
    enemy board: Wall, Wall, Mason
    unit Wall: cost 0, 0/1
    unit Mason: cost 0, 0/9
      when dies: summon Wall
    spell Banish: cost 0
      play at enemy: return target
    spell Quake: cost 0
      play: damage all 1
    """

  report = """
    Tables searched: 14. Actions made: 16. Reorderings skipped: 0.
    Verdict: impossible. There is no win.
    """

  expect_report(puzzle, 1, report, options: "--no-skip")
}

test "a summon takes a dead copy before a later one in reserve, so a solution can name the wrong one" {
  puzzle = """
    mana: 0
    life: 4
    hand: Pact
    board: Drake
    reserve: Drake
    unit Drake: cost 5, 2/1, swift
    spell Pact: cost 0
      play at ally: damage target 1, summon Drake
    solution:
      attack the foe with Drake #1
      play Pact at Drake #1
      attack the foe with Drake #2
    """

  report = """
    Win 1, in 3 actions:
      1. attack the foe with Drake #1   mana 0, life 2
      2. play Pact at Drake #1          mana 0, life 2
      3. attack the foe with Drake #1   mana 0, life 0
      Unused: none
      Intended: solution 1

    Solution 1 fails at step 3: Drake #2 isn't on the board.

    Tables searched: 5. Actions made: 5. Reorderings skipped: 0.
    Verdict: not as intended. There is exactly one win.
    """

  expect_report(puzzle, 1, report, options: "--no-skip")
}
