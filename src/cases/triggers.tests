// Puzzles that depend on the order in which triggers fire.
import server/scenarios
import ../main { ending, expect_report, with_tool }

with scenarios

test "a death's triggers fire in the order that their cards are described" {
  puzzle = """
    mana: 0
    life: 3
    hand: Stab
    board: Priest, Bomb
    unit Priest: cost 1, 0/5
      when ally dies: mana 3
    unit Bomb: cost 1, 0/1
      when dies: damage foe mana
    spell Stab: cost 0
      play at ally: damage target 1
    """

  report = """
    Win 1, in 1 action:
      1. play Stab at Bomb   mana 3, life 0
      Unused: none

    Tables searched: 2. Actions made: 2. Reorderings skipped: 0.
    Verdict: unique. There is exactly one win.
    """

  expect_report(puzzle, 0, report)
}

test "each of one effect's deaths is its own event" {
  puzzle = """
    mana: 0
    life: 9
    hand: Quake
    board: Priest, Bomb, Bomb
    unit Priest: cost 1, 0/5
      when ally dies: mana 3
    unit Bomb: cost 1, 0/1
      when dies: damage foe mana
    spell Quake: cost 0
      play: damage all 1
    solution:
      play Quake
    """

  report = """
    Win 1, in 1 action:
      1. play Quake   mana 6, life 0
      Unused: none
      Intended: solution 1

    Solution 1 wins against up to 9 life.

    Tables searched: 1. Actions made: 1. Reorderings skipped: 0.
    Verdict: as intended. There is exactly one win.
    """

  expect_report(puzzle, 0, report)
}

test "a win that needs a death's triggers out of order isn't one" {
  input = """
    mana: 0
    life: 3
    hand: Stab
    board: Priest, Bomb
    unit Priest: cost 1, 0/5
      when ally dies: damage foe mana
    unit Bomb: cost 1, 0/1
      when dies: mana 3
    spell Stab: cost 0
      play at ally: damage target 1
    """

  with_tool(() => {
    expect ending("", input) == "1: Verdict: impossible. There is no win."
  })
}

test "an attack's defender is hurt before the attacker, however they're described" {
  puzzle = """
    mana: 0
    life: 3
    board: Raider
    enemy board: Wall
    unit Raider: cost 2, 1/5
      when hurt: damage foe mana
    unit Wall: cost 2, 1/5, guard
      when hurt: mana 3
    """

  report = """
    Win 1, in 1 action:
      1. attack enemy Wall with Raider   mana 3, life 0
      Unused: none

    Tables searched: 1. Actions made: 1. Reorderings skipped: 0.
    Verdict: unique. There is exactly one win.
    """

  expect_report(puzzle, 0, report)
}
