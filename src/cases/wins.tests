// Which wins the tool lists, and the verdict that it gives them.
import server/scenarios { CommandResult, run_command }
import ../main { ending, expect_report, with_tool }

with scenarios

test "a puzzle with two wins lists them both" {
  expected = """
    Win 1, in 5 actions:
      1. play Blood Pact at Egg          mana 3, life 7
      2. play Fire Bolt at the foe       mana 0, life 4
      3. attack enemy Wall with Knight   mana 0, life 4
      4. attack enemy Wall with Egg      mana 0, life 4
      5. attack the foe with Drake       mana 0, life 0
      Unused: Rally

    Win 2, in 5 actions:
      1. play Blood Pact at Egg         mana 3, life 7
      2. play Fire Bolt at enemy Wall   mana 0, life 7
      3. attack enemy Wall with Egg     mana 0, life 7
      4. attack the foe with Knight     mana 0, life 4
      5. attack the foe with Drake      mana 0, life 0
      Unused: Rally

    Unused by every win above: Rally

    Tables searched: 73. Actions made: 109. Reorderings skipped: 18.
    Verdict: not unique. There are 2 wins.

    """

  with_tool(() => {
    expect run_command("egg") == CommandResult { exit_code: 1, stdout: expected }
    expect run_command("egg --no-skip").stdout
      == expected.replace("109. Reorderings skipped: 18", "127. Reorderings skipped: 0")
    expect ending("egg --max-wins 1", "") == "1: Verdict: not unique. There are at least 2 wins."
    expect ending("egg --max-wins 2", "") == "1: Verdict: not unique. There are 2 wins."
  })
}

pub const archers = """
  mana: 1
  board: Archer, Archer
  unit Archer: cost 2, 0/1
    power 1 at any: damage target 2
  """

test "one win is unique, and none is impossible" {
  with_tool(() => {
    expect ending("", "life: 2\n{archers}") == "0: Verdict: unique. There is exactly one win."
    expect ending("", "life: 3\n{archers}") == "1: Verdict: impossible. There is no win."
    expect run_command("", input: "life: 2\n{archers}").stdout
      .contains("1. use the power of Archer #1 at the foe   mana 0, life 0\n  Unused: Archer #2\n")
  })
}

pub const two_ways = """
  mana: 1
  life: 1
  hand: Dart, Sling, Quake
  spell Dart: cost 1
    play: damage foe 1
  spell Sling: cost 1
    play: damage foe 1
  spell Quake: cost 1
    play: damage all 1
  """

test "the report says when it leaves a win out, and what all of its wins can spare" {
  more = "There are more wins. To list them, raise --max-wins.\n"
  with_tool(() => {
    expect run_command("--max-wins 1", input: two_ways).stdout.contains(more)
    both = run_command("--max-wins 2", input: two_ways).stdout
    expect not both.contains(more) and both.contains("Unused by every win above: Quake\n")
  })
}

test "a spare copy is unused by every win, whichever copy each of them could use" {
  twins = """
    mana: 0
    life: 2
    board: Imp, Imp
    hand: Pact
    unit Imp: cost 0, 0/1
      power 0: damage foe 2
    spell Pact: cost 0
      play at ally: damage target 1, damage foe 2
    """

  with_tool(() => {
    expect run_command("", input: twins).stdout.contains("Unused by every win above: Imp #2\n")
  })
}
