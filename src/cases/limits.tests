// What the tool says when a limit stops a search.
import server/scenarios { run_command }
import ../main { ending, expect_report, with_tool }
import ../samples { regrowth, troll_and_quake }
import ./wins { archers, two_ways }

with scenarios

test "a stopped search still lists the win that it found" {
  puzzle = """
    mana: 1
    life: 2
    board: Archer, Archer
    unit Archer: cost 2, 0/1
      power 1 at any: damage target 2
    """

  report = """
    Win 1, in 1 action:
      1. use the power of Archer #1 at the foe   mana 0, life 0
      Unused: Archer #2

    Tables searched: 2. Actions made: 6. Reorderings skipped: 0.
    The search was stopped by --max-states 2.
    Verdict: unknown. The search found one win, but didn't finish.
    """

  expect_report(puzzle, 3, report, options: "--max-states 2")
}

test "a limit that stops any branch leaves the verdict unknown" {
  cheering =
    "life: 2\n{archers}\nwhen spell played: boost self 0/1\nspell Cheer: cost 1\nhand: Cheer"
  with_tool(() => {
    expect ending("--max-states 2", "life: 2\n{archers}", 2) == """
      3: The search was stopped by --max-states 2.
      Verdict: unknown. The search found one win, but didn't finish.
      """

    expect ending("--max-states 2", "life: 3\n{archers}")
      == "3: Verdict: unknown. The search found no win, but didn't finish."
    expect ending("--max-triggers 2", cheering) == "0: Verdict: unique. There is exactly one win."
    expect ending("--max-triggers 1", cheering, 2) == """
      3: A chain of triggers was stopped by --max-triggers 1.
      Verdict: unknown. The search found one win, but didn't finish.
      """
  })
}

test "two wins are never called all of them if either limit stopped the search" {
  hurt = "{two_ways}\nboard: Imp, Imp\nunit Imp: cost 0, 0/2\nwhen hurt: boost self 0/1"
  unfinished = "1: Verdict: not unique. The search found 2 wins, but didn't finish."
  with_tool(() => {
    expect ending("", hurt) == "1: Verdict: not unique. There are 2 wins."
    expect ending("--max-triggers 1", hurt) == unfinished
    expect ending("--max-states 1", two_ways.replace("Quake: cost 1", "Quake: cost 0"))
      == unfinished
  })
}

// The one win is to attack and then play the Bomb. If the Bomb comes first, the Knight needs armor.
const bomb = """
  mana: 1
  life: 4
  board: Knight
  hand: Shield, Helmet, Bomb
  unit Knight: cost 0, 3/1
  spell Shield: cost 1
    play: boost allies 0/1
  spell Helmet: cost 1
    play: boost allies 0/1
  spell Bomb: cost 0
    play: damage foe 1, damage allies 1
  """

test "two padded forms of a win don't make a stopped search say that there are two" {
  with_tool(() => {
    expect ending("", bomb) == "0: Verdict: unique. There is exactly one win."
    expect ending("--max-states 6", bomb)
      == "3: Verdict: unknown. The search found one win, but didn't finish."
    expect run_command("--max-states 6", input: bomb).stdout
      .starts_with("Win 1, in 2 actions:\n  1. attack the foe with Knight ")
  })
}

// The Dart wins by itself, on its third trigger. It takes two if the Imp or the Bat has left.
const witch = """
  mana: 0
  life: 1
  board: Imp, Bat, Witch
  hand: Dart
  spell Dart: cost 0
  unit Imp: cost 9, 0/1
    power 0: return self
    when spell played: mana 1
  unit Bat: cost 9, 0/1
    power 0: return self
    when spell played: mana 1
  unit Witch: cost 9, 0/1
    when spell played: damage foe 1
  """

test "two ways around the limit on triggers aren't called two wins" {
  with_tool(() => {
    expect ending("--max-triggers 3", witch) == "0: Verdict: unique. There is exactly one win."
    expect ending("--max-triggers 2", witch)
      == "3: Verdict: unknown. The search didn't finish, and its 2 wins may be one win with padding."
  })
}

test "wins that may be one with padding are still listed, with the chain that was stopped" {
  puzzle = """
    mana: 0
    life: 1
    board: Imp, Bat, Witch
    hand: Dart
    unit Imp: cost 9, 0/1
      power 0: return self
      when spell played: mana 1
    unit Bat: cost 9, 0/1
      power 0: return self
      when spell played: mana 1
    unit Witch: cost 9, 0/1
      when spell played: damage foe 1
    spell Dart: cost 0
    """

  report = """
    Win 1, in 2 actions:
      1. use the power of Imp   mana 0, life 1
      2. play Dart              mana 1, life 0
      Unused: Bat

    Win 2, in 2 actions:
      1. use the power of Bat   mana 0, life 1
      2. play Dart              mana 1, life 0
      Unused: Imp

    Unused by every win above: none

    Perhaps endless:
      1. play Dart
      The triggers were still firing at the limit.

    Tables searched: 12. Actions made: 18. Reorderings skipped: 0.
    A chain of triggers was stopped by --max-triggers 2.
    Verdict: unknown. The search didn't finish, and its 2 wins may be one win with padding.
    """

  expect_report(puzzle, 3, report, options: "--no-skip --max-triggers 2")
}

test "a stop leaves a puzzle with solutions unknown, unless something is really wrong" {
  (attack, blast) = ("attack the foe with Knight", "play Bomb")
  right = "{bomb}\nsolution:\n{attack}\n{blast}"
  with_tool(() => {
    expect ending("", right) == "0: Verdict: as intended. There is exactly one win."
    expect ending("--max-states 6", right)
      == "3: Verdict: unknown. The search found one win, but didn't finish."
    expect ending("--max-states 1", "{right}\nsolution:\n{blast}\n{attack}")
      == "1: Verdict: not as intended. The search found no win, but didn't finish."
    expect ending("--max-states 6", "{bomb}\nsolution:\nplay Shield\n{blast}\n{attack}")
      == "1: Verdict: not as intended. The search found one win, but didn't finish."
    expect ending("--max-triggers 2", "{witch}\nsolution:\nplay Dart")
      == "3: Verdict: unknown. The search didn't finish, and its 2 wins may be one win with padding."
  })
}

test "a solution that's stopped hasn't failed, and a win can be its padded form" {
  puzzle = """
    mana: 1
    life: 2
    hand: Dart
    board: Imp, Witch

    unit Imp: cost 2, 0/1
      power 0: return self
      when spell played: boost self +0/+1
    unit Witch: cost 2, 0/1
      when spell played: damage foe 1
    spell Dart: cost 1
      play: damage foe 1

    solution:
      play Dart
    """

  report = """
    Win 1, in 2 actions:
      1. use the power of Imp   mana 1, life 2
      2. play Dart              mana 0, life 0
      Unused: none
      Padded form of solution 1

    Perhaps endless:
      1. play Dart
      The triggers were still firing at the limit.

    Solution 1 is stopped at step 1 by --max-triggers.

    Tables searched: 5. Actions made: 6. Reorderings skipped: 0.
    A chain of triggers was stopped by --max-triggers 1.
    Verdict: unknown. The search found one win, but didn't finish.
    """

  expect_report(puzzle, 3, report, options: "--max-triggers 1")
}

// The memo learns the Quake with the foe at 5 life, where its triggers reach the limit.
test "a chain that's stopped at first can still win once the foe is weaker" {
  troll = troll_and_quake(5, "{regrowth}, damage foe 1")
  weakened = "{troll}\nhand: Dart\nspell Dart: cost 0\nplay: damage foe 2"
  with_tool(() => {
    ran = run_command("--max-triggers 3", input: weakened)
    expect ran.stdout.starts_with("Win 1, in 2 actions:\n  1. play Dart ")
    expect ending("--max-triggers 3", weakened)
      == "3: Verdict: unknown. The search found one win, but didn't finish."
  })
}

test "a limit on the search for loops also leaves the verdict unknown" {
  // The first attack wins. Only a foe that can't be beaten lets the Ogre grow.
  ogre = "mana: 0\nlife: 1\nboard: Ogre\nunit Ogre: cost 0, 1/1\nwhen attacks: boost self 1/0, ready self"
  with_tool(() => {
    expect ending("--max-states 30", ogre) == "0: Verdict: unique. There is exactly one win."
    expect ending("--max-states 29", ogre).starts_with("3: Verdict: unknown.")
  })
}
