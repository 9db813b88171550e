// How the tool checks a puzzle against its intended solutions.
import server/scenarios { run_command }
import ../main { egg, ending, expect_report, with_tool }
import ../samples { regrowth, troll_and_quake }

with scenarios

test "a win that skips some of a solution's steps is a shortcut" {
  puzzle = """
    mana: 4
    life: 8
    hand: Blood Pact, Second Wind
    board: Berserker

    unit Berserker: cost 3, 3/5
      when hurt: boost self +2/+0
    spell Blood Pact: cost 1
      play at ally: damage target 1, boost target +3/+0
    spell Second Wind: cost 2
      play at ally: ready target

    solution:
      attack the foe with Berserker
      play Second Wind at Berserker
      play Blood Pact at Berserker
      attack the foe with Berserker
    """

  report = """
    Win 1, in 2 actions:
      1. play Blood Pact at Berserker    mana 3, life 8
      2. attack the foe with Berserker   mana 3, life 0
      Unused: Second Wind
      Shortcut of solution 1. Steps left out: 2, 4

    Solution 1 wins against up to 11 life.

    Tables searched: 12. Actions made: 16. Reorderings skipped: 0.
    Verdict: not as intended. There is exactly one win.
    """

  expect_report(puzzle, 1, report)
}

test "a pasted solution is matched in any order, and another win is unintended" {
  puzzle = """
    {egg.utf8_lossy()}
    solution:
      1. play Blood Pact at Egg         mana 3, life 7
      2. play Fire Bolt at enemy Wall   mana 0, life 7
      3. attack enemy Wall with Egg     mana 0, life 7
      4. attack the foe with Drake      mana 0, life 3
      5. attack the foe with Knight     mana 0, life 0
    """

  report = """
    Win 1, in 5 actions:
      1. play Blood Pact at Egg          mana 3, life 7
      2. play Fire Bolt at the foe       mana 0, life 4
      3. attack enemy Wall with Knight   mana 0, life 4
      4. attack enemy Wall with Egg      mana 0, life 4
      5. attack the foe with Drake       mana 0, life 0
      Unused: Rally
      Unintended, nearest to solution 1. New steps: 2, 3. Steps left out: 2, 5

    Win 2, in 5 actions:
      1. play Blood Pact at Egg         mana 3, life 7
      2. play Fire Bolt at enemy Wall   mana 0, life 7
      3. attack enemy Wall with Egg     mana 0, life 7
      4. attack the foe with Knight     mana 0, life 4
      5. attack the foe with Drake      mana 0, life 0
      Unused: Rally
      Intended: solution 1

    Unused by every win above: Rally

    Solution 1 wins against up to 7 life.

    Tables searched: 73. Actions made: 109. Reorderings skipped: 18.
    Verdict: not as intended. There are 2 wins.
    """

  expect_report(puzzle, 1, report)
}

test "a puzzle whose wins are all solutions is as intended, whatever the limit on wins" {
  puzzle = """
    solution:
      1. play Blood Pact at Egg         mana 3, life 7
      2. play Fire Bolt at enemy Wall   mana 0, life 7
      3. attack enemy Wall with Egg     mana 0, life 7
      4. attack the foe with Drake      mana 0, life 3
      5. attack the foe with Knight     mana 0, life 0
    solution:
      attack enemy Wall with Knight
      play Blood Pact at Egg
      attack enemy Wall with Egg
      attack the foe with Drake
      play Fire Bolt at the foe

    {egg.utf8_lossy()}
    """

  report = """
    Win 1, in 5 actions:
      1. play Blood Pact at Egg          mana 3, life 7
      2. play Fire Bolt at the foe       mana 0, life 4
      3. attack enemy Wall with Knight   mana 0, life 4
      4. attack enemy Wall with Egg      mana 0, life 4
      5. attack the foe with Drake       mana 0, life 0
      Unused: Rally
      Intended: solution 2

    Win 2, in 5 actions:
      1. play Blood Pact at Egg         mana 3, life 7
      2. play Fire Bolt at enemy Wall   mana 0, life 7
      3. attack enemy Wall with Egg     mana 0, life 7
      4. attack the foe with Knight     mana 0, life 4
      5. attack the foe with Drake      mana 0, life 0
      Unused: Rally
      Intended: solution 1

    Unused by every win above: Rally

    Solution 1 wins against up to 7 life.
    Solution 2 wins against up to 7 life.

    Tables searched: 73. Actions made: 109. Reorderings skipped: 18.
    Verdict: as intended. There are 2 wins.
    """

  expect_report(puzzle, 0, report, options: "--max-wins 1")
}

test "a solution that fails says why, and a win can still have its actions" {
  puzzle = """
    mana: 3
    life: 7
    hand: Fire Bolt, Ritual
    board: Knight

    unit Knight: cost 3, 3/4
    spell Fire Bolt: cost 4
      play at any: damage target 4
    spell Ritual: cost 0
      play at ally: damage target 2, mana 2

    solution:
      attack the foe with Knight
      play Fire Bolt at the foe
      play Ritual at Knight
    solution:
      play Ritual at Knight
      play Fire Bolt at the foe
    """

  report = """
    Win 1, in 3 actions:
      1. play Ritual at Knight        mana 5, life 7
      2. play Fire Bolt at the foe    mana 1, life 3
      3. attack the foe with Knight   mana 1, life 0
      Unused: none
      Intended: solution 1

    Solution 1 fails at step 2: it costs 4 mana, and you have 3.
    Solution 2 fails: the foe is left with 3 life.

    Tables searched: 7. Actions made: 9. Reorderings skipped: 0.
    Verdict: not as intended. There is exactly one win.
    """

  expect_report(puzzle, 1, report)
}

test "a solution can have comments, and use the copies in either order" {
  puzzle = """
    mana: 2
    life: 6
    hand: Rally
    board: Imp, Imp

    solution:  # Rally first: both Imps gain
      play Rally
      # Either Imp can go first.
      attack the foe with Imp #2
      attack the foe with Imp #1  # the last blow

    unit Imp: cost 1, 2/1
    spell Rally: cost 2
      play: boost allies +2/+0
    """

  report = """
    Win 1, in 3 actions:
      1. play Rally                   mana 0, life 6
      2. attack the foe with Imp #1   mana 0, life 2
      3. attack the foe with Imp #2   mana 0, life 0
      Unused: none
      Intended: solution 1

    Solution 1 wins against up to 8 life.

    Tables searched: 10. Actions made: 14. Reorderings skipped: 0.
    Verdict: as intended. There is exactly one win.
    """

  expect_report(puzzle, 0, report)
}

test "the solutions come after the endless combinations" {
  with_tool(() => {
    expect ending("", "{troll_and_quake(5, regrowth)}\nsolution:\nplay Quake", 6) == """
      1:   The triggers of Troll then fire forever.

      Solution 1 fails at step 1: it sets off endless triggers.

      Tables searched: 2. Actions made: 2. Reorderings skipped: 0.
      Verdict: not as intended. There is no win.
      """

    expect run_command("--help").stdout.contains("solution:")
  })
}

// Each of its spells wins by itself, and the search finds them in this order.
fn four_ways(solutions: List<Text>) -> Text {
  spells = ["A", "B", "C", "D"].map(name => "spell {name}: cost 1\nplay: damage foe 1\n").join("")
  written = solutions.map(name => "solution:\nplay {name}\n").join("")
  "mana: 1\nlife: 1\nhand: A, B, C, D\n{spells}{written}"
}

// Returns the spells of the listed wins, a + if there are more, and the verdict's last sentence.
fn listing(max_wins: Int, solutions: List<Text>) -> Text {
  report = run_command("--max-wins {max_wins}", input: four_ways(solutions)).stdout
  spells = report.lines().filter_map(line => line.strip_prefix("  1. play ")?.first_bytes(1))
  more = if report.contains("There are more wins.") { "+" } else { "" }
  "{spells.join("")}{more}{report.trim().trim_suffix(".").cut_last('.').1 else ""}"
}

test "intended wins don't count toward the limit on wins" {
  with_tool(() => {
    expect listing(1, []) == "A+ There are at least 2 wins"
    expect listing(1, ["A", "A"]) == "AB+ There are at least 3 wins"
    expect listing(1, ["B", "C"]) == "ABC+ There are at least 4 wins"
    expect listing(1, ["D"]) == "A+ There are at least 2 wins"
    expect listing(1, ["D", "B", "C"]) == "ABCD There are 4 wins"
    expect listing(2, ["A", "D"]) == "ABCD There are 4 wins"
  })
}

test "the list ends just before the first unintended win past the limit" {
  puzzle = """
    mana: 4
    life: 6
    hand: Meteor, Fire Bolt, Spark, Spark
    board: Knight

    unit Knight: cost 3, 4/4
    spell Meteor: cost 4
      play: damage foe 6
    spell Fire Bolt: cost 3
      play at any: damage target 3
    spell Spark: cost 1
      play at any: damage target 1

    solution:
      play Meteor
    """

  report = """
    Win 1, in 1 action:
      1. play Meteor   mana 0, life 0
      Unused: Knight, Fire Bolt, Spark #1, Spark #2
      Intended: solution 1

    Win 2, in 2 actions:
      1. play Fire Bolt at the foe    mana 1, life 3
      2. attack the foe with Knight   mana 1, life 0
      Unused: Meteor, Spark #1, Spark #2
      Unintended, nearest to solution 1. New steps: 1, 2. Steps left out: 1

    There are more wins. To list them, raise --max-wins.

    Unused by every win above: Spark #1, Spark #2

    Solution 1 wins against up to 6 life.

    Tables searched: 20. Actions made: 40. Reorderings skipped: 3.
    Verdict: not as intended. There are at least 3 wins.
    """

  expect_report(puzzle, 1, report, options: "--max-wins 1")
}
