// These tests run the real main on a simulated machine.
import server/scenarios { CommandResult, run_command }
import ./samples { regrowth, troll_and_quake }

const egg: [u8] = embed "../puzzles/egg.txt"
const ferry: [u8] = embed "../puzzles/ferry.txt"

fn with_tool(scene: fn()) {
  scenarios.run(main, autostart: false, files: [("egg", egg), ("ferry", ferry)], scene)
}

// Returns the exit code, and the last lines of the report.
fn ending(arguments: Str, input: Str, line_count: Int = 1) -> Text {
  ran = run_command(arguments, input: input)
  "{ran.exit_code}: {ran.stdout.lines().last_items(line_count).join("\n")}"
}

// Checks all that the tool prints for a puzzle. The report is given without its last newline.
fn expect_report(puzzle: Str, exit_code: u8, report: Str, options: Str = "") {
  with_tool(() => {
    expect run_command(options, input: puzzle) == CommandResult { exit_code, stdout: "{report}\n" }
  })
}

fn expect_refusal(puzzle: Str, reason: Str) {
  with_tool(() => {
    expect run_command("", input: puzzle)
      == CommandResult { exit_code: 2, stderr: "winturn: {reason}\n" }
  })
}

test "a puzzle with two wins lists them both" with scenarios {
  expected = """
    Win 1, in 5 actions:
      1. play Blood Pact at Egg          mana 3, life 7
      2. play Fire Bolt at the foe       mana 0, life 4
      3. attack enemy Wall with Knight   mana 0, life 4
      4. attack enemy Wall with Egg      mana 0, life 4
      5. attack the foe with Drake       mana 0, life 0
      Unused: Rally

    Win 2, in 5 actions:
      1. play Blood Pact at Egg         mana 3, life 7
      2. play Fire Bolt at enemy Wall   mana 0, life 7
      3. attack enemy Wall with Egg     mana 0, life 7
      4. attack the foe with Knight     mana 0, life 4
      5. attack the foe with Drake      mana 0, life 0
      Unused: Rally

    Unused by every win above: Rally

    Tables searched: 73. Actions made: 109. Reorderings skipped: 18.
    Verdict: not unique. There are 2 wins.

    """

  with_tool(() => {
    expect run_command("egg") == CommandResult { exit_code: 1, stdout: expected }
    expect run_command("egg --no-skip").stdout
      == expected.replace("109. Reorderings skipped: 18", "127. Reorderings skipped: 0")
    expect ending("egg --max-wins 1", "") == "1: Verdict: not unique. There are at least 2 wins."
    expect ending("egg --max-wins 2", "") == "1: Verdict: not unique. There are 2 wins."
  })
}

const two_ways = """
  mana: 1
  life: 1
  hand: Dart, Sling, Quake
  spell Dart: cost 1
    play: damage foe 1
  spell Sling: cost 1
    play: damage foe 1
  spell Quake: cost 1
    play: damage all 1
  """

test "the report says when it leaves a win out, and what all of its wins can spare" with scenarios {
  more = "There are more wins. To list them, raise --max-wins.\n"
  with_tool(() => {
    expect run_command("--max-wins 1", input: two_ways).stdout.contains(more)
    both = run_command("--max-wins 2", input: two_ways).stdout
    expect not both.contains(more) and both.contains("Unused by every win above: Quake\n")
  })
}

test "two wins are never called all of them if either limit stopped the search" with scenarios {
  hurt = "{two_ways}\nboard: Imp, Imp\nunit Imp: cost 0, 0/2\nwhen hurt: boost self 0/1"
  unfinished = "1: Verdict: not unique. The search found 2 wins, but didn't finish."
  with_tool(() => {
    expect ending("", hurt) == "1: Verdict: not unique. There are 2 wins."
    expect ending("--max-triggers 1", hurt) == unfinished
    expect ending("--max-states 1", two_ways.replace("Quake: cost 1", "Quake: cost 0"))
      == unfinished
  })
}

const archers = """
  mana: 1
  board: Archer, Archer
  unit Archer: cost 2, 0/1
    power 1 at any: damage target 2
  """

test "one win is unique, and none is impossible" with scenarios {
  with_tool(() => {
    expect ending("", "life: 2\n{archers}") == "0: Verdict: unique. There is exactly one win."
    expect ending("", "life: 3\n{archers}") == "1: Verdict: impossible. There is no win."
    expect run_command("", input: "life: 2\n{archers}").stdout
      .contains("1. use the power of Archer #1 at the foe   mana 0, life 0\n  Unused: Archer #2\n")
  })
}

test "a limit that stops any branch leaves the verdict unknown" with scenarios {
  cheering =
    "life: 2\n{archers}\nwhen spell played: boost self 0/1\nspell Cheer: cost 1\nhand: Cheer"
  with_tool(() => {
    expect ending("--max-states 2", "life: 2\n{archers}", 2) == """
      3: The search was stopped by --max-states 2.
      Verdict: unknown. The search found one win, but didn't finish.
      """

    expect ending("--max-states 2", "life: 3\n{archers}")
      == "3: Verdict: unknown. The search found no win, but didn't finish."
    expect ending("--max-triggers 2", cheering) == "0: Verdict: unique. There is exactly one win."
    expect ending("--max-triggers 1", cheering, 2) == """
      3: A chain of triggers was stopped by --max-triggers 1.
      Verdict: unknown. The search found one win, but didn't finish.
      """
  })
}

test "loops are listed with their setup and what they gain" with scenarios {
  expected = """
    Endless combination:
      1. play Tollkeeper
      2. play Raider
      3. attack the foe with Raider
      4. play Ferry at Raider
      5. play Raider
      Steps 3 to 5 can be repeated forever. The first round deals 2 damage to the foe.
    """

  well = "mana: 0\nlife: 1\nboard: Well\nunit Well: cost 0, 0/1\npower 0: mana 1, boost self 0/1, ready self"
  with_tool(() => {
    expect run_command("ferry").stdout.contains(expected)
    expect run_command("", input: well).stdout
      .contains("Step 1 can be repeated forever. The first round gains 1 mana and makes Well 0/2.")
  })
}

test "a loop whose damage is equal to the mana is described by its first round" with scenarios {
  echo = "life: 9\nhand: Echo\nspell Echo: cost 0\nplay: damage foe mana, return self"
  with_tool(() => {
    expect run_command("", input: "mana: 2\n{echo}").stdout
      .contains("Step 1 can be repeated forever. The first round deals 2 damage to the foe.")

    // It starts out harmless, and still wins.
    growing = run_command("", input: "mana: 0\n{echo}, mana 1").stdout
    expect growing.contains("Step 1 can be repeated forever. The first round gains 1 mana.")
    expect growing.starts_with("Win 1, in 5 actions:")
  })
}

test "an endless chain of triggers wins only if it beats the foe" with scenarios {
  chain = "Endless combination:\n  1. play Quake\n  The triggers of Troll then fire forever.\n"
  with_tool(() => {
    harmless = run_command("", input: troll_and_quake(5, regrowth)).stdout
    expect harmless.contains(chain) and harmless.contains("Verdict: impossible.")
    deadly = run_command("", input: troll_and_quake(5, "{regrowth}, damage foe 1")).stdout
    expect deadly.contains(chain) and deadly.contains("Verdict: unique.")
  })
}

test "a chain that grows without repeating is stopped, and shown" with scenarios {
  with_tool(() => {
    ran = run_command("", input: troll_and_quake(5, "{regrowth}, {regrowth}"))
    expect ran.exit_code == 3 and ran.stdout.starts_with("Perhaps endless:\n  1. play Quake\n")
  })
}

// The memo learns the Quake with the foe at 5 life, where its triggers reach the limit.
test "a chain that's stopped at first can still win once the foe is weaker" with scenarios {
  troll = troll_and_quake(5, "{regrowth}, damage foe 1")
  weakened = "{troll}\nhand: Dart\nspell Dart: cost 0\nplay: damage foe 2"
  with_tool(() => {
    ran = run_command("--max-triggers 3", input: weakened)
    expect ran.stdout.starts_with("Win 1, in 2 actions:\n  1. play Dart ")
    expect ending("--max-triggers 3", weakened)
      == "3: Verdict: unknown. The search found one win, but didn't finish."
  })
}

test "a limit on the search for loops also leaves the verdict unknown" with scenarios {
  // The first attack wins. Only a foe that can't be beaten lets the Ogre grow.
  ogre = "mana: 0\nlife: 1\nboard: Ogre\nunit Ogre: cost 0, 1/1\nwhen attacks: boost self 1/0, ready self"
  with_tool(() => {
    expect ending("--max-states 30", ogre) == "0: Verdict: unique. There is exactly one win."
    expect ending("--max-states 29", ogre).starts_with("3: Verdict: unknown.")
  })
}

test "bad input is refused" with scenarios {
  with_tool(() => {
    expect run_command("x")
      == CommandResult { exit_code: 2, stderr: "winturn: \"x\": no such file or folder\n" }
    expect run_command("", input: "mana: 1\nhand: Ogre")
      == CommandResult { exit_code: 2, stderr: "winturn: line 2: no card is called Ogre\n" }
    expect run_command("", input: "mana: 1").stderr
      == "winturn: the puzzle needs a line such as 'life: 12'\n"
    scenarios.write_file("binary", [u8(0xff)])
    expect run_command("binary")
      == CommandResult { exit_code: 2, stderr: "winturn: the puzzle isn't UTF-8 text\n" }
    expect run_command("egg --max-states 0").exit_code == 2
    expect run_command("--help").stdout.contains("usage")
  })
}

// The one win is to attack and then play the Bomb. If the Bomb comes first, the Knight needs armor.
const bomb = """
  mana: 1
  life: 4
  board: Knight
  hand: Shield, Helmet, Bomb
  unit Knight: cost 0, 3/1
  spell Shield: cost 1
    play: boost allies 0/1
  spell Helmet: cost 1
    play: boost allies 0/1
  spell Bomb: cost 0
    play: damage foe 1, damage allies 1
  """

test "two padded forms of a win don't make a stopped search say that there are two" with scenarios {
  with_tool(() => {
    expect ending("", bomb) == "0: Verdict: unique. There is exactly one win."
    expect ending("--max-states 6", bomb)
      == "3: Verdict: unknown. The search found one win, but didn't finish."
    expect run_command("--max-states 6", input: bomb).stdout
      .starts_with("Win 1, in 2 actions:\n  1. attack the foe with Knight ")
  })
}

// The Dart wins by itself, on its third trigger. It takes two if the Imp or the Bat has left.
const witch = """
  mana: 0
  life: 1
  board: Imp, Bat, Witch
  hand: Dart
  spell Dart: cost 0
  unit Imp: cost 9, 0/1
    power 0: return self
    when spell played: mana 1
  unit Bat: cost 9, 0/1
    power 0: return self
    when spell played: mana 1
  unit Witch: cost 9, 0/1
    when spell played: damage foe 1
  """

test "two ways around the limit on triggers aren't called two wins" with scenarios {
  with_tool(() => {
    expect ending("--max-triggers 3", witch) == "0: Verdict: unique. There is exactly one win."
    expect ending("--max-triggers 2", witch)
      == "3: Verdict: unknown. The search didn't finish, and its 2 wins may be one win with padding."
  })
}

test "a harmless loop doesn't hide one that aims the same card at the foe" with scenarios {
  bolt = """
    mana: 0
    life: 3
    hand: Imp, Bolt
    unit Imp: cost 0, 0/1
      when dies: return self
    spell Bolt: cost 0
      play at any: damage target 1, return self
    """

  with_tool(() => {
    expect run_command("", input: bolt).stdout.contains("""
      Endless combination:
        1. play Bolt at the foe
        Step 1 can be repeated forever. The first round deals 1 damage to the foe.
      """)
  })
}

test "a spare copy is unused by every win, whichever copy each of them could use" with scenarios {
  twins = """
    mana: 0
    life: 2
    board: Imp, Imp
    hand: Pact
    unit Imp: cost 0, 0/1
      power 0: damage foe 2
    spell Pact: cost 0
      play at ally: damage target 1, damage foe 2
    """

  with_tool(() => {
    expect run_command("", input: twins).stdout.contains("Unused by every win above: Imp #2\n")
  })
}

// Each of its spells wins by itself, and the search finds them in this order.
fn four_ways(solutions: List<Text>) -> Text {
  spells = ["A", "B", "C", "D"].map(name => "spell {name}: cost 1\nplay: damage foe 1\n").join("")
  written = solutions.map(name => "solution:\nplay {name}\n").join("")
  "mana: 1\nlife: 1\nhand: A, B, C, D\n{spells}{written}"
}

// Returns the spells of the listed wins, a + if there are more, and the verdict's last sentence.
fn listing(max_wins: Int, solutions: List<Text>) -> Text {
  report = run_command("--max-wins {max_wins}", input: four_ways(solutions)).stdout
  spells = report.lines().filter_map(line => line.strip_prefix("  1. play ")?.first_bytes(1))
  more = if report.contains("There are more wins.") { "+" } else { "" }
  "{spells.join("")}{more}{report.trim().trim_suffix(".").cut_last('.').1 else ""}"
}

test "intended wins don't count toward the limit on wins" with scenarios {
  with_tool(() => {
    expect listing(1, []) == "A+ There are at least 2 wins"
    expect listing(1, ["A", "A"]) == "AB+ There are at least 3 wins"
    expect listing(1, ["B", "C"]) == "ABC+ There are at least 4 wins"
    expect listing(1, ["D"]) == "A+ There are at least 2 wins"
    expect listing(1, ["D", "B", "C"]) == "ABCD There are 4 wins"
    expect listing(2, ["A", "D"]) == "ABCD There are 4 wins"
  })
}

test "a stop leaves a puzzle with solutions unknown, unless something is really wrong"
    with scenarios {
  (attack, blast) = ("attack the foe with Knight", "play Bomb")
  right = "{bomb}\nsolution:\n{attack}\n{blast}"
  with_tool(() => {
    expect ending("", right) == "0: Verdict: as intended. There is exactly one win."
    expect ending("--max-states 6", right)
      == "3: Verdict: unknown. The search found one win, but didn't finish."
    expect ending("--max-states 1", "{right}\nsolution:\n{blast}\n{attack}")
      == "1: Verdict: not as intended. The search found no win, but didn't finish."
    expect ending("--max-states 6", "{bomb}\nsolution:\nplay Shield\n{blast}\n{attack}")
      == "1: Verdict: not as intended. The search found one win, but didn't finish."
    expect ending("--max-triggers 2", "{witch}\nsolution:\nplay Dart")
      == "3: Verdict: unknown. The search didn't finish, and its 2 wins may be one win with padding."
  })
}

test "the solutions come after the endless combinations" with scenarios {
  with_tool(() => {
    expect ending("", "{troll_and_quake(5, regrowth)}\nsolution:\nplay Quake", 6) == """
      1:   The triggers of Troll then fire forever.

      Solution 1 fails at step 1: it sets off endless triggers.

      Tables searched: 2. Actions made: 2. Reorderings skipped: 0.
      Verdict: not as intended. There is no win.
      """

    expect run_command("--help").stdout.contains("solution:")
  })
}

test "a win that skips some of a solution's steps is a shortcut" with scenarios {
  puzzle = """
    mana: 4
    life: 8
    hand: Blood Pact, Second Wind
    board: Berserker

    unit Berserker: cost 3, 3/5
      when hurt: boost self +2/+0
    spell Blood Pact: cost 1
      play at ally: damage target 1, boost target +3/+0
    spell Second Wind: cost 2
      play at ally: ready target

    solution:
      attack the foe with Berserker
      play Second Wind at Berserker
      play Blood Pact at Berserker
      attack the foe with Berserker
    """

  report = """
    Win 1, in 2 actions:
      1. play Blood Pact at Berserker    mana 3, life 8
      2. attack the foe with Berserker   mana 3, life 0
      Unused: Second Wind
      Shortcut of solution 1. Steps left out: 2, 4

    Solution 1 wins against up to 11 life.

    Tables searched: 12. Actions made: 16. Reorderings skipped: 0.
    Verdict: not as intended. There is exactly one win.
    """

  expect_report(puzzle, 1, report)
}

test "a pasted solution is matched in any order, and another win is unintended" with scenarios {
  puzzle = """
    {egg.utf8_lossy()}
    solution:
      1. play Blood Pact at Egg         mana 3, life 7
      2. play Fire Bolt at enemy Wall   mana 0, life 7
      3. attack enemy Wall with Egg     mana 0, life 7
      4. attack the foe with Drake      mana 0, life 3
      5. attack the foe with Knight     mana 0, life 0
    """

  report = """
    Win 1, in 5 actions:
      1. play Blood Pact at Egg          mana 3, life 7
      2. play Fire Bolt at the foe       mana 0, life 4
      3. attack enemy Wall with Knight   mana 0, life 4
      4. attack enemy Wall with Egg      mana 0, life 4
      5. attack the foe with Drake       mana 0, life 0
      Unused: Rally
      Unintended, nearest to solution 1. New steps: 2, 3. Steps left out: 2, 5

    Win 2, in 5 actions:
      1. play Blood Pact at Egg         mana 3, life 7
      2. play Fire Bolt at enemy Wall   mana 0, life 7
      3. attack enemy Wall with Egg     mana 0, life 7
      4. attack the foe with Knight     mana 0, life 4
      5. attack the foe with Drake      mana 0, life 0
      Unused: Rally
      Intended: solution 1

    Unused by every win above: Rally

    Solution 1 wins against up to 7 life.

    Tables searched: 73. Actions made: 109. Reorderings skipped: 18.
    Verdict: not as intended. There are 2 wins.
    """

  expect_report(puzzle, 1, report)
}

test "a puzzle whose wins are all solutions is as intended, whatever the limit on wins"
    with scenarios {
  puzzle = """
    solution:
      1. play Blood Pact at Egg         mana 3, life 7
      2. play Fire Bolt at enemy Wall   mana 0, life 7
      3. attack enemy Wall with Egg     mana 0, life 7
      4. attack the foe with Drake      mana 0, life 3
      5. attack the foe with Knight     mana 0, life 0
    solution:
      attack enemy Wall with Knight
      play Blood Pact at Egg
      attack enemy Wall with Egg
      attack the foe with Drake
      play Fire Bolt at the foe

    {egg.utf8_lossy()}
    """

  report = """
    Win 1, in 5 actions:
      1. play Blood Pact at Egg          mana 3, life 7
      2. play Fire Bolt at the foe       mana 0, life 4
      3. attack enemy Wall with Knight   mana 0, life 4
      4. attack enemy Wall with Egg      mana 0, life 4
      5. attack the foe with Drake       mana 0, life 0
      Unused: Rally
      Intended: solution 2

    Win 2, in 5 actions:
      1. play Blood Pact at Egg         mana 3, life 7
      2. play Fire Bolt at enemy Wall   mana 0, life 7
      3. attack enemy Wall with Egg     mana 0, life 7
      4. attack the foe with Knight     mana 0, life 4
      5. attack the foe with Drake      mana 0, life 0
      Unused: Rally
      Intended: solution 1

    Unused by every win above: Rally

    Solution 1 wins against up to 7 life.
    Solution 2 wins against up to 7 life.

    Tables searched: 73. Actions made: 109. Reorderings skipped: 18.
    Verdict: as intended. There are 2 wins.
    """

  expect_report(puzzle, 0, report, options: "--max-wins 1")
}

test "a solution that fails says why, and a win can still have its actions" with scenarios {
  puzzle = """
    mana: 3
    life: 7
    hand: Fire Bolt, Ritual
    board: Knight

    unit Knight: cost 3, 3/4
    spell Fire Bolt: cost 4
      play at any: damage target 4
    spell Ritual: cost 0
      play at ally: damage target 2, mana 2

    solution:
      attack the foe with Knight
      play Fire Bolt at the foe
      play Ritual at Knight
    solution:
      play Ritual at Knight
      play Fire Bolt at the foe
    """

  report = """
    Win 1, in 3 actions:
      1. play Ritual at Knight        mana 5, life 7
      2. play Fire Bolt at the foe    mana 1, life 3
      3. attack the foe with Knight   mana 1, life 0
      Unused: none
      Intended: solution 1

    Solution 1 fails at step 2: it costs 4 mana, and you have 3.
    Solution 2 fails: the foe is left with 3 life.

    Tables searched: 7. Actions made: 9. Reorderings skipped: 0.
    Verdict: not as intended. There is exactly one win.
    """

  expect_report(puzzle, 1, report)
}

test "a solution can have comments, and use the copies in either order" with scenarios {
  puzzle = """
    mana: 2
    life: 6
    hand: Rally
    board: Imp, Imp

    solution:  # Rally first: both Imps gain
      play Rally
      # Either Imp can go first.
      attack the foe with Imp #2
      attack the foe with Imp #1  # the last blow

    unit Imp: cost 1, 2/1
    spell Rally: cost 2
      play: boost allies +2/+0
    """

  report = """
    Win 1, in 3 actions:
      1. play Rally                   mana 0, life 6
      2. attack the foe with Imp #1   mana 0, life 2
      3. attack the foe with Imp #2   mana 0, life 0
      Unused: none
      Intended: solution 1

    Solution 1 wins against up to 8 life.

    Tables searched: 10. Actions made: 14. Reorderings skipped: 0.
    Verdict: as intended. There is exactly one win.
    """

  expect_report(puzzle, 0, report)
}

test "the list ends just before the first unintended win past the limit" with scenarios {
  puzzle = """
    mana: 4
    life: 6
    hand: Meteor, Fire Bolt, Spark, Spark
    board: Knight

    unit Knight: cost 3, 4/4
    spell Meteor: cost 4
      play: damage foe 6
    spell Fire Bolt: cost 3
      play at any: damage target 3
    spell Spark: cost 1
      play at any: damage target 1

    solution:
      play Meteor
    """

  report = """
    Win 1, in 1 action:
      1. play Meteor   mana 0, life 0
      Unused: Knight, Fire Bolt, Spark #1, Spark #2
      Intended: solution 1

    Win 2, in 2 actions:
      1. play Fire Bolt at the foe    mana 1, life 3
      2. attack the foe with Knight   mana 1, life 0
      Unused: Meteor, Spark #1, Spark #2
      Unintended, nearest to solution 1. New steps: 1, 2. Steps left out: 1

    There are more wins. To list them, raise --max-wins.

    Unused by every win above: Spark #1, Spark #2

    Solution 1 wins against up to 6 life.

    Tables searched: 20. Actions made: 40. Reorderings skipped: 3.
    Verdict: not as intended. There are at least 3 wins.
    """

  expect_report(puzzle, 1, report, options: "--max-wins 1")
}

test "a solution that's stopped hasn't failed, and a win can be its padded form" with scenarios {
  puzzle = """
    mana: 1
    life: 2
    hand: Dart
    board: Imp, Witch

    unit Imp: cost 2, 0/1
      power 0: return self
      when spell played: boost self +0/+1
    unit Witch: cost 2, 0/1
      when spell played: damage foe 1
    spell Dart: cost 1
      play: damage foe 1

    solution:
      play Dart
    """

  report = """
    Win 1, in 2 actions:
      1. use the power of Imp   mana 1, life 2
      2. play Dart              mana 0, life 0
      Unused: none
      Padded form of solution 1

    Perhaps endless:
      1. play Dart
      The triggers were still firing at the limit.

    Solution 1 is stopped at step 1 by --max-triggers.

    Tables searched: 5. Actions made: 6. Reorderings skipped: 0.
    A chain of triggers was stopped by --max-triggers 1.
    Verdict: unknown. The search found one win, but didn't finish.
    """

  expect_report(puzzle, 3, report, options: "--max-triggers 1")
}

test "a step has to say which copy of a unit it means" with scenarios {
  puzzle = """
    mana: 0
    life: 4
    board: Imp, Imp
    unit Imp: cost 1, 2/1
    solution:
      attack the foe with Imp #1
      attack the foe with Imp
    """

  expect_refusal(puzzle, "line 7: say which copy of Imp it is, as in 'Imp #1'")
}

test "damage equal to the mana is dealt after the spell is paid for" with scenarios {
  puzzle = """
    mana: 6
    life: 3
    hand: Fireball
    spell Fireball: cost 2
      play at any: damage target mana
    solution:
      play Fireball at the foe
    """

  report = """
    Win 1, in 1 action:
      1. play Fireball at the foe   mana 4, life 0
      Unused: none
      Intended: solution 1

    Solution 1 wins against up to 4 life.

    Tables searched: 1. Actions made: 1. Reorderings skipped: 0.
    Verdict: as intended. There is exactly one win.
    """

  expect_report(puzzle, 0, report)
}

test "a power's cost is paid first too, so a solution can fall short" with scenarios {
  puzzle = """
    mana: 5
    life: 5
    board: Mage
    unit Mage: cost 2, 0/2
      power 1: damage foe mana
    solution:
      use the power of Mage
    """

  report = """
    Solution 1 fails: the foe is left with 1 life.

    Tables searched: 2. Actions made: 1. Reorderings skipped: 0.
    Verdict: not as intended. There is no win.
    """

  expect_report(puzzle, 1, report)
}

test "each effect takes the mana as it is by then, up to 30" with scenarios {
  puzzle = """
    mana: 29
    life: 50
    hand: Surge
    spell Surge: cost 1
      play: damage foe mana, mana 3, damage foe mana
    solution:
      play Surge
    """

  report = """
    Win 1, in 1 action:
      1. play Surge   mana 30, life 0
      Unused: none
      Intended: solution 1

    Solution 1 wins against up to 58 life.

    Tables searched: 1. Actions made: 1. Reorderings skipped: 0.
    Verdict: as intended. There is exactly one win.
    """

  expect_report(puzzle, 0, report)
}

test "a trigger's damage counts the mana that an earlier trigger gave" with scenarios {
  puzzle = """
    mana: 3
    life: 6
    hand: Spark
    board: Well, Totem
    unit Well: cost 1, 0/1
      when spell played: mana 2
    unit Totem: cost 1, 0/1
      when spell played: damage foe mana
    spell Spark: cost 1
      play: damage foe mana
    solution:
      play Spark
    """

  report = """
    Win 1, in 1 action:
      1. play Spark   mana 4, life 0
      Unused: none
      Intended: solution 1

    Solution 1 wins against up to 6 life.

    Tables searched: 1. Actions made: 1. Reorderings skipped: 0.
    Verdict: as intended. There is exactly one win.
    """

  expect_report(puzzle, 0, report)
}

test "damage with no mana sets off no trigger" with scenarios {
  puzzle = """
    mana: 1
    life: 3
    hand: Quake
    board: Bell
    unit Bell: cost 1, 0/3
      when hurt: damage foe 3
    spell Quake: cost 1
      play: damage all mana
    """

  report = """
    Tables searched: 2. Actions made: 1. Reorderings skipped: 0.
    Verdict: impossible. There is no win.
    """

  expect_report(puzzle, 1, report)
}

test "an enemy's damage is equal to the player's mana" with scenarios {
  puzzle = """
    mana: 3
    life: 4
    board: Knight, Egg
    enemy board: Bomb
    unit Knight: cost 3, 2/5
    unit Egg: cost 1, 0/3
      when dies: damage foe 4
    unit Bomb: cost 2, 0/2, guard
      when dies: damage enemies mana
    """

  report = """
    Win 1, in 1 action:
      1. attack enemy Bomb with Knight   mana 3, life 0
      Unused: none

    Tables searched: 1. Actions made: 1. Reorderings skipped: 0.
    Verdict: unique. There is exactly one win.
    """

  expect_report(puzzle, 0, report)
}

test "a win can gain mana first, to deal more" with scenarios {
  puzzle = """
    mana: 1
    life: 2
    hand: Ritual, Fireball
    spell Ritual: cost 0
      play: mana 3
    spell Fireball: cost 2
      play at any: damage target mana
    """

  report = """
    Win 1, in 2 actions:
      1. play Ritual                mana 4, life 2
      2. play Fireball at the foe   mana 2, life 0
      Unused: none

    Tables searched: 2. Actions made: 2. Reorderings skipped: 0.
    Verdict: unique. There is exactly one win.
    """

  expect_report(puzzle, 0, report)
}

test "only damage can be equal to the mana" with scenarios {
  puzzle = """
    mana: 2
    life: 4
    hand: Mirror, Prism
    spell Mirror: cost 0
      play: damage foe mana
    spell Prism: cost 0
      play: mana mana
    """

  expect_refusal(puzzle, "line 7: expected a number from 0 to 30, not 'mana'")
}

test "an enemy that's been removed isn't summoned back" with scenarios {
  puzzle = """
    mana: 0
    life: 3
    hand: Banish
    board: Knight
    enemy board: Wall, Mason
    unit Knight: cost 3, 3/4
    unit Wall: cost 3, 0/9, guard
    unit Mason: cost 2, 0/9
      when spell played: summon Wall
    spell Banish: cost 0
      play at enemy: return target
    """

  report = """
    Win 1, in 2 actions:
      1. play Banish at enemy Wall    mana 0, life 3
      2. attack the foe with Knight   mana 0, life 0
      Unused: none

    Tables searched: 14. Actions made: 16. Reorderings skipped: 0.
    Verdict: unique. There is exactly one win.
    """

  expect_report(puzzle, 0, report, options: "--no-skip")
}

test "a removed enemy's copy in reserve is summoned in its place" with scenarios {
  puzzle = """
    mana: 0
    life: 3
    hand: Banish
    board: Knight
    enemy board: Wall, Mason
    enemy reserve: Wall
    unit Knight: cost 3, 3/4
    unit Wall: cost 3, 0/9, guard
    unit Mason: cost 2, 0/9
      when spell played: summon Wall
    spell Banish: cost 0
      play at enemy: return target
    solution:
      play Banish at enemy Wall #1
      attack the foe with Knight
    """

  report = """
    Solution 1 fails at step 2: enemy Wall #2 is a guard, so the attack has to go to a guard.

    Tables searched: 16. Actions made: 16. Reorderings skipped: 0.
    Verdict: not as intended. There is no win.
    """

  expect_report(puzzle, 1, report, options: "--no-skip")
}

test "a death's triggers fire in the order that their cards are described" with scenarios {
  puzzle = """
    mana: 0
    life: 3
    hand: Stab
    board: Priest, Bomb
    unit Priest: cost 1, 0/5
      when ally dies: mana 3
    unit Bomb: cost 1, 0/1
      when dies: damage foe mana
    spell Stab: cost 0
      play at ally: damage target 1
    """

  report = """
    Win 1, in 1 action:
      1. play Stab at Bomb   mana 3, life 0
      Unused: none

    Tables searched: 2. Actions made: 2. Reorderings skipped: 0.
    Verdict: unique. There is exactly one win.
    """

  expect_report(puzzle, 0, report)
}

test "each of one effect's deaths is its own event" with scenarios {
  puzzle = """
    mana: 0
    life: 9
    hand: Quake
    board: Priest, Bomb, Bomb
    unit Priest: cost 1, 0/5
      when ally dies: mana 3
    unit Bomb: cost 1, 0/1
      when dies: damage foe mana
    spell Quake: cost 0
      play: damage all 1
    solution:
      play Quake
    """

  report = """
    Win 1, in 1 action:
      1. play Quake   mana 6, life 0
      Unused: none
      Intended: solution 1

    Solution 1 wins against up to 9 life.

    Tables searched: 1. Actions made: 1. Reorderings skipped: 0.
    Verdict: as intended. There is exactly one win.
    """

  expect_report(puzzle, 0, report)
}

test "a win that needs a death's triggers out of order isn't one" with scenarios {
  input = """
    mana: 0
    life: 3
    hand: Stab
    board: Priest, Bomb
    unit Priest: cost 1, 0/5
      when ally dies: damage foe mana
    unit Bomb: cost 1, 0/1
      when dies: mana 3
    spell Stab: cost 0
      play at ally: damage target 1
    """

  with_tool(() => {
    expect ending("", input) == "1: Verdict: impossible. There is no win."
  })
}

const numbered_copy = "copies aren't numbered here, and a comment needs a space after its '#'"

test "a list of cards with numbered copies is refused" with scenarios {
  puzzle = """
    mana: 0
    life: 4
    board: Imp #1, Imp #2
    unit Imp: cost 1, 2/1
    """

  expect_refusal(puzzle, "line 3: {numbered_copy}")
}

test "a list of effects with a numbered copy is refused, though other comments are still read"
    with scenarios {
  puzzle = """
    #1 in the set
    mana: 0
    life: 3
    hand: Call # 1 copy, and Imp #2 stays out
    reserve: Imp, Imp
    unit Imp: cost 1, 1/1
    spell Call: cost 0
      play: summon Imp #2, damage foe 3
    """

  expect_refusal(puzzle, "line 8: {numbered_copy}")
}

test "a win can go around a loop that deals damage and gains mana" with scenarios {
  puzzle = """
    mana: 2
    life: 3
    hand: Well, Echo
    unit Well: cost 1, 0/1
      when spell played: mana 2
    spell Echo: cost 1
      play: damage foe 1, return self
    """

  report = """
    Win 1, in 4 actions:
      1. play Well   mana 1, life 3
      2. play Echo   mana 2, life 2
      3. play Echo   mana 3, life 1
      4. play Echo   mana 2, life 0
      Unused: none

    Endless combination:
      1. play Well
      2. play Echo
      Step 2 can be repeated forever. The first round deals 1 damage to the foe and gains 1 mana.

    Tables searched: 41. Actions made: 41. Reorderings skipped: 0.
    Verdict: unique. There is exactly one win.
    """

  expect_report(puzzle, 0, report, options: "--no-skip")
}

test "an endless chain names an enemy's unit as the enemy's" with scenarios {
  puzzle = troll_and_quake(5, "boost self +0/+1, damage self 1", "enemy board: Troll")
  report = """
    Endless combination:
      1. play Quake
      The triggers of enemy Troll then fire forever.

    Tables searched: 2. Actions made: 2. Reorderings skipped: 0.
    Verdict: impossible. There is no win.
    """

  expect_report(puzzle, 1, report)
}

test "a stopped search still lists the win that it found" with scenarios {
  puzzle = """
    mana: 1
    life: 2
    board: Archer, Archer
    unit Archer: cost 2, 0/1
      power 1 at any: damage target 2
    """

  report = """
    Win 1, in 1 action:
      1. use the power of Archer #1 at the foe   mana 0, life 0
      Unused: Archer #2

    Tables searched: 2. Actions made: 6. Reorderings skipped: 0.
    The search was stopped by --max-states 2.
    Verdict: unknown. The search found one win, but didn't finish.
    """

  expect_report(puzzle, 3, report, options: "--max-states 2")
}

test "wins that may be one with padding are still listed, with the chain that was stopped"
    with scenarios {
  puzzle = """
    mana: 0
    life: 1
    board: Imp, Bat, Witch
    hand: Dart
    unit Imp: cost 9, 0/1
      power 0: return self
      when spell played: mana 1
    unit Bat: cost 9, 0/1
      power 0: return self
      when spell played: mana 1
    unit Witch: cost 9, 0/1
      when spell played: damage foe 1
    spell Dart: cost 0
    """

  report = """
    Win 1, in 2 actions:
      1. use the power of Imp   mana 0, life 1
      2. play Dart              mana 1, life 0
      Unused: Bat

    Win 2, in 2 actions:
      1. use the power of Bat   mana 0, life 1
      2. play Dart              mana 1, life 0
      Unused: Imp

    Unused by every win above: none

    Perhaps endless:
      1. play Dart
      The triggers were still firing at the limit.

    Tables searched: 12. Actions made: 18. Reorderings skipped: 0.
    A chain of triggers was stopped by --max-triggers 2.
    Verdict: unknown. The search didn't finish, and its 2 wins may be one win with padding.
    """

  expect_report(puzzle, 3, report, options: "--no-skip --max-triggers 2")
}

test "a gone enemy adds no tables if no line has a summon miss it" with scenarios {
  puzzle = """
    mana: 0
    life: 9
    hand: Banish, Quake
    enemy board: Wall, Wall, Mason
    unit Wall: cost 0, 0/1
    unit Mason: cost 0, 0/9
      when dies: summon Wall
    spell Banish: cost 0
      play at enemy: return target
    spell Quake: cost 0
      play: damage all 1
    """

  report = """
    Tables searched: 14. Actions made: 16. Reorderings skipped: 0.
    Verdict: impossible. There is no win.
    """

  expect_report(puzzle, 1, report, options: "--no-skip")
}

test "a summon takes a dead copy before a later one in reserve, so a solution can name the wrong one"
    with scenarios {
  puzzle = """
    mana: 0
    life: 4
    hand: Pact
    board: Drake
    reserve: Drake
    unit Drake: cost 5, 2/1, swift
    spell Pact: cost 0
      play at ally: damage target 1, summon Drake
    solution:
      attack the foe with Drake #1
      play Pact at Drake #1
      attack the foe with Drake #2
    """

  report = """
    Win 1, in 3 actions:
      1. attack the foe with Drake #1   mana 0, life 2
      2. play Pact at Drake #1          mana 0, life 2
      3. attack the foe with Drake #1   mana 0, life 0
      Unused: none
      Intended: solution 1

    Solution 1 fails at step 3: Drake #2 isn't on the board.

    Tables searched: 5. Actions made: 5. Reorderings skipped: 0.
    Verdict: not as intended. There is exactly one win.
    """

  expect_report(puzzle, 1, report, options: "--no-skip")
}

test "an attack's defender is hurt before the attacker, however they're described" with scenarios {
  puzzle = """
    mana: 0
    life: 3
    board: Raider
    enemy board: Wall
    unit Raider: cost 2, 1/5
      when hurt: damage foe mana
    unit Wall: cost 2, 1/5, guard
      when hurt: mana 3
    """

  report = """
    Win 1, in 1 action:
      1. attack enemy Wall with Raider   mana 3, life 0
      Unused: none

    Tables searched: 1. Actions made: 1. Reorderings skipped: 0.
    Verdict: unique. There is exactly one win.
    """

  expect_report(puzzle, 0, report)
}

test "a summon needs a copy of its unit somewhere in the puzzle" with scenarios {
  puzzle = """
    mana: 0
    life: 2
    board: Knight
    unit Knight: cost 3, 3/4
      when dies: summon Imp
    unit Imp: cost 1, 1/1
    """

  expect_refusal(puzzle, "Knight summons Imp, so put one in its side's reserve")
}
