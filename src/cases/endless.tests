// The loops and chains that the tool reports.
import server/scenarios { run_command }
import ../main { expect_report, with_tool }
import ../samples { regrowth, troll_and_quake }

with scenarios

test "loops are listed with their setup and what they gain" {
  expected = """
    Endless combination:
      1. play Tollkeeper
      2. play Raider
      3. attack the foe with Raider
      4. play Ferry at Raider
      5. play Raider
      Steps 3 to 5 can be repeated forever. The first round deals 2 damage to the foe.
    """

  well = "mana: 0\nlife: 1\nboard: Well\nunit Well: cost 0, 0/1\npower 0: mana 1, boost self 0/1, ready self"
  with_tool(() => {
    expect run_command("ferry").stdout.contains(expected)
    expect run_command("", input: well).stdout
      .contains("Step 1 can be repeated forever. The first round gains 1 mana and makes Well 0/2.")
  })
}

test "a win can go around a loop that deals damage and gains mana" {
  puzzle = """
    mana: 2
    life: 3
    hand: Well, Echo
    unit Well: cost 1, 0/1
      when spell played: mana 2
    spell Echo: cost 1
      play: damage foe 1, return self
    """

  report = """
    Win 1, in 4 actions:
      1. play Well   mana 1, life 3
      2. play Echo   mana 2, life 2
      3. play Echo   mana 3, life 1
      4. play Echo   mana 2, life 0
      Unused: none

    Endless combination:
      1. play Well
      2. play Echo
      Step 2 can be repeated forever. The first round deals 1 damage to the foe and gains 1 mana.

    Tables searched: 41. Actions made: 41. Reorderings skipped: 0.
    Verdict: unique. There is exactly one win.
    """

  expect_report(puzzle, 0, report, options: "--no-skip")
}

test "a loop whose damage is equal to the mana is described by its first round" {
  echo = "life: 9\nhand: Echo\nspell Echo: cost 0\nplay: damage foe mana, return self"
  with_tool(() => {
    expect run_command("", input: "mana: 2\n{echo}").stdout
      .contains("Step 1 can be repeated forever. The first round deals 2 damage to the foe.")

    // It starts out harmless, and still wins.
    growing = run_command("", input: "mana: 0\n{echo}, mana 1").stdout
    expect growing.contains("Step 1 can be repeated forever. The first round gains 1 mana.")
    expect growing.starts_with("Win 1, in 5 actions:")
  })
}

test "a harmless loop doesn't hide one that aims the same card at the foe" {
  bolt = """
    mana: 0
    life: 3
    hand: Imp, Bolt
    unit Imp: cost 0, 0/1
      when dies: return self
    spell Bolt: cost 0
      play at any: damage target 1, return self
    """

  with_tool(() => {
    expect run_command("", input: bolt).stdout.contains("""
      Endless combination:
        1. play Bolt at the foe
        Step 1 can be repeated forever. The first round deals 1 damage to the foe.
      """)
  })
}

test "an endless chain of triggers wins only if it beats the foe" {
  chain = "Endless combination:\n  1. play Quake\n  The triggers of Troll then fire forever.\n"
  with_tool(() => {
    harmless = run_command("", input: troll_and_quake(5, regrowth)).stdout
    expect harmless.contains(chain) and harmless.contains("Verdict: impossible.")
    deadly = run_command("", input: troll_and_quake(5, "{regrowth}, damage foe 1")).stdout
    expect deadly.contains(chain) and deadly.contains("Verdict: unique.")
  })
}

test "an endless chain names an enemy's unit as the enemy's" {
  puzzle = troll_and_quake(5, "boost self +0/+1, damage self 1", "enemy board: Troll")
  report = """
    Endless combination:
      1. play Quake
      The triggers of enemy Troll then fire forever.

    Tables searched: 2. Actions made: 2. Reorderings skipped: 0.
    Verdict: impossible. There is no win.
    """

  expect_report(puzzle, 1, report)
}

test "a chain that grows without repeating is stopped, and shown" {
  with_tool(() => {
    ran = run_command("", input: troll_and_quake(5, "{regrowth}, {regrowth}"))
    expect ran.exit_code == 3 and ran.stdout.starts_with("Perhaps endless:\n  1. play Quake\n")
  })
}
