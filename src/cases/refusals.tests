// The input that the tool refuses, and the reasons that it gives.
import server/scenarios { CommandResult, run_command }
import ../main { expect_refusal, with_tool }

with scenarios

test "bad input is refused" {
  with_tool(() => {
    expect run_command("x")
      == CommandResult { exit_code: 2, stderr: "winturn: \"x\": no such file or folder\n" }
    expect run_command("", input: "mana: 1\nhand: Ogre")
      == CommandResult { exit_code: 2, stderr: "winturn: line 2: no card is called Ogre\n" }
    expect run_command("", input: "mana: 1").stderr
      == "winturn: the puzzle needs a line such as 'life: 12'\n"
    scenarios.write_file("binary", [u8(0xff)])
    expect run_command("binary")
      == CommandResult { exit_code: 2, stderr: "winturn: the puzzle isn't UTF-8 text\n" }
    expect run_command("egg --max-states 0").exit_code == 2
    expect run_command("--help").stdout.contains("usage")
  })
}

test "a step has to say which copy of a unit it means" {
  puzzle = """
    mana: 0
    life: 4
    board: Imp, Imp
    unit Imp: cost 1, 2/1
    solution:
      attack the foe with Imp #1
      attack the foe with Imp
    """

  expect_refusal(puzzle, "line 7: say which copy of Imp it is, as in 'Imp #1'")
}

test "only damage can be equal to the mana" {
  puzzle = """
    mana: 2
    life: 4
    hand: Mirror, Prism
    spell Mirror: cost 0
      play: damage foe mana
    spell Prism: cost 0
      play: mana mana
    """

  expect_refusal(puzzle, "line 7: expected a number from 0 to 30, not 'mana'")
}

test "a summon needs a copy of its unit somewhere in the puzzle" {
  puzzle = """
    mana: 0
    life: 2
    board: Knight
    unit Knight: cost 3, 3/4
      when dies: summon Imp
    unit Imp: cost 1, 1/1
    """

  expect_refusal(puzzle, "Knight summons Imp, so put one in its side's reserve")
}

const numbered_copy = "copies aren't numbered here, and a comment needs a space after its '#'"

test "a list of cards with numbered copies is refused" {
  puzzle = """
    mana: 0
    life: 4
    board: Imp #1, Imp #2
    unit Imp: cost 1, 2/1
    """

  expect_refusal(puzzle, "line 3: {numbered_copy}")
}

test "a list of effects with a numbered copy is refused, though other comments are still read" {
  puzzle = """
    #1 in the set
    mana: 0
    life: 3
    hand: Call # 1 copy, and Imp #2 stays out
    reserve: Imp, Imp
    unit Imp: cost 1, 1/1
    spell Call: cost 0
      play: summon Imp #2, damage foe 3
    """

  expect_refusal(puzzle, "line 8: {numbered_copy}")
}
