import ./parse { parse }
import ./referee { Referee }
import ./report { describe }
import ./samples { allowed_actions, max_triggers, sample_text }

// The lines after these are numbered from 12.
const cards = """
  mana: 9
  life: 9
  board: Knight, Imp, Imp
  hand: Fire Bolt, Spark, Spark
  enemy board: Wall, Imp, Imp
  unit Knight: cost 1, 1/1
  unit Imp: cost 1, 1/1
  unit Wall: cost 1, 1/1
  unit Ogre: cost 1, 1/1
  spell Spark: cost 1
  spell Fire Bolt: cost 1
  """

// Returns the solutions in the report's words, or else the mistake.
fn read_back(lines: Str) -> Text {
  start = parse("{cards}\n{lines}") catch e { return "{e.line else 0}: {e.message}" }
  start.solutions.map(steps => steps.map(step => describe(start, step)).join(", ")).join("; ")
}

fn step(line: Str) -> Text { read_back("solution:\n{line}") }

test "a solution goes on to the next line with a colon outside a comment" {
  expect read_back("") == ""
  expect read_back(
    "solution: # a: b\nplay Spark # c: d\n\n# e: f\n#2\nplay Spark\nsolution:\nplay Knight"
  ) == "play Spark, play Spark; play Knight"
  expect read_back("solution:\nplay Ogre\nhand: Ogre") == "play Ogre"
  expect read_back("solution:\nplay Ogre\nhand: Ogre\nplay Spark")
    == "15: expected a colon, as in 'mana: 5'"
}

test "an empty solution is refused" {
  empty = "12: a solution needs steps below it, one to a line"
  expect read_back(each("solution:", "solution:\n# none\nsolution:\nplay Spark")) == empty
  expect read_back(each("solution: play Spark", "solution: play Spark\nplay Spark")) == empty
}

test "a step's number, and its mana and life, are ignored" {
  expect step("  12. play  Fire Bolt at the foe    mana 2, life 17") == "play Fire Bolt at the foe"
  expect step("3.use the power of Knight at enemy Wall") == "use the power of Knight at enemy Wall"
  expect step("attack enemy Imp #2 with Imp #1 mana 0, life 0") == "attack enemy Imp #2 with Imp #1"
}

test "only a number after a name is a copy's number" {
  comment = each("#1", "# 1", "#1 of 2", "#1st", "#", "#last: #1", "  mana 1, life 2 #1 again")
  expect step("play Imp #2 {comment}") == "play Imp #2"
  expect step("play Spark at the foe {comment}") == "play Spark at the foe"
  expect step(each("play Knight # 2", "play Knight #2nd", "play Knight #1")) == "play Knight"
  expect step("play Imp#2#1") == "play Imp #2"
  expect step("play Spark #2 at Imp #1") == "play Spark at Imp #1"
}

test "a step that can't be read, or that names no card or copy, is refused" {
  unreadable = each("cast Spark", "play", "3.", "attack the foe", "attack with Knight")
  expect step(unreadable).starts_with("13: expected a step such as 'play A at B', ")
  expect step("play Dragon at the foe") == "13: the puzzle has no Dragon"
  expect step("play Spark at Ogre") == "13: the puzzle has no Ogre"
  expect step("play Spark at enemy Knight") == "13: the puzzle has no enemy Knight"
  expect step("play Spark mana 2") == "13: the puzzle has no Spark mana 2"
  expect step("attack Wall with Knight")
    == "13: you have no Wall, and the enemy's is written 'enemy Wall'"

  name = each("Knight #2", "Spark #3", "Knight #0", "Knight #99999999999999999999")
  expect step("play {name}") == "13: the puzzle has no {name}"
  expect step("play Imp #3") == "13: the puzzle has no Imp #3"
  expect step("attack the foe with Imp") == "13: say which copy of Imp it is, as in 'Imp #1'"
  expect step("play Spark at enemy Imp # 1")
    == "13: say which copy of enemy Imp it is, as in 'enemy Imp #1'"
}

test "a step is ambiguous if two of its readings could be played" {
  twin = "hand: Spark at Knight\nspell Spark at Knight: cost 0\nsolution:\nplay Spark at Knight"
  expect read_back(twin) == "play Spark at Knight"
  expect read_back("play at any: damage target 1\n{twin.replace("Spark", "Fire Bolt")}")
    == "16: 'play Fire Bolt at Knight' is ambiguous, so rename a card"

  spy = "play at any: damage target 1\nboard: enemy Wall\nunit enemy Wall: cost 0, 1/1\nsolution:"
  expect read_back("{spy}\nattack enemy Wall with enemy Wall")
    == "attack enemy Wall with enemy Wall"
  expect read_back("{spy}\nplay Fire Bolt at enemy Wall")
    .starts_with("16: 'play Fire Bolt at enemy")
}

test "every legal action reads back from the report's words, however its cards are named" (
  seed: u32,
) {
  text = sample_text(seed, 8)
    .replace("Ant", "Man at Arms")
    .replace("Bat", "enemy with mana 2")
    .replace("Cat", "Bane of the foe")
    .replace("Dog", "7")
    .replace("Xi", "1. play")
    .replace("Yo", "at")

  start = parse(text)
  for action in allowed_actions(start, Referee.new(start, max_triggers)) {
    words = describe(start, action)
    expect read_step(start, words) == action
    expect read_step(start, " 1. {words}   mana 3, life 7 #2 in line") == action
  }
}

test "any line is read or refused" (line: Text) { _ = step("play Imp #1{line}") + step(line) }
