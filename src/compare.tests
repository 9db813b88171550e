import ./parse { parse }
import ./report { label }

const letters = """
  mana: 0
  life: 1
  hand: A, B, C, D
  board: Imp, Imp
  enemy board: Imp
  unit Imp: cost 0, 1/1
  spell A: cost 0
  spell B: cost 0
  spell C: cost 0
  spell D: cost 0
  """

fn written(line: Str) -> Text {
  "solution:\n" + line.trim_suffix("!").char_list().map(letter => "play {letter}\n").join("")
}

// Each letter plays that spell, and a solution that ends with ! has failed.
fn label_of(win: Str, solutions: List<Text>) -> Text {
  start = parse("{letters}\n{solutions.map(line => written(line)).join("")}")
  replays = solutions.map(line => if line.ends_with("!") { Replay.short(1) } else { :stopped(1) })
  label(compare(start, replays, parse("{letters}\n{written(win)}").solutions[0]))
}

test "a win gets the first label that fits any solution" {
  expect label_of("AB", ["C", "ABC", "A", "BA!", "AB"]) == "Intended: solution 4"
  expect label_of("AB", ["C", "ABC", "A"]) == "Padded form of solution 3"
  expect label_of("AB", ["A!", "ABCD!"]) == "Shortcut of solution 2. Steps left out: 3, 4"
  expect label_of("AB", ["C", "A!"])
    == "Unintended, nearest to solution 2. New steps: 2. Steps left out: none"
}

test "the nearest solution has the fewest new steps, then the fewest left out, then comes first" {
  expect label_of("ABC", ["A", "AB", "BC"]) == "Padded form of solution 2"
  expect label_of("A", ["ABC", "BA", "AC"]) == "Shortcut of solution 2. Steps left out: 1"
  expect label_of("ABC", ["AD", "ABDDDD", "DDDBC", "ACDDD"])
    == "Unintended, nearest to solution 3. New steps: 1. Steps left out: 1, 2, 3"
}

test "of equal actions, the earliest are matched" {
  expect label_of("ABAAC", ["CCABC"])
    == "Unintended, nearest to solution 1. New steps: 3, 4. Steps left out: 2, 5"
}

test "copies are alike, but sides and targets aren't" {
  lines = ["play A at Imp #1", "play A at Imp #2", "play A at enemy Imp", "play A at the foe"]
  start = parse(letters + lines.map(line => "\nsolution:\n{line}").join(""))
  replays = List.filled(4, Replay.won(1))
  expect start.solutions.map(win => compare(start, replays, win).solution) == [1, 1, 3, 4]
}
