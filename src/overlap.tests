import ./parse { parse }
import ./samples { max_triggers }

const darts = """
  mana: 0
  life: 3
  hand: Dart, Dart, Dart, Sling, Sling, Cheer
  spell Dart: cost 0
    play: damage foe 1
  spell Sling: cost 0
    play: damage foe 1
  spell Cheer: cost 0
  """

// Each spell has one move, so its first letter can stand for that.
fn overlap_of(lines: List<Text>, max_moves: Int = 99) -> Text {
  start = parse(darts)
  compiled = Rules.new(start, max_triggers)
  moves = compiled.moves()
  letters = moves.map(move => start.card_of(compiled.action(move).source).name[0])
  wins =
    lines.map(line => line.bytes.map(letter => moves[letters.find(letter) else panic("a spell")]))
  match overlap(start, compiled, wins, max_moves) {
    :win(line) => line.map(move => start.card_of(compiled.action(move).source).name).join(" ")
    :no_win => "no win"
    :undecided => "undecided"
  }
}

test "a shared win does each deed no more often than any of the lines" {
  expect overlap_of(["DDSC", "SSDD"]) == "Dart Dart Sling"
  expect overlap_of(["DDS", "SSD"]) == "no win"
  expect overlap_of(["DDSC", "SSDD", "DDD"]) == "no win"
  expect overlap_of(["CDDDS", "SSCDDD"]) == "Dart Dart Dart"
}

test "an overlap is undecided if its search runs out of moves" {
  expect overlap_of(["DDS", "SSD"], 4) == "no win"
  expect overlap_of(["DDS", "SSD"], 3) == "undecided"
}
