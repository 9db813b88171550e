import ./parse { parse }
import ./referee { Referee }
import ./samples { allowed_actions, max_triggers, sample }

fn wins_of(
  start: Puzzle,
  max_wins: Int,
  max_states: MaxStates,
) -> (Survey, List<List<Action>>, Bool) {
  compiled = Rules.new(start, max_triggers)
  surveyed = survey.survey(compiled, Independence.of(compiled), max_states)
  wins = find_wins(start, compiled, Independence.of(compiled), surveyed, max_wins, max_states)
  (surveyed, wins.lines.map(line => compiled.actions(line)), wins.is_stopped)
}

// A line as a player would tell it, by the cards' names and in no order.
fn told(start: Puzzle, line: [Action]) -> List<Text> {
  line
    .map(action => {
      target = match action.target {
        :unit(piece) => "{start.pieces[piece].side} {start.card_of(piece).name}"
        else => "{action.target}"
      }

      "{action.verb} {start.card_of(action.source).name} {target}"
    })
    .sorted()
}

fn is_within(part: [Text], whole: [Text]) -> Bool {
  part.all(word => part.count(each => each == word) <= whole.count(each => each == word))
}

// The model has the referee try every order of every action, up to a length.
fn try_all(start: Puzzle, now: Referee, line: List<Action>, left: Int, edit wins: Set<List<Text>>) {
  if now.has_won() { wins.add(told(start, line)) }
  if left == 0 { return }
  for action in allowed_actions(start, now) {
    var next = copy now
    next.act(action) catch _ { continue }
    try_all(start, next, line + [action], left - 1, edit wins)
  }
}

fn model_wins(start: Puzzle, max_length: Int) -> Set<List<Text>> {
  var wins = Set<List<Text>>()
  try_all(start, Referee.new(start, max_triggers), [], max_length, edit wins)
  Set.of(wins.keys().filter(win => not wins.any(other => other != win and is_within(other, win))))
}

test "the wins are those that trying every order finds, shortest first" {
  max_length = 5
  var counts = [0; 3]
  for seed in 0..400 {
    start = sample(seed)
    (surveyed, lines, is_stopped) = wins_of(start, 30, 300)
    expect lines.all(line => referee.is_win(start, line, max_triggers))
    if surveyed.stops.states or is_stopped or lines.size == 30 { continue }

    expect lines.map(line => line.size).is_sorted()
    short = lines.filter(line => line.size <= max_length).map(line => told(start, line))
    expect Set.of(short).size == short.size
    expect Set.of(short) == model_wins(start, max_length)
    counts[min(lines.size, 2)] += 1
  }

  // The samples have to include puzzles with no win, with one and with several.
  expect counts.all(count => count >= 20)
}

fn count_wins(text: Str) -> Int { wins_of(parse(text), 99, 9999).1.size }

const darts = """
  spell Dart: cost 0
    play at any: damage target 1
  spell Sling: cost 0
    play at any: damage target 1
  unit Imp: cost 0, 1/1
  unit Wall: cost 0, 0/1, guard
  mana: 0
  """

test "two cards that trade targets make two wins, though the table ends the same" {
  expect count_wins("{darts}\nlife: 2\nboard: Imp\nenemy board: Wall\nhand: Dart, Sling") == 3
}

test "copies of a card, other orders and padding make no new win" {
  expect count_wins("{darts}\nlife: 2\nhand: Dart, Dart, Dart") == 1
  expect count_wins("{darts}\nlife: 2\nboard: Imp, Imp, Imp\nhand: Wall") == 1
}

test "wins that only repeat their actions a different number of times are different" {
  expect count_wins("{darts}\nlife: 3\nhand: Dart, Dart, Dart, Sling, Sling, Sling") == 4
}

// Moves inside a cycle don't count toward a distance, so a round reaches some tables by a detour
// first. If it kept those lines, it would list a padded win.
test "a shorter way to a table replaces one that was found earlier" {
  start = parse("""
    mana: 4
    life: 7
    hand: Imp, Wind, Rally
    board: Imp
    reserve: Drummer
    spell Wind: cost 2
      play at ally: return self, ready target
    spell Rally: cost 2
      play at unit: boost all 2/2
    unit Drummer: cost 1, 0/7
      power 0: ready allies
    unit Imp: cost 0, 0/1, swift
      power 0: damage foe 7, damage self 2
      when spell played: summon Drummer
    """)

  expect wins_of(start, 10, 5000).1.map(line => line.size) == [1, 8, 9]
}

test "a round that reaches the limit says so" {
  start = parse("{darts}\nlife: 2\nhand: Dart, Sling")
  compiled = Rules.new(start, max_triggers)
  surveyed = survey.survey(compiled, Independence.of(compiled), 99)
  expect find_wins(start, compiled, Independence.of(compiled), surveyed, 9, 2)
    == Wins { lines: [], is_stopped: true }
}

test "a win from a stopped survey is cut down to the moves that it needs" {
  start = parse("{darts}\nlife: 2\nhand: Wall, Wall, Wall, Dart, Sling")
  (surveyed, lines, _) = wins_of(start, 9, 12)
  expect surveyed.stops.states
  expect lines.map(line => told(start, line)) == [["play Dart foe", "play Sling foe"]]
}

test "the wins from a stopped survey are legal, and none includes another" {
  var checked = 0
  for seed in 0..400 {
    start = sample(seed, 7)
    (surveyed, lines, _) = wins_of(start, 5, 40)
    if surveyed.stops.states { checked += lines.size }
    for line in lines {
      expect referee.is_win(start, line, max_triggers)
      expect lines.count(other => is_within(told(start, other), told(start, line))) == 1
    }
  }

  expect checked > 100
}
