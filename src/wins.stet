// Lists a puzzle's different wins, from the tables that a survey found alive.
//
// One line includes another if it does each of the other's deeds at least as often. Each round
// finds the shortest win that includes none of the earlier ones. That can't be padded, since the
// win inside it would be shorter. When a round finds nothing, the list is complete.
import ./footprint { Independence }
import ./game { Game, is_legal }
import ./hunt { Hunter }
import ./overlap { overlap }
import ./puzzle { Action, Puzzle }
import ./rules { Move, Rules }
import ./survey { MaxStates, Survey }
import ./tallies { Tallies }

// The search of what several wins share gives up after this many moves, which take about a second.
const overlap_moves = 3_000_000

pub data Wins {
  // They're shortest first.
  lines: List<List<Move>> = [],
  // How many of them aren't one of the puzzle's solutions. Only those count toward `max_wins`.
  other_count: Int = 0,
  // A round reached the limit on states.
  is_stopped: Bool = false,
  // The lines may all be padded forms of one win, which a limit hid.
  may_be_one: Bool = false,
}

pub fn find_wins(
  puzzle: Puzzle,
  rules: Rules,
  independence: Independence,
  take surveyed: Survey,
  max_wins: Int,
  max_states: MaxStates,
) -> Wins {
  // A short list ends because a round found nothing more, or else says that it was stopped.
  claim result.is_stopped == Hunter.next_win returned :stopped
  claim result.is_stopped
    or result.other_count >= max_wins
    or last Hunter.next_win returned :exhausted
  claim if puzzle.solutions.is_empty() { result.other_count == result.lines.size }

  // The lines from a stopped survey count as several wins only if what they share has no win.
  claim if surveyed.stops.any() and result.lines.size > 1 and not result.may_be_one {
    any overlap(_, _, compared, _) returned :no_win { compared == result.lines }
  }

  claim if result.may_be_one { surveyed.stops.any() }

  stops = surveyed.stops
  var hunter = Hunter.new(rules, independence, surveyed)
  intended = Set.of(puzzle.solutions.map(solution => sorted_deeds(puzzle, solution)))
  var wins = Wins {}
  loop {
    loop {
      wins.other_count = count_others(puzzle, rules, intended, wins.lines)
      if wins.other_count >= max_wins or wins.is_stopped { break }

      var tallies = Tallies.new(puzzle, rules, wins.lines)
      match hunter.next_win(edit tallies, max_states) {
        :found(line) if stops.states => add_trimmed(puzzle, rules, edit wins.lines, line)
        :found(line) => wins.lines.push(line)
        :exhausted => break
        :stopped => wins.is_stopped = true
      }
    }

    if not stops.any() or wins.lines.size < 2 { return wins }
    match overlap(puzzle, rules, wins.lines, overlap_moves) {
      :no_win => return wins
      :undecided => return Wins { ..wins, may_be_one: true }
      :win(line) => wins.lines = [line]
    }
  }
}

fn count_others(
  puzzle: Puzzle,
  rules: Rules,
  intended: Set<List<Action>>,
  wins: [List<Move>],
) -> Int {
  if intended.is_empty() { return wins.size }
  wins.count(win => not intended.has(sorted_deeds(puzzle, rules.actions(win))))
}

// Two lines take the same actions if these are equal.
fn sorted_deeds(puzzle: Puzzle, line: [Action]) -> List<Action> {
  line.map(action => puzzle.deed(action)).sorted_by(deed => {
    target = match deed.target {
      :nothing => -2
      :foe => -1
      :unit(piece) => piece
    }

    (Int(deed.verb), deed.source, target)
  })
}

// A survey that was stopped knows only the lines that it tried first, which are full of needless
// moves. A win that's been cut down may show that earlier ones were padded.
fn add_trimmed(puzzle: Puzzle, rules: Rules, edit wins: List<List<Move>>, line: [Move]) {
  var win = copy line
  while shorten(rules, edit win) {}

  var tallies = Tallies.new(puzzle, rules, [win])
  wins.retain(earlier => not tallies.includes_a_win(earlier))
  wins.push(win)
  wins.sort_by_int(each => each.size)
}

// Drops each move that a win can do without, and says whether there was one. It goes backward, so
// the moves that it replays for each try are only those that it has kept.
fn shorten(rules: Rules, edit win: List<Move>) -> Bool {
  size_before = win.size
  var game = Game.new(rules.start), marks = List<Size>()
  for move in win {
    marks.push(game.mark())
    _ = game.make(rules, move)
  }

  for at, mark in reverse marks {
    game.unmake(mark)
    if moves_to_win(rules, edit game, win[at + 1..]) is some(count) {
      win.truncate(at + 1 + count)
      _ = win.remove(at)
    }
  }

  win.size < size_before
}

fn moves_to_win(rules: Rules, edit game: Game, line: [Move]) -> Size? {
  for index, move in line {
    if not is_legal(rules, game.now(), move) { break }
    outcome = game.make(rules, move)
    if outcome == :won { return index + 1 }
    if outcome != :done { break }
  }

  none
}
