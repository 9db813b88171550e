// Asks whether some wins may all be one win with padding. A limit can hide a win from the survey,
// and leave it longer forms of that win, which look different from each other.
//
// Such a win could only do the deeds that all of them do, so a plain search of just those finds it.
import ./game { Game, legal_moves }
import ./packed { Table }
import ./puzzle { Action, Puzzle }
import ./rules { Move, Rules }
import ./tallies { places_among }
import ./trail { Trail, root }

pub type Overlap = no_win | win(List<Move>) | undecided

// A table, and how many more times the line to it may do each of the shared deeds.
data State { now: Table, left: List<Int> }

// Looks for the shortest win that each of these includes. It's undecided after `max_moves` moves,
// or if one reaches the limit on triggers.
pub fn overlap(puzzle: Puzzle, rules: Rules, wins: [List<Move>], max_moves: Int) -> Overlap {
  require not wins.is_empty()

  shared = shared_deeds(puzzle, rules, wins)
  places = places_among(puzzle, rules, shared.keys())

  // The states are in the order of their nodes in the trail.
  var states = Set.of([State { now: rules.start, left: shared.values() }])
  var trail = Trail.new(), node = root, game = Game.new(rules.start), move_count = 0
  while node < states.size {
    state = copy states.key_at(node)
    for move in legal_moves(rules, state.now) {
      place = places[move] else continue
      if state.left[place] == 0 { continue }
      if move_count == max_moves { return :undecided }

      move_count += 1
      game.reset(state.now)
      match game.make(rules, move) {
        :won => return :win(trail.line_to(node) + [move])
        :stopped => return :undecided
        :endless(_) => {}
        :done => {
          var left = copy state.left
          left[place] -= 1
          if states.put(State { now: game.now(), left }) { _ = trail.extend(node, move) }
        }
      }
    }

    node += 1
  }

  :no_win
}

// Returns the deeds that every line does, and the fewest times that any does each.
fn shared_deeds(puzzle: Puzzle, rules: Rules, lines: [List<Move>]) -> Map<Action, Int> {
  deeds = lines.map(line => rules.actions(line).map(action => puzzle.deed(action)))
  var shared = Map<Action, Int>()
  for deed in Set.of(deeds[0]) {
    counts = deeds.map(line => line.count(each => each == deed))
    if counts.min() is some(fewest) and fewest > 0 { shared[deed] = fewest }
  }

  shared
}
