// Asks whether some wins may all be one win with padding. A limit can hide a win from the survey,
// and leave it longer forms of that win, which look different from each other.
//
// Such a win could only do the deeds that all of them do, so a plain search of just those finds it.
import ./game { Game, legal_moves }
import ./packed { Table }
import ./puzzle { Action, Puzzle }
import ./rules { Move, Rules }

pub type Overlap = no_win | win(List<Move>) | undecided

// A table, and how many more times the line to it may do each of the shared deeds.
data Node { now: Table, left: List<Int> }

// The place of the node before, and the move from there.
data Link { parent: Size, move: Move }

// Looks for the shortest win that each of these includes. It's undecided after `max_moves` moves,
// or if one reaches the limit on triggers.
pub fn overlap(puzzle: Puzzle, rules: Rules, wins: [List<Move>], max_moves: Int) -> Overlap {
  require not wins.is_empty()

  shared = shared_deeds(puzzle, rules, wins)
  var places: List<Int?> = List.filled(rules.move_count(), none)
  for move in rules.moves() {
    places[move] = shared.position(puzzle.deed(rules.action(move)))
  }

  var links = Map<Node, Link?>(), game = Game.new(rules.start), at = 0, move_count = 0
  links[Node { now: rules.start, left: shared.values() }] = none
  while at < links.size {
    node = copy links.key_at(at)
    for move in legal_moves(rules, node.now) {
      place = places[move] else continue
      if node.left[place] == 0 { continue }
      if move_count == max_moves { return :undecided }

      move_count += 1
      game.reset(node.now)
      match game.make(rules, move) {
        :won => return :win(line_to(links, at) + [move])
        :stopped => return :undecided
        :endless(_) => {}
        :done => {
          var left = copy node.left
          left[place] -= 1
          _ = links.get_or_insert(Node { now: game.now(), left }, Link { parent: at, move })
        }
      }
    }

    at += 1
  }

  :no_win
}

// Returns the deeds that every line does, and the fewest times that any does each.
fn shared_deeds(puzzle: Puzzle, rules: Rules, lines: [List<Move>]) -> Map<Action, Int> {
  deeds = lines.map(line => rules.actions(line).map(action => puzzle.deed(action)))
  var shared = Map<Action, Int>()
  for deed in Set.of(deeds[0]) {
    counts = deeds.map(line => line.count(each => each == deed))
    if counts.min() is some(fewest) and fewest > 0 { shared[deed] = fewest }
  }

  shared
}

fn line_to(links: Map<Node, Link?>, end: Size) -> List<Move> {
  var line = List<Move>(), at = end
  while links.value_at(at) is some(link) {
    line.push(link.move)
    at = link.parent
  }

  line.reversed()
}
