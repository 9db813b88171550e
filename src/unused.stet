// Finds the cards that wins don't need, by taking each one out of the puzzle and playing again. A
// card can matter without ever acting, as when its death sets off an ally's trigger.
import ./puzzle { Action, Puzzle, Target }
import ./referee

// Returns cards from the player's hand and board that can all be taken away, with every one of
// these lines still a win.
pub fn unused_pieces(puzzle: Puzzle, wins: [List<Action>], max_triggers: Int) -> List<Int> {
  var unused = List<Int>(), smaller = copy puzzle, lines = copy wins

  // Going backward, taking a piece out doesn't renumber those that are still to be tried.
  for piece, start in reverse puzzle.pieces {
    if start.side != :player or start.zone == :away { continue }
    if lines.any(line => line.any(action => names(action, piece))) { continue }

    var trial = copy smaller
    _ = trial.pieces.remove(piece)
    renumbered = lines.map(line => line.map(action => without(action, piece)))
    if renumbered.all(line => referee.is_win(trial, line, max_triggers)) {
      (smaller, lines) = (trial, renumbered)
      unused.push(piece)
    }
  }

  unused.reversed()
}

fn names(action: Action, piece: Size) -> Bool {
  action.source == piece or action.target == :unit(piece)
}

fn without(action: Action, removed: Size) -> Action {
  target: Target = match action.target {
    :unit(piece) => :unit(renumber(piece, removed))
    :nothing | :foe => action.target
  }

  Action { verb: action.verb, source: renumber(action.source, removed), target }
}

fn renumber(piece: Size, removed: Size) -> Size {
  if piece > removed { piece - 1 } else { piece }
}
