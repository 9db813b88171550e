// Finds the cards that wins don't need, by taking each one out of the puzzle and playing again. A
// card can matter without ever acting, as when its death sets off an ally's trigger.
import ./puzzle { Action, Puzzle, Target }
import ./referee

// Returns cards from the player's hand and board that can all be taken away, with every one of
// these lines still a win.
pub fn unused_pieces(puzzle: Puzzle, wins: [List<Action>], max_triggers: Int) -> List<Int> {
  var unused = List<Int>(), smaller = Puzzle { ..puzzle, solutions: [] }, lines = copy wins

  // Going backward, taking a piece out doesn't renumber those that are still to be tried.
  for piece, start in reverse puzzle.pieces {
    if start.side != :player or start.zone == :away { continue }
    if lines.any(line => line.any(action => names(action, piece))) { continue }

    var trial = copy smaller
    _ = trial.pieces.remove(piece)
    trial_lines = lines.map(line => line.map(action => without(action, piece)))
    if trial_lines.all(line => referee.is_win(trial, line, max_triggers)) {
      (smaller, lines) = (trial, trial_lines)
      unused.push(piece)
    }
  }

  unused.reversed()
}

// Returns the same win, made with the first of each card's copies on the player's board, so that
// wins leave the same copies unused. It's unchanged if it matters which copy is which.
pub fn with_first_copies(puzzle: Puzzle, win: [Action], max_triggers: Int) -> List<Action> {
  named = List.filled_by(puzzle.pieces.size, piece => win.any(action => names(action, piece)))
  line = win.map(action => {
    renumbered(action, piece => {
      start = puzzle.pieces[piece]
      if start.side != :player or start.zone != :board { return piece }

      // Such copies are next to each other.
      first = puzzle.pieces.find(start) else panic("a piece is among the pieces")
      first + named[first..piece].count(is_named => is_named)
    })
  })

  if referee.is_win(puzzle, line, max_triggers) { line } else { win }
}

fn names(action: Action, piece: Size) -> Bool {
  action.source == piece or action.target == :unit(piece)
}

fn without(action: Action, removed: Size) -> Action {
  renumbered(action, piece => if piece > removed { piece - 1 } else { piece })
}

fn renumbered(action: Action, new_number: fn(Size) -> Size) -> Action {
  target: Target = match action.target {
    :unit(piece) => :unit(new_number(piece))
    :nothing | :foe => action.target
  }

  Action { verb: action.verb, source: new_number(action.source), target }
}
