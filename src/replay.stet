// Plays one of the designer's solutions as she wrote it, and says how it ends.
import ./fouls { explain }
import ./game { Game, Outcome }
import ./layout { life_field }
import ./puzzle { Action, Puzzle, max_life }
import ./referee { Referee }
import ./rules { Rules, highest_trigger_limit }

// Steps are counted from 1.
pub type Replay =
  | won(most_life: Int)
  | short(life_left: Int)
  | refused(step: Int, reason: Text)
  | endless(step: Int)
  | stopped(step: Int)

// One that was stopped may yet win.
pub fn Replay.has_failed(self) -> Bool {
  match self {
    :short(_) | :refused(_, _) | :endless(_) => true
    :won(_) | :stopped(_) => false
  }
}

pub spec fn wins_as_written(puzzle: Puzzle, solution: [Action], max_triggers: Size) -> Bool {
  referee.is_win(puzzle, as_played(puzzle, solution, max_triggers), max_triggers)
}

pub fn replay(puzzle: Puzzle, solution: [Action], max_triggers: Size) -> Replay {
  claim (result is :won(_)) == wins_as_written(puzzle, solution, max_triggers)

  line = as_played(puzzle, solution, max_triggers)
  if referee.is_win(puzzle, line, max_triggers) { return :won(most_life(puzzle, line)) }
  why_not_won(puzzle, line, max_triggers)
}

fn why_not_won(puzzle: Puzzle, line: [Action], max_triggers: Size) -> Replay {
  claim result is not :won(_)

  // Reaching the limit on triggers is a failure only if the game has seen that they never end.
  claim if result is :endless(_) { last_outcome returned (:endless(_), _) }
  claim if result is :short(_) { Referee.act never failed _ }
  claim if result is :refused(_, _) { Referee.foul returned some(_) }

  var judge = Referee.new(puzzle, max_triggers)
  for index, action in line {
    step = index + 1
    if judge.foul(action) is some(foul) {
      return :refused(step, explain(puzzle, judge, action, foul))
    }

    judge.act(action) catch _ {
      (outcome, _) = last_outcome(puzzle, line[..step], max_triggers)
      return if outcome is :endless(_) { :endless(step) } else { :stopped(step) }
    }
  }

  :short(judge.life)
}

// A step doesn't say which copy of a spell it plays. It's the first that's in the hand by then.
fn as_played(puzzle: Puzzle, solution: [Action], max_triggers: Size) -> List<Action> {
  var line = copy solution, judge = Referee.new(puzzle, max_triggers)
  for edit action in line {
    if not puzzle.card_of(action.source).is_unit
        and judge.first_in(:hand, puzzle.copies_of(action.source)) is some(held) {
      action.source = held
    }

    judge.act(action) catch _ { break }
  }

  line
}

// The foe's life decides only when the game ends, so a win deals the same blows to a stronger foe.
// Its last action's triggers then go on for longer, which the user's limit mustn't cut short.
fn most_life(puzzle: Puzzle, win: [Action]) -> Int {
  stronger = Puzzle { ..puzzle, life: max_life, solutions: [] }
  (_, life_left) = last_outcome(stronger, win, highest_trigger_limit)
  max_life - life_left
}

// Makes a legal line in the packed game, since the referee can't tell endless triggers from many.
// Returns the foe's life too.
fn last_outcome(puzzle: Puzzle, line: [Action], max_triggers: Size) -> (Outcome, Int) {
  compiled = Rules.new(puzzle, max_triggers)
  moves = Map.of(compiled.moves(), move => (compiled.action(move), move))
  var game = Game.new(compiled.start), outcome = Outcome.done
  for action in line { outcome = game.make(compiled, moves[action]) }
  (outcome, game.now().get(life_field))
}
