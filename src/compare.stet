// Compares a win with the designer's solutions. As for different wins, the order of the actions
// doesn't count, and copies of a card are alike.
import ./different { Deed, deed_of, tally, times }
import ./puzzle { Action, Puzzle }
import ./replay { Replay }

// A win is the first of these that it can be.
pub type Fit = intended | padded | shortcut | unintended

// Says that the win isn't one of the designer's, and that no limit can have hidden hers inside it.
pub fn Fit.is_stray(self) -> Bool { self is :shortcut | :unintended }

// Solutions and steps are counted from 1.
pub data Comparison { fit: Fit, solution: Int, new_steps: List<Int>, left_out: List<Int> }

// Says that one line takes each action at least as often as another does.
pub spec fn includes(puzzle: Puzzle, whole: [Action], part: [Action]) -> Bool {
  every deed: Deed { times(puzzle, part, deed) <= times(puzzle, whole, deed) }
}

// Says that a line has exactly the actions of a solution.
pub spec fn is_intended(puzzle: Puzzle, line: [Action]) -> Bool {
  any solution in puzzle.solutions {
    includes(puzzle, line, solution) and includes(puzzle, solution, line)
  }
}

// Says that no solution is this line, or what's left of it without some of its actions.
pub spec fn holds_no_solution(puzzle: Puzzle, line: [Action]) -> Bool {
  every solution in puzzle.solutions { not includes(puzzle, line, solution) }
}

// Returns the comparison with the nearest solution.
pub fn compare(puzzle: Puzzle, replays: [Replay], win: [Action]) -> Comparison {
  require replays.size == puzzle.solutions.size and not replays.is_empty()
  claim (result.fit == :intended) == is_intended(puzzle, win)
  claim if replays.all(replayed => not replayed.has_failed()) {
    result.fit.is_stray() == holds_no_solution(puzzle, win)
  }

  var nearest = compare_with(puzzle, 0, replays[0].has_failed(), win)
  for index in 1..replays.size {
    other = compare_with(puzzle, index, replays[index].has_failed(), win)
    if other.distance() < nearest.distance() { nearest = other }
  }

  nearest
}

fn Comparison.distance(self) -> (Int, Int, Int) { (Int(@fit), @new_steps.size, @left_out.size) }

fn compare_with(puzzle: Puzzle, index: Size, has_failed: Bool, win: [Action]) -> Comparison {
  solution = puzzle.solutions[index]
  (new_steps, left_out) = (unmatched(puzzle, win, solution), unmatched(puzzle, solution, win))
  fit = fit_of(not new_steps.is_empty(), not left_out.is_empty(), has_failed)
  Comparison { fit, solution: index + 1, new_steps, left_out }
}

table fit_of(adds: Bool, leaves_out: Bool, has_failed: Bool) -> Fit {
  false | false | _     => :intended
  true  | false | false => :padded
  false | true  | _     => :shortcut
  true  | _     | _     => :unintended
}

// Returns the steps of a line that another has no action for. The earliest are the ones matched.
fn unmatched(puzzle: Puzzle, line: [Action], other: [Action]) -> List<Int> {
  claim result.is_empty() == includes(puzzle, other, line)

  var spare = tally(puzzle, other), steps = List<Int>()
  for index, action in line {
    invariant every deed: Deed {
      (spare.get(deed) else 0)
        == max(times(puzzle, other, deed) - times(puzzle, line[..index], deed), 0)
    }

    invariant steps.is_empty() == includes(puzzle, other, line[..index])

    edit count = spare.get_or_insert(deed_of(puzzle, action), 0)
    if count > 0 { count -= 1 } else { steps.push(index + 1) }
  }

  steps
}
