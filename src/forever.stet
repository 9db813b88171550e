// Checks by the referee's rules that a combination is endless, and proves what that check means.
// The foe can't be beaten here, and has all of its life back after each round or trigger.
part proofs/forever

import ./endless { Chain, Loop }
import ./puzzle { Action, Puzzle }
import ./referee { Referee, Snapshot }

// What happens again and again: a round of actions, or the firing of the next trigger.
type Repeat = round(List<Action>) | trigger

data Trial { puzzle: read Puzzle, max_triggers: Int, repeat: Repeat }

// Says that the setup is legal, and that the round then is, any number of times.
pub spec fn is_endless_loop(puzzle: Puzzle, found: Loop, max_triggers: Int) -> Bool {
  not found.round.is_empty()
    and never_ends(
      Trial { puzzle, max_triggers, repeat: :round(found.round) },
      after_setup(puzzle, found.setup, max_triggers),
    )
}

// Says that the line is legal, and that however many triggers then fire, another is waiting.
pub spec fn is_endless_chain(puzzle: Puzzle, chain: Chain, max_triggers: Int) -> Bool {
  never_ends(
    Trial { puzzle, max_triggers, repeat: :trigger },
    before_last_triggers(puzzle, chain.line, max_triggers),
  )
}

pub fn confirms_loop(puzzle: Puzzle, found: Loop, max_triggers: Int) -> Bool {
  claim if result { is_endless_loop(puzzle, found, max_triggers) }

  // There are only so many tables, so the rounds need no limit.
  trial = Trial { puzzle, max_triggers, repeat: :round(found.round) }
  not found.round.is_empty()
    and comes_back(trial, after_setup(puzzle, found.setup, max_triggers), Int.max_value())
}

pub fn confirms_chain(puzzle: Puzzle, chain: Chain, max_triggers: Int) -> Bool {
  claim if result { is_endless_chain(puzzle, chain, max_triggers) }

  trial = Trial { puzzle, max_triggers, repeat: :trigger }
  comes_back(trial, before_last_triggers(puzzle, chain.line, max_triggers), max_triggers)
}

fn after_setup(puzzle: Puzzle, setup: [Action], max_triggers: Int) -> Snapshot? {
  var referee = Referee.new(puzzle, max_triggers, can_win: false)
  for action in setup {
    referee.act(action) catch _ { return none }
  }

  referee.snapshot()
}

fn before_last_triggers(puzzle: Puzzle, line: [Action], max_triggers: Int) -> Snapshot? {
  last = try line.last()
  start = try after_setup(puzzle, line[..line.size - 1], max_triggers)
  var referee = Referee.resume(puzzle, max_triggers, start)
  referee.begin(last) catch _ { return none }
  referee.snapshot()
}

// Returns none if an action is refused, or no trigger is waiting.
fn once(trial: Trial, from: Snapshot) -> Snapshot? {
  var referee = Referee.resume(trial.puzzle, trial.max_triggers, from)
  match trial.repeat {
    :round(actions) => for action in actions {
      referee.act(action) catch _ { return none }
    }
    :trigger => if not referee.fire_next() { return none }
  }

  referee.snapshot()
}

spec fn repeated(trial: Trial, start: Snapshot?, count: Int) -> Snapshot? {
  if count <= 0 { start } else { once(trial, try repeated(trial, start, count - 1)) }
}

spec fn never_ends(trial: Trial, start: Snapshot?) -> Bool {
  every count: Size { repeated(trial, start, count) is not none }
}

// Looks for a return to an earlier snapshot, by Brent's method.
fn comes_back(trial: Trial, start: Snapshot?, max_count: Int) -> Bool {
  claim if result { never_ends(trial, start) }

  var now = start else return false
  var seen = copy now, checkpoint = 0
  for count in 0..max_count {
    invariant repeated(trial, start, count) == now and repeated(trial, start, checkpoint) == seen

    now = once(trial, now) else return false
    if now == seen {
      prove every later: Size { repeated(trial, start, later) is not none } by {
        goes_around(trial, start, checkpoint, count + 1, later)
      }

      return true
    }

    if count >= 2 * checkpoint - 1 { (seen, checkpoint) = (now, count + 1) }
  }

  false
}
