// A second opinion on a list of wins that's said to be complete. It makes every move in the game,
// in every order, and uses none of the survey's shortcuts. So it can only finish small puzzles.
part proofs/audit

import ./different { Deed, deed_of, tally, times }
import ./game { Game, Outcome, legal_moves }
import ./packed { Table }
import ./puzzle { Action, Puzzle }
import ./rules { Move, Rules }

pub type Opinion = confirmed | refuted | too_large

// Says that no line of legal moves reaches the limit on triggers, and that each one that beats the
// foe takes all the actions of a listed win.
pub spec fn is_complete(puzzle: Puzzle, rules: Rules, wins: [List<Action>]) -> Bool {
  every line: List<Move> { is_accounted_for(puzzle, rules, wins, line) }
}

spec fn is_accounted_for(puzzle: Puzzle, rules: Rules, wins: [List<Action>], line: [Move]) -> Bool {
  end = played(rules, line) else return true
  end.outcome != :stopped
    and (end.outcome != :won or any win in wins { includes(puzzle, rules, line, win) })
}

data Turn { outcome: Outcome, now: Table }

// Returns none if a move is illegal, or comes after one that won or never finished.
spec fn played(rules: Rules, line: [Move]) -> Turn? {
  last = line.last() else return Turn { outcome: :done, now: rules.start }
  before = try played(rules, line[..line.size - 1])
  if before.outcome == :done and legal_moves(rules, before.now).has(last) {
    made(rules, before.now, last)
  } else {
    none
  }
}

spec fn includes(puzzle: Puzzle, rules: Rules, line: [Move], win: [Action]) -> Bool {
  every deed: Deed {
    times(puzzle, win, deed) <= times_made(puzzle, rules, line, deed)
  }
}

spec fn times_made(puzzle: Puzzle, rules: Rules, line: [Move], deed: Deed) -> Int {
  line.count(move => deed_made(puzzle, rules, move) == deed)
}

fn made(rules: Rules, now: Table, move: Move) -> Turn? {
  var game = Game.new(now)
  outcome = game.make(rules, move)
  Turn { outcome, now: game.now() }
}

fn deed_made(puzzle: Puzzle, rules: Rules, move: Move) -> Deed? {
  deed_of(puzzle, rules.action(move))
}

type Audit {
  puzzle: read Puzzle,
  rules: read Rules,
  // How often each win does each deed.
  tallies: List<Map<Deed, Int>>,
  // The deeds of all the wins, and the most times that any win does each.
  deeds: List<Deed>,
  most: List<Int>,
}

// A table, and how often the line to it has done each of the wins' deeds, up to the most.
data Node { now: Table, done: List<Int> }

type Arrival = node(Node) | end

pub fn audit(puzzle: Puzzle, rules: Rules, wins: [List<Action>], max_moves: Int) -> Opinion {
  claim if result == :confirmed { is_complete(puzzle, rules, wins) }

  plan = Audit.new(puzzle, rules, wins)
  root = Node { now: rules.start, done: List.filled(plan.deeds.size, 0) }
  var seen = Set.of([copy root]), waiting: List<Node> = [copy root], move_count = 0
  while waiting.pop() is some(node) {
    invariant seen.has(root)
    invariant every each in seen { waiting.has(each) or plan.leads_into(each, seen) }

    moves = legal_moves(rules, node.now)
    move_count += moves.size
    if move_count > max_moves { return :too_large }
    for at, move in moves {
      invariant every each in seen {
        each == node or waiting.has(each) or plan.leads_into(each, seen)
      }

      invariant every tried in moves[..at] { plan.arrives_in(node, tried, seen) }

      arrival = plan.arrival(node, move) else return :refuted
      if arrival is :node(next) and seen.add(next) { waiting.push(next) }
    }
  }

  prove every line: List<Move> { is_accounted_for(puzzle, rules, wins, line) } by {
    accounts_for(plan, wins, seen, root, line)
  }

  :confirmed
}

fn Audit.new(puzzle: Puzzle, rules: Rules, wins: [List<Action>]) -> Audit {
  claim identical(result.puzzle, puzzle) and identical(result.rules, rules)
  claim result.has_tallies_of(wins)

  tallies = wins.map(win => tally(puzzle, win))
  deeds = Set.of(tallies.flat_map(each => each.keys())).keys()
  most = deeds.map(deed => tallies.map(each => each.get(deed) else 0).max() else 0)
  Audit { puzzle, rules, tallies, deeds, most }
}

// Returns none if the move reaches the limit on triggers, or makes a win that isn't listed.
fn Audit.arrival(self, from: Node, move: Move) -> Arrival? {
  turn = try made(@rules, from.now, move)
  done = try @counted(from.done, try deed_made(@puzzle, @rules, move))
  match turn.outcome {
    :done => :node(Node { now: turn.now, done })
    :won if @tallies.any(win => @covers(done, win)) => :end
    :endless(_) => :end
    :won | :stopped => none
  }
}

fn Audit.counted(self, done: [Int], deed: Deed) -> List<Int>? {
  claim if result is some(counts) {
    counts.size == done.size and every i in 0..done.size {
      counts[i] <= done[i] + if @deeds.get(i) == deed { 1 } else { 0 }
    }
  }

  var counts = copy done
  if @deeds.find(deed) is some(i) { counts[i] = min(counts[i] + 1, @most[i]) }
  counts
}

fn Audit.covers(self, done: [Int], win: Map<Deed, Int>) -> Bool {
  every deed, count in win {
    @deeds.find(deed) is some(i) and i < done.size and count <= done[i]
  }
}
