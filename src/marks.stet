// A table marks an enemy that's gone, which tells it from one that's dead and so makes more tables.
// The cards may allow a summon to miss such an enemy, though no line of play gets that far.
import ./game { Game, legal_moves }
import ./packed { Table, members }
import ./rules { Rules }
import ./stalls { Stalls }

// The search gives up after this many moves, which take a few hundredths of a second.
const max_moves = 200_000

// Returns rules that mark no enemy, if every line is seen to go the same way under those.
pub fn without_needless_marks(rules: Rules) -> Rules {
  claim result.can_win == rules.can_win

  unmarked = Rules { ..rules, gone_tracked: 0 }
  if rules.gone_tracked == 0 or plays_alike(rules, unmarked) { unmarked } else { rules }
}

fn plays_alike(rules: Rules, unmarked: Rules) -> Bool {
  var seen = Set.of([rules.start]), waiting = Deque.of([rules.start]), move_count = 0
  var game = Game.new(rules.start), stalls = Stalls.new(rules)
  var other = Game.new(rules.start), other_stalls = Stalls.new(unmarked)
  while waiting.pop_front() is some(now) {
    for move in legal_moves(rules, now) {
      move_count += 1
      if move_count > max_moves { return false }

      game.reset(now)
      other.reset(without_marks(rules, now))
      outcome = stalls.make(edit game, move)
      if other_stalls.make(edit other, move) != outcome { return false }
      if outcome != :done { continue }
      if other.now() != without_marks(rules, game.now()) { return false }
      if seen.add(game.now()) { waiting.push_back(game.now()) }
    }
  }

  true
}

fn without_marks(rules: Rules, now: Table) -> Table {
  var cleared = now
  for enemy in members(rules.gone_tracked) { cleared.put(rules.layout.units[enemy].gone, 0) }

  cleared
}
