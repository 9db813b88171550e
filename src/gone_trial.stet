// The second stage of deciding which gone enemies a table tracks. gone.stet explains both.
import ./game { Game, legal_moves }
import ./packed { Table, members }
import ./rules { Rules }
import ./stalls { Stalls }

// The trial gives up after this many moves, which take a few hundredths of a second.
const max_moves = 200_000

// Returns rules that track no gone enemy, if every line is seen to go the same way under those.
pub fn without_needless_tracking(rules: Rules) -> Rules {
  claim result.can_win == rules.can_win

  untracked = Rules { ..rules, gone_tracked: 0 }
  if rules.gone_tracked == 0 or plays_alike(rules, untracked) { untracked } else { rules }
}

fn plays_alike(rules: Rules, untracked: Rules) -> Bool {
  var seen = Set.of([rules.start]), waiting = Deque.of([rules.start]), move_count = 0
  var game = Game.new(rules.start), stalls = Stalls.new(rules)
  var other = Game.new(rules.start), other_stalls = Stalls.new(untracked)
  while waiting.pop_front() is some(now) {
    for move in legal_moves(rules, now) {
      move_count += 1
      if move_count > max_moves { return false }

      game.reset(now)
      other.reset(with_gone_as_dead(rules, now))
      outcome = stalls.make(edit game, move)
      if other_stalls.make(edit other, move) != outcome { return false }
      if outcome != :done { continue }
      if other.now() != with_gone_as_dead(rules, game.now()) { return false }
      if seen.add(game.now()) { waiting.push_back(game.now()) }
    }
  }

  true
}

fn with_gone_as_dead(rules: Rules, now: Table) -> Table {
  var cleared = now
  for enemy in members(rules.gone_tracked) { cleared.put(rules.layout.units[enemy].gone, 0) }

  cleared
}
