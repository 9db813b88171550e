import random
import ./game { legal_moves }
import ./samples { max_triggers, stalling }

test "a move that's remembered ends as it does in the game, and makes no change" {
  var recalled = 0, outcomes = Set<Text>()
  for seed in 0..150 {
    compiled = Rules { ..Rules.new(stalling(seed), max_triggers), can_win: seed % 4 != 0 }
    var stalls = Stalls.new(compiled), rng = random.new(seed)
    for _ in 0..12 {
      var now = compiled.start
      for _ in 0..6 {
        var choices = List<Table>()
        for move in legal_moves(compiled, now) {
          var plain = Game.new(now), quick = Game.new(now)
          expected = plain.make(compiled, move)
          is_known = stalls.recall(now, move) is not none
          expect stalls.make(edit quick, move) == expected
          expect quick.now() == if is_known { now } else { plain.now() }
          if expected == :done { choices.push(plain.now()) }
          if is_known {
            outcomes.add(if expected == :stopped { "stopped" } else { "endless" })
          }

          recalled += Int(is_known)
        }

        now = rng.choice(choices) else break
      }
    }
  }

  expect recalled > 5000 and outcomes.size == 2
}
