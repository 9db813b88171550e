import ./samples { max_triggers, stalling, walk_games }

test "a move that's remembered ends as it does in the game, and makes no change" {
  var recalled = 0, outcomes = Set<Text>()
  for seed in 0..150 {
    compiled = Rules { ..Rules.new(stalling(seed), max_triggers), can_win: seed % 4 != 0 }
    var stalls = Stalls.new(compiled)
    walk_games(compiled, seed, game_count: 12, length: 6, made => {
      var quick = Game.new(made.before)
      is_known = stalls.recall(made.before, made.move) is not none
      expect stalls.make(edit quick, made.move) == made.outcome
      expect quick.now() == if is_known { made.before } else { made.after }
      if is_known {
        outcomes.add(if made.outcome == :stopped { "stopped" } else { "endless" })
      }

      recalled += Int(is_known)
    })
  }

  expect recalled > 5000 and outcomes.size == 2
}
