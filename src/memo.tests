import ./entry { is_won }
import ./parse { parse }
import ./samples { fullest, max_triggers, sample, walk_games }

const siege: [u8] = embed "../puzzles/siege.txt"

// Plays several games with one memo, and tries every legal move on the way. Returns how many there
// were.
fn compare_with_the_game<n>(compiled: Rules, seed: Int, game_count: Int) -> Int {
  var memo = Memo<n>.new(compiled), count = 0
  walk_games(compiled, seed, game_count, length: 8, made => {
    pick = memo.moves.find(made.move) else panic("a legal move has a pick")
    next = memo.after(Words<n>.of(made.before), u16(pick))
    if made.outcome == :done {
      expect next.whole() == made.after and not is_won(next)
    } else {
      expect (is_won(next) and made.outcome == :won) or next.whole() == made.before
    }

    count += 1
  })

  count
}

test "a remembered move does what the game does, on any table that shares its key" {
  var count = 0
  for seed in 0..300 {
    compiled = Rules {
      ..Rules.new(sample(seed, 4 + seed % 7), max_triggers),
      can_win: seed % 2 == 0,
    }

    count += compare_with_the_game<2>(compiled, seed, 6)
  }

  expect count > 30_000
}

test "the memo agrees with the game on the fullest table, and on a real one in two words" {
  late_game = Rules.new(parse(siege.utf8_lossy()), max_triggers)
  expect late_game.layout.word_count == 2
  expect compare_with_the_game<0>(late_game, 0, 100) > 10_000
  expect compare_with_the_game<2>(Rules.new(parse(fullest), max_triggers), 0, 10) > 10_000
}

test "a boost stops at the limit, whatever it was first seen to add to" {
  for amount in [1, 7, 14, 15, 16] {
    cheers = "hand: Cheer, Roar\nspell Roar: cost 0\nplay at ally: boost target 2/3, return self"
    compiled = Rules.new(
      parse("""
        mana: 0
        life: 9
        board: Imp, Imp
        unit Imp: cost 0, 0/1
        {cheers}
        spell Cheer: cost 0
          play: boost allies {amount}/{amount}, return self
        """),
      max_triggers,
    )

    expect compare_with_the_game<0>(compiled, amount, 50) > 500
  }
}

test "damage equal to the mana follows the mana, whatever it was first seen to be" {
  compiled = Rules.new(
    parse("""
      mana: 8
      life: 99
      hand: Nova, Toll
      enemy board: Wall
      unit Wall: cost 0, 0/30
        when hurt: damage foe mana
      spell Nova: cost 0
        play at any: damage target mana, return self
      spell Toll: cost 2
        play: return self
      """),
    max_triggers,
  )

  expect compare_with_the_game<0>(compiled, 0, 50) > 500
}
