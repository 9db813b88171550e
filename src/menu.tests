import random
import ./game { Game, legal_moves }
import ./parse { parse }
import ./puzzle { Puzzle }
import ./samples { fullest, max_triggers, sample, varied }

fn compare_along_a_game<m>(start: Puzzle, seed: Int) {
  compiled = Rules.new(start, max_triggers)
  (moves, menu) = (picks(compiled), Menu<m>.new(compiled, Independence.empty(compiled)))
  var playing = Game.new(compiled.start), rng = random.new(seed)
  for _ in 0..12 {
    expected = legal_moves(compiled, playing.now())
    legal = menu.legal(Words<2>.of(playing.now()))
    var listed = List<Move>()
    legal.each(pick => listed.push(moves[pick]))
    expect listed == expected and legal.size() == expected.size
    expect if legal.is_empty() { expected.is_empty() } else { moves[legal.first()] == expected[0] }

    move = rng.choice(expected) else break
    if playing.make(compiled, move) != :done { break }
  }
}

test "the menu has the game's legal moves, in the same order" {
  for seed in 0..500 { compare_along_a_game<4>(sample(seed, 3 + seed % 8), seed) }
}

test "the menu has the legal moves on the fullest table" {
  for seed in 0..4 { compare_along_a_game<16>(parse(fullest), seed) }
}

test "the menu has the legal moves with large numbers, and on later pieces and words" {
  for seed in 0..300 { compare_along_a_game<16>(varied(seed, 3 + seed % 7), seed) }
}
