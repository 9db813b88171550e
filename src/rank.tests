import ./game { Game, legal_moves }
import ./parse { parse }
import ./rules { Rules }

// Returns the table before and after each move of a puzzle that doesn't win.
fn all_moves(compiled: Rules) -> List<(Table, Table)> {
  var seen = Set.of([compiled.start]), waiting: List<Table> = [compiled.start]
  var moves = List<(Table, Table)>()
  while waiting.pop() is some(now) {
    for move in legal_moves(compiled, now) {
      var playing = Game.new(now)
      if playing.make(compiled, move) != :done { continue }
      moves.push((now, playing.now()))
      if seen.add(playing.now()) { waiting.push(playing.now()) }
    }
  }

  moves
}

// Raises weights until every move lowers the rank, or none can be raised.
fn can_be_ranked(cards: Str) -> Bool {
  compiled = Rules.new(parse("mana: 3\nlife: 99\n{cards}"), 99)
  moves = all_moves(compiled)
  var ranking = Ranking.new(compiled.layout)
  while moves.first_where(((before, after)) => ranking.drop(before, after) < 1) is some(move) {
    if not ranking.raise(move.0, move.1) { return false }
  }

  true
}

const raider = "board: Raider\nunit Raider: cost 0, 1/1, swift\n"

test "cards that ready, summon and return units can be ranked" {
  expect can_be_ranked("{raider}hand: Wind\nspell Wind: cost 0\nplay: ready all")
  expect can_be_ranked("{raider}hand: Ferry\nspell Ferry: cost 1\nplay: return all, return self")
  expect can_be_ranked("""
    board: Egg
    reserve: Drake
    enemy board: Drake
    unit Egg: cost 0, 1/1
      when dies: summon Drake
    unit Drake: cost 0, 1/1, swift
    """)
}

test "a loop can't be ranked" {
  expect not can_be_ranked(
    "{raider}hand: Ferry\nspell Ferry: cost 0\nplay: return all, return self"
  )
}
