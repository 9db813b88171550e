import random
import ./parse { parse }
import ./puzzle { Puzzle }
import ./referee { Referee, Status }
import ./samples {
  allowed_actions, fullest, listening, max_triggers, revolving, sample, stalling, troll_and_quake,
  varied,
}

fn unpack(puzzle: Puzzle, fields: layout.Layout, now: Table) -> List<Status> {
  List.filled_by(puzzle.pieces.size, piece => {
    is_unit = piece < puzzle.unit_count()
    body = if is_unit { fields.body(now, piece) } else { packed.no_body }
    Status {
      zone: if has(fields.board_of(now), piece) {
        :board
      } else if now.get(fields.hand[piece]) == 1 {
        :hand
      } else if is_unit and now.get(fields.units[piece].gone) == 1 {
        :gone
      } else {
        :away
      },
      attack: body.attack,
      health: body.health,
      is_ready: body.is_ready,
    }
  })
}

// An enemy that no summon can miss has no bit to say that it's gone.
fn as_packed(fields: layout.Layout, pieces: [Status]) -> List<Status> {
  List.filled_by(pieces.size, piece => {
    is_untracked = pieces[piece].zone == :gone and fields.units[piece].gone.mask == 0
    if is_untracked { Status { zone: :away } } else { pieces[piece] }
  })
}

// Plays random moves in both versions of the game, and then takes them all back.
fn play_beside_referee(start: Puzzle, seed: Int) {
  compiled = Rules.new(start, max_triggers)
  var game = Game.new(compiled.start), plain = Referee.new(start, max_triggers)
  var rng = random.new(seed), history = List<(Size, Table)>()
  for _ in 0..12 {
    moves = legal_moves(compiled, game.now())
    expect Set.of(moves.map(move => compiled.action(move))) == Set.of(allowed_actions(start, plain))
    move = rng.choice(moves) else break
    history.push((game.mark(), game.now()))
    outcome = game.make(compiled, move)
    if outcome is :endless(_) | :stopped {
      expect plain.act(compiled.action(move)) fails :too_many_triggers
      break
    }

    plain.act(compiled.action(move))
    expect (outcome == :won) == plain.has_won()
    expect game.now().get(compiled.layout.mana) == plain.mana
    expect game.now().get(life_field) == max(plain.life, 0)
    expect unpack(start, compiled.layout, game.now()) == as_packed(compiled.layout, plain.pieces)
    if outcome == :won { break }
  }

  for (mark, then) in reverse history {
    game.unmake(mark)
    expect game.now() == then
  }
}

test "the packed game agrees with the referee, and every move can be undone" {
  for seed in 0..1500 { play_beside_referee(sample(seed, 3 + seed % 8), seed) }
}

test "the game agrees with the referee where units are killed, returned and summoned" {
  for seed in 0..1500 { play_beside_referee(revolving(seed), seed) }
}

test "the game agrees with the referee where an event sets off many triggers" {
  for seed in 0..300 { play_beside_referee(listening(seed), seed) }
}

// The referee fires every trigger up to the limit, where the game sees them pile up and stops.
test "the game agrees with the referee where triggers go on and on" {
  for seed in 0..1000 { play_beside_referee(stalling(seed), seed) }
}

test "the game agrees with the referee on the fullest table" {
  full = parse(fullest)
  for seed in 0..30 { play_beside_referee(full, seed) }
}

test "the game agrees with the referee on large numbers, and on later pieces and words" {
  var wide = 0
  for seed in 0..1000 {
    start = varied(seed, 3 + seed % 7)
    play_beside_referee(start, seed)
    wide += Int(layout.Layout.of(start).word_count > 2 and start.pieces.size > 17)
  }

  expect wide > 20
}

fn outcome_of_quake(effects: Str, limit: Int) -> Outcome {
  compiled = Rules.new(parse(troll_and_quake(99, effects)), limit)
  var game = Game.new(compiled.start)
  game.make(compiled, legal_moves(compiled, game.now())[0])
}

test "a chain of triggers may win, repeat itself or reach the limit" {
  growth = "boost self 1/1, damage self 1"
  expect outcome_of_quake(growth, 1000) == :endless(1)
  expect outcome_of_quake("{growth}, damage foe 1", 99) == :won
  expect outcome_of_quake("{growth}, damage foe 1", 98) == :stopped

  // Each trigger sets off two more, so the queue never repeats.
  expect outcome_of_quake("{growth}, boost self 0/1, damage self 1", 1000) == :stopped
}

test "a chain of damage equal to the mana goes on only while there's some" {
  growth = "boost self 0/30"
  expect outcome_of_quake("{growth}, damage self mana", 1000) == :done

  // The 30th trigger has enough mana to kill it.
  expect outcome_of_quake("{growth}, mana 1, damage self mana", 29) == :stopped
  expect outcome_of_quake("{growth}, mana 1, damage self mana", 30) == :done
}

test "triggers that only pile up are stopped long before the limit" {
  text =
    troll_and_quake(9, "boost self 0/2, damage allies 1", "enemy board: Troll, Troll", health: 3)
  compiled = Rules.new(parse(text), 1000)
  var game = Game.new(compiled.start)
  expect game.make(compiled, legal_moves(compiled, game.now())[0]) == :stopped
  expect game.fired == first_checkpoint + 2
}
