import random
import ./game { Game, legal_moves }
import ./packed { Table }
import ./parse { parse }
import ./samples { max_triggers, sample }

// Returns none if a move is illegal, or doesn't finish.
fn table_after(compiled: Rules, start: Table, line: [Move]) -> Table? {
  var playing = Game.new(start)
  for move in line {
    if not legal_moves(compiled, playing.now()).has(move) { return none }
    if playing.make(compiled, move) != :done { return none }
  }

  playing.now()
}

test "independent moves can be swapped, wherever a random game leads" {
  var swapped = 0
  for seed in 0..1200 {
    compiled = Rules { ..Rules.new(sample(seed, 4 + seed % 5), max_triggers), can_win: false }
    independence = Independence.of(compiled)
    var rng = random.new(seed), now = compiled.start
    for _ in 0..5 {
      for a in legal_moves(compiled, now) {
        middle = table_after(compiled, now, [a]) else continue
        for b in legal_moves(compiled, middle).filter(b => independence.has(a, b)) {
          expect table_after(compiled, middle, [b]) == table_after(compiled, now, [b, a])
          swapped += 1
        }
      }

      move = rng.choice(legal_moves(compiled, now)) else break
      now = table_after(compiled, now, [move]) else break
    }
  }

  expect swapped > 10_000
}

// Says whether the first two cards that can be played are independent.
fn are_independent(first: Str, second: Str, trigger_line: Str = "", cost: Int = 1) -> Bool {
  text = """
    mana: 2
    life: 9
    hand: A, B
    board: Imp
    unit Imp: cost 1, 1/3
    {trigger_line}
    spell A: cost {cost}
    play: {first}
    spell B: cost {cost}
    play: {second}
    """

  compiled = Rules.new(parse(text), max_triggers)
  moves = legal_moves(compiled, compiled.start)
  Independence.of(compiled).has(moves[0], moves[1])
}

test "payments, boosts and damage to the foe can be made in any order" {
  expect are_independent("damage foe 1", "damage foe 2")
  expect are_independent("boost all 1/1", "boost all 2/0")
  expect are_independent("damage foe 1", "damage all 1")
  expect are_independent("damage foe 1", "damage foe 2", "when spell played: boost self 1/1")
}

test "moves clash over mana and units, even through a trigger" {
  expect not are_independent("damage foe 1", "mana 1")
  expect not are_independent("boost all 1/1", "damage all 1")
  expect not are_independent("damage foe 1", "damage all 1", "when hurt: mana 1")
}

test "damage equal to the mana clashes with a payment or a gain, even through a trigger" {
  expect not are_independent("damage foe mana", "damage foe 1")
  expect not are_independent("damage foe 1", "damage all 1", "when hurt: damage foe mana")
  expect not are_independent("damage foe mana", "mana 1", cost: 0)
}

test "damage equal to the mana doesn't clash with a move that leaves the mana alone" {
  expect are_independent("damage foe mana", each("damage foe 1", "damage foe mana"), cost: 0)
}
