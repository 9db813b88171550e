import ./check { Limits, check }
import ./parse { parse }
import ./samples { max_triggers, roomy, sample }

const cards = """
  mana: 0
  unit Toad: cost 0, 0/1
  unit Witch: cost 0, 1/5
    when ally dies: damage foe 1
  spell Quake: cost 0
    play: damage all 1
  """

fn play(source: Size) -> Action { Action { verb: :play, source, target: :nothing } }

test "a card that's only there to die is needed" {
  start = parse("{cards}\nlife: 1\nboard: Toad, Witch\nhand: Quake")
  expect unused_pieces(start, [[play(2)]], 99).is_empty()
}

test "of two cards that can each be spared, one is needed" {
  start = parse("{cards}\nlife: 1\nboard: Toad, Toad, Witch\nhand: Quake, Quake")
  expect unused_pieces(start, [[play(3)]], 99) == [1, 4]
}

test "a card is needed if any of the wins needs it, and the enemy's and the reserve don't count" {
  start = parse("""
    {cards}
    life: 1
    board: Toad, Witch
    hand: Witch, Quake
    reserve: Witch
    enemy board: Toad
    """)

  attack = Action { verb: :attack, source: 2, target: :foe }
  expect unused_pieces(start, [[attack]], 99) == [0, 3, 5]
  expect unused_pieces(start, [[attack], [play(5)]], 99) == [3]
}

test "if each win can spare a copy of a card from the same place, they all can together" {
  limits = Limits { ..roomy, max_states: 300, max_wins: 6 }
  var lacking = List<Int>(), count = 0
  for seed in 0..500 {
    start = sample(seed, 5)
    wins = check(start, limits).wins
    if wins.size < 2 { continue }

    together = unused_pieces(start, wins, max_triggers)
    apart = wins.map(win => unused_pieces(start, [copy win], max_triggers))
    for kind in Set.of(start.pieces) {
      fewest = apart.map(unused => unused.count(piece => start.pieces[piece] == kind)).min() else 0
      if together.count(piece => start.pieces[piece] == kind) < fewest { lacking.push(seed) }
      count += fewest
    }
  }

  expect lacking == [] and count > 100
}

test "a win keeps a later copy if it matters which is which" {
  // The first Imp dies of its trigger, and gives the second the health to live through its own.
  start = parse("""
    mana: 0
    life: 2
    board: Imp, Imp
    hand: Cheer
    spell Cheer: cost 0
    unit Imp: cost 0, 0/1
      when spell played: damage self 1, boost allies 1/1
    """)

  win: List<Action> = [play(2), Action { verb: :attack, source: 1, target: :foe }]
  expect referee.is_win(start, win, 99) and with_first_copies(start, win, 99) == win
}
