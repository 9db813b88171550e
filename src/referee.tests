import ./parse { parse }
import ./samples { allowed_actions, listening }

const cards = """
  unit Scout: cost 1, 2/1, swift
  unit Ogre: cost 2, 3/4
  unit Wall: cost 1, 1/3, guard
  unit Witch: cost 1, 0/2
    power 1 at ally: boost target 20/1, ready target
    when ally dies: mana 1
  unit Egg: cost 0, 0/1
    when dies: summon Scout
  unit Drummer: cost 1, 1/5
    when hurt: boost self 2/0
    when attacks: damage foe 1
    when spell played: boost allies 0/1
    when ally enters: damage enemies 1
  unit Phoenix: cost 1, 1/1
    when dies: damage foe 1, summon Phoenix
    when ally enters: damage all 1
  spell Zap: cost 1
    play at any: damage target 1
  spell Quake: cost 1
    play: damage all 2
  spell Gust: cost 0
    play at unit: return target, return self
  """

fn setting(lines: Str) -> Puzzle { parse("mana: 3\nlife: 9\n{cards}\n{lines}") }

fn play(source: Size, target: Target = :nothing) -> Action {
  Action { verb: :play, source, target }
}

fn attack(source: Size, target: Target) -> Action { Action { verb: :attack, source, target } }
fn power(source: Size, target: Target) -> Action { Action { verb: :power, source, target } }

fn Referee.summary(self) -> Text {
  statuses = @pieces.map(status => {
    if status.zone != :board { return "{status.zone.name}" }
    "{status.attack}/{status.health}{if status.is_ready { " ready" } else { "" }}"
  })

  "mana {@mana}, life {@life}: {statuses.join(", ")}"
}

// Returns the table after a line. Pieces are numbered in the order of the cards above.
fn after(lines: Str, line: [Action]) -> Text {
  start = setting(lines)
  var referee = Referee.new(start, 100)
  for action in line { referee.act(action) }
  referee.summary()
}

test "a card has to be paid for, and a unit can act at once only if it's swift" {
  expect after("hand: Scout, Ogre", [play(0), play(1), attack(0, :foe)])
    == "mana 0, life 7: 2/1, 3/4"
  expect after("hand: Ogre", [play(0), attack(0, :foe)]) fails :not_available
  expect after("hand: Ogre, Ogre", [play(0), play(1)]) fails :too_costly
  expect after("hand: Zap", [play(0, :foe), play(0, :foe)]) fails :not_available
  expect after("hand: Zap", [play(0)]) fails :bad_target
}

test "a power has to be paid for, and mana that an action gives can't pay for it" {
  board = "board: Witch, Egg\nreserve: Scout\nhand: Zap, Zap, Zap, Zap"
  expect after("board: Witch\nhand: Ogre", [play(0), power(1, :unit(0))]).starts_with("mana 0,")
  expect after("board: Witch\nhand: Ogre, Zap", [
    play(0),
    play(2, :foe),
    power(1, :unit(0)),
  ]) fails :too_costly

  // The Egg's death would give the Witch a mana.
  expect after(board, [play(3, :foe), play(4, :foe), play(5, :unit(2))]).starts_with("mana 1,")
  expect after(board, [
    play(3, :foe),
    play(4, :foe),
    play(5, :foe),
    play(6, :unit(2)),
  ]) fails :too_costly
}

test "a guard has to be attacked first, and hits back" {
  board = "board: Scout, Ogre\nenemy board: Wall"
  expect after(board, [attack(0, :foe)]) fails :bad_target
  expect after(board, [attack(2, :foe)]) fails :not_available
  expect after(board, [attack(0, :unit(2))]) == "mana 3, life 9: away, 3/4 ready, 1/1"
  expect after(board, [attack(1, :unit(2)), attack(0, :foe)]) == "mana 3, life 7: 2/1, 3/3, away"
}

test "a power tires its unit, and boosts stop at 30" {
  expect after("board: Ogre, Witch", [power(1, :unit(0)), power(1, :unit(0))]) fails :not_available
  expect after("board: Witch", [power(0, :unit(0)), power(0, :unit(0))])
    == "mana 1, life 9: 30/4 ready"
}

test "a death sets off triggers, but not those of allies that die with it" {
  board = "board: Witch, Egg\nreserve: Scout\nhand: Zap, Quake"
  expect after(board, [play(3, :unit(2))])
    == "mana 3, life 9: 2/1 ready, 0/2 ready, away, away, hand"
  expect after(board, [play(4)]) == "mana 2, life 9: 2/1 ready, away, away, hand, away"
}

test "each kind of event sets off its trigger" {
  board = "board: Drummer\nhand: Ogre, Zap\nenemy board: Ogre"
  expect after(board, [play(3, :unit(2)), attack(2, :foe), play(0)])
    == "mana 0, life 5: 3/4, 3/3, 3/5, away"
}

test "a returned card goes to the hand, and an enemy's leaves without dying" {
  board = "board: Ogre\nenemy board: Egg\nenemy reserve: Scout\nhand: Gust"
  expect after(board, [play(3, :unit(1)), play(3, :unit(2))])
    == "mana 3, life 9: away, hand, gone, hand"
}

// A spell with these effects, which is the last piece.
fn nova(cost: Int, effects: Str) -> Text { "hand: Nova\nspell Nova: cost {cost}\nplay: {effects}" }

test "damage equal to the mana takes what's left after the cost, deals it to each and spends none" {
  board = "board: Scout, Ogre\nenemy board: Wall"
  expect after("{board}\n{nova(1, "damage all mana")}", [play(3)])
    == "mana 2, life 9: away, 3/2 ready, 1/1, away"
  expect after(nova(2, "damage foe mana, mana 3, damage foe mana"), [play(0)])
    == "mana 4, life 4: away"
}

test "damage equal to no mana hurts nobody and sets off nothing, but the other effects happen" {
  // The Drummer gains health from the spell, and would gain attack if it were hurt.
  expect after("board: Drummer\n{nova(3, "damage all mana, damage foe 1")}", [play(1)])
    == "mana 0, life 8: 1/6 ready, away"
}

test "a trigger takes the player's mana as it fires, even on the enemy's side" {
  mine = "enemy board: Mine\nunit Mine: cost 0, 0/1\nwhen dies: damage foe mana"
  board = "board: Witch, Egg\nreserve: Scout\n{mine}"

  // The Witch's trigger gives a mana after the Mine has died, and before the Mine's fires.
  expect after("{board}\n{nova(1, "damage all 1")}", [play(4)]).starts_with("mana 3, life 6:")
}

test "a chain of triggers ends when the foe is beaten, or at the limit" {
  start = setting("board: Phoenix, Phoenix\nhand: Quake")
  expect is_win(start, [play(2)], 100)
  expect not is_win(start, [play(2)], 5)
}

test "a line is a win only if it's legal and ends as the foe is beaten" {
  start = setting("board: Ogre, Ogre, Ogre\nhand: Zap")
  line = [attack(0, :foe), attack(1, :foe), attack(2, :foe)]
  expect is_win(start, line, 100)
  expect not is_win(start, line[..2], 100)
  expect not is_win(start, [line[0], line[0], line[0]], 100)
  expect not is_win(start, line + [play(3, :foe)], 100)
}

test "an enemy is gone even if it was dead when it returned itself, but its dead copy isn't" {
  ghost = "unit Ghost: cost 0, 0/1\nwhen dies: return self, summon Ghost"
  expect after("enemy board: Ghost\nhand: Zap\n{ghost}", [play(1, :unit(0))])
    == "mana 2, life 9: gone, away"

  nest = "enemy board: Scout, Scout, Egg\nhand: Zap, Zap, Gust"
  expect after(nest, [play(5, :unit(0)), play(3, :unit(1)), play(4, :unit(2))])
    == "mana 1, life 9: gone, 2/1, away, away, away, hand"
}

fn in_card_order(start: Puzzle, triggers: [(Size, Event)]) -> List<(Size, Event)> {
  triggers.sorted_by(
    ((piece, _)) => (
      start.pieces[piece].card,
      start.name_of(piece).starts_with("enemy"),
      start.name_of(piece),
    )
  )
}

// The triggers for a unit's wound or death. `present` are the units on the board after the blow.
fn of_blow(start: Puzzle, unit: Size, present: [Size]) -> List<(Size, Event)> {
  if present.has(unit) { return [(unit, :hurt)] }
  in_card_order(start, [(unit, Event.dies)] + of_allies(start, unit, present, :ally_dies))
}

fn of_allies(start: Puzzle, unit: Size, present: [Size], event: Event) -> List<(Size, Event)> {
  allies = present.filter(other => start.pieces[other].side == start.pieces[unit].side)
  in_card_order(start, allies.map(ally => (ally, event)))
}

test "an action's events come in README.md's order, and each one's triggers in the cards'" {
  for seed in 0..300 {
    start = listening(seed)
    before = Referee.new(start, 100).whole_board()
    for action in allowed_actions(start, Referee.new(start, 100)) {
      var judge = Referee.new(start, 100)
      judge.begin(action)
      (source, present) = (action.source, judge.whole_board())
      var expected = List<(Size, Event)>()
      if action.verb == :attack {
        expected.push((source, :attacks))
        if action.target is :unit(defender) {
          expected += of_blow(start, defender, present) + of_blow(start, source, present)
        }
      } else if start.card_of(source).is_unit {
        expected = of_allies(start, source, before, :ally_enters)
      } else {
        expected = in_card_order(start, before.map(unit => (unit, Event.spell)))
        for (unit, _) in copy expected { expected += of_blow(start, unit, present) }
      }

      expect judge.snapshot().waiting == expected
    }
  }
}
