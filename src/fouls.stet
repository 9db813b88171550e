// Says in a player's words why the referee doesn't allow an action.
import ./puzzle { Action, Aim, Puzzle }
import ./referee { Foul, Referee }

pub fn explain(puzzle: Puzzle, judge: Referee, action: Action, foul: Foul) -> Text {
  match foul {
    :game_over => "the foe is already beaten"
    :not_available => unavailable(puzzle, judge, action)
    :too_costly => "it costs {referee.cost(puzzle, action)} mana, and you have {judge.mana}"
    :bad_target => bad_target(puzzle, judge, action)
    :too_many_triggers => panic("an action that isn't allowed sets off no triggers")
  }
}

fn unavailable(puzzle: Puzzle, judge: Referee, action: Action) -> Text {
  (card, status) = (puzzle.card_of(action.source), judge.pieces[action.source])
  name = puzzle.name_in_step(action.source)
  if puzzle.pieces[action.source].side == :enemy { return "{name} isn't yours" }
  if action.verb == :play {
    if status.zone != :hand { return "{name} isn't in your hand" }
    return "of the copies of {card.name} in your hand, the first is the one that's played"
  }

  if not card.is_unit { return "{name} isn't a unit" }
  if action.verb == :power and card.power is none { return "{name} has no power" }
  if status.zone != :board { return "{name} isn't on the board" }
  if status.is_ready { "{name} has no attack" } else { "{name} is tired" }
}

fn bad_target(puzzle: Puzzle, judge: Referee, action: Action) -> Text {
  card = puzzle.card_of(action.source)
  aim: Aim? = match action.verb {
    :play => card.play.aim
    :power => card.power?.aim
    :attack => none
  }

  if action.target is :unit(piece) and aim != :nothing {
    name = puzzle.name_in_step(piece)
    if judge.pieces[piece].zone != :board { return "{name} isn't on the board" }
    if aim is none and puzzle.pieces[piece].side == :player { return "{name} isn't an enemy" }
  }

  if aim is some(wanted) { return needs(wanted) }
  guard = judge.guards().first() else panic("only a guard stops an attack on the foe or an enemy")
  "{puzzle.name_of(guard)} is a guard, so the attack has to go to a guard"
}

table needs(aim: Aim) -> Str {
  :nothing  => "it takes no target"
  :anything => "it needs a unit or the foe as its target"
  :unit     => "it needs a unit as its target"
  :ally     => "it needs an ally as its target"
  :enemy    => "it needs an enemy unit as its target"
}
