// What a puzzle's cards could do to a piece, judged by their text alone. An answer may allow for
// more than any line of play does, but never for less.
import ./packed { Piece, Unit }
import ./puzzle { Aim, Effect, Puzzle, Who, max_stat }

pub fn may_be_in_hand(puzzle: Puzzle, piece: Piece) -> Bool {
  puzzle.pieces[piece].zone == :hand or may_be_returned(puzzle, piece)
}

fn may_be_returned(puzzle: Puzzle, piece: Piece) -> Bool {
  card = puzzle.card_of(piece)
  if puzzle.pieces[piece].side == :enemy { return false }
  if card.effects().has(:recall(:itself)) { return true }
  card.is_unit and puzzle.cards.any(other => {
    other.effects().any(effect => effect is :recall(who) and who != :itself)
  })
}

pub fn may_be_removed(puzzle: Puzzle, unit: Unit) -> Bool {
  any owner in 0..puzzle.pieces.size {
    uses(puzzle, owner).any(((aim, effect, _)) => {
      effect is :recall(who) and may_reach(puzzle, owner, who, aim, unit)
    })
  }
}

// Returns an attack and a health that a unit can never go above.
pub fn largest_stats(puzzle: Puzzle, unit: Unit) -> (Int, Int) {
  var attack: Int = puzzle.card_of(unit).attack, health: Int = puzzle.card_of(unit).health
  for owner in 0..puzzle.pieces.size {
    for (aim, effect, times) in uses(puzzle, owner) {
      if effect is :boost(who, more_attack, more_health)
          and may_reach(puzzle, owner, who, aim, unit) {
        attack += times * more_attack
        health += times * more_health
      }
    }
  }

  (min(attack, max_stat), min(health, max_stat))
}

// Returns each of a piece's effects, what it's aimed at, and how often it can happen. Any boost
// reaches the limit in `max_stat` times, so that stands for no end.
fn uses(puzzle: Puzzle, piece: Piece) -> List<(Aim, Effect, Int)> {
  card = puzzle.card_of(piece)
  plays = if may_be_returned(puzzle, piece) { max_stat } else { Int(may_be_in_hand(puzzle, piece)) }
  var found = card.play.effects.map(effect => (card.play.aim, effect, plays))
  if card.power is some(power) {
    for effect in power.effects { found.push((power.aim, effect, max_stat)) }
  }

  for _, effects in card.triggers {
    for effect in effects { found.push((Aim.nothing, effect, max_stat)) }
  }

  found
}

fn may_reach(puzzle: Puzzle, owner: Piece, who: Who, aim: Aim, unit: Unit) -> Bool {
  side = puzzle.pieces[unit].side
  match who {
    :target => aim != if side == :player { Aim.enemy } else { Aim.ally }
    :itself => unit == owner
    :foe => false
    :allies => side == puzzle.pieces[owner].side
    :enemies => side != puzzle.pieces[owner].side
    :everyone => true
  }
}
