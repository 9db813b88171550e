// An enemy that `return` removes is gone for the turn. It differs from a dead one in just one way:
// `summon` brings back a dead unit, but misses one that's gone.
//
// The referee always knows which enemies are gone. A packed table tracks that only where it may
// matter, since telling gone from dead makes two tables out of one. That slows a search, and adds
// to the count that the report gives and that `--max-states` limits. It's decided in two stages:
//
// 1. `may_need_tracking`, below, reads the cards, and the layout gives a bit to each enemy that it
//    names. It takes no time on a puzzle of any size. But it can't see whether a trigger will ever
//    fire, so it names some enemies that no summon ever misses.
// 2. gone_trial.stet then plays every line with and without those bits, and stops tracking if none
//    goes differently. It sees what really happens, but it has to give up on a large puzzle. That
//    puzzle keeps its tracking, which can cost tables but never a win.
//
// `Rules.gone_tracked` has the enemies that are left. Any other that's gone looks dead.
import ./packed { Piece }
import ./potential { may_be_removed }
import ./puzzle { Event, Puzzle }

// Says whether the cards allow a summon to look for a piece after it's gone.
pub fn may_need_tracking(puzzle: Puzzle, piece: Piece) -> Bool {
  start = puzzle.pieces[piece]
  if start.side != :enemy or not may_be_removed(puzzle, piece) { return false }
  match enemy_summons_of(puzzle, start.card) {
    [] => false
    // A unit that dies only once can bring this one in, or miss it, but not both.
    [(card, :dies)] if enemy_summons_of(puzzle, card).is_empty() => start.zone == :board
    else => true
  }
}

// Returns the card and the event for each of the enemy's effects that summon a card.
fn enemy_summons_of(puzzle: Puzzle, card: Size) -> List<(Size, Event)> {
  var found = List<(Size, Event)>()
  for owner in puzzle.pieces {
    for event, effects in puzzle.cards[owner.card].triggers {
      if owner.side == :enemy and event != :attacks {
        found.grow_by(effects.count(effect => effect == :summon(card)), (owner.card, event))
      }
    }
  }

  found
}
