// Remembers the moves whose triggers didn't finish. One of those can take as long as thousands of
// other moves, and does the same on every table that has the same units within its reach.
part proofs/stalls

import ./footprint { Footprint, footprint_of }
import ./game { Game, Outcome }
import ./layout { Layout, Number, life_field }
import ./lesson {
  Lesson, is_in_play_and_can_pay, deciding_bits, decides, have_same_reads, is_in_bounds,
  needed_bits,
}
import ./model { Position, position_of }
import ./packed { Table }
import ./proofs/locality { Twins, cost_of, fall_alike, fires_alike, moves_alike }
import ./rules { Move, Rules }
import ./words { Words, masks_each }

// It starts again after this many, which take about 20 MB.
const capacity = 200_000

// `damage` is what the foe had taken by the time that the game gave up.
data Stall { outcome: Outcome, damage: Int, before: ProofOnly<Table> }

// The mask makes a move's key from a table.
data Scope { mask: Words<2>, touched: ProofOnly<Footprint> }

pub type Stalls {
  pub readonly rules: read Rules,
  // There's one for each move that has stalled.
  scopes: Map<Move, Scope> = Map(),
  known: Map<(Move, Words<2>), Stall> = Map(),
}
  claim every move, scope in @scopes { scope.is_for(@rules, move) }
  claim every (move, key), stall in @known {
    @scopes.get(move) is some(scope)
      and key == Words<2>.of(stall.before).both(scope.mask)
      and stall.was_seen(@rules, move)
  }

pub fn Stalls.new(rules: Rules) -> Stalls {
  claim identical(result.rules, rules)

  Stalls { rules }
}

// Does what `Game.make` does. If the triggers don't finish, it may leave the game's table alone.
pub inline fn Stalls.make(edit self, edit game: Game, move: Move) -> Outcome {
  spec end = position_of((old @rules).layout, (old game).now()).after(old @rules, move)
  claim identical(@rules, old @rules)
  claim if is_in_play_and_can_pay(@rules, (old game).now(), move) { result.is_true_of(@rules, end) }
  claim if result is :done | :won { game.has_reached(@rules, end, result) }

  before = game.now()
  if @recall(before, move) is some(outcome) { return outcome }
  outcome = game.make(@rules, move)
  if outcome is :endless(_) | :stopped { @remember(before, move, outcome, game.now()) }
  outcome
}

fn Stalls.recall(self, now: Table, move: Move) -> Outcome? {
  // Whichever table it was seen on, what it says is true of this one.
  claim if result is some(outcome) {
    outcome is :endless(_) | :stopped
      and if is_in_play_and_can_pay(@rules, now, move) {
        outcome.is_true_of(@rules, position_of(@rules.layout, now).after(@rules, move))
      }
  }

  scope = try @scopes.get(move)
  stall = try @known.get((move, Words<2>.of(now).both(scope.mask)))
  if now.get(life_field) <= stall.damage { return none }
  proof stalls_again(stall, scope, @rules, move, now)
  stall.outcome
}

fn Stalls.remember(edit self, before: Table, move: Move, outcome: Outcome, after: Table) {
  spec end = position_of((old @rules).layout, before).after(old @rules, move)
  proved require outcome is :endless(_) | :stopped and outcome.is_true_of(@rules, end)
  proved require after.get(life_field) == end.life
  claim identical(@rules, old @rules)

  if not is_in_bounds(@rules, before, move) {
    panic("a table has a number beyond the game's limits")
  }

  if @known.size == capacity { @known.clear() }
  if not @scopes.has(move) { @scopes[move] = Scope.of(@rules, move) }
  damage = before.get(life_field) - after.get(life_field)
  @known[(move, Words<2>.of(before).both(@scopes[move].mask))] = Stall {
    outcome,
    damage,
    before: proof_only(before),
  }
}

// Whether a chain is seen to repeat depends on the numbers that it only changes, too.
fn Scope.of(rules: Rules, move: Move) -> Scope {
  claim result.is_for(rules, move)

  touched = footprint_of(rules, move)
  changed = touched.places | touched.boosts
  wider = Footprint {
    ..copy touched,
    places: changed,
    readies: touched.readies | touched.places,
    fighters: touched.fighters | changed,
  }

  mask = deciding_bits(rules.layout, wider)
  prove every number: Number {
    needed_bits(touched, number, rules.layout.field(number).mask) & ~rules.layout.bits(mask, number)
      == 0
  } by {
    needs_no_less(
      touched,
      wider,
      number,
      rules.layout.field(number).mask,
      rules.layout.bits(mask, number),
    )
  }

  prove Words<2>.of(mask).whole() == mask
  Scope { mask: Words<2>.of(mask), touched: proof_only(touched) }
}
