// Proves that independent moves can be made in either order.
import ../footprint { Footprint, disturbs, is_within }
import ./locality { Twins, agree, cost_of, is_confined, moves_alike }
import ../model { Position }
import ../packed { is_in, only, same_members }
import ../rules { Move, Rules, foe, foe_lane, lanes }

// Says that if `a` and then `b` can be made, so can `b` and then `a`. They lead to the same table,
// with the same life, and each one's triggers finish in one order if they do in the other.
pub spec fn can_swap(rules: Rules, start: Position, a: Move, b: Move) -> Bool {
  opaque

  (after_a, after_b) = (start.after(rules, a), start.after(rules, b))
  if not start.is_sound() or not start.allows(rules, a) or not after_a.at_rest().allows(rules, b) {
    return true
  }

  (a_then_b, b_then_a) = (after_a.at_rest().after(rules, b), after_b.at_rest().after(rules, a))
  start.allows(rules, b)
    and after_b.at_rest().allows(rules, a)
    and a_then_b.at_rest() == b_then_a.at_rest()
    and a_then_b.queue == after_b.queue
    and b_then_a.queue == after_a.queue
}

pub proof fn independent_moves_swap(
  rules: Rules,
  start: Position,
  a: Move,
  b: Move,
  of_a: Footprint,
  of_b: Footprint,
) {
  require of_a.covers(rules, a),
    of_b.covers(rules, b),
    not disturbs(of_a, of_b),
    not disturbs(of_b, of_a)
  require start == start.at_rest()
  claim can_swap(rules, start, a, b)

  (after_a, after_b) = (start.after(rules, a).at_rest(), start.after(rules, b).at_rest())
  if start.is_sound() and start.allows(rules, a) and after_a.allows(rules, b) {
    leaves_alone(rules, start, a, of_a, of_b)
    allows_alike(rules, after_a, start, b, of_b)
    leaves_alone(rules, start, b, of_b, of_a)
    allows_alike(rules, start, after_b, a, of_a)
    making_a = Twins { rules, touched: of_a, first: start, second: after_b }
    making_b = Twins { rules, touched: of_b, first: start, second: after_a }
    moves_alike(making_a, a)
    moves_alike(making_b, b)
    meet(
      making_a,
      making_b,
      start.after(rules, a),
      start.after(rules, b),
      after_b.after(rules, a),
      after_a.after(rules, b),
    )
  }
}

// A move changes nothing that an independent one reads.
proof fn leaves_alone(rules: Rules, start: Position, move: Move, own: Footprint, other: Footprint) {
  require own.covers(rules, move), not disturbs(own, other), not disturbs(other, own)
  require start == start.at_rest(), start.is_sound(), start.mana >= cost_of(rules, move)
  claim agree(other, start, start.after(rules, move).at_rest())
  claim start.after(rules, move).at_rest().is_sound()
  claim own.gains or start.after(rules, move).mana == start.mana - cost_of(rules, move)
  claim own.pays or cost_of(rules, move) == 0

  moves_alike(Twins { rules, touched: own, first: start, second: start }, move)
  prove is_confined(own, start, start.after(rules, move))
}

// Only its cost can make a move illegal on one table and not on another that agrees with it.
proof fn allows_alike(rules: Rules, a: Position, b: Position, move: Move, touched: Footprint) {
  require touched.covers(rules, move), agree(touched, a, b), a.allows(rules, move)
  claim b.allows(rules, move) == (b.mana >= cost_of(rules, move))
  claim touched.pays or cost_of(rules, move) == 0

  if rules.tactics.get(move / lanes) is some(tactic) {
    copies = only(tactic.source) | tactic.earlier_copies
    prove touched.covers_use(rules, tactic, move % lanes)
    prove is_within(copies, touched.looks)
    prove move % lanes == foe_lane or is_in(touched.looks, move % lanes)
    prove tactic.verb != :attack or a.cells[tactic.source].attack == b.cells[tactic.source].attack
    same_members(a.held_among(copies), b.held_among(copies))
    if tactic.verb == :attack {
      same_members(a.board & rules.guards & tactic.targets, b.board & rules.guards & tactic.targets)
    }
  }
}

// Each number is written by only one of the moves, or else both add to it or take from it.
proof fn meet(
  making_a: Twins,
  making_b: Twins,
  after_a: Position,
  after_b: Position,
  b_then_a: Position,
  a_then_b: Position,
) {
  require making_a.first == making_b.first, making_a.first.moved == 0, making_a.first.is_sound()
  require making_a.second == after_b.at_rest(), making_b.second == after_a.at_rest()
  require making_a.are_in_step(after_a, b_then_a), making_b.are_in_step(after_b, a_then_b)
  require not disturbs(making_a.touched, making_b.touched),
    not disturbs(making_b.touched, making_a.touched)
  claim a_then_b.cells == b_then_a.cells
  claim a_then_b.board == b_then_a.board and a_then_b.life == b_then_a.life
  claim a_then_b.queue == after_b.queue and b_then_a.queue == after_a.queue
  claim if making_a.touched.gains { b_then_a.mana == after_a.mana }
  claim if making_b.touched.gains { a_then_b.mana == after_b.mana }

  (start, of_a, of_b) = (making_a.first, making_a.touched, making_b.touched)
  prove agree(of_a, after_a, b_then_a) and agree(of_b, after_b, a_then_b)
  prove is_confined(of_a, start, after_a) and is_confined(of_a, making_a.second, b_then_a)
  prove is_confined(of_b, start, after_b) and is_confined(of_b, making_b.second, a_then_b)
  boards_meet(
    of_a.places, of_b.places, after_a.board, after_b.board, b_then_a.board, a_then_b.board,
    start.board,
  )
  prove every p in 0..32 { a_then_b.cells[p] == b_then_a.cells[p] }
}

proof fn boards_meet(
  of_a: u32,
  of_b: u32,
  after_a: u32,
  after_b: u32,
  b_then_a: u32,
  a_then_b: u32,
  start: u32,
) {
  require (after_a ^ b_then_a) & of_a == 0, (after_b ^ a_then_b) & of_b == 0, of_a & of_b == 0
  require (start ^ after_a) & ~of_a == 0, (after_b ^ b_then_a) & ~of_a == 0
  require (start ^ after_b) & ~of_b == 0, (after_a ^ a_then_b) & ~of_b == 0
  claim a_then_b == b_then_a
}
