// Proves that a move reads and writes only what its footprint says.
//
// It makes the move on two tables that agree on what the footprint reads, and shows that they stay
// in step through each of its effects and triggers.
import ../footprint { Footprint, is_within }
import ../model { Cell, Edit, Position, listeners, steps_of, triggers_of }
import ../packed { Piece, Pieces, is_in, only, same_members }
import ../puzzle { Event, max_stat }
import ../rules { Move, Rules, Step, Tactic, Trigger, foe, foe_lane, lanes, trigger, units_reached }

// Says that two positions are the same in all that a footprint reads.
pub spec fn agree(touched: Footprint, a: Position, b: Position) -> Bool {
  (a.board ^ b.board) & touched.sees() == 0
    and (not touched.reads_mana() or a.mana == b.mana)
    and every p in 0..32 {
      (not is_in(touched.sees(), p) or a.cells[p].held == b.cells[p].held)
        and (not is_in(touched.sees(), p) or a.cells[p].gone == b.cells[p].gone)
        and (not is_in(touched.readies, p) or a.cells[p].ready == b.cells[p].ready)
        and (not is_in(touched.places, p) or a.cells[p].health == b.cells[p].health)
        and (not is_in(touched.fighters, p) or a.cells[p].attack == b.cells[p].attack)
    }
}

// Says that only what a footprint writes has changed since the start, apart from the mana.
pub spec fn is_confined(touched: Footprint, start: Position, now: Position) -> Bool {
  (start.board ^ now.board) & ~touched.places == 0
    and now.moved & ~(start.moved | touched.places) == 0
    and now.life <= start.life
    and every p in 0..32 {
      is_in(touched.places, p)
        or (now.cells[p].held == start.cells[p].held
          and now.cells[p].gone == start.cells[p].gone
          and (is_in(touched.readies, p) or now.cells[p].ready == start.cells[p].ready)
          and (is_in(touched.boosts, p)
            or (now.cells[p].attack == start.cells[p].attack
              and now.cells[p].health == start.cells[p].health)))
    }
}

// A move that's being made on two tables, and where it started on each.
pub spec data Twins { rules: Rules, touched: Footprint, first: Position, second: Position }

// Says that the move has done the same to both.
pub spec fn Twins.are_in_step(self, a: Position, b: Position) -> Bool {
  opaque

  agree(@touched, a, b)
    and a.is_sound()
    and b.is_sound()
    and is_confined(@touched, @first, a)
    and is_confined(@touched, @second, b)
    and a.queue == b.queue
    and (every fired in a.queue { @touched.triggers.has(fired) })
    and fall_alike(@first.life, a.life, @second.life, b.life)
    and every p in 0..32 { @change_alike(p, is_in(a.moved, p), a.cells[p], b.cells[p]) }
}

// A unit that has entered or left is the same in both. Any other has had the same boosts.
pub spec fn Twins.change_alike(self, p: Piece, has_moved: Bool, a: Cell, b: Cell) -> Bool {
  (first, second) = (@first.cells[p], @second.cells[p])
  if has_moved {
    return a.attack == b.attack and a.health == b.health and a.ready == b.ready
  }

  rise_alike(first.attack, a.attack, second.attack, b.attack)
    and (is_in(@touched.boosts, p) or (a.attack == first.attack and b.attack == second.attack))
    and (is_in(@touched.places, p) or rise_alike(first.health, a.health, second.health, b.health))
    and (is_in(@touched.readies, p) or (a.ready == first.ready and b.ready == second.ready))
}

// Says that two numbers have had the same amount added, and stopped at the limit.
pub spec fn rise_alike(a_was: Int, a: Int, b_was: Int, b: Int) -> Bool {
  a_was <= a
    and b_was <= b
    and (a == max_stat or b == min(b_was + a - a_was, max_stat))
    and (b == max_stat or a == min(a_was + b - b_was, max_stat))
}

// Says that two numbers have had the same amount taken, and stopped at 0.
pub spec fn fall_alike(a_was: Int, a: Int, b_was: Int, b: Int) -> Bool {
  (a == 0 or b == max(b_was - (a_was - a), 0)) and (b == 0 or a == max(a_was - (b_was - b), 0))
}

// The whole move, with all its triggers, does the same to both tables.
pub proof fn moves_alike(twins: Twins, move: Move) {
  require twins.touched.covers(twins.rules, move), agree(twins.touched, twins.first, twins.second)
  require twins.first.is_sound(), twins.second.is_sound()
  require twins.first == twins.first.at_rest(), twins.second == twins.second.at_rest()
  require twins.first.mana >= cost_of(twins.rules, move),
    twins.second.mana >= cost_of(twins.rules, move)
  claim twins.are_in_step(
    twins.first.after(twins.rules, move),
    twins.second.after(twins.rules, move),
  )
  claim twins.touched.gains
    or (twins.first.after(twins.rules, move).mana == twins.first.mana - cost_of(twins.rules, move)
      and twins.second.after(twins.rules, move).mana
        == twins.second.mana - cost_of(twins.rules, move))

  (rules, lane) = (twins.rules, move % lanes)
  if rules.tactics.get(move / lanes) is some(tactic) {
    (a, b) = (twins.first.begun(rules, tactic, lane), twins.second.begun(rules, tactic, lane))
    begins_alike(twins, tactic, lane)
    runs_alike(twins, a, b, tactic.steps, only(lane))
    fires_alike(
      twins,
      a.run(rules, tactic.steps, only(lane)),
      b.run(rules, tactic.steps, only(lane)),
      rules.max_triggers,
    )
  }
}

pub spec fn cost_of(rules: Rules, move: Move) -> Int {
  rules.tactics.get(move / lanes)?.cost else 0
}

// Says that both are still in step after something, which left the mana alone unless it may gain.
spec fn Twins.go_on(self, a: Position, next_a: Position, b: Position, next_b: Position) -> Bool {
  @are_in_step(next_a, next_b)
    and (@touched.gains or (next_a.mana == a.mana and next_b.mana == b.mana))
}

proof fn begins_alike(twins: Twins, tactic: Tactic, lane: Piece) {
  require twins.touched.covers_use(twins.rules, tactic, lane),
    agree(twins.touched, twins.first, twins.second)
  require twins.first.is_sound(), twins.second.is_sound()
  require twins.first == twins.first.at_rest(), twins.second == twins.second.at_rest()
  require twins.first.mana >= tactic.cost, twins.second.mana >= tactic.cost
  claim twins.are_in_step(
    twins.first.begun(twins.rules, tactic, lane),
    twins.second.begun(twins.rules, tactic, lane),
  )
  claim twins.first.begun(twins.rules, tactic, lane).mana == twins.first.mana - tactic.cost
  claim twins.second.begun(twins.rules, tactic, lane).mana == twins.second.mana - tactic.cost

  a = Position { ..twins.first, mana: twins.first.mana - tactic.cost }
  b = Position { ..twins.second, mana: twins.second.mana - tactic.cost }
  prove twins.are_in_step(a, b)
  match tactic.verb {
    :play => plays_alike(twins, a, b, tactic.source)
    :power => edits_alike(twins, a, b, only(tactic.source), :ready(0))
    :attack => attacks_alike(twins, a, b, tactic.source, lane)
  }
}

proof fn plays_alike(twins: Twins, a: Position, b: Position, piece: Piece) {
  require twins.are_in_step(a, b), is_within(only(piece), twins.touched.places)
  require if is_in(twins.rules.units, piece) {
    twins.touched.covers_entry(twins.rules, only(piece))
  } else {
    twins.touched.covers_event(twins.rules, :spell, twins.rules.units)
  }

  claim twins.are_in_step(a.played(twins.rules, piece), b.played(twins.rules, piece))

  edits_alike(twins, a, b, only(piece), :hold(0))
  (spent_a, spent_b) = (a.edited(only(piece), :hold(0)), b.edited(only(piece), :hold(0)))
  if is_in(twins.rules.units, piece) {
    enters_alike(twins, spent_a, spent_b, piece)
  } else {
    wakes_board_alike(twins, spent_a, spent_b, :spell, twins.rules.units)
  }
}

proof fn attacks_alike(twins: Twins, a: Position, b: Position, attacker: Piece, lane: Piece) {
  require twins.are_in_step(a, b), is_within(only(attacker), twins.touched.readies)
  require is_in(twins.touched.fighters, attacker),
    twins.touched.covers_event(twins.rules, :attacks, only(attacker))
  require lane == foe_lane
    or (is_in(twins.touched.fighters, lane)
      and twins.touched.covers_damage(twins.rules, only(attacker) | only(lane)))
  claim twins.are_in_step(
    a.attacked(twins.rules, attacker, lane),
    b.attacked(twins.rules, attacker, lane),
  )

  (rules, source) = (twins.rules, only(attacker))
  (blow, reply) = (a.cells[attacker].attack, a.cells[lane].attack)
  prove blow == b.cells[attacker].attack
    and blow >= 0
    and (lane == foe_lane or reply == b.cells[lane].attack)
  edits_alike(twins, a, b, source, :ready(0))
  wakes_alike(twins, a.edited(source, :ready(0)), b.edited(source, :ready(0)), :attacks, source)
  tired_a = a.edited(source, :ready(0)).woken(rules, :attacks, source)
  tired_b = b.edited(source, :ready(0)).woken(rules, :attacks, source)
  if lane == foe_lane {
    strikes_alike(twins, tired_a, tired_b, blow)
  } else {
    damages_alike(twins, tired_a, tired_b, only(lane), blow)
    if reply > 0 {
      damages_alike(
        twins,
        tired_a.damaged(rules, only(lane), blow),
        tired_b.damaged(rules, only(lane), blow),
        source,
        reply,
      )
    }
  }
}

pub proof fn fires_alike(twins: Twins, a: Position, b: Position, count: Int) {
  require twins.are_in_step(a, b), twins.touched.covers_triggers(twins.rules)
  claim twins.go_on(a, a.fired(twins.rules, count), b, b.fired(twins.rules, count))
  decreases count

  if count > 0 and a.queue.first() is some(first) {
    (rest_a, rest_b) =
      (Position { ..a, queue: a.queue[1..] }, Position { ..b, queue: b.queue[1..] })
    runs_alike(twins, rest_a, rest_b, steps_of(twins.rules, first), 0)
    fires_alike(twins, a.fired_once(twins.rules), b.fired_once(twins.rules), count - 1)
  }
}

proof fn runs_alike(twins: Twins, a: Position, b: Position, steps: [Step], target: Pieces) {
  require twins.are_in_step(a, b), twins.touched.covers_steps(twins.rules, steps, target)
  claim twins.go_on(a, a.run(twins.rules, steps, target), b, b.run(twins.rules, steps, target))

  if steps.last() is some(last) {
    (rules, earlier) = (twins.rules, steps[..steps.size - 1])
    runs_alike(twins, a, b, earlier, target)
    steps_alike(twins, a.run(rules, earlier, target), b.run(rules, earlier, target), last, target)
  }
}

proof fn steps_alike(twins: Twins, a: Position, b: Position, step: Step, target: Pieces) {
  require twins.are_in_step(a, b), twins.touched.covers_step(twins.rules, step, target)
  claim twins.go_on(
    a,
    a.stepped(twins.rules, step, target),
    b,
    b.stepped(twins.rules, step, target),
  )

  rules = twins.rules
  match step {
    :damage(reach, amount) => {
      (units, points) = (units_reached(reach, target), a.points(amount))
      sees_alike(twins, a, b, units)
      damages_alike(twins, a, b, units & a.board, points)
      damages_alike(
        twins,
        a.struck(rules, points),
        b.struck(rules, points),
        units & a.board,
        points,
      )
    }
    :boost(reach, attack, health) => {
      sees_alike(twins, a, b, units_reached(reach, target))
      edits_alike(twins, a, b, units_reached(reach, target) & a.board, :boost(attack, health))
    }
    :ready(reach) => {
      sees_alike(twins, a, b, units_reached(reach, target))
      edits_alike(twins, a, b, units_reached(reach, target) & a.board & rules.friendly, :ready(1))
    }
    :recall(reach) => {
      sees_alike(twins, a, b, units_reached(reach, target))
      recalls_alike(twins, a, b, units_reached(reach, target) & a.board)
    }
    :recall_self(piece) => recalls_alike(twins, a, b, only(piece))
    :summon(copies) => {
      sees_alike(twins, a, b, copies)
      tracked = copies & rules.gone_tracked
      sees_alike(twins, a, b, tracked)
      away = copies & ~(a.board | a.held_among(copies) | a.gone_among(tracked))
      prove away == copies & ~(b.board | b.held_among(copies) | b.gone_among(tracked))
      if away != 0 { enters_alike(twins, a, b, away.trailing_zeros()) }
    }
    :mana(_) => {}
  }
}

proof fn sees_alike(twins: Twins, a: Position, b: Position, pieces: Pieces) {
  require twins.are_in_step(a, b), is_within(pieces, twins.touched.sees())
  claim pieces & a.board == pieces & b.board and a.held_among(pieces) == b.held_among(pieces)
  claim a.gone_among(pieces) == b.gone_among(pieces)

  prove agree(twins.touched, a, b)

  same_members(pieces & a.board, pieces & b.board)
}

proof fn strikes_alike(twins: Twins, a: Position, b: Position, amount: Int) {
  require twins.are_in_step(a, b), amount >= 0
  claim twins.are_in_step(a.struck(twins.rules, amount), b.struck(twins.rules, amount))
}

proof fn damages_alike(twins: Twins, a: Position, b: Position, units: Pieces, amount: Int) {
  require twins.are_in_step(a, b), twins.touched.covers_damage(twins.rules, units), amount >= 0
  claim twins.are_in_step(
    a.damaged(twins.rules, units, amount),
    b.damaged(twins.rules, units, amount),
  )

  prove agree(twins.touched, a, b)

  dead = a.dying_among(units, amount)
  same_members(dead, b.dying_among(units, amount))
  edits_alike(twins, a, b, units, :wound(amount))
  (hit_a, hit_b) = (a.edited(units, :wound(amount)), b.edited(units, :wound(amount)))
  if dead == 0 {
    mourns_alike(twins, hit_a, hit_b, units, dead)
  } else {
    removes_alike(twins, hit_a, hit_b, dead)
    mourns_alike(twins, hit_a.removed(dead), hit_b.removed(dead), units, dead)
  }
}

proof fn mourns_alike(twins: Twins, a: Position, b: Position, units: Pieces, dead: Pieces) {
  require twins.are_in_step(a, b), twins.touched.covers_damage(twins.rules, units)
  claim twins.are_in_step(a.mourned(twins.rules, units, dead), b.mourned(twins.rules, units, dead))
  decreases units

  if units != 0 {
    (rules, unit) = (twins.rules, units.trailing_zeros())
    wakes_alike(twins, a, b, :hurt, only(unit))
    (earlier, later) = rules.others_around(unit)
    wakes_board_alike(twins, a, b, :ally_dies, earlier)
    (next_a, next_b) =
      (a.woken(rules, :ally_dies, a.board & earlier), b.woken(rules, :ally_dies, b.board & earlier))
    wakes_alike(twins, next_a, next_b, :dies, only(unit))
    wakes_board_alike(
      twins,
      next_a.woken(rules, :dies, only(unit)),
      next_b.woken(rules, :dies, only(unit)),
      :ally_dies,
      later,
    )
    mourns_alike(
      twins,
      a.mourned_one(rules, unit, dead),
      b.mourned_one(rules, unit, dead),
      units & (units - 1),
      dead,
    )
  }
}

proof fn enters_alike(twins: Twins, a: Position, b: Position, unit: Piece) {
  require twins.are_in_step(a, b), is_in(twins.touched.places, unit)
  require twins.touched.covers_event(twins.rules, :ally_enters, twins.rules.others_beside(unit))
  claim twins.are_in_step(a.entered(twins.rules, unit), b.entered(twins.rules, unit))

  (rules, others) = (twins.rules, twins.rules.others_beside(unit))
  wakes_board_alike(twins, a, b, :ally_enters, others)
  (greeted_a, greeted_b) =
    (a.woken(rules, :ally_enters, a.board & others), b.woken(rules, :ally_enters, b.board & others))
  places_alike(
    twins,
    greeted_a,
    greeted_b,
    only(unit),
    rules.bodies.get(unit) else packed.no_body,
    true,
  )
}

proof fn recalls_alike(twins: Twins, a: Position, b: Position, pieces: Pieces) {
  require twins.are_in_step(a, b), is_within(pieces, twins.touched.places)
  claim twins.are_in_step(a.recalled(twins.rules, pieces), b.recalled(twins.rules, pieces))

  sees_alike(twins, a, b, pieces)
  present = pieces & a.board
  removes_alike(twins, a, b, present)
  (left_a, left_b, own) = (a.removed(present), b.removed(present), pieces & twins.rules.friendly)
  edits_alike(twins, left_a, left_b, own, :hold(1))
  edits_alike(
    twins,
    left_a.edited(own, :hold(1)),
    left_b.edited(own, :hold(1)),
    pieces & twins.rules.gone_tracked,
    :gone,
  )
}

proof fn removes_alike(twins: Twins, a: Position, b: Position, units: Pieces) {
  require twins.are_in_step(a, b), is_within(units, twins.touched.places)
  claim twins.are_in_step(a.removed(units), b.removed(units))

  places_alike(twins, a, b, units, packed.no_body, false)
}

proof fn places_alike(
  twins: Twins,
  a: Position,
  b: Position,
  units: Pieces,
  body: packed.Body,
  is_present: Bool,
) {
  require twins.are_in_step(a, b), is_within(units, twins.touched.places)
  claim twins.are_in_step(a.placed(units, body, is_present), b.placed(units, body, is_present))

  same_members(units & twins.touched.places, units)
}

proof fn edits_alike(twins: Twins, a: Position, b: Position, pieces: Pieces, change: Edit) {
  require twins.are_in_step(a, b)
  require match change {
    :hold(_) | :gone => is_within(pieces, twins.touched.places)
    :wound(amount) => amount >= 0 and is_within(pieces, twins.touched.places)
    :ready(_) => is_within(pieces, twins.touched.readies)
    :boost(attack, health) =>
      attack >= 0 and health >= 0 and is_within(pieces, twins.touched.boosts)
    :reset(_) => false
  }

  claim twins.are_in_step(a.edited(pieces, change), b.edited(pieces, change))
}

// Sets off those of some units that are on the board.
proof fn wakes_board_alike(twins: Twins, a: Position, b: Position, event: Event, units: Pieces) {
  require twins.are_in_step(a, b), twins.touched.covers_event(twins.rules, event, units)
  claim twins.are_in_step(
    a.woken(twins.rules, event, a.board & units),
    b.woken(twins.rules, event, b.board & units),
  )

  hearers = units & listeners(twins.rules, event)
  sees_alike(twins, a, b, hearers)
  prove a.board & units & listeners(twins.rules, event)
    == b.board & units & listeners(twins.rules, event)
  wakes_alike(twins, a, b, event, a.board & units)
}

proof fn wakes_alike(twins: Twins, a: Position, b: Position, event: Event, units: Pieces) {
  require twins.are_in_step(a, b), twins.touched.covers_event(twins.rules, event, units)
  claim twins.are_in_step(a.woken(twins.rules, event, units), b.woken(twins.rules, event, units))

  are_followed(twins.touched, event, units & listeners(twins.rules, event))
}

proof fn are_followed(touched: Footprint, event: Event, units: Pieces) {
  require every p in 0..32 {
    if is_in(units, p) { touched.triggers.has(trigger(event, p)) }
  }

  claim every fired in triggers_of(event, units) { touched.triggers.has(fired) }
  decreases units

  if units != 0 { are_followed(touched, event, units & (units - 1)) }
}
