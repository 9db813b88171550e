// Works out which moves are independent, from masks of what each one may read and write.
//
// If two moves are independent and can be made one after the other, then they can be made in the
// other order too, and lead to the same table, unless the foe is beaten on the way.
part proofs/footprint

import ./proofs/swap { can_swap }
import ./model { listeners, position_of, steps_of }
import ./packed { Piece, Pieces, Table, has, is_in, members, only }
import ./puzzle { Event }
import ./rules { Move, Rules, Step, Tactic, Trigger, foe, foe_lane, lanes, trigger, units_reached }

// What a move may read and write. The foe's life isn't here, since it only falls and nothing
// depends on it.
pub data Footprint {
  // The pieces that it only looks for, on the board or in the hand.
  looks: Pieces = 0,
  // Those that it may play, damage, summon or return. That may reset all of a unit's numbers.
  places: Pieces = 0,
  readies: Pieces = 0,
  // Boosts give the same sum in any order, so they don't clash with each other, as writes would.
  boosts: Pieces = 0,
  // The units whose attack it reads.
  fighters: Pieces = 0,
  pays: Bool = false,
  gains: Bool = false,
  // It may deal damage equal to the mana.
  measures: Bool = false,
  triggers: Set<Trigger> = Set(),
}

// Whatever touches a piece reads where it is.
pub inline fn Footprint.sees(self) -> Pieces { @looks | @places | @readies | @boosts | @fighters }

// A gain reads the mana too, since it stops at the limit.
pub inline fn Footprint.reads_mana(self) -> Bool { @gains or @measures }

// Two payments that are affordable in one order are affordable in the other, so paying only clashes
// with reading the mana.
pub fn disturbs(a: Footprint, b: Footprint) -> Bool {
  (a.places & b.sees()) | (a.readies & b.readies) | (a.boosts & b.fighters) != 0
    or (a.reads_mana() and (b.pays or b.gains))
}

const row_size = 16

// Each move has a row of words, with a bit for each move.
pub type Independence { rows: List<[u64; row_size]> }

// With this, no two moves are independent, so a search skips nothing.
pub fn Independence.empty(rules: Rules) -> Independence {
  claim every a: Move {
    every b: Move { not result.has(a, b) }
  }

  Independence { rows: List.filled(rules.move_count(), [u64(0); row_size]) }
}

pub fn Independence.of(rules: Rules) -> Independence {
  // Moves that it calls independent can be swapped, on any table.
  claim result.is_right_for(rules)

  footprints = rules.moves().map(move => (move, footprint_of(rules, move)))
  var found = Independence.empty(rules)
  for (a, first) in footprints {
    invariant found.is_right_for(rules)

    for (b, second) in footprints {
      if not disturbs(first, second) and not disturbs(second, first) {
        prove every now: Table { can_swap(rules, position_of(rules.layout, now), a, b) } by {
          swap.independent_moves_swap(rules, position_of(rules.layout, now), a, b, first, second)
        }

        found.add(a, b)
      }
    }
  }

  found
}

pub fn Independence.has(self, a: Move, b: Move) -> Bool {
  a < @rows.size and (@rows[a][b / 64] >> (b % 64)) & 1 == 1
}

fn Independence.add(edit self, a: Move, b: Move) {
  claim every x: Move {
    every y: Move { @has(x, y) == ((old self).has(x, y) or (x == a and y == b)) }
  }

  @rows[a][b / 64] |= u64(1) << (b % 64)
}

pub spec fn Independence.is_right_for(self, rules: Rules) -> Bool {
  every a: Move {
    every b: Move {
      if @has(a, b) {
        every now: Table { can_swap(rules, position_of(rules.layout, now), a, b) }
      }
    }
  }
}

// Follows all that a move could do on any table, through every trigger that it could set off.
pub fn footprint_of(rules: Rules, move: Move) -> Footprint {
  claim result.covers(rules, move)

  (tactic, lane) = (rules.tactics[move / lanes], move % lanes)
  var touched = footprint_of_use(rules, tactic, lane)
  spec used = touched
  touched.run(rules, tactic.steps, only(lane))
  proof still_covers_use(touched, used, rules, tactic, lane)
  touched
}

// Follows a move as far as its steps.
fn footprint_of_use(rules: Rules, tactic: Tactic, lane: Piece) -> Footprint {
  claim result.covers_use(rules, tactic, lane) and result.covers_triggers(rules)

  (source, target) = (only(tactic.source), only(lane) & ~foe)
  var touched = Footprint { looks: source | target | tactic.earlier_copies, pays: tactic.cost > 0 }
  match tactic.verb {
    :play if has(rules.units, tactic.source) => touched.enter(rules, source)
    :play => {
      touched.places = source
      touched.set_off(rules, :spell, rules.units)
    }
    :power => touched.readies = source
    :attack => {
      touched.looks |= rules.guards & tactic.targets
      (touched.readies, touched.fighters) = (source, source | target)
      touched.set_off(rules, :attacks, source)
      if target != 0 { touched.damage(rules, source | target) }
    }
  }

  touched
}

fn Footprint.run(edit self, rules: Rules, steps: [Step], target: Pieces) {
  claim @extends(old self, rules) and @covers_steps(rules, steps, target)

  for at, step in steps {
    invariant @extends(old self, rules) and @covers_steps(rules, steps[..at], target)

    @take_step(rules, step, target)
  }
}

fn Footprint.take_step(edit self, rules: Rules, step: Step, target: Pieces) {
  claim @extends(old self, rules) and @covers_step(rules, step, target)

  match step {
    :damage(reach, amount) => {
      if amount == :mana { @measures = true }
      @damage(rules, units_reached(reach, target))
    }
    :boost(reach, _, _) => @boosts |= units_reached(reach, target)
    :ready(reach) => @readies |= units_reached(reach, target)
    :recall(reach) => @places |= units_reached(reach, target)
    :recall_self(piece) => @places |= only(piece)
    :summon(copies) => @enter(rules, copies)
    :mana(_) => @gains = true
  }
}

// Any damage may kill.
fn Footprint.damage(edit self, rules: Rules, units: Pieces) {
  claim @extends(old self, rules) and @covers_damage(rules, units)

  @places |= units
  @set_off(rules, :hurt, units)
  @set_off(rules, :dies, units)
  @set_off(rules, :ally_dies, neighbors(rules, units))
}

fn Footprint.enter(edit self, rules: Rules, units: Pieces) {
  claim @extends(old self, rules) and @covers_entry(rules, units)

  @places |= units
  @set_off(rules, :ally_enters, neighbors(rules, units))
}

fn Footprint.set_off(edit self, rules: Rules, event: Event, units: Pieces) {
  claim @extends(old self, rules) and @covers_event(rules, event, units)

  hearers = units & rules.listeners[Int(event)]
  @looks |= hearers
  for unit in members(hearers) {
    invariant @extends(old self, rules) and is_within(hearers, @looks)
    invariant every p in 0..32 {
      if is_in(hearers, p) { is_in(_rest.left, p) or @triggers.has(trigger(event, p)) }
    }

    @follow(rules, trigger(event, unit))
  }
}

fn Footprint.follow(edit self, rules: Rules, fired: Trigger) {
  claim @extends(old self, rules) and @triggers.has(fired)

  if @triggers.add(fired) { @run(rules, rules.triggers[fired], 0) }
}

// Returns the units that are on the same side as one of these, and aren't that one.
fn neighbors(rules: Rules, units: Pieces) -> Pieces {
  claim every p in 0..32 {
    if is_in(units, p) { is_within(rules.others_beside(p), result) }
  }

  var found: Pieces = 0
  for unit in members(units) {
    invariant every p in 0..32 {
      if is_in(units, p) {
        is_in(_rest.left, p) or is_within(rules.others_beside(p), found)
      }
    }

    found |= rules.others_beside(unit)
  }

  found
}

// Says that a footprint has all that a move's own steps touch, and all that its triggers do.
pub spec fn Footprint.covers(self, rules: Rules, move: Move) -> Bool {
  tactic = rules.tactics.get(move / lanes) else return false
  @covers_use(rules, tactic, move % lanes)
    and @covers_steps(rules, tactic.steps, only(move % lanes))
    and @covers_triggers(rules)
}

pub spec fn Footprint.covers_use(self, rules: Rules, tactic: Tactic, lane: Piece) -> Bool {
  opaque

  (source, target) = (only(tactic.source), only(lane) & ~foe)
  is_within(source | target | tactic.earlier_copies, @looks)
    and (tactic.cost == 0 or @pays)
    and match tactic.verb {
      :play if is_in(rules.units, tactic.source) => @covers_entry(rules, source)
      :play => is_within(source, @places) and @covers_event(rules, :spell, rules.units)
      :power => is_within(source, @readies)
      :attack => is_within(rules.guards & tactic.targets, @looks)
        and is_within(source, @readies)
        and is_within(source | target, @fighters)
        and @covers_event(rules, :attacks, source)
        and (lane == foe_lane or @covers_damage(rules, source | target))
    }
}

pub spec fn Footprint.covers_triggers(self, rules: Rules) -> Bool {
  every fired in @triggers { @covers_steps(rules, steps_of(rules, fired), 0) }
}

pub spec fn Footprint.covers_steps(self, rules: Rules, steps: [Step], target: Pieces) -> Bool {
  every step in steps { @covers_step(rules, step, target) }
}

pub spec fn Footprint.covers_step(self, rules: Rules, step: Step, target: Pieces) -> Bool {
  opaque

  match step {
    :damage(reach, amount) =>
      (amount != :mana or @measures) and @covers_damage(rules, units_reached(reach, target))
    :boost(reach, _, _) => is_within(units_reached(reach, target), @boosts)
    :ready(reach) => is_within(units_reached(reach, target), @readies)
    :recall(reach) => is_within(units_reached(reach, target), @places)
    :recall_self(piece) => is_within(only(piece), @places)
    :summon(copies) => @covers_entry(rules, copies)
    :mana(_) => @gains
  }
}

pub spec fn Footprint.covers_damage(self, rules: Rules, units: Pieces) -> Bool {
  is_within(units, @places)
    and @covers_event(rules, :hurt, units)
    and @covers_event(rules, :dies, units)
    and every p in 0..32 {
      if is_in(units, p) { @covers_event(rules, :ally_dies, rules.others_beside(p)) }
    }
}

pub spec fn Footprint.covers_entry(self, rules: Rules, units: Pieces) -> Bool {
  is_within(units, @places) and every p in 0..32 {
    if is_in(units, p) { @covers_event(rules, :ally_enters, rules.others_beside(p)) }
  }
}

pub spec fn Footprint.covers_event(self, rules: Rules, event: Event, units: Pieces) -> Bool {
  every p in 0..32 {
    if is_in(units, p) and is_in(listeners(rules, event), p) {
      is_in(@looks, p) and @triggers.has(trigger(event, p))
    }
  }
}

pub spec fn is_within(part: Pieces, whole: Pieces) -> Bool {
  every p in 0..32 {
    if is_in(part, p) { is_in(whole, p) }
  }
}
