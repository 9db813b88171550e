// What a move does, in plain numbers and with no layout, log or memo. Only proofs use it. The game
// is proved to follow it, so what's proved of it holds for the game.
import ./layout { Layout }
import ./packed { Body, Piece, Pieces, Table, is_in, no_body, only }
import ./puzzle { Amount, Event, max_stat }
import ./rules {
  Move, Reach, Rules, Step, Tactic, Trigger, aimed, foe, foe_lane, lanes, trigger, units_reached,
}

// What a table says about one piece, apart from whether it's on the board.
pub spec data Cell {
  held: Int = 0,
  gone: Int = 0,
  attack: Int = 0,
  health: Int = 0,
  ready: Int = 0,
}

// A table, the triggers that are waiting, and the units that have entered or left in this move.
pub spec data Position {
  mana: Int,
  life: Int,
  board: Pieces,
  cells: [Cell],
  queue: [Trigger],
  moved: Pieces,
} where cells.size == 32

pub spec fn position_of(layout: Layout, now: Table) -> Position {
  Position {
    mana: layout.value(now, :mana),
    life: layout.value(now, :life),
    board: u32(layout.value(now, :board)),
    cells: range_list(0, 32).map(piece => cell_of(layout, now, piece)),
    queue: [],
    moved: 0,
  }
}

pub spec fn cell_of(layout: Layout, now: Table, piece: Int) -> Cell {
  if piece < 0 or piece >= 32 { return Cell {} }
  if piece >= 15 { return Cell { held: layout.value(now, :hand(piece)) } }
  Cell {
    held: layout.value(now, :hand(piece)),
    gone: layout.value(now, :gone(piece)),
    attack: layout.value(now, :attack(piece)),
    health: layout.value(now, :health(piece)),
    ready: layout.value(now, :ready(piece)),
  }
}

// Just the table, as the next move finds it.
pub spec fn Position.at_rest(self) -> Position { Position { ..self, queue: [], moved: 0 } }

// Says that the mana and each attack and health are within the game's limit.
pub spec fn Position.is_sound(self) -> Bool {
  0 <= @mana <= max_stat and @life >= 0 and every p in 0..32 {
    0 <= @cells[p].attack <= max_stat and @cells[p].health <= max_stat
  }
}

// Returns the lanes that a tactic can be aimed at.
pub spec fn Position.targets(self, rules: Rules, tactic: Tactic) -> Pieces {
  source = @cells[tactic.source]
  is_usable = match tactic.verb {
    :play => @held_among(only(tactic.source) | tactic.earlier_copies) == only(tactic.source)
    :power => source.ready == 1
    :attack => source.ready == 1 and source.attack != 0
  }

  if tactic.cost > @mana or not is_usable { return 0 }
  guards = @board & rules.guards & tactic.targets
  if tactic.verb == :attack and guards != 0 { guards } else { tactic.targets & (@board | foe) }
}

pub spec fn Position.allows(self, rules: Rules, move: Move) -> Bool {
  rules.tactics.get(move / lanes) is some(tactic) and is_in(@targets(rules, tactic), move % lanes)
}

// The position after a move, and as many of its triggers as the limit allows. They go on firing
// even if the foe is beaten. Any that are still waiting at the end were stopped, or never finish.
pub spec fn Position.after(self, rules: Rules, move: Move) -> Position {
  tactic = rules.tactics.get(move / lanes) else return self
  @begun(rules, tactic, move % lanes)
    .run(rules, tactic.steps, only(move % lanes))
    .fired(rules, rules.max_triggers)
}

pub spec fn Position.begun(self, rules: Rules, tactic: Tactic, lane: Piece) -> Position {
  paid = Position { ..self, mana: added(@mana, -tactic.cost) }
  match tactic.verb {
    :play => paid.played(rules, tactic.source)
    :power => paid.edited(only(tactic.source), :ready(0))
    :attack => paid.attacked(rules, tactic.source, lane)
  }
}

pub spec fn Position.played(self, rules: Rules, piece: Piece) -> Position {
  spent = @edited(only(piece), :hold(0))
  if is_in(rules.units, piece) {
    spent.entered(rules, piece)
  } else {
    spent.woken(rules, :spell, @board & rules.units)
  }
}

pub spec fn Position.attacked(self, rules: Rules, attacker: Piece, lane: Piece) -> Position {
  tired = @edited(only(attacker), :ready(0)).woken(rules, :attacks, only(attacker))
  (blow, reply) = (@cells[attacker].attack, @cells[lane].attack)
  if lane == foe_lane { return tired.struck(rules, blow) }
  hit = tired.damaged(rules, only(lane), blow)
  if reply > 0 { hit.damaged(rules, only(attacker), reply) } else { hit }
}

// Fires up to `count` triggers.
pub spec fn Position.fired(self, rules: Rules, count: Int) -> Position {
  claim if @life >= 0 { 0 <= result.life <= @life }
  decreases count

  if count <= 0 or @queue.is_empty() { self } else { @fired_once(rules).fired(rules, count - 1) }
}

pub spec fn Position.fired_once(self, rules: Rules) -> Position {
  first = @queue.first() else return self
  Position { ..self, queue: @queue[1..] }.run(rules, steps_of(rules, first), 0)
}

pub spec fn steps_of(rules: Rules, fired: Trigger) -> [Step] {
  if fired < rules.triggers.size { rules.triggers[fired] } else { [] }
}

pub spec fn Position.run(self, rules: Rules, steps: [Step], target: Pieces) -> Position {
  claim if @life >= 0 { 0 <= result.life <= @life }

  last = steps.last() else return self
  @run(rules, steps[..steps.size - 1], target).stepped(rules, last, target)
}

pub spec fn Position.stepped(self, rules: Rules, step: Step, target: Pieces) -> Position {
  opaque

  claim if @life >= 0 { 0 <= result.life <= @life }

  match step {
    :damage(reach, amount) => {
      points = @points(amount)
      if points <= 0 { return self }
      hit = if aimed(reach, target) & foe != 0 { @struck(rules, points) } else { self }
      units = units_reached(reach, target) & @board
      if units != 0 { hit.damaged(rules, units, points) } else { hit }
    }
    :boost(reach, attack, health) =>
      @edited(units_reached(reach, target) & @board, :boost(attack, health))
    :ready(reach) => @edited(units_reached(reach, target) & @board & rules.friendly, :ready(1))
    :recall(reach) => @recalled(rules, units_reached(reach, target) & @board)
    :recall_self(piece) => @recalled(rules, only(piece))
    :summon(copies) => {
      away = copies & ~(@board | @held_among(copies) | @gone_among(copies & rules.gone_tracked))
      if away != 0 { @entered(rules, away.trailing_zeros()) } else { self }
    }
    :mana(amount) => Position { ..self, mana: added(@mana, amount) }
  }
}

// Damage equal to the mana takes just that much from each that it reaches, and spends nothing.
pub proof fn deals_the_mana(rules: Rules, now: Position, reach: Reach, target: Pieces) {
  require now.is_sound()

  spec next = now.stepped(rules, :damage(reach, :mana), target)
  spec is_at_foe = rules.can_win and aimed(reach, target) & foe != 0
  claim next.mana == now.mana
  claim next.life == if is_at_foe { max(now.life - now.mana, 0) } else { now.life }
  claim if now.mana == 0 { next == now }
  claim every p in 0..32 {
    (health, is_present) = (now.cells[p].health, is_in(now.board, p))
    if now.mana > 0 and is_present and is_in(units_reached(reach, target), p) {
      next.cells[p].health == max(health - now.mana, 0)
        and is_in(next.board, p) == (health > now.mana)
    } else {
      next.cells[p] == now.cells[p] and is_in(next.board, p) == is_present
    }
  }

  units = units_reached(reach, target) & now.board
  hits_each(rules, if is_at_foe { now.struck(rules, now.mana) } else { now }, units, now.mana)
}

proof fn hits_each(rules: Rules, now: Position, units: Pieces, amount: Int) {
  spec next = now.damaged(rules, units, amount)
  claim every p in 0..32 {
    (health, is_present) = (now.cells[p].health, is_in(now.board, p))
    if is_in(units, p) {
      next.cells[p].health == max(health - amount, 0)
        and is_in(next.board, p) == (is_present and health > amount)
    } else {
      next.cells[p] == now.cells[p] and is_in(next.board, p) == is_present
    }
  }
}

// How much damage an effect deals if it happens now.
pub spec fn Position.points(self, amount: Amount) -> Int {
  match amount {
    :fixed(number) => number
    :mana => @mana
  }
}

pub spec fn Position.struck(self, rules: Rules, amount: Int) -> Position {
  if rules.can_win { Position { ..self, life: max(@life - amount, 0) } } else { self }
}

pub spec fn Position.damaged(self, rules: Rules, units: Pieces, amount: Int) -> Position {
  opaque

  claim result.life == @life and result.mana == @mana

  dead = @dying_among(units, amount)
  wounded = @edited(units, :wound(amount))
  cleared = if dead != 0 { wounded.removed(dead) } else { wounded }
  cleared.mourned(rules, units, dead)
}

// Sets off the triggers for some units that were hit.
pub spec fn Position.mourned(self, rules: Rules, units: Pieces, dead: Pieces) -> Position {
  claim result == Position { ..self, queue: result.queue }
  decreases units

  if units == 0 { return self }
  @mourned_one(rules, units.trailing_zeros(), dead).mourned(rules, units & (units - 1), dead)
}

pub spec fn Position.mourned_one(self, rules: Rules, unit: Piece, dead: Pieces) -> Position {
  opaque

  claim result == Position { ..self, queue: result.queue }

  if not is_in(dead, unit) { return @woken(rules, :hurt, only(unit)) }
  (earlier, later) = rules.others_around(unit)
  @woken(rules, :ally_dies, @board & earlier)
    .woken(rules, :dies, only(unit))
    .woken(rules, :ally_dies, @board & later)
}

pub spec fn Position.entered(self, rules: Rules, unit: Piece) -> Position {
  opaque

  claim result.life == @life and result.mana == @mana

  @woken(rules, :ally_enters, @board & rules.others_beside(unit))
    .placed(only(unit), rules.bodies.get(unit) else no_body, true)
}

pub spec fn Position.recalled(self, rules: Rules, pieces: Pieces) -> Position {
  @removed(pieces & @board)
    .edited(pieces & rules.friendly, :hold(1))
    .edited(pieces & rules.gone_tracked, :gone)
}

pub spec fn Position.removed(self, units: Pieces) -> Position { @placed(units, no_body, false) }

pub spec fn Position.placed(self, units: Pieces, body: Body, is_present: Bool) -> Position {
  board = if is_present { @board | units } else { @board & ~units }
  Position { ..@edited(units, :reset(body)), board, moved: @moved | units }
}

pub spec fn Position.woken(self, rules: Rules, event: Event, units: Pieces) -> Position {
  Position { ..self, queue: @queue + triggers_of(event, units & listeners(rules, event)) }
}

pub spec fn listeners(rules: Rules, event: Event) -> Pieces {
  rules.listeners.get(Int(event)) else 0
}

pub spec fn triggers_of(event: Event, units: Pieces) -> [Trigger] {
  decreases units

  if units == 0 { return [] }
  [trigger(event, units.trailing_zeros())] + triggers_of(event, units & (units - 1))
}

// A wound that would kill a unit leaves it for `removed`.
pub spec type Edit = hold(Int) | gone | ready(Int) | boost(Int, Int) | wound(Int) | reset(Body)

pub spec fn Position.edited(self, pieces: Pieces, change: Edit) -> Position {
  cells =
    range_list(0, 32).map(p => if is_in(pieces, p) { @cells[p].edited(change) } else { @cells[p] })
  Position { ..self, cells }
}

pub spec fn Cell.edited(self, change: Edit) -> Cell {
  match change {
    :hold(held) => Cell { ..self, held }
    :gone => Cell { ..self, gone: 1 }
    :ready(ready) => Cell { ..self, ready }
    :boost(attack, health) => Cell {
      ..self,
      attack: added(@attack, attack),
      health: added(@health, health),
    }
    :wound(amount) => if @health > amount {
      Cell { ..self, health: @health - amount }
    } else {
      self
    }
    :reset(body) => Cell {
      ..self,
      attack: body.attack,
      health: body.health,
      ready: Int(body.is_ready),
    }
  }
}

pub spec fn added(stat: Int, amount: Int) -> Int {
  if amount == 0 { stat } else { min(stat + amount, max_stat) }
}

pub spec fn Position.held_among(self, pieces: Pieces) -> Pieces {
  opaque

  claim every p in 0..32 {
    is_in(result, p) == (is_in(pieces, p) and @cells[p].held == 1)
  }

  pieces & set_where(@cells.map(cell => cell.held == 1))
}

pub spec fn Position.gone_among(self, units: Pieces) -> Pieces {
  opaque

  claim every p in 0..32 {
    is_in(result, p) == (is_in(units, p) and @cells[p].gone == 1)
  }

  units & set_where(@cells.map(cell => cell.gone == 1))
}

pub spec fn Position.dying_among(self, units: Pieces, amount: Int) -> Pieces {
  opaque

  claim every p in 0..32 {
    is_in(result, p) == (is_in(units, p) and @cells[p].health <= amount)
  }

  units & set_where(@cells.map(cell => cell.health <= amount))
}

spec fn set_where(flags: [Bool]) -> Pieces {
  claim every p in 0..32 { is_in(result, p) == (p < flags.size and flags[p]) }

  last = flags.last() else return 0
  earlier = set_where(flags[..flags.size - 1])
  if last and flags.size <= 32 { earlier | only(flags.size - 1) } else { earlier }
}

// Says that an edit has reached all of its pieces but those that are left.
pub spec fn Position.is_partly_edited(
  self,
  start: Position,
  pieces: Pieces,
  left: Pieces,
  change: Edit,
) -> Bool {
  @mana == start.mana
    and @life == start.life
    and @board == start.board
    and @queue == start.queue
    and @moved == start.moved
    and every p in 0..32 {
      (is_in(pieces, p) or not is_in(left, p))
        and @cells[p]
          == if is_in(pieces, p) and not is_in(left, p) {
            start.cells[p].edited(change)
          } else {
            start.cells[p]
          }
    }
}
