// Makes and unmakes moves on the packed table.
import ./packed { Body, LoggedTable, Piece, Pieces, Table, Unit, each_piece, has, only }
import ./puzzle { Event, max_stat }
import ./rules { Move, Reach, Rules, Step, Tactic, Trigger, aimed, foe, foe_lane, lanes, trigger }

// Most chains of triggers are short, so those aren't watched for repeats.
const first_checkpoint = 16

pub type Outcome =
  | done
  | won
  | endless(Pieces)  // The triggers of these units set each other off forever.
  | stopped          // There were more triggers than the limit allows.

pub type Game { state: LoggedTable, queue: List<Trigger> = [] }
  // Whatever a move and its triggers do, each earlier table can still be restored.
  claim every method except [reset, unmake] { @state.continues(old @state) }

pub fn Game.new(start: Table) -> Game { Game { state: LoggedTable.new(start) } }

pub inline fn Game.now(self) -> Table { @state.now }
pub fn Game.reset(edit self, start: Table) { @state.reset(start) }
pub inline fn Game.mark(self) -> Size { @state.mark() }

// Undoes all that has happened since a mark, including triggers.
pub inline fn Game.unmake(edit self, mark: Size) { @state.undo_to(mark) }

// Returns the lanes that a tactic can be aimed at. There are none if it can't be used now.
pub inline fn legal_targets(rules: Rules, now: Table, tactic: Tactic) -> Pieces {
  if tactic.cost > now.mana() { return 0 }
  source = only(tactic.source)
  match tactic.verb {
    :play => if now.hand() & (source | tactic.earlier_copies) != source { return 0 }
    :power => if not now.body(tactic.source).is_ready { return 0 }
    :attack => {
      body = now.body(tactic.source)
      if not body.is_ready or body.attack == 0 { return 0 }
      guards = now.board() & rules.guards & tactic.targets
      if guards != 0 { return guards }
    }
  }

  tactic.targets & (now.board() | foe)
}

pub fn is_legal(rules: Rules, now: Table, move: Move) -> Bool {
  has(legal_targets(rules, now, rules.tactics[move / lanes]), move % lanes)
}

// Within a tactic, the foe comes first.
pub fn legal_moves(rules: Rules, now: Table) -> List<Move> {
  var moves = List<Move>()
  for index, tactic in rules.tactics {
    var targets = legal_targets(rules, now, tactic)
    while targets != 0 {
      lane = targets.bit_width() - 1
      moves.push(index * lanes + lane)
      targets ^= only(lane)
    }
  }

  moves
}

// The move has to be legal. Whatever the outcome, `unmake` takes it back.
pub fn Game.make(edit self, rules: Rules, move: Move) -> Outcome {
  tactic = rules.tactics[move / lanes]
  lane = move % lanes
  @queue.clear()
  if tactic.cost > 0 { @state.set_mana(@now().mana() - tactic.cost) }
  match tactic.verb {
    :play => @play(rules, tactic.source)
    :power => @set_ready(tactic.source, false)
    :attack => @attack(rules, tactic.source, lane)
  }

  @run(rules, tactic.steps, only(lane))
  if @now().life() == 0 { return :won }
  if @queue.is_empty() { :done } else { @fire_triggers(rules) }
}

inline fn Game.play(edit self, rules: Rules, piece: Piece) {
  @state.set_hand(@now().hand() & ~only(piece))
  if has(rules.units, piece) {
    @enter(rules, piece)
  } else {
    @set_off(rules, :spell, @now().board())
  }
}

inline fn Game.attack(edit self, rules: Rules, attacker: Unit, lane: Int) {
  @set_ready(attacker, false)
  @set_off(rules, :attacks, only(attacker))
  blow = @now().body(attacker).attack
  if lane == foe_lane { return @damage_foe(rules, blow) }

  reply = @now().body(lane).attack
  @damage(rules, only(lane), blow)
  if reply > 0 { @damage(rules, only(attacker), reply) }
}

// A chain is endless if it comes back to the same table with the same triggers waiting. Brent's
// method finds that with one checkpoint, which moves each time that the count doubles.
fn Game.fire_triggers(edit self, rules: Rules) -> Outcome {
  var fired = 0, checkpoint = 0, seen = Table {}, seen_queue_size = 0
  while fired < @queue.size {
    if checkpoint > 0
        and @now() == seen
        and @queue[fired..] == @queue[checkpoint..seen_queue_size] {
      return :endless(packed.set_of(@queue[checkpoint..fired].map(each => Int(each) % lanes)))
    }

    if fired == rules.max_triggers { return :stopped }
    if fired == max(first_checkpoint, 2 * checkpoint) {
      (checkpoint, seen, seen_queue_size) = (fired, @now(), @queue.size)
    }

    @run(rules, rules.triggers[@queue[fired]], 0)
    if @now().life() == 0 { return :won }
    fired += 1
  }

  :done
}

fn Game.run(edit self, rules: Rules, steps: [Step], target: Pieces) {
  for step in steps {
    match step {
      :damage(reach, amount) => {
        if aimed(reach, target) & foe != 0 { @damage_foe(rules, amount) }
        units = @present(reach, target)
        if units != 0 { @damage(rules, units, amount) }
      }
      :boost(reach, attack, health) => {
        each_piece(@present(reach, target), unit => @boost(unit, attack, health))
      }
      :ready(reach) => {
        each_piece(@present(reach, target) & rules.friendly, unit => @set_ready(unit, true))
      }
      :recall(reach) => @recall(rules, @present(reach, target))
      :recall_self(piece) => @recall(rules, only(piece))
      :summon(copies) => {
        away = copies & ~(@now().board() | @now().hand())
        if away != 0 { @enter(rules, away.trailing_zeros()) }
      }
      :mana(amount) => @state.set_mana(min(@now().mana() + amount, max_stat))
    }
  }
}

inline fn Game.present(self, reach: Reach, target: Pieces) -> Pieces {
  aimed(reach, target) & @now().board()
}

inline fn Game.damage_foe(edit self, rules: Rules, amount: Int) {
  if rules.can_win { @state.set_life(max(@now().life() - amount, 0)) }
}

fn Game.damage(edit self, rules: Rules, units: Pieces, amount: Int) {
  var dead: Pieces = 0
  each_piece(units, unit => {
    body = @now().body(unit)
    if body.health > amount {
      @state.set_body(unit, Body { ..body, health: body.health - amount })
    } else {
      dead |= only(unit)
    }
  })

  if dead != 0 { @remove(dead) }
  each_piece(units, unit => {
    if has(dead, unit) {
      @set_off(rules, :dies, only(unit))
      @set_off(rules, :ally_dies, @now().board() & rules.allies_of(unit))
    } else {
      @set_off(rules, :hurt, only(unit))
    }
  })
}

inline fn Game.boost(edit self, unit: Unit, attack: Int, health: Int) {
  var body = @now().body(unit)
  body.attack = min(body.attack + attack, max_stat)
  body.health = min(body.health + health, max_stat)
  @state.set_body(unit, body)
}

inline fn Game.set_ready(edit self, unit: Unit, is_ready: Bool) {
  @state.set_body(unit, Body { ..@now().body(unit), is_ready })
}

inline fn Game.enter(edit self, rules: Rules, unit: Unit) {
  @set_off(rules, :ally_enters, @now().board() & rules.allies_of(unit))
  @state.set_board(@now().board() | only(unit))
  @state.set_body(unit, rules.bodies[unit])
}

inline fn Game.recall(edit self, rules: Rules, pieces: Pieces) {
  @remove(pieces & @now().board())
  @state.set_hand(@now().hand() | (pieces & rules.friendly))
}

inline fn Game.remove(edit self, units: Pieces) {
  each_piece(units, unit => @state.set_body(unit, packed.no_body))
  @state.set_board(@now().board() & ~units)
}

inline fn Game.set_off(edit self, rules: Rules, event: Event, units: Pieces) {
  each_piece(units & rules.listeners[Int(event)], unit => @queue.push(trigger(event, unit)))
}

// The rule about undo, as one claim.
pub fn is_undone_exactly(edit game: Game, rules: Rules, move: Move) -> Bool {
  claim result

  (before, mark) = (game.now(), game.mark())
  _ = game.make(rules, move)
  game.unmake(mark)
  game.now() == before
}
