// Makes and unmakes moves on the packed table.
import ./layout { life_field }
import ./packed { Body, Field, LoggedTable, Piece, Pieces, Table, Unit, each_piece, has, only }
import ./puzzle { Event, max_stat }
import ./rules { Move, Reach, Rules, Step, Tactic, Trigger, aimed, foe, foe_lane, lanes, trigger }

// Most chains of triggers are short, so those aren't watched for repeats.
const first_checkpoint = 16

pub type Outcome =
  | done
  | won
  | endless(Pieces)  // The triggers of these units set each other off forever.
  | stopped          // There were more triggers than the limit allows.

pub type Game {
  state: LoggedTable,
  queue: List<Trigger> = [],
  // The units that entered or left the board in the latest move.
  pub readonly moved: Pieces = 0,
}
  // Whatever a move and its triggers do, each earlier table can still be restored.
  claim every method except [reset, unmake] { @state.continues(old @state) }

pub fn Game.new(start: Table) -> Game { Game { state: LoggedTable.new(start) } }

pub inline fn Game.now(self) -> Table { @state.now }
pub fn Game.reset(edit self, start: Table) { @state.reset(start) }
pub inline fn Game.mark(self) -> Size { @state.mark() }

// Writes a word of the table, in a way that `unmake` takes back.
pub inline fn Game.suppose(edit self, word: Int, value: u64) { @state.set_word(word, value) }

// Undoes all that has happened since a mark, including triggers.
pub inline fn Game.unmake(edit self, mark: Size) { @state.undo_to(mark) }

// Returns the lanes that a tactic can be aimed at. There are none if it can't be used now.
pub inline fn legal_targets(rules: Rules, now: Table, tactic: Tactic) -> Pieces {
  if tactic.cost > now.get(rules.layout.mana) { return 0 }
  source = only(tactic.source)
  board = rules.layout.board_of(now)
  match tactic.verb {
    :play => if rules.layout.in_hand(now, source | tactic.earlier_copies) != source { return 0 }
    :power => if not rules.layout.body(now, tactic.source).is_ready { return 0 }
    :attack => {
      body = rules.layout.body(now, tactic.source)
      if not body.is_ready or body.attack == 0 { return 0 }
      guards = board & rules.guards & tactic.targets
      if guards != 0 { return guards }
    }
  }

  tactic.targets & (board | foe)
}

pub fn is_legal(rules: Rules, now: Table, move: Move) -> Bool {
  has(legal_targets(rules, now, rules.tactics[move / lanes]), move % lanes)
}

// Within a tactic, the foe comes first.
pub fn legal_moves(rules: Rules, now: Table) -> List<Move> {
  var moves = List<Move>()
  for index, tactic in rules.tactics {
    var targets = legal_targets(rules, now, tactic)
    while targets != 0 {
      lane = targets.bit_width() - 1
      moves.push(index * lanes + lane)
      targets ^= only(lane)
    }
  }

  moves
}

// The move has to be legal. Whatever the outcome, `unmake` takes it back.
pub fn Game.make(edit self, rules: Rules, move: Move) -> Outcome {
  tactic = rules.tactics[move / lanes]
  lane = move % lanes
  @queue.clear()
  @moved = 0
  @add_mana(rules, -tactic.cost)
  match tactic.verb {
    :play => @play(rules, tactic.source)
    :power => @set_ready(rules, tactic.source, false)
    :attack => @attack(rules, tactic.source, lane)
  }

  @run(rules, tactic.steps, only(lane))
  if @has_won() { return :won }
  if @queue.is_empty() { :done } else { @fire_triggers(rules) }
}

inline fn Game.play(edit self, rules: Rules, piece: Piece) {
  @state.set(rules.layout.hand[piece], 0)
  if has(rules.units, piece) {
    @enter(rules, piece)
  } else {
    @set_off(rules, :spell, @board(rules))
  }
}

inline fn Game.attack(edit self, rules: Rules, attacker: Unit, lane: Int) {
  @set_ready(rules, attacker, false)
  @set_off(rules, :attacks, only(attacker))
  blow = @now().get(rules.layout.units[attacker].attack)
  if lane == foe_lane { return @damage_foe(rules, blow) }

  reply = @now().get(rules.layout.units[lane].attack)
  @damage(rules, only(lane), blow)
  if reply > 0 { @damage(rules, only(attacker), reply) }
}

// A chain is endless if it comes back to the same table with the same triggers waiting. Brent's
// method finds that with one checkpoint, which moves each time that the count doubles.
fn Game.fire_triggers(edit self, rules: Rules) -> Outcome {
  var fired = 0, checkpoint = 0, seen = Table {}, seen_queue_size = 0
  while fired < @queue.size {
    if checkpoint > 0
        and @now() == seen
        and @queue[fired..] == @queue[checkpoint..seen_queue_size] {
      return :endless(packed.set_of(@queue[checkpoint..fired].map(each => Int(each) % lanes)))
    }

    if fired == rules.max_triggers { return :stopped }
    if fired == max(first_checkpoint, 2 * checkpoint) {
      (checkpoint, seen, seen_queue_size) = (fired, @now(), @queue.size)
    }

    @run(rules, rules.triggers[@queue[fired]], 0)
    if @has_won() { return :won }
    fired += 1
  }

  :done
}

fn Game.run(edit self, rules: Rules, steps: [Step], target: Pieces) {
  for step in steps {
    match step {
      :damage(reach, amount) => {
        if aimed(reach, target) & foe != 0 { @damage_foe(rules, amount) }
        units = @present(rules, reach, target)
        if units != 0 { @damage(rules, units, amount) }
      }
      :boost(reach, attack, health) => {
        each_piece(@present(rules, reach, target), unit => @boost(rules, unit, attack, health))
      }
      :ready(reach) => {
        each_piece(
          @present(rules, reach, target) & rules.friendly,
          unit => @set_ready(rules, unit, true),
        )
      }
      :recall(reach) => @recall(rules, @present(rules, reach, target))
      :recall_self(piece) => @recall(rules, only(piece))
      :summon(copies) => {
        away = copies & ~(@board(rules) | rules.layout.in_hand(@now(), copies))
        if away != 0 { @enter(rules, away.trailing_zeros()) }
      }
      :mana(amount) => @add_mana(rules, amount)
    }
  }
}

inline fn Game.board(self, rules: Rules) -> Pieces { rules.layout.board_of(@now()) }
inline fn Game.has_won(self) -> Bool { @now().get(life_field) == 0 }

inline fn Game.present(self, rules: Rules, reach: Reach, target: Pieces) -> Pieces {
  aimed(reach, target) & @board(rules)
}

inline fn Game.damage_foe(edit self, rules: Rules, amount: Int) {
  if rules.can_win {
    @state.set(life_field, max(@now().get(life_field) - amount, 0))
  }
}

fn Game.damage(edit self, rules: Rules, units: Pieces, amount: Int) {
  var dead: Pieces = 0
  each_piece(units, unit => {
    health = rules.layout.units[unit].health
    left = @now().get(health) - amount
    if left > 0 { @state.set(health, left) } else { dead |= only(unit) }
  })

  if dead != 0 { @remove(rules, dead) }
  each_piece(units, unit => {
    if has(dead, unit) {
      @set_off(rules, :dies, only(unit))
      @set_off(rules, :ally_dies, @board(rules) & rules.allies_of(unit))
    } else {
      @set_off(rules, :hurt, only(unit))
    }
  })
}

inline fn Game.add_mana(edit self, rules: Rules, amount: Int) { @add(rules.layout.mana, amount) }

inline fn Game.boost(edit self, rules: Rules, unit: Unit, attack: Int, health: Int) {
  @add(rules.layout.units[unit].attack, attack)
  @add(rules.layout.units[unit].health, health)
}

inline fn Game.add(edit self, stat: Field, amount: Int) {
  if amount != 0 { @state.set(stat, min(@now().get(stat) + amount, max_stat)) }
}

inline fn Game.set_ready(edit self, rules: Rules, unit: Unit, is_ready: Bool) {
  @state.set(rules.layout.units[unit].ready, Int(is_ready))
}

inline fn Game.set_body(edit self, rules: Rules, unit: Unit, body: Body) {
  @moved |= only(unit)
  @state.set(rules.layout.units[unit].attack, body.attack)
  @state.set(rules.layout.units[unit].health, body.health)
  @set_ready(rules, unit, body.is_ready)
}

inline fn Game.enter(edit self, rules: Rules, unit: Unit) {
  @set_off(rules, :ally_enters, @board(rules) & rules.allies_of(unit))
  @state.set(rules.layout.board, @board(rules) | only(unit))
  @set_body(rules, unit, rules.bodies[unit])
}

inline fn Game.recall(edit self, rules: Rules, pieces: Pieces) {
  @remove(rules, pieces & @board(rules))
  each_piece(pieces & rules.friendly, piece => @state.set(rules.layout.hand[piece], 1))
}

inline fn Game.remove(edit self, rules: Rules, units: Pieces) {
  each_piece(units, unit => @set_body(rules, unit, packed.no_body))
  @state.set(rules.layout.board, @board(rules) & ~units)
}

inline fn Game.set_off(edit self, rules: Rules, event: Event, units: Pieces) {
  each_piece(units & rules.listeners[Int(event)], unit => @queue.push(trigger(event, unit)))
}

// The rule about undo, as one claim.
pub fn is_undone_exactly(edit game: Game, rules: Rules, move: Move) -> Bool {
  claim result

  (before, mark) = (game.now(), game.mark())
  _ = game.make(rules, move)
  game.unmake(mark)
  game.now() == before
}
