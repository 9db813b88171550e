// Makes and unmakes moves on the packed table.
import ./layout { Number, life_field }
import ./model { Edit, Position, position_of }
import ./packed { Body, LoggedTable, Piece, Pieces, Table, Unit, has, is_in, members, only }
import ./proofs/period
import ./puzzle { Event, max_stat }
import ./rules {
  Move, Reach, Rules, Step, Tactic, Trigger, aimed, foe, foe_lane, lanes, trigger, units_reached,
}

// Most chains of triggers are short, so those aren't watched for repeats.
const first_checkpoint = 16

pub type Outcome =
  | done
  | won
  | endless(Pieces)  // The triggers of these units set each other off forever.
  | stopped          // There were more triggers than the limit allows.

pub type Game {
  state: LoggedTable,
  // The latest move's triggers, and how many of them have fired.
  queue: List<Trigger> = [],
  fired: Size = 0,
  // The units that entered or left the board in the latest move.
  pub readonly moved: Pieces = 0,
}
  claim @fired <= @queue.size
  claim every method except [make] { (old @queue).is_prefix_of(@queue) }
  // Whatever a move and its triggers do, each earlier table can still be restored.
  claim every method except [reset, unmake] { @state.continues(old @state) }

pub fn Game.new(start: Table) -> Game { Game { state: LoggedTable.new(start) } }

pub spec fn Game.position(self, rules: Rules) -> Position {
  Position { ..position_of(rules.layout, @now()), queue: @queue[@fired..], moved: @moved }
}

pub inline fn Game.now(self) -> Table { @state.now }
pub fn Game.reset(edit self, start: Table) { @state.reset(start) }
pub inline fn Game.mark(self) -> Size { @state.mark() }

// Goes on from another table, in a way that `unmake` takes back.
pub inline fn Game.suppose(edit self, other: Table) {
  claim @now() == other

  for i, word in other.words { @state.set_word(i, word) }
}

// Undoes all that has happened since a mark, including triggers.
pub inline fn Game.unmake(edit self, mark: Size) { @state.undo_to(mark) }

// Returns the lanes that a tactic can be aimed at. There are none if it can't be used now.
pub inline fn legal_targets(rules: Rules, now: Table, tactic: Tactic) -> Pieces {
  claim result == position_of(rules.layout, now).targets(rules, tactic)

  proof packed.same_members(
    rules.layout.in_hand(now, only(tactic.source) | tactic.earlier_copies),
    position_of(rules.layout, now).held_among(only(tactic.source) | tactic.earlier_copies),
  )

  if tactic.cost > now.get(rules.layout.mana) { return 0 }
  source = only(tactic.source)
  board = rules.layout.board_of(now)
  match tactic.verb {
    :play => if rules.layout.in_hand(now, source | tactic.earlier_copies) != source { return 0 }
    :power => if not rules.layout.body(now, tactic.source).is_ready { return 0 }
    :attack => {
      body = rules.layout.body(now, tactic.source)
      if not body.is_ready or body.attack == 0 { return 0 }
      guards = board & rules.guards & tactic.targets
      if guards != 0 { return guards }
    }
  }

  tactic.targets & (board | foe)
}

pub fn is_legal(rules: Rules, now: Table, move: Move) -> Bool {
  claim result == position_of(rules.layout, now).allows(rules, move)

  has(legal_targets(rules, now, rules.tactics[move / lanes]), move % lanes)
}

// Within a tactic, the foe comes first.
pub fn legal_moves(rules: Rules, now: Table) -> List<Move> {
  var moves = List<Move>()
  for index, tactic in rules.tactics {
    var targets = legal_targets(rules, now, tactic)
    while targets != 0 {
      lane = targets.bit_width() - 1
      moves.push(index * lanes + lane)
      targets ^= only(lane)
    }
  }

  moves
}

// The move has to be legal. Whatever the outcome, `unmake` takes it back.
pub fn Game.make(edit self, rules: Rules, move: Move) -> Outcome {
  claim @has_reached(rules, position_of(rules.layout, (old self).now()).after(rules, move), result)

  tactic = rules.tactics[move / lanes]
  lane = move % lanes
  (@fired, @moved) = (0, 0)
  @queue.clear()
  @begin(rules, tactic, lane)
  @run(rules, tactic.steps, only(lane))
  if @has_won() { return :won }
  if @queue.is_empty() { :done } else { @fire_triggers(rules) }
}

// Says that the game's outcome is the one for a position at the end of a move.
pub spec fn Game.has_reached(self, rules: Rules, end: Position, outcome: Outcome) -> Bool {
  outcome.is_true_of(rules, end)
    and @position(rules).life == end.life
    and (outcome != :done or @position(rules) == end)
}

pub spec fn Outcome.is_true_of(self, rules: Rules, end: Position) -> Bool {
  match self {
    :done => end.life > 0 and end.queue.is_empty()
    :won => end.life == 0
    :stopped => end.life > 0 and not end.queue.is_empty()
    :endless(_) => end.life > 0 and not end.queue.is_empty() and period.never_finishes(rules, end)
  }
}

inline fn Game.begin(edit self, rules: Rules, tactic: Tactic, lane: Piece) {
  claim @position(rules) == (old self).position(rules).begun(rules, tactic, lane)

  @add_mana(rules, -tactic.cost)
  match tactic.verb {
    :play => @play(rules, tactic.source)
    :power => @set_ready(rules, tactic.source, false)
    :attack => @attack(rules, tactic.source, lane)
  }
}

inline fn Game.play(edit self, rules: Rules, piece: Piece) {
  claim @position(rules) == (old self).position(rules).played(rules, piece)

  @set_held(rules, piece, false)
  if has(rules.units, piece) {
    @enter(rules, piece)
  } else {
    @set_off(rules, :spell, @board(rules) & rules.units)
  }
}

inline fn Game.attack(edit self, rules: Rules, attacker: Unit, lane: Piece) {
  claim @position(rules) == (old self).position(rules).attacked(rules, attacker, lane)

  @set_ready(rules, attacker, false)
  @set_off(rules, :attacks, only(attacker))
  blow = @get(rules, :attack(attacker))
  if lane == foe_lane { return @damage_foe(rules, blow) }

  reply = @get(rules, :attack(lane))
  @damage(rules, only(lane), blow)
  if reply > 0 { @damage(rules, only(attacker), reply) }
}

// A chain is endless if it comes back to the same table with the same triggers waiting. Brent's
// method finds that with one checkpoint, which moves each time that the count doubles. If the same
// triggers only pile up, the chain is sure to reach the limit, so it's stopped at once.
fn Game.fire_triggers(edit self, rules: Rules) -> Outcome {
  proved require @fired == 0 and @position(rules).life > 0
  claim @has_reached(rules, (old self).position(rules).fired(rules, rules.max_triggers), result)

  spec end = @position(rules).fired(rules, rules.max_triggers)
  var checkpoint = 0, seen = Table {}, seen_queue_size = 0
  spec var marked = @position(rules)
  while @fired < @queue.size {
    invariant @fired <= rules.max_triggers and @position(rules).life > 0
    invariant @position(rules).fired(rules, rules.max_triggers - @fired) == end
    invariant marked.fired(rules, @fired - checkpoint) == @position(rules)
    invariant checkpoint == 0
      or (checkpoint < seen_queue_size <= @queue.size
        and marked.at_rest() == position_of(rules.layout, seen)
        and marked.queue == @queue[checkpoint..seen_queue_size])

    if checkpoint > 0 and @now() == seen {
      (waited, waiting) = (@queue[checkpoint..seen_queue_size], @queue[@fired..])
      if waiting == waited {
        proof period.goes_on_forever(
          rules,
          marked,
          @fired - checkpoint,
          rules.max_triggers - @fired,
        )
        return :endless(packed.set_of(@queue[checkpoint..@fired].map(each => Int(each) % lanes)))
      }

      if piles_up(waited, waiting, @fired - checkpoint) {
        proof period.piles_up_forever(
          rules,
          marked,
          @fired - checkpoint,
          rules.max_triggers - @fired,
        )
        return :stopped
      }
    }

    if @fired == rules.max_triggers { return :stopped }
    if @fired == max(first_checkpoint, 2 * checkpoint) {
      (checkpoint, seen, seen_queue_size) = (@fired, @now(), @queue.size)
      spec marked = @position(rules)
    }

    proof period.fires_in_turn(rules, marked, @fired - checkpoint, 1)
    @fire_next(rules)
    if @has_won() { return :won }
  }

  :done
}

// Says that two queues take the same turns, in rounds of `size`, and that the later one is longer.
// If firing a round led from one to the other on the same table, each later round adds as many.
fn piles_up(earlier: [Trigger], later: [Trigger], size: Size) -> Bool {
  claim if result { period.has_grown(earlier, later, size) }

  0 < size <= earlier.size < later.size
    and later[..earlier.size] == earlier
    and later[later.size - size..] == earlier[earlier.size - size..]
    and every i in size..later.size { later[i] == later[i - size] }
}

inline fn Game.fire_next(edit self, rules: Rules) {
  claim @position(rules) == (old self).position(rules).fired_once(rules)
  claim @fired == old @fired + 1

  next = @queue[@fired]
  @fired += 1
  @run(rules, rules.triggers[next], 0)
}

fn Game.run(edit self, rules: Rules, steps: [Step], target: Pieces) {
  claim @position(rules) == (old self).position(rules).run(rules, steps, target)

  for step in steps { @take_step(rules, step, target) }
}

inline fn Game.take_step(edit self, rules: Rules, step: Step, target: Pieces) {
  claim @position(rules) == (old self).position(rules).stepped(rules, step, target)

  match step {
    :damage(reach, amount) => {
      points = if amount is :fixed(number) { number } else { @get(rules, :mana) }
      if points == 0 { return }
      if aimed(reach, target) & foe != 0 { @damage_foe(rules, points) }
      units = @present(rules, reach, target)
      if units != 0 { @damage(rules, units, points) }
    }
    :boost(reach, attack, health) => @boost(rules, @present(rules, reach, target), attack, health)
    :ready(reach) => @ready(rules, @present(rules, reach, target) & rules.friendly)
    :recall(reach) => @recall(rules, @present(rules, reach, target))
    :recall_self(piece) => @recall(rules, only(piece))
    :summon(copies) => {
      held = rules.layout.in_hand(@now(), copies)
      proof packed.same_members(held, @position(rules).held_among(copies))
      gone = rules.layout.gone_among(@now(), copies & rules.gone_tracked)
      proof packed.same_members(gone, @position(rules).gone_among(copies & rules.gone_tracked))
      away = copies & ~(@board(rules) | held | gone)
      if away != 0 { @enter(rules, away.trailing_zeros()) }
    }
    :mana(amount) => @add_mana(rules, amount)
  }
}

inline fn Game.board(self, rules: Rules) -> Pieces { rules.layout.board_of(@now()) }
inline fn Game.has_won(self) -> Bool { @now().get(life_field) == 0 }

inline fn Game.present(self, rules: Rules, reach: Reach, target: Pieces) -> Pieces {
  units_reached(reach, target) & @board(rules)
}

inline fn Game.damage_foe(edit self, rules: Rules, amount: Int) {
  claim @position(rules) == (old self).position(rules).struck(rules, amount)

  if rules.can_win { @set(rules, :life, max(@get(rules, :life) - amount, 0)) }
}

fn Game.damage(edit self, rules: Rules, units: Pieces, amount: Int) {
  claim @position(rules) == (old self).position(rules).damaged(rules, units, amount)

  dead = @wound(rules, units, amount)
  if dead != 0 { @remove(rules, dead) }
  spec end = @position(rules).mourned(rules, units, dead)
  for unit in members(units) {
    invariant @position(rules).mourned(rules, _rest.left, dead) == end

    @mourn(rules, unit, dead)
  }
}

inline fn Game.mourn(edit self, rules: Rules, unit: Piece, dead: Pieces) {
  claim @position(rules) == (old self).position(rules).mourned_one(rules, unit, dead)

  if has(dead, unit) {
    (earlier, later) = rules.others_around(unit)
    @set_off(rules, :ally_dies, @board(rules) & earlier)
    @set_off(rules, :dies, only(unit))
    @set_off(rules, :ally_dies, @board(rules) & later)
  } else {
    @set_off(rules, :hurt, only(unit))
  }
}

// Returns the units that the damage kills, which it leaves as they were.
inline fn Game.wound(edit self, rules: Rules, units: Pieces, amount: Int) -> Pieces {
  claim @position(rules) == (old self).position(rules).edited(units, :wound(amount))
  claim result == (old self).position(rules).dying_among(units, amount)

  spec start = @position(rules)
  var dead: Pieces = 0
  for unit in members(units) {
    invariant @position(rules).is_partly_edited(start, units, _rest.left, :wound(amount))
    invariant every p in 0..32 {
      is_in(dead, p) == (is_in(start.dying_among(units, amount), p) and not is_in(_rest.left, p))
    }

    left = @get(rules, :health(unit)) - amount
    if left > 0 { @set(rules, :health(unit), left) } else { dead |= only(unit) }
  }

  proof packed.same_members(dead, start.dying_among(units, amount))
  dead
}

inline fn Game.add_mana(edit self, rules: Rules, amount: Int) {
  spec start = (old self).position(rules)
  claim @position(rules) == Position { ..start, mana: model.added(start.mana, amount) }

  @add(rules, :mana, amount)
}

inline fn Game.boost(edit self, rules: Rules, units: Pieces, attack: Int, health: Int) {
  claim @position(rules) == (old self).position(rules).edited(units, :boost(attack, health))

  spec start = @position(rules)
  for unit in members(units) {
    invariant @position(rules).is_partly_edited(start, units, _rest.left, :boost(attack, health))

    @add(rules, :attack(unit), attack)
    @add(rules, :health(unit), health)
  }
}

inline fn Game.ready(edit self, rules: Rules, units: Pieces) {
  claim @position(rules) == (old self).position(rules).edited(units, :ready(1))

  spec start = @position(rules)
  for unit in members(units) {
    invariant @position(rules).is_partly_edited(start, units, _rest.left, :ready(1))

    @set_ready(rules, unit, true)
  }
}

inline fn Game.enter(edit self, rules: Rules, unit: Unit) {
  claim @position(rules) == (old self).position(rules).entered(rules, unit)

  @set_off(rules, :ally_enters, @board(rules) & rules.others_beside(unit))
  @set_body(rules, unit, rules.bodies[unit])
  @set_board(rules, @board(rules) | only(unit), only(unit))
}

inline fn Game.recall(edit self, rules: Rules, pieces: Pieces) {
  claim @position(rules) == (old self).position(rules).recalled(rules, pieces)

  @remove(rules, pieces & @board(rules))
  @put_in_hand(rules, pieces & rules.friendly)
  @note_gone(rules, pieces & rules.gone_tracked)
}

inline fn Game.put_in_hand(edit self, rules: Rules, pieces: Pieces) {
  claim @position(rules) == (old self).position(rules).edited(pieces, :hold(1))

  spec start = @position(rules)
  for piece in members(pieces) {
    invariant @position(rules).is_partly_edited(start, pieces, _rest.left, :hold(1))

    @set_held(rules, piece, true)
  }
}

inline fn Game.note_gone(edit self, rules: Rules, enemies: Pieces) {
  claim @position(rules) == (old self).position(rules).edited(enemies, :gone)

  spec start = @position(rules)
  for enemy in members(enemies) {
    invariant @position(rules).is_partly_edited(start, enemies, _rest.left, :gone)

    @set(rules, :gone(enemy), 1)
  }
}

inline fn Game.remove(edit self, rules: Rules, units: Pieces) {
  claim @position(rules) == (old self).position(rules).removed(units)

  spec start = @position(rules)
  for unit in members(units) {
    invariant @position(rules).is_partly_edited(start, units, _rest.left, :reset(packed.no_body))

    @set_body(rules, unit, packed.no_body)
  }

  @set_board(rules, @board(rules) & ~units, units)
}

inline fn Game.set_off(edit self, rules: Rules, event: Event, units: Pieces) {
  claim @position(rules) == (old self).position(rules).woken(rules, event, units)

  listeners = units & rules.listeners[Int(event)]
  for unit in members(listeners) {
    invariant @queue + model.triggers_of(event, _rest.left)
      == old @queue + model.triggers_of(event, listeners)

    @queue.push(trigger(event, unit))
  }
}

inline fn Game.set_board(edit self, rules: Rules, board: Pieces, moved: Pieces) {
  claim @position(rules)
    == Position { ..(old self).position(rules), board, moved: old @moved | moved }

  @moved |= moved
  @set(rules, :board, board)
}

inline fn Game.set_body(edit self, rules: Rules, unit: Unit, body: Body) {
  claim @position(rules) == (old self).position(rules).edited(only(unit), :reset(body))

  @set(rules, :attack(unit), body.attack)
  @set(rules, :health(unit), body.health)
  @set(rules, :ready(unit), Int(body.is_ready))
}

inline fn Game.set_ready(edit self, rules: Rules, unit: Unit, is_ready: Bool) {
  claim @position(rules) == (old self).position(rules).edited(only(unit), :ready(Int(is_ready)))

  @set(rules, :ready(unit), Int(is_ready))
}

inline fn Game.set_held(edit self, rules: Rules, piece: Piece, is_held: Bool) {
  claim @position(rules) == (old self).position(rules).edited(only(piece), :hold(Int(is_held)))

  @set(rules, :hand(piece), Int(is_held))
}

inline fn Game.add(edit self, rules: Rules, stat: Number, amount: Int) {
  if amount != 0 { @set(rules, stat, min(@get(rules, stat) + amount, max_stat)) }
}

inline fn Game.get(self, rules: Rules, number: Number) -> Int {
  @now().get(rules.layout.field(number))
}

// Every write of a move comes here.
inline fn Game.set(edit self, rules: Rules, number: Number, value: Int) {
  // The number reads back, and all the others are left alone.
  claim every other: Number {
    rules.layout.value(@now(), other)
      == if other == number { value } else { rules.layout.value((old self).now(), other) }
  }

  @state.set(rules.layout.field(number), value)
}

// The rule about undo, as one claim.
pub fn is_undone_exactly(edit game: Game, rules: Rules, move: Move) -> Bool {
  claim result

  (before, mark) = (game.now(), game.mark())
  _ = game.make(rules, move)
  game.unmake(mark)
  game.now() == before
}
