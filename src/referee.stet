// The game's rules, written plainly. The search has a packed version of its own, and the referee
// replays what that finds. The two share no logic, so that a slip in one shows.
import ./puzzle { Action, Aim, Effect, Event, Puzzle, Side, Stat, Target, Who, Zone }

pub type Foul = game_over | not_available | too_costly | bad_target | too_many_triggers

// Only a unit on the board has an attack or a health.
pub data Status { zone: Zone, attack: Int = 0, health: Int = 0, is_ready: Bool = false }

// All that decides what can happen next, if the foe can't be beaten.
pub data Snapshot { mana: Stat, pieces: List<Status>, waiting: List<(Size, Event)> }

pub type Referee {
  puzzle: read Puzzle,
  max_triggers: Int,
  can_win: Bool,
  pub readonly mana: Int,
  pub readonly life: Int,
  pub readonly pieces: List<Status>,
  waiting: Deque<(Size, Event)> = Deque(),
  // The effects that the latest action and its triggers have had.
  pub readonly applied: ProofOnly<List<Effect>> = proof_only([]),
}
  claim 0 <= @mana <= puzzle.max_stat
  claim every method { identical(@puzzle, old @puzzle) }
  // Apart from the payment for an action, mana changes only by the effects that give it.
  claim every method except [act, begin] { @has_only_gained(old self) }
  claim every method except [act, begin, apply] {
    if has_fixed_mana(@puzzle) { @mana == old @mana }
  }

spec fn Referee.has_only_gained(self, earlier: Referee) -> Bool {
  gain = mana_from(@applied) - mana_from(earlier.applied)
  gain >= 0 and @mana == min(earlier.mana + gain, puzzle.max_stat)
}

// What the card says that an action costs. The claims use this, and the code has its own `cost`.
pub spec fn printed_cost(puzzle: Puzzle, action: Action) -> Int {
  piece = puzzle.pieces.get(action.source) else return 0
  card = puzzle.cards.get(piece.card) else return 0
  if action.verb == :play { return card.play.cost }
  if action.verb == :power and card.power is some(power) { power.cost } else { 0 }
}

pub spec fn mana_from(effects: [Effect]) -> Int {
  claim result >= 0

  effects.sum(effect => if effect is :mana(amount) { amount } else { 0 })
}

// Says that no card has an effect that gives mana.
pub spec fn has_fixed_mana(puzzle: Puzzle) -> Bool {
  every card in puzzle.cards {
    gives_no_mana(card.play.effects)
      and (if card.power is some(power) { gives_no_mana(power.effects) })
      and (every _, effects in card.triggers { gives_no_mana(effects) })
  }
}

spec fn gives_no_mana(effects: [Effect]) -> Bool {
  every effect in effects { effect is not :mana(_) }
}

// Says that each of some units has lost an amount of health, or has died if it had no more than
// that, and that the other pieces are as they were.
spec fn are_hit(before: [Status], after: [Status], units: [Size], amount: Int) -> Bool {
  after.size == before.size and every piece in 0..before.size {
    (was, now) = (before[piece], after[piece])
    if not units.has(piece) {
      now == was
    } else if was.health > amount {
      now.health == was.health - amount and now.zone == was.zone
    } else {
      now.zone == :away
    }
  }
}

// Says whether every action of a line is legal, and its last one beats the foe.
pub fn is_win(puzzle: Puzzle, line: [Action], max_triggers: Int) -> Bool {
  // Unless a card gives mana, a win's costs add up to no more than the puzzle starts with.
  claim if result and has_fixed_mana(puzzle) {
    line.sum(action => printed_cost(puzzle, action)) <= puzzle.mana
  }

  var referee = Referee.new(puzzle, max_triggers)
  for at, action in line {
    invariant if has_fixed_mana(puzzle) {
      referee.mana == puzzle.mana - line[..at].sum(each => printed_cost(puzzle, each))
    }

    referee.act(action) catch _ { return false }
  }

  referee.has_won()
}

// If the player can't win, the game goes on as the foe's life falls below 0.
pub fn Referee.new(puzzle: Puzzle, max_triggers: Int, can_win: Bool = true) -> Referee {
  pieces = puzzle.pieces.map(piece => {
    card = puzzle.cards[piece.card]
    if piece.zone != :board { return Status { zone: piece.zone } }
    is_ready = piece.side == :player
    Status { zone: :board, attack: card.attack, health: card.health, is_ready }
  })

  Referee { puzzle, max_triggers, can_win, mana: puzzle.mana, life: puzzle.life, pieces }
}

// Goes on from a snapshot, against a foe that can't be beaten.
pub fn Referee.resume(puzzle: Puzzle, max_triggers: Int, from: Snapshot) -> Referee {
  claim result.snapshot() == from

  var waiting = Deque<(Size, Event)>()
  for trigger in from.waiting { waiting.push_back(trigger) }
  Referee {
    puzzle,
    max_triggers,
    can_win: false,
    mana: from.mana,
    life: puzzle.life,
    pieces: from.pieces,
    waiting,
  }
}

pub fn Referee.snapshot(self) -> Snapshot {
  Snapshot { mana: @mana, pieces: @pieces, waiting: @waiting.map(trigger => trigger) }
}

pub fn Referee.has_won(self) -> Bool { @can_win and @life <= 0 }

// Returns why an action isn't allowed, or none if it is.
pub fn Referee.foul(self, action: Action) -> Foul? {
  if @has_won() { return :game_over }
  if @puzzle.pieces[action.source].side != :player or not @is_available(action) {
    return :not_available
  }

  if cost(@puzzle, action) > @mana { return :too_costly }
  if @is_good_target(action) { none } else { :bad_target }
}

pub fn Referee.act(edit self, action: Action) {
  // No action is taken without the mana to pay for it.
  claim if succeeds { printed_cost(@puzzle, action) <= old @mana }

  // The whole cost is taken, and only the action's effects give any back.
  claim if succeeds {
    @mana == min(old @mana - printed_cost(@puzzle, action) + mana_from(@applied), puzzle.max_stat)
  }

  claim if succeeds and has_fixed_mana(@puzzle) {
    @mana == old @mana - printed_cost(@puzzle, action)
  }

  // An action that can be paid for is never refused for its cost.
  claim if fails :too_costly { printed_cost(@puzzle, action) > old @mana }

  @begin(action)
  @fire_triggers()
}

// Takes an action, but leaves the triggers that it sets off waiting.
pub fn Referee.begin(edit self, action: Action) {
  if @foul(action) is some(foul) { fail foul }
  @mana -= cost(@puzzle, action)
  @applied = proof_only([])
  match action.verb {
    :play => @play(action.source, action.target)
    :power => @use_power(action.source, action.target)
    :attack => @attack(action.source, action.target)
  }
}

pub fn cost(puzzle: Puzzle, action: Action) -> Int {
  card = puzzle.card_of(action.source)
  match action.verb {
    :play => card.play.cost
    :power => card.power?.cost else 0
    :attack => 0
  }
}

fn Referee.is_available(self, action: Action) -> Bool {
  status = @pieces[action.source]
  match action.verb {
    :play => @first_in(:hand, @puzzle.copies_of(action.source)) == action.source
    :power => status.is_ready and @puzzle.card_of(action.source).power is not none
    :attack => status.is_ready and status.attack > 0
  }
}

fn Referee.is_good_target(self, action: Action) -> Bool {
  card = @puzzle.card_of(action.source)
  match action.verb {
    :play => @fits(card.play.aim, action.target)
    :power => card.power is some(power) and @fits(power.aim, action.target)
    :attack => {
      guards = @guards()
      if guards.is_empty() { return action.target == :foe or @fits(:enemy, action.target) }
      action.target is :unit(piece) and guards.has(piece)
    }
  }
}

pub fn Referee.guards(self) -> List<Size> {
  @on_board(:enemy).filter(piece => @puzzle.card_of(piece).is_guard)
}

fn Referee.fits(self, aim: Aim, target: Target) -> Bool {
  match target {
    :nothing => aim == :nothing
    :foe => aim == :anything
    :unit(piece) => match aim {
      :nothing => false
      :anything | :unit => @pieces[piece].zone == :board
      :ally => @on_board(:player).has(piece)
      :enemy => @on_board(:enemy).has(piece)
    }
  }
}

fn Referee.play(edit self, piece: Size, target: Target) {
  card = @puzzle.card_of(piece)
  if card.is_unit {
    @enter(piece)
  } else {
    @pieces[piece] = Status { zone: :away }
    for listener in @whole_board() { @set_off(listener, :spell) }
  }

  for effect in card.play.effects { @apply(effect, piece, target) }
}

fn Referee.use_power(edit self, piece: Size, target: Target) {
  power = @puzzle.card_of(piece).power else panic("only a unit with a power can use one")
  @pieces[piece].is_ready = false
  for effect in power.effects { @apply(effect, piece, target) }
}

fn Referee.attack(edit self, attacker: Size, target: Target) {
  @pieces[attacker].is_ready = false
  @set_off(attacker, :attacks)
  blow = @pieces[attacker].attack
  if target is :unit(defender) {
    reply = @pieces[defender].attack
    @damage([defender], blow)
    if reply > 0 { @damage([attacker], reply) }
  } else {
    @life -= blow
  }
}

fn Referee.fire_triggers(edit self) {
  var fired = 0
  while not @has_won() and not @waiting.is_empty() {
    if fired == @max_triggers { fail Foul.too_many_triggers }
    fired += 1
    _ = @fire_next()
  }
}

// Returns false if no trigger is waiting.
pub fn Referee.fire_next(edit self) -> Bool {
  (piece, event) = @waiting.pop_front() else return false
  for effect in @puzzle.card_of(piece).triggers[event] { @apply(effect, piece, :nothing) }
  true
}

fn Referee.apply(edit self, effect: Effect, owner: Size, target: Target) {
  claim @applied == old @applied + [effect]
  claim @mana == min(old @mana + mana_from([effect]), puzzle.max_stat)

  // Damage equal to the mana takes just that much from each that it's for, and spends nothing.
  claim if effect is :damage(who, :mana) {
    is_at_foe = who == :foe or (who == :target and target == :foe)
    @mana == old @mana
      and @life == old @life - (if is_at_foe { old @mana } else { 0 })
      and if old @mana == 0 {
        @pieces == old @pieces and @waiting == old @waiting
      } else {
        are_hit(old @pieces, @pieces, (old self).units(who, owner, target), old @mana)
      }
  }

  // An effect brings in only a unit that's away, and puts one there only by killing it. So `summon`
  // takes a copy that's in reserve or has died, and never one that has been returned since.
  claim @pieces.size == old @pieces.size and every piece in 0..@pieces.size {
    (was, now) = ((old @pieces)[piece].zone, @pieces[piece].zone)
    was == now or match now {
      :board => was == :away and effect is :summon(_)
      :away => was == :board and effect is :damage(_, _)
      :hand | :gone => effect is :recall(_)
    }
  }

  claim if effect == :recall(:itself) { @pieces[owner].zone != :away }

  @applied = proof_only(@applied + [effect])
  match effect {
    :damage(who, amount) => {
      points = if amount is :fixed(number) { number } else { @mana }
      if points == 0 { return }
      if who == :foe or (who == :target and target == :foe) { @life -= points }
      @damage(@units(who, owner, target), points)
    }
    :boost(who, attack, health) => for piece in @units(who, owner, target) {
      edit status = @pieces[piece]
      status.attack = min(status.attack + attack, puzzle.max_stat)
      status.health = min(status.health + health, puzzle.max_stat)
    }
    :ready(who) => for piece in @units(who, owner, target) {
      @pieces[piece].is_ready = @side(piece) == :player
    }
    :recall(:itself) => @recall(owner)
    :recall(who) => for piece in @units(who, owner, target) { @recall(piece) }
    :summon(card) => if @first_in(:away, @puzzle.pieces_of(card, @side(owner))) is some(piece) {
      @enter(piece)
    }
    :mana(amount) => @mana = min(@mana + amount, puzzle.max_stat)
  }
}

// The units are all hit at once, so those that die don't see each other's deaths.
fn Referee.damage(edit self, units: [Size], amount: Int) {
  proved require units.all_distinct(piece => piece)
  claim are_hit(old @pieces, @pieces, units, amount)

  for at, piece in units {
    invariant are_hit(old @pieces, @pieces, units[..at], amount)

    @pieces[piece].health -= amount
    if @pieces[piece].health <= 0 { @pieces[piece] = Status { zone: :away } }
  }

  for piece in units {
    if @pieces[piece].zone == :board {
      @set_off(piece, :hurt)
    } else {
      allies = @on_board(@side(piece))
      for listener in 0..@pieces.size {
        if listener == piece { @set_off(piece, :dies) }
        if allies.has(listener) { @set_off(listener, :ally_dies) }
      }
    }
  }
}

fn Referee.enter(edit self, piece: Size) {
  for ally in @on_board(@side(piece)) { @set_off(ally, :ally_enters) }
  card = @puzzle.card_of(piece)
  is_ready = card.is_swift and @side(piece) == :player
  @pieces[piece] = Status { zone: :board, attack: card.attack, health: card.health, is_ready }
}

// The enemy has no hand.
fn Referee.recall(edit self, piece: Size) {
  @pieces[piece] = Status { zone: if @side(piece) == :player { :hand } else { :gone } }
}

fn Referee.set_off(edit self, piece: Size, event: Event) {
  if @puzzle.card_of(piece).triggers.has(event) { @waiting.push_back((piece, event)) }
}

// Returns the units on the board that an effect is for.
fn Referee.units(self, who: Who, owner: Size, target: Target) -> List<Size> {
  claim result.all_distinct(piece => piece)
  claim every piece in result { piece < @pieces.size and @pieces[piece].zone == :board }

  @whole_board().filter(piece => match who {
    :target => target == :unit(piece)
    :itself => piece == owner
    :foe => false
    :allies => @side(piece) == @side(owner)
    :enemies => @side(piece) != @side(owner)
    :everyone => true
  })
}

fn Referee.side(self, piece: Size) -> Side { @puzzle.pieces[piece].side }

pub fn Referee.first_in(self, zone: Zone, pieces: [Int]) -> Size? {
  pieces.first_where(piece => @pieces[piece].zone == zone)
}

fn Referee.on_board(self, side: Side) -> List<Size> {
  @whole_board().filter(piece => @side(piece) == side)
}

fn Referee.whole_board(self) -> List<Size> {
  claim result.all_distinct(piece => piece)
  claim every piece in result { piece < @pieces.size and @pieces[piece].zone == :board }

  var units = List<Size>()
  for piece, status in @pieces {
    if status.zone == :board { units.push(piece) }
  }

  units
}
