// A puzzle's cards, compiled into bit masks and numbered moves for the packed game.
import ./layout { Layout, life_field }
import ./packed { Body, Piece, Pieces, members, only, set_of }
import ./puzzle {
  Ability, Action, Aim, Amount, Effect, Event, Puzzle, Side, Stat, Target, Verb, Who,
}

// A set of targets has a lane for each unit, and a last one for the foe. A move that needs no
// target takes the last lane too.
pub const lanes = 16
pub const foe_lane = 15
pub const foe: Pieces = 1 << foe_lane

// Whom a step is for: a set of lanes, or else this bit, which stands for the move's target.
pub type Reach = u32
pub const chosen: Reach = 1 << lanes

pub inline fn aimed(reach: Reach, target: Pieces) -> Pieces {
  if reach == chosen { target } else { reach }
}

// The units that a step is for, whether or not they're on the board.
pub inline fn units_reached(reach: Reach, target: Pieces) -> Pieces { aimed(reach, target) & ~foe }

// An effect, with whom it's for worked out.
pub type Step =
  | damage(Reach, Amount)
  | boost(Reach, attack: Stat, health: Stat)
  | ready(Reach)
  | recall(Reach)
  | recall_self(Piece)
  | summon(copies: Pieces)
  | mana(Stat)

// One way to use one piece, such as attacking with it.
pub data Tactic {
  verb: Verb,
  source: Piece,
  cost: Stat = 0,
  is_aimed: Bool,
  targets: Pieces,
  // Of a card's copies in the hand, only the first can be played, as the others would do the same.
  earlier_copies: Pieces = 0,
  steps: List<Step> = [],
}

// A tactic and a target, as `tactic * lanes + lane`. A unit has up to three tactics, and a spell
// one.
pub type Move = Int where 0 <= it < (puzzle.max_pieces + 2 * puzzle.max_units) * lanes

// An event and the unit that it sets off, as `event * lanes + unit`.
pub type Trigger = u8

pub const highest_trigger_limit = 1_000_000

pub data Rules {
  layout: Layout,
  start: packed.Table,
  // If it's false, damage to the foe is ignored.
  can_win: Bool = true,
  max_triggers: Size,
  units: Pieces,
  friendly: Pieces,
  // The enemies for which a table says whether they're gone, as gone.stet explains.
  gone_tracked: Pieces,
  guards: Pieces,
  // What each unit is like as it enters.
  bodies: List<Body>,
  tactics: List<Tactic>,
  // For each event, the units that have a trigger for it.
  listeners: List<Pieces>,
  triggers: List<List<Step>>,
}

pub fn Rules.new(puzzle: Puzzle, max_triggers: Size) -> Rules {
  claim result.can_win

  fields = Layout.of(puzzle)
  var rules = Rules {
    layout: fields,
    start: start_of(puzzle, fields),
    max_triggers,
    units: pieces_where(puzzle, piece => puzzle.card_of(piece).is_unit),
    friendly: pieces_where(puzzle, piece => puzzle.pieces[piece].side == :player),
    gone_tracked: pieces_where(puzzle, piece => {
      puzzle.card_of(piece).is_unit and fields.units[piece].gone.mask != 0
    }),
    guards: pieces_where(puzzle, piece => puzzle.card_of(piece).is_guard),
    bodies: List.filled_by(puzzle.unit_count(), unit => {
      body_of(puzzle, unit, puzzle.card_of(unit).is_swift)
    }),
    tactics: [],
    listeners: List.filled(Event.all.size, u32(0)),
    triggers: List.filled(Event.all.size * lanes, List<Step>()),
  }

  for unit in 0..puzzle.unit_count() {
    for event, effects in puzzle.card_of(unit).triggers {
      rules.listeners[Int(event)] |= only(unit)
      rules.triggers[trigger(event, unit)] = rules.compile(puzzle, unit, effects)
    }
  }

  for verb in Verb.all {
    for source in members(rules.friendly) {
      if rules.tactic(puzzle, verb, source) is some(tactic) { rules.tactics.push(tactic) }
    }
  }

  rules
}

pub inline fn trigger(event: Event, unit: Piece) -> Trigger { u8(Int(event) * lanes + unit) }

// Every move is less than this.
pub fn Rules.move_count(self) -> Size { @tactics.size * lanes }

// Returns the moves that could be legal on some table.
pub fn Rules.moves(self) -> List<Move> {
  var moves = List<Move>()
  for index, tactic in @tactics {
    for lane in members(tactic.targets) { moves.push(index * lanes + lane) }
  }

  moves
}

pub fn Rules.action(self, move: Move) -> Action {
  tactic = @tactics[move / lanes]
  lane = move % lanes
  target: Target = if not tactic.is_aimed {
    :nothing
  } else if lane == foe_lane {
    :foe
  } else {
    :unit(lane)
  }

  Action { verb: tactic.verb, source: tactic.source, target }
}

pub fn Rules.actions(self, line: [Move]) -> List<Action> { line.map(move => @action(move)) }

// Returns the units on the same side as a piece.
pub inline fn Rules.allies_of(self, piece: Piece) -> Pieces {
  @units & if packed.has(@friendly, piece) { @friendly } else { ~@friendly }
}

pub inline fn Rules.others_beside(self, piece: Piece) -> Pieces { @allies_of(piece) & ~only(piece) }

// Returns those of them that are described before it, and those after.
pub inline fn Rules.others_around(self, piece: Piece) -> (Pieces, Pieces) {
  before = only(piece) - 1
  (@others_beside(piece) & before, @others_beside(piece) & ~before)
}

fn Rules.tactic(self, puzzle: Puzzle, verb: Verb, source: Piece) -> Tactic? {
  card = puzzle.card_of(source)
  match verb {
    :play => {
      earlier_copies = set_of(puzzle.copies_of(source).filter(other => other < source))
      Tactic { ..@ability(puzzle, verb, source, card.play), earlier_copies }
    }
    :power => @ability(puzzle, verb, source, try card.power)
    :attack if card.is_unit => {
      Tactic { verb, source, is_aimed: true, targets: foe | @targets(:enemy) }
    }
    :attack => none
  }
}

fn Rules.ability(self, puzzle: Puzzle, verb: Verb, source: Piece, ability: Ability) -> Tactic {
  Tactic {
    verb,
    source,
    cost: ability.cost,
    is_aimed: ability.aim != :nothing,
    targets: @targets(ability.aim),
    steps: @compile(puzzle, source, ability.effects),
  }
}

fn Rules.targets(self, aim: Aim) -> Pieces {
  match aim {
    :nothing => foe
    :anything => foe | @units
    :unit => @units
    :ally => @units & @friendly
    :enemy => @units & ~@friendly
  }
}

fn Rules.compile(self, puzzle: Puzzle, owner: Piece, effects: [Effect]) -> List<Step> {
  effects.map(effect => match effect {
    :damage(who, amount) => Step.damage(@reach(who, owner), amount)
    :boost(who, attack, health) => Step.boost(@reach(who, owner), attack, health)
    :ready(who) => Step.ready(@reach(who, owner))
    :recall(:itself) => Step.recall_self(owner)
    :recall(who) => Step.recall(@reach(who, owner))
    :summon(card) => Step.summon(set_of(puzzle.pieces_of(card, puzzle.pieces[owner].side)))
    :mana(amount) => Step.mana(amount)
  })
}

fn Rules.reach(self, who: Who, owner: Piece) -> Reach {
  match who {
    :target => chosen
    :itself => only(owner)
    :foe => foe
    :allies => @allies_of(owner)
    :enemies => @units & ~@allies_of(owner)
    :everyone => @units
  }
}

fn start_of(puzzle: Puzzle, fields: Layout) -> packed.Table {
  var start = packed.Table {}
  start.put(fields.mana, puzzle.mana)
  start.put(life_field, puzzle.life)
  for piece, each in puzzle.pieces { start.put(fields.hand[piece], Int(each.zone == :hand)) }

  board = pieces_where(puzzle, piece => puzzle.pieces[piece].zone == :board)
  start.put(fields.board, board)
  for unit in members(board) {
    body = body_of(puzzle, unit, true)
    start.put(fields.units[unit].attack, body.attack)
    start.put(fields.units[unit].health, body.health)
    start.put(fields.units[unit].ready, Int(body.is_ready))
  }

  start
}

// An enemy is never ready.
fn body_of(puzzle: Puzzle, unit: Size, is_ready: Bool) -> Body {
  card = puzzle.card_of(unit)
  side = puzzle.pieces[unit].side
  Body { attack: card.attack, health: card.health, is_ready: is_ready and side == Side.player }
}

fn pieces_where(puzzle: Puzzle, is_wanted: fn(Size) -> Bool) -> Pieces {
  set_of(List.filled_by(puzzle.pieces.size, piece => piece).filter(piece => is_wanted(piece)))
}
