// Decides where a puzzle keeps each number of its table. Each gets only the bits that it needs, so
// most puzzles use just the first two words.
import ./gone
import ./packed { Body, Field, Piece, Pieces, Table, Unit, is_in, members, no_field, only }
import ./potential { largest_stats, may_be_in_hand }
import ./puzzle { Puzzle, Side, max_stat }

// The top bit is spare, so taking too much from the life makes the first word negative.
pub const life_field = Field { word: 0, shift: 53, width: 11, mask: 0x7ff }

// A unit that's off the board has no attack or health and isn't ready, so equal tables have equal
// words.
pub data UnitFields {
  attack: Field = no_field,
  health: Field = no_field,
  ready: Field = no_field,
  // Only some enemies have this bit. gone.stet says which.
  gone: Field = no_field,
}

// The numbers that a table is made of.
pub type Number =
  | life
  | mana
  | board
  | hand(Piece)
  | attack(Unit)
  | health(Unit)
  | ready(Unit)
  | gone(Unit)

pub fn all_numbers() -> List<Number> {
  claim every number: Number { result.has(number) }

  [Number.life, :mana, :board]
    + List.filled_by(puzzle.max_pieces, piece => Number.hand(piece))
    + List.filled_by(puzzle.max_units, unit => Number.attack(unit))
    + List.filled_by(puzzle.max_units, unit => Number.health(unit))
    + List.filled_by(puzzle.max_units, unit => Number.ready(unit))
    + List.filled_by(puzzle.max_units, unit => Number.gone(unit))
}

pub type Layout {
  // The later words of a table are always 0.
  pub readonly word_count: Int,
  pub readonly mana: Field,
  pub readonly board: Field,
  // For each piece, whether it's in the hand.
  pub readonly hand: [Field; puzzle.max_pieces],
  pub readonly units: [UnitFields; puzzle.max_units],
}
  // No two numbers share a bit.
  claim every a: Number {
    every b: Number {
      first = field_of(a, @mana, @board, @hand, @units)
      a == b or first.is_apart_from(field_of(b, @mana, @board, @hand, @units))
    }
  }
  // None is in a word that the survey leaves out.
  claim every number: Number {
    field_of(number, @mana, @board, @hand, @units).word < @word_count
  }

pub inline fn Layout.field(self, number: Number) -> Field {
  field_of(number, @mana, @board, @hand, @units)
}

pub spec fn Layout.value(self, now: Table, number: Number) -> Int { now.get(@field(number)) }

pub spec fn Layout.bits(self, now: Table, number: Number) -> u64 {
  opaque

  claim Int(result) == @value(now, number) and result & ~@field(number).mask == 0

  field = @field(number)
  (now.words[field.word] >> field.shift) & field.mask
}

// The claims on a layout can't pass it whole, so this takes its parts.
inline fn field_of(
  number: Number,
  mana: Field,
  board: Field,
  hand: [Field; puzzle.max_pieces],
  units: [UnitFields; puzzle.max_units],
) -> Field {
  match number {
    :life => life_field
    :mana => mana
    :board => board
    :hand(piece) => hand[piece]
    :attack(unit) => units[unit].attack
    :health(unit) => units[unit].health
    :ready(unit) => units[unit].ready
    :gone(unit) => units[unit].gone
  }
}

// The ready bits come right below the life, and then the rest of what makes a move legal, which
// ends with the attacks that may be 0.
pub fn Layout.of(puzzle: Puzzle) -> Layout {
  var space = Space {}
  for unit in allies_by_toughness(puzzle) { space.allot(:ready(unit), 1) }
  space.allot(:board, (1 << puzzle.unit_count()) - 1)
  for piece in 0..puzzle.pieces.size {
    if may_be_in_hand(puzzle, piece) { space.allot(:hand(piece), 1) }
    if gone.may_need_tracking(puzzle, piece) { space.allot(:gone(piece), 1) }
  }

  space.allot(:mana, max_stat)
  every_unit = List.filled_by(puzzle.unit_count(), unit => unit)
  for unit in every_unit.sorted_by(unit => puzzle.card_of(unit).attack) {
    space.allot(:attack(unit), largest_stats(puzzle, unit).0)
  }

  for unit in every_unit { space.allot(:health(unit), largest_stats(puzzle, unit).1) }
  space.layout()
}

pub inline fn Layout.board_of(self, now: Table) -> Pieces { u32(now.get(@board)) }

pub fn Layout.place_of(self, unit: Unit) -> Field { Field(@board.word, @board.shift + unit, 1) }

// They're all in the first word.
pub fn Layout.ready_bits(self) -> u64 {
  var all = Table {}
  for unit in @units { all.fill(unit.ready) }
  all.words[0]
}

// Returns those of some pieces that are in the hand.
pub inline fn Layout.in_hand(self, now: Table, pieces: Pieces) -> Pieces {
  claim every p in 0..32 {
    is_in(result, p) == (is_in(pieces, p) and @value(now, :hand(p)) == 1)
  }

  var found: Pieces = 0
  for piece in members(pieces) {
    invariant every p in 0..32 {
      (is_in(pieces, p) or not is_in(_rest.left, p))
        and is_in(found, p)
          == (is_in(pieces, p) and not is_in(_rest.left, p) and @value(now, :hand(p)) == 1)
    }

    if now.get(@hand[piece]) == 1 { found |= only(piece) }
  }

  found
}

// Returns those of some units that are gone.
pub inline fn Layout.gone_among(self, now: Table, units: Pieces) -> Pieces {
  claim every p in 0..32 {
    is_in(result, p) == (is_in(units, p) and p < 15 and @value(now, :gone(p)) == 1)
  }

  var found: Pieces = 0
  for unit in members(units) {
    invariant every p in 0..32 {
      (is_in(units, p) or not is_in(_rest.left, p))
        and is_in(found, p)
          == (is_in(units, p)
            and not is_in(_rest.left, p)
            and p < 15
            and @value(now, :gone(p)) == 1)
    }

    if now.get(@units[unit].gone) == 1 { found |= only(unit) }
  }

  found
}

pub inline fn Layout.body(self, now: Table, unit: Unit) -> Body {
  fields = @units[unit]
  is_ready = now.get(fields.ready) == 1
  Body { attack: now.get(fields.attack), health: now.get(fields.health), is_ready }
}

type Space {
  // How many bits are left at the bottom of each word.
  free: [Int; 4] = [life_field.shift, 64, 64, 64],
  fields: Map<Number, Field> = Map.of_pairs([(Number.life, life_field)]),
}
  claim every bits in @free { 0 <= bits <= 64 }
  claim @fields.get(:life) == life_field and @free[0] < 64
  claim every _, field in @fields {
    0 <= field.word < 4 and @free[field.word] <= field.shift < 64
  }
  claim every a, first in @fields {
    every b, second in @fields { a == b or first.is_apart_from(second) }
  }

// Gives a number just enough bits.
fn Space.allot(edit self, number: Number, largest: Int) {
  require not @fields.has(number)
  claim @field(number).mask >= largest
  claim every other: Number { other == number or @field(other) == (old self).field(other) }

  width = u64(largest).bit_width()
  if width == 0 { return }
  word = @free.find_where(bits => bits >= width) else panic("the fullest table needs 228 bits")
  @free[word] -= width
  @fields[number] = Field(word, @free[word], width)
}

fn Space.field(self, number: Number) -> Field { @fields.get(number) else no_field }

fn Space.layout(self) -> Layout {
  claim every number: Number { result.field(number) == @field(number) }

  var hand = [no_field; 32], units = [UnitFields {}; 15]
  for piece in 0..32 {
    invariant every i in 0..piece { hand[i] == @field(:hand(i)) }

    hand[piece] = @field(:hand(piece))
  }

  for unit in 0..15 {
    invariant every i in 0..unit { units[i] == @unit_fields(i) }

    units[unit] = @unit_fields(unit)
  }

  prove every a: Number {
    every b: Number { a == b or @field(a).is_apart_from(@field(b)) }
  }

  word_count = 1 + (@free.find_last_where(bits => bits < 64) else 0)
  Layout { word_count, mana: @field(:mana), board: @field(:board), hand, units }
}

fn Space.unit_fields(self, unit: Unit) -> UnitFields {
  UnitFields {
    attack: @field(:attack(unit)),
    health: @field(:health(unit)),
    ready: @field(:ready(unit)),
    gone: @field(:gone(unit)),
  }
}

// The first of these are the likeliest to stay on the board and attack.
fn allies_by_toughness(puzzle: Puzzle) -> List<Int> {
  allies = List
    .filled_by(puzzle.unit_count(), unit => unit)
    .filter(unit => puzzle.pieces[unit].side == Side.player)

  allies.sorted_by(unit => {
    card = puzzle.card_of(unit)
    (puzzle.pieces[unit].zone != :board, card.attack == 0, -card.health)
  })
}
