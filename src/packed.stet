// The whole table in four words, and a log of changes that lets an action be undone.
import ./puzzle { Stat }

pub type Piece = Int where 0 <= it < puzzle.max_pieces
pub type Unit = Int where 0 <= it < puzzle.max_units

// Bit i stands for piece i.
pub type Pieces = u32

// A puzzle's layout says which bits mean what.
pub data Table { words: [u64; 4] = [0; 4] }

// A number that's stored in some of the bits of one word.
pub data Field { word: Int, shift: Int, width: Int, mask: u64 }
  where 0 <= word < 4,
    0 <= shift < 64,
    0 <= width <= 32,
    shift + width <= 64,
    mask == (u64(1) << width) - 1

pub fn Field.new(word: Int, shift: Int, width: Int) -> Field {
  Field { word, shift, width, mask: (u64(1) << width) - 1 }
}

// The bits of its word that a field takes.
pub inline fn Field.bits(self) -> u64 { @mask <<% @shift }

pub spec fn Field.is_apart_from(self, other: Field) -> Bool {
  @word != other.word or @shift + @width <= other.shift or other.shift + other.width <= @shift
}

// A number that's always 0 needs no bits.
pub const no_field = Field { word: 0, shift: 0, width: 0, mask: 0 }

pub data Body { attack: Stat, health: Stat, is_ready: Bool }

pub const no_body = Body { attack: 0, health: 0, is_ready: false }

pub inline fn Table.get(self, field: Field) -> Int {
  Int((@words[field.word] >> field.shift) & field.mask)
}

pub inline fn Table.put(edit self, field: Field, value: Int) {
  require u64(value) <= field.mask

  // The number reads back, and the others are left alone.
  claim @get(field) == value
  claim every other: Field {
    if other.is_apart_from(field) { @get(other) == (old self).get(other) }
  }

  @words[field.word] = with_field(@words[field.word], field, u64(value))
}

inline fn with_field(word: u64, field: Field, value: u64) -> u64 {
  proved require value <= field.mask
  claim (result >> field.shift) & field.mask == value
  claim every other: Field {
    if other.word == field.word and other.is_apart_from(field) {
      (result >> other.shift) & other.mask == (word >> other.shift) & other.mask
    }
  }

  changed = (word & ~field.bits()) | (value <<% field.shift)
  prove (changed ^ word) & ~field.bits() == 0 by bits
  prove every other: Field {
    if other.word == field.word and other.is_apart_from(field) {
      (changed >> other.shift) & other.mask == (word >> other.shift) & other.mask
    }
  } by {
    shares_no_bit(other, field)
    reads_only_its_bits(other, word, changed, field.bits())
  }

  changed
}

pub proof fn shares_no_bit(a: Field, b: Field) {
  require a.word == b.word, a.is_apart_from(b)
  claim a.bits() & b.bits() == 0
}

pub proof fn reads_only_its_bits(field: Field, a: u64, b: u64, differing: u64) {
  require (a ^ b) & ~differing == 0, field.bits() & differing == 0
  claim (a >> field.shift) & field.mask == (b >> field.shift) & field.mask

  prove (a ^ b) & field.bits() == 0
}

pub proof fn has_all_bits(full: Table, field: Field) {
  require full.words[field.word] == u64.max_value()
  claim (full.words[field.word] >> field.shift) & field.mask == field.mask
}

// Sets all the bits of a field.
pub fn Table.fill(edit self, field: Field) { @put(field, Int(field.mask)) }

// A word, and what it held before it was changed.
data Change { word: Int, before: u64 } where 0 <= word < 4

// Only this module can change the table, and each of its writes is logged.
pub type LoggedTable { pub readonly now: Table, log: List<Change> = [] }

pub fn LoggedTable.new(start: Table) -> LoggedTable { LoggedTable { now: start } }

// Forgets the log, and goes on from another table.
pub fn LoggedTable.reset(edit self, start: Table) {
  @now = start
  @log.clear()
}

// Returns a point that `undo_to` can go back to.
pub inline fn LoggedTable.mark(self) -> Size { @log.size }

// The table that the log leads back to, at a mark.
pub spec fn LoggedTable.at_mark(self, mark: Int) -> Table { rewound(@now, @log, mark) }

spec fn rewound(now: Table, log: [Change], mark: Int) -> Table {
  if log.size <= mark or log.is_empty() { return now }
  change = log[log.size - 1]
  var earlier = now
  earlier.words[change.word] = change.before
  rewound(earlier, log[..log.size - 1], mark)
}

// Says that every mark that could be undone to before still gives the same table.
pub spec fn LoggedTable.continues(self, earlier: LoggedTable) -> Bool {
  @log.size >= earlier.log.size
    and every mark in 0..=earlier.log.size { @at_mark(mark) == earlier.at_mark(mark) }
}

pub inline fn LoggedTable.undo_to(edit self, mark: Size) {
  claim @now == (old self).at_mark(mark)

  while @log.size > mark and @log.pop() is some(change) { @now.words[change.word] = change.before }
}

pub inline fn LoggedTable.set(edit self, field: Field, value: Int) {
  claim @continues(old self)

  @log.push(Change { word: field.word, before: @now.words[field.word] })
  @now.put(field, value)
}

pub inline fn LoggedTable.set_word(edit self, word: Int, value: u64) {
  claim @continues(old self)

  @log.push(Change { word, before: @now.words[word] })
  @now.words[word] = value
}

pub inline fn only(piece: Piece) -> Pieces { u32(1) << piece }

pub inline fn has(pieces: Pieces, piece: Piece) -> Bool { pieces & only(piece) != 0 }

pub spec fn is_in(pieces: Pieces, piece: Int) -> Bool { has_bit32(pieces, piece) }

pub proof fn same_members(a: Pieces, b: Pieces) {
  require every p in 0..32 { is_in(a, p) == is_in(b, p) }
  claim a == b
}

// The pieces that a loop has yet to visit. It takes them from first to last.
pub data Members { left: Pieces }

pub inline fn members(pieces: Pieces) -> Members { Members { left: pieces } }

pub Members is Iterator {
  inline fn next(edit self) -> Piece? {
    claim (result is none) == (old @left == 0)
    claim if result is some(piece) {
      is_in(old @left, piece)
        and every p in 0..32 { is_in(@left, p) == (is_in(old @left, p) and p != piece) }
    }

    if @left == 0 { return none }
    piece = @left.trailing_zeros()
    @left &= @left - 1
    piece
  }
}

pub fn set_of(pieces: [Int]) -> Pieces {
  var set: Pieces = 0
  for piece in pieces { set |= only(piece) }
  set
}
