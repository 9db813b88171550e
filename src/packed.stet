// The whole table in four words, and a log of changes that lets an action be undone.
import ./puzzle { Life, Stat }

pub type Piece = Int where 0 <= it < puzzle.max_pieces
pub type Unit = Int where 0 <= it < puzzle.max_units

// Bit i stands for piece i.
pub type Pieces = u32

// Word 0 has the hand in bits 0 to 31, the board in 32 to 46, the mana in 47 to 51 and the foe's
// life in 52 to 61. The other words have five units each, of 12 bits: attack in 5, health in 5, and
// whether it's ready. A unit that's off the board is all zeros, so equal tables have equal words.
pub data Table { words: [u64; 4] = [0; 4] }

// A number that's stored in some of the bits of one word.
data Field { word: Int, shift: Int, mask: u64 } where 0 <= word < 4 and 0 <= shift < 64

const hand_field = Field { word: 0, shift: 0, mask: 0xffff_ffff }
const board_field = Field { word: 0, shift: 32, mask: 0x7fff }
const mana_field = Field { word: 0, shift: 47, mask: 0x1f }
const life_field = Field { word: 0, shift: 52, mask: 0x3ff }

inline fn body_field(unit: Unit) -> Field {
  Field { word: 1 + unit / 5, shift: 12 * (unit % 5), mask: 0x7ff }
}

pub data Body { attack: Int, health: Int, is_ready: Bool }
  where 0 <= attack < 32 and 0 <= health < 32

pub const no_body = Body { attack: 0, health: 0, is_ready: false }

inline fn Table.get(self, field: Field) -> u64 { (@words[field.word] >> field.shift) & field.mask }

pub inline fn Table.hand(self) -> Pieces { u32(@get(hand_field)) }
pub inline fn Table.board(self) -> Pieces { u32(@get(board_field)) }
pub inline fn Table.mana(self) -> Int { Int(@get(mana_field)) }
pub inline fn Table.life(self) -> Int { Int(@get(life_field)) }

pub inline fn Table.body(self, unit: Unit) -> Body {
  bits = @get(body_field(unit))
  Body { attack: Int(bits & 31), health: Int((bits >> 5) & 31), is_ready: bits >> 10 == 1 }
}

// A word, and what it held before it was changed.
data Change { word: Int, before: u64 } where 0 <= word < 4

// Only this module can change the table, and only `set` does, so no change can miss the log.
pub type LoggedTable { pub readonly now: Table, log: List<Change> = [] }

pub fn LoggedTable.new(start: Table) -> LoggedTable { LoggedTable { now: start } }

// Forgets the log, and goes on from another table.
pub fn LoggedTable.reset(edit self, start: Table) {
  @now = start
  @log.clear()
}

// Returns a point that `undo_to` can go back to.
pub inline fn LoggedTable.mark(self) -> Size { @log.size }

// The table that the log leads back to, at a mark.
pub spec fn LoggedTable.at_mark(self, mark: Int) -> Table { rewound(@now, @log, mark) }

spec fn rewound(now: Table, log: [Change], mark: Int) -> Table {
  if log.size <= mark or log.is_empty() { return now }
  change = log[log.size - 1]
  var earlier = now
  earlier.words[change.word] = change.before
  rewound(earlier, log[..log.size - 1], mark)
}

// Says that every mark that could be undone to before still gives the same table.
pub spec fn LoggedTable.continues(self, earlier: LoggedTable) -> Bool {
  @log.size >= earlier.log.size
    and every mark in 0..=earlier.log.size { @at_mark(mark) == earlier.at_mark(mark) }
}

pub inline fn LoggedTable.undo_to(edit self, mark: Size) {
  claim @now == (old self).at_mark(mark)

  while @log.size > mark and @log.pop() is some(change) { @now.words[change.word] = change.before }
}

inline fn LoggedTable.set(edit self, field: Field, value: u64) {
  claim @continues(old self)

  before = @now.words[field.word]
  @log.push(Change { word: field.word, before })
  @now.words[field.word] = (before & ~(field.mask <<% field.shift)) | (value <<% field.shift)
}

pub inline fn LoggedTable.set_hand(edit self, hand: Pieces) { @set(hand_field, hand) }
pub inline fn LoggedTable.set_mana(edit self, mana: Stat) { @set(mana_field, u64(mana)) }
pub inline fn LoggedTable.set_life(edit self, life: Life) { @set(life_field, u64(life)) }

pub inline fn LoggedTable.set_board(edit self, board: Pieces) {
  require board < 1 << puzzle.max_units

  @set(board_field, board)
}

pub inline fn LoggedTable.set_body(edit self, unit: Unit, body: Body) {
  @set(body_field(unit), u64(body.attack) | u64(body.health) << 5 | u64(body.is_ready) << 10)
}

pub inline fn only(piece: Piece) -> Pieces { u32(1) << piece }

pub inline fn has(pieces: Pieces, piece: Piece) -> Bool { pieces & only(piece) != 0 }

// Visits the pieces from first to last.
pub inline fn each_piece(pieces: Pieces, visit: fn(Piece)) {
  var left = pieces
  while left != 0 {
    visit(left.trailing_zeros())
    left &= left - 1
  }
}

pub fn set_of(pieces: [Int]) -> Pieces {
  var set: Pieces = 0
  for piece in pieces { set |= only(piece) }
  set
}
