// A set of tables, with a bit for each. The tables of a tile differ only in a few ready bits and
// the low bits of the life, so a search tends to meet them together.
import ./slots { Slots }
import ./span { Span }
import ./words { Words }

pub const tile_bits = 7
const cells = 1 << tile_bits

pub type Tiles<n> { span: Span, slots: Slots<n, [u64; 2]> }

// A tile spans `tile_bits` bits of the first word, from `shift` up.
pub fn Tiles.new<n>(shift: Int) -> Tiles<n> {
  Tiles { span: Span.new(shift, tile_bits), slots: Slots<n, [u64; 2]>.new([0; 2]) }
}

// The other methods take this, so that it's worked out once for each table.
pub inline fn Tiles.hash<n>(self, now: Words<n>) -> u32 { @span.hash(now) }

pub inline fn Tiles.prefetch<n>(self, hash: u32) { @slots.prefetch(hash) }

inline fn Tiles.cell<n>(self, now: Words<n>) -> Int { Int(@span.cell(now) % cells) }

// Returns whether a table's bit was clear, and sets it if `is_marked` is true. A table that's
// looked up will soon be marked, so its tile is given a slot either way.
pub inline fn Tiles.mark<n>(edit self, now: Words<n>, hash: u32, is_marked: Bool) -> Bool {
  cell = @cell(now)
  at = @slots.occupy(@span.key(now), hash)
  edit word = @slots.value_at(at)[cell / 64]
  was_clear = (word >> (cell % 64)) & 1 == 0
  word |= u64(is_marked) << (cell % 64)
  was_clear
}

pub fn Tiles.unmark<n>(edit self, now: Words<n>, hash: u32) {
  (at, cell) = (@slots.locate(@span.key(now), hash), @cell(now))
  @slots.value_at(at)[cell / 64] &= ~(u64(1) << (cell % 64))
}

// Returns a number for a table that's marked, which holds until `mark` or `grow` is next called.
pub inline fn Tiles.find<n>(self, now: Words<n>, hash: u32) -> Size? {
  (at, cell) = (@slots.locate(@span.key(now), hash), @cell(now))
  if (@slots.value_at(at)[cell / 64] >> (cell % 64)) & 1 == 1 { at * cells + cell } else { none }
}

pub fn Tiles.table_at<n>(self, number: Size) -> Words<n> {
  @span.table_at(@slots.key_at(number / cells), u64(number % cells))
}

// Says that it will soon have to grow.
pub inline fn Tiles.is_crowded<n>(self) -> Bool { @slots.is_crowded() }

pub fn Tiles.grow<n>(edit self) { @slots.grow() }
