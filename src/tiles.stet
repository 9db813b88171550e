// A hash table with 128 bits for each tile of tables. The tables of a tile differ only in a few
// ready bits and the low bits of the life, so a search tends to meet them together.
import ./words { Words }

const first_size = 64

// A key has its tile's own bits all set, so it's never 0.
pub data Slot<n> { key: Words<n> = Words {}, bits: [u64; 2] = [0; 2] }

pub inline fn Slot.is_empty<n>(self) -> Bool { @key.first == 0 }

// At least a quarter of the slots are empty.
pub type Tiles<n> { shift: Int, span: u64, slots: List<Slot<n>>, count: Int = 0 }
  where 0 <= shift < 64

// A tile spans `width` bits of the first word, from `shift` up. If that's more than 7, its tables
// don't get a bit each, and its slot's words are the caller's to use.
pub fn Tiles.new<n>(shift: Int, width: Int) -> Tiles<n> {
  require 1 <= width < 64

  Tiles {
    shift,
    span: ((u64(1) << width) - 1) << shift,
    slots: List.filled(first_size, Slot<n> {}),
  }
}

pub inline fn Tiles.slot<n>(self, at: Int) -> edit Slot<n> { @slots[at] }
pub inline fn Tiles.slot_count<n>(self) -> Size { @slots.size }
pub inline fn Tiles.key<n>(self, now: Words<n>) -> Words<n> { now.with_first(now.first | @span) }
pub inline fn Tiles.hash<n>(self, now: Words<n>) -> u32 { hash_of(@key(now)) }
pub inline fn hash_of<n>(key: Words<n>) -> u32 { u32(key.hash() >> 32) }

// Returns which of its tile's cells a table is.
pub inline fn Tiles.cell<n>(self, now: Words<n>) -> Int {
  Int(((now.first & @span) >> @shift) % 128)
}

// Returns the table in one of a slot's cells.
pub fn Tiles.table_at<n>(self, at: Int, cell: Int) -> Words<n> {
  key = @slots[at].key
  key.with_first((key.first & ~@span) | u64(cell) << @shift)
}

// The first place to look. Homes are in the order of their hashes, which growing relies on.
pub inline fn Tiles.home<n>(self, hash: u32) -> Int { Int((u64(hash) * u64(@slots.size)) >> 32) }

pub inline fn Tiles.prefetch<n>(self, hash: u32) {
  home = @home(hash)
  @slots.prefetch(home)
  @slots.prefetch(home + 2)
}

pub inline fn Tiles.prefetch_slot<n>(self, at: Int) { @slots.prefetch(at) }

// Returns the slot of a table's tile, or else the empty slot that it would take.
pub inline fn Tiles.locate<n>(self, now: Words<n>, hash: u32) -> Int {
  var at = @home(hash)
  while not @slots[at].key.is_same(@key(now)) and not @slots[at].is_empty() {
    at = if at + 1 == @slots.size { 0 } else { at + 1 }
  }

  at
}

// Returns the slot of a table's tile, which is added if it's new. It trades places with the slot at
// its home, since it will soon be wanted again.
pub fn Tiles.occupy<n>(edit self, now: Words<n>, hash: u32) -> Int {
  if @count >= @slots.size - @slots.size / 4 { @grow() }
  (home, at) = (@home(hash), @locate(now, hash))
  if @slots[at].is_empty() {
    @slots[at] = @slots[home]
    @slots[home] = Slot { key: @key(now) }
    @count += 1
  } else {
    @slots.swap(at, home)
  }

  home
}

// Says whether a table's bit is set, given the slot that `locate` found.
pub inline fn Tiles.is_set<n>(self, at: Int, now: Words<n>) -> Bool {
  (@slots[at].bits[@cell(now) / 64] >> (@cell(now) % 64)) & 1 == 1
}

// Returns whether a table's bit was clear, and sets it if `is_marked` is true. A table that's
// looked up will soon be marked, so its tile is given a slot either way.
pub inline fn Tiles.mark<n>(edit self, now: Words<n>, hash: u32, is_marked: Bool) -> Bool {
  (key, cell, home) = (@key(now), @cell(now), @home(hash))
  var at = home
  if not @slots[home].key.is_same(key) { at = @occupy(now, hash) }

  bits = @slots[at].bits[cell / 64]
  @slots[at].bits[cell / 64] = bits | u64(is_marked) << (cell % 64)
  (bits >> (cell % 64)) & 1 == 0
}

pub fn Tiles.unmark<n>(edit self, now: Words<n>, hash: u32) {
  (at, cell) = (@locate(now, hash), @cell(now))
  @slots[at].bits[cell / 64] &= ~(u64(1) << (cell % 64))
}

// Says that it will soon have to grow.
pub inline fn Tiles.is_crowded<n>(self) -> Bool { 10 * @count >= 7 * @slots.size }

// Every home moves up, so going from the top down needs no second list.
pub fn Tiles.grow<n>(edit self) {
  before = @slots.size
  @slots.reserve_exact(before / 2)
  @slots.grow_by(before / 2, Slot<n> {})

  // A few tiles would land among those that haven't moved yet.
  var waiting = List<Slot<n>>()
  for from in reverse 0..before {
    if @slots[from].is_empty() { continue }
    slot = replace(edit @slots[from], Slot<n> {})
    var at = @home(hash_of(slot.key))
    while from <= at < @slots.size and not @slots[at].is_empty() { at += 1 }
    if from <= at < @slots.size { @slots[at] = slot } else { waiting.push(slot) }
  }

  for slot in waiting { @slots[@locate(slot.key, hash_of(slot.key))] = slot }
}
