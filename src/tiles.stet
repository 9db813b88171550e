// A hash table with 128 bits for each tile of tables. The tables of a tile differ only in a few
// ready bits and the low bits of the life, so a search tends to meet them together.
import hint
import ./layout { life_field }
import ./words { Words }

const first_size = 64

// Every tile spans this bit, so no key uses it. A slot keeps a flag there.
pub const flag: u64 = 1 << (life_field.shift - 1)

// A slot is empty if it has no bits.
pub data Slot<n> { key: Words<n> = Words {}, bits: [u64; 2] = [0; 2] }

inline fn Slot.is_empty<n>(self) -> Bool { @bits[0] | @bits[1] == 0 }

inline fn Slot.plain_key<n>(self) -> Words<n> { @key.with_first(@key.first & ~flag) }

// Where a table belongs: its tile, and which of the tile's cells it is.
pub data Spot<n> { key: Words<n>, hash: u64, cell: u8 }

// At least three slots in ten are empty.
pub type Tiles<n> { shift: Int, cell_mask: u64, slots: List<Slot<n>>, count: Int = 0 }
  where 0 <= shift < 64 and cell_mask < 128

// A tile spans `width` bits of the first word, from `shift` up.
pub fn Tiles.new<n>(shift: Int, width: Int) -> Tiles<n> {
  require shift < life_field.shift <= shift + width

  Tiles { shift, cell_mask: (u64(1) << width) - 1, slots: List.filled(first_size, Slot<n> {}) }
}

pub inline fn Tiles.slot<n>(self, at: Int) -> edit Slot<n> { @slots[at] }

pub inline fn Tiles.spot<n>(self, now: Words<n>) -> Spot<n> {
  key = now.with_first(now.first & ~(@cell_mask <<% @shift))
  Spot { key, hash: key.hash(), cell: u8((now.first >> @shift) & @cell_mask) }
}

// Returns the table in one of a slot's cells.
pub fn Tiles.table_at<n>(self, at: Int, cell: Int) -> Words<n> {
  key = @slots[at].plain_key()
  key.with_first(key.first | u64(cell) << @shift)
}

// The first place to look. Homes are in the order of their hashes, which growing relies on.
pub inline fn Tiles.home<n>(self, hash: u64) -> Int { Int(hash.mul_high(u64(@slots.size))) }

pub inline fn Tiles.prefetch<n>(self, home: Int) {
  @slots.prefetch(home)
  @slots.prefetch(home + 2)
}

// Returns a tile's slot, or else the empty slot that it would take.
pub inline fn Tiles.locate<n>(self, spot: Spot<n>) -> Int {
  var at = @home(spot.hash)
  while not @slots[at].plain_key().is_same(spot.key) and not @slots[at].is_empty() {
    at = if at + 1 == @slots.size { 0 } else { at + 1 }
  }

  at
}

// Does the same, but first trades a tile's slot for its home, since it will soon be wanted again.
pub inline fn Tiles.bring_home<n>(edit self, spot: Spot<n>) -> Int {
  (home, at) = (@home(spot.hash), @locate(spot))
  if at == home or @slots[at].is_empty() { return at }
  @slots.swap(at, home)
  home
}

// Returns a tile's slot, which is at its home. If it's new, the caller has to set one of its bits.
pub inline fn Tiles.occupy<n>(edit self, spot: Spot<n>) -> Int {
  if 10 * @count >= 7 * @slots.size { @grow() }
  (home, at) = (@home(spot.hash), @locate(spot))
  if @slots[at].is_empty() {
    @slots[at].key = spot.key
    @count += 1
  }

  if at != home { @slots.swap(at, home) }
  home
}

// Every home moves up, so going from the top down needs no second list.
fn Tiles.grow<n>(edit self) {
  hint.no_inline()
  before = @slots.size
  @slots.reserve_exact(before / 2)
  @slots.grow_by(before / 2, Slot<n> {})

  // A few tiles would land among those that haven't moved yet.
  var waiting = List<Slot<n>>()
  for from in reverse 0..before {
    if @slots[from].is_empty() { continue }
    slot = replace(edit @slots[from], Slot<n> {})
    var at = @home(slot.plain_key().hash())
    while from <= at < @slots.size and not @slots[at].is_empty() { at += 1 }
    if from <= at < @slots.size { @slots[at] = slot } else { waiting.push(slot) }
  }

  for slot in waiting {
    key = slot.plain_key()
    @slots[@locate(Spot { key, hash: key.hash(), cell: 0 })] = slot
  }
}
