// Numbers the tables that a search meets, in the order that it meets them.
import ./packed { Table }

pub type TableId = u32

const first_slot_bits = 6

// A slot has the top half of a table's hash above its id plus one, or is 0 if it's empty. So a
// lookup seldom reads a table that isn't the one it wants, and growing reads none. At least half of
// the slots are empty.
pub type Atlas { tables: List<Table>, slots: List<u64>, slot_bits: Int } where 1 <= slot_bits <= 32

pub fn Atlas.new() -> Atlas {
  Atlas { tables: [], slots: List.filled(1 << first_slot_bits, u64(0)), slot_bits: first_slot_bits }
}

pub inline fn Atlas.size(self) -> Size { @tables.size }
pub inline fn Atlas.table_at(self, id: TableId) -> Table { @tables[id] }

pub inline fn Atlas.find(self, wanted: Table) -> TableId? {
  tag = tag_of(wanted)
  var at = @home(tag)
  while @slots[at] != 0 {
    slot = @slots[at]
    if slot & tag_bits == tag and @tables[id_in(slot)] == wanted { return id_in(slot) }
    at = (at + 1) & (@slots.size - 1)
  }

  none
}

// Starts loading the slot that `find` would read first.
pub inline fn Atlas.prefetch(self, wanted: Table) { @slots.prefetch(@home(tag_of(wanted))) }

// The table mustn't be there already.
pub fn Atlas.add(edit self, fresh: Table) -> TableId {
  if @tables.size == @slots.size / 2 { @grow() }
  id = u32(@tables.size)
  @tables.push(fresh)
  @place(tag_of(fresh) | u64(id + 1))
  id
}

fn Atlas.grow(edit self) {
  before = replace(edit @slots, List.filled(2 * @slots.size, u64(0)))
  @slot_bits += 1
  for slot in before {
    if slot != 0 { @place(slot) }
  }
}

inline fn Atlas.place(edit self, slot: u64) {
  var at = @home(slot)
  while @slots[at] != 0 { at = (at + 1) & (@slots.size - 1) }
  @slots[at] = slot
}

// Taking the top bits keeps the slots in order of their hashes, so growing goes straight through
// them.
inline fn Atlas.home(self, slot: u64) -> Int { Int(slot >> (64 - @slot_bits)) }

const tag_bits: u64 = 0xffff_ffff_0000_0000

inline fn id_in(slot: u64) -> TableId { u32.wrap(slot) - 1 }

inline fn tag_of(state: Table) -> u64 {
  low = mix(state.words[0] ^ 0xa076_1d64_78bd_642f, state.words[1] ^ 0xe703_7ed1_a0b4_28db)
  high = mix(state.words[2] ^ 0x8ebc_6af0_9c88_c6e3, state.words[3] ^ 0x5899_65cc_7537_4cc3)
  mix(low ^ high, 0x9e37_79b9_7f4a_7c15) & tag_bits
}

inline fn mix(a: u64, b: u64) -> u64 { (a *% b) ^ a.mul_high(b) }
