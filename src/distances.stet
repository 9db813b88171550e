// How far each table that's alive is from a win. Most tables are dead, and a filter turns those
// away quickly.
import ./tiles { Tiles }
import ./words { Words }

// How many moves a win needs, or else `dead`.
pub type Distance = u32
pub const dead: Distance = 0xffff_ffff

// A distance of this or more doesn't fit in its byte.
const far: Distance = 255

const filter_bits_per_slot = 16

pub type Distances<n> {
  // A byte for each table, which is 0 if it's dead.
  tiles: Tiles<n>,
  far: Map<Words<n>, Distance> = Map(),
  // The sign of each tile sets a bit. It's empty while every table is dead.
  filter: List<u64> = [],
  filtered_slots: Size = 0,
  // The bits that a tile of the ledger spans.
  span: u64,
}

// A tile of the ledger spans `width` bits from `shift` up, and one of these spans the top four.
pub fn Distances.new<n>(shift: Int, width: Int) -> Distances<n> {
  Distances { span: ((u64(1) << width) - 1) << shift, tiles: Tiles<n>.new(shift + width - 4, 4) }
}

pub inline fn Distances.is_empty<n>(self) -> Bool { @filter.is_empty() }
pub inline fn Distances.hash<n>(self, now: Words<n>) -> u32 { @tiles.hash(now) }
pub inline fn Distances.prefetch<n>(self, hash: u32) { @tiles.prefetch(hash) }

// It's the same as the ledger's hash, which a sweep has at hand.
pub inline fn Distances.sign<n>(self, now: Words<n>) -> u32 {
  @tiles.hash(now.with_first(now.first | @span))
}

// If this is false, the tables with this sign are dead.
pub inline fn Distances.may_have<n>(self, sign: u32) -> Bool {
  not @is_empty() and (@filter[@filter_word(sign)] >> (sign % 64)) & 1 == 1
}

pub inline fn Distances.get<n>(self, now: Words<n>, hash: u32) -> Distance {
  cell = @tiles.cell(now)
  bytes = @tiles.slot(@tiles.locate(now, hash)).bits[cell / 8]
  distance: Distance = u8.wrap(bytes >> (8 * (cell % 8)))
  if distance == 0 { dead } else if distance == far { @far[now] } else { distance }
}

pub fn Distances.put<n>(edit self, now: Words<n>, distance: Distance) {
  (hash, cell) = (@hash(now), @tiles.cell(now))
  at = @tiles.occupy(now, hash)
  @tiles.slot(at).bits[cell / 8] |= u64(min(distance, far)) << (8 * (cell % 8))
  if distance >= far { @far[now] = distance }
  if @filtered_slots == @tiles.slot_count() { @let_through(@sign(now)) } else { @rebuild_filter() }
}

inline fn Distances.filter_word<n>(self, sign: u32) -> Int {
  Int((u64(sign) * u64(@filter.size)) >> 32)
}

inline fn Distances.let_through<n>(edit self, sign: u32) {
  @filter[@filter_word(sign)] |= u64(1) << (sign % 64)
}

fn Distances.rebuild_filter<n>(edit self) {
  @filtered_slots = @tiles.slot_count()
  @filter = List.filled(max(@filtered_slots * filter_bits_per_slot / 64, 1024), u64(0))
  for at in 0..@filtered_slots {
    if not @tiles.slot(at).is_empty() { @let_through(@sign(@tiles.slot(at).key)) }
  }
}
