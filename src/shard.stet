// One core's share of the tables that a survey has settled, and how far each is from a win.
import hint
import ./layout { life_field }
import ./tiles { Tiles }
import ./words { Words }

// How many moves a win needs, or else one of the two values below.
pub type Distance = u32
pub const unsettled: Distance = 0xffff_fffe
pub const dead: Distance = unsettled + 1

// A distance of this or more doesn't fit in its byte.
const far: Distance = 255

pub const cells = 128

pub type Shard<n> {
  // A bit for each table. A tile is flagged once any of its tables is alive.
  pub readonly settled: Tiles<n>,
  // A byte for each table that's alive.
  distances: Tiles<n>,
  far_distances: Map<Words<n>, Distance> = Map(),
}

// If the life can't change, a tile spans more ready bits in its place.
pub fn Shard.new<n>(can_win: Bool) -> Shard<n> {
  Shard {
    settled: Tiles<n>.new(life_field.shift - if can_win { 3 } else { 7 }, 7),
    distances: Tiles<n>.new(life_field.shift - 1, 4),
  }
}

pub fn Shard.grow<n>(edit self) { @settled.grow() }

// If a table's tile is at its home and has no table that's alive, this returns whether the table is
// new, and settles it as dead if `is_marked` is true.
pub inline fn Shard.mark_quickly<n>(edit self, now: Words<n>, hash: u32, is_marked: Bool) -> Bool? {
  (key, cell) = (@settled.key(now), @settled.cell(now))
  edit slot = @settled.slot(@settled.home(hash))
  if not slot.key.is_same(key) { return none }
  bits = slot.bits[cell / 64]
  slot.bits[cell / 64] = bits | u64(is_marked) << (cell % 64)
  (bits >> (cell % 64)) & 1 == 0
}

// Looks up any table, and then does the same. One that isn't settled soon will be, so its tile is
// given a slot either way.
pub inline fn Shard.mark<n>(edit self, now: Words<n>, hash: u32, is_marked: Bool) -> Distance {
  is_new = @mark_quickly(now, hash, is_marked) else return @search(now, hash, is_marked)
  dead - u32(is_new)
}

pub fn Shard.search<n>(edit self, now: Words<n>, hash: u32, is_marked: Bool) -> Distance {
  hint.no_inline()
  (at, cell) = (@settled.occupy(now, hash), @settled.cell(now))
  distance = @distance_in(at, now)
  @settled.slot(at).bits[cell / 64] |= u64(is_marked) << (cell % 64)
  distance
}

pub fn Shard.unmark<n>(edit self, now: Words<n>, hash: u32) {
  (at, cell) = (@settled.locate(now, hash), @settled.cell(now))
  @settled.slot(at).bits[cell / 64] &= ~(u64(1) << (cell % 64))
}

pub fn Shard.settle<n>(edit self, now: Words<n>, hash: u32, distance: Distance) {
  (at, cell) = (@settled.occupy(now, hash), @settled.cell(now))
  @settled.slot(at).bits[cell / 64] |= u64(1) << (cell % 64)
  if distance == dead { return }

  @settled.slot(at).set_flag()
  (place, byte) = (@distances.occupy(now, @distances.hash(now)), @distances.cell(now))
  @distances.slot(place).bits[byte / 8] |= u64(min(distance, far)) << (8 * (byte % 8))
  if distance >= far { @far_distances[now] = distance }
}

// `at` is the slot of the table's tile.
pub inline fn Shard.distance_in<n>(self, at: Int, now: Words<n>) -> Distance {
  cell = @settled.cell(now)
  is_settled = (@settled.slot(at).bits[cell / 64] >> (cell % 64)) & 1 == 1
  if is_settled & @settled.slot(at).is_flagged() { return @kept_distance(now) }
  unsettled + u32(is_settled)
}

fn Shard.kept_distance<n>(self, now: Words<n>) -> Distance {
  (place, byte) = (@distances.locate(now, @distances.hash(now)), @distances.cell(now))
  distance: Distance = u8.wrap(@distances.slot(place).bits[byte / 8] >> (8 * (byte % 8)))
  if distance == 0 { dead } else if distance == far { @far_distances[now] } else { distance }
}
