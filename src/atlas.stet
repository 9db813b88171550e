// The tables that a survey has settled, and how far each is from a win.
import hint
import ./layout { life_field }
import ./memo { is_won }
import ./packed { Table }
import ./tiles { Tiles }
import ./words { Words }

// How many moves a win needs, or else one of the two values below.
pub type Distance = u32
pub const dead: Distance = 0xffff_ffff
pub const unsettled: Distance = 0xffff_fffe

// A distance of this or more doesn't fit in its byte.
const far: Distance = 255

pub type Ledger<n> {
  // A bit for each table. A tile is flagged once any of its tables is alive.
  settled: Tiles<n>,
  // A byte for each table that's alive.
  distances: Tiles<n>,
  far_distances: Map<Words<n>, Distance> = Map(),
}

// If the life can't change, a tile spans more ready bits in its place.
pub fn Ledger.new<n>(can_win: Bool) -> Ledger<n> {
  Ledger {
    settled: Tiles<n>.new(life_field.shift - if can_win { 3 } else { 7 }, 7),
    distances: Tiles<n>.new(life_field.shift - 1, 4),
  }
}

// Returns the hash that goes with a table, and starts loading what a lookup will read.
pub inline fn Ledger.prepare<n>(self, now: Words<n>) -> u64 {
  hash = @settled.hash(now)
  @settled.prefetch(hash)
  hash
}

// Returns 0 for a move's result that has beaten the foe.
pub inline fn Ledger.look_up<n>(edit self, now: Words<n>, hash: u64) -> Distance {
  slot = @settled.slot(@settled.home(hash))
  if slot.key.is_same(@settled.key(now)) and not is_won(now) {
    return unsettled + u32(has_bit(slot.bits, @settled.cell(now)))
  }

  hint.cold_path()
  @search(now, hash)
}

pub inline fn Ledger.settle<n>(edit self, now: Words<n>, hash: u64, distance: Distance) {
  var at = @settled.home(hash)
  if distance != dead or not @settled.slot(at).key.is_same(@settled.key(now)) {
    hint.cold_path()
    at = @make_place(now, hash, distance)
  }

  cell = @settled.cell(now)
  @settled.slot(at).bits[cell / 64] |= u64(1) << (cell % 64)
}

// Looks up a table, and settles it as dead if it's unsettled and `is_marked` is true.
pub inline fn Ledger.mark_if<n>(edit self, now: Words<n>, hash: u64, is_marked: Bool) -> Distance {
  at = @settled.home(hash)
  if not @settled.slot(at).key.is_same(@settled.key(now)) or is_won(now) {
    hint.cold_path()
    return @search_and_mark_if(now, hash, is_marked)
  }

  cell = @settled.cell(now)
  bits = @settled.slot(at).bits[cell / 64]
  @settled.slot(at).bits[cell / 64] = bits | u64(is_marked) << (cell % 64)
  unsettled + u32((bits >> (cell % 64)) & 1)
}

fn Ledger.search_and_mark_if<n>(edit self, now: Words<n>, hash: u64, is_marked: Bool) -> Distance {
  hint.no_inline()
  if is_won(now) { return 0 }
  (at, cell) = (@settled.occupy(now, hash), @settled.cell(now))
  distance = @distance_in(at, now, cell)
  @settled.slot(at).bits[cell / 64] |= u64(is_marked) << (cell % 64)
  distance
}

pub fn Ledger.unmark<n>(edit self, now: Words<n>, hash: u64) {
  (at, cell) = (@settled.locate(now, hash), @settled.cell(now))
  @settled.slot(at).bits[cell / 64] &= ~(u64(1) << (cell % 64))
}

inline fn has_bit(bits: [u64; 2], cell: Int) -> Bool { (bits[cell / 64] >> (cell % 64)) & 1 == 1 }

// A table that isn't settled soon will be, so its tile is given a slot at once.
fn Ledger.search<n>(edit self, now: Words<n>, hash: u64) -> Distance {
  hint.no_inline()
  if is_won(now) { return 0 }
  at = @settled.occupy(now, hash)
  @distance_in(at, now, @settled.cell(now))
}

fn Ledger.make_place<n>(edit self, now: Words<n>, hash: u64, distance: Distance) -> Int {
  hint.no_inline()
  at = @settled.occupy(now, hash)
  if distance != dead {
    @settled.slot(at).set_flag()
    @keep_distance(now, distance)
  }

  at
}

inline fn Ledger.distance_in<n>(self, at: Int, now: Words<n>, cell: Int) -> Distance {
  is_settled = has_bit(@settled.slot(at).bits, cell)
  if is_settled & @settled.slot(at).is_flagged() { return @kept_distance(now) }
  unsettled + u32(is_settled)
}

fn Ledger.keep_distance<n>(edit self, now: Words<n>, distance: Distance) {
  (at, cell) = (@distances.occupy(now, @distances.hash(now)), @distances.cell(now))
  @distances.slot(at).bits[cell / 8] |= u64(min(distance, far)) << (8 * (cell % 8))
  if distance >= far { @far_distances[now] = distance }
}

fn Ledger.kept_distance<n>(self, now: Words<n>) -> Distance {
  (at, cell) = (@distances.locate(now, @distances.hash(now)), @distances.cell(now))
  distance: Distance = u8.wrap(@distances.slot(at).bits[cell / 8] >> (8 * (cell % 8)))
  if distance == 0 { dead } else if distance == far { @far_distances[now] } else { distance }
}

// A finished ledger, of either width. It gives each of its tables a number.
pub type Atlas = narrow(Ledger<0>) | wide(Ledger<2>)

pub type TableId = Size

const cells = 128

pub fn Atlas.find(self, wanted: Table) -> TableId? {
  match self {
    :narrow(ledger) => ledger.find(Words<0>.of(wanted))
    :wide(ledger) => ledger.find(Words<2>.of(wanted))
  }
}

pub fn Atlas.table_at(self, id: TableId) -> Table {
  match self {
    :narrow(ledger) => ledger.settled.table_at(id / cells, id % cells).whole()
    :wide(ledger) => ledger.settled.table_at(id / cells, id % cells).whole()
  }
}

// Returns none if a table is dead, or else how many moves a win needs from there. That's exact,
// except that moves between tables which lead back to each other aren't counted.
pub fn Atlas.distance(self, id: TableId) -> Int? {
  now = @table_at(id)
  distance = match self {
    :narrow(ledger) => ledger.distance_in(id / cells, Words<0>.of(now), id % cells)
    :wide(ledger) => ledger.distance_in(id / cells, Words<2>.of(now), id % cells)
  }

  if distance == dead { none } else { Int(distance) }
}

fn Ledger.find<n>(self, wanted: Words<n>) -> TableId? {
  (at, cell) = (@settled.locate(wanted, @settled.hash(wanted)), @settled.cell(wanted))
  if has_bit(@settled.slot(at).bits, cell) { at * cells + cell } else { none }
}
