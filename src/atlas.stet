// The tables that a survey has settled, and how far each is from a win.
import ./layout { life_field }
import ./packed { Table }
import ./tiles { Spot, Tiles, flag }
import ./words { Words }

// How many moves a win needs, or else one of the two values below.
pub type Distance = u32
pub const dead: Distance = 0xffff_ffff
pub const unsettled: Distance = 0

// A distance of this or more doesn't fit in its byte.
const far: Distance = 255

pub type Ledger<n> {
  // A bit for each table. A tile is flagged once any of its tables is alive.
  settled: Tiles<n>,
  // A byte for each table that's alive.
  distances: Tiles<n>,
  far_distances: Map<Words<n>, Distance> = Map(),
}

// If the life can't change, a tile spans more ready bits in its place.
pub fn Ledger.new<n>(can_win: Bool) -> Ledger<n> {
  Ledger {
    settled: Tiles<n>.new(life_field.shift - if can_win { 3 } else { 7 }, 7),
    distances: Tiles<n>.new(life_field.shift - 1, 4),
  }
}

pub inline fn Ledger.spot<n>(self, now: Words<n>) -> Spot<n> { @settled.spot(now) }

// Starts loading what `is_surely_dead` will read.
pub inline fn Ledger.prefetch<n>(self, spot: Spot<n>) {
  @settled.prefetch(@settled.home(spot.hash))
}

// This takes no branch. It misses a table whose tile is flagged, or is away from its home.
pub inline fn Ledger.is_surely_dead<n>(self, spot: Spot<n>) -> Bool {
  slot = @settled.slot(@settled.home(spot.hash))
  slot.key.is_same(spot.key) & has_bit(slot.bits, spot.cell)
}

pub inline fn Ledger.look_up<n>(edit self, now: Words<n>, spot: Spot<n>) -> Distance {
  at = @settled.bring_home(spot)
  @distance_in(at, now, spot.cell)
}

pub inline fn Ledger.settle<n>(edit self, now: Words<n>, spot: Spot<n>, distance: Distance) {
  at = @settled.occupy(spot)
  @settled.slot(at).bits[spot.cell / 64] |= u64(1) << (spot.cell % 64)
  if distance != dead {
    @settled.slot(at).key.first |= flag
    @keep_distance(now, distance)
  }
}

inline fn has_bit(bits: [u64; 2], cell: u8) -> Bool { (bits[cell / 64] >> (cell % 64)) & 1 == 1 }

inline fn Ledger.distance_in<n>(self, at: Int, now: Words<n>, cell: u8) -> Distance {
  if not has_bit(@settled.slot(at).bits, cell) { return unsettled }
  if @settled.slot(at).key.first & flag == 0 { dead } else { @kept_distance(now) }
}

fn Ledger.keep_distance<n>(edit self, now: Words<n>, distance: Distance) {
  spot = @distances.spot(now)
  at = @distances.occupy(spot)
  @distances.slot(at).bits[spot.cell / 8] |= u64(min(distance, far)) << (8 * (spot.cell % 8))
  if distance >= far { @far_distances[now] = distance }
}

fn Ledger.kept_distance<n>(self, now: Words<n>) -> Distance {
  spot = @distances.spot(now)
  bytes = @distances.slot(@distances.locate(spot)).bits[spot.cell / 8]
  distance: Distance = u8.wrap(bytes >> (8 * (spot.cell % 8)))
  if distance == 0 { dead } else if distance == far { @far_distances[now] } else { distance }
}

// A finished ledger, of either width. It gives each of its tables a number.
pub type Atlas = narrow(Ledger<0>) | wide(Ledger<2>)

pub type TableId = Size

const cells = 128

pub fn Atlas.find(self, wanted: Table) -> TableId? {
  match self {
    :narrow(ledger) => ledger.find(Words<0>.of(wanted))
    :wide(ledger) => ledger.find(Words<2>.of(wanted))
  }
}

pub fn Atlas.table_at(self, id: TableId) -> Table {
  match self {
    :narrow(ledger) => ledger.settled.table_at(id / cells, id % cells).whole()
    :wide(ledger) => ledger.settled.table_at(id / cells, id % cells).whole()
  }
}

// Returns none if a table is dead, or else how many moves a win needs from there. That's exact,
// except that moves between tables which lead back to each other aren't counted.
pub fn Atlas.distance(self, id: TableId) -> Int? {
  now = @table_at(id)
  distance = match self {
    :narrow(ledger) => ledger.distance_in(id / cells, Words<0>.of(now), u8(id % cells))
    :wide(ledger) => ledger.distance_in(id / cells, Words<2>.of(now), u8(id % cells))
  }

  if distance == dead { none } else { Int(distance) }
}

fn Ledger.find<n>(self, wanted: Words<n>) -> TableId? {
  spot = @spot(wanted)
  at = @settled.locate(spot)
  if has_bit(@settled.slot(at).bits, spot.cell) { at * cells + spot.cell } else { none }
}
