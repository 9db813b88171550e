// The tables that a survey has settled, and how far each is from a win.
import ./packed { Table }
import ./shard { Distance, Shard, cells, dead, unsettled }
import ./words { Words }

pub const shard_count = 4

// A table's hash says which shard has it, so that cores can work on the shards side by side.
pub data Ledger<n> { shards: List<Shard<n>> }

pub fn Ledger.new<n>(can_win: Bool) -> Ledger<n> {
  Ledger { shards: List.filled_by(shard_count, _ => Shard<n>.new(can_win)) }
}

pub inline fn shard_of(hash: u32) -> Int { hash % shard_count }

pub inline fn Ledger.hash<n>(self, now: Words<n>) -> u32 { @shards[0].settled.hash(now) }

// Starts loading what a lookup will read.
pub inline fn Ledger.prefetch<n>(self, now: Words<n>) {
  hash = @hash(now)
  @shards[shard_of(hash)].settled.prefetch(hash)
}

pub inline fn Ledger.look_up<n>(edit self, now: Words<n>) -> Distance {
  hash = @hash(now)
  @shards[shard_of(hash)].mark(now, hash, false)
}

pub inline fn Ledger.settle<n>(edit self, now: Words<n>, distance: Distance) {
  hash = @hash(now)
  @shards[shard_of(hash)].settle(now, hash, distance)
}

// Takes back the settling of a dead table.
pub inline fn Ledger.unsettle<n>(edit self, now: Words<n>) {
  hash = @hash(now)
  @shards[shard_of(hash)].unmark(now, hash)
}

// A finished ledger, of either width. It gives each of its tables a number.
pub type Atlas = narrow(Ledger<0>) | wide(Ledger<2>)

pub type TableId = Size

pub fn Atlas.find(self, wanted: Table) -> TableId? {
  match self {
    :narrow(ledger) => ledger.find(Words<0>.of(wanted))
    :wide(ledger) => ledger.find(Words<2>.of(wanted))
  }
}

pub fn Atlas.table_at(self, id: TableId) -> Table {
  match self {
    :narrow(ledger) => ledger.table_at(id).whole()
    :wide(ledger) => ledger.table_at(id).whole()
  }
}

// Returns none if a table is dead, or else how many moves a win needs from there. That's exact,
// except that moves between tables which lead back to each other aren't counted.
pub fn Atlas.distance(self, id: TableId) -> Int? {
  distance = match self {
    :narrow(ledger) => ledger.distance(id)
    :wide(ledger) => ledger.distance(id)
  }

  if distance == dead { none } else { Int(distance) }
}

// An id is made of a slot, a cell and a shard.
fn Ledger.find<n>(self, wanted: Words<n>) -> TableId? {
  hash = @hash(wanted)
  owner = @shards[shard_of(hash)]
  at = owner.settled.locate(wanted, hash)
  if owner.distance_in(at, wanted) == unsettled { return none }
  (at * cells + owner.settled.cell(wanted)) * shard_count + shard_of(hash)
}

fn Ledger.table_at<n>(self, id: TableId) -> Words<n> {
  @shards[id % shard_count].settled.table_at(id / shard_count / cells, id / shard_count % cells)
}

fn Ledger.distance<n>(self, id: TableId) -> Distance {
  @shards[id % shard_count].distance_in(id / shard_count / cells, @table_at(id))
}
