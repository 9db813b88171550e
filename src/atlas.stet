// The tables that a survey has settled, and how far each is from a win.
import ./distances { Distance, Distances, Probe, dead }
import ./filter { Filter }
import ./layout { life_field }
import ./packed { Table }
import ./shards { shard_count, shard_of }
import ./tiles { Tiles, tile_bits }
import ./words { Words }

pub type Ledger<n> {
  // A bit for each table.
  pub shards: List<Tiles<n>>,
  pub readonly distances: Distances<n> = Distances<n>.new(),
  // It has the hashes of the tables that are alive, and so turns most dead ones away quickly.
  filter: Filter = Filter.new(),
}

// A tile spans three ready bits and four of the life. If the life can't change, it spans more ready
// bits instead.
pub fn Ledger.new<n>(can_win: Bool) -> Ledger<n> {
  shift = life_field.shift - if can_win { 3 } else { tile_bits }
  Ledger { shards: List.filled_by(shard_count, _ => Tiles<n>.new(shift)) }
}

// It picks a table's shard, its slot there and its bit in the filter. The shards all hash alike.
pub inline fn Ledger.hash<n>(self, now: Words<n>) -> u32 { @shards[0].hash(now) }

// Starts loading what a lookup will read.
pub inline fn Ledger.prefetch<n>(self, hash: u32) { @shards[shard_of(hash)].prefetch(hash) }

// Returns whether a table was unsettled, and settles it as dead if `is_marked` is true.
pub inline fn Ledger.mark<n>(edit self, now: Words<n>, hash: u32, is_marked: Bool) -> Bool {
  @shards[shard_of(hash)].mark(now, hash, is_marked)
}

// Takes back the settling of a dead table.
pub inline fn Ledger.unmark<n>(edit self, now: Words<n>) {
  hash = @hash(now)
  @shards[shard_of(hash)].unmark(now, hash)
}

// Returns none if the table is unsettled.
pub inline fn Ledger.look_up<n>(edit self, now: Words<n>) -> Distance? {
  if @mark(now, @hash(now), false) { none } else { @distance(now, @hash(now)) }
}

pub inline fn Ledger.settle<n>(edit self, now: Words<n>, distance: Distance) {
  _ = @mark(now, @hash(now), true)
  if distance != dead { @note_alive([Probe { now, distance }]) }
}

// Gives their distances to some tables that have been settled as dead.
pub fn Ledger.note_alive<n>(edit self, probes: [Probe<n>]) {
  if @filter.make_room(probes.size) { @refill_filter() }
  for probe in probes { @filter.add(@hash(probe.now)) }
  @distances.put_all(probes)
}

fn Ledger.refill_filter<n>(edit self) {
  var filter = replace(edit @filter, Filter.new())
  @distances.each_table(now => filter.add(@hash(now)))
  @filter = filter
}

pub inline fn Ledger.is_all_dead<n>(self) -> Bool { @filter.is_empty() }

// If this is false, the tables with this hash are dead.
pub inline fn Ledger.may_be_alive<n>(self, hash: u32) -> Bool { @filter.may_have(hash) }

// A table that's unsettled counts as dead here.
pub inline fn Ledger.distance<n>(self, now: Words<n>, hash: u32) -> Distance {
  if @may_be_alive(hash) { @distances.get(now) } else { dead }
}

pub fn Ledger.into_distances<n>(take self) -> Distances<n> { take @distances }

// A finished ledger, which gives each of its tables a number. Its case is the size that the survey
// chose for the puzzle, and later searches follow that.
pub type Atlas = narrow(Ledger<0>) | wide(Ledger<2>) | widest(Ledger<2>)

// For each size, how many words hold any set of the puzzle's moves.
pub const narrow_set = 2
pub const wide_set = 4
pub const widest_set = 16

pub type TableId = Size

pub fn Atlas.find(self, wanted: Table) -> TableId? {
  match self {
    :narrow(ledger) => ledger.find(Words<0>.of(wanted))
    :wide(ledger) | :widest(ledger) => ledger.find(Words<2>.of(wanted))
  }
}

pub fn Atlas.table_at(self, id: TableId) -> Table {
  match self {
    :narrow(ledger) => ledger.table_at(id).whole()
    :wide(ledger) | :widest(ledger) => ledger.table_at(id).whole()
  }
}

// Returns none if a table is dead, or else how many moves a win needs from there. That's exact,
// except that moves between tables which lead back to each other aren't counted.
pub fn Atlas.distance(self, id: TableId) -> Int? {
  distance = match self {
    :narrow(ledger) => ledger.distance_at(id)
    :wide(ledger) | :widest(ledger) => ledger.distance_at(id)
  }

  if distance == dead { none } else { Int(distance) }
}

// An id is made of a table's number in its shard, and that shard.
fn Ledger.find<n>(self, wanted: Words<n>) -> TableId? {
  hash = @hash(wanted)
  number = try @shards[shard_of(hash)].find(wanted, hash)
  number * shard_count + shard_of(hash)
}

fn Ledger.distance_at<n>(self, id: TableId) -> Distance {
  now = @table_at(id)
  @distance(now, @hash(now))
}

fn Ledger.table_at<n>(self, id: TableId) -> Words<n> {
  @shards[id % shard_count].table_at(id / shard_count)
}
