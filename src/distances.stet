// How far each table that's alive is from a win. Usually most tables are dead, but one shortcut can
// leave them all alive.
import ./groups { Groups }
import ./shards { shard_count, shard_of }
import ./words { Words }

// How many moves a win needs, or else `dead`.
pub type Distance = u32
pub const dead: Distance = 0xffff_ffff

// A distance of this or more doesn't fit in its byte.
const far: Distance = 255

// Lookups are made in parts of this many, and each stage loads what the next one will read.
const part_size = 32

// Adding at least this many tables is shared among the cores.
const shared_size = 256

// Where a table is kept. It stays there until another is added.
pub data Spot { shard: u8 = 0, slot: u32 = 0, entry: u32 = 0 }

// A table, and what's known of it. `tag` is the caller's.
pub data Probe<n> {
  now: Words<n> = Words {},
  distance: Distance = dead,
  spot: Spot = Spot {},
  tag: u32 = 0,
}

pub type Distances<n> {
  shards: List<Groups<n>> = List.filled_by(shard_count, _ => Groups<n>.new()),
  far: Map<Words<n>, Distance> = Map(),
  pub readonly greatest: Distance = 0,
}

pub fn Distances.new<n>() -> Distances<n> { Distances {} }

// For each shard, a number that its spots' entries are all less than.
pub fn Distances.entry_counts<n>(self) -> List<Size> { @shards.map(shard => shard.entry_count()) }

pub fn Distances.get<n>(self, now: Words<n>) -> Distance {
  hash = groups.hash_of(now)
  shard = @shards[shard_of(hash)]
  @decoded(now, shard.byte(shard.find_entry(now, shard.find_slot(now, hash))))
}

// Fills in each probe's distance, and its spot if it's alive.
pub fn Distances.look_up<n>(self, edit probes: [Probe<n>]) {
  var hashes = [u32(0); part_size]
  for first in 0..probes.size by part_size {
    edit part = probes[first..min(first + part_size, probes.size)]
    for i, probe in part {
      hashes[i] = groups.hash_of(probe.now)
      @shards[shard_of(hashes[i])].prefetch_home(hashes[i])
    }

    for i, edit probe in part {
      probe.spot.shard = u8(shard_of(hashes[i]))
      probe.spot.slot = @shards[probe.spot.shard].find_slot(probe.now, hashes[i])
    }

    for edit probe in part {
      shard = @shards[probe.spot.shard]
      probe.spot.entry = shard.find_entry(probe.now, probe.spot.slot)
      probe.distance = @decoded(probe.now, shard.byte(probe.spot.entry))
    }
  }
}

pub inline fn Distances.prefetch<n>(self, spot: Spot) {
  @shards[spot.shard].prefetch(spot.slot, spot.entry)
}

pub inline fn Distances.table_at<n>(self, spot: Spot) -> Words<n> {
  @shards[spot.shard].table_at(spot.slot, spot.entry)
}

pub inline fn Distances.each_table<n>(self, visit: fn(Words<n>)) {
  for shard in @shards { shard.each_table(visit) }
}

inline fn Distances.decoded<n>(self, now: Words<n>, byte: u8) -> Distance {
  if byte == 0 { dead } else if byte == far { @far[now] } else { byte }
}

// The table has to be new.
fn Distances.put<n>(edit self, now: Words<n>, distance: Distance) {
  @note(now, distance)
  hash = groups.hash_of(now)
  @shards[shard_of(hash)].put(now, hash, u8(min(distance, far)))
}

// Adds the probes' tables, which have to be new, with their distances.
pub fn Distances.put_all<n>(edit self, probes: [Probe<n>]) {
  if probes.size < shared_size {
    for probe in probes { @put(probe.now, probe.distance) }
    return
  }

  for probe in probes { @note(probe.now, probe.distance) }
  @shards.parallel_each((index, edit shard) => {
    own = probes.filter(probe => shard_of(groups.hash_of(probe.now)) == index)
    for part in own.chunks(part_size) {
      for probe in part { shard.prefetch_home(groups.hash_of(probe.now)) }
      for probe in part { _ = shard.find_slot(probe.now, groups.hash_of(probe.now)) }
      for probe in part {
        shard.put(probe.now, groups.hash_of(probe.now), u8(min(probe.distance, far)))
      }
    }
  })
}

// Does all that adding a table takes, apart from its byte.
inline fn Distances.note<n>(edit self, now: Words<n>, distance: Distance) {
  @greatest = max(@greatest, distance)
  if distance >= far { @far[now] = distance }
}
