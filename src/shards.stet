// A large store of tables is split into shards by their hashes, so cores can work on it side by
// side.

pub const shard_count = 4

pub inline fn shard_of(hash: u32) -> Int { hash % shard_count }
