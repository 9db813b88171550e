// The tables that a survey has entered and not yet settled, oldest first. It meets one of them
// again only by going around a cycle, so the common answer, that a table isn't here, is the quick
// one.
import ./words { Words }

const bucket_count = 4096

pub type Pending<n> {
  tables: List<Words<n>> = [],
  // How many of the tables fall in each bucket.
  counts: [u32; bucket_count] = [0; bucket_count],
  // The first few of the tables, in order. The rest are added when a search needs them.
  index: Map<Words<n>, ()> = Map(),
}

pub fn Pending.new<n>() -> Pending<n> { Pending {} }

inline fn bucket<n>(now: Words<n>) -> Int { Int(now.hash() % bucket_count) }

pub inline fn Pending.size<n>(self) -> Size { @tables.size }

pub inline fn Pending.push<n>(edit self, now: Words<n>) {
  @tables.push(now)
  @counts[bucket(now)] += 1
}

pub inline fn Pending.pop<n>(edit self) -> Words<n> {
  now = @tables.pop() else panic("only a table that was pushed is popped")
  if @index.size > @tables.size { @index.swap_remove(now) }
  @counts[bucket(now)] -= 1
  now
}

// Returns how many tables are older than this one, or none if it isn't here.
pub inline fn Pending.find<n>(edit self, now: Words<n>) -> u32? {
  if @counts[bucket(now)] == 0 { none } else { @search(now) }
}

fn Pending.search<n>(edit self, now: Words<n>) -> u32? {
  for unlisted in @tables[@index.size..] { @index[unlisted] = () }
  u32(try @index.position(now))
}
