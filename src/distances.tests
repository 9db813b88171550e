import ./atlas { Ledger }
import ./filter { most_filtered }

// Groups of a few tables and of hundreds, with all of a cell's bits in use.
fn numbered(number: Int) -> Words<0> {
  size = if number % 2 == 0 { 7 } else { 900 }
  cell = u64(number % size) * 18_641
  Words { first: cell << 39 | u64(number % 2), second: u64(number / size) }
}

test "tables that are added together are found together, while the filter lasts and after it" {
  count = most_filtered + 20_000
  var ledger = Ledger<0>.new(true), added = 0
  while added < count {
    size = min(1 + added / 3, count - added)
    ledger.note_alive(List.filled_by(size, i => {
      Probe { now: numbered(3 * (added + i)), distance: u32(1 + (added + i) % 260) }
    }))

    added += size
    for i in 0..added by 1 + added / 100 {
      expect ledger.may_be_alive(ledger.hash(numbered(3 * i)))
    }
  }

  distances = ledger.distances
  var probes = List.filled_by(3 * count / 100, i => Probe { now: numbered(100 * i) })
  var entries = Set<(u8, u32)>()
  distances.look_up(edit probes)
  for i, probe in probes {
    expect probe.distance == if i % 3 == 0 { u32(1 + 100 * i / 3 % 260) } else { dead }
    if probe.distance == dead { continue }
    expect distances.table_at(probe.spot) == probe.now
    (shard, entry) = (probe.spot.shard, probe.spot.entry)
    expect entries.add((shard, entry)) and entry < distances.entry_counts()[shard]
  }

  expect distances.greatest == 260
}
