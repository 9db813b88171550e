// A byte for each of some tables, in little more than four bytes each.
//
// Tables that differ only in the life and the bits just below it are a group, which has one slot.
// The slot points to a run of entries, which is a small hash table of those bits and the bytes.
import ./slots { Slots }
import ./span { Span }
import ./words { Words }

// A group's span ends just below the life's spare bit.
const cell_bits = 24
const group_span = Span.new(63 - cell_bits, cell_bits)

// A group's entries. Its size is a power of two, and it's never full.
data Run { start: u32 = 0, size: u32 = 0, count: Int = 0 }

// The first place to look.
inline fn Run.home(self, cell: u32) -> u32 {
  @start + u32((u64(cell *% 0x9e37_79b1) * u64(@size)) >> 32)
}

pub type Groups<n> {
  runs: Slots<n, Run> = Slots<n, Run>.new(Run {}),
  // Each is a table's cell and then its byte, or else 0. The first is in no run, and is where a
  // lookup ends up if its group is missing.
  entries: List<u32> = [0],
  // For each power of two, the starts of the runs that groups have outgrown.
  spare_runs: List<List<u32>> = List.filled(cell_bits + 2, List<u32>()),
}

pub fn Groups.new<n>() -> Groups<n> { Groups {} }

pub inline fn hash_of<n>(now: Words<n>) -> u32 { group_span.hash(now) }

inline fn cell_of<n>(now: Words<n>) -> u32 { u32(group_span.cell(now) % (1 << cell_bits)) }

pub fn Groups.entry_count<n>(self) -> Size { @entries.size }

pub inline fn Groups.prefetch_home<n>(self, hash: u32) { @runs.prefetch(hash) }

// Returns the slot of a table's group, or else an empty one, and starts loading the table's entry.
pub inline fn Groups.find_slot<n>(self, now: Words<n>, hash: u32) -> u32 {
  slot = @runs.locate(group_span.key(now), hash)
  @entries.prefetch(@runs.value_at(slot).home(cell_of(now)))
  u32(slot)
}

pub inline fn Groups.find_entry<n>(self, now: Words<n>, slot: u32) -> u32 {
  @locate(@runs.value_at(slot), cell_of(now))
}

// It's 0 for a table that's missing.
pub inline fn Groups.byte<n>(self, entry: u32) -> u8 { u8.wrap(@entries[entry]) }

pub inline fn Groups.prefetch<n>(self, slot: u32, entry: u32) {
  @runs.prefetch_at(slot)
  @entries.prefetch(entry)
}

pub inline fn Groups.table_at<n>(self, slot: u32, entry: u32) -> Words<n> {
  group_span.table_at(@runs.key_at(slot), @entries[entry] >> 8)
}

pub fn Groups.each_table<n>(self, visit: fn(Words<n>)) {
  for slot in 0..@runs.size() {
    run = @runs.value_at(slot)
    for entry in run.start..run.start + run.size {
      if @entries[entry] != 0 { visit(@table_at(u32(slot), entry)) }
    }
  }
}

// The table has to be new. The others' slots and entries may move.
pub fn Groups.put<n>(edit self, now: Words<n>, hash: u32, byte: u8) {
  require byte != 0

  slot = @runs.occupy(group_span.key(now), hash)
  var run = @runs.value_at(slot)
  if 8 * (run.count + 1) > 7 * Int(run.size) { run = @doubled(run) }
  @entries[@locate(run, cell_of(now))] = cell_of(now) << 8 | u32(byte)
  run.count += 1
  @runs.value_at(slot) = run
}

// Returns a cell's entry, or else the empty one that it would take.
inline fn Groups.locate<n>(self, run: Run, cell: u32) -> u32 {
  var at = run.home(cell)
  while @entries[at] >> 8 != cell and @entries[at] != 0 {
    at = if at + 1 == run.start + run.size { run.start } else { at + 1 }
  }

  at
}

// Moves a run's entries to one that's twice as large.
fn Groups.doubled<n>(edit self, run: Run) -> Run {
  size = max(2 * run.size, 2)
  start = @spare_runs[size.trailing_zeros()].pop() else u32(@entries.size)
  @entries.grow_to(Int(start) + size, 0)
  larger = Run { start, size, count: run.count }
  for at in run.start..run.start + run.size {
    moved = replace(edit @entries[at], 0)
    if moved != 0 { @entries[@locate(larger, moved >> 8)] = moved }
  }

  if run.size > 0 { @spare_runs[run.size.trailing_zeros()].push(run.start) }
  larger
}
