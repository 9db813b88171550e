// A hash table from a span's keys to small values. Unlike a Map, it takes each key's hash from its
// caller, so a search can start loading a slot well before it's read.
import ./span { hash_of }
import ./words { Words }

const first_size = 64

data Slot<n, V> { key: Words<n>, value: V }

inline fn Slot.is_empty<n, V>(self) -> Bool { @key.first == 0 }

// At least a quarter of the slots are empty.
pub type Slots<n, V: Plain> { slots: List<Slot<n, V>>, empty: Slot<n, V>, count: Int = 0 }

// A key that's missing or new has the value `blank`.
pub fn Slots.new<n, V: Plain>(blank: V) -> Slots<n, V> {
  empty = Slot { key: Words<n> {}, value: blank }
  Slots { slots: List.filled(first_size, empty), empty }
}

pub inline fn Slots.size<n, V>(self) -> Size { @slots.size }
pub inline fn Slots.key_at<n, V>(self, at: Int) -> Words<n> { @slots[at].key }
pub inline fn Slots.value_at<n, V>(self, at: Int) -> edit V { @slots[at].value }

// The first place to look. Homes are in the order of their hashes, which growing relies on.
inline fn Slots.home<n, V>(self, hash: u32) -> Int { Int((u64(hash) * u64(@slots.size)) >> 32) }

pub inline fn Slots.prefetch<n, V>(self, hash: u32) {
  home = @home(hash)
  @slots.prefetch(home)
  @slots.prefetch(home + 2)
}

pub inline fn Slots.prefetch_at<n, V>(self, at: Int) { @slots.prefetch(at) }

// Returns a key's slot, or else the empty slot that it would take.
pub inline fn Slots.locate<n, V>(self, key: Words<n>, hash: u32) -> Int {
  var at = @home(hash)
  while not @slots[at].key.is_same(key) and not @slots[at].is_empty() {
    at = if at + 1 == @slots.size { 0 } else { at + 1 }
  }

  at
}

// Returns a key's slot, which is added if it's new. The other keys' slots may move.
pub inline fn Slots.occupy<n, V>(edit self, key: Words<n>, hash: u32) -> Int {
  home = @home(hash)
  if @slots[home].key.is_same(key) { home } else { @bring_home(key, hash) }
}

// The key trades places with the slot at its home, since it will soon be wanted again.
fn Slots.bring_home<n, V>(edit self, key: Words<n>, hash: u32) -> Int {
  if @count >= @slots.size - @slots.size / 4 { @grow() }
  (home, at) = (@home(hash), @locate(key, hash))
  if @slots[at].is_empty() {
    @slots[at] = @slots[home]
    @slots[home] = Slot { key, value: @empty.value }
    @count += 1
  } else {
    @slots.swap(at, home)
  }

  home
}

// Says that it will soon have to grow.
pub inline fn Slots.is_crowded<n, V>(self) -> Bool { 10 * @count >= 7 * @slots.size }

// Every home moves up, so going from the top down needs no second list.
pub fn Slots.grow<n, V>(edit self) {
  (before, empty) = (@slots.size, @empty)
  @slots.reserve_exact(before / 2)
  @slots.grow_by(before / 2, empty)

  // A few keys would land among those that haven't moved yet.
  var waiting = List<Slot<n, V>>()
  for from in reverse 0..before {
    if @slots[from].is_empty() { continue }
    slot = replace(edit @slots[from], empty)
    var at = @home(hash_of(slot.key))
    while from <= at < @slots.size and not @slots[at].is_empty() { at += 1 }
    if from <= at < @slots.size { @slots[at] = slot } else { waiting.push(slot) }
  }

  for slot in waiting { @slots[@locate(slot.key, hash_of(slot.key))] = slot }
}
