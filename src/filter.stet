// Says quickly that a hash was never added. Each hash sets one bit, so others may get through too.

// It has a word for each few hashes, until it would outgrow the cache. It then fills up, and at
// last is traded for one word that lets everything through.
const hashes_per_word = 4
const first_size = 1024
const last_size = 1 << 18
pub const most_filtered = 16 * last_size

// It has no words until something has been added.
pub type Filter { words: List<u64> = [], count: Size = 0 }

pub fn Filter.new() -> Filter { Filter {} }

pub inline fn Filter.is_empty(self) -> Bool { @words.is_empty() }

pub inline fn Filter.may_have(self, hash: u32) -> Bool {
  not @is_empty() and (@words[@word_of(hash)] >> (hash % 64)) & 1 == 1
}

// `make_room` has to have counted it.
pub inline fn Filter.add(edit self, hash: u32) { @words[@word_of(hash)] |= u64(1) << (hash % 64) }

// Counts some more hashes. Returns true if it had to start again with more words, and then the
// caller has to add all the earlier ones again too.
pub fn Filter.make_room(edit self, more: Size) -> Bool {
  @count += more
  if @count > most_filtered {
    if @words.size != 1 { @words = [u64.max_value()] }
    return false
  }

  if @count <= hashes_per_word * @words.size or @words.size == last_size { return false }
  @words = List.filled(max(2 * @words.size, first_size), u64(0))
  true
}

inline fn Filter.word_of(self, hash: u32) -> Int { Int((u64(hash) * u64(@words.size)) >> 32) }
