// A set of a puzzle's moves, in `m` words.

// A move's place in the order that the survey tries them.
pub type Pick = u16

pub data MoveSet<m> { words: [u64; m] = [0; m] }

pub spec fn MoveSet.holds<m>(self, pick: Int) -> Bool {
  0 <= pick < 64 * m and has_bit(@words[pick / 64], pick % 64)
}

pub inline fn MoveSet.both<m>(self, other: MoveSet<m>) -> MoveSet<m> {
  claim every pick in 0..64 * m { result.holds(pick) == (@holds(pick) and other.holds(pick)) }

  var found = self
  for i in 0..m { found.words[i] &= other.words[i] }
  found
}

pub inline fn MoveSet.either<m>(self, other: MoveSet<m>) -> MoveSet<m> {
  claim every pick in 0..64 * m { result.holds(pick) == (@holds(pick) or other.holds(pick)) }

  var found = self
  for i in 0..m { found.words[i] |= other.words[i] }
  found
}

pub inline fn MoveSet.without<m>(self, other: MoveSet<m>) -> MoveSet<m> {
  var found = self
  for i in 0..m { found.words[i] &= ~other.words[i] }
  found
}

pub inline fn MoveSet.size<m>(self) -> Int {
  var count = 0
  for word in @words { count += word.count_ones() }
  count
}

pub inline fn MoveSet.is_empty<m>(self) -> Bool {
  var any: u64 = 0
  for word in @words { any |= word }
  any == 0
}

pub inline fn MoveSet.has<m>(self, pick: Pick) -> Bool {
  (@words[pick / 64] >> (pick % 64)) & 1 == 1
}

pub inline fn MoveSet.add_if<m>(edit self, pick: Pick, is_added: Bool) {
  claim every other in 0..64 * m {
    @holds(other) == ((old self).holds(other) or (other == pick and is_added))
  }

  @words[pick / 64] |= u64(is_added) << (pick % 64)
}

pub inline fn MoveSet.remove<m>(edit self, pick: Pick) {
  @words[pick / 64] &= ~(u64(1) << (pick % 64))
}

// The set mustn't be empty.
pub inline fn MoveSet.first<m>(self) -> Pick {
  var pick = 0
  for i in reverse 0..m {
    if @words[i] != 0 { pick = 64 * i + @words[i].trailing_zeros() }
  }

  u16(pick)
}

// Visits the moves from first to last.
pub inline fn MoveSet.each<m>(self, visit: fn(Pick)) {
  for i in 0..m {
    var left = @words[i]
    while left != 0 {
      visit(u16(64 * i + left.trailing_zeros()))
      left &= left - 1
    }
  }
}
