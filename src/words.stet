// A table as the survey holds it, without the words that its puzzle doesn't use.
import ./layout { Layout, Number }
import ./packed { Field, Table }

// It has two words and `n` more, which is 0 or 2. The two are fields, since those stay in registers
// where an array's items don't.
pub data Words<n> { first: u64 = 0, second: u64 = 0, rest: [u64; n] = [0; n] }

pub inline fn Words.of<n>(whole: Table) -> Words<n> {
  var rest = [u64(0); n]
  for i in 0..n { rest[i] = whole.words[2 + i] }
  Words { first: whole.words[0], second: whole.words[1], rest }
}

pub inline fn Words.whole<n>(self) -> Table {
  var whole = Table { words: [@first, @second, 0, 0] }
  for i in 0..n { whole.words[2 + i] = @rest[i] }
  whole
}

pub inline fn Words.get<n>(self, field: Field) -> Int {
  var word = if field.word == 0 { @first } else { @second }
  if n > 0 and field.word >= 2 { word = @rest[field.word - 2] }
  Int((word >> field.shift) & field.mask)
}

pub inline fn Words.with_first<n>(self, first: u64) -> Words<n> {
  Words { first, second: @second, rest: @rest }
}

// Combines two sets of words, one word at a time.
pub inline fn Words.zip<n>(self, other: Words<n>, combine: fn(u64, u64) -> u64) -> Words<n> {
  var rest = [u64(0); n]
  for i in 0..n { rest[i] = combine(@rest[i], other.rest[i]) }
  Words { first: combine(@first, other.first), second: combine(@second, other.second), rest }
}

pub inline fn Words.both<n>(self, other: Words<n>) -> Words<n> {
  claim every i in 0..4 {
    result.whole().words[i] == @whole().words[i] & other.whole().words[i]
  }

  @zip(other, (a, b) => a & b)
}

// Unlike `==`, this takes one branch.
pub inline fn Words.is_same<n>(self, other: Words<n>) -> Bool {
  claim result == (self == other)

  var differences = (@first ^ other.first) | (@second ^ other.second)
  for i in 0..n { differences |= @rest[i] ^ other.rest[i] }
  differences == 0
}

pub inline fn Words.hash<n>(self) -> u64 {
  var sum = mix(@first, @second)
  for i in 0..n by 2 { sum = mix(@rest[i], @rest[i + 1] ^ sum) }
  sum
}

inline fn mix(first: u64, second: u64) -> u64 {
  (a, b) = (first ^ 0xa076_1d64_78bd_642f, second ^ 0xe703_7ed1_a0b4_28db)
  (a *% b) ^ a.mul_high(b)
}

pub proof fn loses_nothing<n>(layout: Layout, whole: Table) {
  require layout.word_count <= 2 + n
  claim every number: Number {
    layout.value(Words<n>.of(whole).whole(), number) == layout.value(whole, number)
      and layout.bits(Words<n>.of(whole).whole(), number) == layout.bits(whole, number)
  }
}

pub proof fn masks_each<n>(layout: Layout, a: Words<n>, b: Words<n>, number: Number) {
  claim layout.bits(a.both(b).whole(), number)
    == layout.bits(a.whole(), number) & layout.bits(b.whole(), number)
}
