// A run of bits in a table's first word. Tables that differ only in those bits are stored together,
// under one key, and the bits say which of that key's cells each table is.
import ./words { Words }

pub type Span { shift: Int, mask: u64 } where 0 <= shift < 64

// It has `width` bits, from `shift` up.
pub fn Span.new(shift: Int, width: Int) -> Span {
  require 1 <= width < 64

  Span { shift, mask: ((u64(1) << width) - 1) << shift }
}

// A key has the span's bits all set, so its first word is never 0.
pub inline fn Span.key<n>(self, now: Words<n>) -> Words<n> { now.with_first(now.first | @mask) }

pub inline fn Span.hash<n>(self, now: Words<n>) -> u32 { hash_of(@key(now)) }

pub inline fn hash_of<n>(key: Words<n>) -> u32 { u32(key.hash() >> 32) }

pub inline fn Span.cell<n>(self, now: Words<n>) -> u64 { (now.first & @mask) >> @shift }

// Returns the table that has this key and cell.
pub inline fn Span.table_at<n>(self, key: Words<n>, cell: u64) -> Words<n> {
  key.with_first((key.first & ~@mask) | cell << @shift)
}
