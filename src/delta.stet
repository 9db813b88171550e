// The difference between two tables, which one addition for each word carries over to a third.
//
// An addition doesn't know where one number ends and the next begins. So a delta also keeps the
// carries that crossed those edges when it was taken. If a later addition has other ones, a number
// has outgrown its bits, and the program stops before it can go on from a wrong table.
part proofs/delta

import ./layout { Layout, Number, all_numbers, life_field }
import ./packed { Field, Table }
import ./words { Words }

pub type Delta<n> { change: Words<n> = Words {}, carries: Words<n> = Words {} }

pub fn Delta.zero<n>() -> Delta<n> { Delta {} }

pub spec fn Delta.is_zero<n>(self) -> Bool { @change == Words<n> {} }

pub fn Delta.between<n>(before: Words<n>, after: Words<n>, edges: Words<n>) -> Delta<n> {
  claim result.leads(before.whole(), after.whole(), edges.whole())

  change = after.zip(before, (a, b) => a -% b)
  Delta { change, carries: carries_at(edges, before, change) }
}

pub inline fn Delta.added_to<n>(self, base: Words<n>, edges: Words<n>) -> Words<n> {
  claim @leads(base.whole(), result.whole(), edges.whole())

  if not carries_at(edges, base, @change).is_same(@carries) { panic("a number outgrew its bits") }
  base.zip(@change, (a, b) => a +% b)
}

// Says that adding the delta to one table gives another, with the delta's own carries.
pub spec fn Delta.leads<n>(self, from: Table, to: Table, edges: Table) -> Bool {
  every i in 0..4 {
    (word, change) = (from.words[i], @change.whole().words[i])
    to.words[i] == word +% change
      and carries(word, change) & edges.words[i] == @carries.whole().words[i]
  }
}

// Returns the bit below each number, and the top bit of each but the life, which may run out.
pub fn edges_of(layout: Layout) -> Table {
  claim are_edges_of(result, layout)

  var edges = Table { words: [1 << (life_field.shift - 1), 0, 0, 0] }
  fields = all_numbers().filter(number => number != :life).map(number => layout.field(number))
  for at, field in fields {
    invariant every earlier in fields[..at] { is_fenced(edges, earlier) }

    if field.shift > 0 { set_bit(edit edges, field.word, field.shift - 1) }
    if field.width > 0 {
      set_bit(edit edges, field.word, field.shift + field.width - 1)
    }
  }

  edges
}

pub spec fn are_edges_of(edges: Table, layout: Layout) -> Bool {
  has_floor(edges, life_field)
    and every number: Number { number == :life or is_fenced(edges, layout.field(number)) }
}

fn set_bit(edit edges: Table, word: Int, bit: Int) {
  claim every i in 0..4 {
    every k in 0..64 {
      has_bit(edges.words[i], k) == (has_bit((old edges).words[i], k) or (i == word and k == bit))
    }
  }

  edges.words[word] |= u64(1) << bit
}

pub spec fn has_floor(edges: Table, field: Field) -> Bool {
  field.shift == 0 or has_bit(edges.words[field.word], field.shift - 1)
}

pub spec fn is_fenced(edges: Table, field: Field) -> Bool {
  has_floor(edges, field)
    and (field.width == 0 or has_bit(edges.words[field.word], field.shift + field.width - 1))
}

// Each bit says whether the addition carried out of it.
inline fn carries(a: u64, b: u64) -> u64 { (a & b) | ((a | b) & ~(a +% b)) }

inline fn carries_at<n>(edges: Words<n>, base: Words<n>, change: Words<n>) -> Words<n> {
  base.zip(change, (a, b) => carries(a, b)).zip(edges, (a, b) => a & b)
}
