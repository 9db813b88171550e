// Proves that a delta changes each number by the same amount, wherever it's added.
part of delta

// Wherever a delta is added, it changes each number by the same amount, so nothing spills. Only one
// whose top bit isn't an edge can wrap around.
pub proof fn changes_alike<n>(
  delta: Delta<n>,
  edges: Table,
  before: Table,
  after: Table,
  base: Table,
  sum: Table,
  field: Field,
) {
  require delta.leads(before, after, edges), delta.leads(base, sum, edges), has_floor(edges, field)

  spec error = sum.get(field) - base.get(field) - (after.get(field) - before.get(field))
  claim if is_fenced(edges, field) { error == 0 }
  claim error == 0 or error == field.mask + 1 or -error == field.mask + 1

  (i, change) = (field.word, delta.change.whole().words[field.word])
  adds_up(before.words[i], change, field)
  adds_up(base.words[i], change, field)
  same_carry(before.words[i], base.words[i], change, edges.words[i], field.shift)
  same_carry(before.words[i], base.words[i], change, edges.words[i], field.shift + field.width)
}

spec fn part(word: u64, field: Field) -> Int { Int((word >> field.shift) & field.mask) }

spec fn carry_into(bit: Int, a: u64, b: u64) -> Int {
  if has_bit(carries(a, b), bit - 1) { 1 } else { 0 }
}

proof fn adds_up(a: u64, b: u64, field: Field) {
  claim part(a, field) + part(b, field) + carry_into(field.shift, a, b)
    == part(a +% b, field)
      + if carry_into(field.shift + field.width, a, b) == 1 { field.mask + 1 } else { 0 }
}

proof fn same_carry(a: u64, b: u64, change: u64, edges: u64, bit: Int) {
  require carries(a, change) & edges == carries(b, change) & edges
  claim if bit == 0 or has_bit(edges, bit - 1) {
    carry_into(bit, a, change) == carry_into(bit, b, change)
  }
}
