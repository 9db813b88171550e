// Some of these touch each other, or the end of a word.
const fields = [
  Field(0, 0, 32),
  Field(0, 32, 31),
  Field(0, 63, 1),
  Field(1, 5, 5),
  Field(1, 10, 10),
  Field(3, 32, 32),
  no_field,
]

data Write { place: Int, bits: u32 } where 0 <= place < fields.size

fn Write.value(self) -> Int { Int(u64(@bits) & fields[@place].mask) }
fn LoggedTable.write(edit self, write: Write) { @set(fields[write.place], write.value()) }

test "each field holds what was last written to it" (writes: List<Write>) {
  var logged = LoggedTable.new(Table {}), values = List.filled(fields.size, 0)
  for write in writes {
    logged.write(write)
    values[write.place] = write.value()
    expect fields.map(field => logged.now.get(field)) == values
  }
}

test "undoing goes back through every mark" (start: Table, batches: List<List<Write>>) {
  var logged = LoggedTable.new(start), marks = List<(Size, Table)>()
  for batch in batches {
    marks.push((logged.mark(), logged.now))
    for write in batch { logged.write(write) }
  }

  for (mark, then) in reverse marks {
    logged.undo_to(mark)
    expect logged.now == then and logged.mark() == mark
  }
}

test "a set of pieces is visited in order" {
  var seen = List<Int>()
  for piece in members(set_of([31, 0, 7])) { seen.push(piece) }
  expect seen == [0, 7, 31]
}
