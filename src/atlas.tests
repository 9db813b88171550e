fn numbered(n: Int) -> Table {
  var made = Table {}
  made.words[n % 4] = u64(n / 4)
  made
}

test "it numbers tables as a plain list does" (picks: List<u8>) {
  var atlas = Atlas.new(), model = List<Table>()
  for pick in picks {
    wanted = numbered(pick)
    expect atlas.find(wanted).map(id => Int(id)) == model.find(wanted)
    if not model.has(wanted) {
      expect atlas.add(wanted) == model.size
      model.push(wanted)
    }
  }
}

test "growing loses nothing, and tables with the same tag are kept apart" {
  var atlas = Atlas.new(), tags = Set<u64>()
  count = 300_000
  for n in 4..count {
    expect atlas.find(numbered(n)) is none
    _ = atlas.add(numbered(n))
    tags.add(tag_of(numbered(n)))
  }

  expect tags.size < atlas.size()
  for n in 4..count { expect atlas.find(numbered(n)) == u32(n - 4) }
}
