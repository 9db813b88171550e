// Four numbers in a row share a tile, and use both of its words.
fn numbered(number: Int) -> Words<0> {
  Words { first: u64(number % 4 * 42) << 50 | u64(number / 4 % 3), second: u64(number / 12) }
}

fn Tiles.has<n>(self, now: Words<n>) -> Bool {
  @find(now, @hash(now)) is some(number) and @table_at(number) == now
}

test "tiles hold what a plain set does" (steps: List<(u8, Bool?)>) {
  var tiles = Tiles<0>.new(50), model = Set<u8>()
  for (number, is_added) in steps {
    wanted = numbered(number)
    expect tiles.mark(wanted, tiles.hash(wanted), is_added == true) == not model.has(number)
    if is_added == true { model.add(number) }
    if is_added == false {
      tiles.unmark(wanted, tiles.hash(wanted))
      model.swap_remove(number)
    }

    expect tiles.has(wanted) == model.has(number)
  }

  for number in model { expect tiles.has(numbered(number)) }
}

test "growing the tiles loses nothing, and stores no tile twice" {
  var tiles = Tiles<0>.new(50)
  count = 300_000
  for number in 0..count {
    expect tiles.mark(numbered(number), tiles.hash(numbered(number)), true)
  }

  keys = List.filled_by(tiles.slots.size(), at => tiles.slots.key_at(at))
  expect keys.count(key => key != Words {}) == count / 4
  for number in 0..count { expect tiles.has(numbered(number)) }
}
