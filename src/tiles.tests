// Four numbers in a row share a tile.
fn numbered(number: Int) -> Words<0> {
  Words { first: u64(number % 4) << 50 | u64(number / 4 % 3), second: u64(number / 12) }
}

fn Tiles.has<n>(self, now: Words<n>) -> Bool {
  at = @locate(now, @hash(now))
  @is_set(at, now) and @table_at(at, @cell(now)) == now
}

test "it holds what a plain set does" (steps: List<(u8, Bool?)>) {
  var tiles = Tiles<0>.new(50, 2), model = Set<u8>()
  for (number, is_added) in steps {
    wanted = numbered(number)
    expect tiles.mark(wanted, tiles.hash(wanted), is_added == true) == not model.has(number)
    if is_added == true { model.add(number) }
    if is_added == false {
      tiles.unmark(wanted, tiles.hash(wanted))
      model.swap_remove(number)
    }

    expect tiles.has(wanted) == model.has(number)
  }

  for number in model { expect tiles.has(numbered(number)) }
}

test "growing loses nothing, and stores no tile twice" {
  var tiles = Tiles<0>.new(50, 2)
  count = 300_000
  for number in 0..count {
    expect tiles.mark(numbered(number), tiles.hash(numbered(number)), true)
  }

  expect tiles.slots.count(slot => not slot.is_empty()) == count / 4
  for number in 0..count { expect tiles.has(numbered(number)) }
}
