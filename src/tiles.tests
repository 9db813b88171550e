const shift = life_field.shift - 1

// Four numbers in a row share a tile.
fn numbered(number: Int) -> Words<0> {
  Words { first: u64(number % 4) << shift | u64(number / 4 % 3), second: u64(number / 12) }
}

fn Tiles.has<n>(self, now: Words<n>) -> Bool {
  at = @locate(now, @hash(now))
  (@slot(at).bits[0] >> @cell(now)) & 1 == 1 and @table_at(at, @cell(now)) == now
}

fn Tiles.add<n>(edit self, now: Words<n>, is_flagged: Bool) {
  at = @occupy(now, @hash(now))
  @slot(at).bits[0] |= u64(1) << @cell(now)
  if is_flagged { @slot(at).set_flag() }
}

test "it holds what a plain set does" (steps: List<(u8, Bool, Bool)>) {
  var tiles = Tiles<0>.new(shift, 2), model = Set<u8>()
  for (number, is_added, is_flagged) in steps {
    wanted = numbered(number)
    expect tiles.occupy(wanted, tiles.hash(wanted)) == tiles.locate(wanted, tiles.hash(wanted))
    expect tiles.has(wanted) == model.has(number)
    if is_added {
      tiles.add(wanted, is_flagged)
      model.add(number)
    }
  }

  for number in model { expect tiles.has(numbered(number)) }
}

test "growing loses nothing, and stores no tile twice" {
  var tiles = Tiles<0>.new(shift, 2)
  count = 300_000
  for number in 0..count {
    expect not tiles.has(numbered(number))
    tiles.add(numbered(number), number % 5 == 0)
  }

  expect tiles.slots.count(slot => not slot.is_empty()) == count / 4
  for number in 0..count { expect tiles.has(numbered(number)) }
}
