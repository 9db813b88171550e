import ./layout { life_field }

// Neighboring numbers share a tile.
fn numbered(number: Int) -> Words<0> {
  Words { first: u64(number % 256) << (life_field.shift - 4), second: u64(number / 256) }
}

test "a ledger keeps each table's distance as a plain map does" (
  steps: List<(u16, u32?)>,
  can_win: Bool,
) {
  var ledger = Ledger<0>.new(can_win), model = Map<Words<0>, Distance>()
  for (number, drawn) in steps {
    now = numbered(number % 1024)
    expected = model.get(now)
    expect ledger.look_up(now) == expected
    if expected is none {
      model[now] = max(drawn else dead, 1)
      ledger.settle(now, model[now])
    }
  }

  atlas = Atlas.narrow(ledger)
  for now, distance in model {
    id = atlas.find(now.whole()) else panic("a table was lost")
    expect atlas.table_at(id) == now.whole()
    expect (atlas.distance(id) else dead) == distance
  }
}

test "a growing ledger loses nothing, and keeps distances on both sides of a byte" {
  var ledger = Ledger<0>.new(true)
  count = 100_000
  for number in 0..count {
    now = numbered(3 * number)
    ledger.settle(now, u32(1 + number % 300))
  }

  atlas = Atlas.narrow(ledger)
  for number in 0..count {
    id = atlas.find(numbered(3 * number).whole()) else panic("a table was lost")
    expect atlas.distance(id) == 1 + number % 300
    expect atlas.find(numbered(3 * number + 1).whole()) is none
  }
}
