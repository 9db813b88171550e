import ./parse { parse }
import ./samples { sample }

fn Layout.fields(self) -> List<Field> {
  bodies = @units.flat_map(
    unit => List.filled_by(4, i => [unit.attack, unit.health, unit.ready, unit.gone][i])
  )
  bodies + @hand[..] + [life_field, @mana, @board]
}

fn expect_no_overlap(start: Puzzle) {
  fields = Layout.of(start)
  var used = Table {}
  for field in fields.fields() {
    expect used.get(field) == 0 and field.word < fields.word_count
    used.put(field, Int(field.mask))
  }
}

test "no two fields share a bit" {
  for seed in 0..200 { expect_no_overlap(sample(seed, 3 + seed % 8)) }
}

test "the fullest table fits" {
  full = parse("""
    mana: 30
    life: 999
    unit Imp: cost 1, 2/3
    spell Gust: cost 1
      play at unit: boost all 1/1, return target, return self
    {"board: Imp\n".repeat(15)}{"hand: Gust\n".repeat(17)}
    """)

  expect_no_overlap(full)
  expect Layout.of(full).word_count == 4
}
