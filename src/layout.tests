import ./parse { parse }
import ./samples { sample }

fn Layout.fields(self) -> List<Field> {
  bodies = @units.flat_map(
    unit => List.filled_by(4, i => [unit.attack, unit.health, unit.ready, unit.gone][i])
  )
  bodies + @hand[..] + [life_field, @mana, @board]
}

fn expect_no_overlap(start: Puzzle) {
  fields = Layout.of(start)
  var used = Table {}
  for field in fields.fields() {
    expect used.get(field) == 0 and field.word < fields.word_count
    used.put(field, Int(field.mask))
  }
}

test "no two fields share a bit" {
  for seed in 0..200 { expect_no_overlap(sample(seed, 3 + seed % 8)) }
}

test "the fullest table fits" {
  full = parse("""
    mana: 30
    life: 999
    unit Imp: cost 1, 2/3
    spell Gust: cost 1
      play at unit: boost all 1/1, return target, return self
    {"board: Imp\n".repeat(15)}{"hand: Gust\n".repeat(17)}
    """)

  expect_no_overlap(full)
  expect Layout.of(full).word_count == 4
}

fn largest_with(cards: Str) -> (Int, Int) {
  largest_stats(parse("mana: 0\nlife: 1\nboard: Imp\nunit Imp: cost 0, 1/2\n{cards}"), 0)
}

test "a boost counts once for each copy, unless it can happen again" {
  cheer = "hand: Cheer, Cheer\nspell Cheer: cost 0"
  expect largest_with("{cheer}\nplay at ally: boost target 2/1") == (5, 4)
  expect largest_with("{cheer}\nplay at enemy: boost target 2/1") == (1, 2)
  expect largest_with("{cheer}\nplay: boost allies 2/0, return self") == (30, 2)
  expect largest_with("when hurt: boost self 0/1") == (1, 30)
  expect largest_with("play: boost self 1/1") == (1, 2)
  expect largest_with("play: boost self 1/1\n{cheer}\nplay: return all") == (30, 30)
}

// The first piece is an enemy Drake, in the given place.
fn tells_gone_from_dead(place: Str, lines: Str, aim: Str = "enemy") -> Bool {
  start = parse("""
    mana: 0
    life: 1
    unit Drake: cost 0, 1/1
    {place}: Drake
    hand: Gust
    spell Gust: cost 0
      play at {aim}: return target
    unit Egg: cost 0, 0/1
    enemy board: Egg
    {lines}
    """)

  Layout.of(start).units[0].gone.mask != 0
}

test "a table says that an enemy is gone only if a summon may look for it afterward" {
  hatch = "when dies: summon Drake"
  expect tells_gone_from_dead("enemy board", hatch)
  expect tells_gone_from_dead("enemy reserve", "when spell played: summon Drake")
  expect tells_gone_from_dead("enemy reserve", "{hatch}\nenemy board: Egg")
  expect tells_gone_from_dead("enemy reserve", "{hatch}, summon Egg")

  expect not tells_gone_from_dead("enemy reserve", hatch)
  expect not tells_gone_from_dead("enemy board", hatch, aim: "ally")
  expect not tells_gone_from_dead("enemy board", "play: summon Drake\nwhen attacks: summon Drake")
}
