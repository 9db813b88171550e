import ./layout { Layout }
import ./parse { parse }

// The first piece is an enemy Drake, in the given place.
fn tells_gone_from_dead(place: Str, lines: Str, aim: Str = "enemy") -> Bool {
  start = parse("""
    mana: 0
    life: 1
    unit Drake: cost 0, 1/1
    {place}: Drake
    hand: Gust
    spell Gust: cost 0
      play at {aim}: return target
    unit Egg: cost 0, 0/1
    enemy board: Egg
    {lines}
    """)

  Layout.of(start).units[0].gone.mask != 0
}

test "a table says that an enemy is gone only if a summon may look for it afterward" {
  hatch = "when dies: summon Drake"
  expect tells_gone_from_dead("enemy board", hatch)
  expect tells_gone_from_dead("enemy reserve", "when spell played: summon Drake")
  expect tells_gone_from_dead("enemy reserve", "{hatch}\nenemy board: Egg")
  expect tells_gone_from_dead("enemy reserve", "{hatch}, summon Egg")

  expect not tells_gone_from_dead("enemy reserve", hatch)
  expect not tells_gone_from_dead("enemy board", hatch, aim: "ally")
  expect not tells_gone_from_dead("enemy board", "play: summon Drake\nwhen attacks: summon Drake")
}
