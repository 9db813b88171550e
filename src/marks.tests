import ./check { Limits, check }
import ./footprint { Independence }
import ./parse { parse }
import ./samples { max_triggers, revolving }
import ./survey { survey }
import ./wins

const limits = Limits { max_states: 2000, max_triggers, max_wins: 9, skips: true }

// The Wall can be killed or removed, and the Mason never dies.
fn table_count(trigger: Str) -> Int {
  start = parse("""
    mana: 0
    life: 9
    hand: Banish, Quake
    enemy board: Wall, Mason
    unit Wall: cost 0, 0/1
    unit Mason: cost 0, 0/9
      {trigger}
    spell Banish: cost 0
      play at enemy: return target
    spell Quake: cost 0
      play: damage all 1
    """)

  check(start, limits).effort.states
}

test "a summon that never happens doesn't add to the tables" {
  expect table_count("when dies: summon Wall") == table_count("when dies: mana 1")
}

// `check` stops with a panic if the referee refuses a win or a loop.
test "the marks are dropped only where the wins are the same without them" {
  var dropped = 0, kept = 0
  for seed in 0..400 {
    start = revolving(seed)
    marked = Rules.new(start, max_triggers)
    if marked.gone_tracked == 0 { continue }
    if without_needless_marks(marked) == marked { kept += 1 } else { dropped += 1 }

    found = check(start, limits)
    independence = Independence.of(marked)
    expected =
      wins.find_wins(start, marked, independence, survey(marked, independence, 2000), 10, 2000)
    expect found.wins.map(win => win.size) == expected.lines.map(line => line.size)
  }

  expect dropped > 20 and kept > 20
}
