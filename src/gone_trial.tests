import ./check { Limits, check }
import ./footprint { Independence }
import ./parse { parse }
import ./puzzle { Puzzle }
import ./samples { max_triggers, revolving, roomy }
import ./survey { survey }
import ./wins

const limits = Limits { ..roomy, max_states: 2000, max_wins: 9 }

// The Wall can be killed or removed, and the Mason never dies.
fn with_mason(trigger: Str) -> Puzzle {
  parse("""
    mana: 0
    life: 9
    hand: Banish, Quake
    enemy board: Wall, Wall, Mason
    unit Wall: cost 0, 0/1
    unit Mason: cost 0, 0/9
      {trigger}
    spell Banish: cost 0
      play at enemy: return target
    spell Quake: cost 0
      play: damage all 1
    """)
}

test "a summon that never happens doesn't add to the tables, though tracking would" {
  start = with_mason("when dies: summon Wall")
  tracked = Rules.new(start, max_triggers)
  expect survey(tracked, Independence.of(tracked), limits.max_states).effort.states == 8

  // Each of these is surveyed twice, for wins and for loops.
  expect check(start, limits).effort.states == 2 * 7
  expect check(with_mason("when dies: mana 1"), limits).effort.states == 2 * 7
}

// `check` stops with a panic if the referee refuses a win or a loop.
test "tracking is dropped only where the wins are the same without it" {
  var dropped = 0, kept = 0
  for seed in 0..400 {
    start = revolving(seed)
    tracked = Rules.new(start, max_triggers)
    if tracked.gone_tracked == 0 { continue }
    if without_needless_tracking(tracked) == tracked { kept += 1 } else { dropped += 1 }

    found = check(start, limits)
    independence = Independence.of(tracked)
    expected =
      wins.find_wins(start, tracked, independence, survey(tracked, independence, 2000), 10, 2000)
    expect found.wins.map(win => win.size) == expected.lines.map(line => line.size)
  }

  expect dropped > 20 and kept > 20
}
