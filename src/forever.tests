import ./parse { parse }
import ./samples { troll_and_quake }

const cast = Action { verb: :play, source: 0, target: :nothing }

fn is_loop(
  cost: Int,
  effects: Str,
  setup: List<Action> = [],
  round: List<Action> = [cast],
) -> Bool {
  start = parse("mana: 30\nlife: 1\nhand: Echo\nspell Echo: cost {cost}\nplay: {effects}")
  confirms_loop(start, Loop { setup, round }, 9)
}

test "a round that pays for itself is endless, even if it would beat the foe" {
  expect is_loop(0, "return self, damage foe 1")
  expect is_loop(2, "return self, mana 2", setup: [cast, cast])
}

test "a round that runs out at last, an illegal setup and an empty round aren't" {
  expect not is_loop(2, "return self, mana 1")
  expect not is_loop(0, "mana 1")
  expect not is_loop(0, "return self", setup: [Action { ..cast, target: :foe }])
  expect not is_loop(0, "return self", round: [])
}

fn is_chain(effects: Str) -> Bool {
  start = parse(troll_and_quake(1, effects, health: 29))
  confirms_chain(start, Chain { line: [Action { ..cast, source: 1 }], units: 1 }, 200)
}

test "a chain is endless if it comes back to the same table with the same triggers waiting" {
  expect is_chain("boost self 1/1, damage self 1, damage foe 1")
  expect not is_chain("damage self 1")
  expect not is_chain("boost self 0/1")

  // This one's queue only grows, so it's never seen to repeat.
  expect not is_chain("boost self 0/2, damage self 1, damage self 1")
}
