import sim
import tasks
import ./parse { parse }

fn stats_of(fields: Layout, attack: Int, health: Int) -> Words<0> {
  var now = Table {}
  now.put(fields.units[0].attack, attack)
  now.put(fields.units[0].health, health)
  Words<0>.of(now)
}

// Adds the delta of a +1/+2 boost to a unit that has two bits for each of those.
fn boosted(attack: Int, health: Int) -> (Int, Int) {
  fields = Layout.of(parse("mana: 0\nlife: 1\nboard: Imp\nunit Imp: cost 0, 3/3"))
  edges = Words<0>.of(edges_of(fields))
  boost = Delta.between(stats_of(fields, 0, 0), stats_of(fields, 1, 2), edges)
  sum = boost.added_to(stats_of(fields, attack, health), edges)
  (sum.get(fields.units[0].attack), sum.get(fields.units[0].health))
}

test "a delta can fill a number's bits, but can't spill out of them" {
  expect boosted(2, 1) == (3, 3)
  sim.allow_panics(2)
  expect tasks.isolated(() => boosted(3, 0)) fails tasks.StopReport { .. }
  expect tasks.isolated(() => boosted(0, 2)) fails tasks.StopReport { .. }
}
