import ./samples { max_triggers, orderly, varied }

// `check` stops with a panic if the referee or the audit refuses anything that it found.
test "whatever a limit cuts off is reported, and the rest is what a full search finds" (
  seed: u32,
  size: u8,
  states: u8,
  triggers: u8,
) {
  start = varied(seed, 3 + size % 4)
  roomy = Limits { max_states: 1000, max_triggers, max_wins: 4, skips: true }
  tight = Limits { ..roomy, max_states: 1 + Int(states), max_triggers: 1 + triggers % 20 }
  (full, limited) = (check(start, roomy), check(start, tight))
  if full.stops.any() { expect limited.stops.any() }
  if not limited.stops.any() { expect limited == full }
}

test "skipping changes nothing but the counts" (seed: u32, size: u8) {
  start = varied(seed, 3 + size % 5)
  limits = Limits { max_states: 1000, max_triggers, max_wins: 4, skips: true }
  (quick, slow) = (check(start, limits), check(start, Limits { ..limits, skips: false }))
  expect Findings { ..quick, effort: slow.effort } == slow
}

test "a limit can make a verdict unknown, but can't change it to another" {
  set_time_limit(120s)
  roomy = Limits { max_states: 1000, max_triggers, max_wins: 4, skips: true }
  var wrong = List<(Int, Limits)>(), verdicts = Map<(Verdict, Verdict), Int>()
  for seed in 0..150 {
    start = orderly(seed)
    full = check(start, roomy).verdict()
    tight = [2, 4, 6, 9, 13, 20, 30, 45].map(max_states => Limits { ..roomy, max_states })
      + [1, 2].map(limit => Limits { ..roomy, max_triggers: limit })

    for limits in tight {
      limited = check(start, limits)
      if limited.verdict() != full and limited.verdict() != :unknown { wrong.push((seed, limits)) }
      if limited.stops.any() { verdicts.increment((full, limited.verdict())) }
    }
  }

  expect wrong == []

  // A stopped search still has to be able to say "not unique".
  expect verdicts[(:unique, :unknown)] > 100 and verdicts[(:several, :several)] > 100
}
