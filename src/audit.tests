import ./check { Limits, check }
import ./parse { parse }
import ./samples { max_triggers, roomy, sample, troll_and_quake }

const limits = Limits { ..roomy, max_states: 300, max_wins: 8 }

test "the audit confirms a complete list, and refutes one that lacks any of its wins" {
  var refuted = 0
  for seed in 0..400 {
    start = sample(seed, 4 + seed % 2)
    (compiled, findings) = (Rules.new(start, max_triggers), check(start, limits))
    if findings.stops.any() or findings.wins.size > limits.max_wins { continue }

    expect audit(start, compiled, findings.wins, 1_000_000) == :confirmed
    for i in 0..findings.wins.size {
      others = findings.wins[..i] + findings.wins[i + 1..]
      expect audit(start, compiled, others, 1_000_000) == :refuted
      refuted += 1
    }
  }

  expect refuted > 200
}

test "the audit refutes a list if a move passes the limit on triggers, and gives up at its own" {
  start = parse(troll_and_quake(9, "mana 1", "board: Troll, Troll"))
  expect audit(start, Rules.new(start, 2), [], 1) == :confirmed
  expect audit(start, Rules.new(start, 1), [], 1) == :refuted
  expect audit(start, Rules.new(start, 2), [], 0) == :too_large
}
