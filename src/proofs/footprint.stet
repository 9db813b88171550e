// Proves that a footprint still covers what it did as it grows.
part of footprint

// Says that it has all of an earlier footprint, and covers the triggers that are new since then.
spec fn Footprint.extends(self, earlier: Footprint, rules: Rules) -> Bool {
  @includes(earlier) and every fired in @triggers {
    earlier.triggers.has(fired) or @covers_steps(rules, steps_of(rules, fired), 0)
  }
}

spec fn Footprint.includes(self, other: Footprint) -> Bool {
  opaque

  is_within(other.looks, @looks)
    and is_within(other.places, @places)
    and is_within(other.readies, @readies)
    and is_within(other.boosts, @boosts)
    and is_within(other.fighters, @fighters)
    and (@pays or not other.pays)
    and (@gains or not other.gains)
    and (@measures or not other.measures)
    and every fired in other.triggers { @triggers.has(fired) }
}

proof fn still_covers(
  larger: Footprint,
  smaller: Footprint,
  rules: Rules,
  step: Step,
  target: Pieces,
) {
  require larger.includes(smaller), smaller.covers_step(rules, step, target)

  about larger.includes(smaller), smaller.covers_step(rules, step, target)
  claim larger.covers_step(rules, step, target)
}

proof fn still_covers_use(
  larger: Footprint,
  smaller: Footprint,
  rules: Rules,
  tactic: Tactic,
  lane: Piece,
) {
  require larger.includes(smaller), smaller.covers_use(rules, tactic, lane)
  claim larger.covers_use(rules, tactic, lane)
}
