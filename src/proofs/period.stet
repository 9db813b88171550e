// Proves that triggers which come back to the same position never finish.
import ../model { Position, steps_of }
import ../packed { Pieces }
import ../rules { Rules, Step, units_reached }

// Says that however many triggers fire, another is waiting, and the foe loses no more life.
pub spec fn never_finishes(rules: Rules, from: Position) -> Bool {
  every count: Size {
    not from.fired(rules, count).queue.is_empty() and from.fired(rules, count).life == from.life
  }
}

// Nothing that happens depends on which units have moved.
pub spec fn is_same(a: Position, b: Position) -> Bool {
  Position { ..a, moved: 0 } == Position { ..b, moved: 0 }
}

pub proof fn goes_on_forever(rules: Rules, from: Position, period: Size, later: Size) {
  require period > 0, is_same(from.fired(rules, period), from)
  require not from.queue.is_empty(), from.life >= 0
  claim never_finishes(rules, from.fired(rules, period).fired(rules, later))
  claim from.fired(rules, period).fired(rules, later).life == from.life
  claim not from.fired(rules, period).fired(rules, later).queue.is_empty()

  // Any later position is one that `from` leads to.
  fires_in_turn(rules, from, period, later)
  goes_on(rules, from, period, period + later)
  end = from.fired(rules, period + later)
  prove every count: Size {
    not end.fired(rules, count).queue.is_empty() and end.fired(rules, count).life == from.life
  } by {
    fires_in_turn(rules, from, period + later, count)
    goes_on(rules, from, period, period + later + count)
  }
}

pub proof fn fires_in_turn(rules: Rules, from: Position, first: Int, second: Int) {
  require first >= 0, second >= 0
  claim from.fired(rules, first).fired(rules, second) == from.fired(rules, first + second)
  decreases first

  if first > 0 {
    fires_in_turn(rules, from.fired_once(rules), first - 1, second)
  }
}

proof fn goes_on(rules: Rules, from: Position, period: Int, count: Int) {
  require period > 0, count >= 0, is_same(from.fired(rules, period), from)
  require not from.queue.is_empty(), from.life >= 0
  claim not from.fired(rules, count).queue.is_empty() and from.fired(rules, count).life == from.life
  decreases count

  if count < period {
    fires_in_turn(rules, from, count, period - count)
  } else {
    // After one period, it does what it did from the start.
    fires_in_turn(rules, from, period, count - period)
    fires_the_same(rules, from.fired(rules, period), from, count - period)
    goes_on(rules, from, period, count - period)
  }
}

proof fn fires_the_same(rules: Rules, a: Position, b: Position, count: Int) {
  require is_same(a, b)
  claim is_same(a.fired(rules, count), b.fired(rules, count))
  decreases count

  if count > 0 and a.queue.first() is some(first) {
    (rest_a, rest_b) =
      (Position { ..a, queue: a.queue[1..] }, Position { ..b, queue: b.queue[1..] })
    runs_the_same(rules, rest_a, rest_b, steps_of(rules, first), 0)
    fires_the_same(rules, a.fired_once(rules), b.fired_once(rules), count - 1)
  }
}

proof fn runs_the_same(rules: Rules, a: Position, b: Position, steps: [Step], target: Pieces) {
  require is_same(a, b)
  claim is_same(a.run(rules, steps, target), b.run(rules, steps, target))

  if steps.last() is some(last) {
    earlier = steps[..steps.size - 1]
    runs_the_same(rules, a, b, earlier, target)
    steps_the_same(
      rules,
      a.run(rules, earlier, target),
      b.run(rules, earlier, target),
      last,
      target,
    )
  }
}

proof fn steps_the_same(rules: Rules, a: Position, b: Position, step: Step, target: Pieces) {
  require is_same(a, b)
  claim is_same(a.stepped(rules, step, target), b.stepped(rules, step, target))

  if step is :damage(reach, amount) {
    (units, points) = (units_reached(reach, target) & a.board, a.points(amount))
    damages_the_same(rules, a, b, units, points)
    damages_the_same(rules, a.struck(rules, points), b.struck(rules, points), units, points)
  }
}

proof fn damages_the_same(rules: Rules, a: Position, b: Position, units: Pieces, amount: Int) {
  require is_same(a, b)
  claim is_same(a.damaged(rules, units, amount), b.damaged(rules, units, amount))

  dead = a.dying_among(units, amount)
  (hit_a, hit_b) = (a.edited(units, :wound(amount)), b.edited(units, :wound(amount)))
  mourns_the_same(rules, hit_a, hit_b, units, dead)
  mourns_the_same(rules, hit_a.removed(dead), hit_b.removed(dead), units, dead)
}

proof fn mourns_the_same(rules: Rules, a: Position, b: Position, units: Pieces, dead: Pieces) {
  require is_same(a, b)
  claim is_same(a.mourned(rules, units, dead), b.mourned(rules, units, dead))
  decreases units

  if units != 0 {
    unit = units.trailing_zeros()
    mourns_the_same(
      rules,
      a.mourned_one(rules, unit, dead),
      b.mourned_one(rules, unit, dead),
      units & (units - 1),
      dead,
    )
  }
}
