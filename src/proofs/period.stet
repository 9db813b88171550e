// Proves that triggers which come back to the same position, or only pile up, never finish.
import ../model { Position, steps_of }
import ../packed { Pieces }
import ../rules { Rules, Step, Trigger, units_reached }

// Says that however many triggers fire, another is waiting, and the foe loses no more life.
pub spec fn never_finishes(rules: Rules, from: Position) -> Bool {
  every count: Size {
    not from.fired(rules, count).queue.is_empty() and from.fired(rules, count).life == from.life
  }
}

// Nothing that happens depends on which units have moved.
pub spec fn is_same(a: Position, b: Position) -> Bool {
  Position { ..a, moved: 0 } == Position { ..b, moved: 0 }
}

// Says that `a` is the same as `b`, but has some more triggers at the front of its queue.
spec fn is_behind(front: [Trigger], a: Position, b: Position) -> Bool {
  is_same(a, Position { ..b, queue: front + b.queue })
}

pub proof fn goes_on_forever(rules: Rules, from: Position, period: Size, later: Size) {
  require period > 0, is_same(from.fired(rules, period), from)
  require not from.queue.is_empty(), from.life >= 0
  claim never_finishes(rules, from.fired(rules, period).fired(rules, later))
  claim from.fired(rules, period).fired(rules, later).life == from.life
  claim not from.fired(rules, period).fired(rules, later).queue.is_empty()

  // Any later position is one that `from` leads to.
  fires_in_turn(rules, from, period, later)
  goes_on(rules, from, period, period + later)
  end = from.fired(rules, period + later)
  prove every count: Size {
    not end.fired(rules, count).queue.is_empty() and end.fired(rules, count).life == from.life
  } by {
    fires_in_turn(rules, from, period + later, count)
  }
}

pub proof fn fires_in_turn(rules: Rules, from: Position, first: Int, second: Int) {
  require first >= 0, second >= 0
  claim from.fired(rules, first).fired(rules, second) == from.fired(rules, first + second)
  decreases first

  if first > 0 {
    fires_in_turn(rules, from.fired_once(rules), first - 1, second)
  }
}

proof fn goes_on(rules: Rules, from: Position, period: Int, count: Int) {
  require period > 0, count >= 0, is_same(from.fired(rules, period), from)
  require not from.queue.is_empty(), from.life >= 0
  claim not from.fired(rules, count).queue.is_empty() and from.fired(rules, count).life == from.life
  decreases count

  if count < period {
    fires_in_turn(rules, from, count, period - count)
  } else {
    // After one period, it does what it did from the start.
    fires_in_turn(rules, from, period, count - period)
    fires_the_same(rules, from.fired(rules, period), from, count - period)
    goes_on(rules, from, period, count - period)
  }
}

proof fn fires_the_same(rules: Rules, a: Position, b: Position, count: Int) {
  require is_same(a, b)
  claim is_same(a.fired(rules, count), b.fired(rules, count))
  decreases count

  if count > 0 and a.queue.first() is some(first) {
    (rest_a, rest_b) =
      (Position { ..a, queue: a.queue[1..] }, Position { ..b, queue: b.queue[1..] })
    runs_the_same(rules, [], rest_a, rest_b, steps_of(rules, first), 0)
    fires_the_same(rules, a.fired_once(rules), b.fired_once(rules), count - 1)
  }
}

proof fn runs_the_same(
  rules: Rules,
  front: [Trigger],
  a: Position,
  b: Position,
  steps: [Step],
  target: Pieces,
) {
  require is_behind(front, a, b)
  claim is_behind(front, a.run(rules, steps, target), b.run(rules, steps, target))

  if steps.last() is some(last) {
    earlier = steps[..steps.size - 1]
    runs_the_same(rules, front, a, b, earlier, target)
    steps_the_same(
      rules,
      front,
      a.run(rules, earlier, target),
      b.run(rules, earlier, target),
      last,
      target,
    )
  }
}

proof fn steps_the_same(
  rules: Rules,
  front: [Trigger],
  a: Position,
  b: Position,
  step: Step,
  target: Pieces,
) {
  require is_behind(front, a, b)
  claim is_behind(front, a.stepped(rules, step, target), b.stepped(rules, step, target))

  if step is :damage(reach, amount) {
    (units, points) = (units_reached(reach, target) & a.board, a.points(amount))
    damages_the_same(rules, front, a, b, units, points)
    damages_the_same(rules, front, a.struck(rules, points), b.struck(rules, points), units, points)
  }
}

proof fn damages_the_same(
  rules: Rules,
  front: [Trigger],
  a: Position,
  b: Position,
  units: Pieces,
  amount: Int,
) {
  require is_behind(front, a, b)
  claim is_behind(front, a.damaged(rules, units, amount), b.damaged(rules, units, amount))

  dead = a.dying_among(units, amount)
  (hit_a, hit_b) = (a.edited(units, :wound(amount)), b.edited(units, :wound(amount)))
  mourns_the_same(rules, front, hit_a, hit_b, units, dead)
  mourns_the_same(rules, front, hit_a.removed(dead), hit_b.removed(dead), units, dead)
}

proof fn mourns_the_same(
  rules: Rules,
  front: [Trigger],
  a: Position,
  b: Position,
  units: Pieces,
  dead: Pieces,
) {
  require is_behind(front, a, b)
  claim is_behind(front, a.mourned(rules, units, dead), b.mourned(rules, units, dead))
  decreases units

  if units != 0 {
    unit = units.trailing_zeros()
    mourns_the_same(
      rules,
      front,
      a.mourned_one(rules, unit, dead),
      b.mourned_one(rules, unit, dead),
      units & (units - 1),
      dead,
    )
  }
}

spec fn repeats(queue: [Trigger], period: Size) -> Bool {
  every i in period..queue.size { queue[i] == queue[i - period] }
}

// Says that two queues repeat the same round, from the same start to the same end.
spec fn take_same_turns(a: [Trigger], b: [Trigger], period: Size) -> Bool {
  0 < period <= min(a.size, b.size)
    and a[..period] == b[..period]
    and a[a.size - period..] == b[b.size - period..]
    and repeats(a, period)
    and repeats(b, period)
}

pub spec fn has_grown(earlier: [Trigger], later: [Trigger], period: Size) -> Bool {
  earlier.size < later.size and take_same_turns(earlier, later, period)
}

pub proof fn piles_up_forever(rules: Rules, from: Position, period: Size, later: Size) {
  spec next = from.fired(rules, period)

  require next.at_rest() == from.at_rest(),
    has_grown(from.queue, next.queue, period),
    from.life >= 0

  claim next.fired(rules, later).life == from.life and not next.fired(rules, later).queue.is_empty()

  keeps_piling(rules, from, from, period, period + later)
}

// Says that a position has the same table as `from`, and that its queue takes the same turns.
spec fn is_in_phase(now: Position, from: Position, period: Size) -> Bool {
  now.at_rest() == from.at_rest() and take_same_turns(from.queue, now.queue, period)
}

proof fn keeps_piling(rules: Rules, from: Position, now: Position, period: Size, count: Int) {
  spec next = from.fired(rules, period)

  require next.at_rest() == from.at_rest(),
    has_grown(from.queue, next.queue, period),
    from.life >= 0
  require is_in_phase(now, from, period), count >= 0

  claim now.fired(rules, count).life == from.life and not now.fired(rules, count).queue.is_empty()

  decreases count

  stays_in_phase(rules, from, now, period)
  if count < period {
    fires_in_turn(rules, now, count, period - count)
  } else {
    keeps_piling(rules, from, now.fired(rules, period), period, count - period)
  }
}

// A round adds the same triggers to both queues.
proof fn stays_in_phase(rules: Rules, from: Position, now: Position, period: Size) {
  spec next = from.fired(rules, period)

  require next.at_rest() == from.at_rest(), has_grown(from.queue, next.queue, period)
  require is_in_phase(now, from, period)

  claim is_in_phase(now.fired(rules, period), from, period)

  round = from.queue[..period]
  fires_a_round(rules, from, from.at_rest(), round, from.queue[period..])
  fires_a_round(rules, now, from.at_rest(), round, now.queue[period..])
  added = answered(rules, from.at_rest(), round).queue
  still_repeats(from.queue, now.queue, added, period)
}

proof fn still_repeats(first: [Trigger], second: [Trigger], added: [Trigger], period: Size) {
  require take_same_turns(first, second, period), has_grown(first, first[period..] + added, period)
  claim take_same_turns(first, second[period..] + added, period)

  // What's added goes on from the end of the first queue, and the second ends in the same way.
  prove repeats(first + added, period)
}

// The position after some triggers have fired, which needn't be in its queue.
spec fn answered(rules: Rules, from: Position, round: [Trigger]) -> Position {
  decreases round.size

  first = round.first() else return from
  answered(rules, from.run(rules, steps_of(rules, first), 0), round[1..])
}

proof fn fires_a_round(rules: Rules, a: Position, b: Position, round: [Trigger], rest: [Trigger]) {
  require is_behind(round + rest, a, b)
  claim is_behind(rest, a.fired(rules, round.size), answered(rules, b, round))
  decreases round.size

  if round.first() is some(first) {
    steps = steps_of(rules, first)
    runs_the_same(rules, round[1..] + rest, Position { ..a, queue: a.queue[1..] }, b, steps, 0)
    fires_a_round(rules, a.fired_once(rules), b.run(rules, steps, 0), round[1..], rest)
  }
}
