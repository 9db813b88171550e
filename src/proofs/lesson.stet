// Proves which tables a lesson carries over to.
part of lesson

// On any table that the lesson is for, the move ends in the same way, and changes each number as
// the lesson predicts.
pub proof fn carries_over(
  lesson: Lesson,
  rules: Rules,
  move: Move,
  touched: Footprint,
  now: Table,
  next: Table,
) {
  require lesson.is_true(rules, move, touched),
    lesson.is_for(rules.layout, now),
    is_in_play_and_can_pay(rules, now, move)

  spec end = position_of(rules.layout, now).after(rules, move)
  spec life = lesson.predicts(rules.layout, now, :life)
  claim end.life == 0 or is_in_play(rules, end)
  claim match lesson.outcome {
    :done => end.queue.is_empty() and end.life == max(life, 0) and -max_life <= life <= max_life
    :won => end.life == 0 and -max_life <= life <= 0
    :endless(_) | :stopped => not end.queue.is_empty()
  }

  claim if lesson.outcome == :done
      and life > 0
      and (every number: Number {
        rules.layout.value(next, number) == lesson.predicts(rules.layout, now, number)
      }) {
    position_of(rules.layout, next) == end.at_rest()
  }

  layout = rules.layout
  twins = Twins {
    rules,
    touched,
    first: position_of(layout, lesson.before),
    second: position_of(layout, now),
  }

  have_same_reads(lesson, layout, touched, now)
  moves_alike(twins, move)
  taught = twins.first.after(rules, move)
  if lesson.outcome == :done
      and life > 0
      and (every number: Number {
        layout.value(next, number) == lesson.predicts(layout, now, number)
      }) {
    prove every p in 0..32 { position_of(layout, next).cells[p] == end.cells[p] } by {
      predicts_cell(lesson, twins, now, next, taught, end, p)
    }

    prove agree(touched, taught, end)
      and locality.is_confined(touched, twins.first, taught)
      and locality.is_confined(touched, twins.second, end)
    adds_board(touched.sees(), twins.first.board, taught.board, twins.second.board, end.board)
    prove position_of(layout, next).board == end.board
    prove position_of(layout, next).mana == end.mana
  }
}

proof fn adds_board(seen: u32, before: u32, after: u32, other: u32, end: u32) {
  require (before ^ other) & seen == 0, (after ^ end) & seen == 0
  require (before ^ after) & ~seen == 0, (other ^ end) & ~seen == 0
  claim Int(end) == Int(other) + Int(after) - Int(before)
}

pub proof fn have_same_reads(lesson: Lesson, layout: Layout, touched: Footprint, now: Table) {
  require decides(layout, touched, lesson.mask), lesson.is_for(layout, now)
  claim agree(touched, position_of(layout, lesson.before), position_of(layout, now))

  has_same_bits(lesson, layout, touched, now, :mana)
  has_same_bits(lesson, layout, touched, now, :board)
  prove every p in 0..32 {
    not is_in(touched.sees(), p)
      or layout.value(now, :hand(p)) == layout.value(lesson.before, :hand(p))
  } by {
    has_same_bits(lesson, layout, touched, now, :hand(p))
  }

  prove every u in 0..15 {
    not is_in(touched.sees(), u)
      or layout.value(now, :gone(u)) == layout.value(lesson.before, :gone(u))
  } by {
    has_same_bits(lesson, layout, touched, now, :gone(u))
  }

  prove every u in 0..15 {
    (not is_in(touched.fighters, u)
        or layout.value(now, :attack(u)) == layout.value(lesson.before, :attack(u)))
      and (not is_in(touched.places, u)
        or layout.value(now, :health(u)) == layout.value(lesson.before, :health(u)))
      and (not is_in(touched.readies, u)
        or layout.value(now, :ready(u)) == layout.value(lesson.before, :ready(u)))
  } by {
    has_same_bits(lesson, layout, touched, now, :attack(u))
    has_same_bits(lesson, layout, touched, now, :health(u))
    has_same_bits(lesson, layout, touched, now, :ready(u))
  }
}

proof fn has_same_bits(
  lesson: Lesson,
  layout: Layout,
  touched: Footprint,
  now: Table,
  number: Number,
) {
  require decides(layout, touched, lesson.mask), lesson.is_for(layout, now), number != :life

  spec (all, differing) =
    (layout.field(number).mask, layout.bits(now, number) ^ layout.bits(lesson.before, number))
  claim differing & needed_bits(touched, number, all) == 0 and differing & ~all == 0
  claim if needed_bits(touched, number, all) == all or layout.bits(lesson.mask, number) == all {
    layout.value(now, number) == layout.value(lesson.before, number)
  }

  prove if differing & all == 0 {
    layout.bits(now, number) == layout.bits(lesson.before, number)
  }
}

proof fn predicts_cell(
  lesson: Lesson,
  twins: Twins,
  now: Table,
  next: Table,
  taught: Position,
  end: Position,
  p: packed.Piece,
) {
  spec layout = twins.rules.layout

  require twins.first == position_of(layout, lesson.before),
    twins.second == position_of(layout, now)
  require twins.first.is_sound(),
    twins.second.is_sound(),
    agree(twins.touched, twins.first, twins.second)
  require twins.are_in_step(taught, end),
    taught.moved == lesson.moved,
    position_of(layout, lesson.after) == taught.at_rest()
  require decides(layout, twins.touched, lesson.mask),
    lesson.is_for(layout, now),
    lesson.is_steady(layout, twins.touched)
  require every number: Number {
    layout.value(next, number) == lesson.predicts(layout, now, number)
  }

  claim position_of(layout, next).cells[p] == end.cells[p]

  prove twins.change_alike(p, is_in(taught.moved, p), taught.cells[p], end.cells[p])
  prove taught.cells[p] == model.cell_of(layout, lesson.after, p)
  prove end.cells[p].held == layout.value(next, :hand(p))
  if p < 15 {
    predicts_stat(lesson, layout, twins.touched, now, :attack(p), p, end.cells[p].attack)
    predicts_stat(lesson, layout, twins.touched, now, :health(p), p, end.cells[p].health)
    prove end.cells[p].gone == layout.value(next, :gone(p))
    prove end.cells[p].ready == layout.value(next, :ready(p))
    prove end.cells[p].health == layout.value(next, :health(p))
  }
}

// A boost that's linear adds the same amount on every table that the lesson is for.
proof fn predicts_stat(
  lesson: Lesson,
  layout: Layout,
  touched: Footprint,
  now: Table,
  number: Number,
  unit: Unit,
  end: Int,
) {
  spec (was, other) = (layout.value(lesson.before, number), layout.value(now, number))
  spec after = layout.value(lesson.after, number)

  require decides(layout, touched, lesson.mask), lesson.is_for(layout, now)
  require number == :attack(unit) or number == :health(unit)
  require was <= max_stat, other <= max_stat, after <= max_stat, end <= max_stat

  claim if is_in(touched.boosts, unit)
      and lesson.is_linear(layout, number)
      and locality.rise_alike(was, after, other, end) {
    end == other + after - was
  }

  has_same_bits(lesson, layout, touched, now, number)
  all = layout.field(number).mask
  if is_in(touched.boosts, unit) and all >= high_stat {
    prove all & high_stat != 0
    have_same_half(
      layout.bits(lesson.before, number),
      layout.bits(now, number),
      needed_bits(touched, number, all),
    )
  }
}

proof fn have_same_half(a: u64, b: u64, needed: u64) {
  require a <= max_stat, b <= max_stat, (b ^ a) & needed == 0, needed & high_stat != 0
  claim (a < high_stat) == (b < high_stat)
}
