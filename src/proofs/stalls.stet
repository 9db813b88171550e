// Proves that a move which stalled on one table does so on the others that have its key.
part of stalls

spec fn Scope.is_for(self, rules: Rules, move: Move) -> Bool {
  @touched.covers(rules, move) and decides(rules.layout, @touched, @mask.whole())
}

spec fn Stall.was_seen(self, rules: Rules, move: Move) -> Bool {
  start = position_of(rules.layout, @before)
  start.is_sound()
    and start.mana >= cost_of(rules, move)
    and @outcome is :endless(_) | :stopped
    and @outcome.is_true_of(rules, start.after(rules, move))
    and @damage == start.life - start.after(rules, move).life
}

proof fn stalls_again(stall: Stall, scope: Scope, rules: Rules, move: Move, now: Table) {
  require stall.was_seen(rules, move), scope.is_for(rules, move)
  require Words<2>.of(now).both(scope.mask) == Words<2>.of(stall.before).both(scope.mask)
  require rules.layout.value(now, :life) > stall.damage

  spec (layout, mask, touched) = (rules.layout, scope.mask, scope.touched)
  spec end = position_of(layout, now).after(rules, move)
  claim if is_in_play_and_can_pay(rules, now, move) { stall.outcome.is_true_of(rules, end) }

  if is_in_play_and_can_pay(rules, now, move) {
    lesson = Lesson { mask: mask.whole(), before: stall.before }
    prove every number: Number {
      (layout.bits(now, number) ^ layout.bits(stall.before, number))
          & layout.bits(mask.whole(), number)
        == 0
    } by {
      have_same_key(layout, now, stall.before, mask, number)
    }

    have_same_reads(lesson, layout, touched, now)
    twins = Twins {
      rules,
      touched,
      first: position_of(layout, stall.before),
      second: position_of(layout, now),
    }

    moves_alike(twins, move)
    seen = twins.first.after(rules, move)
    if stall.outcome is :endless(_) {
      prove every count: Size {
        not end.fired(rules, count).queue.is_empty() and end.fired(rules, count).life == end.life
      } by {
        fires_alike(twins, seen, end, count)
        prove fall_alike(
          twins.first.life,
          seen.life,
          twins.second.life,
          end.fired(rules, count).life,
        )
      }
    }
  }
}

proof fn needs_no_less(touched: Footprint, wider: Footprint, number: Number, all: u64, bits: u64) {
  require wider.places == touched.places | touched.boosts,
    wider.boosts == touched.boosts,
    wider.looks == touched.looks
  require wider.readies == touched.readies | touched.places,
    wider.fighters == touched.fighters | wider.places
  require wider.reads_mana() == touched.reads_mana(), needed_bits(wider, number, all) & ~bits == 0
  claim needed_bits(touched, number, all) & ~bits == 0

  prove wider.sees() == touched.sees()
}

proof fn have_same_key(layout: Layout, a: Table, b: Table, mask: Words<2>, number: Number) {
  require Words<2>.of(a).both(mask) == Words<2>.of(b).both(mask)
  claim (layout.bits(a, number) ^ layout.bits(b, number)) & layout.bits(mask.whole(), number) == 0

  masks_each(layout, Words<2>.of(a), mask, number)
  masks_each(layout, Words<2>.of(b), mask, number)
  kept = layout.bits(mask.whole(), number)
  prove layout.bits(a, number) & kept == layout.bits(b, number) & kept
}
