// What a move did to one table, and the proof of which other tables it does the same to.
part proofs/lesson

import ./footprint { Footprint }
import ./game { Game, Outcome }
import ./layout { Layout, Number, all_numbers, life_field }
import ./proofs/locality { Twins, agree, cost_of, moves_alike }
import ./model { Position, position_of }
import ./packed { Field, Pieces, Table, Unit, has, is_in, members }
import ./puzzle { max_life, max_stat, max_units }
import ./rules { Move, Rules, lanes }
import ./stalls { Stalls }

// A mask has just this bit of an attack or a health that's only boosted. A narrower field never
// reaches the limit, so it needs none.
const high_stat = 16

const all_units: Pieces = (1 << max_units) - 1

// It's for the tables that have the same bits as `before` under the mask.
pub data Lesson {
  mask: Table = Table {},
  before: Table = Table {},
  after: Table = Table {},
  moved: Pieces = 0,
  outcome: Outcome = :done,
}

// Makes a move and unmakes it. With all of the foe's life, it takes as much as it ever will.
pub fn Lesson.learn(
  edit game: Game,
  edit stalls: Stalls,
  rules: Rules,
  now: Table,
  move: Move,
  mask: Table,
) -> Lesson {
  proved require identical(stalls.rules, rules)
  claim identical(stalls.rules, rules)
  claim result.mask == mask and result.was_seen(rules, move)
  claim every number: Number {
    number == :life or rules.layout.bits(result.before, number) == rules.layout.bits(now, number)
  }

  var before = now
  before.put(rules.layout.field(:life), rules.start.get(life_field))

  if not is_in_bounds(rules, before, move) {
    panic("a table has a number beyond the game's limits")
  }

  mark = game.mark()
  game.suppose(before)
  outcome = stalls.make(edit game, move)
  lesson = Lesson { mask, before, after: game.now(), moved: game.moved, outcome }
  game.unmake(mark)
  lesson
}

pub fn is_in_bounds(rules: Rules, now: Table, move: Move) -> Bool {
  claim if result {
    position_of(rules.layout, now).is_sound()
      and rules.layout.value(now, :mana) >= cost_of(rules, move)
  }

  claim if result and rules.layout.value(now, :life) == full_life(rules) {
    is_in_play_and_can_pay(rules, now, move)
  }

  rules.tactics[move / lanes].cost <= now.get(rules.layout.mana) <= max_stat
    and 1 <= now.get(life_field) <= max_life
    and rules.layout.units.all(
      unit => now.get(unit.attack) <= max_stat and now.get(unit.health) <= max_stat
    )
}

// Returns a mask of the table's bits that a move may read. With the others it can only pay its
// cost, take life from the foe, add a boost, and reset a unit that enters or leaves.
pub fn deciding_bits(layout: Layout, touched: Footprint) -> Table {
  claim decides(layout, touched, result)

  var mask = Table {}
  numbers = all_numbers()
  for at, number in numbers {
    invariant every done in numbers[..at] {
      layout.bits(mask, done) == needed_bits(touched, done, layout.field(done).mask)
    }

    field = layout.field(number)
    mask.put(field, Int(needed_bits(touched, number, field.mask)))
  }

  prove every number: Number {
    layout.bits(mask, number) == needed_bits(touched, number, layout.field(number).mask)
  }

  mask
}

pub fn needed_bits(touched: Footprint, number: Number, all: u64) -> u64 {
  match number {
    :life => 0
    :mana => if touched.reads_mana() { all } else { 0 }
    :board => all & touched.sees()
    :hand(piece) => if has(touched.sees(), piece) { all } else { 0 }
    :gone(unit) => if has(touched.sees(), unit) { all } else { 0 }
    :attack(unit) if has(touched.fighters, unit) => all
    :health(unit) if has(touched.places, unit) => all
    :attack(unit) | :health(unit) => if has(touched.boosts, unit) { all & high_stat } else { 0 }
    :ready(unit) => if has(touched.readies, unit) { all } else { 0 }
  }
}

pub spec fn decides(layout: Layout, touched: Footprint, mask: Table) -> Bool {
  every number: Number {
    needed_bits(touched, number, layout.field(number).mask) & ~layout.bits(mask, number) == 0
  }
}

// Returns a boosted number that may reach the limit on another table, so the mask needs all of it.
pub fn Lesson.unsteady_stat(self, layout: Layout, touched: Footprint) -> Number? {
  claim if result is none { @is_steady(layout, touched) }
  claim result != :life

  units = touched.boosts & ~@moved & all_units
  for unit in members(units) {
    invariant every u in 0..15 {
      if is_in(units, u) and not is_in(_rest.left, u) {
        @is_linear(layout, :attack(u)) and @is_linear(layout, :health(u))
      }
    }

    if not @is_linear(layout, :attack(unit)) { return :attack(unit) }
    if not @is_linear(layout, :health(unit)) { return :health(unit) }
  }

  none
}

inline fn Lesson.is_linear(self, layout: Layout, number: Number) -> Bool {
  stat = layout.field(number)
  (was, now) = (@before.get(stat), @after.get(stat))
  stat.mask < high_stat
    or @mask.get(stat) == stat.mask
    or (was < high_stat and high_stat + now - was <= max_stat)
}

spec fn Lesson.is_steady(self, layout: Layout, touched: Footprint) -> Bool {
  every u in 0..15 {
    if is_in(touched.boosts, u) and not is_in(@moved, u) {
      @is_linear(layout, :attack(u)) and @is_linear(layout, :health(u))
    }
  }
}

// Returns a mask of all the bits but those of the units that entered or left.
pub fn Lesson.kept_bits(self, layout: Layout) -> Table {
  claim @keeps(layout, result)

  var kept = Table { words: [u64.max_value(); 4] }
  prove every number: Number { layout.bits(kept, number) == layout.field(number).mask } by {
    packed.has_all_bits(kept, layout.field(number))
  }

  for unit in members(@moved) {
    invariant every p in 0..32 { is_in(@moved, p) or not is_in(_rest.left, p) }
    invariant every number: Number {
      layout.bits(kept, number)
        == if is_of(number, @moved) and not is_of(number, _rest.left) {
          0
        } else {
          layout.field(number).mask
        }
    }

    kept.put(layout.field(:attack(unit)), 0)
    kept.put(layout.field(:health(unit)), 0)
    kept.put(layout.field(:ready(unit)), 0)
  }

  kept
}

pub spec fn Lesson.keeps(self, layout: Layout, kept: Table) -> Bool {
  every number: Number {
    layout.bits(kept, number) == if is_of(number, @moved) { 0 } else { layout.field(number).mask }
  }
}

pub spec fn is_of(number: Number, units: Pieces) -> Bool {
  match number {
    :attack(unit) | :health(unit) | :ready(unit) => is_in(units, unit)
    :life | :mana | :board | :hand(_) | :gone(_) => false
  }
}

// Says that all the numbers are within the game's limits, and that the foe isn't beaten.
pub spec fn is_in_play(rules: Rules, now: Position) -> Bool {
  now.is_sound() and 1 <= now.life <= full_life(rules) <= max_life
}

pub spec fn is_in_play_and_can_pay(rules: Rules, now: Table, move: Move) -> Bool {
  start = position_of(rules.layout, now)
  is_in_play(rules, start) and start.mana >= cost_of(rules, move)
}

pub spec fn full_life(rules: Rules) -> Int { rules.layout.value(rules.start, :life) }

// Says that it's what the game did, with all of the foe's life.
pub spec fn Lesson.was_seen(self, rules: Rules, move: Move) -> Bool {
  end = position_of(rules.layout, @before).after(rules, move)
  is_in_play_and_can_pay(rules, @before, move)
    and rules.layout.value(@before, :life) == full_life(rules)
    and match @outcome {
      :done => end.life > 0
        and end.queue.is_empty()
        and end.moved == @moved
        and position_of(rules.layout, @after) == end.at_rest()
      :won => end.life == 0 and rules.layout.value(@after, :life) == 0
      :endless(_) | :stopped => not end.queue.is_empty()
    }
}

// Says that it was seen, and that its mask is long enough.
pub spec fn Lesson.is_true(self, rules: Rules, move: Move, touched: Footprint) -> Bool {
  opaque

  @was_seen(rules, move)
    and touched.covers(rules, move)
    and decides(rules.layout, touched, @mask)
    and (@outcome != :done or @is_steady(rules.layout, touched))
}

pub spec fn Lesson.is_for(self, layout: Layout, now: Table) -> Bool {
  every number: Number {
    number == :life
      or (layout.bits(now, number) ^ layout.bits(@before, number)) & layout.bits(@mask, number) == 0
  }
}

// How much a number is after the lesson's move, if that was made on another table.
pub spec fn Lesson.predicts(self, layout: Layout, now: Table, number: Number) -> Int {
  after = layout.value(@after, number)
  if is_of(number, @moved) {
    after
  } else {
    layout.value(now, number) + after - layout.value(@before, number)
  }
}
