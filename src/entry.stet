// A lesson as the memo keeps it, and the proof that it gives the table that the game would.
import ./delta { Delta, are_edges_of }
import ./footprint { Footprint }
import ./layout { Layout, Number, life_field }
import ./lesson { Lesson, can_pay, carries_over, is_in_play, is_of }
import ./model { position_of }
import ./packed { Table }
import ./rank { Ranking }
import ./rules { Move, Rules }
import ./words { Words, loses_nothing, masks_each }

pub data Entry<n> {
  // The bits that decided what the move did, with its pick plus one in place of the life.
  key: Words<n> = Words {},
  // A table loses its other bits, and then has the delta added.
  kept: Words<n> = Words {},
  delta: Delta<n> = Delta<n>.zero(),
  // How much the rank falls, apart from the ready bits that aren't kept.
  drop: i32 = 0,
  lesson: ProofOnly<Lesson> = proof_only(Lesson {}),
}

// The table after a move, and how much lower its rank is.
pub data Result<n> { now: Words<n>, drop: Int }

// Says whether a move's result has beaten the foe. If so, it's no longer a table.
pub inline fn is_won<n>(now: Words<n>) -> Bool { Int.wrap(now.first) < 1 << life_field.shift }

// Says that a result is the table that a move and all its triggers lead to, or else rightly says
// that the foe is beaten. If the triggers don't finish, it may be the same table again.
pub spec fn Result.is_right<n>(self, rules: Rules, now: Words<n>, move: Move) -> Bool {
  end = position_of(rules.layout, now.whole()).after(rules, move)
  if is_won(@now) { return end.life == 0 }
  if not end.queue.is_empty() { return @stands_still(now) }
  position_of(rules.layout, @now.whole()) == end.at_rest() and is_in_play(rules, end)
}

pub spec fn Result.stands_still<n>(self, now: Words<n>) -> Bool { @now == now and @drop == 0 }

// An entry that changes nothing.
pub fn Entry.standstill<n>(key: Words<n>, lesson: Lesson) -> Entry<n> {
  claim result.key == key and result.lesson == lesson and result.is_standstill()

  all = Words<n>.of(Table { words: [u64.max_value(); 4] })
  Entry { key, kept: all, lesson: proof_only(lesson) }
}

pub fn Entry.of<n>(
  key: Words<n>,
  lesson: Lesson,
  layout: Layout,
  edges: Words<n>,
  ranking: Ranking,
) -> Entry<n> {
  proved require layout.word_count <= 2 + n
  claim result.key == key and result.lesson == lesson and result.follows_lesson(layout, edges)

  if lesson.outcome is :endless(_) | :stopped { return Entry.standstill(key, lesson) }
  kept = Words<n>.of(lesson.kept_bits(layout))
  base = Words<n>.of(lesson.before).both(kept)
  proof loses_nothing<n>(layout, lesson.kept_bits(layout))
  Entry {
    key,
    kept,
    delta: Delta.between(base, Words<n>.of(lesson.after), edges),
    drop: i32(ranking.drop(base.whole(), lesson.after)),
    lesson: proof_only(lesson),
  }
}

pub inline fn Entry.result<n>(self, now: Words<n>, edges: Words<n>, ready_bits: u64) -> Result<n> {
  claim @gives(now, edges, result)

  Result {
    now: @delta.added_to(now.both(@kept), edges),
    drop: @drop + (now.first & ~@kept.first & ready_bits).count_ones(),
  }
}

pub spec fn Entry.gives<n>(self, now: Words<n>, edges: Words<n>, next: Result<n>) -> Bool {
  @delta.leads(now.both(@kept).whole(), next.now.whole(), edges.whole())
    and (not @is_standstill() or next.stands_still(now))
}

pub spec fn Entry.is_standstill<n>(self) -> Bool {
  @kept == Words<n>.of(Table { words: [u64.max_value(); 4] }) and @delta.is_zero() and @drop == 0
}

pub spec fn Entry.follows_lesson<n>(self, layout: Layout, edges: Words<n>) -> Bool {
  if @lesson.outcome is :endless(_) | :stopped { return @is_standstill() }
  base = Words<n>.of(@lesson.before).both(@kept)
  @lesson.keeps(layout, @kept.whole())
    and @delta.leads(base.whole(), Words<n>.of(@lesson.after).whole(), edges.whole())
}

pub proof fn gives_what_the_game_does<n>(
  entry: Entry<n>,
  rules: Rules,
  move: Move,
  touched: Footprint,
  edges: Words<n>,
  now: Words<n>,
  next: Result<n>,
) {
  require rules.layout.word_count <= 2 + n, are_edges_of(edges.whole(), rules.layout)
  require entry.lesson.is_true(rules, move, touched), entry.follows_lesson(rules.layout, edges)
  require entry.lesson.is_for(rules.layout, now.whole()), can_pay(rules, now.whole(), move)
  require entry.gives(now, edges, next)
  claim next.is_right(rules, now, move)

  (layout, lesson) = (rules.layout, entry.lesson)
  carries_over(lesson, rules, move, touched, now.whole(), next.now.whole())
  wins_by_life(next.now)
  if lesson.outcome is :done | :won {
    adds_as_predicted(entry, layout, edges, now, next, :life)
    prove every number: Number {
      number == :life
        or layout.value(next.now.whole(), number) == lesson.predicts(layout, now.whole(), number)
    } by {
      adds_as_predicted(entry, layout, edges, now, next, number)
    }
  }
}

proof fn adds_as_predicted<n>(
  entry: Entry<n>,
  layout: Layout,
  edges: Words<n>,
  now: Words<n>,
  next: Result<n>,
  number: Number,
) {
  require layout.word_count <= 2 + n,
    are_edges_of(edges.whole(), layout),
    entry.lesson.outcome is :done | :won
  require entry.follows_lesson(layout, edges), entry.gives(now, edges, next)

  spec error =
    layout.value(next.now.whole(), number) - entry.lesson.predicts(layout, now.whole(), number)
  claim error == 0 or (number == :life and (error == 2048 or error == -2048))

  (before, after) = (Words<n>.of(entry.lesson.before), Words<n>.of(entry.lesson.after))
  keeps_or_clears(entry, layout, before, number)
  keeps_or_clears(entry, layout, now, number)
  delta.changes_alike(
    entry.delta,
    edges.whole(),
    before.both(entry.kept).whole(),
    after.whole(),
    now.both(entry.kept).whole(),
    next.now.whole(),
    layout.field(number),
  )
}

proof fn keeps_or_clears<n>(entry: Entry<n>, layout: Layout, now: Words<n>, number: Number) {
  require entry.lesson.keeps(layout, entry.kept.whole())
  claim layout.value(now.both(entry.kept).whole(), number)
    == if is_of(number, entry.lesson.moved) { 0 } else { layout.value(now.whole(), number) }

  masks_each(layout, now, entry.kept, number)
  (bits, all) = (layout.bits(now.whole(), number), layout.field(number).mask)
  prove bits & all == bits
  prove layout.bits(now.both(entry.kept).whole(), number)
    == if is_of(number, entry.lesson.moved) { 0 } else { bits }
}

proof fn wins_by_life<n>(now: Words<n>) {
  claim is_won(now) == not (1 <= now.whole().get(life_field) < 1024)
}
