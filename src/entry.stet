// A lesson as the memo keeps it, and the proof that it gives the table that the game would.
part proofs/entry

import ./delta { Delta, are_edges_of }
import ./footprint { Footprint }
import ./layout { Layout, Number, life_field }
import ./lesson { Lesson, is_in_play_and_can_pay, carries_over, is_in_play, is_of }
import ./model { position_of }
import ./packed { Table }
import ./rank { Ranking }
import ./rules { Move, Rules }
import ./words { Words, loses_nothing, masks_each }

pub data Entry<n> {
  // The bits that decided what the move did, with its pick plus one in place of the life.
  key: Words<n> = Words {},
  // A table loses its other bits, and then has the delta added.
  kept: Words<n> = Words {},
  delta: Delta<n> = Delta<n>.zero(),
  // How much the rank falls, apart from the ready bits that aren't kept.
  drop: i32 = 0,
  lesson: ProofOnly<Lesson> = proof_only(Lesson {}),
}

// The table after a move, and how much lower its rank is.
pub data Result<n> { now: Words<n>, drop: Int }

// Says whether a move's result has beaten the foe. If so, it's no longer a table.
pub inline fn is_won<n>(now: Words<n>) -> Bool { Int.wrap(now.first) < 1 << life_field.shift }

// Says that a result is the table that a move and all its triggers lead to, or else rightly says
// that the foe is beaten. If the triggers don't finish, it may be the same table again.
pub spec fn Result.is_right<n>(self, rules: Rules, now: Words<n>, move: Move) -> Bool {
  end = position_of(rules.layout, now.whole()).after(rules, move)
  if is_won(@now) { return end.life == 0 }
  if not end.queue.is_empty() { return @stands_still(now) }
  position_of(rules.layout, @now.whole()) == end.at_rest() and is_in_play(rules, end)
}

pub spec fn Result.stands_still<n>(self, now: Words<n>) -> Bool { @now == now and @drop == 0 }

// An entry that changes nothing.
pub fn Entry.standstill<n>(key: Words<n>, lesson: Lesson) -> Entry<n> {
  claim result.key == key and result.lesson == lesson and result.is_standstill()

  all = Words<n>.of(Table { words: [u64.max_value(); 4] })
  Entry { key, kept: all, lesson: proof_only(lesson) }
}

pub fn Entry.of<n>(
  key: Words<n>,
  lesson: Lesson,
  layout: Layout,
  edges: Words<n>,
  ranking: Ranking,
) -> Entry<n> {
  proved require layout.word_count <= 2 + n
  claim result.key == key and result.lesson == lesson and result.follows_lesson(layout, edges)

  if lesson.outcome is :endless(_) | :stopped { return Entry.standstill(key, lesson) }
  kept = Words<n>.of(lesson.kept_bits(layout))
  base = Words<n>.of(lesson.before).both(kept)
  proof loses_nothing<n>(layout, lesson.kept_bits(layout))
  Entry {
    key,
    kept,
    delta: Delta.between(base, Words<n>.of(lesson.after), edges),
    drop: i32(ranking.drop(base.whole(), lesson.after)),
    lesson: proof_only(lesson),
  }
}

pub inline fn Entry.result<n>(self, now: Words<n>, edges: Words<n>, ready_bits: u64) -> Result<n> {
  claim @gives(now, edges, result)

  Result {
    now: @delta.added_to(now.both(@kept), edges),
    drop: @drop + (now.first & ~@kept.first & ready_bits).count_ones(),
  }
}

pub spec fn Entry.gives<n>(self, now: Words<n>, edges: Words<n>, next: Result<n>) -> Bool {
  @delta.leads(now.both(@kept).whole(), next.now.whole(), edges.whole())
    and (not @is_standstill() or next.stands_still(now))
}

pub spec fn Entry.is_standstill<n>(self) -> Bool {
  @kept == Words<n>.of(Table { words: [u64.max_value(); 4] }) and @delta.is_zero() and @drop == 0
}

pub spec fn Entry.follows_lesson<n>(self, layout: Layout, edges: Words<n>) -> Bool {
  if @lesson.outcome is :endless(_) | :stopped { return @is_standstill() }
  base = Words<n>.of(@lesson.before).both(@kept)
  @lesson.keeps(layout, @kept.whole())
    and @delta.leads(base.whole(), Words<n>.of(@lesson.after).whole(), edges.whole())
}
