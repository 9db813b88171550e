// Proves that an entry gives the table that the game would.
part of entry

pub proof fn gives_what_the_game_does<n>(
  entry: Entry<n>,
  rules: Rules,
  move: Move,
  touched: Footprint,
  edges: Words<n>,
  now: Words<n>,
  next: Result<n>,
) {
  require rules.layout.word_count <= 2 + n, are_edges_of(edges.whole(), rules.layout)
  require entry.lesson.is_true(rules, move, touched), entry.follows_lesson(rules.layout, edges)
  require entry.lesson.is_for(rules.layout, now.whole()),
    is_in_play_and_can_pay(rules, now.whole(), move)
  require entry.gives(now, edges, next)
  claim next.is_right(rules, now, move)

  (layout, lesson) = (rules.layout, entry.lesson)
  carries_over(lesson, rules, move, touched, now.whole(), next.now.whole())
  wins_by_life(next.now)
  if lesson.outcome is :done | :won {
    adds_as_predicted(entry, layout, edges, now, next, :life)
    prove every number: Number {
      number == :life
        or layout.value(next.now.whole(), number) == lesson.predicts(layout, now.whole(), number)
    } by {
      adds_as_predicted(entry, layout, edges, now, next, number)
    }
  }
}

proof fn adds_as_predicted<n>(
  entry: Entry<n>,
  layout: Layout,
  edges: Words<n>,
  now: Words<n>,
  next: Result<n>,
  number: Number,
) {
  require layout.word_count <= 2 + n,
    are_edges_of(edges.whole(), layout),
    entry.lesson.outcome is :done | :won
  require entry.follows_lesson(layout, edges), entry.gives(now, edges, next)

  spec error =
    layout.value(next.now.whole(), number) - entry.lesson.predicts(layout, now.whole(), number)
  claim error == 0 or (number == :life and (error == 2048 or error == -2048))

  (before, after) = (Words<n>.of(entry.lesson.before), Words<n>.of(entry.lesson.after))
  keeps_or_clears(entry, layout, before, number)
  keeps_or_clears(entry, layout, now, number)
  delta.changes_alike(
    entry.delta,
    edges.whole(),
    before.both(entry.kept).whole(),
    after.whole(),
    now.both(entry.kept).whole(),
    next.now.whole(),
    layout.field(number),
  )
}

proof fn keeps_or_clears<n>(entry: Entry<n>, layout: Layout, now: Words<n>, number: Number) {
  require entry.lesson.keeps(layout, entry.kept.whole())
  claim layout.value(now.both(entry.kept).whole(), number)
    == if is_of(number, entry.lesson.moved) { 0 } else { layout.value(now.whole(), number) }

  masks_each(layout, now, entry.kept, number)
  (bits, all) = (layout.bits(now.whole(), number), layout.field(number).mask)
  prove bits & all == bits
  prove layout.bits(now.both(entry.kept).whole(), number)
    == if is_of(number, entry.lesson.moved) { 0 } else { bits }
}

proof fn wins_by_life<n>(now: Words<n>) {
  claim is_won(now) == not (1 <= now.whole().get(life_field) < 1024)
}
