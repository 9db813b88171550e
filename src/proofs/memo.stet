// Proves that an entry whose key matches is for this table.
part of memo

// A key or a mask has its pick plus one in place of the life. An empty entry has 0.
spec fn label_of<n>(key: Words<n>) -> Int { Int(key.first >> life_field.shift) }

// Says that an entry is empty, or has a true lesson for all the tables that have its key.
spec fn is_valid<n>(
  entry: Entry<n>,
  rules: Rules,
  moves: [Move],
  footprints: [Footprint],
  masks: [Words<n>],
  edges: Words<n>,
) -> Bool {
  pick = label_of(entry.key) - 1
  if pick < 0 { return true }
  if pick >= moves.size or pick >= footprints.size or pick >= masks.size {
    return entry.is_standstill()
  }

  entry.lesson.is_true(rules, moves[pick], footprints[pick])
    and entry.follows_lesson(rules.layout, edges)
    and every number: Number {
      number == :life
        or (has_key_bits(rules.layout, entry.key, entry.lesson, number)
          and rules.layout.bits(entry.lesson.mask, number)
              & ~rules.layout.bits(masks[pick].whole(), number)
            == 0)
    }
}

spec fn has_key_bits<n>(layout: Layout, key: Words<n>, lesson: Lesson, number: Number) -> Bool {
  layout.bits(key.whole(), number)
    == layout.bits(lesson.before, number) & layout.bits(lesson.mask, number)
}

proof fn has_masked_bits<n>(layout: Layout, now: Words<n>, mask: Words<n>, number: Number) {
  claim number == :life
    or layout.bits(key_of(now, mask).whole(), number)
      == layout.bits(now.whole(), number) & layout.bits(mask.whole(), number)

  full = now.with_first(now.first | life_field.bits())
  masks_each(layout, full, mask, number)
  if number != :life {
    field = layout.field(number)
    prove field.is_apart_from(layout.field(:life))
    if field.word == 0 {
      packed.shares_no_bit(field, life_field)
      packed.reads_only_its_bits(field, full.first, now.first, life_field.bits())
    }

    prove layout.value(full.whole(), number) == layout.value(now.whole(), number)
  }
}

proof fn recalls_rightly<n>(
  memo: Memo<n>,
  entry: Entry<n>,
  now: Words<n>,
  pick: Pick,
  next: Result<n>,
) {
  require pick < memo.masks.size,
    entry.key == key_of(now, memo.masks[pick]),
    entry.gives(now, memo.edges, next)
  require is_valid(entry, memo.rules, memo.moves, memo.footprints, memo.masks, memo.edges)
  claim memo.answers(now, pick, next)

  layout = memo.rules.layout
  if memo.moves.get(pick) is some(move) and is_in_play_and_can_pay(memo.rules, now.whole(), move) {
    prove every number: Number {
      number == :life
        or (layout.bits(now.whole(), number) ^ layout.bits(entry.lesson.before, number))
            & layout.bits(entry.lesson.mask, number)
          == 0
    } by {
      if number != :life {
        has_masked_bits(layout, now, memo.masks[pick], number)
        matches_shorter_key(
          layout.bits(now.whole(), number),
          layout.bits(memo.masks[pick].whole(), number),
          layout.bits(entry.lesson.before, number),
          layout.bits(entry.lesson.mask, number),
        )
      }
    }

    gives_what_the_game_does(entry, memo.rules, move, memo.footprints[pick], memo.edges, now, next)
  }
}

// An entry stays right when its move is given a longer key.
proof fn matches_shorter_key(now: u64, mask: u64, before: u64, shorter: u64) {
  require now & mask == before & shorter, shorter & ~mask == 0
  claim (now ^ before) & shorter == 0
}
