// Remembers what each move did, so that doing it again takes one addition for each word.
//
// A move reads only a few fields, and those take few values. So it's made in the game, triggers and
// all, just the first time that it meets those values, and is then unmade.
part proofs/memo

import ./delta { are_edges_of, edges_of }
import ./entry { Entry, Result, gives_what_the_game_does, is_won }
import ./footprint { Footprint, footprint_of }
import ./game { Game, Outcome }
import ./layout { Layout, Number, life_field }
import ./lesson { Lesson, is_in_play_and_can_pay, decides, deciding_bits }
import ./model { position_of }
import ./move_set { Pick }
import ./packed { Table }
import ./rank { Ranking }
import ./rules { Move, Rules }
import ./stalls { Stalls }
import ./words { Words, loses_nothing, masks_each }
import ./menu

const entry_bits = 14

pub type Memo<n> {
  pub readonly rules: read Rules,
  pub readonly moves: List<Move>,
  footprints: List<Footprint>,
  // For each pick, a mask that makes its key from a table whose life bits are all set.
  masks: List<Words<n>>,
  // An entry's second place is next to its first, and holds the older of the two.
  entries: List<Entry<n>>,
  edges: Words<n>,
  ranking: Ranking,
  // Between moves, it has the puzzle's start.
  game: Game,
  stalls: Stalls,
} where entries.size == 1 << entry_bits
  claim identical(@stalls.rules, @rules)
  // It leaves out no word that the puzzle uses.
  claim @rules.layout.word_count <= 2 + n and are_edges_of(@edges.whole(), @rules.layout)
  claim @footprints.size == @moves.size and @masks.size == @moves.size + 1
  claim every pick in 0..@masks.size { label_of(@masks[pick]) == pick + 1 }
  // A move's key has every bit that the move may read.
  claim every pick in 0..min(@moves.size, min(@footprints.size, @masks.size)) {
    @footprints[pick].covers(@rules, @moves[pick])
      and decides(@rules.layout, @footprints[pick], @masks[pick].whole())
  }
  // No entry is ever stale.
  claim every entry in @entries { is_valid(entry, @rules, @moves, @footprints, @masks, @edges) }

// The pick after the last move's changes nothing.
pub fn Memo.new<n>(rules: Rules) -> Memo<n> {
  require rules.layout.word_count <= 2 + n
  claim identical(result.rules, rules)

  moves = menu.picks(rules)
  footprints = moves.map(move => footprint_of(rules, move))
  var masks =
    List.filled_by(moves.size, pick => first_mask<n>(rules.layout, footprints[pick], pick))
  masks.push(first_mask<n>(rules.layout, Footprint {}, moves.size))
  prove every pick in 0..moves.size { decides(rules.layout, footprints[pick], masks[pick].whole()) }
  Memo {
    rules,
    moves,
    footprints,
    masks,
    entries: List.filled(1 << entry_bits, Entry<n> {}),
    edges: Words<n>.of(edges_of(rules.layout)),
    ranking: Ranking.new(rules.layout),
    game: Game.new(rules.start),
    stalls: Stalls.new(rules),
  }
}

fn first_mask<n>(layout: Layout, touched: Footprint, pick: Int) -> Words<n> {
  proved require layout.word_count <= 2 + n
  claim label_of(result) == pick + 1 and decides(layout, touched, result.whole())

  var mask = deciding_bits(layout, touched)
  spec unlabeled = mask
  mask.put(layout.field(:life), pick + 1)
  prove every number: Number {
    number == :life or layout.value(mask, number) == layout.value(unlabeled, number)
  }

  proof loses_nothing<n>(layout, mask)
  Words<n>.of(mask)
}

// How a move ends: on another table, on the same one, in a win, or with triggers that don't finish.
pub type Landing<n> = moved(Words<n>) | stayed | won | unfinished(Outcome)

// The move has to be legal.
pub inline fn Memo.landing<n>(edit self, now: Words<n>, pick: Pick) -> Landing<n> {
  claim if result is :moved(next) { next != now }
  claim (result == :unfinished(:stopped)) == Memo<n>.outcome returned :stopped
  claim if result is :stayed | :unfinished(_) { Memo<n>.outcome called }

  next = @after(now, pick)
  if is_won(next) { return :won }
  if not next.is_same(now) { return :moved(next) }

  outcome = @outcome(now, pick)
  match outcome {
    :done => :stayed
    :won => :won
    :endless(_) | :stopped => :unfinished(outcome)
  }
}

// Returns the table after a legal move. If the move's triggers may not finish, that's the same
// table again, and only the game can say what happens.
pub inline fn Memo.after<n>(edit self, now: Words<n>, pick: Pick) -> Words<n> {
  @result(now, pick).now
}

pub inline fn Memo.result<n>(edit self, now: Words<n>, pick: Pick) -> Result<n> {
  claim @answers(now, pick, result)

  loop {
    if @recall(now, pick) is some(result) { return result }
    @study(now, pick)
  }
}

// Returns none if the move has to be studied first.
pub inline fn Memo.recall<n>(self, now: Words<n>, pick: Pick) -> Result<n>? {
  // Whichever table it was learned on, a move gives just what the game would give on this one.
  claim if result is some(next) { @answers(now, pick, next) }

  key = key_of(now, @masks[pick])
  entry = @entries[place_of(key)]
  if not entry.key.is_same(key) { return none }
  next = entry.result(now, @edges, @ranking.ready_bits)
  proof recalls_rightly(self, entry, now, pick, next)
  next
}

pub spec fn Memo.answers<n>(self, now: Words<n>, pick: Pick, next: Result<n>) -> Bool {
  move = @moves.get(pick) else return next.stands_still(now)
  not is_in_play_and_can_pay(@rules, now.whole(), move) or next.is_right(@rules, now, move)
}

// Says how a legal move ends, for one that `after` has left on the same table.
pub fn Memo.outcome<n>(edit self, now: Words<n>, pick: Pick) -> Outcome {
  claim if @moves.get(pick) is some(move) and is_in_play_and_can_pay(@rules, now.whole(), move) {
    result.is_true_of(@rules, position_of(@rules.layout, now.whole()).after(@rules, move))
  }

  mark = @game.mark()
  @game.suppose(now.whole())
  outcome = @stalls.make(edit @game, @moves[pick])
  @game.unmake(mark)
  outcome
}

// Puts a move's entry in its first place, or else gives the move a longer key.
pub fn Memo.study<n>(edit self, now: Words<n>, pick: Pick) {
  key = key_of(now, @masks[pick])
  at = place_of(key)
  @entries.swap(at, at ^ 1)
  if not @entries[at].key.is_same(key) and @learn(now, pick) is some(entry) { @entries[at] = entry }
}

// Tries to change the ranking so that a move which didn't lower the rank will.
pub fn Memo.rerank<n>(edit self, before: Words<n>, after: Words<n>) {
  if @ranking.raise(before.whole(), after.whole()) { @entries.fill(Entry {}) }
}

inline fn key_of<n>(now: Words<n>, mask: Words<n>) -> Words<n> {
  claim label_of(result) == label_of(mask)

  now.with_first(now.first | life_field.bits()).both(mask)
}

inline fn place_of<n>(key: Words<n>) -> Int { Int(key.hash() >> (64 - entry_bits)) }

// Returns none if it had to lengthen the key.
fn Memo.learn<n>(edit self, now: Words<n>, pick: Pick) -> Entry<n>? {
  claim if result is some(entry) { is_valid(entry, @rules, @moves, @footprints, @masks, @edges) }

  key = key_of(now, @masks[pick])
  move = @moves.get(pick) else return Entry.standstill(key, Lesson {})
  lesson = Lesson.learn(edit @game, edit @stalls, @rules, now.whole(), move, @masks[pick].whole())
  if lesson.outcome is :done | :won
      and lesson.unsteady_stat(@rules.layout, @footprints[pick]) is some(stat) {
    @lengthen_key(pick, stat)
    return none
  }

  prove every number: Number {
    number == :life or has_key_bits(@rules.layout, key, lesson, number)
  } by {
    has_masked_bits(@rules.layout, now, @masks[pick], number)
  }

  Entry.of(key, lesson, @rules.layout, @edges, @ranking)
}

fn Memo.lengthen_key<n>(edit self, pick: Pick, stat: Number) {
  proved require stat != :life

  @masks[pick] = with_all_of(@rules.layout, @masks[pick], stat)

  // A longer key still decides what the move does.
  prove pick >= @moves.size or decides(@rules.layout, @footprints[pick], @masks[pick].whole())
}

fn with_all_of<n>(layout: Layout, mask: Words<n>, stat: Number) -> Words<n> {
  proved require layout.word_count <= 2 + n and stat != :life
  claim label_of(result) == label_of(mask)
  claim every number: Number {
    layout.bits(result.whole(), number)
      == if number == stat { layout.field(number).mask } else { layout.bits(mask.whole(), number) }
  }

  var longer = mask.whole()
  longer.fill(layout.field(stat))
  prove every number: Number {
    number == stat or layout.value(longer, number) == layout.value(mask.whole(), number)
  }

  prove layout.value(longer, :life) == layout.value(mask.whole(), :life)
  Words<n>.of(longer)
}
